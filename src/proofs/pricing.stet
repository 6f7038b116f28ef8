part of pricing

proof fn lower_prices_fit(equation: Equation, low: Int, high: Int) {
  claim if 0 < low <= high and equation.fits(high) { equation.fits(low) }

  if 0 < low <= high {
    money = equation.non_exempt_money.units * cent
    prove every series in equation.series {
      series_worth(series, money, low).at_most(series_worth(series, money, high))
    } by {
      worth_never_falls(series, money, low, high)
    }

    fractions.less_fits_in_more(
      equation.preferred_worths(low),
      equation.preferred_worths(high),
      equation.room(high),
      equation.room(low),
    )
  }
}

proof fn worth_never_falls(series: Series, money: Int, low: Int, high: Int) {
  require money >= 0, 0 < low <= high
  claim series_worth(series, money, low).at_most(series_worth(series, money, high))

  old_price = series.clause.conversion_price.units
  paid = max(series.clause.base_shares * old_price + money, 1)
  rate = money * series.clause.honored

  // As the price rises, the protection makes good less, but the shares gain at least as much.
  mul_monotonic(series.clause.honored, whole, money)
  low_drop = max(old_price - low, 0)
  high_drop = max(old_price - high, 0)
  at_low = paid * whole * low + rate * low_drop
  at_high = paid * whole * high + rate * high_drop
  prove 0 <= at_low <= at_high
  mul_monotonic(at_low, at_high, series.shares * series.issue_price.units * paid * old_price)
}
