part of pricing

proof fn lower_prices_fit(equation: Equation, low: Fraction, high: Fraction) {
  claim if low.at_most(high) and equation.fits(high) { equation.fits(low) }

  if low.at_most(high) {
    worths_never_fall(equation, low, high)
    room_never_grows(equation, low, high)
    fractions.less_fits_in_more(
      equation.preferred_worths(low),
      equation.preferred_worths(high),
      equation.room(high),
      equation.room(low),
    )
  }
}

// A target of 100% would take the new money too, and the valuation doesn't cover that.
proof fn the_pool_is_not_everything(equation: Equation, price: Int) {
  require price > 0, equation.fits(fraction(price)), equation.post_money > equation.pre_money
  claim equation.pool_target < 100

  worths = equation.preferred_worths(fraction(price))
  fractions.sum_is_at_least(worths.map(_ => 0), worths)
}

proof fn room_never_grows(equation: Equation, low: Fraction, high: Fraction) {
  require low.at_most(high)
  claim equation.room(high).at_most(equation.room(low))

  unfold equation.room(high)
  at_target = equation.post_money.units * cent * equation.pool_target.units
  available = equation.pool_available * whole
  mul_monotonic(low.over * high.under, high.over * low.under, available)
  fractions.mul_keeps_order(available * high.over, at_target * high.under, low.under)
}

proof fn worths_never_fall(equation: Equation, low: Fraction, high: Fraction) {
  require low.at_most(high)
  claim every i in 0..equation.series.size {
    equation.preferred_worths(low)[i].at_most(equation.preferred_worths(high)[i])
  } by {
    worth_never_falls(equation.series[i], equation.non_exempt_money.units * cent, low, high)
  }
}

proof fn worth_never_falls(series: Series, money: Int, low: Fraction, high: Fraction) {
  require money >= 0, low.at_most(high)
  claim series_worth(series, money, low).at_most(series_worth(series, money, high))

  follows_its_curve(series, money, low)
  curve_never_falls(curve_of(series, money), low, high)
}

// The shape of a class's worth. Its `exposed` part follows the price down, and its `covered` part
// stays at the old price.
spec data Curve { exposed: Int, covered: Int, old_price: Int, divisor: Int }
  where exposed >= 0 and covered >= 0 and old_price > 0 and divisor > 0

spec fn Curve.at(self, price: Fraction) -> Fraction {
  Fraction {
    over: @exposed * price.over + @covered * max(@old_price * price.under, price.over),
    under: @divisor * price.under,
  }
}

spec fn curve_of(series: Series, money: Int) -> Curve {
  opaque

  require money >= 0
  claim (result.exposed == 0) == series.keeps_its_worth(money > 0)

  old_price = series.clause.conversion_price.units
  paid = max(series.clause.base_shares * old_price + money, 1)
  invested = series.shares * series.issue_price.units
  rate = money * series.clause.honored
  mul_monotonic(series.clause.honored, whole, money)
  prove (paid * whole == rate)
    == (money > 0 and series.clause.base_shares == 0 and series.clause.honored == whole)
  if invested > 0 { fractions.mul_keeps_order(rate, paid * whole, invested) }
  Curve {
    exposed: invested * (paid * whole - rate),
    covered: invested * rate,
    old_price,
    divisor: paid * old_price,
  }
}

proof fn follows_its_curve(series: Series, money: Int, price: Fraction) {
  require money >= 0
  claim series_worth(series, money, price) == curve_of(series, money).at(price)

  unfold series_worth(series, money, price)
}

proof fn curve_never_falls(curve: Curve, low: Fraction, high: Fraction) {
  require low.at_most(high)
  claim curve.at(low).at_most(curve.at(high))

  at_low = max(curve.old_price * low.under, low.over) * high.under
  at_high = max(curve.old_price * high.under, high.over) * low.under
  prove at_low <= at_high
}
