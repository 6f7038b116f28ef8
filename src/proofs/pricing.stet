part of pricing

proof fn lower_prices_fit(equation: Equation, low: Fraction, high: Fraction) {
  claim if low.at_most(high) and equation.fits(high) { equation.fits(low) }

  if low.at_most(high) {
    worths_never_fall(equation, low, high)
    room_never_grows(equation, low, high)
    fractions.less_fits_in_more(
      equation.preferred_worths(low),
      equation.preferred_worths(high),
      equation.room(high),
      equation.room(low),
    )
  }
}

// A target of 100% would take the new money too, and the valuation doesn't cover that.
proof fn the_pool_is_not_everything(equation: Equation, price: Int) {
  require price > 0, equation.fits(fraction(price)), equation.post_money > equation.pre_money
  claim equation.pool_target < 100

  worths = equation.preferred_worths(fraction(price))
  fractions.sum_is_at_least(worths.map(_ => 0), worths)
}

proof fn room_never_grows(equation: Equation, low: Fraction, high: Fraction) {
  require low.at_most(high)
  claim equation.room(high).at_most(equation.room(low))

  unfold equation.room(high)
  at_target = equation.post_money.units * cent * equation.pool_target.units
  available = equation.pool_available * whole
  mul_monotonic(low.over * high.under, high.over * low.under, available)
  fractions.mul_keeps_order(available * high.over, at_target * high.under, low.under)
}

proof fn worths_never_fall(equation: Equation, low: Fraction, high: Fraction) {
  require low.at_most(high)
  claim every i in 0..equation.series.size {
    equation.preferred_worths(low)[i].at_most(equation.preferred_worths(high)[i])
  } by {
    worth_never_falls(equation.series[i], equation.funding, low, high)
  }
}

proof fn worth_never_falls(series: Series, buyers: Funding, low: Fraction, high: Fraction) {
  require low.at_most(high)
  claim series.worth_at(buyers, low).at_most(series.worth_at(buyers, high))
}
