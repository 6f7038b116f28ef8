part of pricing

proof fn lower_prices_fit(equation: Equation, low: Fraction, high: Fraction) {
  claim if low.at_most(high) and equation.fits(high) { equation.fits(low) }

  if low.at_most(high) {
    worths_never_fall(equation, low, high)
    room_never_grows(equation, low, high)
    fractions.less_fits_in_more(
      equation.preferred_worths(low),
      equation.preferred_worths(high),
      equation.room(high),
      equation.room(low),
    )
  }
}

// A target of 100% would take the new money too, and the valuation doesn't cover that.
proof fn the_pool_is_not_everything(equation: Equation, price: Int) {
  require price > 0, equation.fits(fraction(price)), equation.post_money > equation.pre_money
  claim equation.pool_target < 100

  worths = equation.preferred_worths(fraction(price))
  prove every i in 0..worths.size { worths[i].over >= 0 } by {
    worth_is_not_negative(equation.series[i], equation.funding, fraction(price))
  }

  fractions.sum_is_at_least(worths.map(_ => 0), worths)
}

proof fn room_never_grows(equation: Equation, low: Fraction, high: Fraction) {
  require low.at_most(high)
  claim equation.room(high).at_most(equation.room(low))

  funding.notes_never_lose_worth(equation.funding, low, high)
  what_is_left_never_grows(equation, low, high)
}

proof fn what_is_left_never_grows(equation: Equation, low: Fraction, high: Fraction) {
  require low.at_most(high)
  claim equation.left(high) * low.under <= equation.left(low) * high.under

  at_target = equation.post_money.units * cent * equation.pool_target.units
  available = equation.pool_available * whole
  mul_monotonic(low.over * high.under, high.over * low.under, available)
  fractions.mul_keeps_order(available * high.over, at_target * high.under, low.under)
}

proof fn worths_never_fall(equation: Equation, low: Fraction, high: Fraction) {
  require low.at_most(high)
  claim every i in 0..equation.series.size {
    equation.preferred_worths(low)[i].at_most(equation.preferred_worths(high)[i])
  } by {
    worth_never_falls(equation.series[i], equation.funding, low, high)
  }
}

proof fn worth_never_falls(series: Series, buyers: Funding, low: Fraction, high: Fraction) {
  require low.at_most(high)
  claim series.worth_at(buyers, low).at_most(series.worth_at(buyers, high))

  funding.sales_thin_out(
    buyers, series.clause.conversion_price.units, series.clause.is_ratchet, low, high,
  )
  thinner_sales_add_worth(
    series,
    series.sold_at(buyers, low),
    series.sold_at(buyers, high),
    buyers.scaled(low),
    buyers.scaled(high),
  )
  if series.clause.floor is some(floor) {
    floor_worth_never_falls(series, floor, buyers.scaled(low), buyers.scaled(high))
    fractions.lower_keeps_order(
      series.formula_worth_at(buyers, low),
      series.formula_worth_at(buyers, high),
      floor_worth(series, floor, buyers.scaled(low)),
      floor_worth(series, floor, buyers.scaled(high)),
    )
  }
}

spec fn Series.formula_worth_at(self, buyers: Funding, price: Fraction) -> Fraction {
  formula_worth(self, @sold_at(buyers, price), buyers.scaled(price))
}

proof fn floor_worth_never_falls(series: Series, floor: Price, low: Fraction, high: Fraction) {
  require series.clause.floor == floor, low.at_most(high)
  claim floor_worth(series, floor, low).at_most(floor_worth(series, floor, high))

  fractions.times_keeps_order(low, high, floor_worth(series, floor, fraction(1)))
}

// A buyer who leaves the average was holding it up, so the class's worth can jump, but only upward.
proof fn thinner_sales_add_worth(
  series: Series,
  before: Sold,
  after: Sold,
  low: Fraction,
  high: Fraction,
) {
  spec old_price = series.clause.conversion_price.units

  require low.at_most(high), funding.thins_out(before, after, old_price, low, high)

  claim formula_worth(series, before, low).at_most(formula_worth(series, after, high))

  honored = series.clause.honored
  more = series.paid(before)
  less = series.paid(after)
  was = before.worth * old_price - before.money * low.over
  now = after.worth * old_price - after.money * high.over

  first = Fraction { over: more * whole * low.over + honored * was, under: more * low.under }
  between = Fraction { over: more * whole * high.over + honored * now, under: more * high.under }
  last = Fraction { over: less * whole * high.over + honored * now, under: less * high.under }
  prove first.at_most(between) by {
    rise = high.over * low.under - low.over * high.under
    mul_monotonic(honored, whole, more * rise)
    mul_monotonic(first.over * high.under, between.over * low.under, more)
  }

  // The same shortfall counts for more when less was paid.
  prove between.at_most(last)
  fractions.at_most_is_transitive(first, between, last)
  shares = Fraction { over: series.shares * series.issue_price.units, under: old_price }
  fractions.times_keeps_order(first, last, shares)
}

proof fn worth_is_not_negative(series: Series, buyers: Funding, price: Fraction) {
  require price.over >= 0
  claim series.worth_at(buyers, price).over >= 0

  funding.sales_thin_out(
    buyers, series.clause.conversion_price.units, series.clause.is_ratchet, price, price,
  )
}

proof fn shares_are_worth_something(series: Series, buyers: Funding, price: Fraction) {
  require price.over > 0
  claim (series.worth_at(buyers, price).over > 0) == (series.shares > 0)

  old_price = series.clause.conversion_price.units
  sold = series.sold_at(buyers, price)
  scaled = buyers.scaled(price)
  invested = series.shares * series.issue_price.units
  funding.sales_thin_out(buyers, old_price, series.clause.is_ratchet, price, price)
  prove scaled.over > 0 and (invested > 0) == (series.shares > 0)
  prove (formula_worth(series, sold, scaled).over > 0) == (invested > 0) by {
    shortfall = sold.worth * old_price - sold.money * scaled.over
    mul_nonnegative(series.clause.honored, shortfall)
  }

  if series.clause.floor is some(floor) {
    prove (floor_worth(series, floor, scaled).over > 0) == (invested > 0)
  }
}
