// Why the shares' worth at a price of 0 says whether any positive price fits.
part of pricing

proof fn zero_decides(equation: Equation) {
  spec worth = fractions.sum(equation.preferred_worths(fraction(0)))
  spec room = equation.room(fraction(0))

  claim equation.admits_a_price()
    == (not room.at_most(worth) or (worth.at_most(room) and equation.is_flat_near_zero()))

  if not room.at_most(worth) {
    spare_room_admits_a_price(equation)
  } else if equation.fits(fraction(0)) and equation.is_flat_near_zero() {
    flat_worth_admits_a_price(equation)
  } else {
    prove every price: Fraction { not (price.over > 0 and equation.fits(price)) } by {
      lower_prices_fit(equation, fraction(0), price)
      if price.over > 0 and equation.fits(price) { only_flat_worth_needs_no_room(equation, price) }
    }
  }
}

proof fn nothing_is_left_at_zero(equation: Equation, rounded_up: Int) {
  spec worth = fractions.sum(equation.preferred_worths(fraction(0)))

  require not equation.admits_a_price(), worth.at_most(fraction(rounded_up))

  claim equation.left(fraction(0)) * equation.funding.scale.value()
    <= rounded_up + equation.funding.notes_worth_at(fraction(0)) * whole

  zero_decides(equation)
  fractions.at_most_is_transitive(equation.room(fraction(0)), worth, fraction(rounded_up))
}

// The spare room is at least 1 / worth.under, and the price is small enough to take less.
proof fn spare_room_admits_a_price(equation: Equation) {
  spec at_zero = equation.preferred_worths(fraction(0))

  require not equation.room(fraction(0)).at_most(fractions.sum(at_zero))

  claim equation.admits_a_price()

  buyers = equation.funding
  worth = fractions.sum(at_zero)
  steepest = equation.series.sum(series => exposed(series, buyers))
  prove steepest >= 0
  slope = steepest * at_zero.size + equation.others_slope()
  price = Fraction { over: 1, under: worth.under * slope + buyers.near_zero() }
  gap = Fraction { over: steepest, under: price.under }
  prove every series in equation.series {
    series.worth_at(buyers, price).at_most(series.worth_at(buyers, fraction(0)).plus(gap))
  } by {
    worth_rises_little(series, buyers, gap)
  }

  fractions.sum_rises_little(at_zero, equation.preferred_worths(price), gap)
  rise = gap.times(fraction(at_zero.size))
  room_shrinks_little(equation, worth, rise)
  fractions.at_most_is_transitive(
    fractions.sum(equation.preferred_worths(price)),
    worth.plus(rise),
    equation.room(price),
  )
  prove equation.fits(price)
}

spec fn Equation.others_slope(self) -> Int {
  claim result >= 0

  (@fixed_shares + @pool_available) * whole * @funding.scale.value()
}

// The part of a class's worth that follows the price, when that's near 0. With a floor, all of it
// does.
spec fn exposed(series: Series, buyers: Funding) -> Int {
  opaque

  claim result >= 0 and (result == 0) == series.keeps_its_worth(not buyers.is_all_exempt())

  clause = series.clause
  if clause.floor is some(floor) {
    return floor_worth(series, floor, buyers.scaled(fraction(1))).over
  }

  sold = series.sold_at(buyers, fraction(0))
  invested = series.shares * series.issue_price.units * buyers.scale.value()
  rate = sold.money * clause.honored
  funding.sales_are_flat_near_zero(
    buyers,
    clause.conversion_price.units,
    clause.is_ratchet,
    buyers.near_zero(),
  )
  mul_monotonic(clause.honored, whole, sold.money)
  prove (series.paid(sold) * whole == rate)
    == (sold.money > 0 and clause.base_shares == 0 and clause.honored == whole)
  if invested > 0 {
    fractions.mul_keeps_order(rate, series.paid(sold) * whole, invested)
  }

  invested * (series.paid(sold) * whole - rate)
}

proof fn worth_is_a_line_near_zero(series: Series, buyers: Funding, under: Int) {
  spec at_zero = series.worth_at(buyers, fraction(0))

  require under >= buyers.near_zero(), series.clause.floor is none

  claim series.worth_at(buyers, Fraction { over: 1, under }) == Fraction {
    over: at_zero.over * under + exposed(series, buyers),
    under: at_zero.under * under,
  }

  funding.sales_are_flat_near_zero(
    buyers, series.clause.conversion_price.units, series.clause.is_ratchet, under,
  )
}

proof fn worth_rises_little(series: Series, buyers: Funding, gap: Fraction) {
  spec price = Fraction { over: 1, under: gap.under }

  require gap.under >= buyers.near_zero(), exposed(series, buyers) <= gap.over

  claim series.worth_at(buyers, price).at_most(series.worth_at(buyers, fraction(0)).plus(gap))

  if series.clause.floor is some(floor) {
    a_floor_leaves_no_worth_at_zero(series, buyers)
    at_floor = floor_worth(series, floor, buyers.scaled(price))
    prove at_floor.at_most(gap)
    fractions.at_most_is_transitive(series.worth_at(buyers, price), at_floor, gap)
  } else {
    worth_is_a_line_near_zero(series, buyers, gap.under)
  }
}

proof fn a_floor_leaves_no_worth_at_zero(series: Series, buyers: Funding) {
  require series.clause.floor is not none
  claim series.worth_at(buyers, fraction(0)).over == 0
}

proof fn room_shrinks_little(equation: Equation, worth: Fraction, rise: Fraction) {
  spec price = Fraction { over: 1, under: rise.under }

  require not equation.room(fraction(0)).at_most(worth), rise.under >= equation.funding.near_zero()
  require rise.under > worth.under * (rise.over + equation.others_slope())

  claim worth.plus(rise).at_most(equation.room(price))

  left = equation.room(price)
  room_near_zero(equation, rise.under)
  mul_monotonic(worth.plus(rise).over, left.over * worth.under, rise.under)
}

proof fn room_near_zero(equation: Equation, under: Int) {
  spec spare = equation.room(fraction(0))
  spec left = equation.room(Fraction { over: 1, under })
  spec is_flat =
    equation.fixed_shares == 0 and (equation.pool_available == 0 or equation.pool_target > 0)

  require under >= equation.funding.near_zero()

  claim spare.under == 1 and left.under == under
  claim spare.over * under - equation.others_slope() <= left.over
  claim if spare.at_most(left) { is_flat }
  claim if is_flat and under > equation.pool_available * whole { spare.at_most(left) }

  funding.notes_are_flat_near_zero(equation.funding, under)
  scale = equation.funding.scale.value()
  lost = equation.left(fraction(0)) * under - equation.left(Fraction { over: 1, under })
  prove spare.over * under - left.over == lost * scale
}

// The price is low enough for the pool to be under its target.
proof fn flat_worth_admits_a_price(equation: Equation) {
  require equation.fits(fraction(0)), equation.is_flat_near_zero()
  claim equation.admits_a_price()

  buyers = equation.funding
  price = Fraction { over: 1, under: equation.pool_available * whole + buyers.near_zero() }
  prove every series in equation.series {
    series.worth_at(buyers, price).at_most(series.worth_at(buyers, fraction(0)))
  } by {
    only_exposed_worth_rises(series, buyers, price.under)
  }

  room_near_zero(equation, price.under)
  fractions.less_fits_in_more(
    equation.preferred_worths(price),
    equation.preferred_worths(fraction(0)),
    equation.room(fraction(0)),
    equation.room(price),
  )
}

proof fn only_flat_worth_needs_no_room(equation: Equation, fitting: Fraction) {
  spec at_zero = equation.preferred_worths(fraction(0))
  spec room = equation.room(fraction(0))

  require room.at_most(fractions.sum(at_zero)), fitting.over > 0, equation.fits(fitting)

  claim equation.is_flat_near_zero()

  price = Fraction { over: 1, under: fitting.under + equation.funding.near_zero() }
  lower_prices_fit(equation, price, fitting)
  prove equation.fits(price)

  // Worth never falls and room never grows, so neither has moved.
  at_price = equation.preferred_worths(price)
  worths_never_fall(equation, fraction(0), price)
  room_never_grows(equation, fraction(0), price)
  fractions.less_fits_in_more(at_zero, at_price, equation.room(price), equation.room(price))
  fractions.at_most_is_transitive(room, fractions.sum(at_zero), equation.room(price))
  room_near_zero(equation, price.under)
  fractions.at_most_is_transitive(fractions.sum(at_price), equation.room(price), room)
  fractions.no_part_rises(at_zero, at_price)
  prove every i, series in equation.series {
    series.keeps_its_worth(not equation.funding.is_all_exempt())
  } by {
    prove at_price[i].at_most(at_zero[i])
    only_exposed_worth_rises(series, equation.funding, price.under)
  }
}

proof fn only_exposed_worth_rises(series: Series, buyers: Funding, under: Int) {
  require under >= buyers.near_zero()
  claim series.worth_at(buyers, Fraction { over: 1, under })
      .at_most(series.worth_at(buyers, fraction(0)))
    == series.keeps_its_worth(not buyers.is_all_exempt())

  if series.clause.floor is none {
    worth_is_a_line_near_zero(series, buyers, under)
  } else {
    a_floor_leaves_no_worth_at_zero(series, buyers)
    shares_are_worth_something(series, buyers, Fraction { over: 1, under })
  }
}
