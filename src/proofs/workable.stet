// Why the shares' worth at a price of 0 says whether any positive price fits.
part of pricing

proof fn zero_decides(equation: Equation) {
  spec worth = fractions.sum(equation.preferred_worths(fraction(0)))
  spec room = equation.room(fraction(0))

  claim equation.admits_a_price()
    == (not room.at_most(worth) or (worth.at_most(room) and equation.is_flat_near_zero()))

  if not room.at_most(worth) {
    spare_room_admits_a_price(equation)
  } else if equation.fits(fraction(0)) and equation.is_flat_near_zero() {
    flat_worth_admits_a_price(equation)
  } else {
    prove every price: Fraction { not (price.over > 0 and equation.fits(price)) } by {
      lower_prices_fit(equation, fraction(0), price)
      only_flat_worth_needs_no_room(equation, price)
    }
  }
}

// The spare room is at least 1 / worth.under, and the price is small enough to take less.
proof fn spare_room_admits_a_price(equation: Equation) {
  spec at_zero = equation.preferred_worths(fraction(0))

  require not equation.room(fraction(0)).at_most(fractions.sum(at_zero))

  claim equation.admits_a_price()

  money = equation.non_exempt_money.units * cent
  worth = fractions.sum(at_zero)
  steepest = equation.series.sum(series => curve_of(series, money).exposed)
  prove steepest >= 0
  slope = steepest * at_zero.size + (equation.plain_shares + equation.pool_available) * whole
  price = Fraction { over: 1, under: worth.under * slope + 1 }
  gap = Fraction { over: steepest, under: price.under }
  prove every series in equation.series {
    series_worth(series, money, price).at_most(series_worth(series, money, fraction(0)).plus(gap))
  } by {
    worth_rises_little(series, money, gap)
  }

  fractions.sum_rises_little(at_zero, equation.preferred_worths(price), gap)
  rise = gap.times(fraction(at_zero.size))
  room_shrinks_little(equation, worth, rise)
}

proof fn worth_rises_little(series: Series, money: Int, gap: Fraction) {
  spec price = Fraction { over: 1, under: gap.under }

  require money >= 0, curve_of(series, money).exposed <= gap.over

  claim series_worth(series, money, price)
    .at_most(series_worth(series, money, fraction(0)).plus(gap))

  curve_rises_little(curve_of(series, money), gap)
}

proof fn curve_rises_little(curve: Curve, gap: Fraction) {
  require curve.exposed <= gap.over
  claim curve.at(Fraction { over: 1, under: gap.under }).at_most(curve.at(fraction(0)).plus(gap))
}

proof fn room_shrinks_little(equation: Equation, worth: Fraction, rise: Fraction) {
  spec others = (equation.plain_shares + equation.pool_available) * whole
  spec price = Fraction { over: 1, under: rise.under }

  require not equation.room(fraction(0)).at_most(worth)
  require rise.under > worth.under * (rise.over + others)

  claim worth.plus(rise).at_most(equation.room(price))

  spare = equation.room(fraction(0))
  left = equation.room(price)
  prove spare.under == 1
    and left.under == rise.under
    and spare.over * rise.under - others <= left.over

  mul_monotonic(worth.over + 1, spare.over * worth.under, rise.under)
  mul_monotonic(worth.plus(rise).over, left.over * worth.under, rise.under)
}

// The price is low enough for the pool to be under its target.
proof fn flat_worth_admits_a_price(equation: Equation) {
  require equation.fits(fraction(0)), equation.is_flat_near_zero()
  claim equation.admits_a_price()

  money = equation.non_exempt_money.units * cent
  price = Fraction { over: 1, under: equation.pool_available * whole + 1 }
  prove every series in equation.series {
    series_worth(series, money, price).at_most(series_worth(series, money, fraction(0)))
  }

  fractions.less_fits_in_more(
    equation.preferred_worths(price),
    equation.preferred_worths(fraction(0)),
    equation.room(fraction(0)),
    equation.room(price),
  )
}

proof fn only_flat_worth_needs_no_room(equation: Equation, price: Fraction) {
  spec at_zero = equation.preferred_worths(fraction(0))
  spec room = equation.room(fraction(0))

  require room.at_most(fractions.sum(at_zero)), price.over > 0, equation.fits(price)

  claim equation.is_flat_near_zero()

  // Worth never falls and room never grows, so neither has moved.
  at_price = equation.preferred_worths(price)
  worths_never_fall(equation, fraction(0), price)
  room_never_grows(equation, fraction(0), price)
  fractions.less_fits_in_more(at_zero, at_price, equation.room(price), equation.room(price))
  other_shares_take_room(equation, price)
  fractions.no_part_rises(at_zero, at_price)
  prove every i, series in equation.series {
    series.keeps_its_worth(equation.non_exempt_money > 0)
  } by {
    prove at_price[i].at_most(at_zero[i])
    only_exposed_worth_rises(series, equation.non_exempt_money.units * cent, price)
  }
}

proof fn other_shares_take_room(equation: Equation, price: Fraction) {
  require price.over > 0, equation.room(fraction(0)).at_most(equation.room(price))
  claim equation.plain_shares == 0 and (equation.pool_available == 0 or equation.pool_target > 0)
}

proof fn only_exposed_worth_rises(series: Series, money: Int, price: Fraction) {
  spec stays = series_worth(series, money, price).at_most(series_worth(series, money, fraction(0)))

  require money >= 0, price.over > 0

  claim if stays { series.keeps_its_worth(money > 0) }
  claim if series.keeps_its_worth(money > 0) and price.over == 1 { stays }

  follows_its_curve(series, money, price)
  only_exposed_curve_rises(curve_of(series, money), price)
}

proof fn only_exposed_curve_rises(curve: Curve, price: Fraction) {
  spec stays = curve.at(price).at_most(curve.at(fraction(0)))

  require price.over > 0

  claim if stays { curve.exposed == 0 }
  claim if curve.exposed == 0 and price.over == 1 { stays }
}
