// Why the shares' worth at a price of 0 says whether any positive price fits.
part of pricing

proof fn zero_decides(equation: Equation) {
  spec worth = fractions.sum(equation.preferred_worths(fraction(0)))
  spec room = equation.room(fraction(0))

  claim equation.admits_a_price()
    == (not room.at_most(worth) or (worth.at_most(room) and equation.is_flat_near_zero()))

  if not room.at_most(worth) {
    spare_room_admits_a_price(equation)
  } else if equation.fits(fraction(0)) and equation.is_flat_near_zero() {
    flat_worth_admits_a_price(equation)
  } else {
    prove every price: Fraction { not (price.over > 0 and equation.fits(price)) } by {
      lower_prices_fit(equation, fraction(0), price)
      only_flat_worth_needs_no_room(equation, price)
    }
  }
}

// The spare room is at least 1 / worth.under, and the price is small enough to take less.
proof fn spare_room_admits_a_price(equation: Equation) {
  spec at_zero = equation.preferred_worths(fraction(0))

  require not equation.room(fraction(0)).at_most(fractions.sum(at_zero))

  claim equation.admits_a_price()
}

// The price is low enough for the pool to be under its target.
proof fn flat_worth_admits_a_price(equation: Equation) {
  require equation.fits(fraction(0)), equation.is_flat_near_zero()
  claim equation.admits_a_price()
}

proof fn only_flat_worth_needs_no_room(equation: Equation, price: Fraction) {
  spec at_zero = equation.preferred_worths(fraction(0))
  spec room = equation.room(fraction(0))

  require room.at_most(fractions.sum(at_zero)), price.over > 0, equation.fits(price)

  claim equation.is_flat_near_zero()

  // Worth never falls and room never grows, so neither has moved.
  at_price = equation.preferred_worths(price)
  worths_never_fall(equation, fraction(0), price)
  room_never_grows(equation, fraction(0), price)
  fractions.less_fits_in_more(at_zero, at_price, equation.room(price), equation.room(price))
  other_shares_take_room(equation, price)
  fractions.no_part_rises(at_zero, at_price)
  prove every i, series in equation.series {
    series.keeps_its_worth(not equation.funding.is_all_exempt())
  } by {
    prove at_price[i].at_most(at_zero[i])
  }
}

proof fn other_shares_take_room(equation: Equation, price: Fraction) {
  require price.over > 0, equation.room(fraction(0)).at_most(equation.room(price))
  claim equation.plain_shares == 0 and (equation.pool_available == 0 or equation.pool_target > 0)
}
