// Why rounding gives little away, if the old conversion price is a whole number of steps.
part of rules

// A price that's rounded down by a step or more has really fallen by all but half a step of that.
pub proof fn rounding_at_most_doubles_a_fall(promised: Promise, price: Int, sold: Int, step: Int) {
  require price > 0, step > 0
  claim if promised.waived == whole or promised.old_price % step == 0 {
    promised.is_within_twice_the_fall(price, sold, promised.rounded_price(price, sold, step))
  }

  the_formula_never_raises_a_price(promised, fraction(price), fraction(sold))
  unrounded = promised.exact_price(fraction(price), fraction(sold))
  steps = unrounded.divided_by(fraction(step)).nearest()
  if promised.old_price % step == 0 and steps * step < promised.old_price {
    prove steps * step + step <= promised.old_price
    mul_monotonic(steps * step + step, promised.old_price, unrounded.under)
  }
}

// Rounding a price down to a step can't take it past another step.
pub proof fn rounding_sets_off_nothing(terms: Terms, unrounded: Fraction, price: Int) {
  require has_enough_places(terms), is_share_price(terms, price)
  require sets_off_nothing(terms, unrounded), fits_whole(terms, unrounded)
  claim sets_off_nothing(terms, fraction(price))

  step = price_step(terms)
  prove fits(terms, unrounded)
  prove not fraction(price + step).at_most(unrounded)
  prove every class in terms.preferred {
    if is_in_force(terms, class) and fraction(old_price(class)).at_most(unrounded) {
      old_price(class) <= price
    }
  } by {
    fractions.at_most_is_transitive(fraction(price + step), fraction(old_price(class)), unrounded)
    prove old_price(class) < price + step
    prove old_price(class) % step == 0 and price % step == 0
  }
}
