// Why rounding gives little away, if the old conversion price is a whole number of steps.
part of rules

// A price that's rounded down by a step or more has really fallen by all but half a step of that.
pub proof fn rounding_at_most_doubles_a_fall(promised: Promise, sales: [Sale], step: Int) {
  require step > 0
  claim if promised.waived == whole or promised.old_price % step == 0 {
    promised.is_within_twice_the_fall(sales, promised.rounded_price(sales, step))
  }

  the_formula_never_raises_a_price(promised, sales)
}

// Rounding a price down to a step can't take it past another step.
pub proof fn rounding_sets_off_nothing(terms: Terms, unrounded: Fraction, price: Int) {
  require has_enough_places(terms), is_share_price(terms, price)
  require sets_off_nothing(terms, unrounded), fits_whole(terms, unrounded)
  claim sets_off_nothing(terms, fraction(price))
}
