// Why rounding gives little away, if the old conversion price is a whole number of steps.
part of rules

// A price that's rounded down by a step or more has really fallen by all but half a step of that.
pub proof fn rounding_at_most_doubles_a_fall(promised: Promise, sales: [Sale], step: Int) {
  require step > 0
  claim if promised.waived == whole or promised.old_price % step == 0 {
    promised.is_within_twice_the_fall(sales, promised.rounded_price(sales, step))
  }

  the_formula_never_raises_a_price(promised, sales)
}

// A waiver only raises the price after the floor, and rounding takes it past no step.
pub proof fn a_revision_passes_no_step(promised: Promise, sales: [Sale], step: Int, mark: Int) {
  spec after_floor = promised.price_after_floor(sales)
  spec revised = promised.rounded_price(sales, step)

  require step > 0, mark % step == 0

  claim if fraction(mark).at_most(after_floor) { mark <= revised }
  claim if after_floor.at_most(fraction(mark)) and promised.waived == 0 { revised <= mark }

  unrounded = promised.exact_price(sales)
  a_sale_never_raises_a_price(promised, sales)
  a_waiver_never_lowers_a_price(promised, after_floor)
  fractions.at_most_is_transitive(fraction(mark), after_floor, fraction(promised.old_price))
  fractions.nearest_passes_no_step(unrounded, step, mark)
}

pub proof fn a_revision_stops_at_the_floor(terms: Terms, class: PreferredClass, sales: [Sale]) {
  spec promised = promise(terms, class)
  spec revised = promised.rounded_price(sales, price_step(terms))

  require has_enough_places(terms), terms.preferred.has(class)

  claim promised.floor <= revised
  claim if promised.is_floored(sales) {
    promised.floor > 0 and (promised.waived > 0 or revised == promised.floor)
  }

  the_formula_never_raises_a_price(promised, sales)
  if is_in_force(terms, class) {
    a_revision_passes_no_step(promised, sales, price_step(terms), promised.floor)
  }
}

pub proof fn floors_are_steps(terms: Terms) {
  require has_enough_places(terms)
  claim every class in terms.preferred {
    if is_in_force(terms, class) { floor_price(terms, class) % price_step(terms) == 0 }
  }
}

// Rounding a price down to a step can't take it past another step.
pub proof fn rounding_sets_off_no_adjustable_class(terms: Terms, unrounded: Fraction, price: Int) {
  require has_enough_places(terms), is_share_price(terms, price)
  require sets_off_no_adjustable_class(terms, unrounded), fits_whole(terms, unrounded)
  claim every class in terms.preferred {
    if is_adjustable(terms, class) { prices_nothing_below(terms, price, old_price(class)) }
  }

  rounded = unrounded.rounded_down(price_step(terms))
  prove fits(terms, unrounded)
  fractions.rounding_down_passes_no_step(unrounded, price_step(terms), price + price_step(terms))
  note_prices_never_fall(terms, rounded, price)
}

pub proof fn note_prices_never_fall(terms: Terms, low: Int, high: Int) {
  require low <= high
  claim every note in terms.convertibles {
    price_for(terms, note, low) <= price_for(terms, note, high)
  } by {
    a_note_price_never_falls(note, shares_before(terms), low, high, price_step(terms))
  }
}

proof fn a_note_price_never_falls(note: Convertible, shares: Int, low: Int, high: Int, step: Int) {
  require low <= high, step > 0
  claim note_price(note, shares, low, step) <= note_price(note, shares, high, step)

  less = exact_note_price(note, shares, fraction(low))
  more = exact_note_price(note, shares, fraction(high))
  prove less.at_most(more)

  fractions.at_most_is_transitive(fraction(less.rounded_down(step)), less, more)
}

pub proof fn a_note_price_is_within_its_terms(
  note: Convertible,
  shares: Int,
  price: Int,
  step: Int,
) {
  spec due = note_price(note, shares, price, step)

  require price > 0, step > 0, shares > 0

  claim due <= price and due * whole <= price * (whole - note.discount_percent.units)
  claim if note.cap is some(cap) { due * shares <= cap.units * cent }

  unrounded = exact_note_price(note, shares, fraction(price))
  fractions.at_most_is_transitive(fraction(due), unrounded, discounted_price(note, fraction(price)))
}
