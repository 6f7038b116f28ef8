// Why an outcome that follows the formulas also does none of the harm that `resolve` rules out.
part of rules

pub proof fn the_formulas_overcharge_no_note(terms: Terms, outcome: Outcome) {
  require are_fairly_converted(terms, outcome.convertibles, outcome.price)
  require outcome.before.total == shares_before(terms), shares_before(terms) > 0
  claim overcharges_no_note(terms, outcome)

  prove every i, note in terms.convertibles {
    is_not_overcharged(note, outcome.convertibles[i], outcome)
  } by {
    a_note_price_is_within_its_terms(
      note,
      shares_before(terms),
      outcome.price.units,
      price_step(terms),
    )
  }
}

pub proof fn the_formulas_keep_their_limits(terms: Terms, outcome: Outcome) {
  require has_enough_places(terms), has_the_promised_conversions(terms, outcome)
  claim respects_every_floor(terms, outcome)
  claim at_most_doubles_each_fall(terms, outcome)

  sales = sales_of(outcome)
  prove every i, class in terms.preferred {
    respects_its_floor(terms, class, outcome.conversions[i])
  } by {
    a_revision_stops_at_the_floor(terms, class, sales)
  }

  prove every i, class in terms.preferred {
    promise(terms, class).is_within_twice_the_fall(sales, outcome.conversions[i].new_price.units)
  } by {
    rounding_at_most_doubles_a_fall(promise(terms, class), sales, price_step(terms))
  }
}

pub proof fn a_flat_round_adjusts_nobody(terms: Terms, outcome: Outcome) {
  require has_enough_places(terms), is_share_price(terms, outcome.price.units)
  require are_fair_purchases(terms.investments, outcome.purchases, outcome.price)
  require are_fairly_converted(terms, outcome.convertibles, outcome.price)
  require has_the_promised_conversions(terms, outcome), has_fair_revisions(terms, outcome)
  claim if could_adjust_nobody(terms) {
    outcome.conversions.all(each => each.new_price == each.old_price)
  }

  sales_are_as_priced(terms, outcome.price, outcome.purchases, outcome.convertibles)
  prove every class in terms.preferred {
    floor_price(terms, class) <= promised_price(terms, class, sales_of(outcome))
  } by {
    a_revision_stops_at_the_floor(terms, class, sales_of(outcome))
  }

  prove every price: Fraction {
    if sets_off_no_adjustable_class(terms, price) and fits_whole(terms, price) {
      outcome.conversions.all(each => each.new_price == each.old_price)
    }
  } by {
    rounding_sets_off_no_adjustable_class(terms, price, outcome.price.units)
  }
}

proof fn sales_are_as_priced(
  terms: Terms,
  price: Price,
  purchases: [Purchase],
  converted: [Converted],
) {
  spec sales = non_exempt_sales(price, purchases, converted)

  require are_fair_purchases(terms.investments, purchases, price)
  require are_fairly_converted(terms, converted, price)

  claim every limit: Int, lower: Int {
    if prices_nothing_below(terms, price.units, limit) and lower < limit {
      not sells_at_or_below(sales, lower)
    }
  } by {
    prove shares_sold(purchases) == 0 or limit <= price.units
  }
}

pub proof fn no_waiver_hurts_the_share_price(terms: Terms, price: Int) {
  require has_sound_names(terms), is_share_price(terms, price)
  claim no_waiver_lowers(terms, price)
  claim no_waiver_at_a_floor_moves(terms, price)

  prove every waived: Terms, new_price: Int {
    if waives_no_less(waived, terms) and is_share_price(waived, new_price) { new_price >= price }
  } by {
    waivers_never_lower_a_price(waived, terms, price)
  }

  prove every class in terms.preferred, waived: Terms {
    if is_at_its_floor(terms, class) and is_waived_by(waived, terms, [class.name]) {
      is_share_price(waived, price)
    }
  } by {
    a_waiver_at_the_floor_keeps_the_price(waived, terms, class)
  }
}
