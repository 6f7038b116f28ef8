// What it is to waive a protection, and what a protection costs.
part of rules

// ---- Waivers

// Whether `waived` is `terms`, but with all of each of `classes` waived.
pub spec fn is_waived_by(waived: Terms, terms: Terms, classes: [Name]) -> Bool {
  opaque
  differs_only_in_waivers(waived, terms) and every name: Name {
    waived.waivers.get(name) == if classes.has(name) { 100 } else { terms.waivers.get(name) }
  }
}

// Whether `waived` is `terms`, but with each class giving up at least as much.
pub spec fn waives_no_less(waived: Terms, terms: Terms) -> Bool {
  opaque
  differs_only_in_waivers(waived, terms) and every class in terms.preferred {
    promise(waived, class).waived >= promise(terms, class).waived
  }
}

spec fn differs_only_in_waivers(other: Terms, terms: Terms) -> Bool {
  identical(other, Terms { ..terms, waivers: other.waivers })
}

// ---- Costs

pub spec fn sells_a_non_exempt_share(terms: Terms, price: Int) -> Bool {
  terms.investments.any(offer => not offer.exempt and offer.amount.units * cent >= price)
    or terms.convertibles.any(
      note => not note.exempt and balance(note) >= price_for(terms, note, price)
    )
}

// Whether, with `classes` waived, no non-exempt share is sold at the share price.
pub spec fn waiver_leaves_no_trigger(terms: Terms, classes: [Name]) -> Bool {
  opaque
  any waived: Terms, price: Int {
    is_waived_by(waived, terms, classes)
      and is_share_price(waived, price)
      and not sells_a_non_exempt_share(terms, price)
  }
}
