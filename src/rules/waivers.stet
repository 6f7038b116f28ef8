// What it is to waive a protection, and what a protection costs.
part of rules

// ---- Waivers

// Whether the share price is at least `price` with any waivers that give up no less.
pub spec fn no_waiver_lowers(terms: Terms, price: Int) -> Bool {
  every waived: Terms, new_price: Int {
    if waives_no_less(waived, terms) and is_share_price(waived, new_price) { new_price >= price }
  }
}

// Whether `price` is still the share price if any one class that's at its floor waives it all.
pub spec fn no_waiver_at_a_floor_moves(terms: Terms, price: Int) -> Bool {
  every class in terms.preferred, waived: Terms {
    if is_at_its_floor(terms, class) and is_waived_by(waived, terms, [class.name]) {
      is_share_price(waived, price)
    }
  }
}

// Whether `waived` is `terms`, but with all of each of `classes` waived.
pub spec fn is_waived_by(waived: Terms, terms: Terms, classes: [Name]) -> Bool {
  opaque
  differs_only_in_waivers(waived, terms) and every name: Name {
    waived.waivers.get(name) == if classes.has(name) { 100 } else { terms.waivers.get(name) }
  }
}

// Whether `waived` is `terms`, but with each class giving up at least as much.
pub spec fn waives_no_less(waived: Terms, terms: Terms) -> Bool {
  opaque
  differs_only_in_waivers(waived, terms) and every class in terms.preferred {
    promise(waived, class).waived >= promise(terms, class).waived
  }
}

spec fn differs_only_in_waivers(other: Terms, terms: Terms) -> Bool {
  identical(other, Terms { ..terms, waivers: other.waivers })
}

// ---- Costs

// `Cost.is_of` is with its type, in src/costs.stet.
pub spec fn has_its_costs(
  terms: Terms,
  after: Ownership,
  listed: [ClassCost],
  combined: Cost,
) -> Bool {
  shares = shares_held_by(after, terms.founders)
  listed.map(each => each.class) == protected_classes(terms)
    and listed.all(each => each.cost.is_of([each.class], terms, shares, after.total))
    and combined.is_of(protected_classes(terms), terms, shares, after.total)
}

// Whether each figure is the one that the rules give for these terms.
pub spec fn is_closing_of(closed: Closing, terms: Terms) -> Bool {
  sales = non_exempt_sales(closed.price, closed.purchases, closed.converted)
  is_share_price(terms, closed.price.units)
    and are_fair_purchases(terms.investments, closed.purchases, closed.price)
    and are_fairly_converted(terms, closed.converted, closed.price)
    and has_issued_all(
      terms,
      closed.revisions.map(each => each.price),
      closed.purchases,
      closed.converted,
      closed.cap_table,
    )
    and closed.revisions.size == terms.preferred.size
    and every i, class in terms.preferred {
      closed.revisions[i].price.units == promised_price(terms, class, sales)
        and closed.revisions[i].floored == promise(terms, class).is_floored(sales)
    }
}

pub spec fn sells_a_non_exempt_share(terms: Terms, price: Int) -> Bool {
  terms.investments.any(offer => not offer.exempt and offer.amount.units * cent >= price)
    or terms.convertibles.any(
      note => not note.exempt and balance(note) >= price_for(terms, note, price)
    )
}

// Whether, with `classes` waived, no non-exempt share is sold at the share price.
pub spec fn waiver_leaves_no_trigger(terms: Terms, classes: [Name]) -> Bool {
  opaque
  any waived: Terms, price: Int {
    is_waived_by(waived, terms, classes)
      and is_share_price(waived, price)
      and not sells_a_non_exempt_share(terms, price)
  }
}
