// Why a round that can be priced still can be with more waivers.
part of rules

pub proof fn waivers_keep_a_price_fitting(waived: Terms, terms: Terms, price: Fraction) {
  require waives_no_less(waived, terms)
  claim if fits(terms, price) { fits(waived, price) }
  claim if has_enough_places(terms) { has_enough_places(waived) }

  less_protection_keeps_a_price_fitting(waived, terms, price)
}

pub proof fn a_waiver_at_the_floor_keeps_the_price(
  waived: Terms,
  terms: Terms,
  class: PreferredClass,
) {
  require has_sound_names(terms), terms.preferred.has(class), is_at_its_floor(terms, class)
  require is_waived_by(waived, terms, [class.name])
  claim every price: Int {
    is_share_price(waived, price) == is_share_price(terms, price)
  }

  prove protects_no_more(waived, terms) and protects_no_more(terms, waived)
  prove every price: Fraction { fits(waived, price) == fits(terms, price) } by {
    less_protection_keeps_a_price_fitting(waived, terms, price)

    // The waiver gives nothing up, so the same holds the other way around.
    less_protection_keeps_a_price_fitting(terms, waived, price)
  }
}

// This is `waives_no_less`, but a class that's at its floor may waive any part.
spec fn protects_no_more(waived: Terms, terms: Terms) -> Bool {
  opaque
  identical(waived, Terms { ..terms, waivers: waived.waivers }) and every class in terms.preferred {
    promise(waived, class).waived >= promise(terms, class).waived or is_at_its_floor(terms, class)
  }
}

proof fn less_protection_keeps_a_price_fitting(waived: Terms, terms: Terms, price: Fraction) {
  require protects_no_more(waived, terms)
  claim if fits(terms, price) { fits(waived, price) }

  prove if sets_off_nothing(terms, price) { sets_off_nothing(waived, price) }

  waivers_keep_fractions_fitting(waived, terms, price)
}

pub proof fn waivers_never_lower_a_price(waived: Terms, terms: Terms, price: Int) {
  require waives_no_less(waived, terms)
  claim every higher: Int {
    if is_share_price(terms, price) and is_share_price(waived, higher) { higher >= price }
  }

  claim if is_share_price(terms, price) and prices_every_note(terms, price) {
    every holder: Name { not converts_at_zero(waived, holder) }
  }

  waivers_keep_a_price_fitting(waived, terms, fraction(price))
  if is_share_price(terms, price) and prices_every_note(terms, price) {
    prove every higher: Int {
      if is_share_price(waived, higher) { prices_every_note(waived, higher) }
    } by {
      note_prices_never_fall(terms, price, higher)
    }
  }
}

proof fn waivers_keep_fractions_fitting(waived: Terms, terms: Terms, price: Fraction) {
  require protects_no_more(waived, terms)
  claim if fits_with_fractions(terms, price) { fits_with_fractions(waived, price) }

  if fits_with_fractions(terms, price) {
    sales = sales_at(terms, price)
    fewer = preferred_shares(waived, price)
    shares = preferred_shares(terms, price)
    prove every i in 0..shares.size { fewer[i].at_most(shares[i]) } by {
      class = terms.preferred[i]
      a_waiver_adds_no_shares(promise(waived, class), promise(terms, class), invested(class), sales)
    }

    fractions.sum_keeps_order(fewer, shares)
    others = other_shares(terms, price)
    fewer_shares_fit(
      fractions.sum(fewer),
      fractions.sum(shares),
      others,
      price,
      fraction(pre_money(terms)),
    )
  }
}

proof fn fewer_shares_fit(
  fewer: Fraction,
  shares: Fraction,
  others: Fraction,
  price: Fraction,
  valuation: Fraction,
) {
  require fewer.at_most(shares), price.over > 0
  claim if shares.plus(others).times(price).at_most(valuation) {
    fewer.plus(others).times(price).at_most(valuation)
  }

  fractions.times_keeps_order(fewer.plus(others), shares.plus(others), price)
}

proof fn a_waiver_adds_no_shares(waived: Promise, kept: Promise, cost: Int, sales: [Sale]) {
  require waived == Promise { ..kept, waived: waived.waived }, cost >= 0
  require waived.waived >= kept.waived or kept.floor == kept.old_price
  claim fraction(cost)
    .divided_by(waived.exact_price(sales))
    .at_most(fraction(cost).divided_by(kept.exact_price(sales)))

  a_sale_never_raises_a_price(kept, sales)
  waiving_more_raises_a_price(waived, kept, kept.protected_price(sales))
  prove kept.exact_price(sales).at_most(waived.exact_price(sales))
}

proof fn waiving_more_raises_a_price(waived: Promise, kept: Promise, average: Fraction) {
  require waived.old_price == kept.old_price
  require waived.waived >= kept.waived or average.equals(fraction(kept.old_price))
  require average.over > 0, average.at_most(fraction(kept.old_price))
  claim kept.after_waiver(average).at_most(waived.after_waiver(average))

  if waived.waived >= kept.waived {
    mul_monotonic(average.over, kept.old_price * average.under, waived.waived - kept.waived)
  }
}

proof fn a_waiver_never_lowers_a_price(promised: Promise, protected: Fraction) {
  require protected.over > 0, protected.at_most(fraction(promised.old_price))
  claim protected.at_most(promised.after_waiver(protected))
  claim if promised.waived == 0 { promised.after_waiver(protected).at_most(protected) }
}

pub proof fn a_waiver_keeps_order(promised: Promise, low: Fraction, high: Fraction) {
  require low.over > 0, high.over > 0, low.at_most(high)
  claim promised.after_waiver(low).at_most(promised.after_waiver(high))

  mul_monotonic(
    low.over * high.under,
    high.over * low.under,
    (whole - promised.waived) * promised.old_price * promised.old_price,
  )
}

pub proof fn the_formula_never_raises_a_price(promised: Promise, sales: [Sale]) {
  spec before = fraction(promised.old_price)

  claim promised.exact_price(sales).at_most(before)
  claim if promised.waived == whole or not sales.any(sale => sale.is_below(promised.old_price)) {
    promised.exact_price(sales).equals(before)
  }

  average = promised.protected_price(sales)
  a_sale_never_raises_a_price(promised, sales)
  mul_monotonic(
    average.over,
    promised.old_price * average.under,
    (whole - promised.waived) * promised.old_price,
  )
}
