// Why a round that can be priced still can be with more waivers.
part of rules

pub proof fn waivers_keep_a_price_fitting(waived: Terms, terms: Terms, price: Fraction) {
  require waives_no_less(waived, terms)
  claim if fits(terms, price) { fits(waived, price) }
  claim if has_enough_places(terms) { has_enough_places(waived) }

  if price.over > 0 {
    sales = sales_at(terms, price)
    prove every class in terms.preferred { converts_no_lower(waived, terms, class, sales) } by {
      waiving_more_lowers_no_price(promise(waived, class), promise(terms, class), sales)
    }

    less_protection_keeps_a_price_fitting(waived, terms, price)
  }
}

pub proof fn a_waiver_at_the_floor_keeps_the_price(
  waived: Terms,
  terms: Terms,
  class: PreferredClass,
) {
  require has_sound_names(terms), terms.preferred.has(class), is_at_its_floor(terms, class)
  require is_waived_by(waived, terms, [class.name])
  claim every price: Int {
    is_share_price(waived, price) == is_share_price(terms, price)
  }

  prove every price: Fraction { fits(waived, price) == fits(terms, price) } by {
    if price.over > 0 {
      waivers_at_the_floor_give_up_nothing(waived, terms, price)
      waivers_at_the_floor_give_up_nothing(terms, waived, price)
    }
  }
}

proof fn waivers_at_the_floor_give_up_nothing(other: Terms, terms: Terms, price: Fraction) {
  require differs_only_in_waivers(other, terms), price.over > 0
  require every class in terms.preferred {
    promise(other, class) == promise(terms, class) or is_at_its_floor(terms, class)
  }

  claim if fits(terms, price) { fits(other, price) }

  sales = sales_at(terms, price)
  prove every class in terms.preferred { converts_no_lower(other, terms, class, sales) } by {
    // No conversion price rises, so one that stays in `other` is no lower there.
    if is_at_its_floor(terms, class) { a_price_at_its_floor_stays(promise(other, class), sales) }
  }

  less_protection_keeps_a_price_fitting(other, terms, price)
}

// Whether these sales leave the class's conversion price at least as high in `other` as in `terms`.
spec fn converts_no_lower(
  other: Terms,
  terms: Terms,
  class: PreferredClass,
  sales: [Sale],
) -> Bool {
  promise(terms, class).exact_price(sales).at_most(promise(other, class).exact_price(sales))
}

proof fn less_protection_keeps_a_price_fitting(other: Terms, terms: Terms, price: Fraction) {
  require differs_only_in_waivers(other, terms), price.over > 0
  require every class in terms.preferred {
    converts_no_lower(other, terms, class, sales_at(terms, price))
      and (is_adjustable(terms, class) or not is_adjustable(other, class))
  }

  claim if fits(terms, price) { fits(other, price) }

  prove if sets_off_no_adjustable_class(terms, price) { sets_off_no_adjustable_class(other, price) }

  higher_conversion_prices_fit(other, terms, price)
}

pub proof fn waivers_never_lower_a_price(waived: Terms, terms: Terms, price: Int) {
  require waives_no_less(waived, terms)
  claim every higher: Int {
    if is_share_price(terms, price) and is_share_price(waived, higher) { higher >= price }
  }

  claim if is_share_price(terms, price) and prices_every_note(terms, price) {
    every holder: Name { not converts_at_zero(waived, holder) }
  }

  waivers_keep_a_price_fitting(waived, terms, fraction(price))
  if is_share_price(terms, price) and prices_every_note(terms, price) {
    prove every higher: Int {
      if is_share_price(waived, higher) { prices_every_note(waived, higher) }
    } by {
      note_prices_never_fall(terms, price, higher)
    }
  }
}

proof fn higher_conversion_prices_fit(other: Terms, terms: Terms, price: Fraction) {
  require differs_only_in_waivers(other, terms), price.over > 0
  require every class in terms.preferred {
    converts_no_lower(other, terms, class, sales_at(terms, price))
  }

  claim if fits_with_fractions(terms, price) { fits_with_fractions(other, price) }

  if fits_with_fractions(terms, price) {
    sales = sales_at(terms, price)
    fewer = preferred_shares(other, price)
    shares = preferred_shares(terms, price)
    prove every i in 0..shares.size { fewer[i].at_most(shares[i]) } by {
      class = terms.preferred[i]
      a_higher_price_buys_no_more(
        invested(class),
        promise(terms, class).exact_price(sales),
        promise(other, class).exact_price(sales),
      )
    }

    fractions.sum_keeps_order(fewer, shares)
    others = other_shares(terms, price)
    fewer_shares_fit(
      fractions.sum(fewer),
      fractions.sum(shares),
      others,
      price,
      fraction(pre_money(terms)),
    )
  }
}

proof fn fewer_shares_fit(
  fewer: Fraction,
  shares: Fraction,
  others: Fraction,
  price: Fraction,
  valuation: Fraction,
) {
  require fewer.at_most(shares), price.over > 0
  claim if shares.plus(others).times(price).at_most(valuation) {
    fewer.plus(others).times(price).at_most(valuation)
  }

  fractions.times_keeps_order(fewer.plus(others), shares.plus(others), price)
}

proof fn a_higher_price_buys_no_more(money: Int, low: Fraction, high: Fraction) {
  require money >= 0, low.over > 0, high.over > 0, low.at_most(high)
  claim fraction(money).divided_by(high).at_most(fraction(money).divided_by(low))
}

proof fn waiving_more_lowers_no_price(more: Promise, less: Promise, sales: [Sale]) {
  require more == Promise { ..less, waived: more.waived }, more.waived >= less.waived
  claim less.exact_price(sales).at_most(more.exact_price(sales))

  a_sale_never_raises_a_price(less, sales)
  after_floor = less.price_after_floor(sales)
  prove less.after_waiver(after_floor).at_most(more.after_waiver(after_floor)) by {
    mul_monotonic(after_floor.over, less.old_price * after_floor.under, more.waived - less.waived)
  }
}

proof fn a_price_at_its_floor_stays(promised: Promise, sales: [Sale]) {
  require promised.floor == promised.old_price
  claim promised.exact_price(sales).equals(fraction(promised.old_price))

  a_sale_never_raises_a_price(promised, sales)
}

proof fn a_waiver_never_lowers_a_price(promised: Promise, after_floor: Fraction) {
  require after_floor.over > 0, after_floor.at_most(fraction(promised.old_price))
  claim after_floor.at_most(promised.after_waiver(after_floor))
  claim if promised.waived == 0 { promised.after_waiver(after_floor).at_most(after_floor) }
}

pub proof fn a_waiver_keeps_order(promised: Promise, low: Fraction, high: Fraction) {
  require low.over > 0, high.over > 0, low.at_most(high)
  claim promised.after_waiver(low).at_most(promised.after_waiver(high))

  mul_monotonic(
    low.over * high.under,
    high.over * low.under,
    (whole - promised.waived) * promised.old_price * promised.old_price,
  )
}

pub proof fn the_formula_never_raises_a_price(promised: Promise, sales: [Sale]) {
  spec before = fraction(promised.old_price)

  claim promised.exact_price(sales).at_most(before)
  claim if promised.waived == whole or not sales.any(sale => sale.is_below(promised.old_price)) {
    promised.exact_price(sales).equals(before)
  }

  after_floor = promised.price_after_floor(sales)
  a_sale_never_raises_a_price(promised, sales)
  mul_monotonic(
    after_floor.over,
    promised.old_price * after_floor.under,
    (whole - promised.waived) * promised.old_price,
  )
}
