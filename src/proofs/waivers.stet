// Why a round that can be priced still can be with more waivers.
part of rules

pub proof fn waivers_keep_a_price_fitting(
  waived: Terms,
  terms: Terms,
  classes: [Name],
  price: Fraction,
) {
  require is_waived_by(waived, terms, classes)
  claim if fits(terms, price) { fits(waived, price) }
  claim if has_enough_places(terms) { has_enough_places(waived) }

  prove every class in terms.preferred {
    if is_in_force(waived, class) { is_in_force(terms, class) }
  }

  prove if sets_off_nothing(terms, price) { sets_off_nothing(waived, price) }
  prove fits_whole(waived, price) == fits_whole(terms, price)

  waivers_keep_fractions_fitting(waived, terms, classes, price)
}

proof fn waivers_keep_fractions_fitting(
  waived: Terms,
  terms: Terms,
  classes: [Name],
  price: Fraction,
) {
  require is_waived_by(waived, terms, classes)
  claim if fits_with_fractions(terms, price) { fits_with_fractions(waived, price) }

  if fits_with_fractions(terms, price) {
    sold = fraction(non_exempt_money(terms)).divided_by(price)
    fewer = preferred_shares(waived, price)
    shares = preferred_shares(terms, price)
    prove every i in 0..shares.size { fewer[i].at_most(shares[i]) } by {
      class = terms.preferred[i]
      if classes.has(class.name) {
        a_waiver_adds_no_shares(
          promise(waived, class),
          promise(terms, class),
          invested(class),
          price,
          sold,
        )
      }
    }

    fractions.sum_keeps_order(fewer, shares)
    others = fraction(plain_shares(terms)).plus(pool_shares(terms, price))
    fewer_shares_fit(
      fractions.sum(fewer),
      fractions.sum(shares),
      others,
      price,
      fraction(pre_money(terms)),
    )
  }
}

proof fn fewer_shares_fit(
  fewer: Fraction,
  shares: Fraction,
  others: Fraction,
  price: Fraction,
  valuation: Fraction,
) {
  require fewer.at_most(shares), price.over > 0
  claim if shares.plus(others).times(price).at_most(valuation) {
    fewer.plus(others).times(price).at_most(valuation)
  }

  fractions.times_keeps_order(fewer.plus(others), shares.plus(others), price)
}

proof fn a_waiver_adds_no_shares(
  waived: Promise,
  kept: Promise,
  cost: Int,
  price: Fraction,
  sold: Fraction,
) {
  require waived.waived == whole, waived.old_price == kept.old_price, cost >= 0, price.over > 0
  claim fraction(cost)
    .divided_by(waived.exact_price(price, sold))
    .at_most(fraction(cost).divided_by(kept.exact_price(price, sold)))

  the_formula_never_raises_a_price(waived, price, sold)
  the_formula_never_raises_a_price(kept, price, sold)
}

proof fn the_formula_never_raises_a_price(promised: Promise, price: Fraction, sold: Fraction) {
  spec before = fraction(promised.old_price)

  require price.over > 0

  claim promised.exact_price(price, sold).at_most(before)
  claim if promised.waived == whole { promised.exact_price(price, sold).equals(before) }

  if sold.over > 0 and not before.at_most(price) {
    average = promised.weighted_average(price, sold)

    // A cheaper sale can only pull the average down.
    prove average.at_most(before) by {
      mul_monotonic(price.over, promised.old_price * price.under, sold.over * sold.under)
    }

    mul_monotonic(
      average.over,
      promised.old_price * average.under,
      (whole - promised.waived) * promised.old_price,
    )
  }
}
