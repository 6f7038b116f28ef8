// Why counting markups, as the search does, agrees with the sales that the rules list.
part of funding

proof fn markups_divide_evenly(note: Convertible, scale: Int) {
  spec part_paid = whole - note.discount_percent.units

  require scale > 0, is_scale_for(note, scale, cent)

  claim scale / part_paid * part_paid == scale and scale / part_paid > 0
  claim if note.cap is some(cap) { scale / (cap.units * cent) * cap.units * cent == scale }
}

spec fn Buyer.price_at(self, scale: Int, price: Fraction) -> Fraction {
  Fraction { over: scale * price.over, under: @markup_at(price) }
}

proof fn a_holder_pays_the_notes_price(
  buyer: Buyer,
  note: Convertible,
  shares: Int,
  scale: Int,
  price: Fraction,
) {
  require scale > 0, shares >= 0, buyer.pays_as(note, shares, scale)
  claim rules.exact_note_price(note, shares, price).equals(buyer.price_at(scale, price))

  discounted = rules.discounted_price(note, price)
  flat = buyer.flat.value()
  slope = buyer.slope.value()
  by_discount = Fraction { over: scale * price.over, under: flat * price.under }
  if rules.cap_price(note, shares) is some(capped) {
    by_cap = Fraction { over: scale, under: slope }
    fractions.equals_compare_alike(discounted, by_discount, capped, by_cap)
    fractions.mul_keeps_order(slope * price.over, flat * price.under, scale)
  }
}

spec fn are_their_sales(buyers: [Buyer], sales: [rules.Sale], scale: Int, price: Fraction) -> Bool {
  sales.size == buyers.size and every i, buyer in buyers { buyer.makes(sales[i], scale, price) }
}

spec fn Buyer.makes(self, sale: rules.Sale, scale: Int, price: Fraction) -> Bool {
  opaque

  claim if result { sale.money == @money.value() }

  sale.money == @money.value() and sale.price.equals(@price_at(scale, price))
}

// The rules list an exempt note as a sale for no money, where a Funding leaves it out.
spec fn non_exempt_sales_at(terms: Terms, price: Fraction) -> [rules.Sale] {
  require price.over > 0

  note_sales(not_exempt(terms.convertibles), rules.shares_before(terms), price)
    + [rules.Sale { money: rules.non_exempt_money(terms), price }]
}

spec fn note_sales(notes: [Convertible], shares: Int, price: Fraction) -> [rules.Sale] {
  require price.over > 0

  notes.map(note => rules.note_sale(note, shares, price))
}

// Whether a class whose conversion price is `limit` gets the same from either list of sales.
spec fn count_alike(a: [rules.Sale], b: [rules.Sale], limit: Int) -> Bool {
  require limit > 0

  rules.money_below(a, limit) == rules.money_below(b, limit)
    and rules.shares_below(a, limit) == rules.shares_below(b, limit)
    and rules.lowest_price(a, limit) == rules.lowest_price(b, limit)
    and a.any(sale => sale.is_below(limit)) == b.any(sale => sale.is_below(limit))
}

proof fn one_more_sale(a: [rules.Sale], b: [rules.Sale], sale: rules.Sale, limit: Int) {
  require limit > 0, count_alike(a, b, limit)
  claim count_alike(a + [sale], b + [sale], limit)
  claim if sale.money == 0 { count_alike(a + [sale], b, limit) }
}

proof fn exempt_notes_count_for_nothing(
  notes: [Convertible],
  shares: Int,
  price: Fraction,
  limit: Int,
) {
  require price.over > 0, limit > 0
  claim count_alike(
    note_sales(notes, shares, price),
    note_sales(not_exempt(notes), shares, price),
    limit,
  )

  if notes.last() is some(last) {
    rest = notes[..notes.size - 1]
    all = note_sales(rest, shares, price)
    kept = note_sales(not_exempt(rest), shares, price)
    sale = rules.note_sale(last, shares, price)
    exempt_notes_count_for_nothing(rest, shares, price, limit)
    one_more_sale(all, kept, sale, limit)
    prove note_sales(notes, shares, price) == all + [sale]
  }
}

proof fn only_non_exempt_sales_count(terms: Terms, price: Fraction, limit: Int) {
  require price.over > 0, limit > 0
  claim count_alike(rules.sales_at(terms, price), non_exempt_sales_at(terms, price), limit)

  shares = rules.shares_before(terms)
  exempt_notes_count_for_nothing(terms.convertibles, shares, price, limit)
  one_more_sale(
    note_sales(terms.convertibles, shares, price),
    note_sales(not_exempt(terms.convertibles), shares, price),
    rules.Sale { money: rules.non_exempt_money(terms), price },
    limit,
  )
}

proof fn the_sales_are_the_textbooks(buyers: Funding, terms: Terms, price: Fraction) {
  require buyers.describes(terms), price.over > 0
  claim are_their_sales(
    buyers.non_exempt,
    non_exempt_sales_at(terms, price),
    buyers.scale.value(),
    price,
  )

  shares = rules.shares_before(terms)
  scale = buyers.scale.value()
  notes = not_exempt(terms.convertibles)
  prove every i, note in notes {
    buyers.non_exempt[i].makes(rules.note_sale(note, shares, price), scale, price)
  } by {
    a_holder_pays_the_notes_price(buyers.non_exempt[i], note, shares, scale, price)
  }

  investors = buyers.non_exempt[notes.size]
  prove investors.makes(rules.Sale { money: rules.non_exempt_money(terms), price }, scale, price)
}

proof fn a_sale_is_its_buyers(
  buyer: Buyer,
  sale: rules.Sale,
  limit: Int,
  scale: Int,
  price: Fraction,
) {
  require scale > 0, price.over > 0, buyer.makes(sale, scale, price)
  claim sale.is_below(limit) == (sale.money > 0 and buyer.is_below(limit, scale, price))
  claim sale.shares_below(limit).equals(Fraction {
    over: if buyer.is_below(limit, scale, price) { buyer.worth_at(price) } else { 0 },
    under: scale * price.over,
  })

  fractions.equals_compare_alike(
    fraction(limit),
    fraction(limit),
    sale.price,
    buyer.price_at(scale, price),
  )
}

proof fn an_average_counts_alike(
  buyers: [Buyer],
  sales: [rules.Sale],
  limit: Int,
  scale: Int,
  price: Fraction,
) {
  spec sold = bought_below(buyers, limit, scale, price)

  require scale > 0, price.over > 0, are_their_sales(buyers, sales, scale, price)

  claim rules.money_below(sales, limit) == sold.money
  claim rules.shares_below(sales, limit)
    .equals(Fraction { over: sold.worth, under: scale * price.over })

  shares = sales.map(sale => sale.shares_below(limit))
  worths =
    buyers.map(each => if each.is_below(limit, scale, price) { each.worth_at(price) } else { 0 })
  prove every i, buyer in buyers {
    sales[i].is_below(limit) == (sales[i].money > 0 and buyer.is_below(limit, scale, price))
      and shares[i].equals(Fraction { over: worths[i], under: scale * price.over })
  } by {
    a_sale_is_its_buyers(buyer, sales[i], limit, scale, price)
  }

  fractions.sum_has_their_denominator(shares, worths, scale * price.over)
}

proof fn the_cheapest_has_the_highest_markup(cheapest: Buyer?, buyers: [Buyer], price: Fraction) {
  require is_cheapest_of(cheapest, buyers)
  claim if cheapest is some(stand_in) {
    highest = stand_in.markup_at(price)
    stand_in.money.value() == 1
      and buyers.all(each => each.money.value() == 0 or each.markup_at(price) <= highest)
      and buyers.any(each => each.money.value() > 0 and each.markup_at(price) == highest)
  } else {
    buyers.all(each => each.money.value() == 0)
  }
}

proof fn a_ratchet_counts_alike(
  cheapest: Buyer,
  buyers: [Buyer],
  sales: [rules.Sale],
  limit: Int,
  scale: Int,
  price: Fraction,
) {
  require scale > 0, price.over > 0, limit > 0
  require is_cheapest_of(cheapest, buyers), are_their_sales(buyers, sales, scale, price)
  claim if cheapest.is_below(limit, scale, price) {
    rules.lowest_price(sales, limit).equals(cheapest.price_at(scale, price))
  } else {
    not sales.any(sale => sale.is_below(limit))
  }

  the_cheapest_has_the_highest_markup(cheapest, buyers, price)
  least = cheapest.price_at(scale, price)
  prove every i, sale in sales {
    if sale.money > 0 { least.at_most(sale.price) }
  } by {
    mul_monotonic(buyers[i].markup_at(price), cheapest.markup_at(price), scale * price.over)
    fractions.at_most_is_transitive(least, buyers[i].price_at(scale, price), sale.price)
  }

  highest = cheapest.markup_at(price)
  if buyers.find_where(each => each.money.value() > 0 and each.markup_at(price) == highest)
      is some(i) {
    rules.the_cheapest_sale_decides(sales, sales[i], least, limit)
  }
}

pub proof fn counts_by_the_rules(
  buyers: Funding,
  terms: Terms,
  promise: rules.Promise,
  price: Fraction,
) {
  spec sold = buyers.sold_below(promise.old_price, promise.is_ratchet, price)
  spec sales = rules.sales_at(terms, price)
  spec shares = Fraction { over: sold.worth, under: buyers.scale.value() * price.over }

  require buyers.describes(terms),
    price.over > 0,
    not promise.is_ratchet or promise.base_shares == 0

  claim if sold.money == 0 {
    sold.worth == 0 and not sales.any(sale => sale.is_below(promise.old_price))
  } else {
    sold.worth > 0 and conversion.counts(promise, sales, shares, sold.money)
  }

  scale = buyers.scale.value()
  the_sales_are_the_textbooks(buyers, terms, price)
  unfold buyers.sold_below(promise.old_price, promise.is_ratchet, price)
  unfold conversion.counts(promise, sales, shares, sold.money)
  only_money_buys_worth(buyers.counted(promise.is_ratchet), promise.old_price, scale, price)
  non_exempt = non_exempt_sales_at(terms, price)
  only_non_exempt_sales_count(terms, price, promise.old_price)
  the_cheapest_has_the_highest_markup(buyers.cheapest, buyers.non_exempt, price)
  if not promise.is_ratchet {
    an_average_counts_alike(buyers.non_exempt, non_exempt, promise.old_price, scale, price)
  } else if buyers.cheapest is some(cheapest) {
    a_ratchet_counts_alike(cheapest, buyers.non_exempt, non_exempt, promise.old_price, scale, price)
  }
}

proof fn only_money_buys_worth(buyers: [Buyer], limit: Int, scale: Int, price: Fraction) {
  spec sold = bought_below(buyers, limit, scale, price)

  claim 0 <= sold.money <= sold.worth and (sold.money > 0 or sold.worth == 0)

  if buyers.size > 0 {
    only_money_buys_worth(buyers[..buyers.size - 1], limit, scale, price)
  }
}

pub proof fn notes_by_the_rules(buyers: Funding, terms: Terms, price: Fraction) {
  spec shares = rules.note_shares(terms.convertibles, rules.shares_before(terms), price)
  spec under = buyers.scale.value() * price.over

  require buyers.describes(terms), price.over > 0

  claim fractions.sum(shares).equals(Fraction { over: buyers.notes_worth_at(price), under })

  worths = buyers.notes.map(note => note.worth_at(price))
  prove every i in 0..shares.size { shares[i].equals(Fraction { over: worths[i], under }) } by {
    a_holder_pays_the_notes_price(
      buyers.notes[i],
      terms.convertibles[i],
      rules.shares_before(terms),
      buyers.scale.value(),
      price,
    )
  }

  fractions.sum_has_their_denominator(shares, worths, under)
}

pub proof fn undercuts_by_the_rules(buyers: Funding, terms: Terms, limit: Int, price: Int) {
  require buyers.describes(terms), limit > 0, limit % rules.price_step(terms) == 0
  claim rules.prices_nothing_below(terms, price, limit) == not buyers.undercuts(limit, price)

  shares = rules.shares_before(terms)
  scale = buyers.scale.value()
  at = fraction(price)
  unfold buyers.is_of(rules.non_exempt_money(terms), terms.convertibles, shares)
  notes = not_exempt(terms.convertibles)
  prove every i, note in notes {
    buyers.non_exempt[i].is_below(limit, scale, at) == (rules.price_for(terms, note, price) < limit)
  } by {
    buyer = buyers.non_exempt[i]
    unrounded = rules.exact_note_price(note, shares, at)
    a_holder_pays_the_notes_price(buyer, note, shares, scale, at)
    fractions.rounding_down_passes_no_step(unrounded, rules.price_step(terms), limit)
    fractions.equals_compare_alike(
      fraction(limit),
      fraction(limit),
      unrounded,
      buyer.price_at(scale, at),
    )
  }

  prove buyers.non_exempt[notes.size].is_below(limit, scale, at) == (price < limit)
  prove (rules.non_exempt_money(terms) == 0) == terms.investments.all(offer => offer.exempt)
  the_cheapest_is_below_first(buyers.cheapest, buyers.non_exempt, limit, scale, at)
  unfold rules.prices_nothing_below(terms, price, limit)
}

proof fn the_cheapest_is_below_first(
  cheapest: Buyer?,
  buyers: [Buyer],
  limit: Int,
  scale: Int,
  price: Fraction,
) {
  require limit > 0, is_cheapest_of(cheapest, buyers)
  claim (cheapest is some(stand_in) and stand_in.is_below(limit, scale, price))
    == buyers.any(each => each.money.value() > 0 and each.is_below(limit, scale, price))
}
