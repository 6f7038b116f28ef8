part of closing

proof fn all_shares_are_paid_for(
  terms: Terms,
  conversion_prices: [Price],
  purchases: [Purchase],
  converted: [Converted],
  price: Price,
) {
  spec shares = shares_before_top_up(terms, conversion_prices, purchases, converted)

  require rules.fits(terms, fraction(price.units)), conversion_prices.size == terms.preferred.size
  require every i, class in terms.preferred {
    rules.is_fair_revision(
      terms,
      class,
      conversion_prices[i],
      rules.non_exempt_sales(price, purchases, converted),
    )
  }

  require rules.are_fair_purchases(terms.investments, purchases, price)
  require rules.are_fairly_converted(terms, converted, price)

  claim 0 <= shares <= shares * price.units <= rules.all_money(terms)

  most = rules.highest_markup(terms.convertibles, terms.pre_money)
  markups_are_bounded(terms, converted, price)
  sales = rules.non_exempt_sales(price, purchases, converted)
  prove sales.all(sale => sale.price.under == 1 and sale.price.over * most >= price.units)
  rules.earlier_shares_are_paid_for(terms, conversion_prices, price.units, most)
  notes_are_paid_for(terms.convertibles, converted, price, most)
  purchases_are_paid_for(terms.investments, purchases, price)
}

proof fn purchases_are_paid_for(offers: [Investment], purchases: [Purchase], price: Price) {
  require rules.are_fair_purchases(offers, purchases, price)
  claim purchases.sum(bought => bought.shares) * price.units
    <= offers.sum(offer => offer.amount.units) * cent

  if offers.size > 0 {
    last = offers.size - 1
    purchases_are_paid_for(offers[..last], purchases[..last], price)
  }
}

proof fn markups_are_bounded(terms: Terms, converted: [Converted], price: Price) {
  spec most = rules.highest_markup(terms.convertibles, terms.pre_money)

  require rules.fits(terms, fraction(price.units)),
    rules.are_fairly_converted(terms, converted, price)

  claim every i, each in converted { each.price.units * most >= price.units } by {
    note = terms.convertibles[i]
    rules.shares_before_fit(terms, price.units)
    rules.a_markup_is_bounded(
      note,
      rules.shares_before(terms),
      terms.pre_money,
      price.units,
      rules.price_step(terms),
    )
  }
}

proof fn notes_are_paid_for(notes: [Convertible], converted: [Converted], price: Price, most: Int) {
  require most > 0, converted.size == notes.size
  require every i, each in converted {
    each.shares * each.price.units <= rules.balance(notes[i])
      and each.price.units * most >= price.units
  }

  claim converted.sum(each => each.shares) * price.units
    <= notes.sum(note => rules.balance(note)) * most

  if converted.last() is some(each) {
    last = notes.size - 1
    notes_are_paid_for(notes[..last], converted[..last], price, most)
    mul_monotonic(price.units, each.price.units * most, each.shares)
    mul_monotonic(each.shares * each.price.units, rules.balance(notes[last]), most)
  }
}
