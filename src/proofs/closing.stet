part of closing

proof fn all_shares_are_paid_for(
  terms: Terms,
  conversion_prices: [Price],
  purchases: [Purchase],
  converted: [Converted],
  price: Price,
) {
  spec shares = shares_before_top_up(terms, conversion_prices, purchases, converted)

  require rules.fits(terms, fraction(price.units)), conversion_prices.size == terms.preferred.size
  require every i, class in terms.preferred {
    is_fair_revision(
      terms,
      class,
      conversion_prices[i],
      non_exempt_sales(price, purchases, converted),
    )
  }

  require are_fair_purchases(terms.investments, purchases, price)
  require are_fairly_converted(terms, converted, price)

  claim 0 <= shares <= shares * price.units <= rules.all_money(terms)

  rules.earlier_shares_are_paid_for(terms, conversion_prices, price.units)
  purchases_are_paid_for(terms.investments, purchases, price)
}

proof fn purchases_are_paid_for(offers: [Investment], purchases: [Purchase], price: Price) {
  require are_fair_purchases(offers, purchases, price)
  claim purchases.sum(bought => bought.shares) * price.units
    <= offers.sum(offer => offer.amount.units) * cent

  if offers.size > 0 {
    last = offers.size - 1
    purchases_are_paid_for(offers[..last], purchases[..last], price)
  }
}
