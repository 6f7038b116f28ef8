// Why terms have at most one share price, and none if they're unworkable.
part of rules

pub proof fn the_share_price_is_unique(terms: Terms) {
  claim every a: Int, b: Int {
    if is_share_price(terms, a) and is_share_price(terms, b) { a == b }
  }

  claim every price: Int {
    if is_share_price(terms, price) { price >= price_step(terms) and fits(terms, fraction(price)) }
  }
}
