// Why terms have at most one share price, and none if they're unworkable.
part of rules

pub proof fn the_share_price_is_unique(terms: Terms) {
  claim every a: Int, b: Int {
    if is_share_price(terms, a) and is_share_price(terms, b) { a == b }
  } by {
    unfold is_share_price(terms, a)
    unfold is_share_price(terms, b)
    near_multiples_are_equal(a, b, price_step(terms))
  }

  claim every price: Int {
    if is_share_price(terms, price) { price >= price_step(terms) and fits(terms, fraction(price)) }
  } by {
    unfold is_share_price(terms, price)
  }
}

proof fn near_multiples_are_equal(a: Int, b: Int, step: Int) {
  require step > 0, a % step == 0, b % step == 0, -step < a - b < step
  claim a == b
}
