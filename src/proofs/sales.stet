// What a round's sales can do to a conversion price, before any waiver or rounding.
part of rules

pub proof fn the_lowest_price_is_lowest(sales: [Sale], limit: Int) {
  spec lowest = lowest_price(sales, limit)

  require limit > 0

  claim lowest.at_most(fraction(limit))
  claim every sale in sales { sale.money == 0 or lowest.at_most(sale.price) }
  claim lowest == fraction(limit)
    or sales.any(sale => sale.is_below(limit) and sale.price == lowest)

  if sales.last() is some(last) {
    rest = sales[..sales.size - 1]
    the_lowest_price_is_lowest(rest, limit)
    fractions.at_most_is_transitive(lowest_price(rest, limit), fraction(limit), last.price)
  }
}

pub proof fn the_cheapest_sale_decides(sales: [Sale], cheapest: Sale, least: Fraction, limit: Int) {
  require limit > 0, sales.has(cheapest), cheapest.money > 0, cheapest.price.equals(least)
  require every sale in sales { sale.money == 0 or least.at_most(sale.price) }
  claim if fraction(limit).at_most(least) {
    not sales.any(sale => sale.is_below(limit))
  } else {
    lowest_price(sales, limit).equals(least)
  }

  the_lowest_price_is_lowest(sales, limit)
  fractions.at_most_is_transitive(lowest_price(sales, limit), cheapest.price, least)
}

proof fn cheaper_shares_cost_less(sales: [Sale], limit: Int) {
  require limit > 0
  claim Fraction { over: money_below(sales, limit), under: limit }.at_most(
    shares_below(sales, limit)
  )

  payments = sales.map(sale => if sale.is_below(limit) { sale.money } else { 0 })
  at_limit = payments.map(money => Fraction { over: money, under: limit })
  sold = sales.map(sale => sale.shares_below(limit))
  fractions.sum_has_their_denominator(at_limit, payments, limit)
  prove every i in 0..sales.size { at_limit[i].at_most(sold[i]) } by {
    a_cheaper_sale_has_more_shares(sales[i], limit)
  }

  fractions.sum_keeps_order(at_limit, sold)
}

proof fn a_cheaper_sale_has_more_shares(sale: Sale, limit: Int) {
  require limit > 0
  claim if sale.is_below(limit) {
    Fraction { over: sale.money, under: limit }.at_most(sale.shares_below(limit))
  }
}

pub proof fn a_sale_never_raises_a_price(promised: Promise, sales: [Sale]) {
  spec before = fraction(promised.old_price)

  claim promised.price_after_floor(sales).at_most(before)
  claim if not sales.any(sale => sale.is_below(promised.old_price)) {
    promised.formula_price(sales) == before and promised.price_after_floor(sales) == before
  }

  if promised.is_ratchet {
    the_lowest_price_is_lowest(sales, promised.old_price)
  } else {
    cheaper_shares_cost_less(sales, promised.old_price)
  }
}
