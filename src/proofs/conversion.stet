part of conversion

// The textbook's two steps come to the one formula that this module and pricing use. The sales that
// count are `sold` shares for `money`.
pub proof fn in_one_formula(promise: Promise, sales: [rules.Sale], sold: Fraction, money: Int) {
  spec paid = (promise.base_shares * promise.old_price + money) * whole * sold.under
  spec shortfall = (sold.over * promise.old_price - money * sold.under) * (whole - promise.waived)
  spec revised = promise.after_waiver(promise.formula_price(sales))

  require money > 0, sold.over > 0, counts(promise, sales, sold, money)

  claim revised.over * (paid + shortfall) == paid * promise.old_price * revised.under

  the_formula_is_an_average(promise, sales, sold, money)
  waiver_in_one_formula(promise, promise.formula_price(sales), average_of(promise, sold, money))
}

spec fn average_of(promise: Promise, sold: Fraction, money: Int) -> Fraction {
  require sold.over > 0

  Fraction {
    over: (promise.base_shares * promise.old_price + money) * sold.under,
    under: promise.base_shares * sold.under + sold.over,
  }
}

proof fn the_formula_is_an_average(
  promise: Promise,
  sales: [rules.Sale],
  sold: Fraction,
  money: Int,
) {
  require money > 0, sold.over > 0, counts(promise, sales, sold, money)
  claim promise.formula_price(sales).equals(average_of(promise, sold, money))
}

// Whether the sales that a protection counts come to `sold` shares for `money`. For a full ratchet,
// only their price matters.
pub spec fn counts(promise: Promise, sales: [rules.Sale], sold: Fraction, money: Int) -> Bool {
  opaque
  if promise.is_ratchet {
    promise.base_shares == 0
      and sold.times(rules.lowest_price(sales, promise.old_price)).equals(fraction(money))
  } else {
    money == rules.money_below(sales, promise.old_price)
      and sold.equals(rules.shares_below(sales, promise.old_price))
  }
}

pub proof fn waiver_in_one_formula(promise: Promise, a: Fraction, b: Fraction) {
  spec revised = promise.after_waiver(a)
  spec under = promise.waived * b.over + (whole - promise.waived) * b.under * promise.old_price

  require a.over > 0, a.equals(b)

  claim revised.over * under == b.over * whole * promise.old_price * revised.under

  unfold promise.after_waiver(a)
}

pub proof fn values_are_alike(sales: [Sale]) {
  claim every i, sale in sales {
    (values(sales)[i].money > 0) == (sale.shares > 0)
      and values(sales)[i].price == fraction(sale.price.units)
  }
}

proof fn the_cheaper_sales_count(
  clause: Clause,
  sales: [Sale],
  cheapest: Sale,
  sold: Int,
  money: Int,
) {
  spec limit = clause.conversion_price
  spec cheaper = sales.filter(sale => sale.is_below(limit))

  require sales.has(cheapest), cheapest.is_below(limit)
  require sales.all(sale => not sale.is_below(cheapest.price))
  require if clause.is_ratchet {
    sold == cheapest.shares and money == sold * cheapest.price.units
  } else {
    sold == cheaper.sum(sale => sale.shares)
      and money == cheaper.sum(sale => sale.shares * sale.price.units)
  }

  claim sold > 0 and 0 < sold * cheapest.price.units <= money < sold * limit.units
  claim counts(clause.promise(), values(sales), fraction(sold), money)

  if clause.is_ratchet {
    the_cheapest_is_lowest(sales, cheapest, limit)
  } else {
    totals_by_the_rules(sales, limit)
    totals_are_bounded(cheaper, cheapest.price.units, limit.units - 1)
  }
}

proof fn the_cheapest_is_lowest(sales: [Sale], cheapest: Sale, limit: Price) {
  require sales.has(cheapest), cheapest.is_below(limit)
  require sales.all(sale => not sale.is_below(cheapest.price))
  claim rules.lowest_price(values(sales), limit.units) == fraction(cheapest.price.units)

  rules.the_lowest_price_is_lowest(values(sales), limit.units)
}

proof fn totals_by_the_rules(sales: [Sale], limit: Price) {
  spec cheaper = sales.filter(sale => sale.is_below(limit))

  claim rules.money_below(values(sales), limit.units)
    == cheaper.sum(sale => sale.shares * sale.price.units)
  claim rules.shares_below(values(sales), limit.units)
    .equals(fraction(cheaper.sum(sale => sale.shares)))

  values_are_alike(sales)
  fractions.sum_has_their_denominator(
    values(sales).map(sale => sale.shares_below(limit.units)),
    sales.map(sale => if sale.is_below(limit) { Int(sale.shares) } else { 0 }),
    1,
  )
}

proof fn totals_are_bounded(sales: [Sale], low: Int, high: Int) {
  spec sold = sales.sum(sale => sale.shares)

  require sales.all(sale => low <= sale.price.units <= high)

  claim sold * low <= sales.sum(sale => sale.shares * sale.price.units) <= sold * high

  if sales.last() is some(last) { totals_are_bounded(sales[..sales.size - 1], low, high) }
}

proof fn the_floor_decides(promise: Promise, sales: [rules.Sale], formula: Fraction) {
  spec floor = fraction(promise.floor)

  require promise.formula_price(sales).equals(formula), promise.waived < whole

  claim promise.is_floored(sales) == not floor.at_most(formula)
  claim promise.price_after_floor(sales)
    .equals(if floor.at_most(formula) { formula } else { floor })

  fractions.equals_compare_alike(floor, floor, promise.formula_price(sales), formula)
}

proof fn rounding_passes_no_sale(promise: Promise, sales: [Sale], formula: Fraction, step: Step) {
  spec revised = promise.rounded_price(values(sales), step)
  spec goes_all_the_way = promise.waived == 0 and not promise.is_floored(values(sales))

  require sales.all(sale => sale.price.units % step == 0)
  require promise.formula_price(values(sales)).equals(formula)

  claim every sale in sales {
    price = fraction(sale.price.units)
    (not price.at_most(formula) or sale.price.units <= revised)
      and (not (goes_all_the_way and formula.at_most(price)) or revised <= sale.price.units)
  } by {
    mark = fraction(sale.price.units)
    fractions.equals_compare_alike(mark, mark, promise.formula_price(values(sales)), formula)
    rules.a_revision_passes_no_step(promise, values(sales), step, sale.price.units)
  }
}

proof fn triggered_price(
  promise: Promise,
  sales: [rules.Sale],
  after_floor: Fraction,
  step: Step,
  numerator: Int,
  denominator: Int,
) {
  spec old_price = promise.old_price
  spec paid = after_floor.over * whole
  spec shortfall = (after_floor.under * old_price - after_floor.over) * (whole - promise.waived)

  require promise.price_after_floor(sales).equals(after_floor)
  require promise.waived < whole,
    old_price % step == 0 or not after_floor.equals(fraction(old_price))
  require numerator == paid * old_price, denominator == paid + shortfall

  claim numerator > 0
    and denominator > 0
    and promise.rounded_price(sales, step)
      == min(Fraction { over: numerator, under: denominator * step }.nearest() * step, old_price)

  rules.a_sale_never_raises_a_price(promise, sales)
  fractions.at_most_is_transitive(
    after_floor,
    promise.price_after_floor(sales),
    fraction(old_price),
  )
  simple = Fraction { over: numerator, under: denominator }
  prove promise.exact_price(sales).equals(simple) by {
    waiver_in_one_formula(promise, promise.price_after_floor(sales), after_floor)
  }

  if shortfall > 0 {
    equals_give_one_price(promise, sales, simple, step)
  } else {
    fractions.nearest_is_unique(simple.divided_by(fraction(step)), old_price / step)
  }
}

proof fn equals_give_one_price(
  promise: Promise,
  sales: [rules.Sale],
  simple: Fraction,
  step: Step,
) {
  spec unrounded = promise.exact_price(sales)

  require unrounded.equals(simple), not fraction(promise.old_price).at_most(simple)

  claim promise.rounded_price(sales, step)
    == min(simple.divided_by(fraction(step)).nearest() * step, promise.old_price)

  fractions.at_most_is_transitive(fraction(promise.old_price), unrounded, simple)
  fractions.equals_round_alike(
    unrounded.divided_by(fraction(step)),
    simple.divided_by(fraction(step)),
  )
}
