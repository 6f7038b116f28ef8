part of conversion

// The textbook's two steps come to the one formula that this module and pricing use.
pub proof fn in_one_formula(promise: Promise, price: Fraction, sold: Fraction, money: Int) {
  spec paid = (promise.base_shares * promise.old_price + money) * whole * price.over
  spec shortfall = money * (promise.old_price * price.under - price.over) * (whole - promise.waived)
  spec revised = promise.exact_price(price, sold)

  require price.over > 0, sold.over > 0, not fraction(promise.old_price).at_most(price)
  require sold.times(price).equals(fraction(money))

  claim revised.over * (paid + shortfall) == paid * promise.old_price * revised.under

  prove money > 0
  average = promise.weighted_average(price, sold)
  simple = Fraction {
    over: (promise.base_shares * promise.old_price + money) * price.over,
    under: promise.base_shares * price.over + money * price.under,
  }

  prove revised == promise.after_waiver(average)
  waiver_keeps_equals(promise, average, simple)
  prove promise.after_waiver(simple).over == paid * promise.old_price
    and promise.after_waiver(simple).under == paid + shortfall
}

proof fn waiver_keeps_equals(promise: Promise, a: Fraction, b: Fraction) {
  require a.over > 0, b.over > 0, a.equals(b)
  claim promise.after_waiver(a).equals(promise.after_waiver(b))

  unfold promise.after_waiver(b)
}

proof fn triggered_price(clause: Clause, sale: Sale, step: Step, numerator: Int, denominator: Int) {
  spec old_price = clause.conversion_price.units
  spec paid = (clause.base_shares * old_price + sale.shares * sale.price.units) * whole

  require sale.shares > 0, sale.price < clause.conversion_price, clause.honored > 0
  require numerator == paid * old_price
  require denominator == paid + sale.shares * (old_price - sale.price.units) * clause.honored

  claim numerator > 0
    and denominator > 0
    and clause.promise().rounded_price(sale.price.units, sale.shares, step)
      == min(Fraction { over: numerator, under: denominator * step }.nearest() * step, old_price)

  unrounded = clause.promise().exact_price(fraction(sale.price.units), fraction(sale.shares))
  simple = quotient(clause, sale)

  prove not fraction(old_price).at_most(simple)
  fractions.at_most_is_transitive(fraction(old_price), unrounded, simple)
  fractions.equals_round_alike(
    unrounded.divided_by(fraction(step)),
    simple.divided_by(fraction(step)),
  )
}

// The unrounded price, as `revised_price` works it out.
spec fn quotient(clause: Clause, sale: Sale) -> Fraction {
  opaque

  require sale.shares > 0, sale.price < clause.conversion_price
  claim result.equals(
    clause.promise().exact_price(fraction(sale.price.units), fraction(sale.shares))
  )

  old_price = clause.conversion_price.units
  price = sale.price.units
  paid = (clause.base_shares * old_price + sale.shares * price) * whole
  shortfall = sale.shares * (old_price - price) * clause.honored
  unrounded = clause.promise().exact_price(fraction(price), fraction(sale.shares))
  in_one_formula(clause.promise(), fraction(price), fraction(sale.shares), sale.shares * price)
  fractions.mul_keeps_order(
    unrounded.over * (paid + shortfall),
    paid * old_price * unrounded.under,
    price,
  )
  Fraction { over: paid * old_price, under: paid + shortfall }
}
