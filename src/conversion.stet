// What one class's protection does to its conversion price, once the round's sales are known.
import big { Integer }
import ./amounts { Price, Shares, Step, TooLarge, exact, whole }
import ./fractions { Fraction, fraction }
import ./rules { Promise }

part proofs/conversion

// How much of a protection is in force, in millionths of the extra shares that it would give.
pub type Honored = Int where 0 <= it <= whole

// Every protection is a weighted average. A full ratchet is one that has no base shares and counts
// only the cheapest sale, and a class that has no protection honors none of it.
pub data Clause {
  conversion_price: Price,
  is_ratchet: Bool,
  base_shares: Shares,
  floor: Price? = none,  // One that the terms put above the conversion price is held down to it.
  honored: Honored,
} where (not is_ratchet or base_shares == 0) and (floor else conversion_price) <= conversion_price

// Whether any sale could lower the conversion price.
pub fn Clause.is_adjustable(self) -> Bool { @honored > 0 and not @is_at_its_floor() }

fn Clause.is_at_its_floor(self) -> Bool { @floor is some(floor) and floor >= @conversion_price }

pub spec fn Clause.promise(self) -> Promise {
  Promise {
    old_price: @conversion_price.units,
    is_ratchet: @is_ratchet,
    base_shares: @base_shares,
    floor: if @floor is some(floor) { floor.units } else { 0 },
    waived: whole - @honored,
  }
}

// Non-exempt shares that the round sells at one price.
pub data Sale { price: Price, shares: Shares }

pub fn Sale.is_below(self, limit: Price) -> Bool { @shares > 0 and @price < limit }

pub spec fn values(sales: [Sale]) -> [rules.Sale] {
  sales.map(sale => rules.whole_sale(sale.shares, sale.price))
}

// An unrounded price, as the money that some shares cost, in a Price's units.
type Average { money: Integer, shares: Integer }
  claim @shares.value() > 0

spec fn Average.value(self) -> Fraction {
  Fraction { over: @money.value(), under: @shares.value() }
}

fn Average.is_below(self, limit: Price) -> Bool { @money.compare(@shares.mul_int(limit.units)) < 0 }

// What a round's sales do to one class.
pub data Revision {
  price: Price,   // Its conversion price afterward, to the nearest step.
  floored: Bool,  // Whether its floor held its protection back.
}

pub fn revise(clause: Clause, sales: [Sale], step: Step) -> Revision {
  proved require sales.all(sale => sale.price.units % step == 0)
  proved require clause.honored == 0 or clause.promise().floor % step == 0

  spec before = clause.conversion_price

  claim result.price.units == clause.promise().rounded_price(values(sales), step)
  claim result.floored == clause.promise().is_floored(values(sales))
  claim result.price <= before

  // It changes only for a share that's sold at the new price or less.
  claim if result.price != before {
    clause.honored > 0 and rules.sells_at_or_below(values(sales), result.price.units)
  }

  // A full ratchet that isn't waived goes all the way down, unless its floor holds it back.
  claim if clause.is_ratchet and clause.honored == whole {
    result.floored or not rules.sells_below(values(sales), result.price.units)
  }

  proof rules.the_formula_never_raises_a_price(clause.promise(), values(sales))
  proof rules.a_sale_never_raises_a_price(clause.promise(), values(sales))
  formula = formula_price(clause, sales)
    else return Revision { price: clause.conversion_price, floored: false }
  proof the_floor_decides(clause.promise(), values(sales), formula.value())
  proof rounding_passes_no_sale(clause.promise(), sales, formula.value(), step)
  proof values_are_alike(sales)
  (after_floor, floored) = if clause.floor is some(floor) and formula.is_below(floor) {
    (Average { money: exact(floor.units), shares: exact(1) }, true)
  } else {
    (formula, false)
  }

  Revision { price: after_waiver(clause, after_floor, step, proof_only(values(sales))), floored }
}

// From an old price P, a price of M / C after the floor multiplies the class's shares by
// 1 + (C P - M) / M, and a waiver scales down the second term.
fn after_waiver(
  clause: Clause,
  after_floor: Average,
  step: Step,
  sales: ProofOnly<[rules.Sale]>,
) -> Price {
  spec promise = clause.promise()

  proved require clause.honored > 0, promise.price_after_floor(sales).equals(after_floor.value())
  proved require promise.old_price % step == 0
    or not after_floor.value().equals(fraction(promise.old_price))
  proved require promise.rounded_price(sales, step) > 0

  claim result.units == promise.rounded_price(sales, step) and result <= clause.conversion_price

  old_price = clause.conversion_price
  paid = after_floor.money.mul_int(whole)
  shortfall =
    after_floor.shares.mul_int(old_price.units).sub(after_floor.money).mul_int(clause.honored)
  numerator = paid.mul_int(old_price.units)
  denominator = paid.add(shortfall)
  proof triggered_price(
    promise,
    sales,
    after_floor.value(),
    step,
    numerator.value(),
    denominator.value(),
  )
  rounded = to_nearest_step(numerator, denominator, step)

  // If the old price lies between two steps, the nearest one can be above it.
  if rounded.compare(exact(old_price.units)) >= 0 { return old_price }
  Price.units(rounded.to_int() else panic("it's below the old price"))
}

// Returns the price before any floor or waiver, or none if the sales set off no protection.
//
// With an old price P, A base shares and C shares sold below P for M in all, the weighted average
// is (A P + M) / (A + C).
fn formula_price(clause: Clause, sales: [Sale]) -> Average? {
  claim (result is not none)
    == (clause.honored > 0
      and values(sales).any(sale => sale.is_below(clause.conversion_price.units)))
  claim if result is some(price) {
    clause.promise().formula_price(values(sales)).equals(price.value())
      and not fraction(clause.conversion_price.units).at_most(price.value())
  }

  // It's no lower than the cheapest sale, and a full ratchet's is no higher.
  claim if result is some(price) {
    sales.any(sale => sale.shares > 0 and fraction(sale.price.units).at_most(price.value()))
  }

  claim if result is some(price) and clause.is_ratchet {
    sales.all(sale => sale.shares == 0 or price.value().at_most(fraction(sale.price.units)))
  }

  proof values_are_alike(sales)
  if clause.honored == 0 { return none }
  old_price = clause.conversion_price
  cheaper = sales.filter(sale => sale.is_below(old_price))
  cheapest = try cheaper.min_by(sale => sale.price.units)
  (sold, money) = if clause.is_ratchet { totals([cheapest]) } else { totals(cheaper) }
  proof the_cheaper_sales_count(clause, sales, cheapest, sold.value(), money.value())
  proof the_formula_is_an_average(
    clause.promise(),
    values(sales),
    fraction(sold.value()),
    money.value(),
  )
  Average {
    money: exact(clause.base_shares).mul_int(old_price.units).add(money),
    shares: sold.add_int(clause.base_shares),
  }
}

// Returns how many shares are sold, and for how much, in a Price's units.
fn totals(sales: [Sale]) -> (Integer, Integer) {
  claim result.0.value() == sales.sum(sale => sale.shares)
  claim result.1.value() == sales.sum(sale => sale.shares * sale.price.units)

  var sold = exact(0), money = exact(0)
  for sale in sales {
    sold = sold.add_int(sale.shares)
    money = money.add(exact(sale.shares).mul_int(sale.price.units))
  }

  (sold, money)
}

// Returns a quotient, rounded to the nearest multiple of `step`.
fn to_nearest_step(numerator: Integer, denominator: Integer, step: Step) -> Integer {
  proved require denominator.value() > 0

  spec unrounded = Fraction { over: numerator.value(), under: denominator.value() * step }

  claim if numerator.value() >= 0 { result.value() == unrounded.nearest() * step }

  steps = numerator.div_rounded(denominator.mul_int(step), :half_up)
    else panic("the denominator is positive")
  steps.mul_int(step)
}

// Returns the whole common shares that one holder's preferred shares convert into. A fraction of a
// share is dropped.
pub fn converted_shares(shares: Shares, issue_price: Price, conversion_price: Price) -> Shares {
  claim if fails {
    rules.converted(shares, issue_price.units, conversion_price.units) > Int.max_value()
  }

  claim if succeeds {
    result == rules.converted(shares, issue_price.units, conversion_price.units)
  }

  claim if succeeds {
    result * conversion_price.units
      <= shares * issue_price.units
      < (result + 1) * conversion_price.units
  }

  shares.mul_div(issue_price.units, conversion_price.units, :floor) else fail TooLarge {}
}
