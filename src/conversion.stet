// What one class's protection does to its conversion price, once the round's price is known.
import big { Integer }
import ./amounts { Price, Shares, Step, TooLarge, exact, whole }
import ./fractions { Fraction, fraction }
import ./rules { Promise }

part proofs/conversion

// How much of a protection is in force, in millionths of the extra shares that it would give.
pub type Honored = Int where 0 <= it <= whole

// Every protection is a weighted average. A full ratchet is one with no base shares, so that only
// the new price counts, and a class that has no protection honors none of it.
pub data Clause { conversion_price: Price, base_shares: Shares, honored: Honored }

pub spec fn Clause.promise(self) -> Promise {
  Promise {
    old_price: @conversion_price.units,
    base_shares: @base_shares,
    waived: whole - @honored,
  }
}

// The non-exempt shares that the round sells.
pub data Sale { price: Price, shares: Shares }

// Returns the conversion price after the sale, to the nearest step.
//
// With an old price P, A base shares and C shares sold at p, the weighted average is
// (A P + C p) / (A + C). That multiplies the class's shares by 1 + C (P - p) / (A P + C p), and a
// waiver scales down the second term.
pub fn revised_price(clause: Clause, sale: Sale, step: Step) -> Price {
  require sale.price.units % step == 0

  claim result.units == clause.promise().rounded_price(sale.price.units, sale.shares, step)
  claim result <= clause.conversion_price
  claim if result != clause.conversion_price {
    sale.shares > 0 and sale.price < clause.conversion_price and clause.honored > 0
  }

  claim result >= min(sale.price, clause.conversion_price)

  // A full ratchet that isn't waived goes all the way down.
  claim if clause.base_shares == 0 and clause.honored == whole and sale.shares > 0 {
    result == min(sale.price, clause.conversion_price)
  }

  old_price = clause.conversion_price
  if sale.shares == 0 or sale.price >= old_price or clause.honored == 0 { return old_price }

  drop = old_price.units - sale.price.units
  base_value = exact(clause.base_shares).mul_int(old_price.units)
  paid = base_value.add(exact(sale.shares).mul_int(sale.price.units)).mul_int(whole)
  shortfall = exact(sale.shares).mul_int(drop).mul_int(clause.honored)
  numerator = paid.mul_int(old_price.units)
  denominator = paid.add(shortfall)

  // The unrounded price isn't below the sale's, and a full ratchet's is equal to it.
  spec margin =
    base_value.value() * whole + sale.shares * sale.price.units * (whole - clause.honored)
  proof mul_nonnegative(drop, margin)
  prove numerator.value() - sale.price.units * denominator.value() == drop * margin
  rounded = to_nearest_step(numerator, denominator, step, proof_only(sale.price.units))
  proof triggered_price(clause, sale, step, numerator.value(), denominator.value())

  // If the old price lies between two steps, the nearest one can be above it.
  if rounded.compare(exact(old_price.units)) >= 0 { return old_price }
  Price.units(rounded.to_int() else panic("it's below the old price"))
}

// Returns a quotient, rounded to the nearest multiple of `step`. Rounding doesn't cross `mark`,
// which may be any such multiple.
fn to_nearest_step(
  numerator: Integer,
  denominator: Integer,
  step: Step,
  mark: ProofOnly<Int>,
) -> Integer {
  proved require denominator.value() > 0 and mark % step == 0

  spec unrounded = Fraction { over: numerator.value(), under: denominator.value() * step }

  claim if numerator.value() >= 0 { result.value() == unrounded.nearest() * step }
  claim if numerator.value() >= mark * denominator.value() { result.value() >= mark }
  claim if numerator.value() == mark * denominator.value() { result.value() == mark }

  steps = numerator.div_rounded(denominator.mul_int(step), :half_up)
    else panic("the denominator is positive")
  proof if numerator.value() >= 0 { fractions.nearest_is_unique(unrounded, steps.value()) }
  steps.mul_int(step)
}

// Returns the whole common shares that one holder's preferred shares convert into. A fraction of a
// share is dropped.
pub fn converted_shares(shares: Shares, issue_price: Price, conversion_price: Price) -> Shares {
  claim if fails {
    rules.converted(shares, issue_price.units, conversion_price.units) > Int.max_value()
  }

  claim if succeeds {
    result == rules.converted(shares, issue_price.units, conversion_price.units)
  }

  claim if succeeds {
    result * conversion_price.units
      <= shares * issue_price.units
      < (result + 1) * conversion_price.units
  }

  shares.mul_div(issue_price.units, conversion_price.units, :floor) else fail TooLarge {}
}
