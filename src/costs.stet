// What protections cost the founders, found by closing the same round without them.
import ./amounts { Percent, Price, TooLarge, Usd, cent, exact, whole }
import ./closing { Closing }
import ./fractions { fraction }
import ./rules
import ./terms { Name, Terms }

// A cost is negative if the founders gain, as they can when they hold the protected class.
pub data Cost {
  percentage_points: Percent,  // The part of the company that the founders lose.
  dollars: Usd,                // That part of the post-money valuation.
  price_if_waived: Price,
}

// Returns what the protections of `classes` cost together, while the others stay as they are.
// `closed` is the closing of `terms`.
pub fn cost_of(classes: [Name], terms: Terms, closed: Closing) -> Cost {
  proved require terms.investments.size > 0, rules.has_enough_places(terms)

  claim if succeeds {
    result.is_of(classes, terms, closed.cap_table.lines_of(terms.founders), closed.cap_table.total)
  }

  claim if rules.is_of_ordinary_size(terms) and rules.shares_before(terms) > 0 {
    never fails TooLarge
  }

  // A waiver never makes a round unworkable, or lowers its price.
  claim if rules.is_share_price(terms, closed.price.units)
      and rules.prices_every_note(terms, closed.price.units) {
    if succeeds { result.price_if_waived >= closed.price } else { fails TooLarge }
  }

  var waived = close_with_waivers(classes, terms, proof_only(closed.price))
  if not waived.sells_a_non_exempt_share() {
    // No share would be sold that sets the other protections off, so the price mustn't pay for
    // them.
    all_classes = terms.preferred.map(class => class.name)
    waived = close_with_waivers(all_classes, terms, proof_only(closed.price))
  }

  Cost {
    percentage_points: Percent.units(lost_part(whole, terms.founders, closed, waived)),
    dollars: Usd.units(lost_part(closing.post_money(terms).units, terms.founders, closed, waived)),
    price_if_waived: waived.price,
  }
}

// Closes the round again with all of each of `classes` waived. `price` is its price without that.
fn close_with_waivers(classes: [Name], terms: Terms, price: ProofOnly<Price>) -> Closing {
  proved require terms.investments.size > 0, rules.has_enough_places(terms)

  claim if succeeds {
    any waived_terms: Terms {
      rules.is_waived_by(waived_terms, terms, classes) and rules.is_closing_of(result, waived_terms)
    }
  }

  claim if rules.is_of_ordinary_size(terms) and rules.shares_before(terms) > 0 {
    never fails TooLarge
  }

  claim if rules.is_share_price(terms, price.units)
      and rules.prices_every_note(terms, price.units) {
    if succeeds { result.price >= price } else { fails TooLarge }
  }

  claim if succeeds {
    result.sells_a_non_exempt_share() == rules.sells_a_non_exempt_share(terms, result.price.units)
  }

  waived_terms = waived_by(terms, classes)
  proof rules.waivers_keep_a_price_fitting(waived_terms, terms, fraction(price.units))
  proof rules.waivers_never_lower_a_price(waived_terms, terms, price.units)
  closing.close(waived_terms)
}

fn waived_by(terms: Terms, classes: [Name]) -> Terms {
  claim rules.is_waived_by(result, terms, classes)

  var waivers = terms.waivers
  for class in classes { waivers[class] = 100 }
  Terms { ..terms, waivers }
}

// Returns the founders' part of `amount` in `waived`, less their part in `closed`, rounded only
// once.
fn lost_part(amount: Int, founders: [Name], closed: Closing, waived: Closing) -> Int {
  claim is_part_of(
    amount,
    result,
    loss(closed.cap_table.lines_of(founders), closed.cap_table.total, founders, waived),
  )

  would_own = exact(waived.cap_table.shares_held_by(founders)).mul_int(closed.cap_table.total)
  own = exact(closed.cap_table.shares_held_by(founders)).mul_int(waived.cap_table.total)
  both_totals = exact(closed.cap_table.total).mul_int(waived.cap_table.total)
  lost = would_own.sub(own).mul_int(amount).div_rounded(both_totals, :half_up)
    else panic("a company has at least one share")
  lost.to_int() else panic("a part is no more than the amount")
}

// Whether this is what `classes` cost founders who are left with `shares` out of `total`.
pub spec fn Cost.is_of(self, classes: [Name], terms: Terms, shares: Int, total: Int) -> Bool {
  opaque
  if rules.sells_a_non_exempt_share(terms, @price_if_waived.units)
      and @is_gain_from(classes, terms, shares, total) {
    return true
  }

  rules.waiver_leaves_no_trigger(terms, classes)
    and @is_gain_from(terms.preferred.map(class => class.name), terms, shares, total)
}

spec fn Cost.is_gain_from(self, classes: [Name], terms: Terms, shares: Int, total: Int) -> Bool {
  opaque
  any waived_terms: Terms, waived: Closing {
    lost = loss(shares, total, terms.founders, waived)
    rules.is_waived_by(waived_terms, terms, classes)
      and rules.is_closing_of(waived, waived_terms)
      and @price_if_waived == waived.price
      and is_part_of(whole, @percentage_points.units, lost)
      and is_part_of(rules.post_money(terms) / cent, @dollars.units, lost)
  }
}

spec data Loss { over: Int, under: Int }

// The founders' part of the company in `waived`, less `shares / total`.
spec fn loss(shares: Int, total: Int, founders: [Name], waived: Closing) -> Loss {
  table = waived.cap_table
  Loss { over: table.lines_of(founders) * total - shares * table.total, under: total * table.total }
}

spec fn is_part_of(amount: Int, rounded: Int, lost: Loss) -> Bool {
  rules.is_rounded(rounded, lost.over * amount, lost.under)
}
