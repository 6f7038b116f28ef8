// The rules of NOTES.md, in the words that the claims on `resolve` use. They're written from the
// Terms and the textbook formulas, and call none of the code that they judge.
//
// Prices and money are in a Price's units, and percentages are in millionths.
import ./amounts { whole }
import ./fractions { Fraction, fraction }
import ./terms { PreferredClass, Protection, Terms }

// What a class was promised, and how much of that it gives up.
pub spec data Promise { old_price: Int, base_shares: Int, waived: Int }
  where old_price > 0 and base_shares >= 0 and 0 <= waived <= whole

pub spec fn promise(terms: Terms, class: PreferredClass) -> Promise {
  waived = if terms.waivers.get(class.name) is some(percent) { percent.units } else { 0 }
  Promise {
    old_price: old_price(class),
    base_shares: base_shares(terms, class.protection),
    waived: if class.protection is :unprotected { whole } else { waived },
  }
}

pub spec fn old_price(class: PreferredClass) -> Int {
  (class.conversion_price else class.issue_price).units
}

// A full ratchet gives the earlier shares no weight, so its average is the new price.
pub spec fn base_shares(terms: Terms, protection: Protection) -> Int {
  claim result >= 0

  preferred = terms.preferred.sum(class => class_shares(class, old_price(class)))
  match protection {
    :unprotected | :full_ratchet => 0
    :narrow_based => preferred
    :broad_based => preferred + plain_shares(terms)
    :fully_diluted => preferred + plain_shares(terms) + terms.pool.available
  }
}

pub spec fn plain_shares(terms: Terms) -> Int { terms.common.values().sum() + terms.pool.granted }

// Each holder's fraction of a share is dropped.
pub spec fn class_shares(class: PreferredClass, conversion_price: Int) -> Int {
  require conversion_price > 0
  claim result >= 0

  class.holders.values().sum(shares => converted(shares, class.issue_price.units, conversion_price))
}

pub spec fn converted(shares: Int, issue_price: Int, conversion_price: Int) -> Int {
  opaque

  require conversion_price > 0
  claim if shares >= 0 and issue_price >= 0 { result >= 0 }

  shares * issue_price / conversion_price
}

// The conversion price, unrounded, after `sold` non-exempt shares are sold at `price`.
pub spec fn Promise.exact_price(self, price: Fraction, sold: Fraction) -> Fraction {
  opaque

  require price.over > 0
  claim result.over > 0

  if sold.over <= 0 or fraction(@old_price).at_most(price) { return fraction(@old_price) }
  @after_waiver(@weighted_average(price, sold))
}

pub spec fn Promise.weighted_average(self, price: Fraction, sold: Fraction) -> Fraction {
  opaque

  require price.over > 0, sold.over > 0
  claim result.over > 0

  base = fraction(@base_shares)
  base.times(fraction(@old_price)).plus(sold.times(price)).divided_by(base.plus(sold))
}

// The waived part of the class converts at the old price, and the rest at `protected`.
pub spec fn Promise.after_waiver(self, protected: Fraction) -> Fraction {
  opaque

  require protected.over > 0
  claim result.over > 0

  unchanged = fraction(@waived).divided_by(fraction(@old_price))
  adjusted = fraction(whole - @waived).divided_by(protected)
  fraction(whole).divided_by(unchanged.plus(adjusted))
}

// A price that has fallen is rounded to the nearest step, unless that would raise it.
pub spec fn Promise.rounded_price(self, price: Int, sold: Int, step: Int) -> Int {
  opaque

  require price > 0, step > 0

  unrounded = @exact_price(fraction(price), fraction(sold))
  if fraction(@old_price).at_most(unrounded) { return @old_price }
  min(unrounded.divided_by(fraction(step)).nearest() * step, @old_price)
}

pub spec fn price_step(terms: Terms) -> Int {
  claim result > 0

  10.power(8 - terms.price_places)
}
