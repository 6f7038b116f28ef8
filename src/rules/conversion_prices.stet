// What a round may do to a class's conversion price, and the formulas that say what it does.
part of rules

// ---- What holds of each conversion

pub spec fn has_the_promised_conversions(terms: Terms, outcome: Outcome) -> Bool {
  outcome.conversions.size == terms.preferred.size and every i, class in terms.preferred {
    conversion = outcome.conversions[i]
    conversion.class == class.name
      and conversion.old_price.units == old_price(class)
      and conversion.new_price.units == promised_price(terms, class, sales_of(outcome))
      and conversion.floored == promise(terms, class).is_floored(sales_of(outcome))
  }
}

// What a class's formula, floor and waiver make its conversion price, in a Price's units.
pub spec fn promised_price(terms: Terms, class: PreferredClass, sales: [Sale]) -> Int {
  promise(terms, class).rounded_price(sales, price_step(terms))
}

pub spec fn has_fair_revisions(terms: Terms, outcome: Outcome) -> Bool {
  outcome.conversions.size == terms.preferred.size and every i, class in terms.preferred {
    is_fair_revision(terms, class, outcome.conversions[i].new_price, sales_of(outcome))
  }
}

// A price stays as it is, unless the class is protected. Then it may fall, but only as far as the
// price of a non-exempt share.
pub spec fn is_fair_revision(
  terms: Terms,
  class: PreferredClass,
  revised: Price,
  sales: [Sale],
) -> Bool {
  revised.units == old_price(class)
    or (revised.units < old_price(class)
      and is_in_force(terms, class)
      and sells_at_or_below(sales, revised.units))
}

pub spec fn respects_every_floor(terms: Terms, outcome: Outcome) -> Bool {
  outcome.conversions.size == terms.preferred.size and every i, class in terms.preferred {
    respects_its_floor(terms, class, outcome.conversions[i])
  }
}

// A class that's floored, and has waived nothing, gets all that its floor allows.
spec fn respects_its_floor(terms: Terms, class: PreferredClass, conversion: Conversion) -> Bool {
  floor = class.floor_price else return not conversion.floored
  if conversion.floored
      and (terms.waivers.get(class.name) else 0) == 0
      and conversion.new_price.units != floor_price(terms, class) {
    return false
  }

  conversion.new_price >= floor or conversion.new_price == conversion.old_price
}

pub spec fn at_most_doubles_each_fall(terms: Terms, outcome: Outcome) -> Bool {
  outcome.conversions.size == terms.preferred.size and every i, class in terms.preferred {
    promise(terms, class)
      .is_within_twice_the_fall(sales_of(outcome), outcome.conversions[i].new_price.units)
  }
}

// Whether the whole shares fit at a price that sets off no adjustable class.
pub spec fn could_adjust_nobody(terms: Terms) -> Bool {
  any price: Fraction {
    sets_off_no_adjustable_class(terms, price) and fits_whole(terms, price)
  }
}

pub spec fn ratchets_go_all_the_way(terms: Terms, outcome: Outcome) -> Bool {
  outcome.conversions.size == terms.preferred.size and every i, class in terms.preferred {
    conversion = outcome.conversions[i]
    if class.protection == :full_ratchet and (terms.waivers.get(class.name) else 0) == 0 {
      conversion.floored or not sells_below(sales_of(outcome), conversion.new_price.units)
    }
  }
}

// ---- A class's protection

// What a class was promised, and how much of that it gives up. `floor` is 0 if it has none.
pub spec data Promise {
  old_price: Int,
  is_ratchet: Bool,
  base_shares: Int,
  floor: Int,
  waived: Int,
} where old_price > 0 and base_shares >= 0 and 0 <= floor <= old_price and 0 <= waived <= whole

pub spec fn promise(terms: Terms, class: PreferredClass) -> Promise {
  waived = if terms.waivers.get(class.name) is some(percent) { percent.units } else { 0 }
  Promise {
    old_price: old_price(class),
    is_ratchet: class.protection is :full_ratchet,
    base_shares: base_shares(terms, class.protection),
    floor: floor_price(terms, class),
    waived: if class.protection is :unprotected { whole } else { waived },
  }
}

pub spec fn old_price(class: PreferredClass) -> Int {
  (class.conversion_price else class.issue_price).units
}

pub spec fn old_prices(terms: Terms) -> [Price] {
  terms.preferred.map(class => class.conversion_price else class.issue_price)
}

// A floor is rounded up to a step. One above the old price can only hold that where it is.
pub spec fn floor_price(terms: Terms, class: PreferredClass) -> Int {
  claim 0 <= result <= old_price(class)

  floor = class.floor_price else return 0
  min(floor.units.ceil_div(price_step(terms)) * price_step(terms), old_price(class))
}

// A full ratchet gives the earlier shares no weight.
pub spec fn base_shares(terms: Terms, protection: Protection) -> Int {
  claim result >= 0

  preferred = terms.preferred.sum(class => class_shares(class, old_price(class)))
  match protection {
    :unprotected | :full_ratchet => 0
    :narrow_based => preferred
    :broad_based => preferred + plain_shares(terms)
    :fully_diluted => preferred + plain_shares(terms) + terms.pool.available
  }
}

// Whether the class has a protection, and hasn't waived all of it.
pub spec fn is_in_force(terms: Terms, class: PreferredClass) -> Bool {
  promise(terms, class).waived < whole
}

// Here and in the code, a class is *protected* if its protection is in force.
pub spec fn protected_classes(terms: Terms) -> [Name] {
  terms.preferred.filter(class => is_in_force(terms, class)).map(class => class.name)
}

// `floor_price` is never above the old price, so this covers a floor that was given as higher.
pub spec fn is_at_its_floor(terms: Terms, class: PreferredClass) -> Bool {
  floor_price(terms, class) == old_price(class)
}

// Whether any sale could lower the class's conversion price.
pub spec fn is_adjustable(terms: Terms, class: PreferredClass) -> Bool {
  is_in_force(terms, class) and not is_at_its_floor(terms, class)
}

// ---- From the formula to the new price: the floor, then the waiver, then rounding

// It's the old price if no share is sold below that.
pub spec fn Promise.formula_price(self, sales: [Sale]) -> Fraction {
  if @is_ratchet { lowest_price(sales, @old_price) } else { @weighted_average(sales) }
}

pub spec fn Promise.weighted_average(self, sales: [Sale]) -> Fraction {
  opaque

  claim result.over > 0

  money = money_below(sales, @old_price)
  sold = shares_below(sales, @old_price)
  if money <= 0 or sold.over <= 0 { return fraction(@old_price) }
  fraction(@base_shares * @old_price + money).divided_by(fraction(@base_shares).plus(sold))
}

// The higher of the formula's price and the floor.
pub spec fn Promise.price_after_floor(self, sales: [Sale]) -> Fraction {
  formula = @formula_price(sales)
  if fraction(@floor).at_most(formula) { formula } else { fraction(@floor) }
}

pub spec fn Promise.is_floored(self, sales: [Sale]) -> Bool {
  opaque
  @waived < whole and not fraction(@floor).at_most(@formula_price(sales))
}

// The waived part of the class converts at the old price, and the rest at `after_floor`.
pub spec fn Promise.after_waiver(self, after_floor: Fraction) -> Fraction {
  opaque

  require after_floor.over > 0
  claim result.over > 0

  unchanged = fraction(@waived).divided_by(fraction(@old_price))
  adjusted = fraction(whole - @waived).divided_by(after_floor)
  fraction(whole).divided_by(unchanged.plus(adjusted))
}

// The conversion price, unrounded, after a round's sales.
pub spec fn Promise.exact_price(self, sales: [Sale]) -> Fraction {
  opaque

  claim result.over > 0

  @after_waiver(@price_after_floor(sales))
}

// A price that has fallen is rounded to the nearest step, unless that would raise it.
pub spec fn Promise.rounded_price(self, sales: [Sale], step: Int) -> Int {
  opaque

  require step > 0

  unrounded = @exact_price(sales)
  if fraction(@old_price).at_most(unrounded) { return @old_price }
  min(unrounded.divided_by(fraction(step)).nearest() * step, @old_price)
}

// Whether `revised` is at most twice as far below the old price as the unrounded one is.
pub spec fn Promise.is_within_twice_the_fall(self, sales: [Sale], revised: Int) -> Bool {
  opaque
  @exact_price(sales).at_most(Fraction { over: @old_price + revised, under: 2 })
}

// ---- The sales that the formulas count

// Non-exempt shares that are sold at `price` each, for `money` in all.
pub spec data Sale { money: Int, price: Fraction } where money >= 0 and price.over > 0

pub spec fn sales_of(outcome: Outcome) -> [Sale] {
  non_exempt_sales(outcome.price, outcome.purchases, outcome.convertibles)
}

pub spec fn non_exempt_sales(
  price: Price,
  purchases: [Purchase],
  converted: [Converted],
) -> [Sale] {
  converted.map(note => whole_sale(if note.exempt { 0 } else { note.shares }, note.price))
    + [whole_sale(shares_sold(purchases), price)]
}

pub spec fn shares_sold(purchases: [Purchase]) -> Int {
  purchases.sum(bought => if bought.exempt { 0 } else { bought.shares })
}

pub spec fn whole_sale(shares: Int, price: Price) -> Sale {
  require shares >= 0

  Sale { money: shares * price.units, price: fraction(price.units) }
}

pub spec fn Sale.is_below(self, limit: Int) -> Bool {
  @money > 0 and not fraction(limit).at_most(@price)
}

pub spec fn Sale.shares_below(self, limit: Int) -> Fraction {
  if @is_below(limit) { fraction(@money).divided_by(@price) } else { fraction(0) }
}

// The lowest price of a share that's sold below `limit`, or `limit` if there's none.
pub spec fn lowest_price(sales: [Sale], limit: Int) -> Fraction {
  require limit > 0
  claim result.over > 0

  last = sales.last() else return fraction(limit)
  lowest = lowest_price(sales[..sales.size - 1], limit)
  if last.money > 0 and not lowest.at_most(last.price) { last.price } else { lowest }
}

pub spec fn sells_below(sales: [Sale], limit: Int) -> Bool {
  opaque
  sales.any(sale => sale.is_below(limit))
}

pub spec fn sells_at_or_below(sales: [Sale], limit: Int) -> Bool {
  opaque
  sales.any(sale => sale.money > 0 and sale.price.at_most(fraction(limit)))
}

pub spec fn money_below(sales: [Sale], limit: Int) -> Int {
  sales.sum(sale => if sale.is_below(limit) { sale.money } else { 0 })
}

pub spec fn shares_below(sales: [Sale], limit: Int) -> Fraction {
  fractions.sum(sales.map(sale => sale.shares_below(limit)))
}
