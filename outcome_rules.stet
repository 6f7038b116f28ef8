// What the claims on `resolve` say about the parts of an Outcome.
part of down_round

spec fn adds_up(ownership: Ownership) -> Bool {
  ownership.stakes.sum(stake => stake.shares) == ownership.total
}

spec fn is_ownership_before(terms: Terms, before: Ownership) -> Bool {
  before.shares_of(:granted_options) == terms.pool.granted
    and before.shares_of(:available_options) == terms.pool.available
    and every name: Name {
      before.shares_of(:holder(name)) == rules.holding(terms, rules.old_prices(terms), name)
    }
}

spec fn is_ownership_after(
  terms: Terms,
  new_prices: [Price],
  purchases: [Purchase],
  converted: [Converted],
  after: Ownership,
) -> Bool {
  pool = terms.pool
  after.shares_of(:granted_options) == pool.granted
    and rules.is_topped_up(
      pool.available,
      after.shares_of(:available_options),
      after.total,
      pool.target_percent.units,
    )
    and every name: Name {
      after.shares_of(:holder(name))
        == rules.holding(terms, new_prices, name)
          + closing.shares_bought(purchases, name)
          + closing.shares_for_notes(converted, name)
    }
}

spec fn Ownership.shares_of(self, owner: Owner) -> Int {
  opaque
  @stakes.sum(stake => if stake.owner == owner { stake.shares } else { 0 })
}

spec fn Ownership.shares_held_by(self, names: [Name]) -> Int {
  opaque
  @stakes.sum(stake => if stake.owner.is_among(names) { stake.shares } else { 0 })
}

spec fn has_its_costs(terms: Terms, after: Ownership, listed: [ClassCost], combined: Cost) -> Bool {
  shares = after.shares_held_by(terms.founders)
  listed.map(each => each.class) == rules.protected_classes(terms)
    and listed.all(each => each.cost.is_of([each.class], terms, shares, after.total))
    and combined.is_of(rules.protected_classes(terms), terms, shares, after.total)
}

// Each owner has one line, so its percentage is of all that they own.
spec fn has_its_percentages(ownership: Ownership, founders: [Name]) -> Bool {
  opaque
  stakes = ownership.stakes
  stakes.all_distinct(stake => stake.owner)
    and stakes.all(
      stake => rules.is_rounded(stake.percent.units, stake.shares * whole, ownership.total)
    )
    and rules.is_rounded(
      ownership.founders_percent.units,
      ownership.shares_held_by(founders) * whole,
      ownership.total,
    )
}

spec fn has_its_extra_shares(class: PreferredClass, conversion: Conversion) -> Bool {
  conversion.extra_shares
    == rules.class_shares(class, conversion.new_price.units)
      - rules.class_shares(class, rules.old_price(class))
}

// A class that's floored, and has waived nothing, gets all that its floor allows.
spec fn respects_its_floor(terms: Terms, class: PreferredClass, conversion: Conversion) -> Bool {
  floor = class.floor_price else return not conversion.floored
  if conversion.floored
      and (terms.waivers.get(class.name) else 0) == 0
      and conversion.new_price.units != rules.floor_price(terms, class) {
    return false
  }

  conversion.new_price >= floor or conversion.new_price == conversion.old_price
}

spec fn Outcome.sales(self) -> [rules.Sale] {
  closing.non_exempt_sales(@price, @purchases, @convertibles)
}

// The holder pays no more than the share price, the discount or the cap allows, and couldn't afford
// another share.
spec fn is_not_overcharged(note: Convertible, converted: Converted, outcome: Outcome) -> Bool {
  paid = converted.price.units
  converted.price <= outcome.price
    and paid * whole <= outcome.price.units * (whole - note.discount_percent.units)
    and (if note.cap is some(cap) { paid * outcome.before.total <= cap.units * cent } else { true })
    and converted.balance >= note.amount
    and converted.balance.units * cent < (converted.shares + 1) * paid
}
