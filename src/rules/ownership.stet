// Who has how many whole shares, before the round and after it.
part of rules

// ---- What holds of the ownership

pub spec fn adds_up(ownership: Ownership) -> Bool {
  ownership.stakes.sum(stake => stake.shares) == ownership.total
}

pub spec fn has_its_ownership_before(terms: Terms, before: Ownership) -> Bool {
  shares_of(before, :granted_options) == terms.pool.granted
    and shares_of(before, :available_options) == terms.pool.available
    and every name: Name {
      shares_of(before, :holder(name)) == holding(terms, old_prices(terms), name)
    }
}

// Each holder has what they held, bought and converted, and the pool has been topped up.
pub spec fn has_its_ownership_after(terms: Terms, outcome: Outcome) -> Bool {
  after = outcome.after
  new_prices = outcome.conversions.map(each => each.new_price)
  pool = terms.pool
  shares_of(after, :granted_options) == pool.granted
    and is_topped_up(
      pool.available,
      shares_of(after, :available_options),
      after.total,
      pool.target_percent.units,
    )
    and every name: Name {
      shares_of(after, :holder(name))
        == holding(terms, new_prices, name)
          + shares_bought(outcome.purchases, name)
          + shares_for_notes(outcome.convertibles, name)
    }
}

// The same, of a cap table. A round that's priced again for a cost has one, but no Outcome.
pub spec fn has_issued_all(
  terms: Terms,
  conversion_prices: [Price],
  purchases: [Purchase],
  converted: [Converted],
  table: CapTable,
) -> Bool {
  pool = terms.pool
  table.shares_of(:granted_options) == pool.granted
    and is_topped_up(
      pool.available,
      table.shares_of(:available_options),
      table.total,
      pool.target_percent.units,
    )
    and every name: Name {
      table.shares_of(:holder(name))
        == holding(terms, conversion_prices, name)
          + shares_bought(purchases, name)
          + shares_for_notes(converted, name)
    }
}

pub spec fn has_its_extra_shares(terms: Terms, outcome: Outcome) -> Bool {
  outcome.conversions.size == terms.preferred.size and every i, class in terms.preferred {
    outcome.conversions[i].extra_shares == extra_shares(class, outcome.conversions[i].new_price)
  }
}

// Each owner has one line, so its percentage is of all that they own.
pub spec fn has_its_percentages(ownership: Ownership, founders: [Name]) -> Bool {
  opaque
  stakes = ownership.stakes
  stakes.all_distinct(stake => stake.owner)
    and stakes.all(stake => is_rounded(stake.percent.units, stake.shares * whole, ownership.total))
    and is_rounded(
      ownership.founders_percent.units,
      shares_held_by(ownership, founders) * whole,
      ownership.total,
    )
}

// ---- Counting shares

// A holder's shares from before the round, with each class converted at its own price.
pub spec fn holding(terms: Terms, conversion_prices: [Price], name: Name) -> Int {
  classes = min(terms.preferred.size, conversion_prices.size)
  held(terms.common, name)
    + range_list(0, classes).sum(i => class_holding(terms.preferred[i], conversion_prices[i], name))
}

pub spec fn class_holding(class: PreferredClass, conversion_price: Price, name: Name) -> Int {
  shares = class.holders.get(name) else return 0
  converted(shares, class.issue_price.units, conversion_price.units)
}

pub spec fn held(holders: Map<Name, Shares>, name: Name) -> Int { holders.get(name) else 0 }

pub spec fn converted(shares: Int, issue_price: Int, conversion_price: Int) -> Int {
  opaque

  require conversion_price > 0
  claim if shares >= 0 and issue_price >= 0 { result >= 0 }

  shares * issue_price / conversion_price
}

// Each holder's fraction of a share is dropped.
pub spec fn class_shares(class: PreferredClass, conversion_price: Int) -> Int {
  require conversion_price > 0
  claim result >= 0

  class.holders.values().sum(shares => converted(shares, class.issue_price.units, conversion_price))
}

pub spec fn extra_shares(class: PreferredClass, new_price: Price) -> Int {
  class_shares(class, new_price.units) - class_shares(class, old_price(class))
}

pub spec fn plain_shares(terms: Terms) -> Int { terms.common.values().sum() + terms.pool.granted }

pub spec fn shares_before(terms: Terms) -> Int { base_shares(terms, :fully_diluted) }

// Every share but the pool's available options and those that the round sells.
pub spec fn earlier_shares(terms: Terms, conversion_prices: [Price]) -> Int {
  classes = min(terms.preferred.size, conversion_prices.size)
  plain_shares(terms)
    + range_list(0, classes).sum(i => class_shares(terms.preferred[i], conversion_prices[i].units))
}

// The pool is at its target, has lost no option, and has gained none that it didn't need.
pub spec fn is_topped_up(was: Int, available: Int, total: Int, target: Int) -> Bool {
  available * whole >= total * target
    and available >= was
    and (available == was or (available - 1) * whole < (total - 1) * target)
}

pub spec fn shares_bought(purchases: [Purchase], name: Name) -> Int {
  purchases.sum(bought => if bought.investor == name { bought.shares } else { 0 })
}

pub spec fn shares_for_notes(converted: [Converted], name: Name) -> Int {
  converted.sum(note => if note.holder == name { note.shares } else { 0 })
}

pub spec fn shares_of(ownership: Ownership, owner: Owner) -> Int {
  opaque
  ownership.stakes.sum(stake => if stake.owner == owner { stake.shares } else { 0 })
}

pub spec fn shares_held_by(ownership: Ownership, names: [Name]) -> Int {
  opaque
  ownership.stakes.sum(stake => if stake.owner.is_among(names) { stake.shares } else { 0 })
}
