// Who has how many whole shares, before the round and after it.
part of rules

// ---- Counting shares

// A holder's shares from before the round, with each class converted at its own price.
pub spec fn holding(terms: Terms, conversion_prices: [Price], name: Name) -> Int {
  classes = min(terms.preferred.size, conversion_prices.size)
  held(terms.common, name)
    + range_list(0, classes).sum(i => class_holding(terms.preferred[i], conversion_prices[i], name))
}

pub spec fn class_holding(class: PreferredClass, conversion_price: Price, name: Name) -> Int {
  shares = class.holders.get(name) else return 0
  converted(shares, class.issue_price.units, conversion_price.units)
}

pub spec fn held(holders: Map<Name, Shares>, name: Name) -> Int { holders.get(name) else 0 }

pub spec fn converted(shares: Int, issue_price: Int, conversion_price: Int) -> Int {
  opaque

  require conversion_price > 0
  claim if shares >= 0 and issue_price >= 0 { result >= 0 }

  shares * issue_price / conversion_price
}

// Each holder's fraction of a share is dropped.
pub spec fn class_shares(class: PreferredClass, conversion_price: Int) -> Int {
  require conversion_price > 0
  claim result >= 0

  class.holders.values().sum(shares => converted(shares, class.issue_price.units, conversion_price))
}

pub spec fn plain_shares(terms: Terms) -> Int { terms.common.values().sum() + terms.pool.granted }

pub spec fn shares_before(terms: Terms) -> Int { base_shares(terms, :fully_diluted) }

// Every share but the pool's available options and those that the round sells.
pub spec fn earlier_shares(terms: Terms, conversion_prices: [Price]) -> Int {
  classes = min(terms.preferred.size, conversion_prices.size)
  plain_shares(terms)
    + range_list(0, classes).sum(i => class_shares(terms.preferred[i], conversion_prices[i].units))
}

// The pool is at its target, has lost no option, and has gained none that it didn't need.
pub spec fn is_topped_up(was: Int, available: Int, total: Int, target: Int) -> Bool {
  available * whole >= total * target
    and available >= was
    and (available == was or (available - 1) * whole < (total - 1) * target)
}
