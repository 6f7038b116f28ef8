// Builds the cap tables from before and after the round.
part of closing

pub fn cap_table_before(terms: Terms) -> CapTable {
  claim if fails { rules.shares_before(terms) > Int.max_value() }
  claim if succeeds { result.total == rules.shares_before(terms) }
  claim if succeeds {
    result.shares_of(:granted_options) == terms.pool.granted
      and result.shares_of(:available_options) == terms.pool.available
      and every name: Name {
        result.shares_of(:holder(name)) == rules.holding(terms, rules.old_prices(terms), name)
      }
  }

  var cap_table = holdings(terms, terms.preferred.map(class => class.current_price()))
  issue_options(edit cap_table, terms.pool.granted, terms.pool.available)
  cap_table
}

fn cap_table_after(
  terms: Terms,
  conversion_prices: [Price],
  purchases: [Purchase],
  converted: [Converted],
) -> CapTable {
  require conversion_prices.size == terms.preferred.size, terms.pool.target_percent < 100
  claim if succeeds {
    rules.has_issued_all(terms, conversion_prices, purchases, converted, result)
  }

  claim if terms.pool.target_percent <= 80 {
    most = 5 * shares_before_top_up(terms, conversion_prices, purchases, converted)
    if succeeds { result.total <= most } else { most > Int.max_value() }
  }

  var cap_table = holdings(terms, conversion_prices)
  issue_purchases(edit cap_table, purchases)
  issue_for_notes(edit cap_table, converted)
  issue_options(edit cap_table, terms.pool.granted, terms.pool.available)
  top_up_pool(edit cap_table, terms.pool.target_percent)
  cap_table
}

fn holdings(terms: Terms, conversion_prices: [Price]) -> CapTable {
  require conversion_prices.size == terms.preferred.size
  spec total = rules.earlier_shares(terms, conversion_prices) - terms.pool.granted

  claim if succeeds { result.total == total } else { total > Int.max_value() }
  claim if succeeds {
    has_no_options(result) and every name: Name {
      result.shares_of(:holder(name)) == rules.holding(terms, conversion_prices, name)
    }
  }

  var cap_table = common_holdings(terms.common)
  for i, class in terms.preferred {
    invariant cap_table.total + terms.pool.granted
      == rules.earlier_shares(terms, conversion_prices[..i])
    invariant has_no_options(cap_table)
    invariant every name: Name {
      cap_table.shares_of(:holder(name)) == rules.holding(terms, conversion_prices[..i], name)
    }

    issue_converted(edit cap_table, class, conversion_prices[i])
  }

  cap_table
}

fn common_holdings(common: Map<Name, Shares>) -> CapTable {
  spec total = common.values().sum()

  claim if succeeds { result.total == total } else { total > Int.max_value() }
  claim if succeeds {
    has_no_options(result)
      and every name: Name { result.shares_of(:holder(name)) == rules.held(common, name) }
  }

  var cap_table = CapTable()
  for holder, shares in common {
    invariant has_no_options(cap_table)
    invariant every name: Name {
      cap_table.shares_of(:holder(name))
        == if _rest.has(name) { 0 } else { rules.held(common, name) }
    }

    cap_table.issue(:holder(holder), shares)
  }

  cap_table
}

fn issue_converted(edit cap_table: CapTable, class: PreferredClass, conversion_price: Price) {
  spec total = old cap_table.total + rules.class_shares(class, conversion_price.units)

  claim if succeeds { cap_table.total == total } else { total > Int.max_value() }
  claim if has_no_options(old cap_table) { has_no_options(cap_table) }
  claim if succeeds {
    every name: Name {
      gain(old cap_table, cap_table, name) == rules.class_holding(class, conversion_price, name)
    }
  }

  for holder, shares in class.holders {
    cap_table.issue(:holder(holder), converted_shares(shares, class.issue_price, conversion_price))
  }
}

fn issue_purchases(edit cap_table: CapTable, purchases: [Purchase]) {
  spec total = old cap_table.total + purchases.sum(each => each.shares)

  claim if succeeds { cap_table.total == total } else { total > Int.max_value() }
  claim if has_no_options(old cap_table) { has_no_options(cap_table) }
  claim if succeeds {
    every name: Name {
      gain(old cap_table, cap_table, name) == rules.shares_bought(purchases, name)
    }
  }

  for bought in purchases { cap_table.issue(:holder(bought.investor), bought.shares) }
}

fn issue_for_notes(edit cap_table: CapTable, converted: [Converted]) {
  spec total = old cap_table.total + converted.sum(note => note.shares)

  claim if succeeds { cap_table.total == total } else { total > Int.max_value() }
  claim if has_no_options(old cap_table) { has_no_options(cap_table) }
  claim if succeeds {
    every name: Name {
      gain(old cap_table, cap_table, name) == rules.shares_for_notes(converted, name)
    }
  }

  for note in converted { cap_table.issue(:holder(note.holder), note.shares) }
}

fn issue_options(edit cap_table: CapTable, granted: Shares, available: Shares) {
  cap_table.issue(:granted_options, granted)
  cap_table.issue(:available_options, available)
}

// Adds the fewest options that bring the pool to its target. A target of 100% is never workable.
fn top_up_pool(edit cap_table: CapTable, target: Portion) {
  require target < 100
  claim if target <= 80 {
    most = 5 * old cap_table.total
    if succeeds { cap_table.total <= most } else { most > Int.max_value() }
  }

  claim if succeeds {
    rules.is_topped_up(
      (old cap_table).shares_of(:available_options),
      cap_table.shares_of(:available_options),
      cap_table.total,
      target.units,
    )
  }

  claim every owner: Owner {
    owner == :available_options or cap_table.shares_of(owner) == (old cap_table).shares_of(owner)
  }

  available = cap_table.shares_of(:available_options)
  needed = (cap_table.total - available).mul_div(target.units, whole - target.units, :ceiling)
    else fail TooLarge {}
  if needed > available { cap_table.issue(:available_options, needed - available) }
}

spec fn shares_before_top_up(
  terms: Terms,
  conversion_prices: [Price],
  purchases: [Purchase],
  converted: [Converted],
) -> Int {
  rules.earlier_shares(terms, conversion_prices)
    + purchases.sum(bought => bought.shares)
    + converted.sum(note => note.shares)
    + terms.pool.available
}

spec fn has_no_options(table: CapTable) -> Bool {
  table.shares_of(:granted_options) == 0 and table.shares_of(:available_options) == 0
}

spec fn gain(before: CapTable, after: CapTable, name: Name) -> Int {
  after.shares_of(:holder(name)) - before.shares_of(:holder(name))
}
