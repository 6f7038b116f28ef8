// Who owns how many whole shares, with preferred shares counted as converted.
import ./amounts { Shares, add_shares }
import ./terms { Name }

part proofs/cap_table

pub type Owner = holder(Name) | granted_options | available_options

pub type CapTable { pub readonly shares: Map<Owner, Shares>, pub readonly total: Shares }
  // No share is lost or counted twice.
  claim @total == @shares.values().sum()

pub fn CapTable.new() -> CapTable { CapTable { shares: Map(), total: 0 } }

pub fn CapTable.shares_of(self, owner: Owner) -> Shares { @shares.get(owner) else 0 }

// A name that's repeated counts once.
pub fn CapTable.shares_held_by(self, names: [Name]) -> Shares {
  claim result == @lines_of(names)

  distinct = Set.of(names).keys()
  prove every name: Name { distinct.has(name) == names.has(name) }
  proof names_add_up(self, distinct)
  prove @lines_of(distinct) <= @total
  distinct.sum(name => @shares_of(:holder(name)))
}

pub spec fn CapTable.lines_of(self, names: [Name]) -> Int {
  @shares.entry_list().sum(line => if line.key.is_among(names) { line.value } else { 0 })
}

pub spec fn Owner.is_among(self, names: [Name]) -> Bool {
  self is :holder(name) and names.has(name)
}

pub fn CapTable.issue(edit self, owner: Owner, shares: Shares) {
  claim if succeeds {
    @shares_of(owner) == (old self).shares_of(owner) + shares and @total == old @total + shares
  }

  claim fails == (old @total + shares > Int.max_value())
  claim every other: Owner {
    other == owner or @shares_of(other) == (old self).shares_of(other)
  }

  total = add_shares(@total, shares)
  @shares[owner] = add_shares(@shares_of(owner), shares)
  @total = total
}

test "an owner's shares are kept on one line" {
  var table = CapTable()
  table.issue(:holder("Ann"), 5)
  table.issue(:granted_options, 2)
  table.issue(:holder("Ann"), 1)
  expect table.shares.values() == [6, 2]
  expect table.total == 8
  expect table.shares_held_by(["Ann", "Bob", "Ann"]) == 6
  expect table.issue(:holder("Bob"), Int.max_value()) fails amounts.TooLarge {}
}
