// Running totals of a round's sales, in order of price. Each class needs the total below its own
// conversion price, and with these it doesn't have to go through every convertible for that.
import big { Integer }
import ./amounts { Price, exact }

// What was paid for some shares, and what they're worth.
pub data Total { money: Integer, worth: Integer }

// `price` is in a Price's units, rounded down.
pub data Lot { price: Int, total: Total }

pub type Ladder { lots: List<Lot>, totals: List<Total> } where totals.size == lots.size + 1
  claim every i in 0..@lots.size, j in i..@lots.size { @lots[i].price <= @lots[j].price }
  claim every count, total in @totals { total.value() == sum_of(@lots[..count]) }

pub fn Ladder.new(take lots: List<Lot>) -> Ladder {
  claim every limit: Int { result.sold_below(limit) == sum_below(lots, limit) }

  sorted = lots.sorted_by(lot => lot.price)
  var totals: List<Total> = [Total { money: exact(0), worth: exact(0) }]
  for at, lot in sorted {
    invariant totals.size == at + 1

    // Each total is of the lots before it.
    invariant every count, total in totals { total.value() == sum_of(sorted[..count]) }

    totals.push(totals[at].plus(lot.total))
  }

  Ladder { lots: sorted, totals }
}

pub fn Ladder.total_below(self, limit: Price) -> read Total {
  claim result.value() == @sold_below(limit.units)

  @totals[@lots.partition_point(lot => lot.price < limit.units)]
}

fn Total.plus(self, other: Total) -> Total {
  Total { money: @money.add(other.money), worth: @worth.add(other.worth) }
}

pub spec data Sold { money: Int, worth: Int }

pub spec fn Total.value(self) -> Sold { Sold { money: @money.value(), worth: @worth.value() } }

pub spec fn Ladder.sold_below(self, limit: Int) -> Sold {
  opaque
  sum_below(@lots, limit)
}

pub spec fn sum_below(lots: [Lot], limit: Int) -> Sold {
  Sold {
    money: lots.sum(lot => if lot.price < limit { lot.total.money.value() } else { 0 }),
    worth: lots.sum(lot => if lot.price < limit { lot.total.worth.value() } else { 0 }),
  }
}

spec fn sum_of(lots: [Lot]) -> Sold {
  Sold {
    money: lots.sum(lot => lot.total.money.value()),
    worth: lots.sum(lot => lot.total.worth.value()),
  }
}

test "a total has just the lots that are below the limit" (drawn: List<(u8, u8, u8)>, most: u8) {
  ladder = Ladder(drawn.map(((price, money, worth)) => {
    Lot { price, total: Total { money: exact(money), worth: exact(worth) } }
  }))

  cheaper = drawn.filter(lot => lot.0 <= most)
  expect ladder.total_below(Price.units(Int(most) + 1)) == Total {
    money: exact(cheaper.sum(lot => Int(lot.1))),
    worth: exact(cheaper.sum(lot => Int(lot.2))),
  }
}
