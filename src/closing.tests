import ./samples { bridged_round, simple_round }
import ./terms { Pool }

test "a full ratchet, worked by hand" {
  closing = close(simple_round(:full_ratchet))
  expect closing.price == 0.375
  expect closing.revisions == [Revision { price: 0.375, floored: false }]
  expect closing.purchases
    == [Purchase { investor: "Newco", shares: 2_666_666, paid: 999_999.75, exempt: false }]
  expect closing.cap_table.shares.values() == [5_000_000, 3_000_000, 5_333_333, 2_666_666, 0, 0]
  expect closing.cap_table.total == 15_999_999
}

test "each weighted average counts its own base" {
  (protection, base) = each(
    (terms.Protection.narrow_based, 2_000_000),
    (terms.Protection.broad_based, 11_000_000),
    (terms.Protection.fully_diluted, 14_000_000),
  )
  pool = Pool { granted: 1_000_000, available: 3_000_000 }
  closing = close(Terms { ..simple_round(protection), pool })
  sold = closing.purchases[0].shares
  average = (base * Price(1).units + sold * closing.price.units).mul_div(1, base + sold, :half_up)
  expect closing.revisions[0].price.units == average
}

test "exempt shares trigger nothing" {
  var round = simple_round(each(terms.Protection.all))
  round.investments[0].exempt = true
  closing = close(round)
  expect closing.price == 0.5
  expect closing.revisions == [Revision { price: 1, floored: false }]
}

test "a waived protection is as good as none" {
  var round = simple_round(each(terms.Protection.all))
  round.waivers["Series A"] = 100
  expect close(round) == close(simple_round(:unprotected))
}

test "the pool is topped up out of the pre-money valuation" {
  pool = Pool { available: 500_000, target_percent: 10 }
  closing = close(Terms { ..simple_round(:unprotected), pool })
  expect closing.price == 0.44
  expect closing.cap_table.shares_of(:available_options) == 1_363_637
  expect closing.cap_table.total == 13_636_364
}

test "a pool of 100% is unworkable" {
  round = Terms { ..simple_round(:unprotected), pool: Pool { target_percent: 100 } }
  expect close(round) fails pricing.Unworkable { .. }
}

test "each holder's fraction is dropped, and a returning investor has one line" {
  var round = simple_round(:unprotected)
  round.preferred[0].conversion_price = 0.3
  round.preferred[0].holders = Map.of_pairs([("Ann", 2), ("Newco", 2)])
  expect shares_as_converted(round.preferred[0], 0.3) == 12
  expect cap_table_before(round).shares.values() == [5_000_006, 3_000_000, 6, 0, 0]

  closing = close(round)
  expect closing.cap_table.shares_of(:holder("Newco")) == 6 + closing.purchases[0].shares
}

test "figures that overflow are refused" {
  var round = simple_round(:unprotected)
  match each(0..3) {
    0 => round.common["Cy"] = Int.max_value()
    1 => round.pre_money = Usd.units(Int.max_value())
    else => {
      round.pre_money = 1
      round.investments[0].amount = 1_000_000_000_000  // That's 10^19 shares.
    }
  }

  expect close(round) fails TooLarge {}
}

// Only a round that's priced again for a cost can end like this.
test "a note that buys no share doesn't set a ratchet's price" {
  var round = bridged_round(:full_ratchet, 6_500_001)
  round.convertibles[0].amount = 0.39
  closing = close(round)
  expect (closing.price, closing.converted[0].price, closing.converted[0].shares) == (0.5, 0.4, 0)
  expect closing.revisions == [Revision { price: 0.5, floored: false }]
}
