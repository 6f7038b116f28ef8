import ./amounts { Places, price_step }

const average = Clause {
  conversion_price: 1,
  is_ratchet: false,
  base_shares: 10_000_000,
  honored: whole,
}

const ratchet = Clause { ..average, is_ratchet: true, base_shares: 0 }
const half_price = Sale { price: 0.5, shares: 2_000_000 }

test "a weighted average is rounded to the nearest step" {
  // (10,000,000 * $1 + 2,000,000 * $0.50) / 12,000,000 is $0.91666…
  expect revise(average, [half_price], price_step(4)).price == 0.9167
  expect revise(average, [half_price], price_step(1)).price == 0.9

  // $0.75 is a tie.
  expect revise(Clause { ..average, base_shares: 2_000_000 }, [half_price], price_step(1)).price
    == 0.8
}

test "one cheap share sets off a full ratchet, and none doesn't" {
  expect revise(ratchet, [Sale { ..half_price, shares: 1 }], 1).price == 0.5
  expect revise(ratchet, [Sale { ..half_price, shares: 0 }], 1).price == 1
}

test "a sale at or above the conversion price changes nothing" {
  sale = Sale { price: each(Price(1), Price(2)), shares: 1_000 }
  expect revise(each(average, ratchet), [sale], 1).price == 1
}

test "a full ratchet goes to the lowest price at which a share is sold" {
  sales = [half_price, Sale { price: 0.4, shares: 1 }, Sale { price: 0.1, shares: 0 }]
  expect revise(ratchet, sales, 1).price == 0.4
}

test "a weighted average is taken once, over the sales below the conversion price" {
  sales = [
    half_price,
    Sale { price: each(Price(1), Price(3)), shares: 5_000_000 },
    Sale { price: 0.25, shares: 8_000_000 },
  ]

  // ($10,000,000 + $1,000,000 + $2,000,000) / 20,000,000
  expect revise(average, sales, 1).price == 0.65

  // It's still an average if its base is empty.
  expect revise(Clause { ..average, base_shares: 0 }, sales, 1).price == 0.3
}

test "waiving three quarters gives a quarter of the extra shares" {
  price = revise(Clause { ..ratchet, honored: whole / 4 }, [half_price], 1).price
  expect converted_shares(1_000, 1, price) == 1_250
}

test "a protection gives the higher of its formula's price and its floor" {
  (clause, floor, price, floored) = each(
    (ratchet, Price(0.4), Price(0.5), false),
    (ratchet, Price(0.5), Price(0.5), false),
    (ratchet, Price(0.5001), Price(0.5001), true),
    (ratchet, Price(1), Price(1), true),
    (average, Price(0.9166), Price(0.9167), false),
    (average, Price(0.9167), Price(0.9167), true),  // The formula's $0.91666… isn't rounded first.
    (average, Price(0.95), Price(0.95), true),
  )
  expect revise(Clause { ..clause, floor }, [half_price], price_step(4))
    == Revision { price, floored }
}

test "a waiver gives up a part of the extra shares that the floor allows" {
  clause = Clause { ..ratchet, floor: 0.5, honored: whole / 4 }
  sale = Sale { ..half_price, price: 0.1 }
  revision = revise(clause, [sale], 1)
  expect converted_shares(1_000, 1, revision.price) == 1_250
  expect revision.floored
}

test "a floor holds nothing back if the protection isn't set off, or is all waived" {
  clause = Clause { ..each(average, ratchet), floor: 1 }
  sales = [Sale { ..half_price, price: 1 }, Sale { ..half_price, shares: 0 }]
  expect not revise(clause, sales, 1).floored
  expect not revise(Clause { ..clause, honored: 0 }, [half_price], 1).floored
}

test "rounding neither raises a price nor moves one that's waived" {
  barely_diluted = Clause { ..average, conversion_price: 1.009 }
  expect revise(barely_diluted, [Sale { price: 1, shares: 1 }], price_step(2)).price == 1.009
  waived = Clause { ..ratchet, conversion_price: 1.001, honored: 0 }
  expect revise(waived, [half_price], price_step(2)).price == 1.001
}

test "waiving more never lowers the price" (clause: Clause, other: Honored, sales: List<Sale>) {
  less = Clause { ..clause, honored: min(clause.honored, other) }
  expect revise(less, sales, 1).price >= revise(clause, sales, 1).price
}

expect converted_shares(100, 1, 0.3) == 333
expect converted_shares(Int.max_value(), 1, 0.5) fails TooLarge {}
