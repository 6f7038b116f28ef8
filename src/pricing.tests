import ./amounts { price_step }
import ./terms { Convertible }

// 8,000,000 common shares and 2,000,000 preferred that cost $1. It raises $1,000,000 at $5,000,000.
fn equation(base_shares: Shares, honored: conversion.Honored = whole) -> Equation {
  clause = Clause { conversion_price: 1, is_ratchet: base_shares == 0, base_shares, honored }
  Equation {
    pre_money: 5_000_000,
    post_money: 6_000_000,
    funding: Funding(1_000_000, [], 10_000_000),
    fixed_shares: 8_000_000,
    whole_shares: 10_000_000,
    series: [Series { shares: 2_000_000, issue_price: 1, clause }],
    pool_available: 0,
    pool_target: 0,
  }
}

test "with nothing triggered, the price is the valuation over the shares" {
  expect equation(0, honored: 0).highest_price(1) == 0.5
  expect Equation { ..equation(0), funding: Funding(0, [], 10_000_000) }.highest_price(1) == 0.5
  expect Equation { ..equation(0), pre_money: 20_000_000 }.highest_price(1) == 2
}

test "a full ratchet keeps its $2,000,000, and the common shares have the rest" {
  expect equation(0).highest_price(1) == 0.375
  expect equation(0).highest_price(price_step(2)) == 0.37
}

test "a weighted average" {
  // 8 p + 2 (10 p + 1) / 11 = 5, so p is 53 / 108.
  expect equation(10_000_000).highest_price(1) == 0.49074074
}

test "one class's extra shares can set off another class's protection" {
  cheap = Clause { conversion_price: 0.4, is_ratchet: true, base_shares: 0, honored: whole }
  var both = Equation { ..equation(0), fixed_shares: 7_000_000 }
  both.series.push(Series { shares: 1_000_000, issue_price: 0.4, clause: cheap })

  // ($5,000,000 - $2,000,000 - $400,000) / 7,000,000
  expect both.highest_price(1) == 0.37142857
}

test "the pool takes its target, or what it already has if that's more" {
  with_target = Equation { ..equation(0), pool_target: 10 }
  expect with_target.highest_price(1) == 0.3
  expect Equation { ..with_target, pool_available: 4_000_000 }.highest_price(1) == 0.25
}

test "a ratchet that takes the whole valuation is unworkable, and a cent more isn't" {
  expect Equation { ..equation(0), pre_money: 2_000_000 }.highest_price(1) fails Unworkable {
    share_cents: exact(200_000_000),
    pool_cents: exact(0),
    ..,
  }

  barely = Equation { ..equation(0), pre_money: 2_000_000.01, fixed_shares: 1_000 }
  expect barely.highest_price(1) == 0.00001
  expect barely.highest_price(price_step(4)) fails TooFewPlaces {}
}

test "a price that's positive but too low to write isn't unworkable" {
  // The 8,000,000 common shares have a cent between them.
  expect Equation { ..equation(0), pre_money: 2_000_000.01 }.highest_price(1) fails PriceTooLow {}
}

test "a ratchet may take all that the pool leaves, if nobody else has a share" {
  alone = Equation { ..equation(0), pre_money: 2_600_000, fixed_shares: 0, pool_target: 10 }
  expect alone.highest_price(1) == 1

  // These options are worth their target of $600,000 at a price of $0.000000006.
  crowded = Equation { ..alone, pool_available: 100_000_000_000_000 }
  expect crowded.highest_price(1) fails PriceTooLow {}
  expect Equation { ..crowded, pre_money: 2_000_000, pool_target: 0 }.highest_price(
    1
  ) fails Unworkable { .. }
}

test "a pool can be unworkable by itself" {
  expect Equation { ..equation(0, honored: 0), pool_target: 90 }.highest_price(1) fails Unworkable {
    pool_cents: exact(540_000_000),
    ..,
  }
}

test "a price that can't be written is refused" {
  one_share = Equation { ..equation(0), pre_money: 100_000_000_000, fixed_shares: 1, series: [] }
  expect one_share.highest_price(1) fails TooLarge {}
}

test "the highest price that can be written isn't refused" {
  one_share = Equation { ..equation(0), pre_money: 92_233_720_368, fixed_shares: 1, series: [] }
  expect one_share.highest_price(price_step(0)) == 92_233_720_368
  expect Equation { ..one_share, pre_money: 92_233_720_369 }.highest_price(
    price_step(0)
  ) fails TooLarge {}
}

test "a price doesn't fit if it overshoots the valuation by any amount" {
  // At $0.99999999, the class is worth $0.9999999800000001, and the last digit is too much.
  var over = Equation { ..equation(0, honored: 0), pre_money: 999_998.99, fixed_shares: 999_998 }
  over.series[0].shares = 1
  over.series[0].issue_price = 0.99999999
  expect over.highest_price(1) == 0.99999998

  // A generated round found this one. The class is worth about $0.00000000000001.
  over = Equation { ..over, pre_money: 0.01, fixed_shares: 1, pool_available: 1 }
  over.series[0].issue_price = 0.00000001
  over.series[0].clause.conversion_price = 5_000.00000001
  expect over.highest_price(price_step(3)) == 0.004
}

const loan = Convertible { holder: "Lender", amount: 800_000, discount_percent: 20 }

fn with_note(note: Convertible, pre_money: Amount) -> Equation {
  Equation { ..equation(0), pre_money, funding: Funding(1_000_000, [note], 10_000_000) }
}

test "a discount marks up the note's shares, and a full ratchet's unless it's exempt" {
  // The common shares have what's left after $1,000,000 and $2,500,000.
  expect with_note(loan, 7_500_000).highest_price(1) == 0.5
  expect with_note(Convertible { ..loan, exempt: true }, 7_000_000).highest_price(1) == 0.5
}

test "a cap fixes the note's shares, and a full ratchet's" {
  // At $0.40, those are 2,000,000 and 5,000,000.
  expect with_note(Convertible { ..loan, cap: 4_000_000 }, 30_000_000).highest_price(1) == 2
}

test "a note and a ratchet may take the whole valuation only if nobody else has a share" {
  expect with_note(loan, 3_500_000).highest_price(1) fails Unworkable {
    share_cents: exact(350_000_000),
    has_convertibles: true,
    ..,
  }

  expect Equation { ..with_note(loan, 3_500_000), fixed_shares: 0 }.highest_price(1) == 1.25
}

fn with_floor(take unfloored: Equation, floor: Price) -> Equation {
  unfloored.series[0].clause.floor = floor
  unfloored
}

test "the price pays only for the extra shares that a floor allows" {
  // The class has at most 4,000,000 shares, of which a waiver of half leaves 3,000,000.
  expect with_floor(equation(0), 0.5).highest_price(1) == 0.41666666
  expect with_floor(equation(0, honored: whole / 2), 0.5).highest_price(1) == 0.45454545
  expect with_floor(equation(each(0, 10_000_000)), 1).highest_price(1) == 0.5
}

test "a floor that isn't reached costs nothing" {
  expect with_floor(equation(0), each(Price(0.00000001), Price(0.375))).highest_price(1) == 0.375
  expect with_floor(equation(10_000_000), 0.9).highest_price(1) == 0.49074074
}

test "a ratchet with a floor can't take the whole valuation" {
  floored = with_floor(Equation { ..equation(0), pre_money: 1_200_000 }, 0.5)
  expect floored.highest_price(1) == 0.1

  // Its shares are worth something at any price, so they don't fit if the pool takes it all.
  no_room = Equation { ..floored, fixed_shares: 0, pool_target: 20 }
  expect no_room.highest_price(1) fails Unworkable { share_cents: exact(0), .. }
}
