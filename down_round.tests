import ./src/model { check_against_model }
import ./src/samples {
  anns_round, bridged_round, capped_round, class_b, extended_round, flat_round, floored_round,
  named_round, penny_round, simple_round,
}
import ./src/terms { Investment }

test "a full ratchet takes the founders from 80% to 50%" {
  outcome = resolve(simple_round(:full_ratchet))
  expect outcome.price == 0.375
  expect outcome.effective_pre_money == 4_999_999.88
  expect outcome.conversions
    == [Conversion { class: "Series A", old_price: 1, new_price: 0.375, extra_shares: 3_333_333 }]
  expect (outcome.before.total, outcome.before.founders_percent) == (10_000_000, 80)
  expect (outcome.after.total, outcome.after.founders_percent) == (15_999_999, 50)
  expect outcome.after.stakes[2]
    == Stake { owner: :holder("Fund"), shares: 5_333_333, percent: 33.3333 }
}

test "a flat round or an up round changes no conversion price" {
  pre_money = each(Usd(10_000_000), Usd(30_000_000))
  outcome = resolve(Terms { ..simple_round(each(terms.Protection.all)), pre_money })
  expect outcome.conversions
    == [Conversion { class: "Series A", old_price: 1, new_price: 1, extra_shares: 0 }]
}

test "a second down round starts from the conversion price that the first one left" {
  var round = simple_round(:full_ratchet)
  round.preferred[0].conversion_price = 0.25
  expect resolve(round).conversions[0].new_price == 0.25

  round.pre_money = 3_000_000
  expect resolve(round).conversions[0]
    == Conversion { class: "Series A", old_price: 0.25, new_price: 0.125, extra_shares: 8_000_000 }
}

test "only a protection that's in force has a cost listed" {
  var round = simple_round(:full_ratchet)
  round.preferred.push(PreferredClass { ..round.preferred[0], name: "Waived" })
  round.preferred.push(PreferredClass {
    ..round.preferred[0],
    name: "Seed",
    protection: :unprotected,
  })

  round.waivers["Waived"] = 100
  outcome = resolve(round)
  expect outcome.costs == [ClassCost { class: "Series A", cost: outcome.combined_cost }]
  expect outcome.combined_cost.dollars > 0
}

test "terms are checked before they're priced" {
  expect resolve(Terms { ..simple_round(:broad_based), founders: [] }) fails Mistake.no_founders
}

test "a company needs one whole share" {
  var round = Terms { ..simple_round(:broad_based), founders: ["Fund"], common: Map() }
  round.preferred[0].conversion_price = 3_000_000
  expect resolve(round) fails Mistake.no_whole_shares
}

test "money that buys no share can't set off a ratchet" {
  var round = simple_round(:full_ratchet)
  round.investments[0].exempt = true
  round.investments.push(Investment { investor: "Cy", amount: 0.37 })
  expect resolve(round) fails BuysNoShare { investor: "Cy", price: 0.375 }
}

test "a ratchet that's worth the whole valuation is unworkable until some of it is waived" {
  var round = Terms { ..simple_round(:full_ratchet), pre_money: 2_000_000 }
  expect resolve(round) fails pricing.Unworkable { .. }

  // 8,000,000 p + (2,000,000 p + $2,000,000) / 2 = $2,000,000
  round.waivers["Series A"] = 50
  expect resolve(round).price == 0.11111111
}

test "the largest ordinary terms get an answer at the lowest price" {
  outcome = resolve(Terms {
    founders: ["Ann"],
    common: Map.of_pairs([("Ann", 100_000_000_000_000_000)]),
    pool: terms.Pool { target_percent: 80 },
    pre_money: 9_000_000_000,
    investments: [Investment { investor: "Newco", amount: 1_000_000_000 }],
  })

  expect (outcome.price, outcome.after.total) == (0.00000001, 1_000_000_000_000_000_000)
}

test "two places are too few for a protected price of $0.0149" {
  expect resolve(penny_round(2)) fails Mistake.needs_places("A", 4)
}

test "too few places are refused, whatever the round would come to" {
  var round = penny_round(3)
  match each(0..5) {
    0 => round.pre_money = 10_000_000
    1 => round.pre_money = 100
    2 => round.investments[0].exempt = true
    3 => round.pool.target_percent = 100
    else => round.common["Bob"] = Int.max_value()
  }

  expect resolve(round) fails Mistake.needs_places("A", 4)
}

test "any other mistake is reported before too few places" {
  expect resolve(Terms { ..penny_round(2), founders: ["Cy"] }) fails Mistake.unknown_founder("Cy")

  var round = Terms { ..penny_round(2), founders: ["Fund"], common: Map() }
  round.preferred[0].conversion_price = 3_000_000.001
  expect resolve(round) fails Mistake.no_whole_shares
}

test "four places leave a price of $0.0149 that's barely diluted as it was" {
  outcome = resolve(penny_round(4))
  expect (outcome.price, outcome.conversions[0].new_price, outcome.after.total)
    == (0.01, 0.0149, 11_000_000)
}

test "a class that has waived all of its protection needs no places" {
  var round = penny_round(2)
  round.waivers["A"] = 100
  outcome = resolve(round)
  expect (outcome.price, outcome.conversions[0].new_price, outcome.after.total)
    == (0.01, 0.0149, 11_000_000)
  expect outcome.costs.is_empty()
}

test "a round that's extended at the same price adjusts nobody" {
  outcome = resolve(Terms { ..flat_round(), price_places: each(1, 2, 4) })
  expect (outcome.price, outcome.purchases[0].shares, outcome.after.total)
    == (0.3, 3_333_333, 17_999_999)
  expect outcome.conversions
    == [Conversion { class: "A", old_price: 0.3, new_price: 0.3, extra_shares: 0 }]
  expect outcome.costs == [
    ClassCost { class: "A", cost: Cost { percentage_points: 0, dollars: 0, price_if_waived: 0.3 } },
  ]
}

test "a cent less than a flat round is a down round" {
  outcome = resolve(Terms { ..flat_round(), pre_money: 4_399_999.79 })
  expect (outcome.price, outcome.conversions[0].extra_shares, outcome.after.total)
    == (0.2999, 2_223, 18_003_333)
}

test "an up round is priced in whole shares" {
  outcome = resolve(Terms { ..flat_round(), pre_money: 14_666_666, price_places: 8 })
  expect (outcome.price, outcome.after.total) == (1, 15_666_666)
}

test "a flat round can pay for a pool's top-up too" {
  var round = Terms { ..flat_round(), pre_money: 4_999_999.80, pool: Pool { target_percent: 10 } }
  round.investments[0].amount = 1_000_000.20
  outcome = resolve(round)
  expect (outcome.price, outcome.conversions[0].extra_shares) == (0.3, 0)
  expect (outcome.purchases[0].shares, outcome.after.total) == (3_333_334, 20_000_000)
  expect outcome.after.stakes.has(Stake {
    owner: :available_options,
    shares: 2_000_000,
    percent: 10,
  })
}

test "a flat round is workable even if no lower price fits" {
  // The ratchet would keep the $2,000,000 that it cost.
  round = Terms { ..flat_round(), founders: ["Fund"], common: Map(), pre_money: 1_999_999.80 }
  expect resolve(round).price == 0.3
  expect resolve(Terms { ..round, pre_money: 1_999_999.79 }) fails Unworkable
}

test "shares are counted whole at any price if nothing can set a protection off" {
  var round = Terms { ..flat_round(), pre_money: 2_933_333.20 }
  expect resolve(round).costs[0].cost.price_if_waived == 0.2
  match each(0..3) {
    0 => round.preferred[0].protection = :unprotected
    1 => round.waivers["A"] = 100
    else => round.investments[0].exempt = true
  }

  expect resolve(round).price == 0.2
}

test "a note converts with its interest, out of the pre-money valuation" {
  var round = bridged_round(:unprotected, 6_350_000)
  round.convertibles[0].amount = 1_000_000
  round.convertibles[0].interest = Interest { percent: 8, days: 365 }
  outcome = resolve(round)
  expect outcome.convertibles == [
    Converted {
      holder: "Lender",
      balance: 1_080_000,
      price: 0.4,
      shares: 2_700_000,
      exempt: false,
      capped: false,
    },
  ]
  expect (outcome.price, outcome.effective_pre_money) == (0.5, 6_350_000)
  expect (outcome.before.total, outcome.after.total) == (10_000_000, 16_700_000)
}

test "a full ratchet goes to a note's price" {
  outcome = resolve(bridged_round(:full_ratchet, 7_500_000))
  expect (outcome.convertibles[0].shares, outcome.convertibles[0].price) == (2_000_000, 0.4)
  expect (outcome.price, outcome.conversions[0].new_price, outcome.after.total)
    == (0.5, 0.4, 19_000_000)
  expect outcome.costs[0].cost
    == Cost { percentage_points: 12.6316, dollars: 1_200_000.22, price_if_waived: 0.65 }
}

test "a full ratchet passes over an exempt note" {
  var round = bridged_round(:full_ratchet, 7_000_000)
  round.convertibles[0].exempt = true
  outcome = resolve(round)
  expect (outcome.convertibles[0].shares, outcome.convertibles[0].exempt) == (2_000_000, true)
  expect (outcome.price, outcome.conversions[0].new_price, outcome.after.total)
    == (0.5, 0.5, 18_000_000)
}

test "a capped note sets off a protection in an up round" {
  var round = bridged_round(:broad_based, 25_444_445)
  round.convertibles[0].amount = 1_250_000
  round.convertibles[0].cap = 5_000_000
  outcome = resolve(round)
  expect outcome.convertibles[0] is Converted { shares: 2_500_000, capped: true, .. }
  expect (outcome.price, outcome.convertibles[0].price, outcome.after.total) == (2, 0.5, 13_722_222)
  expect outcome.conversions
    == [Conversion { class: "A", old_price: 1, new_price: 0.9, extra_shares: 222_222 }]
}

test "a founder's note converts separately, and counts for the founders" {
  var round = Terms { ..bridged_round(:broad_based, 8_000_000), pool: Pool { target_percent: 10 } }
  round.waivers["A"] = 50
  round.convertibles.push(Convertible { holder: "Ann", amount: 100_000, cap: 2_500_000 })
  outcome = resolve(round)
  expect outcome.convertibles.map(note => (note.shares, note.price))
    == [(1_769_911, 0.452), (400_000, 0.25)]
  expect (outcome.price, outcome.conversions[0].new_price) == (0.565, 0.9018)
  expect (outcome.after.total, outcome.after.founders_percent) == (17_697_245, 47.465)
  expect outcome.after.stakes[0]
    == Stake { owner: :holder("Ann"), shares: 8_400_000, percent: 47.465 }
  expect outcome.after.stakes.has(Stake {
    owner: :available_options,
    shares: 1_769_725,
    percent: 10,
  })
}

test "a note that converts at the protected price adjusts nobody, and a cent less does" {
  var round = bridged_round(:full_ratchet, 13_500_000)
  round.convertibles[0].cap = 10_000_000
  flat = resolve(round)
  expect flat.convertibles[0] is Converted { shares: 800_000, capped: false, .. }
  expect (flat.price, flat.convertibles[0].price, flat.conversions[0].new_price) == (1.25, 1, 1)

  down = resolve(Terms { ..round, pre_money: 13_499_999.99 })
  expect (down.price, down.convertibles[0].price, down.convertibles[0].shares)
    == (1.2499, 0.9999, 800_080)
  expect (down.conversions[0].new_price, down.conversions[0].extra_shares) == (0.9999, 200)
}

test "a note and the ratchet that it marks up can take the whole valuation" {
  expect resolve(bridged_round(:full_ratchet, 3_500_000)) fails Unworkable

  round = bridged_round(:full_ratchet, 3_580_000)
  outcome = resolve(round)
  expect (outcome.price, outcome.convertibles[0].price, outcome.convertibles[0].shares)
    == (0.01, 0.008, 100_000_000)
  expect resolve(Terms { ..round, price_places: 2 }) fails ConvertsAtZero
}

test "a price is rounded down before it's judged to set off nothing" {
  // At $0.375, the note pays $0.30 and the whole shares fit exactly. With two places that's $0.37,
  // which sets off the ratchet, and the valuation can't pay for that at any price.
  var round = Terms {
    ..bridged_round(:full_ratchet, 3_499_999.75),
    founders: ["Fund"],
    common: Map(),
  }

  round.preferred[0].conversion_price = 0.3
  expect resolve(round).price == 0.375
  expect resolve(Terms { ..round, price_places: 2 }) fails Unworkable
}

test "a weighted average can hold the price just under its own" {
  // At $1, New's shares would leave the average, and A would get more than the valuation covers.
  var round = bridged_round(:narrow_based, 16_200_000)
  round.convertibles[0].cap = 2_000_000
  outcome = resolve(round)
  expect (outcome.price, outcome.conversions[0].new_price) == (0.9999, 0.6)
  expect outcome.effective_pre_money == 15_331_799.67
  check_against_model(round)
}

test "a price of 0 is reported first, then an offer that buys no share, and then a note" {
  var round = bridged_round(:broad_based, 20_000_000)
  round.convertibles[0].amount = 1
  expect resolve(round) fails ConvertsToNoShare { holder: "Lender", price: 1.5999 }
  round.investments[0].amount = 1
  expect resolve(round) fails BuysNoShare
  round.convertibles.push(Convertible { holder: "Cy", amount: 1, cap: 999 })
  expect resolve(round) fails ConvertsAtZero { holder: "Cy", price_places: 4 }
}

test "a note doesn't stand in for an investment, or for a founder's shares" {
  round = bridged_round(:broad_based, 8_000_000)
  expect resolve(Terms { ..round, investments: [] }) fails Mistake.no_investments
  expect resolve(Terms { ..round, founders: ["Lender"] }) fails Mistake.unknown_founder("Lender")
}

// Checks the whole outcome against the model. Returns the share price, and the first class's
// conversion price and whether it's floored.
fn model_checked_prices(round: Terms) -> (Price, Price, Bool) {
  check_against_model(round)
  outcome = resolve(round)
  (outcome.price, outcome.conversions[0].new_price, outcome.conversions[0].floored)
}

test "a full ratchet stops at its floor" {
  var round = floored_round(:full_ratchet, 4_000_000)
  expect model_checked_prices(round) == (0.3333, 0.5, true)
  outcome = resolve(round)
  expect (outcome.purchases[0].shares, outcome.conversions[0].extra_shares)
    == (6_000_600, 2_000_000)
  expect (outcome.after.total, outcome.after.founders_percent) == (18_000_600, 44.443)
  expect outcome.costs[0].cost
    == Cost { percentage_points: 8.8904, dollars: 533_422.22, price_if_waived: 0.4 }

  round.preferred[0].floor_price = none
  expect model_checked_prices(round) == (0.25, 0.25, false)
}

test "a class is floored only if its formula's price is strictly below the floor" {
  expect model_checked_prices(floored_round(:full_ratchet, 6_000_000)) == (0.5, 0.5, false)
  expect model_checked_prices(floored_round(:full_ratchet, 5_999_999.99)) == (0.4999, 0.5, true)
  expect model_checked_prices(floored_round(:full_ratchet, 8_000_000)) == (0.75, 0.75, false)
}

test "a waiver comes after the floor" {
  var round = floored_round(:full_ratchet, 4_000_000)
  round.waivers["A"] = 50
  expect model_checked_prices(round) == (0.3636, 0.6667, true)
  outcome = resolve(round)
  expect (outcome.conversions[0].extra_shares, outcome.after.total) == (999_850, 16_500_400)
}

test "a floor does nothing for a protection that isn't in force" {
  var round = floored_round(:full_ratchet, 4_000_000)
  round.waivers["A"] = 100
  expect model_checked_prices(round) == (0.4, 1, false)
  expect model_checked_prices(floored_round(:unprotected, 4_000_000)) == (0.4, 1, false)
}

test "a weighted average stops at its floor, which is rounded up first" {
  (floor, price, new_price, floored, extra_shares) = each(
    (Price(0.5), Price(0.3793), Price(0.7857), false, 545_500),
    (Price(0.9), Price(0.3913), Price(0.9), true, 222_222),
    (Price(0.90001), Price(0.3913), Price(0.9001), true, 221_975),
  )
  var round = floored_round(:broad_based, 4_000_000)
  round.preferred[0].floor_price = floor
  expect model_checked_prices(round) == (price, new_price, floored)
  outcome = resolve(round)
  expect outcome.conversions[0].extra_shares == extra_shares

  round.preferred[0].floor_price = none
  expect (resolve(round) == outcome) == not floored
}

test "a floor can make unworkable terms workable" {
  var round = floored_round(:full_ratchet, 2_000_000)
  expect model_checked_prices(round) == (0.1666, 0.5, true)
  expect resolve(round).after.total == 24_004_801
  round.preferred[0].floor_price = none
  expect resolve(round) fails Unworkable
}

test "a note's price can reach the floor while the share price is above it" {
  var round = bridged_round(:full_ratchet, 7_600_000)
  round.preferred[0].floor_price = 0.5
  expect model_checked_prices(round) == (0.55, 0.5, true)
  outcome = resolve(round)
  expect (outcome.convertibles[0].shares, outcome.convertibles[0].price) == (1_818_181, 0.44)
  expect outcome.after.total == 17_454_544
  expect resolve(Terms { ..round, pre_money: 1_000_000 }) fails Unworkable {
    share_cents: amounts.exact(100_000_000),
    pool_cents: amounts.exact(0),
    ..,
  }
}

test "a floor at or above the conversion price leaves it as it is, and the protection in force" {
  var round = floored_round(each(:full_ratchet, :narrow_based), 4_000_000)
  round.preferred[0].floor_price =
    each(Price(0.99991), Price(1), Price(3), Price.units(Int.max_value()))
  expect model_checked_prices(round) == (0.4, 1, true)
  expect resolve(round).costs.map(each => each.cost.dollars) == [0]

  // Nothing is held back in a round that doesn't set the protection off.
  expect model_checked_prices(Terms { ..round, pre_money: 20_000_000 }) == (2, 1, false)
}

test "shares are counted whole if a floor leaves no extra share" {
  var round = Terms { ..flat_round(), pre_money: 2_933_333.20 }
  round.preferred[0].floor_price = 0.3
  expect model_checked_prices(round) == (0.2, 0.3, true)
  expect resolve(round).costs[0].cost.price_if_waived == 0.2
}

test "a class that's at its floor doesn't turn an extension into a down round" {
  var round = extended_round()
  match each(0..6) {
    0 => {}
    1 => round.price_places = 4
    2 => round.preferred[0].floor_price = 0.595
    3 => round.preferred[0].floor_price = 5
    4 => round.preferred[0].protection = :broad_based
    else => round.waivers["A"] = 50
  }

  outcome = resolve(round)
  expect (outcome.price, outcome.purchases[0].shares) == (0.2, 10_000_000)
  expect outcome.conversions == [
    Conversion { class: "A", old_price: 0.6, new_price: 0.6, extra_shares: 0, floored: true },
    Conversion { class: "B", old_price: 0.2, new_price: 0.2, extra_shares: 0, floored: false },
  ]
  expect (outcome.after.total, outcome.after.founders_percent) == (25_333_333, 31.5789)

  cost = Cost { percentage_points: 0, dollars: 0, price_if_waived: 0.2 }
  expect outcome.costs == [ClassCost { class: "A", cost }, ClassCost { class: "B", cost }]
  expect outcome.combined_cost == cost
  check_against_model(round)
}

test "a class that's at its floor still needs its places" {
  expect resolve(Terms { ..extended_round(), price_places: 0 }) fails Mistake.needs_places("A", 1)
}

test "a cent less than that extension is a down round, for which only the other class costs" {
  round = Terms { ..extended_round(), pre_money: 3_066_666.59 }
  expect model_checked_prices(round) == (0.19, 0.6, true)
  outcome = resolve(round)
  expect (outcome.conversions[1].new_price, outcome.conversions[1].extra_shares) == (0.19, 210_526)
  expect outcome.costs.map(each => each.cost.dollars) == [0, 12_657.60]
}

test "a class that's a step above its floor does turn an extension into a down round" {
  var round = extended_round()
  round.preferred[0].floor_price = 0.59
  expect model_checked_prices(round) == (0.19, 0.59, true)
  outcome = resolve(round)
  expect (outcome.conversions[0].extra_shares, outcome.costs[0].cost.dollars) == (56_497, 48_584.10)
}

test "with few places, a class can cost something although it gets no share" {
  (places, price, new_price, extra_shares, cost) = each(
    (2, Price(0.19), Price(0.6), 0, Usd(45_222.01)),
    (4, Price(0.1996), Price(0.596), 22_371, Usd(3_178.54)),
  )
  var round = Terms { ..extended_round(), price_places: places }
  round.preferred[0].floor_price = 0.59
  round.waivers["A"] = 60
  expect model_checked_prices(round) == (price, new_price, true)
  outcome = resolve(round)
  expect (outcome.conversions[0].extra_shares, outcome.costs[0].cost.dollars)
    == (extra_shares, cost)
}

test "an extension sets off a weighted average again" {
  var round = anns_round(:broad_based, 5_250_000)
  round.preferred[0].conversion_price = 0.8
  expect model_checked_prices(round) == (0.4856, 0.7114, false)
  outcome = resolve(round)
  expect (outcome.conversions[0].extra_shares, outcome.after.total) == (311_357, 14_929_973)
  expect outcome.costs[0].cost.price_if_waived == 0.5
}

fn founders_keep(round: Terms) -> Percent { resolve(round).after.founders_percent }

test "a higher valuation can leave the founders with less" {
  expect founders_keep(capped_round(16_200_000)) == 46.1533
  expect founders_keep(capped_round(16_800_000)) == 43.8974
  expect model_checked_prices(capped_round(16_800_000)) == (1.0315, 0.4667, false)
}

test "a floor or a waiver can leave the founders with less" {
  var round = capped_round(16_500_000)
  round.preferred.push(class_b(100_000, 1))
  expect (model_checked_prices(round).0, founders_keep(round)) == (0.9999, 44.7716)
  expect founders_keep(Terms { ..round, waivers: Map.of_pairs([("B", 100)]) }) == 43.5732

  round.preferred[1].floor_price = 0.8
  expect (model_checked_prices(round).0, founders_keep(round)) == (1.0061, 43.5069)
}

test "a post-money cap that's typed as a cap flatters the founders" {
  // A post-money cap of $5,000,000 gives this SAFE the figures of the second row.
  (cap, shares, price, kept) = each(
    (Usd(5_000_000), 2_000_000, Price(0.5), Percent(53.3333)),
    (Usd(4_000_000), 2_500_000, Price(0.4), Percent(51.2)),
  )
  outcome = resolve(Terms {
    ..named_round("Ann", "New"),
    pre_money: 8_000_000,
    convertibles: [Convertible { holder: "Lender", amount: 1_000_000, cap }],
  })

  expect (outcome.convertibles[0].shares, outcome.convertibles[0].price) == (shares, price)
  expect outcome.after.founders_percent == kept
}
