import ./samples { simple_round }
import ./terms { Convertible, Investment, PreferredClass }

fn cost_in(round: Terms, classes: [Name]) -> Cost { cost_of(classes, round, closing.close(round)) }

test "a full ratchet costs the gap between two thirds of the company and a half" {
  expect cost_in(simple_round(:full_ratchet), ["Series A"])
    == Cost { percentage_points: 16.6667, dollars: 999_999.81, price_if_waived: 0.5 }
}

test "a protection that's missing, waived or not triggered costs nothing" {
  var round = simple_round(:full_ratchet)
  match each(0..3) {
    0 => round.preferred[0].protection = :unprotected
    1 => round.waivers["Series A"] = 100
    else => round.pre_money = 10_000_000
  }

  expect cost_in(round, ["Series A"]) is Cost { percentage_points: 0, dollars: 0, .. }
}

test "founders who hold the protected class gain from it" {
  round = Terms { ..simple_round(:full_ratchet), founders: ["Fund"] }
  expect cost_in(round, ["Series A"]).percentage_points == -16.6667
}

test "two protections cost less together than the sum of each one's cost" {
  var round = Terms { ..simple_round(:full_ratchet), pre_money: 6_000_000 }
  round.preferred.push(PreferredClass { ..round.preferred[0], name: "Series B" })

  // The founders' 8,000,000 shares are worth $0.25 each, $0.40 with one waiver, and $0.50 with two.
  expect cost_in(round, [each("Series A", "Series B")])
    == Cost { percentage_points: 17.1429, dollars: 1_200_000, price_if_waived: 0.4 }
  expect cost_in(round, ["Series A", "Series B"])
    == Cost { percentage_points: 28.5714, dollars: 2_000_000, price_if_waived: 0.5 }
}

test "a waiver that prices out the only non-exempt offer leaves every protection untriggered" {
  var round = Terms { ..simple_round(:full_ratchet), pre_money: 6_000_000 }
  round.preferred.push(PreferredClass { ..round.preferred[0], name: "Series B" })
  round.investments[0].exempt = true
  round.investments.push(Investment { investor: "Cy", amount: 0.39 })

  // Cy buys a share at $0.25, but none at $0.40. So the valuation has only 12,000,000 to pay for.
  expect cost_in(round, ["Series A"])
    == Cost { percentage_points: 28.5714, dollars: 2_000_000.18, price_if_waived: 0.5 }

  round.investments[1].amount = 0.4
  expect cost_in(round, ["Series A"]).price_if_waived == 0.4
}

test "a note that still buys a share after a waiver keeps the other protections triggered" {
  var round = Terms { ..simple_round(:full_ratchet), pre_money: 6_000_001, price_places: 4 }
  round.preferred.push(PreferredClass { ..round.preferred[0], name: "Series B" })
  round.investments[0].exempt = true
  round.convertibles = [Convertible { holder: "Cy", amount: 0.4 }]
  expect cost_in(round, ["Series A"]).price_if_waived == 0.4

  round.convertibles[0].amount = 0.39
  expect cost_in(round, ["Series A"]).price_if_waived == 0.5
}
