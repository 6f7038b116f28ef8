// Tries `resolve` on generated rounds.
import ./amounts { Places, Portion, Price, Usd }
import ./down_round { resolve }
import ./model { check_against_model }
import ./terms { Investment, Pool, PreferredClass, Protection, Terms }
import ./report

// There are few names, so that one holder often turns up in several classes and in the round.
type Party = fund | angel | newco
type Count = Int where 0 <= it <= 3_000_000
type Cents = Int where 1 <= it <= 500
type Thousands = Int where 1 <= it <= 20_000
type Target = Int where 0 <= it <= 40

data ClassSketch {
  protection: Protection,
  issue_cents: Cents,
  conversion_cents: Cents?,
  waived: Portion?,
  holders: List<(Party, Count)>,
}

// Each class is priced again for every other's cost, so test/large.sh tries long lists instead.
type Classes = List<ClassSketch> where it.size <= 6

data Sketch {
  classes: Classes,
  granted: Count,
  available: Count,
  target: Target,
  pre_money: Thousands,
  lead: Thousands,
  others: List<(Party, Thousands, Bool)>,
  places: Places,
}

fn Sketch.terms(self) -> Terms {
  var round = Terms {
    founders: ["Ann"],
    common: Map.of_pairs([("Ann", 4_000_000), ("angel", 333_333)]),
    pool: Pool { granted: @granted, available: @available, target_percent: Portion(@target) },
    pre_money: Usd(@pre_money * 1_000),
    investments: [Investment { investor: "Lead", amount: Usd(@lead * 1_000) }],
    price_places: @places,
  }

  for (party, thousands, exempt) in @others {
    round.investments.push(Investment {
      investor: party.name,
      amount: Usd(thousands * 1_000),
      exempt,
    })
  }

  for i, class in @classes {
    name = "Series {i}"
    var preferred = PreferredClass {
      name,
      issue_price: Price.units(class.issue_cents * 1_000_000),
      protection: class.protection,
      holders: Map(),
    }

    if class.conversion_cents is some(cents) {
      preferred.conversion_price = Price.units(cents * 1_000_000)
    }

    for (party, count) in class.holders { preferred.holders[party.name] = count }
    if class.waived is some(waived) { round.waivers[name] = waived }
    round.preferred.push(preferred)
  }

  round
}

test "a round agrees with the textbook formulas" (sketch: Sketch) {
  check_against_model(sketch.terms())
}

// Generated numbers lean toward 0 and their limits, so this tries rounds of an everyday size too.
test "every pair of protections, from an up round to an unworkable one" {
  first = ClassSketch {
    protection: each(Protection.all),
    issue_cents: 100,
    conversion_cents: 85,
    waived: none,
    holders: [(:fund, 2_500_001), (:angel, 499_999)],
  }

  second = ClassSketch {
    protection: each(Protection.all),
    issue_cents: 250,
    conversion_cents: none,
    waived: each(Portion(0), Portion(37.5)),
    holders: [(:fund, 400_000), (:newco, 1_600_003)],
  }

  sketch = Sketch {
    classes: [first, second],
    granted: 700_000,
    available: 300_000,
    target: 10,
    pre_money: 1,
    lead: 3_500,
    others: [(:angel, 500, true), (:fund, 250, false)],
    places: 4,
  }

  for millions in [40, 20, 12, 9, 6, 2] {
    check_against_model(Terms { ..sketch.terms(), pre_money: Usd(millions * 1_000_000) })
  }
}

test "a cost is what founders with only common shares would win back by a waiver" (sketch: Sketch) {
  round = sketch.terms()
  outcome = resolve(round) catch _ { return }  // The tests above judge the refusals.
  for each in outcome.costs {
    var waived_round = Terms { ..round }
    waived_round.waivers[each.class] = 100
    expect each.cost.price_if_waived == resolve(waived_round).price
    expect 0 <= each.cost.dollars <= outcome.combined_cost.dollars
  }
}

test "the order of the classes and the investments changes nothing" (sketch: Sketch) {
  round = sketch.terms()
  outcome = resolve(round) catch _ { return }
  turned = resolve(Terms {
    ..round,
    preferred: round.preferred.reversed(),
    investments: round.investments.reversed(),
  })

  expect turned.conversions.reversed() == outcome.conversions
  expect (turned.price, turned.after.total, turned.combined_cost)
    == (outcome.price, outcome.after.total, outcome.combined_cost)
}

// These have any values that the types allow. Only the names are mended, so that most are priced.
test "extreme terms are answered or refused, and never panic" (
  drawn: Terms,
  founder_shares: amounts.Shares,
) {
  var round = Terms { ..drawn, founders: ["Founder"], waivers: Map() }
  round.common["Founder"] = founder_shares
  outcome = resolve(round) catch _ { return }
  _ = report.text(outcome)
}
