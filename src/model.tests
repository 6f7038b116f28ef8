// Compares `resolve` with the textbook formulas on generated rounds. The model works in floats and
// in shares, as a spreadsheet would, and calls none of the library's arithmetic.
import ./amounts { Places, Portion, Price, Usd }
import ./cap_table { Owner }
import ./down_round { Outcome, resolve }
import ./pricing { TooFewPlaces, Unworkable }
import ./terms { Investment, Pool, PreferredClass, Protection, Terms }
import ./report

// There are few names, so that one holder often turns up in several classes and in the round.
type Party = fund | angel | newco
type Count = Int where 0 <= it <= 3_000_000
type Cents = Int where 1 <= it <= 500
type Thousands = Int where 1 <= it <= 20_000
type Target = Int where 0 <= it <= 40

data ClassSketch {
  protection: Protection,
  issue_cents: Cents,
  conversion_cents: Cents?,
  waived: Portion?,
  holders: List<(Party, Count)>,
}

// Each class is priced again for every other's cost, so test/large.sh tries long lists instead.
type Classes = List<ClassSketch> where it.size <= 6

data Sketch {
  classes: Classes,
  granted: Count,
  available: Count,
  target: Target,
  pre_money: Thousands,
  lead: Thousands,
  others: List<(Party, Thousands, Bool)>,
  places: Places,
}

fn Sketch.terms(self) -> Terms {
  var round = Terms {
    founders: ["Ann"],
    common: Map.of_pairs([("Ann", 4_000_000), ("angel", 333_333)]),
    pool: Pool { granted: @granted, available: @available, target_percent: Portion(@target) },
    pre_money: Usd(@pre_money * 1_000),
    investments: [Investment { investor: "Lead", amount: Usd(@lead * 1_000) }],
    price_places: @places,
  }

  for (party, thousands, exempt) in @others {
    round.investments.push(Investment {
      investor: party.name,
      amount: Usd(thousands * 1_000),
      exempt,
    })
  }

  for i, class in @classes {
    name = "Series {i}"
    var preferred = PreferredClass {
      name,
      issue_price: Price.units(class.issue_cents * 1_000_000),
      protection: class.protection,
      holders: Map(),
    }

    if class.conversion_cents is some(cents) {
      preferred.conversion_price = Price.units(cents * 1_000_000)
    }

    for (party, count) in class.holders { preferred.holders[party.name] = count }
    if class.waived is some(waived) { round.waivers[name] = waived }
    round.preferred.push(preferred)
  }

  round
}

// Floats have about 16 digits, and this allows for the loss of four.
const float_error = 1e-12

fn old_price(class: PreferredClass) -> Price { class.conversion_price else class.issue_price }

fn whole_shares(class: PreferredClass, shares: Int, price: Price) -> Int {
  shares * class.issue_price.units / price.units
}

fn base_shares(round: Terms, protection: Protection) -> Int {
  preferred = round.preferred.sum(
    class => class.holders.values().sum(shares => whole_shares(class, shares, old_price(class)))
  )
  outstanding = preferred + round.common.values().sum() + round.pool.granted
  match protection {
    :narrow_based => preferred
    :fully_diluted => outstanding + round.pool.available
    else => outstanding
  }
}

// The conversion price after `sold` non-exempt shares are sold at `price`.
fn model_conversion_price(round: Terms, class: PreferredClass, price: F64, sold: F64) -> F64 {
  before = F64(old_price(class))
  if price >= before or sold == 0.0 or class.protection == :unprotected { return before }

  base = F64(base_shares(round, class.protection))
  full = if class.protection == :full_ratchet {
    price
  } else {
    before * (base + sold * price / before) / (base + sold)
  }

  waived = F64(round.waivers.get(class.name) else 0) / 100.0
  1.0 / (waived / before + (1.0 - waived) / full)
}

// The pre-money valuation that `price` implies, as a multiple of the agreed one.
fn implied_valuation(round: Terms, price: F64) -> F64 {
  raised = F64(round.investments.sum(each => each.amount))
  non_exempt = F64(round.investments.filter(each => not each.exempt).sum(each => each.amount))
  var shares = F64(round.common.values().sum() + round.pool.granted)
  for class in round.preferred {
    conversion_price = model_conversion_price(round, class, price, non_exempt / price)
    shares += F64(class.holders.values().sum()) * F64(class.issue_price) / conversion_price
  }

  all_shares = (F64(round.pre_money) + raised) / price
  shares += max(F64(round.pool.available), all_shares * F64(round.pool.target_percent) / 100.0)
  shares * price / F64(round.pre_money)
}

fn model_ownership(round: Terms, outcome: Outcome) -> Map<Owner, Int> {
  var owned = Map<Owner, Int>()
  for name, shares in round.common { owned[:holder(name)] = shares }
  for i, class in round.preferred {
    for name, shares in class.holders {
      owned.get_or_insert(:holder(name), 0) += whole_shares(
        class,
        shares,
        outcome.conversions[i].new_price,
      )
    }
  }

  for each in round.investments {
    owned.get_or_insert(:holder(each.investor), 0) += each.amount.units * 1_000_000
      / outcome.price.units
  }

  owned[:granted_options] = round.pool.granted
  target = round.pool.target_percent.to_int(:down)
  to_target = Int((i128(owned.values().sum()) * target + 99 - target) / (100 - target))
  owned[:available_options] = max(round.pool.available, to_target)
  owned
}

fn check_against_model(round: Terms) {
  step = 10.0.powi(-round.price_places)
  outcome = resolve(round) catch e {
    match e {
      Unworkable(_) => expect implied_valuation(round, 1e-8) > 1.0 - float_error
      TooFewPlaces(_) => {
        expect implied_valuation(round, 1e-8) < 1.0 + float_error
        expect implied_valuation(round, step) > 1.0 - float_error
      }
      else => panic("these terms are sound, but: {e}")
    }

    return
  }

  price = F64(outcome.price)
  expect implied_valuation(round, price) < 1.0 + float_error
  expect implied_valuation(round, price + step) > 1.0 - float_error

  sold = F64(outcome.purchases.filter(each => not each.exempt).sum(each => each.shares))
  for i, class in round.preferred {
    unrounded = model_conversion_price(round, class, price, sold)
    expect (F64(outcome.conversions[i].new_price) - unrounded).abs() <= step / 2.0 + float_error
  }

  expect Map.of(outcome.after.stakes, stake => (stake.owner, Int(stake.shares)))
    == model_ownership(round, outcome)
}

test "a round agrees with the textbook formulas" (sketch: Sketch) {
  check_against_model(sketch.terms())
}

// Generated numbers lean toward 0 and their limits, so this tries rounds of an everyday size too.
test "every pair of protections, from an up round to an unworkable one" {
  first = ClassSketch {
    protection: each(Protection.all),
    issue_cents: 100,
    conversion_cents: 85,
    waived: none,
    holders: [(:fund, 2_500_001), (:angel, 499_999)],
  }

  second = ClassSketch {
    protection: each(Protection.all),
    issue_cents: 250,
    conversion_cents: none,
    waived: each(Portion(0), Portion(37.5)),
    holders: [(:fund, 400_000), (:newco, 1_600_003)],
  }

  sketch = Sketch {
    classes: [first, second],
    granted: 700_000,
    available: 300_000,
    target: 10,
    pre_money: 1,
    lead: 3_500,
    others: [(:angel, 500, true), (:fund, 250, false)],
    places: 4,
  }

  for millions in [40, 20, 12, 9, 6, 2] {
    check_against_model(Terms { ..sketch.terms(), pre_money: Usd(millions * 1_000_000) })
  }
}

test "a cost is what founders with only common shares would win back by a waiver" (sketch: Sketch) {
  round = sketch.terms()
  outcome = resolve(round) catch _ { return }  // The test above judges the refusals.
  for each in outcome.costs {
    var waived_round = Terms { ..round }
    waived_round.waivers[each.class] = 100
    waived = resolve(waived_round)
    gain = 4e6 / F64(waived.after.total) - 4e6 / F64(outcome.after.total)
    post_money = F64(round.pre_money) + F64(round.investments.sum(offer => offer.amount))
    expect each.cost.price_if_waived == waived.price
    expect (F64(each.cost.percentage_points) - gain * 100.0).abs() <= 0.00005 + 100.0 * float_error
    expect (F64(each.cost.dollars) - gain * post_money).abs() <= 0.005 + post_money * float_error
    expect 0 <= each.cost.dollars <= outcome.combined_cost.dollars
  }
}

test "the order of the classes and the investments changes nothing" (sketch: Sketch) {
  round = sketch.terms()
  outcome = resolve(round) catch _ { return }
  turned = resolve(Terms {
    ..round,
    preferred: round.preferred.reversed(),
    investments: round.investments.reversed(),
  })

  expect turned.conversions.reversed() == outcome.conversions
  expect (turned.price, turned.after.total, turned.combined_cost)
    == (outcome.price, outcome.after.total, outcome.combined_cost)
}

// These have any values that the types allow. Only the names are mended, so that most are priced.
test "extreme terms are answered or refused, and never panic" (
  drawn: Terms,
  founder_shares: amounts.Shares,
) {
  var round = Terms { ..drawn, founders: ["Founder"], waivers: Map() }
  round.common["Founder"] = founder_shares
  outcome = resolve(round) catch _ { return }
  _ = report.text(outcome)
}
