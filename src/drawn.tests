// Tries `resolve` on generated rounds.
import ./amounts { Places, Portion, Price, Shares, Usd }
import ../down_round { ClassCost, Conversion, Cost, resolve }
import ./closing
import ./dealer { Dealer, Kind, Scale, in_its_places }
import ./model { check_against_model }
import ./terms { Investment, Pool, PreferredClass, Protection, Terms }
import ./report

// There are few names, so that one holder often turns up in several classes and in the round.
type Party = fund | angel | newco
type Count = Int where 0 <= it <= 3_000_000
type Cents = Int where 1 <= it <= 500
type Thousands = Int where 1 <= it <= 20_000
type Target = Int where 0 <= it <= 40

data ClassSketch {
  protection: Protection,
  issue_cents: Cents,
  conversion_cents: Cents?,
  waived: Portion?,
  holders: List<(Party, Count)>,
}

// Each class is priced again for every other's cost, so test/large.sh tries long lists instead.
type Classes = List<ClassSketch> where it.size <= 6

data Sketch {
  classes: Classes,
  granted: Count,
  available: Count,
  target: Target,
  pre_money: Thousands,
  lead: Thousands,
  others: List<(Party, Thousands, Bool)>,
  places: Places,
}

fn Sketch.terms(self) -> Terms {
  var round = Terms {
    founders: ["Ann"],
    common: Map.of_pairs([("Ann", 4_000_000), ("angel", 333_333)]),
    pool: Pool { granted: @granted, available: @available, target_percent: Portion(@target) },
    pre_money: Usd(@pre_money * 1_000),
    investments: [Investment { investor: "Lead", amount: Usd(@lead * 1_000) }],
    price_places: @places,
  }

  for (party, thousands, exempt) in @others {
    round.investments.push(Investment {
      investor: party.name,
      amount: Usd(thousands * 1_000),
      exempt,
    })
  }

  for i, class in @classes {
    name = "Series {i}"
    var preferred = PreferredClass {
      name,
      issue_price: Price.units(class.issue_cents * 1_000_000),
      protection: class.protection,
      holders: Map(),
    }

    if class.conversion_cents is some(cents) {
      preferred.conversion_price = Price.units(cents * 1_000_000)
    }

    for (party, count) in class.holders { preferred.holders[party.name] = count }
    if class.waived is some(waived) { round.waivers[name] = waived }
    round.preferred.push(preferred)
  }

  in_its_places(round)
}

test "a round agrees with the textbook formulas" (sketch: Sketch) {
  check_against_model(sketch.terms())
}

// Generated numbers lean toward 0 and their limits, so this tries rounds of an everyday size too.
test "every pair of protections, from an up round to an unworkable one" {
  first = ClassSketch {
    protection: each(Protection.all),
    issue_cents: 100,
    conversion_cents: 85,
    waived: none,
    holders: [(:fund, 2_500_001), (:angel, 499_999)],
  }

  second = ClassSketch {
    protection: each(Protection.all),
    issue_cents: 250,
    conversion_cents: none,
    waived: each(Portion(0), Portion(37.5)),
    holders: [(:fund, 400_000), (:newco, 1_600_003)],
  }

  sketch = Sketch {
    classes: [first, second],
    granted: 700_000,
    available: 300_000,
    target: 10,
    pre_money: 1,
    lead: 3_500,
    others: [(:angel, 500, true), (:fund, 250, false)],
    places: 4,
  }

  for millions in [40, 20, 12, 9, 6, 2] {
    check_against_model(Terms { ..sketch.terms(), pre_money: Usd(millions * 1_000_000) })
  }
}

test "rounds of every kind and scale agree with the model" (seed: u64) {
  kind = each(Kind.all)
  var dealer = Dealer(seed, :tiny)
  for scale in Scale.all {
    dealer.scale = scale
    check_against_model(dealer.round(kind))
  }
}

test "a pool of over 80% agrees with the model" {
  var dealer = Dealer(3, each(Scale.all))
  for _ in 0..100 {
    var round = dealer.round()
    round.pool.target_percent = 100 - dealer.percent(20)
    check_against_model(round)
  }
}

// Checks `count` tiny companies with few places against the model, both as they're drawn and in
// their places. Returns how many have a conversion that `is_wanted`.
fn check_tiny_companies(
  kind: Kind,
  seed: u64,
  count: Int,
  is_wanted: fn(Conversion) -> Bool,
) -> Int {
  var dealer = Dealer(seed, :tiny), reached = 0
  for _ in 0..count {
    drawn = Terms { ..dealer.round(kind), price_places: dealer.places(3) }
    round = in_its_places(drawn)
    check_against_model(drawn)
    if round != drawn { check_against_model(round) }
    outcome = resolve(round) catch _ { continue }
    if outcome.conversions.any(is_wanted) { reached += 1 }
  }

  reached
}

fn has_fallen(conversion: Conversion) -> Bool { conversion.new_price < conversion.old_price }

test "tiny companies, which are full of ties, agree with the model, and many are adjusted" {
  (kind, seed) = each((Kind.any_places, u64(1)), (Kind.with_convertibles, u64(5)))
  expect check_tiny_companies(kind, seed, 500, has_fallen) >= 50
}

test "tiny companies with floors agree with the model, and many are stopped part of the way" {
  expect check_tiny_companies(:with_floors, 7, 1_000, each => each.floored and has_fallen(each))
    >= 50
}

test "a round that's valued at its highest protected price adjusts nobody" {
  var dealer = Dealer(4, each(Scale.all))
  for _ in 0..100 {
    var round = dealer.round()
    protected = round.preferred.filter(class => round.is_protected(class))
    price = protected.map(class => class.current_price()).max() else continue
    cents = closing.cap_table_before(round).total.mul_div(price.units, amounts.cent, :ceiling)
    round.pre_money = Usd.units(cents else panic("no scale is that large"))
    round.pool.target_percent = 0
    round.investments = [Investment { investor: dealer.person(), amount: round.pre_money }]

    outcome = resolve(round)
    expect outcome.price >= price
    expect outcome.conversions.all(each => each.new_price == each.old_price)
    check_against_model(round)
    if round.pre_money > 0.01 {
      check_against_model(Terms { ..round, pre_money: round.pre_money - 0.01 })
    }
  }
}

test "waiving more of a protection never lowers the share price" (seed: u64, scale: Scale) {
  var dealer = Dealer(seed, scale)
  round = dealer.round(each(:plain, :with_convertibles, :with_floors))
  price = (resolve(round) catch _ { return }).price  // The tests above judge the refusals.
  for class in round.preferred {
    var waived_round = Terms { ..round }
    waived_round.waivers[class.name] = max(round.waived(class), dealer.percent(100))
    expect closing.close(waived_round).price >= price
  }
}

test "a cost is what founders with only common shares would win back by a waiver" (sketch: Sketch) {
  round = sketch.terms()
  outcome = resolve(round) catch _ { return }  // The tests above judge the refusals.
  for each in outcome.costs {
    var waived_round = Terms { ..round }
    waived_round.waivers[each.class] = 100
    expect each.cost.price_if_waived == resolve(waived_round).price
    expect 0 <= each.cost.dollars <= outcome.combined_cost.dollars
  }
}

// A token offer only just buys a share, so a waiver often takes the price out of its reach.
test "no price pays for a protection unless a non-exempt share is sold at it" {
  var dealer = Dealer(2, :four_places), priced_out = 0
  for _ in 0..1_000 {
    var round = dealer.round()
    price = (closing.close(round) catch _ { continue }).price
    token = Usd.units(price.units.ceil_div(amounts.cent))
    for edit offer in round.investments { offer.exempt = true }
    round.investments.push(Investment { investor: dealer.person(), amount: token })
    outcome = resolve(round) catch _ { continue }

    var unprotected = Terms { ..round }
    for edit class in unprotected.preferred { class.protection = :unprotected }
    for each in outcome.costs {
      if each.cost.price_if_waived.units <= token.units * amounts.cent { continue }
      priced_out += 1
      expect each.cost.price_if_waived == closing.close(unprotected).price
      check_against_model(round)
    }
  }

  expect priced_out >= 10
}

test "the order of the classes and the investments changes nothing" (sketch: Sketch) {
  round = sketch.terms()
  outcome = resolve(round) catch _ { return }
  turned = resolve(Terms {
    ..round,
    preferred: round.preferred.reversed(),
    investments: round.investments.reversed(),
  })

  expect turned.conversions.reversed() == outcome.conversions
  expect (turned.price, turned.after.total, turned.combined_cost)
    == (outcome.price, outcome.after.total, outcome.combined_cost)
}

test "a valuation at the edge of setting off a protection agrees with the model" {
  var dealer = Dealer(6, each(Scale.tiny, Scale.four_places)), edges = 0
  for _ in 0..100 {
    round = dealer.round(:with_convertibles)
    var low = 1, high = dealer.scale.lots * dealer.scale.lot * 10
    if adjusts_nobody(round, low) or not adjusts_nobody(round, high) { continue }
    while high - low > 1 {
      middle = (low + high) / 2
      if adjusts_nobody(round, middle) { high = middle } else { low = middle }
    }

    edges += 1
    for cents in [low, high] {
      check_against_model(Terms { ..round, pre_money: Usd.units(cents) })
    }
  }

  expect edges >= 50
}

fn adjusts_nobody(round: Terms, cents: Int) -> Bool {
  closed = closing.close(Terms { ..round, pre_money: Usd.units(cents) }) catch _ { return false }
  closed.revisions.map(each => each.price) == round.preferred.map(class => class.current_price())
}

test "the order of the convertibles changes nothing" (seed: u64, scale: Scale) {
  var dealer = Dealer(seed, scale)
  round = dealer.round(:with_convertibles)
  outcome = resolve(round) catch _ { return }
  turned = resolve(Terms { ..round, convertibles: round.convertibles.reversed() })
  expect turned.convertibles.reversed() == outcome.convertibles
  expect (turned.price, turned.conversions, turned.after.total, turned.costs)
    == (outcome.price, outcome.conversions, outcome.after.total, outcome.costs)
}

test "a floor never lowers the share price, or leaves terms without one" (seed: u64, scale: Scale) {
  var dealer = Dealer(seed, scale)
  round = dealer.round(:with_floors)
  for i in 0..round.preferred.size {
    var unfloored = Terms { ..round }
    unfloored.preferred[i].floor_price = none
    price = (resolve(unfloored) catch _ { continue }).price  // The tests above judge the refusals.
    expect closing.close(round).price >= price
  }
}

test "a class that's at its floor costs nothing, and changes no price and nobody's shares" {
  var dealer = Dealer(8, each(Scale.all)), floored = 0
  for _ in 0..200 {
    var round = dealer.round(:with_floors)
    at = round.preferred.find_where(class => round.is_protected(class)) else continue
    name = copy round.preferred[at].name
    round.preferred[at].floor_price =
      dealer.floor_at(round.preferred[at].current_price(), round.price_places)
    check_against_model(round)

    var waived_round = Terms { ..round }
    waived_round.waivers[name] = 100
    waived = resolve(waived_round) catch refusal {
      _ = resolve(round) catch same {
        expect "{same}" == "{refusal}"
        continue
      }

      panic("only the round with the waiver was refused")
    }

    // Only its own mark and its own cost set the two outcomes apart.
    var outcome = resolve(round)
    if replace(edit outcome.conversions[at].floored, false) { floored += 1 }
    expect outcome.costs.remove(0) == ClassCost {
      class: name,
      cost: Cost { percentage_points: 0, dollars: 0, price_if_waived: outcome.price },
    }

    expect outcome == waived
  }

  expect floored >= 10
}

// These have any values that the types allow. So that most are priced, the names are mended, and
// each is tried with eight places too, and without its convertibles.
test "extreme terms are answered or refused as the model says, and never panic" (
  drawn: Terms,
  founder_shares: Shares,
) {
  var round = Terms { ..drawn, founders: ["Founder"], waivers: Map() }
  round.common["Founder"] = founder_shares
  if each(false, true) { round.convertibles = [] }
  for places in [drawn.price_places, 8] {
    round.price_places = places
    outcome = resolve(round) catch e {
      if e is not terms.Mistake(_) { check_against_model(round) }
      continue
    }

    check_against_model(round)
    _ = report.text(outcome)
  }
}
