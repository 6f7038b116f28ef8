// Tries `resolve` on generated rounds.
import random { Rng }
import ./amounts { Discount, Places, Portion, Price, Shares, Usd }
import ../down_round { ClassCost, Cost, resolve }
import ./closing
import ./model { check_against_model }
import ./terms { Convertible, Interest, Investment, Name, Pool, PreferredClass, Protection, Terms }
import ./report

// There are few names, so that one holder often turns up in several classes and in the round.
type Party = fund | angel | newco
type Count = Int where 0 <= it <= 3_000_000
type Cents = Int where 1 <= it <= 500
type Thousands = Int where 1 <= it <= 20_000
type Target = Int where 0 <= it <= 40

data ClassSketch {
  protection: Protection,
  issue_cents: Cents,
  conversion_cents: Cents?,
  waived: Portion?,
  holders: List<(Party, Count)>,
}

// Each class is priced again for every other's cost, so test/large.sh tries long lists instead.
type Classes = List<ClassSketch> where it.size <= 6

data Sketch {
  classes: Classes,
  granted: Count,
  available: Count,
  target: Target,
  pre_money: Thousands,
  lead: Thousands,
  others: List<(Party, Thousands, Bool)>,
  places: Places,
}

fn Sketch.terms(self) -> Terms {
  var round = Terms {
    founders: ["Ann"],
    common: Map.of_pairs([("Ann", 4_000_000), ("angel", 333_333)]),
    pool: Pool { granted: @granted, available: @available, target_percent: Portion(@target) },
    pre_money: Usd(@pre_money * 1_000),
    investments: [Investment { investor: "Lead", amount: Usd(@lead * 1_000) }],
    price_places: @places,
  }

  for (party, thousands, exempt) in @others {
    round.investments.push(Investment {
      investor: party.name,
      amount: Usd(thousands * 1_000),
      exempt,
    })
  }

  for i, class in @classes {
    name = "Series {i}"
    var preferred = PreferredClass {
      name,
      issue_price: Price.units(class.issue_cents * 1_000_000),
      protection: class.protection,
      holders: Map(),
    }

    if class.conversion_cents is some(cents) {
      preferred.conversion_price = Price.units(cents * 1_000_000)
    }

    for (party, count) in class.holders { preferred.holders[party.name] = count }
    if class.waived is some(waived) { round.waivers[name] = waived }
    round.preferred.push(preferred)
  }

  in_its_places(round)
}

// Rounds each protected conversion price up to the round's places, or most would just be refused.
fn in_its_places(take round: Terms) -> Terms {
  step = amounts.price_step(round.price_places)
  preferred = round.preferred.map(class => {
    price = Price.units(class.current_price().units.round_up(step))
    if price == class.current_price() or not round.is_protected(class) { return class }
    PreferredClass { ..class, conversion_price: price }
  })

  Terms { ..round, preferred }
}

test "a round agrees with the textbook formulas" (sketch: Sketch) {
  check_against_model(sketch.terms())
}

// Generated numbers lean toward 0 and their limits, so this tries rounds of an everyday size too.
test "every pair of protections, from an up round to an unworkable one" {
  first = ClassSketch {
    protection: each(Protection.all),
    issue_cents: 100,
    conversion_cents: 85,
    waived: none,
    holders: [(:fund, 2_500_001), (:angel, 499_999)],
  }

  second = ClassSketch {
    protection: each(Protection.all),
    issue_cents: 250,
    conversion_cents: none,
    waived: each(Portion(0), Portion(37.5)),
    holders: [(:fund, 400_000), (:newco, 1_600_003)],
  }

  sketch = Sketch {
    classes: [first, second],
    granted: 700_000,
    available: 300_000,
    target: 10,
    pre_money: 1,
    lead: 3_500,
    others: [(:angel, 500, true), (:fund, 250, false)],
    places: 4,
  }

  for millions in [40, 20, 12, 9, 6, 2] {
    check_against_model(Terms { ..sketch.terms(), pre_money: Usd(millions * 1_000_000) })
  }
}

// How large a seeded round's figures get. A price is up to `ticks` times `tick`, in a Price's
// units, a sum of money is up to `lots` times `lot` cents, and a percentage is a multiple of
// `notch` millionths. A tiny company's figures divide evenly so often that it meets every kind of
// tie.
table Scale        | shares: Int   | tick: Int  | ticks: Int  | lot: Int      | lots: Int     | notch: Int {
  tiny             | 8             | 25_000_000 | 12          | 25            | 200           | 125_000
  four_places      | 3_000_000     | 10_000     | 50_000      | 100_000       | 20_000        | 100
  eight_places     | 3_000_000     | 1          | 500_000_000 | 1             | 2_000_000_000 | 1
  billions         | 3_000_000_000 | 10_000     | 500_000     | 1_000_000_000 | 20_000        | 100
  nearly_worthless | 3_000_000     | 1          | 50          | 1             | 100           | 1
}

// Any of these may be a founder, hold any class and invest, all at once.
const people: List<Name> = ["Ann", "Bob", "Cy", "Fund", "Newco"]

// Draws evenly, where a test's parameters lean toward 0 and their limits.
type Dealer { rng: Rng, scale: Scale }

fn Dealer.person(edit self) -> Name { people[@rng.below(people.size)] }
fn Dealer.shares(edit self) -> Shares { @rng.below(@scale.shares + 1) }
fn Dealer.price(edit self) -> Price { Price.units((1 + @rng.below(@scale.ticks)) * @scale.tick) }
fn Dealer.money(edit self, lots: Int) -> Usd { Usd.units((1 + @rng.below(lots)) * @scale.lot) }
fn Dealer.one_in(edit self, n: Int) -> Bool { @rng.below(n) == 0 }

fn Dealer.percent(edit self, most: Portion) -> Portion {
  Portion.units(@rng.below(most.units / @scale.notch + 1) * @scale.notch)
}

fn Dealer.holders(edit self) -> Map<Name, Shares> {
  Map.of_pairs(List.filled_by(@rng.below(4), _ => (@person(), @shares())))
}

fn Dealer.class(edit self, name: Name) -> PreferredClass {
  PreferredClass {
    name,
    issue_price: @price(),
    conversion_price: if @one_in(2) { @price() } else { none },
    protection: Protection.all[@rng.below(Protection.all.size)],
    holders: @holders(),
  }
}

fn Dealer.investment(edit self) -> Investment {
  Investment { investor: @person(), amount: @money(@scale.lots / 4), exempt: @one_in(4) }
}

fn Dealer.round(edit self) -> Terms { in_its_places(@round_of_any_places()) }

fn Dealer.round_of_any_places(edit self) -> Terms {
  var round = Terms {
    founders: [],
    common: @holders(),
    preferred: List.filled_by(@rng.below(4), i => @class("Series {i}")),
    pool: Pool { granted: @shares(), available: @shares(), target_percent: @percent(40) },
    pre_money: @money(@scale.lots),
    investments: List.filled_by(1 + @rng.below(3), _ => @investment()),
    price_places: @rng.below(9),
  }

  for class in round.preferred {
    if @one_in(2) {
      round.waivers[class.name] = if @one_in(4) { 100 } else { @percent(100) }
    }
  }

  // Someone who holds several classes may be named twice.
  for holders in [round.common] + round.preferred.map(class => class.holders) {
    for name, shares in holders {
      if shares > 0 and (round.founders.is_empty() or @one_in(4)) { round.founders.push(name) }
    }
  }

  if round.founders.is_empty() { @round_of_any_places() } else { round }
}

fn Dealer.convertible(edit self) -> Convertible {
  Convertible {
    holder: @person(),
    amount: @money(@scale.lots / 10),
    interest: if @one_in(2) {
      Interest { percent: @percent(25), days: @rng.below(1_000) }
    } else {
      none
    },
    discount_percent: if @one_in(4) { 0 } else { Discount.units(@percent(50).units) },
    cap: if @one_in(2) { @money(@scale.lots) } else { none },
    exempt: @one_in(4),
  }
}

fn Dealer.bridged_round(edit self) -> Terms {
  Terms { ..@round(), convertibles: List.filled_by(1 + @rng.below(3), _ => @convertible()) }
}

test "rounds with several founders and odd figures agree with the model" (seed: u64) {
  var dealer = Dealer { rng: random.new(seed), scale: :tiny }
  for scale in Scale.all {
    dealer.scale = scale
    check_against_model(dealer.round())
    check_against_model(dealer.round_of_any_places())
  }
}

test "a pool of over 80% agrees with the model" {
  var dealer = Dealer { rng: random.new(3), scale: each(Scale.all) }
  for _ in 0..100 {
    var round = dealer.round()
    round.pool.target_percent = 100 - dealer.percent(20)
    check_against_model(round)
  }
}

test "tiny companies, which are full of ties, agree with the model" {
  var dealer = Dealer { rng: random.new(1), scale: :tiny }
  for _ in 0..500 {
    round = Terms { ..dealer.round_of_any_places(), price_places: dealer.rng.below(4) }
    check_against_model(round)
    check_against_model(in_its_places(round))
  }
}

test "a round that's valued at its highest protected price adjusts nobody" {
  var dealer = Dealer { rng: random.new(4), scale: each(Scale.all) }
  for _ in 0..100 {
    var round = dealer.round()
    protected = round.preferred.filter(class => round.is_protected(class))
    price = protected.map(class => class.current_price()).max() else continue
    cents = closing.cap_table_before(round).total.mul_div(price.units, amounts.cent, :ceiling)
    round.pre_money = Usd.units(cents else panic("no scale is that large"))
    round.pool.target_percent = 0
    round.investments = [Investment { investor: dealer.person(), amount: round.pre_money }]

    outcome = resolve(round)
    expect outcome.price >= price
    expect outcome.conversions.all(each => each.new_price == each.old_price)
    check_against_model(round)
    if round.pre_money > 0.01 {
      check_against_model(Terms { ..round, pre_money: round.pre_money - 0.01 })
    }
  }
}

test "waiving more of a protection never lowers the share price" (seed: u64, scale: Scale) {
  var dealer = Dealer { rng: random.new(seed), scale }
  round = match each(0..3) {
    0 => dealer.round()
    1 => dealer.bridged_round()
    else => dealer.floored_round()
  }

  price = (resolve(round) catch _ { return }).price  // The tests above judge the refusals.
  for class in round.preferred {
    var waived_round = Terms { ..round }
    waived_round.waivers[class.name] = max(round.waived(class), dealer.percent(100))
    expect closing.close(waived_round).price >= price
  }
}

test "a cost is what founders with only common shares would win back by a waiver" (sketch: Sketch) {
  round = sketch.terms()
  outcome = resolve(round) catch _ { return }  // The tests above judge the refusals.
  for each in outcome.costs {
    var waived_round = Terms { ..round }
    waived_round.waivers[each.class] = 100
    expect each.cost.price_if_waived == resolve(waived_round).price
    expect 0 <= each.cost.dollars <= outcome.combined_cost.dollars
  }
}

// A token offer only just buys a share, so a waiver often takes the price out of its reach.
test "no price pays for a protection unless a non-exempt share is sold at it" {
  var dealer = Dealer { rng: random.new(2), scale: :four_places }, priced_out = 0
  for _ in 0..1_000 {
    var round = dealer.round()
    price = (closing.close(round) catch _ { continue }).price
    token = Usd.units(price.units.ceil_div(amounts.cent))
    for edit offer in round.investments { offer.exempt = true }
    round.investments.push(Investment { investor: dealer.person(), amount: token })
    outcome = resolve(round) catch _ { continue }

    var unprotected = Terms { ..round }
    for edit class in unprotected.preferred { class.protection = :unprotected }
    for each in outcome.costs {
      if each.cost.price_if_waived.units <= token.units * amounts.cent { continue }
      priced_out += 1
      expect each.cost.price_if_waived == closing.close(unprotected).price
      check_against_model(round)
    }
  }

  expect priced_out >= 10
}

test "the order of the classes and the investments changes nothing" (sketch: Sketch) {
  round = sketch.terms()
  outcome = resolve(round) catch _ { return }
  turned = resolve(Terms {
    ..round,
    preferred: round.preferred.reversed(),
    investments: round.investments.reversed(),
  })

  expect turned.conversions.reversed() == outcome.conversions
  expect (turned.price, turned.after.total, turned.combined_cost)
    == (outcome.price, outcome.after.total, outcome.combined_cost)
}

test "rounds with convertibles agree with the model" (seed: u64) {
  var dealer = Dealer { rng: random.new(seed), scale: :tiny }
  for scale in Scale.all {
    dealer.scale = scale
    check_against_model(dealer.bridged_round())
  }
}

test "tiny companies with convertibles agree with the model, and many get an outcome" {
  var dealer = Dealer { rng: random.new(5), scale: :tiny }, adjusted = 0
  for _ in 0..500 {
    round = in_its_places(Terms { ..dealer.bridged_round(), price_places: dealer.rng.below(4) })
    check_against_model(round)
    outcome = resolve(round) catch _ { continue }
    if outcome.conversions.any(each => each.new_price < each.old_price) { adjusted += 1 }
  }

  expect adjusted >= 50
}

test "a valuation at the edge of setting off a protection agrees with the model" {
  var dealer = Dealer { rng: random.new(6), scale: each(Scale.tiny, Scale.four_places) }, edges = 0
  for _ in 0..100 {
    round = dealer.bridged_round()
    var low = 1, high = dealer.scale.lots * dealer.scale.lot * 10
    if adjusts_nobody(round, low) or not adjusts_nobody(round, high) { continue }
    while high - low > 1 {
      middle = (low + high) / 2
      if adjusts_nobody(round, middle) { high = middle } else { low = middle }
    }

    edges += 1
    for cents in [low, high] {
      check_against_model(Terms { ..round, pre_money: Usd.units(cents) })
    }
  }

  expect edges >= 50
}

fn adjusts_nobody(round: Terms, cents: Int) -> Bool {
  closed = closing.close(Terms { ..round, pre_money: Usd.units(cents) }) catch _ { return false }
  closed.conversion_prices == round.preferred.map(class => class.current_price())
}

test "the order of the convertibles changes nothing" (seed: u64, scale: Scale) {
  var dealer = Dealer { rng: random.new(seed), scale }
  round = dealer.bridged_round()
  outcome = resolve(round) catch _ { return }
  turned = resolve(Terms { ..round, convertibles: round.convertibles.reversed() })
  expect turned.convertibles.reversed() == outcome.convertibles
  expect (turned.price, turned.conversions, turned.after.total, turned.costs)
    == (outcome.price, outcome.conversions, outcome.after.total, outcome.costs)
}

// Most classes get a floor, which may have too many places or be above the conversion price.
fn Dealer.floored_round(edit self) -> Terms {
  var round = if @one_in(2) { @bridged_round() } else { @round() }
  for edit class in round.preferred {
    if not @one_in(4) { class.floor_price = @price() }
  }

  round
}

test "rounds with floors agree with the model" (seed: u64) {
  var dealer = Dealer { rng: random.new(seed), scale: :tiny }
  for scale in Scale.all {
    dealer.scale = scale
    check_against_model(dealer.floored_round())
  }
}

test "tiny companies with floors agree with the model, and many are stopped part of the way" {
  var dealer = Dealer { rng: random.new(7), scale: :tiny }, stopped = 0
  for _ in 0..1_000 {
    round = in_its_places(Terms { ..dealer.floored_round(), price_places: dealer.rng.below(4) })
    check_against_model(round)
    outcome = resolve(round) catch _ { continue }
    if outcome.conversions.any(each => each.floored and each.new_price < each.old_price) {
      stopped += 1
    }
  }

  expect stopped >= 50
}

test "a floor never lowers the share price, or leaves terms without one" (seed: u64, scale: Scale) {
  var dealer = Dealer { rng: random.new(seed), scale }
  round = dealer.floored_round()
  for i in 0..round.preferred.size {
    var unfloored = Terms { ..round }
    unfloored.preferred[i].floor_price = none
    price = (resolve(unfloored) catch _ { continue }).price  // The tests above judge the refusals.
    expect closing.close(round).price >= price
  }
}

// The floor is at the conversion price, or is rounded up to it, or is above it.
fn Dealer.floor_at(edit self, price: Price, places: Places) -> Price {
  match @rng.below(3) {
    0 => price
    1 => Price.units(price.units - @rng.below(amounts.price_step(places)))
    else => price + @price()
  }
}

test "a class that's at its floor costs nothing, and changes no price and nobody's shares" {
  var dealer = Dealer { rng: random.new(8), scale: each(Scale.all) }, floored = 0
  for _ in 0..200 {
    var round = dealer.floored_round()
    at = round.preferred.find_where(class => round.is_protected(class)) else continue
    name = copy round.preferred[at].name
    round.preferred[at].floor_price =
      dealer.floor_at(round.preferred[at].current_price(), round.price_places)
    check_against_model(round)

    var waived_round = Terms { ..round }
    waived_round.waivers[name] = 100
    waived = resolve(waived_round) catch refusal {
      _ = resolve(round) catch same {
        expect "{same}" == "{refusal}"
        continue
      }

      panic("only the round with the waiver was refused")
    }

    // Only its own mark and its own cost set the two outcomes apart.
    var outcome = resolve(round)
    if replace(edit outcome.conversions[at].floored, false) { floored += 1 }
    expect outcome.costs.remove(0) == ClassCost {
      class: name,
      cost: Cost { percentage_points: 0, dollars: 0, price_if_waived: outcome.price },
    }

    expect outcome == waived
  }

  expect floored >= 10
}

// These have any values that the types allow. So that most are priced, the names are mended, and
// each is tried with eight places too, and without its convertibles.
test "extreme terms are answered or refused as the model says, and never panic" (
  drawn: Terms,
  founder_shares: Shares,
) {
  var round = Terms { ..drawn, founders: ["Founder"], waivers: Map() }
  round.common["Founder"] = founder_shares
  if each(false, true) { round.convertibles = [] }
  for places in [drawn.price_places, 8] {
    round.price_places = places
    outcome = resolve(round) catch e {
      if e is not terms.Mistake(_) { check_against_model(round) }
      continue
    }

    check_against_model(round)
    _ = report.text(outcome)
  }
}
