// Draws rounds from a seed, for drawn.tests.
import random { Rng }
import ./amounts { Discount, Places, Portion, Price, Shares, Usd }
import ./terms { Convertible, Interest, Investment, Name, Pool, PreferredClass, Protection, Terms }

// How large a seeded round's figures get. A price is up to `ticks` times `tick`, in a Price's
// units, a sum of money is up to `lots` times `lot` cents, and a percentage is a multiple of
// `notch` millionths. A tiny company's figures divide evenly so often that it meets every kind of
// tie.
pub table Scale    | shares: Int   | tick: Int  | ticks: Int  | lot: Int      | lots: Int     | notch: Int {
  tiny             | 8             | 25_000_000 | 12          | 25            | 200           | 125_000
  four_places      | 3_000_000     | 10_000     | 50_000      | 100_000       | 20_000        | 100
  eight_places     | 3_000_000     | 1          | 500_000_000 | 1             | 2_000_000_000 | 1
  billions         | 3_000_000_000 | 10_000     | 500_000     | 1_000_000_000 | 20_000        | 100
  nearly_worthless | 3_000_000     | 1          | 50          | 1             | 100           | 1
}

pub type Kind =
  | plain
  | any_places  // A protected class may need more places than the round has.
  | with_convertibles
  // Most classes get a floor, which may have too many places or be above the conversion price. Half
  // of these rounds have convertibles too.
  | with_floors

// Any of these may be a founder, hold any class and invest, all at once.
const people: List<Name> = ["Ann", "Bob", "Cy", "Fund", "Newco"]

// Draws evenly, where a test's parameters lean toward 0 and their limits.
pub type Dealer { rng: Rng, pub scale: Scale }

pub fn Dealer.new(seed: u64, scale: Scale) -> Dealer { Dealer { rng: random.new(seed), scale } }

pub fn Dealer.round(edit self, kind: Kind = :plain) -> Terms {
  match kind {
    :any_places => @company()
    :plain => in_its_places(@company())
    :with_convertibles => @add_convertibles(@round())
    :with_floors => @add_floors(@round(if @one_in(2) { :with_convertibles } else { :plain }))
  }
}

fn Dealer.company(edit self) -> Terms {
  var round = Terms {
    founders: [],
    common: @holders(),
    preferred: List.filled_by(@rng.below(4), i => @class("Series {i}")),
    pool: Pool { granted: @shares(), available: @shares(), target_percent: @percent(40) },
    pre_money: @money(@scale.lots),
    investments: List.filled_by(1 + @rng.below(3), _ => @investment()),
    price_places: @places(8),
  }

  for class in round.preferred {
    if @one_in(2) {
      round.waivers[class.name] = if @one_in(4) { 100 } else { @percent(100) }
    }
  }

  // Someone who holds several classes may be named twice.
  for holders in [round.common] + round.preferred.map(class => class.holders) {
    for name, shares in holders {
      if shares > 0 and (round.founders.is_empty() or @one_in(4)) { round.founders.push(name) }
    }
  }

  if round.founders.is_empty() { @company() } else { round }
}

fn Dealer.add_convertibles(edit self, take round: Terms) -> Terms {
  Terms { ..round, convertibles: List.filled_by(1 + @rng.below(3), _ => @convertible()) }
}

fn Dealer.add_floors(edit self, take round: Terms) -> Terms {
  for edit class in round.preferred {
    if not @one_in(4) { class.floor_price = @price() }
  }

  round
}

fn Dealer.holders(edit self) -> Map<Name, Shares> {
  Map.of_pairs(List.filled_by(@rng.below(4), _ => (@person(), @shares())))
}

fn Dealer.class(edit self, name: Name) -> PreferredClass {
  PreferredClass {
    name,
    issue_price: @price(),
    conversion_price: if @one_in(2) { @price() } else { none },
    protection: Protection.all[@rng.below(Protection.all.size)],
    holders: @holders(),
  }
}

fn Dealer.investment(edit self) -> Investment {
  Investment { investor: @person(), amount: @money(@scale.lots / 4), exempt: @one_in(4) }
}

fn Dealer.convertible(edit self) -> Convertible {
  Convertible {
    holder: @person(),
    amount: @money(@scale.lots / 10),
    interest: if @one_in(2) {
      Interest { percent: @percent(25), days: @rng.below(1_000) }
    } else {
      none
    },
    discount_percent: if @one_in(4) { 0 } else { Discount.units(@percent(50).units) },
    cap: if @one_in(2) { @money(@scale.lots) } else { none },
    exempt: @one_in(4),
  }
}

// The floor is at the conversion price, or is rounded up to it, or is above it.
pub fn Dealer.floor_at(edit self, price: Price, places: Places) -> Price {
  match @rng.below(3) {
    0 => price
    1 => Price.units(price.units - @rng.below(amounts.price_step(places)))
    else => price + @price()
  }
}

pub fn Dealer.places(edit self, most: Places) -> Places { @rng.below(most + 1) }
pub fn Dealer.person(edit self) -> Name { people[@rng.below(people.size)] }
fn Dealer.shares(edit self) -> Shares { @rng.below(@scale.shares + 1) }
fn Dealer.price(edit self) -> Price { Price.units((1 + @rng.below(@scale.ticks)) * @scale.tick) }
fn Dealer.money(edit self, lots: Int) -> Usd { Usd.units((1 + @rng.below(lots)) * @scale.lot) }
fn Dealer.one_in(edit self, n: Int) -> Bool { @rng.below(n) == 0 }

pub fn Dealer.percent(edit self, most: Portion) -> Portion {
  Portion.units(@rng.below(most.units / @scale.notch + 1) * @scale.notch)
}

// Rounds each protected conversion price up to the round's places, or most would just be refused.
pub fn in_its_places(take round: Terms) -> Terms {
  step = amounts.price_step(round.price_places)
  preferred = round.preferred.map(class => {
    price = Price.units(class.current_price().units.round_up(step))
    if price == class.current_price() or not round.is_protected(class) { return class }
    PreferredClass { ..class, conversion_price: price }
  })

  Terms { ..round, preferred }
}
