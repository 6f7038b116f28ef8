// The library's entry point. `resolve` takes a round's Terms, and returns its Outcome.

pub module

must only panic explicitly

import json { Json }
import ./src/amounts { cent, whole }
import ./src/cap_table { CapTable }
import ./src/closing { Closing, shares_as_converted }
import ./src/conversion { Revision }
import ./src/convertibles
import ./src/costs { cost_of }
import ./src/fractions { Fraction, fraction }
import ./src/pricing
import ./src/rules
import ./src/terms

// The kinds of number.
pub type Amount = amounts.Amount
pub type Days = amounts.Days
pub type Discount = amounts.Discount
pub type Percent = amounts.Percent
pub type PerShare = amounts.PerShare
pub type Places = amounts.Places
pub type Portion = amounts.Portion
pub type Price = amounts.Price
pub type Shares = amounts.Shares
pub type Usd = amounts.Usd

// What the founders supply.
pub type Convertible = terms.Convertible
pub type Interest = terms.Interest
pub type Investment = terms.Investment
pub type Name = terms.Name
pub type Pool = terms.Pool
pub type PreferredClass = terms.PreferredClass
pub type Protection = terms.Protection
pub type Terms = terms.Terms

// The refusals, with BuysNoShare and ConvertsToNoShare below.
pub type ConvertsAtZero = convertibles.ConvertsAtZero
pub type Mistake = terms.Mistake
pub type PriceTooLow = pricing.PriceTooLow
pub type TooFewPlaces = pricing.TooFewPlaces
pub type TooLarge = amounts.TooLarge
pub type Unworkable = pricing.Unworkable

// The parts of an Outcome that other modules work out.
pub type Converted = convertibles.Converted
pub type Cost = costs.Cost
pub type Owner = cap_table.Owner
pub type Purchase = closing.Purchase

pub data Outcome {
  price: Price,

  // The price times every share but the new investors'. Rounding sets it apart from the terms',
  // and so can a weighted average that would give many more shares at the next price.
  effective_pre_money: Usd,
  conversions: List<Conversion>,       // One for each preferred class, in the terms' order.
  purchases: List<Purchase>,           // One for each investment, in the terms' order.
  convertibles: List<Converted> = [],  // One for each convertible, in the terms' order.
  before: Ownership,
  after: Ownership,
  costs: List<ClassCost>,  // One for each class whose protection isn't wholly waived.
  combined_cost: Cost,
}

pub Outcome is Json

pub data Conversion {
  class: Name,
  old_price: Price,
  new_price: Price,
  extra_shares: Shares,
  floored: Bool = false,  // Whether the class's floor held its protection back.
}

pub data ClassCost { class: Name, cost: Cost }

// Percentages are rounded one by one, so only the shares add up exactly.
pub data Ownership { stakes: List<Stake>, total: Shares, founders_percent: Percent }
pub data Stake { owner: Owner, shares: Shares, percent: Percent }

// An investment is less than the price of one share.
pub data BuysNoShare { investor: Name, price: Price }

BuysNoShare is Shown {
  fn text(self) -> Text {
    "the investment by \"{@investor}\" buys no whole share at ${@price}"
  }
}

// A convertible's balance is less than its own price for one share.
pub data ConvertsToNoShare { holder: Name, price: Price }

ConvertsToNoShare is Shown {
  fn text(self) -> Text {
    "the convertible held by \"{@holder}\" buys no whole share at ${@price}"
  }
}

// Works out the round. It fails with `Unworkable` if no positive share price exists.
pub fn resolve(terms: Terms) -> Outcome
    fails BuysNoShare | ConvertsAtZero | ConvertsToNoShare | Mistake | PriceTooLow | TooFewPlaces | TooLarge | Unworkable {
  // Terms that have an answer get one.
  claim if rules.is_sound(terms) and rules.is_of_ordinary_size(terms) {
    (fails Unworkable) == not rules.is_workable(terms) and succeeds == rules.can_close(terms)
  }

  // The reason for a refusal is true.
  claim (fails Mistake) == not rules.is_sound(terms)
  claim if fails Mistake(found) { rules.has_mistake(terms, found) }

  claim if fails BuysNoShare(why) {
    rules.is_share_price(terms, why.price.units)
      and terms.investments.any(
        offer => offer.investor == why.investor and offer.amount.units * cent < why.price.units
      )
  }

  claim if fails ConvertsAtZero(why) {
    rules.converts_at_zero(terms, why.holder) and why.price_places == terms.price_places
  }

  claim if fails ConvertsToNoShare(why) {
    rules.converts_to_no_share(terms, why.holder, why.price.units)
  }

  claim if fails TooLarge(_) { not rules.is_of_ordinary_size(terms) }
  claim if fails Unworkable(why) {
    not rules.is_workable(terms) and why.uses_up(terms.pre_money)
  }

  claim if fails PriceTooLow(_) { rules.rounds_to_zero(terms, 1) }
  claim if fails TooFewPlaces(_) {
    rules.rounds_to_zero(terms, rules.price_step(terms)) and rules.fits(terms, fraction(1))
  }

  // An outcome has the figures that the rules give.
  claim if succeeds { rules.is_share_price(terms, result.price.units) }
  claim if succeeds {
    rules.is_sound(terms) and result.purchases.all(bought => bought.shares > 0)
  }

  claim if succeeds {
    rules.are_fair_purchases(terms.investments, result.purchases, result.price)
  }

  claim if succeeds {
    rules.are_fairly_converted(terms, result.convertibles, result.price)
      and result.convertibles.all(note => note.shares > 0)
  }

  claim if succeeds {
    every i, note in terms.convertibles {
      rules.is_not_overcharged(note, result.convertibles[i], result)
    }
  } by {
    rules.a_note_price_is_within_its_terms(
      note,
      rules.shares_before(terms),
      result.price.units,
      rules.price_step(terms),
    )
  }

  claim if succeeds { result.conversions.size == terms.preferred.size }
  claim if succeeds {
    every i, class in terms.preferred {
      revised = result.conversions[i]
      revised.class == class.name
        and revised.old_price.units == rules.old_price(class)
        and rules.is_fair_revision(terms, class, revised.new_price, rules.sales_of(result))
        and revised.new_price.units == rules.promised_price(terms, class, rules.sales_of(result))
        and revised.floored == rules.promise(terms, class).is_floored(rules.sales_of(result))
    }
  }

  claim if succeeds {
    result.conversions.all(each => each.new_price <= each.old_price)
  }

  // Nobody is adjusted in a round that could be sold without setting off an adjustable class.
  claim every price: Fraction {
    if succeeds
        and rules.sets_off_no_adjustable_class(terms, price)
        and rules.fits_whole(terms, price) {
      result.conversions.all(each => each.new_price == each.old_price)
    }
  } by {
    rules.rounding_sets_off_no_adjustable_class(terms, price, result.price.units)
    closing.sales_are_as_priced(terms, result.price, result.purchases, result.convertibles)
    prove every class in terms.preferred {
      rules.floor_price(terms, class) <= rules.promised_price(terms, class, rules.sales_of(result))
    } by {
      rules.a_revision_stops_at_the_floor(terms, class, rules.sales_of(result))
    }
  }

  // Rounding never more than doubles the fall in a conversion price.
  claim if succeeds {
    every i, class in terms.preferred {
      rules.promise(terms, class)
        .is_within_twice_the_fall(rules.sales_of(result), result.conversions[i].new_price.units)
    }
  } by {
    rules.rounding_at_most_doubles_a_fall(
      rules.promise(terms, class),
      rules.sales_of(result),
      rules.price_step(terms),
    )
  }

  // A full ratchet that isn't waived or floored goes all the way down, to the cheapest non-exempt
  // share.
  claim if succeeds {
    every i, class in terms.preferred {
      if class.protection == :full_ratchet and (terms.waivers.get(class.name) else 0) == 0 {
        result.conversions[i].floored
          or not rules.sells_below(rules.sales_of(result), result.conversions[i].new_price.units)
      }
    }
  }

  // No protection takes a conversion price below its class's floor.
  claim if succeeds {
    every i, class in terms.preferred {
      rules.respects_its_floor(terms, class, result.conversions[i])
    }
  } by {
    rules.a_revision_stops_at_the_floor(terms, class, rules.sales_of(result))
  }

  // A class that's already at its floor leaves the share price where its waiver would.
  claim every class: PreferredClass, waived: Terms {
    if succeeds
        and terms.preferred.has(class)
        and rules.is_at_its_floor(terms, class)
        and rules.is_waived_by(waived, terms, [class.name]) {
      rules.is_share_price(waived, result.price.units)
    }
  } by {
    rules.a_waiver_at_the_floor_keeps_the_price(waived, terms, class)
  }

  claim if succeeds { rules.adds_up(result.before) and rules.adds_up(result.after) }
  claim if succeeds { rules.is_ownership_before(terms, result.before) }
  claim if succeeds {
    rules.is_ownership_after(
      terms,
      result.conversions.map(each => each.new_price),
      result.purchases,
      result.convertibles,
      result.after,
    )
  }

  claim if succeeds {
    every i, class in terms.preferred { rules.has_its_extra_shares(class, result.conversions[i]) }
  }

  claim if succeeds {
    rules.has_its_percentages(result.before, terms.founders)
      and rules.has_its_percentages(result.after, terms.founders)
  }

  claim if succeeds {
    earlier_shares = result.after.total - result.purchases.sum(bought => bought.shares)
    rules.is_rounded(result.effective_pre_money.units, earlier_shares * result.price.units, cent)
  }

  claim if succeeds {
    rules.has_its_costs(terms, result.after, result.costs, result.combined_cost)
  }

  // Giving up a protection never lowers the price.
  claim if succeeds {
    result.costs.all(each => each.cost.price_if_waived >= result.price)
      and result.combined_cost.price_if_waived >= result.price
  }

  // Nor does giving up a part of one, or more of several.
  claim every waived: Terms, price: Int {
    if succeeds and rules.waives_no_less(waived, terms) and rules.is_share_price(waived, price) {
      price >= result.price.units
    }
  } by {
    rules.waivers_keep_a_price_fitting(waived, terms, fraction(result.price.units))
  }

  terms.check()
  proof rules.the_share_price_is_unique(terms)
  proof rules.shares_before_are_few(terms)
  before = closing.cap_table_before(terms) catch too_large {
    terms.check_places()  // A mistake is reported first.
    fail too_large
  }

  if before.total == 0 { fail Mistake.no_whole_shares }
  terms.check_places()

  closed = closing.close(terms)

  // The price allows for every protection that this money would trigger, so it has to buy
  // something.
  if closed.purchases.first_where(bought => bought.shares == 0) is some(bought) {
    fail BuysNoShare { investor: bought.investor, price: closed.price }
  }

  if closed.converted.first_where(note => note.shares == 0) is some(note) {
    fail ConvertsToNoShare { holder: note.holder, price: note.price }
  }

  protected = protected_classes(terms)
  Outcome {
    price: closed.price,
    effective_pre_money: effective_pre_money(closed),
    conversions: conversions(terms.preferred, closed.revisions),
    purchases: closed.purchases,
    convertibles: closed.converted,
    before: ownership(before, terms.founders),
    after: ownership(closed.cap_table, terms.founders),
    costs: class_costs(protected, terms, closed),
    combined_cost: cost_of(protected, terms, closed),
  }
}

fn effective_pre_money(closed: Closing) -> Usd {
  claim if fails {
    closed.cap_table.total * closed.price.units > Int.max_value()
  }

  claim if succeeds {
    earlier_shares = closed.cap_table.total - closed.purchases.sum(bought => bought.shares)
    rules.is_rounded(result.units, earlier_shares * closed.price.units, cent)
  }

  var shares = closed.cap_table.total
  for bought in closed.purchases {
    shares = Shares.of(shares - bought.shares) else panic("the total includes every purchase")
  }

  Usd.units(shares.mul_div(closed.price.units, cent, :half_up) else fail TooLarge {})
}

fn conversions(classes: [PreferredClass], revisions: [Revision]) -> List<Conversion> {
  proved require revisions.size == classes.size
  claim if fails {
    classes.sum(class => rules.invested(class)) > Int.max_value()
  }

  claim if succeeds {
    result.size == classes.size
      and result.map(each => each.new_price) == revisions.map(each => each.price)
  }

  claim if succeeds {
    every i, class in classes {
      result[i].class == class.name
        and result[i].old_price == class.current_price()
        and result[i].new_price == revisions[i].price
        and result[i].floored == revisions[i].floored
        and rules.has_its_extra_shares(class, result[i])
    }
  }

  var revised = List<Conversion>()
  for i, class in classes {
    old_price = class.current_price()
    new_price = revisions[i].price
    proof rules.a_class_is_worth_what_it_cost(class, old_price.units)
    proof rules.a_class_is_worth_what_it_cost(class, new_price.units)
    gain = shares_as_converted(class, new_price) - shares_as_converted(class, old_price)
    extra_shares = Shares.of(gain) else panic("a conversion price never rises")
    revised.push(Conversion {
      class: class.name,
      old_price,
      new_price,
      extra_shares,
      floored: revisions[i].floored,
    })
  }

  revised
}

fn protected_classes(terms: Terms) -> List<Name> {
  claim result == rules.protected_classes(terms)

  terms.preferred.filter(class => terms.is_protected(class)).map(class => class.name)
}

fn class_costs(classes: [Name], terms: Terms, closed: Closing) -> List<ClassCost> {
  proved require rules.is_share_price(terms, closed.price.units), rules.shares_before(terms) > 0
  proved require terms.investments.size > 0, rules.has_enough_places(terms)
  proved require rules.prices_every_note(terms, closed.price.units)

  spec table = closed.cap_table

  claim if fails { fails TooLarge and not rules.is_of_ordinary_size(terms) }
  claim if succeeds { result.map(each => each.class) == classes }
  claim if succeeds {
    result.all(
      each => each.cost.is_of([each.class], terms, table.lines_of(terms.founders), table.total)
    )
  }

  claim if succeeds {
    result.all(each => each.cost.price_if_waived >= closed.price)
  }

  classes.map(class => ClassCost { class, cost: cost_of([class], terms, closed) })
}

fn ownership(table: CapTable, founders: [Name]) -> Ownership {
  claim rules.adds_up(result) and rules.has_its_percentages(result, founders)
  claim result.total == table.total
    and rules.shares_held_by(result, founders) == table.lines_of(founders)
  claim every owner: Owner { rules.shares_of(result, owner) == table.shares_of(owner) } by {
    cap_table.an_owner_has_one_line(table, owner)
  }

  stakes =
    table.shares.map((owner, shares) => Stake { owner, shares, percent: percent_of(shares, table) })
  prove stakes.all(
    stake => rules.is_rounded(stake.percent.units, stake.shares * whole, table.total)
  )
  Ownership {
    stakes,
    total: table.total,
    founders_percent: percent_of(table.shares_held_by(founders), table),
  }
}

fn percent_of(shares: Shares, table: CapTable) -> Percent {
  claim rules.is_rounded(result.units, shares * whole, table.total)

  Percent.units(
    shares.mul_div(whole, table.total, :half_up)
      else panic("the table has shares, and these are among them")
  )
}
