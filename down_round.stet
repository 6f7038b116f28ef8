// The library's entry point. `resolve` takes a round's Terms, and returns its Outcome.

pub module

must only panic explicitly

import json { Json }
import ./src/amounts { cent, whole }
import ./src/cap_table { CapTable }
import ./src/closing { Closing, shares_as_converted }
import ./src/conversion { Revision }
import ./src/convertibles
import ./src/costs { cost_of }
import ./src/pricing
import ./src/rules
import ./src/terms

// The kinds of number.
pub type Amount = amounts.Amount
pub type Days = amounts.Days
pub type Discount = amounts.Discount
pub type Percent = amounts.Percent
pub type PerShare = amounts.PerShare
pub type Places = amounts.Places
pub type Portion = amounts.Portion
pub type Price = amounts.Price
pub type Shares = amounts.Shares
pub type Usd = amounts.Usd

// What the founders supply.
pub type Convertible = terms.Convertible
pub type Interest = terms.Interest
pub type Investment = terms.Investment
pub type Name = terms.Name
pub type Pool = terms.Pool
pub type PreferredClass = terms.PreferredClass
pub type Protection = terms.Protection
pub type Terms = terms.Terms

// The refusals, with BuysNoShare and ConvertsToNoShare below.
pub type ConvertsAtZero = convertibles.ConvertsAtZero
pub type Mistake = terms.Mistake
pub type PriceTooLow = pricing.PriceTooLow
pub type TooFewPlaces = pricing.TooFewPlaces
pub type TooLarge = amounts.TooLarge
pub type Unworkable = pricing.Unworkable

// The parts of an Outcome that other modules work out.
pub type Converted = convertibles.Converted
pub type Cost = costs.Cost
pub type Owner = cap_table.Owner
pub type Purchase = closing.Purchase

pub data Outcome {
  price: Price,

  // The price times every share but the new investors'. Rounding sets it apart from the terms',
  // and so can a weighted average that would give many more shares at the next price.
  effective_pre_money: Usd,
  conversions: List<Conversion>,       // One for each preferred class, in the terms' order.
  purchases: List<Purchase>,           // One for each investment, in the terms' order.
  convertibles: List<Converted> = [],  // One for each convertible, in the terms' order.
  before: Ownership,
  after: Ownership,
  costs: List<ClassCost>,  // One for each class whose protection isn't wholly waived.
  combined_cost: Cost,
}

pub Outcome is Json

pub data Conversion {
  class: Name,
  old_price: Price,
  new_price: Price,
  extra_shares: Shares,
  floored: Bool = false,  // Whether the class's floor held its protection back.
}

pub data ClassCost { class: Name, cost: Cost }

// Percentages are rounded one by one, so only the shares add up exactly.
pub data Ownership { stakes: List<Stake>, total: Shares, founders_percent: Percent }
pub data Stake { owner: Owner, shares: Shares, percent: Percent }

// An investment is less than the price of one share.
pub data BuysNoShare { investor: Name, price: Price }

BuysNoShare is Shown {
  fn text(self) -> Text {
    "the investment by \"{@investor}\" buys no whole share at ${@price}"
  }
}

// A convertible's balance is less than its own price for one share.
pub data ConvertsToNoShare { holder: Name, price: Price }

ConvertsToNoShare is Shown {
  fn text(self) -> Text {
    "the convertible held by \"{@holder}\" buys no whole share at ${@price}"
  }
}

// Works out the round. It fails with `Unworkable` if no positive share price exists.
pub fn resolve(terms: Terms) -> Outcome
    fails BuysNoShare | ConvertsAtZero | ConvertsToNoShare | Mistake | PriceTooLow | TooFewPlaces | TooLarge | Unworkable {
  // The claims have the headings and the rule numbers of NOTES.md. Each heading names the file that
  // defines its words.

  // ---- Refusals: src/rules/refusals.stet

  // Rule 1. Terms are called unworkable only if no positive price fits, and the figures show why.
  claim if fails Unworkable(why) {
    not rules.is_workable(terms) and why.uses_up(terms.pre_money)
  }

  // Rule 1. Sound terms of an ordinary size are called unworkable exactly when they are, and get an
  // outcome exactly when they have one.
  claim if rules.is_sound(terms) and rules.is_of_ordinary_size(terms) {
    (fails Unworkable) == not rules.is_workable(terms) and succeeds == rules.can_close(terms)
  }

  // Terms are refused for a mistake just when they have one, and they have the one that's named.
  // Rule 2 is among these, but which names look alike is only tested.
  claim (fails Mistake) == not rules.is_sound(terms)
  claim if fails Mistake(found) { rules.has_mistake(terms, found) }
  claim if succeeds { rules.is_sound(terms) }

  // The reason for any other refusal is true too.
  claim if fails TooLarge(_) { not rules.is_of_ordinary_size(terms) }
  claim if fails PriceTooLow(_) { rules.rounds_to_zero(terms, 1) }
  claim if fails TooFewPlaces(_) { rules.needs_more_places(terms) }
  claim if fails BuysNoShare(why) { rules.buys_no_share(terms, why.investor, why.price.units) }
  claim if fails ConvertsAtZero(why) {
    rules.converts_at_zero(terms, why.holder) and why.price_places == terms.price_places
  }

  claim if fails ConvertsToNoShare(why) {
    rules.converts_to_no_share(terms, why.holder, why.price.units)
  }

  // ---- The share price: src/rules/share_price.stet

  // Rule 3. It's the highest that fits.
  claim if succeeds { rules.is_share_price(terms, result.price.units) }

  // The valuation after rounding is that price times every share but the new investors'.
  claim if succeeds { rules.has_its_valuation(result) }

  // ---- Investors and convertibles: src/rules/buyers.stet

  // Rule 4. Each investor gets all the whole shares that their offer buys, and pays only for those.
  claim if succeeds {
    rules.are_fair_purchases(terms.investments, result.purchases, result.price)
  }

  // Each convertible has the balance, the price and the shares that its terms give.
  claim if succeeds {
    rules.are_fairly_converted(terms, result.convertibles, result.price)
  }

  // Rule 5. Whatever those formulas say, no convertible pays too much or gets too few shares.
  claim if succeeds { rules.overcharges_no_note(terms, result) }

  // Every investment and every convertible gets a share.
  claim if succeeds { result.purchases.all(bought => bought.shares > 0) }
  claim if succeeds { result.convertibles.all(note => note.shares > 0) }

  // ---- Conversion prices: src/rules/conversion_prices.stet

  // Each class has the price that its formula, floor and waiver give, and the right `floored`.
  claim if succeeds { rules.has_the_promised_conversions(terms, result) }

  // Rule 6. No conversion price rises.
  claim if succeeds {
    result.conversions.all(each => each.new_price <= each.old_price)
  }

  // Rules 6 and 7. Only a protected one falls, and no lower than the price of a non-exempt share.
  claim if succeeds { rules.has_fair_revisions(terms, result) }

  // Rule 7. No protection takes one below its class's floor.
  claim if succeeds { rules.respects_every_floor(terms, result) }

  // Rule 8. Rounding never more than doubles a fall.
  claim if succeeds { rules.at_most_doubles_each_fall(terms, result) }

  // Rule 9. Nobody is adjusted in a round that could be sold without setting off an adjustable
  // class.
  claim if succeeds and rules.could_adjust_nobody(terms) {
    result.conversions.all(each => each.new_price == each.old_price)
  }

  // A full ratchet that isn't waived or floored goes down to the cheapest non-exempt share.
  claim if succeeds { rules.ratchets_go_all_the_way(terms, result) }

  // ---- Ownership: src/rules/ownership.stet

  // Rule 10. The whole shares add up to the total.
  claim if succeeds { rules.adds_up(result.before) and rules.adds_up(result.after) }

  // Before the round, everyone has the shares that the terms give them.
  claim if succeeds { rules.has_its_ownership_before(terms, result.before) }

  // Rule 11. After it, they also have what they bought or converted, and the pool is topped up.
  claim if succeeds { rules.has_its_ownership_after(terms, result) }

  // The extra shares and the percentages follow from those shares.
  claim if succeeds { rules.has_its_extra_shares(terms, result) }
  claim if succeeds { rules.has_its_percentages(result.before, terms.founders) }
  claim if succeeds { rules.has_its_percentages(result.after, terms.founders) }

  // ---- Waivers and costs: src/rules/waivers.stet

  // Each protected class has a cost, which is what the founders would gain by its waiver.
  claim if succeeds {
    rules.has_its_costs(terms, result.after, result.costs, result.combined_cost)
  }

  // Rule 12. Giving up a protection never lowers the share price.
  claim if succeeds {
    result.costs.all(each => each.cost.price_if_waived >= result.price)
      and result.combined_cost.price_if_waived >= result.price
  }

  // Rule 12. Nor does giving up a part of one, or more of several.
  claim if succeeds { rules.no_waiver_lowers(terms, result.price.units) }

  // Rule 13. A class that's at its floor leaves the share price where its waiver would. The rest of
  // that rule is only tested.
  claim if succeeds { rules.no_waiver_at_a_floor_moves(terms, result.price.units) }

  terms.check()
  proof rules.the_share_price_is_unique(terms)
  proof rules.shares_before_are_few(terms)
  before = closing.cap_table_before(terms) catch too_large {
    terms.check_places()  // A mistake is reported first.
    fail too_large
  }

  if before.total == 0 { fail Mistake.no_whole_shares }
  terms.check_places()

  closed = closing.close(terms)

  // The price allows for every protection that this money would trigger, so it has to buy
  // something.
  if closed.purchases.first_where(bought => bought.shares == 0) is some(bought) {
    fail BuysNoShare { investor: bought.investor, price: closed.price }
  }

  if closed.converted.first_where(note => note.shares == 0) is some(note) {
    fail ConvertsToNoShare { holder: note.holder, price: note.price }
  }

  protected = protected_classes(terms)
  outcome = Outcome {
    price: closed.price,
    effective_pre_money: effective_pre_money(closed),
    conversions: conversions(terms.preferred, closed.revisions),
    purchases: closed.purchases,
    convertibles: closed.converted,
    before: ownership(before, terms.founders),
    after: ownership(closed.cap_table, terms.founders),
    costs: class_costs(protected, terms, closed),
    combined_cost: cost_of(protected, terms, closed),
  }

  proof rules.the_formulas_overcharge_no_note(terms, outcome)
  proof rules.the_formulas_keep_their_limits(terms, outcome)
  proof rules.a_flat_round_adjusts_nobody(terms, outcome)
  proof rules.no_waiver_hurts_the_share_price(terms, outcome.price.units)
  outcome
}

fn effective_pre_money(closed: Closing) -> Usd {
  claim if fails {
    closed.cap_table.total * closed.price.units > Int.max_value()
  }

  claim if succeeds {
    earlier_shares = closed.cap_table.total - closed.purchases.sum(bought => bought.shares)
    rules.is_rounded(result.units, earlier_shares * closed.price.units, cent)
  }

  var shares = closed.cap_table.total
  for bought in closed.purchases {
    shares = Shares.of(shares - bought.shares) else panic("the total includes every purchase")
  }

  Usd.units(shares.mul_div(closed.price.units, cent, :half_up) else fail TooLarge {})
}

fn conversions(classes: [PreferredClass], revisions: [Revision]) -> List<Conversion> {
  proved require revisions.size == classes.size
  claim if fails {
    classes.sum(class => rules.invested(class)) > Int.max_value()
  }

  claim if succeeds {
    result.size == classes.size
      and result.map(each => each.new_price) == revisions.map(each => each.price)
  }

  claim if succeeds {
    every i, class in classes {
      result[i].class == class.name
        and result[i].old_price == class.current_price()
        and result[i].new_price == revisions[i].price
        and result[i].floored == revisions[i].floored
        and result[i].extra_shares == rules.extra_shares(class, result[i].new_price)
    }
  }

  var revised = List<Conversion>()
  for i, class in classes {
    old_price = class.current_price()
    new_price = revisions[i].price
    proof rules.a_class_is_worth_what_it_cost(class, old_price.units)
    proof rules.a_class_is_worth_what_it_cost(class, new_price.units)
    gain = shares_as_converted(class, new_price) - shares_as_converted(class, old_price)
    extra_shares = Shares.of(gain) else panic("a conversion price never rises")
    revised.push(Conversion {
      class: class.name,
      old_price,
      new_price,
      extra_shares,
      floored: revisions[i].floored,
    })
  }

  revised
}

fn protected_classes(terms: Terms) -> List<Name> {
  claim result == rules.protected_classes(terms)

  terms.preferred.filter(class => terms.is_protected(class)).map(class => class.name)
}

fn class_costs(classes: [Name], terms: Terms, closed: Closing) -> List<ClassCost> {
  proved require rules.is_share_price(terms, closed.price.units), rules.shares_before(terms) > 0
  proved require terms.investments.size > 0, rules.has_enough_places(terms)
  proved require rules.prices_every_note(terms, closed.price.units)

  spec table = closed.cap_table

  claim if fails { fails TooLarge and not rules.is_of_ordinary_size(terms) }
  claim if succeeds { result.map(each => each.class) == classes }
  claim if succeeds {
    result.all(
      each => each.cost.is_of([each.class], terms, table.lines_of(terms.founders), table.total)
    )
  }

  claim if succeeds {
    result.all(each => each.cost.price_if_waived >= closed.price)
  }

  classes.map(class => ClassCost { class, cost: cost_of([class], terms, closed) })
}

fn ownership(table: CapTable, founders: [Name]) -> Ownership {
  claim rules.adds_up(result) and rules.has_its_percentages(result, founders)
  claim result.total == table.total
    and rules.shares_held_by(result, founders) == table.lines_of(founders)
  claim every owner: Owner { rules.shares_of(result, owner) == table.shares_of(owner) } by {
    cap_table.an_owner_has_one_line(table, owner)
  }

  stakes =
    table.shares.map((owner, shares) => Stake { owner, shares, percent: percent_of(shares, table) })
  prove stakes.all(
    stake => rules.is_rounded(stake.percent.units, stake.shares * whole, table.total)
  )
  Ownership {
    stakes,
    total: table.total,
    founders_percent: percent_of(table.shares_held_by(founders), table),
  }
}

fn percent_of(shares: Shares, table: CapTable) -> Percent {
  claim rules.is_rounded(result.units, shares * whole, table.total)

  Percent.units(
    shares.mul_div(whole, table.total, :half_up)
      else panic("the table has shares, and these are among them")
  )
}
