// The rules of NOTES.md, in the words that the claims on `resolve` use. They're written from the
// Terms and the textbook formulas, and call none of the code that they judge but `spelling_key`.
//
// Prices and money are in a Price's units, and percentages are in millionths.
import ./amounts { Amount, Places, Price, Shares, cent, whole }
import ./fractions { Fraction, fraction }
import ./spelling { spelling_key }
import ./terms { Convertible, Mistake, Name, PreferredClass, Protection, Terms }

part proofs/rounding, proofs/sales, proofs/share_price, proofs/sizes, proofs/waivers

// What a class was promised, and how much of that it gives up. `floor` is 0 if it has none.
pub spec data Promise {
  old_price: Int,
  is_ratchet: Bool,
  base_shares: Int,
  floor: Int,
  waived: Int,
} where old_price > 0 and base_shares >= 0 and 0 <= floor <= old_price and 0 <= waived <= whole

// Non-exempt shares that are sold at `price` each, for `money` in all.
pub spec data Sale { money: Int, price: Fraction } where money >= 0 and price.over > 0

pub spec fn whole_sale(shares: Int, price: Price) -> Sale {
  require shares >= 0

  Sale { money: shares * price.units, price: fraction(price.units) }
}

pub spec fn promise(terms: Terms, class: PreferredClass) -> Promise {
  waived = if terms.waivers.get(class.name) is some(percent) { percent.units } else { 0 }
  Promise {
    old_price: old_price(class),
    is_ratchet: class.protection is :full_ratchet,
    base_shares: base_shares(terms, class.protection),
    floor: floor_price(terms, class),
    waived: if class.protection is :unprotected { whole } else { waived },
  }
}

// Whether the class has a protection, and hasn't waived all of it.
pub spec fn is_in_force(terms: Terms, class: PreferredClass) -> Bool {
  promise(terms, class).waived < whole
}

// Here and in the code, a class is *protected* if its protection is in force.
pub spec fn protected_classes(terms: Terms) -> [Name] {
  terms.preferred.filter(class => is_in_force(terms, class)).map(class => class.name)
}

pub spec fn old_price(class: PreferredClass) -> Int {
  (class.conversion_price else class.issue_price).units
}

// A floor is rounded up to a step. One above the old price can only hold that where it is.
pub spec fn floor_price(terms: Terms, class: PreferredClass) -> Int {
  claim 0 <= result <= old_price(class)

  floor = class.floor_price else return 0
  min(floor.units.ceil_div(price_step(terms)) * price_step(terms), old_price(class))
}

// `floor_price` is never above the old price, so this covers a floor that was given as higher.
pub spec fn is_at_its_floor(terms: Terms, class: PreferredClass) -> Bool {
  floor_price(terms, class) == old_price(class)
}

// Whether any sale could lower the class's conversion price.
pub spec fn is_adjustable(terms: Terms, class: PreferredClass) -> Bool {
  is_in_force(terms, class) and not is_at_its_floor(terms, class)
}

pub spec fn old_prices(terms: Terms) -> [Price] {
  terms.preferred.map(class => class.conversion_price else class.issue_price)
}

// A full ratchet gives the earlier shares no weight.
pub spec fn base_shares(terms: Terms, protection: Protection) -> Int {
  claim result >= 0

  preferred = terms.preferred.sum(class => class_shares(class, old_price(class)))
  match protection {
    :unprotected | :full_ratchet => 0
    :narrow_based => preferred
    :broad_based => preferred + plain_shares(terms)
    :fully_diluted => preferred + plain_shares(terms) + terms.pool.available
  }
}

pub spec fn plain_shares(terms: Terms) -> Int { terms.common.values().sum() + terms.pool.granted }

// Each holder's fraction of a share is dropped.
pub spec fn class_shares(class: PreferredClass, conversion_price: Int) -> Int {
  require conversion_price > 0
  claim result >= 0

  class.holders.values().sum(shares => converted(shares, class.issue_price.units, conversion_price))
}

pub spec fn converted(shares: Int, issue_price: Int, conversion_price: Int) -> Int {
  opaque

  require conversion_price > 0
  claim if shares >= 0 and issue_price >= 0 { result >= 0 }

  shares * issue_price / conversion_price
}

// The conversion price, unrounded, after a round's sales.
pub spec fn Promise.exact_price(self, sales: [Sale]) -> Fraction {
  opaque

  claim result.over > 0

  @after_waiver(@price_after_floor(sales))
}

// The higher of the formula's price and the floor.
pub spec fn Promise.price_after_floor(self, sales: [Sale]) -> Fraction {
  formula = @formula_price(sales)
  if fraction(@floor).at_most(formula) { formula } else { fraction(@floor) }
}

pub spec fn Promise.is_floored(self, sales: [Sale]) -> Bool {
  opaque
  @waived < whole and not fraction(@floor).at_most(@formula_price(sales))
}

// It's the old price if no share is sold below that.
pub spec fn Promise.formula_price(self, sales: [Sale]) -> Fraction {
  if @is_ratchet { lowest_price(sales, @old_price) } else { @weighted_average(sales) }
}

// The lowest price of a share that's sold below `limit`, or `limit` if there's none.
pub spec fn lowest_price(sales: [Sale], limit: Int) -> Fraction {
  require limit > 0
  claim result.over > 0

  last = sales.last() else return fraction(limit)
  lowest = lowest_price(sales[..sales.size - 1], limit)
  if last.money > 0 and not lowest.at_most(last.price) { last.price } else { lowest }
}

pub spec fn Promise.weighted_average(self, sales: [Sale]) -> Fraction {
  opaque

  claim result.over > 0

  money = money_below(sales, @old_price)
  sold = shares_below(sales, @old_price)
  if money <= 0 or sold.over <= 0 { return fraction(@old_price) }
  fraction(@base_shares * @old_price + money).divided_by(fraction(@base_shares).plus(sold))
}

pub spec fn sells_below(sales: [Sale], limit: Int) -> Bool {
  opaque
  sales.any(sale => sale.is_below(limit))
}

pub spec fn sells_at_or_below(sales: [Sale], limit: Int) -> Bool {
  opaque
  sales.any(sale => sale.money > 0 and sale.price.at_most(fraction(limit)))
}

pub spec fn money_below(sales: [Sale], limit: Int) -> Int {
  sales.sum(sale => if sale.is_below(limit) { sale.money } else { 0 })
}

pub spec fn shares_below(sales: [Sale], limit: Int) -> Fraction {
  fractions.sum(sales.map(sale => sale.shares_below(limit)))
}

pub spec fn Sale.shares_below(self, limit: Int) -> Fraction {
  if @is_below(limit) { fraction(@money).divided_by(@price) } else { fraction(0) }
}

pub spec fn Sale.is_below(self, limit: Int) -> Bool {
  @money > 0 and not fraction(limit).at_most(@price)
}

// The waived part of the class converts at the old price, and the rest at `after_floor`.
pub spec fn Promise.after_waiver(self, after_floor: Fraction) -> Fraction {
  opaque

  require after_floor.over > 0
  claim result.over > 0

  unchanged = fraction(@waived).divided_by(fraction(@old_price))
  adjusted = fraction(whole - @waived).divided_by(after_floor)
  fraction(whole).divided_by(unchanged.plus(adjusted))
}

// A price that has fallen is rounded to the nearest step, unless that would raise it.
pub spec fn Promise.rounded_price(self, sales: [Sale], step: Int) -> Int {
  opaque

  require step > 0

  unrounded = @exact_price(sales)
  if fraction(@old_price).at_most(unrounded) { return @old_price }
  min(unrounded.divided_by(fraction(step)).nearest() * step, @old_price)
}

// Whether `revised` is at most twice as far below the old price as the unrounded one is.
pub spec fn Promise.is_within_twice_the_fall(self, sales: [Sale], revised: Int) -> Bool {
  opaque
  @exact_price(sales).at_most(Fraction { over: @old_price + revised, under: 2 })
}

// A convertible's amount with its interest, to the nearest cent.
pub spec fn balance(note: Convertible) -> Int {
  opaque

  claim result >= note.amount.units * cent

  interest = note.interest else return note.amount.units * cent
  earned = Fraction {
    over: note.amount.units * interest.percent.units * interest.days,
    under: whole * 365,
  }

  (note.amount.units + earned.nearest()) * cent
}

// A convertible's price, unrounded, in a company that had `shares` before the round.
pub spec fn exact_note_price(note: Convertible, shares: Int, price: Fraction) -> Fraction {
  opaque

  claim if price.over > 0 { result.over > 0 }

  discounted = discounted_price(note, price)
  capped = cap_price(note, shares) else return discounted
  if discounted.at_most(capped) { discounted } else { capped }
}

pub spec fn discounted_price(note: Convertible, price: Fraction) -> Fraction {
  price.times(Fraction { over: whole - note.discount_percent.units, under: whole })
}

pub spec fn cap_price(note: Convertible, shares: Int) -> Fraction? {
  cap = try note.cap
  if shares > 0 { Fraction { over: cap.units * cent, under: shares } } else { none }
}

pub spec fn is_capped(note: Convertible, shares: Int, price: Int) -> Bool {
  cap_price(note, shares) is some(capped)
    and not discounted_price(note, fraction(price)).at_most(capped)
}

// What a convertible pays for a share, in a round whose share price is `price`.
pub spec fn note_price(note: Convertible, shares: Int, price: Int, step: Int) -> Int {
  require step > 0

  exact_note_price(note, shares, fraction(price)).rounded_down(step)
}

pub spec fn price_for(terms: Terms, note: Convertible, price: Int) -> Int {
  note_price(note, shares_before(terms), price, price_step(terms))
}

pub spec fn prices_every_note(terms: Terms, price: Int) -> Bool {
  terms.convertibles.all(note => price_for(terms, note, price) > 0)
}

// Whether the terms have a share price, at which one of this holder's prices rounds down to 0.
pub spec fn converts_at_zero(terms: Terms, holder: Name) -> Bool {
  any price: Int {
    is_share_price(terms, price)
      and terms.convertibles.any(
        note => note.holder == holder and price_for(terms, note, price) == 0
      )
  }
}

pub spec fn converts_to_no_share(terms: Terms, holder: Name, due: Int) -> Bool {
  any price: Int {
    is_share_price(terms, price)
      and terms.convertibles.any(
        note => note.holder == holder
          and price_for(terms, note, price) == due
          and balance(note) < due
      )
  }
}

pub spec fn price_step(terms: Terms) -> Int {
  claim result > 0

  10.power(8 - terms.price_places)
}

// The highest price that fits, rounded down to a step.
pub spec fn is_share_price(terms: Terms, price: Int) -> Bool {
  opaque
  price % price_step(terms) == 0
    and fits(terms, fraction(price))
    and nothing_fits_from(terms, price + price_step(terms))
}

pub spec fn is_workable(terms: Terms) -> Bool {
  any price: Fraction { fits(terms, price) }
}

// Whether the terms have a share price, and each offer and convertible buys a share at it.
pub spec fn can_close(terms: Terms) -> Bool {
  any price: Int {
    is_share_price(terms, price)
      and terms.investments.all(offer => offer.amount.units * cent >= price)
      and terms.convertibles.all(note => 0 < price_for(terms, note, price) <= balance(note))
  }
}

// Some price fits, but only below `step`.
pub spec fn rounds_to_zero(terms: Terms, step: Int) -> Bool {
  is_workable(terms) and nothing_fits_from(terms, step)
}

spec fn nothing_fits_from(terms: Terms, lowest: Int) -> Bool {
  every price: Fraction {
    if fraction(lowest).at_most(price) { not fits(terms, price) }
  }
}

// A price can fit although one just below it doesn't.
pub spec fn fits(terms: Terms, price: Fraction) -> Bool {
  opaque

  claim if result { price.over > 0 and fits_whole(terms, price) } by {
    whole_shares_fit_too(terms, price)
  }

  if sets_off_no_adjustable_class(terms, price) {
    fits_whole(terms, price)
  } else {
    fits_with_fractions(terms, price)
  }
}

// Whether the price is positive, and the valuation pays for the earlier shares, the extra shares
// that this price triggers, the convertibles and the pool. Shares may be fractional here.
pub spec fn fits_with_fractions(terms: Terms, price: Fraction) -> Bool {
  opaque

  claim if result { price.over > 0 }

  if price.over <= 0 { return false }
  others = other_shares(terms, price)
  shares = fractions.sum(preferred_shares(terms, price)).plus(others)
  shares.times(price).at_most(fraction(pre_money(terms)))
}

// A class that's at its floor may still be set off at such a price, and be `floored`.
pub spec fn sets_off_no_adjustable_class(terms: Terms, price: Fraction) -> Bool {
  opaque
  rounded = price.rounded_down(price_step(terms))
  every class in terms.preferred {
    if is_adjustable(terms, class) { prices_nothing_below(terms, rounded, old_price(class)) }
  }
}

pub spec fn prices_nothing_below(terms: Terms, price: Int, limit: Int) -> Bool {
  opaque
  terms.investments.all(offer => offer.exempt or limit <= price)
    and terms.convertibles.all(note => note.exempt or limit <= price_for(terms, note, price))
}

// Whether the price is positive, and the valuation pays for the pool, the convertibles and the
// earlier shares, which are counted whole as they are in the ownership before the round.
pub spec fn fits_whole(terms: Terms, price: Fraction) -> Bool {
  opaque

  claim if result { price.over > 0 }

  if price.over <= 0 { return false }
  others = other_shares(terms, price)
  shares = fraction(base_shares(terms, :narrow_based)).plus(others)
  shares.times(price).at_most(fraction(pre_money(terms)))
}

pub spec fn preferred_shares(terms: Terms, price: Fraction) -> [Fraction] {
  require price.over > 0

  sales = sales_at(terms, price)
  terms.preferred.map(
    class => fraction(invested(class)).divided_by(promise(terms, class).exact_price(sales))
  )
}

// What the round sells at a share price, before anything is rounded.
pub spec fn sales_at(terms: Terms, price: Fraction) -> [Sale] {
  require price.over > 0

  terms.convertibles.map(note => note_sale(note, shares_before(terms), price))
    + [Sale { money: non_exempt_money(terms), price }]
}

pub spec fn note_sale(note: Convertible, shares: Int, price: Fraction) -> Sale {
  require price.over > 0

  money = if note.exempt { 0 } else { balance(note) }
  Sale { money, price: exact_note_price(note, shares, price) }
}

// All the shares that the valuation covers, but the preferred ones.
pub spec fn other_shares(terms: Terms, price: Fraction) -> Fraction {
  opaque

  require price.over > 0

  converted = fractions.sum(note_shares(terms.convertibles, shares_before(terms), price))
  fraction(plain_shares(terms)).plus(pool_shares(terms, price)).plus(converted)
}

pub spec fn note_shares(notes: [Convertible], shares: Int, price: Fraction) -> [Fraction] {
  require price.over > 0

  notes.map(note => fraction(balance(note)).divided_by(exact_note_price(note, shares, price)))
}

pub spec fn pool_shares(terms: Terms, price: Fraction) -> Fraction {
  opaque

  require price.over > 0

  all_shares = fraction(post_money(terms)).divided_by(price)
  at_target = all_shares.times(Fraction { over: terms.pool.target_percent.units, under: whole })
  as_it_is = fraction(terms.pool.available)
  if at_target.at_most(as_it_is) { as_it_is } else { at_target }
}

// What a class's shares cost when they were issued.
pub spec fn invested(class: PreferredClass) -> Int {
  claim 0 <= class.holders.values().sum() <= result

  class.holders.values().sum() * class.issue_price.units
}

pub spec fn pre_money(terms: Terms) -> Int { terms.pre_money.units * cent }

pub spec fn post_money(terms: Terms) -> Int {
  pre_money(terms) + terms.investments.sum(offer => offer.amount.units) * cent
}

pub spec fn non_exempt_money(terms: Terms) -> Int {
  terms.investments.sum(offer => if offer.exempt { 0 } else { offer.amount.units }) * cent
}

// A holder's shares from before the round, with each class converted at its own price.
pub spec fn holding(terms: Terms, conversion_prices: [Price], name: Name) -> Int {
  classes = min(terms.preferred.size, conversion_prices.size)
  held(terms.common, name)
    + range_list(0, classes).sum(i => class_holding(terms.preferred[i], conversion_prices[i], name))
}

pub spec fn class_holding(class: PreferredClass, conversion_price: Price, name: Name) -> Int {
  shares = class.holders.get(name) else return 0
  converted(shares, class.issue_price.units, conversion_price.units)
}

pub spec fn held(holders: Map<Name, Shares>, name: Name) -> Int { holders.get(name) else 0 }

// The pool is at its target, has lost no option, and has gained none that it didn't need.
pub spec fn is_topped_up(was: Int, available: Int, total: Int, target: Int) -> Bool {
  available * whole >= total * target
    and available >= was
    and (available == was or (available - 1) * whole < (total - 1) * target)
}

// Whether `rounded` is the whole number that's nearest to `over / under`. A tie goes away from 0.
pub spec fn is_rounded(rounded: Int, over: Int, under: Int) -> Bool {
  opaque
  error = if over < 0 { over - rounded * under } else { rounded * under - over }
  -under < 2 * error <= under
}

spec fn differs_only_in_waivers(other: Terms, terms: Terms) -> Bool {
  identical(other, Terms { ..terms, waivers: other.waivers })
}

// Whether `waived` is `terms`, but with all of each of `classes` waived.
pub spec fn is_waived_by(waived: Terms, terms: Terms, classes: [Name]) -> Bool {
  opaque
  differs_only_in_waivers(waived, terms) and every name: Name {
    waived.waivers.get(name) == if classes.has(name) { 100 } else { terms.waivers.get(name) }
  }
}

// Whether `waived` is `terms`, but with each class giving up at least as much.
pub spec fn waives_no_less(waived: Terms, terms: Terms) -> Bool {
  opaque
  differs_only_in_waivers(waived, terms) and every class in terms.preferred {
    promise(waived, class).waived >= promise(terms, class).waived
  }
}

pub spec fn sells_a_non_exempt_share(terms: Terms, price: Int) -> Bool {
  terms.investments.any(offer => not offer.exempt and offer.amount.units * cent >= price)
    or terms.convertibles.any(
      note => not note.exempt and balance(note) >= price_for(terms, note, price)
    )
}

// Whether, with `classes` waived, no non-exempt share is sold at the share price.
pub spec fn waiver_leaves_no_trigger(terms: Terms, classes: [Name]) -> Bool {
  opaque
  any waived: Terms, price: Int {
    is_waived_by(waived, terms, classes)
      and is_share_price(waived, price)
      and not sells_a_non_exempt_share(terms, price)
  }
}

// Whether the terms describe a round, whether or not it can be priced.
pub spec fn is_sound(terms: Terms) -> Bool {
  has_sound_names(terms) and shares_before(terms) > 0 and has_enough_places(terms)
}

pub spec fn has_enough_places(terms: Terms) -> Bool { are_enough_places(terms, terms.price_places) }

pub spec fn are_enough_places(terms: Terms, places: Places) -> Bool {
  every class in terms.preferred {
    if is_in_force(terms, class) { can_be_written(old_price(class), places) }
  }
}

// Whether a protected class of this name has a price that takes at least `places` to write.
pub spec fn needs_places(terms: Terms, name: Name, places: Places) -> Bool {
  places > 0
    and terms.preferred.any(
      class => class.name == name
        and is_in_force(terms, class)
        and not can_be_written(old_price(class), places - 1)
    )
}

pub spec fn can_be_written(price: Int, places: Places) -> Bool {
  opaque
  price % 10.power(8 - places) == 0
}

pub spec fn shares_before(terms: Terms) -> Int { base_shares(terms, :fully_diluted) }

pub spec fn has_sound_names(terms: Terms) -> Bool {
  opaque
  terms.founders.size > 0
    and terms.investments.size > 0
    and terms.preferred.all_distinct(class => class.name)
    and (every name, _ in terms.waivers { terms.preferred.any(class => class.name == name) })
    and (every name in terms.founders { holds_a_share(terms, name) })
    and are_spelled_alike(holders_names(terms))
}

pub spec fn has_mistake(terms: Terms, mistake: Mistake) -> Bool {
  opaque
  match mistake {
    :no_founders => terms.founders.is_empty()
    :no_investments => terms.investments.is_empty()
    :no_whole_shares => shares_before(terms) == 0
    :repeated_class(name) => terms.preferred.count(class => class.name == name) > 1
    :unknown_founder(name) => terms.founders.has(name) and not holds_a_share(terms, name)
    :unknown_waiver(name) =>
      terms.waivers.has(name) and terms.preferred.all(class => class.name != name)
    :similar_names(a, b) => holders_names(terms).has(a)
      and holders_names(terms).has(b)
      and a != b
      and spelling_key(a) == spelling_key(b)
    :needs_places(name, places) => places > terms.price_places
      and are_enough_places(terms, places)
      and needs_places(terms, name, places)
  }
}

pub spec fn holds_a_share(terms: Terms, name: Name) -> Bool {
  held(terms.common, name) > 0 or terms.preferred.any(class => held(class.holders, name) > 0)
}

pub spec fn holders_names(terms: Terms) -> [Name] {
  terms.common.keys()
    + terms.preferred.flat_map(class => class.holders.keys())
    + terms.investments.map(offer => offer.investor)
    + terms.convertibles.map(note => note.holder)
}

pub spec fn are_spelled_alike(names: [Name]) -> Bool {
  every a in names, b in names { a == b or spelling_key(a) != spelling_key(b) }
}

// Every share but the pool's available options and those that the round sells.
pub spec fn earlier_shares(terms: Terms, conversion_prices: [Price]) -> Int {
  classes = min(terms.preferred.size, conversion_prices.size)
  plain_shares(terms)
    + range_list(0, classes).sum(i => class_shares(terms.preferred[i], conversion_prices[i].units))
}

// Terms this small never need more than 64 bits, however low their price goes. Most larger ones
// don't either.
pub spec fn is_of_ordinary_size(terms: Terms) -> Bool {
  all_money(terms) <= 10_000_000_000 * 100 * cent
    and plain_shares(terms) + terms.pool.available <= 1_000_000_000_000_000_000
    and terms.pool.target_percent <= 80
}

pub spec fn all_money(terms: Terms) -> Int {
  claim result >= post_money(terms) + earlier_money(terms)

  post_money(terms) + earlier_money(terms) * highest_markup(terms.convertibles, terms.pre_money)
}

pub spec fn earlier_money(terms: Terms) -> Int {
  terms.preferred.sum(class => invested(class)) + terms.convertibles.sum(note => balance(note))
}

// The share price is at most this many times what anyone in the round pays.
pub spec fn highest_markup(notes: [Convertible], valuation: Amount) -> Int {
  claim result >= 1 and notes.all(note => markup(note, valuation) <= result)

  last = notes.last() else return 1
  max(highest_markup(notes[..notes.size - 1], valuation), markup(last, valuation))
}

// It's doubled, since rounding down can take nearly half off a convertible's price.
pub spec fn markup(note: Convertible, valuation: Amount) -> Int {
  opaque

  claim result >= 1

  by_cap = if note.cap is some(cap) { valuation.units.ceil_div(cap.units) } else { 1 }
  2 * max(by_cap, whole.ceil_div(whole - note.discount_percent.units))
}
