// Works out a whole Outcome from the textbook formulas and NOTES.md. It counts in shares and
// dollars, as a spreadsheet would, but in exact fractions, so `resolve` has to match it to the last
// digit.
import big { Integer }
import ./amounts { Percent, Price, TooLarge, Usd }
import ./cap_table { Owner }
import ./closing { Purchase }
import ./convertibles { Converted, ConvertsAtZero }
import ./costs { Cost }
import ../down_round {
  BuysNoShare, ClassCost, Conversion, ConvertsToNoShare, Outcome, Ownership, Stake, resolve,
}
import ./pricing { PriceTooLow, TooFewPlaces, Unworkable }
import ./rational { Rational, ratio, sum }
import ./terms { Convertible, Investment, Mistake, Name, PreferredClass, Protection, Terms }

type Refusal =
  | unworkable(Integer, Integer)  // The cents that the shares take, and that the pool does.
  | price_too_low
  | too_few_places
  | too_large
  | buys_no_share(Name, Price)
  | converts_at_zero(Name)
  | converts_to_no_share(Name, Price)
  | mistaken(Mistake)

type Answer = resolved(Outcome) | refused(Refusal)

// The terms have to pass `Terms.check`.
pub fn check_against_model(round: Terms) { expect library_answer(round) == model_answer(round) }

fn library_answer(round: Terms) -> Answer {
  outcome = resolve(round) catch e {
    return :refused(match e {
      Unworkable(why) => :unworkable(why.share_cents, why.pool_cents)
      PriceTooLow(_) => :price_too_low
      TooFewPlaces(_) => :too_few_places
      TooLarge(_) => :too_large
      BuysNoShare(offer) => :buys_no_share(offer.investor, offer.price)
      ConvertsAtZero(note) => :converts_at_zero(note.holder)
      ConvertsToNoShare(note) => :converts_to_no_share(note.holder, note.price)
      Mistake(mistake) => :mistaken(mistake)
    })
  }

  :resolved(outcome)
}

fn model_answer(round: Terms) -> Answer {
  outcome = model_outcome(round) catch refusal { return :refused(refusal) }
  :resolved(outcome)
}

fn model_outcome(round: Terms) -> Outcome {
  before = ownership(round, holdings(round, round.preferred.map(old_price), [])) catch refusal {
    if refusal is not :mistaken(_) { check_places(round) }
    fail refusal
  }

  check_places(round)
  closed = close(round)
  if closed.purchases.first_where(each => each.shares == 0) is some(empty) {
    fail Refusal.buys_no_share(empty.investor, closed.price)
  }

  if closed.converted.first_where(each => each.shares == 0) is some(empty) {
    fail Refusal.converts_to_no_share(empty.holder, empty.price)
  }

  conversions = List.filled_by(round.preferred.size, i => {
    class = round.preferred[i]
    new_price = closed.conversion_prices[i]
    extra_shares = class_shares(class, new_price) - class_shares(class, old_price(class))
    floored = is_floored(round, class, closed.sales)
    Conversion { class: class.name, old_price: old_price(class), new_price, extra_shares, floored }
  })

  earlier_shares = closed.after.total - closed.purchases.sum(each => each.shares)
  in_force = classes_in_force(round).map(class => class.name)
  Outcome {
    price: closed.price,
    effective_pre_money: to_usd(ratio(earlier_shares).times(per_share(closed.price)), :half_up),
    conversions,
    purchases: closed.purchases,
    convertibles: closed.converted,
    before,
    after: closed.after,
    costs: in_force.map(class => ClassCost { class, cost: cost(round, closed, [class]) }),
    combined_cost: cost(round, closed, in_force),
  }
}

fn classes_in_force(round: Terms) -> List<PreferredClass> {
  round.preferred.filter(
    class => class.protection != :unprotected and round.waivers.get(class.name) != 100
  )
}

fn check_places(round: Terms) {
  class = classes_in_force(round).max_by(places_needed) else return
  if places_needed(class) > round.price_places {
    fail Refusal.mistaken(:needs_places(class.name, places_needed(class)))
  }
}

// Counts the digits as they're written.
fn places_needed(class: PreferredClass) -> Int {
  written = old_price(class).text().without_trailing_zeros()
  (_, decimals) = written.cut('.')
  decimals?.size else 0
}

data Closed {
  price: Price,
  sales: List<Sale>,
  conversion_prices: List<Price>,
  purchases: List<Purchase>,
  converted: List<Converted>,
  after: Ownership,
}

data Sale { shares: Rational, price: Rational }

// A class that's already at its floor is priced as if it had waived it all.
fn as_priced(round: Terms) -> Terms {
  var priced = Terms { ..round }
  for class in round.preferred {
    if not per_share(old_price(class)).exceeds(floor_price(round, class)) {
      priced.waivers[class.name] = 100
    }
  }

  priced
}

fn close(round: Terms) -> Closed {
  // These have to fit in 64 bits, even if they aren't reported.
  _ = to_usd(post_money(round), :floor)
  for class in round.preferred { _ = rounded(count(class.holders.values()), :floor) }
  for note in round.convertibles { _ = balance(note) }

  price = share_price(as_priced(round))
  purchases = round.investments.map(offer => {
    shares = rounded(dollars(offer.amount).divided_by(per_share(price)), :floor)
    paid = to_usd(ratio(shares).times(per_share(price)), :ceiling)
    Purchase { investor: offer.investor, shares, paid, exempt: offer.exempt }
  })

  converted = round.convertibles.map(note => convert(round, note, per_share(price)))
  sold = count(purchases.filter(each => not each.exempt).map(each => each.shares))
  var sales: List<Sale> = [Sale { shares: sold, price: per_share(price) }]
  for note in converted {
    if not note.exempt {
      sales.push(Sale { shares: ratio(note.shares), price: per_share(note.price) })
    }
  }

  conversion_prices = round.preferred.map(class => {
    unrounded = conversion_price(round, class, sales)
    if not per_share(old_price(class)).exceeds(unrounded) { return old_price(class) }
    nearest = ratio(rounded(unrounded.divided_by(step(round)), :half_up)).times(step(round))
    if nearest.exceeds(per_share(old_price(class))) { old_price(class) } else { to_price(nearest) }
  })

  issued = purchases.map(each => (each.investor, Int(each.shares)))
    + converted.map(each => (each.holder, Int(each.shares)))
  var owned = holdings(round, conversion_prices, issued)
  others = count(owned.values()).minus(ratio(round.pool.available))
  target = portion(round.pool.target_percent)
  to_target = rounded(others.times(target).divided_by(ratio(1).minus(target)), :ceiling)
  owned[:available_options] = max(round.pool.available, to_target)
  Closed { price, sales, conversion_prices, purchases, converted, after: ownership(round, owned) }
}

fn convert(round: Terms, note: Convertible, round_price: Rational) -> Converted {
  price = rounded_to_places(round, note_price(round, note, round_price), :floor)
  if not price.exceeds(ratio(0)) { fail Refusal.converts_at_zero(note.holder) }
  Converted {
    holder: note.holder,
    balance: balance(note),
    price: to_price(price),
    shares: rounded(dollars(balance(note)).divided_by(price), :floor),
    exempt: note.exempt,
    capped: round_price.times(part_paid(note)).exceeds(note_price(round, note, round_price)),
  }
}

fn balance(note: Convertible) -> Usd {
  interest = note.interest else return note.amount
  growth = ratio(1).plus(portion(interest.percent).times(ratio(interest.days, 365)))
  to_usd(dollars(note.amount).times(growth), :half_up)
}

fn note_price(round: Terms, note: Convertible, round_price: Rational) -> Rational {
  discounted = round_price.times(part_paid(note))
  cap = note.cap else return discounted
  discounted.at_most(dollars(cap).divided_by(ratio(base_shares(round, :fully_diluted))))
}

fn part_paid(note: Convertible) -> Rational { ratio(1).minus(portion(note.discount_percent)) }

// A gap in the prices that fit can only end where somebody's price reaches a protected conversion
// price, so the search starts from the highest of those that fits.
fn share_price(round: Terms) -> Price {
  var start = ratio(0)
  for class in classes_in_force(round) {
    for part in [ratio(1)] + round.convertibles.map(part_paid) {
      price = rounded_to_places(round, per_share(old_price(class)).divided_by(part), :ceiling)
      if price.exceeds(start) and fits(round, price) { start = price }
    }
  }

  if start.exceeds(ratio(0)) { return highest_price_from(round, start) }

  if not fits(round, per_share(0.00000001)) {
    // This is 10^-288 dollars, which stands for a price that's as low as it needs to be.
    var tiny = ratio(1, 10.pow(18))
    for _ in 0..4 { tiny = tiny.times(tiny) }
    fail if fits(round, tiny) { Refusal.price_too_low } else { why_unworkable(round) }
  }

  if not fits(round, step(round)) { fail Refusal.too_few_places }
  highest_price_from(round, ratio(0))
}

// Finds the rise from `start` one binary digit at a time.
fn highest_price_from(round: Terms, start: Rational) -> Price {
  var digits: List<Rational> = [step(round)]
  while digits.last() is some(top) and fits(round, start.plus(top)) {
    digits.push(top.times(ratio(2)))
  }

  var steps = rounded(start.divided_by(step(round)), :floor)
  for digit in reverse digits {
    more = ratio(steps).times(step(round)).plus(digit)
    if fits(round, more) { steps = rounded(more.divided_by(step(round)), :floor) }
  }

  to_price(ratio(steps).times(step(round)))
}

// As the price nears 0, no cap applies, and a note's shares are worth its balance marked up by its
// discount. A class keeps the part of its cost that the new shares' worth has in its average, and a
// full ratchet is marked up by the deepest discount. One with a floor has only so many shares, so
// it keeps nothing.
fn why_unworkable(round: Terms) -> Refusal {
  invested = raised(round.investments.filter(each => not each.exempt))
  notes = round.convertibles.filter(each => not each.exempt)
  money = invested.plus(sum(notes.map(note => dollars(balance(note)))))
  worth = invested.plus(worth_near_zero(notes))
  var least_paid = ratio(1)
  for note in notes { least_paid = least_paid.at_most(part_paid(note)) }

  kept = sum(round.preferred.map(class => {
    if class.protection == :unprotected or not money.exceeds(ratio(0)) { return ratio(0) }
    if class.floor_price is not none { return ratio(0) }
    weight = if class.protection == :full_ratchet {
      ratio(1).divided_by(least_paid)
    } else {
      base = ratio(base_shares(round, class.protection))
      worth.divided_by(base.times(per_share(old_price(class))).plus(money))
    }

    honored = ratio(1).minus(portion(round.waivers.get(class.name) else 0))
    count(class.holders.values()).times(per_share(class.issue_price)).times(weight).times(honored)
  }))

  pool = post_money(round).times(portion(round.pool.target_percent))
  :unworkable(
    kept.plus(worth_near_zero(round.convertibles)).times(ratio(100)).to_integer(:ceiling),
    pool.times(ratio(100)).to_integer(:ceiling),
  )
}

fn worth_near_zero(notes: [Convertible]) -> Rational {
  sum(notes.map(note => dollars(balance(note)).divided_by(part_paid(note))))
}

// Whether the pre-money shares at `price` are worth no more than the valuation.
fn fits(round: Terms, price: Rational) -> Bool {
  sales = unrounded_sales(round, price)
  sets_one_off = sets_off_a_protection(round, rounded_to_places(round, price, :floor))
  converted = sum(round.preferred.map(class => {
    if not sets_one_off { return ratio(class_shares(class, old_price(class))) }
    invested = count(class.holders.values()).times(per_share(class.issue_price))
    invested.divided_by(conversion_price(round, class, sales))
  }))

  all_shares = post_money(round).divided_by(price)
  pool = all_shares.times(portion(round.pool.target_percent)).at_least(ratio(round.pool.available))
  for_notes = sum(
    round.convertibles.map(
      note => dollars(balance(note)).divided_by(note_price(round, note, price))
    )
  )
  shares =
    sum([count(round.common.values()), ratio(round.pool.granted), converted, pool, for_notes])
  not shares.times(price).exceeds(dollars(round.pre_money))
}

fn sets_off_a_protection(round: Terms, price: Rational) -> Bool {
  prices = round.investments.filter(each => not each.exempt).map(_ => price)
    + round.convertibles.filter(each => not each.exempt).map(note => note_price(round, note, price))
  classes_in_force(round)
    .any(class => prices.any(paid => per_share(old_price(class)).exceeds(paid)))
}

fn unrounded_sales(round: Terms, round_price: Rational) -> List<Sale> {
  invested = raised(round.investments.filter(each => not each.exempt))
  var sales: List<Sale> = [Sale { shares: invested.divided_by(round_price), price: round_price }]
  for note in round.convertibles {
    if note.exempt { continue }
    price = note_price(round, note, round_price)
    sales.push(Sale { shares: dollars(balance(note)).divided_by(price), price })
  }

  sales
}

// The conversion price, unrounded, after these non-exempt sales.
fn conversion_price(round: Terms, class: PreferredClass, sales: [Sale]) -> Rational {
  before = per_share(old_price(class))
  formula = formula_price(round, class, sales) else return before
  full = formula.at_least(floor_price(round, class)).at_most(before)
  waived = portion(round.waivers.get(class.name) else 0)
  ratio(1).divided_by(waived.divided_by(before).plus(ratio(1).minus(waived).divided_by(full)))
}

// It's none if the class has no protection, or the sales don't set it off.
fn formula_price(round: Terms, class: PreferredClass, sales: [Sale]) -> Rational? {
  before = per_share(old_price(class))
  cheaper = sales.filter(sale => before.exceeds(sale.price) and sale.shares.exceeds(ratio(0)))
  if cheaper.is_empty() or class.protection == :unprotected { return none }

  if class.protection == :full_ratchet {
    var lowest = before
    for sale in cheaper { lowest = lowest.at_most(sale.price) }
    return lowest
  }

  base = ratio(base_shares(round, class.protection))
  paid = sum(cheaper.map(sale => sale.shares.times(sale.price)))
  base.times(before).plus(paid).divided_by(base.plus(sum(cheaper.map(sale => sale.shares))))
}

fn floor_price(round: Terms, class: PreferredClass) -> Rational {
  rounded_to_places(round, per_share(class.floor_price else return ratio(0)), :ceiling)
}

fn is_floored(round: Terms, class: PreferredClass, sales: [Sale]) -> Bool {
  round.waivers.get(class.name) != 100
    and formula_price(round, class, sales) is some(formula)
    and floor_price(round, class).exceeds(formula)
}

fn base_shares(round: Terms, protection: Protection) -> Int {
  preferred = round.preferred.map(class => class_shares(class, old_price(class))).sum()
  outstanding = preferred + round.common.values().sum() + round.pool.granted
  match protection {
    :narrow_based => preferred
    :fully_diluted => outstanding + round.pool.available
    else => outstanding
  }
}

// Everyone's shares, before the pool is topped up.
fn holdings(round: Terms, conversion_prices: [Price], issued: [(Name, Int)]) -> Map<Owner, Int> {
  var lots = round.common.map((name, shares) => (name, Int(shares)))
  for i, class in round.preferred {
    for name, shares in class.holders {
      lots.push((name, whole_shares(class, shares, conversion_prices[i])))
    }
  }

  lots.extend(issued)

  var owned = Map<Owner, Int>()
  for (name, shares) in lots {
    owned[:holder(name)] = rounded(count([owned.get(:holder(name)) else 0, shares]), :floor)
  }

  owned[:granted_options] = round.pool.granted
  owned[:available_options] = round.pool.available
  owned
}

fn ownership(round: Terms, owned: Map<Owner, Int>) -> Ownership {
  total = rounded(count(owned.values()), :floor)
  if total == 0 { fail Refusal.mistaken(:no_whole_shares) }

  stakes =
    owned.map((owner, shares) => Stake { owner, shares, percent: to_percent(ratio(shares, total)) })
  Ownership { stakes, total, founders_percent: to_percent(founders_part(round, stakes)) }
}

fn founders_part(round: Terms, stakes: [Stake]) -> Rational {
  theirs = stakes.filter(stake => stake.owner is :holder(name) and round.founders.has(name))
  ratio(theirs.sum(stake => stake.shares), stakes.sum(stake => stake.shares))
}

fn cost(round: Terms, closed: Closed, classes: [Name]) -> Cost {
  var waived_round = Terms { ..round }
  for class in classes { waived_round.waivers[class] = 100 }

  // If the non-exempt offers and notes buy nothing, they trigger no more than exempt ones do.
  tried = close(waived_round)
  if tried.purchases.all(each => each.exempt or each.shares == 0)
      and tried.converted.all(each => each.exempt or each.shares == 0) {
    for edit offer in waived_round.investments { offer.exempt = true }
    for edit note in waived_round.convertibles { note.exempt = true }
  }

  waived = close(waived_round)
  lost = founders_part(round, waived.after.stakes).minus(founders_part(round, closed.after.stakes))
  Cost {
    percentage_points: to_percent(lost),
    dollars: to_usd(lost.times(post_money(round)), :half_up),
    price_if_waived: waived.price,
  }
}

fn old_price(class: PreferredClass) -> Price { class.conversion_price else class.issue_price }

fn whole_shares(class: PreferredClass, shares: Int, price: Price) -> Int {
  rounded(ratio(shares).times(per_share(class.issue_price)).divided_by(per_share(price)), :floor)
}

fn class_shares(class: PreferredClass, price: Price) -> Int {
  class.holders.map((_, shares) => whole_shares(class, shares, price)).sum()
}

fn raised(offers: [Investment]) -> Rational { sum(offers.map(offer => dollars(offer.amount))) }

fn post_money(round: Terms) -> Rational { dollars(round.pre_money).plus(raised(round.investments)) }

fn step(round: Terms) -> Rational { ratio(1, 10.pow(round.price_places)) }

fn rounded_to_places(round: Terms, price: Rational, rounding: Round) -> Rational {
  price.divided_by(step(round)).to_whole(rounding).times(step(round))
}

fn count(shares: [Int]) -> Rational { sum(shares.map(each => ratio(each))) }
fn dollars(amount: Usd) -> Rational { ratio(amount.units, 100) }
fn per_share(price: Price) -> Rational { ratio(price.units, 100_000_000) }
fn portion(percent: Percent) -> Rational { ratio(percent.units, 1_000_000) }

fn to_usd(amount: Rational, rounding: Round) -> Usd {
  Usd.units(rounded(amount.times(ratio(100)), rounding))
}

fn to_price(price: Rational) -> Price {
  Price.units(rounded(price.times(ratio(100_000_000)), :floor))
}

fn to_percent(part: Rational) -> Percent {
  Percent.units(rounded(part.times(ratio(1_000_000)), :half_up))
}

fn rounded(number: Rational, rounding: Round) -> Int {
  number.to_int(rounding) else fail Refusal.too_large
}
