// Finds the round's share price.
//
// The price is the valuation divided by the pre-money shares, but a lower price triggers more of
// those shares. To break that circle, this module asks what the pre-money shares would be *worth*
// at a price. That never falls as the price rises, so a binary search finds the highest price at
// which they fit in the valuation, and what they'd be worth at 0 says whether any price does.
//
// Preferred shares are counted whole at a price that sets off no adjustable class, so their worth
// can drop where those prices begin. Each way of counting therefore has its own equation.
//
// Worth is counted in millionths of a Price's unit, or 10^-14 dollars, times the funding's scale.
import big { Integer }
import ./amounts { Amount, Portion, Price, Shares, Step, TooLarge, cent, exact, larger, whole }
import ./conversion { Clause }
import ./fractions { Fraction, Ratio, fraction }
import ./funding { Funding, Trigger }
import ./ladder { Sold, Total }
import ./rules { Promise }
import ./terms { Terms }

part proofs/pricing, proofs/workable, proofs/textbook

// A preferred class as a whole. `shares` are preferred shares, before they're converted.
pub data Series { shares: Shares, issue_price: Price, clause: Clause }

// All that the price depends on.
pub data Equation {
  pre_money: Amount,
  post_money: Amount,
  funding: Funding,
  // Shares that are counted the same at any price: the common shares, the granted options, and the
  // whole shares of any preferred class that isn't in `series`.
  fixed_shares: Shares,
  whole_shares: Shares,  // Those, and the shares of `series` as they convert before the round.
  series: List<Series>,
  pool_available: Shares,
  pool_target: Portion,
}

// No positive price fits. This has what the valuation would have to cover even at a price of 0,
// rounded up to a cent, which may be more than a Usd can hold.
pub data Unworkable {
  pre_money: Amount,
  share_cents: Integer,  // This includes any convertibles.
  pool_cents: Integer,
  has_convertibles: Bool = false,
}

Unworkable is Shown {
  fn text(self) -> Text {
    claimants = if @has_convertibles {
      "the earlier shares, their protections and the convertibles"
    } else {
      "the earlier shares and their protections"
    }

    "no positive share price works: however low it goes, {claimants} "
      + "take ${in_dollars(@share_cents)} and the pool takes ${in_dollars(@pool_cents)}, which "
      + "leaves nothing of the pre-money valuation of ${@pre_money}"
  }
}

fn in_dollars(cents: Integer) -> Text {
  parts = cents.div_rem_floor(exact(100)) else panic("the divisor is positive")
  "{parts.quotient}.{parts.remainder.decimal().pad_start(2, '0')}"
}

// Whether the figures do leave nothing of the valuation.
pub spec fn Unworkable.uses_up(self, pre_money: Amount) -> Bool {
  @pre_money == pre_money and @share_cents.value() + @pool_cents.value() >= pre_money.units
}

// A positive price fits, but it rounds down to 0 with the decimal places that were asked for.
pub data TooFewPlaces {}

TooFewPlaces is Shown {
  fn text(self) -> Text { "the share price rounds down to 0, so raise price_places" }
}

// A positive price fits, but it rounds down to 0 with any number of places that can be asked for.
pub data PriceTooLow {}

PriceTooLow is Shown {
  fn text(self) -> Text {
    "the share price is positive, but too low to report: under $0.00000001"
  }
}

// Returns the share price of the terms that this equation describes.
pub fn Equation.share_price(self, step: Step, terms: ProofOnly<Terms>) -> Price {
  proved require @describes(terms), step == rules.price_step(terms), rules.has_enough_places(terms)

  claim if succeeds { rules.is_share_price(terms, result.units) }
  claim if succeeds and @post_money > @pre_money { @pool_target < 100 }
  claim if fails Unworkable(why) {
    not rules.is_workable(terms) and why.uses_up(terms.pre_money)
  }

  claim if fails PriceTooLow(_) { rules.rounds_to_zero(terms, 1) }
  claim if fails TooFewPlaces(_) {
    rules.rounds_to_zero(terms, step) and rules.fits(terms, fraction(1))
  }

  claim if fails TooLarge(_) { rules.fits_whole(terms, fraction(Int.max_value())) }

  counted_whole = @with_whole_shares()
  proof follows_the_rules(self, counted_whole, terms)

  // If the whole shares don't fit at the trigger, no higher price fits, however they're counted.
  is_triggered = match @trigger(step, terms) {
    :at_no_price => false
    :below(price) => not counted_whole.is_affordable(price)
    :at_any_price => true
  }

  if is_triggered { @highest_price(step) } else { counted_whole.highest_price(step) }
}

// Returns the equation for prices that set off no adjustable class. There, each class keeps the
// whole shares that it has, so it's counted among the fixed shares and not by a formula.
fn Equation.with_whole_shares(self) -> Equation {
  Equation { ..self, fixed_shares: @whole_shares, series: [] }
}

// Returns the share prices that set off an adjustable class.
fn Equation.trigger(self, step: Step, terms: ProofOnly<Terms>) -> Trigger {
  proved require @describes(terms), step == rules.price_step(terms), rules.has_enough_places(terms)

  claim every price: Fraction {
    rules.sets_off_no_adjustable_class(terms, price) == not result.includes(price)
  } by {
    the_cheapest_buyer_decides(self, terms, price)
  }

  claim if result is :below(trigger) { trigger.value() > 0 and trigger.value() % step == 0 }

  adjustable = @series.filter(series => series.clause.is_adjustable())
  highest = adjustable.map(series => series.clause.conversion_price).max() else return :at_no_price
  @funding.trigger(highest, step)
}

// Returns the highest multiple of `step` that fits.
fn Equation.highest_price(self, step: Step) -> Price {
  claim if succeeds { result.units % step == 0 and @fits(fraction(result.units)) }
  claim if succeeds {
    every price: Fraction {
      if fraction(result.units + step).at_most(price) { not @fits(price) }
    }
  }

  claim if succeeds and @post_money > @pre_money { @pool_target < 100 } by {
    the_pool_is_not_everything(self, result.units)
  }

  claim (fails Unworkable) == not @admits_a_price()
  claim if fails Unworkable(why) { why.uses_up(@pre_money) }
  claim (fails PriceTooLow) == (@admits_a_price() and not @fits(fraction(1)))
  claim (fails TooFewPlaces) == (@fits(fraction(1)) and not @fits(fraction(step)))
  claim if fails TooLarge(_) { @fits(fraction((Int.max_value() + 1).ceil_div(step) * step)) }

  if not @is_affordable(exact(1)) {
    if @is_workable() { fail PriceTooLow {} }
    fail @why_unworkable()
  }

  if not @is_affordable(exact(step)) { fail TooFewPlaces {} }
  var low = 1, high = Int.max_value() / step
  too_large = exact(high * step).add_int(step)
  if @is_affordable(too_large) { fail TooLarge {} }
  while low < high {
    invariant 1 <= low <= high <= Int.max_value() / step

    // The answer stays between the two ends.
    invariant @fits(fraction(low * step)) and not @fits(fraction(high * step + step))

    middle = high - (high - low) / 2
    if @is_affordable(exact(middle * step)) { low = middle } else { high = middle - 1 }
  }

  // The next step doesn't fit, so nothing above it does.
  prove every price: Fraction {
    if fraction(high * step + step).at_most(price) { not @fits(price) }
  } by {
    lower_prices_fit(self, fraction(high * step + step), price)
  }

  Price.units(low * step)
}

// If some of the valuation is left at a price of 0, a small enough price fits in it. If it's used
// up exactly, a price fits only if it adds nothing to the shares' worth.
fn Equation.is_workable(self) -> Bool {
  claim result == @admits_a_price()

  proof zero_decides(self)
  at_zero = @versus_valuation(exact(0))
  at_zero < 0 or (at_zero == 0 and @is_flat_near_zero())
}

fn Equation.why_unworkable(self) -> Unworkable {
  proved require not @admits_a_price()
  claim result.uses_up(@pre_money) by {
    cents = result.share_cents.value() + result.pool_cents.value()
    prove @pre_money.units * @funding.scale.value() <= cents * @funding.scale.value()
  }

  shares_worth = fractions.sum_rounded_up(@series_worths(exact(0)))
  proof nothing_is_left_at_zero(self, shares_worth.value())
  Unworkable {
    pre_money: @pre_money,
    share_cents: @to_cents(shares_worth.add(@notes_worth(exact(0)))),
    pool_cents: @to_cents(@pool_worth(exact(0)).mul(@funding.scale)),
    has_convertibles: @funding.has_notes(),
  }
}

// Every earlier share is protected in full, or in a pool that's below its target. Near 0, no cap
// applies, so the convertibles keep their worth too.
fn Equation.is_flat_near_zero(self) -> Bool {
  @fixed_shares == 0
    and (@pool_available == 0 or @pool_target > 0)
    and @series.all(series => series.keeps_its_worth(not @funding.is_all_exempt()))
}

fn Series.keeps_its_worth(self, is_triggered: Bool) -> Bool {
  @shares == 0
    or (is_triggered
      and @clause.base_shares == 0
      and @clause.floor is none
      and @clause.honored == whole)
}

// Here and below, a price is in a Price's units.
fn Equation.is_affordable(self, price: Integer) -> Bool {
  proved require price.value() > 0
  claim result == @fits(fraction(price.value()))

  @versus_valuation(price) <= 0
}

// Compares the pre-money shares' worth with the valuation, as `compare` does.
fn Equation.versus_valuation(self, price: Integer) -> Int {
  proved require price.value() >= 0

  spec preferred = fractions.sum(@preferred_worths(fraction(price.value())))

  claim (result <= 0) == preferred.at_most(@room(fraction(price.value())))
  claim (result >= 0) == @room(fraction(price.value())).at_most(preferred)

  budget = exact(@pre_money.units).mul_int(cent * whole)
  left = budget.sub(@fixed_worth(price)).sub(@pool_worth(price))
  room = left.mul(@funding.scale).sub(@notes_worth(price))
  fractions.compare_sum(@series_worths(price), room)
}

fn Equation.notes_worth(self, price: Integer) -> Integer {
  @funding.notes_worth(price).mul_int(whole)
}

// This and the pool's worth aren't yet multiplied by the scale.
fn Equation.fixed_worth(self, price: Integer) -> Integer {
  exact(@fixed_shares).mul(price).mul_int(whole)
}

// A pool that's already above its target isn't cut back.
fn Equation.pool_worth(self, price: Integer) -> Integer {
  as_it_is = exact(@pool_available).mul(price).mul_int(whole)
  at_target = exact(@post_money.units).mul_int(cent).mul_int(@pool_target.units)
  larger(as_it_is, at_target)
}

fn Equation.series_worths(self, price: Integer) -> List<Ratio> {
  proved require price.value() >= 0
  claim result.map(each => each.value()) == @preferred_worths(fraction(price.value()))

  cheapest = @funding.cheapest_sale(price)
  all = @funding.non_exempt_sales(price)
  scaled_price = price.mul(@funding.scale)
  List.filled_by(@series.size, i => {
    series = @series[i]
    limit = series.clause.conversion_price
    sold = if series.clause.is_ratchet {
      cheapest.total_below(limit)
    } else {
      all.total_below(limit)
    }

    series.worth(sold, scaled_price)
  })
}

// A floor limits the class's shares, and so their worth.
fn Series.worth(self, sold: Total, scaled_price: Integer) -> Ratio {
  claim result.value() == series_worth(self, sold.value(), fraction(scaled_price.value()))

  by_formula = @worth_by_formula(sold, scaled_price)
  floor = @clause.floor else return by_formula
  at_floor = @worth_at_floor(floor, scaled_price)
  if by_formula.at_most(at_floor) { by_formula } else { at_floor }
}

fn Series.worth_by_formula(self, sold: Total, scaled_price: Integer) -> Ratio {
  claim result.value() == formula_worth(self, sold.value(), fraction(scaled_price.value()))

  old_price = @clause.conversion_price.units
  paid = larger(exact(@clause.base_shares).mul_int(old_price).add(sold.money), exact(1))
  shortfall = sold.worth.mul_int(old_price).sub(sold.money.mul(scaled_price))
  per_share = paid.mul_int(whole).mul(scaled_price).add(shortfall.mul_int(@clause.honored))
  invested = exact(@shares).mul_int(@issue_price.units)
  Ratio(invested.mul(per_share), paid.mul_int(old_price))
}

fn Series.worth_at_floor(self, floor: Price, scaled_price: Integer) -> Ratio {
  proved require @clause.floor == floor
  claim result.value() == floor_worth(self, floor, fraction(scaled_price.value()))

  old_price = @clause.conversion_price.units
  made_good = exact(old_price - floor.units).mul_int(@clause.honored)
  per_share = exact(floor.units).mul_int(whole).add(made_good).mul(scaled_price)
  invested = exact(@shares).mul_int(@issue_price.units)
  Ratio(invested.mul(per_share), exact(floor.units).mul_int(old_price))
}

fn Equation.to_cents(self, worth: Integer) -> Integer {
  claim result.value() * cent * whole * @funding.scale.value() >= worth.value()

  worth.div_rounded(@funding.scale.mul_int(cent * whole), :ceiling)
    else panic("the divisor is positive")
}

// Whether each of the equation's figures is the one that the terms give.
pub spec fn Equation.describes(self, terms: Terms) -> Bool {
  @pre_money == terms.pre_money
    and @post_money.units * cent == rules.post_money(terms)
    and @funding.describes(terms)
    and @fixed_shares == rules.plain_shares(terms)
    and @whole_shares == rules.base_shares(terms, :broad_based)
    and @pool_available == terms.pool.available
    and @pool_target == terms.pool.target_percent
    and @series.size == terms.preferred.size
    and every i, class in terms.preferred {
      @series[i].shares * @series[i].issue_price.units == rules.invested(class)
        and @series[i].clause.promise() == rules.promise(terms, class)
    }
}

// Whether any positive price fits, even one that's a tiny fraction of a Price's unit.
spec fn Equation.admits_a_price(self) -> Bool {
  any price: Fraction { price.over > 0 and @fits(price) }
}

// Whether the pre-money shares, with all that this price triggers, fit in the valuation.
spec fn Equation.fits(self, price: Fraction) -> Bool {
  opaque
  fractions.sum(@preferred_worths(price)).at_most(@room(price))
}

// What the valuation leaves for the preferred classes.
spec fn Equation.room(self, price: Fraction) -> Fraction {
  opaque
  notes = @funding.notes_worth_at(price) * whole
  Fraction { over: @left(price) * @funding.scale.value() - notes, under: price.under }
}

// What the fixed shares and the pool leave, times the price's denominator but not yet the scale.
spec fn Equation.left(self, price: Fraction) -> Int {
  budget = @pre_money.units * cent * whole * price.under
  at_target = @post_money.units * cent * @pool_target.units * price.under
  pool = max(@pool_available * price.over * whole, at_target)
  budget - @fixed_shares * price.over * whole - pool
}

spec fn Equation.preferred_worths(self, price: Fraction) -> [Fraction] {
  @series.map(series => series.worth_at(@funding, price))
}

spec fn Series.worth_at(self, buyers: Funding, price: Fraction) -> Fraction {
  series_worth(self, @sold_at(buyers, price), buyers.scaled(price))
}

spec fn Series.sold_at(self, buyers: Funding, price: Fraction) -> Sold {
  buyers.sold_below(@clause.conversion_price.units, @clause.is_ratchet, price)
}

spec fn Series.paid(self, sold: Sold) -> Int {
  max(@clause.base_shares * @clause.conversion_price.units + sold.money, 1)
}

spec fn series_worth(series: Series, sold: Sold, price: Fraction) -> Fraction {
  opaque
  by_formula = formula_worth(series, sold, price)
  floor = series.clause.floor else return by_formula
  fractions.lower(by_formula, floor_worth(series, floor, price))
}

// This is the formula of `conversion.revise`, where the shares sold are
// `sold.worth / price`. Each share that the class already converts into is worth the price, and the
// protection adds a part of what the buyers fell short of the old price. If nothing was paid,
// that's 0, whatever the divisor.
spec fn formula_worth(series: Series, sold: Sold, price: Fraction) -> Fraction {
  opaque
  old_price = series.clause.conversion_price.units
  paid = series.paid(sold)
  made_good = series.clause.honored * (sold.worth * old_price - sold.money * price.over)
  Fraction {
    over: series.shares * series.issue_price.units * (paid * whole * price.over + made_good),
    under: paid * old_price * price.under,
  }
}

// At its floor, a class has the same shares whatever the price.
spec fn floor_worth(series: Series, floor: Price, price: Fraction) -> Fraction {
  opaque
  old_price = series.clause.conversion_price.units
  per_share = floor.units * whole + (old_price - floor.units) * series.clause.honored
  Fraction {
    over: series.shares * series.issue_price.units * per_share * price.over,
    under: floor.units * old_price * price.under,
  }
}
