// Finds the round's share price.
//
// The price is the valuation divided by the pre-money shares, but a lower price triggers more of
// those shares. To break that circle, this module asks what the pre-money shares would be *worth*
// at a price. That never falls as the price rises, so a binary search finds the highest price at
// which they fit in the valuation, and if they don't fit at the lowest, they never do.
//
// Shares may be fractional here. Worth is counted in millionths of a Price's unit, or 10^-14
// dollars.
import big { Integer }
import ./amounts { Amount, Portion, Price, Shares, Step, TooLarge, Usd, cent, exact, whole }
import ./conversion { Clause }
import ./fractions { Fraction, Ratio, fraction }

part proofs/pricing

// A preferred class as a whole. `shares` are preferred shares, before they're converted.
pub data Series { shares: Shares, issue_price: Price, clause: Clause }

// All that the price depends on.
pub data Equation {
  pre_money: Amount,
  post_money: Amount,
  non_exempt_money: Usd,
  plain_shares: Shares,  // Common shares and granted options.
  series: List<Series>,
  pool_available: Shares,
  pool_target: Portion,
} where non_exempt_money >= 0

// No positive price fits. This has what the valuation would have to cover even at the lowest one.
pub data Unworkable { pre_money: Amount, share_dollars: Integer, pool_dollars: Integer }

Unworkable is Shown {
  fn text(self) -> Text {
    "no positive share price works: however low it goes, the earlier shares and their protections "
      + "take ${@share_dollars} and the pool takes ${@pool_dollars}, which leaves nothing of the "
      + "pre-money valuation of ${@pre_money}"
  }
}

// A positive price fits, but it rounds down to 0 with the decimal places that were asked for.
pub data TooFewPlaces {}

TooFewPlaces is Shown {
  fn text(self) -> Text { "the share price rounds down to 0, so raise price_places" }
}

// Returns the highest multiple of `step` that fits.
pub fn Equation.highest_price(self, step: Step) -> Price {
  claim if succeeds { result.units % step == 0 and @fits(result.units) }
  claim if succeeds {
    every price: Int {
      if price >= result.units + step { not @fits(price) }
    }
  }

  claim (fails Unworkable) == every price: Int {
    if price > 0 { not @fits(price) }
  }

  claim (fails TooFewPlaces) == (@fits(1) and not @fits(step))
  claim if fails TooLarge { @fits(Int.max_value() / step * step) }

  prove every price: Int {
    if price > 0 and @fits(price) { @fits(1) }
  } by {
    lower_prices_fit(self, 1, price)
  }

  if not @is_affordable(1) {
    fail Unworkable {
      pre_money: @pre_money,
      share_dollars: to_dollars(@plain_worth(1).add(fractions.sum_of_floors(@series_worths(1)))),
      pool_dollars: to_dollars(@pool_worth(1)),
    }
  }

  if not @is_affordable(step) { fail TooFewPlaces {} }
  var low = 1, high = Int.max_value() / step
  if @is_affordable(high * step) { fail TooLarge {} }
  while high - low > 1 {
    invariant 1 <= low < high <= Int.max_value() / step
    invariant @fits(low * step) and not @fits(high * step)

    middle = low + (high - low) / 2
    if @is_affordable(middle * step) { low = middle } else { high = middle }
  }

  // The next step doesn't fit, so nothing above it does.
  prove every price: Int {
    if price >= high * step { not @fits(price) }
  } by {
    lower_prices_fit(self, high * step, price)
  }

  Price.units(low * step)
}

// Here and below, a price is in a Price's units.
fn Equation.is_affordable(self, price: Int) -> Bool {
  proved require price > 0
  claim result == @fits(price)

  budget = exact(@pre_money.units).mul_int(cent * whole)
  room = budget.sub(@plain_worth(price)).sub(@pool_worth(price))
  fractions.compare_sum(@series_worths(price), room) <= 0
}

fn Equation.plain_worth(self, price: Int) -> Integer {
  exact(@plain_shares).mul_int(price).mul_int(whole)
}

// A pool that's already above its target isn't cut back.
fn Equation.pool_worth(self, price: Int) -> Integer {
  as_it_is = exact(@pool_available).mul_int(price).mul_int(whole)
  at_target = exact(@post_money.units).mul_int(cent).mul_int(@pool_target.units)
  larger(as_it_is, at_target)
}

fn Equation.series_worths(self, price: Int) -> List<Ratio> {
  proved require price > 0
  claim result.map(each => each.value()) == @preferred_worths(price)

  money = exact(@non_exempt_money.units).mul_int(cent)
  @series.map(series => series.worth(money, price))
}

fn Series.worth(self, non_exempt_money: Integer, price: Int) -> Ratio {
  proved require non_exempt_money.value() >= 0 and price > 0
  claim result.value() == series_worth(self, non_exempt_money.value(), price)

  old_price = @clause.conversion_price.units
  paid = larger(exact(@clause.base_shares).mul_int(old_price).add(non_exempt_money), exact(1))
  made_good = non_exempt_money.mul_int(@clause.honored).mul_int(max(old_price - price, 0))
  per_share = paid.mul_int(whole).mul_int(price).add(made_good)
  invested = exact(@shares).mul_int(@issue_price.units)
  Ratio(invested.mul(per_share), paid.mul_int(old_price))
}

fn larger(a: Integer, b: Integer) -> Integer {
  claim result.value() == max(a.value(), b.value())

  if a.compare(b) > 0 { a } else { b }
}

fn to_dollars(worth: Integer) -> Integer {
  worth.div_rounded(exact(100 * cent * whole), :half_up) else panic("the divisor is positive")
}

// Whether the pre-money shares, with all that this price triggers, fit in the valuation.
pub spec fn Equation.fits(self, price: Int) -> Bool {
  fractions.sum(@preferred_worths(price)).at_most(@room(price))
}

// What the valuation leaves for the preferred classes.
spec fn Equation.room(self, price: Int) -> Fraction {
  pool = max(@pool_available * price * whole, @post_money.units * cent * @pool_target.units)
  fraction(@pre_money.units * cent * whole - @plain_shares * price * whole - pool)
}

spec fn Equation.preferred_worths(self, price: Int) -> [Fraction] {
  @series.map(series => series_worth(series, @non_exempt_money.units * cent, price))
}

// This is the formula of `conversion.revised_price`, where the shares sold are `money / price`.
// Each share that the class already converts into is worth the price, and the protection makes good
// a part `money / paid` of the drop. If nothing was paid, that part is 0, whatever the divisor.
spec fn series_worth(series: Series, money: Int, price: Int) -> Fraction {
  old_price = series.clause.conversion_price.units
  paid = max(series.clause.base_shares * old_price + money, 1)
  made_good = money * series.clause.honored * max(old_price - price, 0)
  Fraction {
    over: series.shares * series.issue_price.units * (paid * whole * price + made_good),
    under: paid * old_price,
  }
}
