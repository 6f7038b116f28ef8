// What the investments and the convertibles buy at each share price that the search tries, before
// anything is rounded.
//
// A buyer's *markup* is the share price over the price that they pay, so their shares are worth
// their money times their markup. A discount gives a flat markup, and a cap gives one that grows
// with the share price. Every markup is multiplied by one `scale`, which makes them all whole
// numbers.
//
// Prices and money are in a Price's units.
import big { Integer }
import ./amounts { Price, Shares, Step, Usd, cent, exact, larger, whole }
import ./conversion
import ./convertibles { balance_of }
import ./fractions { Fraction, fraction }
import ./ladder { Ladder, Lot, Sold, Total }
import ./rules
import ./terms { Convertible, Terms }

part proofs/buyers, proofs/markups

// Money whose markup is the larger of `flat` and `slope` times the share price.
type Buyer { money: Integer, flat: Integer, slope: Integer }
  claim @money.value() >= 0 and @flat.value() > 0 and @slope.value() >= 0

pub type Funding {
  pub readonly scale: Integer,
  notes: List<Buyer>,
  non_exempt: List<Buyer>,  // Each note, with no money if it's exempt, and then the investments.
  cheapest: Buyer,          // Pays the lowest of their prices, whatever the share price is.
}
  claim @scale.value() > 0 and @cheapest.is_cheapest_of(@non_exempt)

// `invested` is the money of the non-exempt investments.
pub fn Funding.new(invested: Usd, notes: [Convertible], shares_before: Shares) -> Funding {
  require invested >= 0
  claim if fails { notes.any(note => rules.balance(note) > Int.max_value()) }
  claim if succeeds { result.is_of(invested.units * cent, notes, shares_before) }

  scale = scale_for(notes)
  holders = notes.map(note => holder_of(note, shares_before, scale))
  var non_exempt = List.filled_by(notes.size, i => {
    if notes[i].exempt { Buyer { ..holders[i], money: exact(0) } } else { holders[i] }
  })

  non_exempt.push(Buyer {
    money: exact(invested.units).mul_int(cent),
    flat: scale,
    slope: exact(0),
  })

  cheapest = cheapest_of(non_exempt)
  Funding { scale, notes: holders, non_exempt, cheapest }
}

// Returns a multiple of every markup's denominator. Notes that share their terms don't make it
// longer.
fn scale_for(notes: [Convertible]) -> Integer {
  claim result.value() > 0 and notes.all(note => is_scale_for(note, result.value(), cent))

  var scale = exact(1)
  for at, note in notes {
    invariant scale.value() > 0 and notes[..at].all(done => is_scale_for(done, scale.value(), 1))

    scale = common_multiple(scale, whole - note.discount_percent.units)
    if note.cap is some(cap) { scale = common_multiple(scale, cap.units) }
  }

  scale.mul_int(cent)
}

fn common_multiple(a: Integer, b: Int) -> Integer {
  require b > 0
  proved require a.value() > 0
  claim result.value() > 0 and result.value() % b == 0
  claim every divisor: Int {
    if divisor > 0 and a.value() % divisor == 0 { result.value() % divisor == 0 }
  }

  division = a.div_rem_floor(exact(b)) else panic("the divisor is positive")
  remainder = division.remainder.to_int() else panic("it's below the divisor")
  a.mul_int(b / b.gcd(remainder))
}

fn holder_of(note: Convertible, shares_before: Shares, scale: Integer) -> Buyer {
  proved require scale.value() > 0, is_scale_for(note, scale.value(), cent)
  claim if fails { rules.balance(note) > Int.max_value() }
  claim if succeeds {
    result.money.value() == rules.balance(note)
      and result.pays_as(note, shares_before, scale.value())
  }

  proof markups_divide_evenly(note, scale.value())
  Buyer {
    money: exact(balance_of(note).units).mul_int(cent),
    flat: quotient(scale, exact(whole - note.discount_percent.units)).mul_int(whole),
    slope: match note.cap {
      some(cap) => quotient(scale, exact(cap.units).mul_int(cent)).mul_int(shares_before)
      none => exact(0)
    },
  }
}

// It has the deepest discount and the lowest cap, which may come from different notes.
fn cheapest_of(buyers: [Buyer]) -> Buyer {
  claim result.is_cheapest_of(buyers)

  var cheapest = Buyer { money: exact(0), flat: exact(1), slope: exact(0) }
  for buyer in buyers {
    if buyer.money.is_zero() { continue }
    cheapest = Buyer {
      money: buyer.money,
      flat: larger(cheapest.flat, buyer.flat),
      slope: larger(cheapest.slope, buyer.slope),
    }
  }

  cheapest
}

pub fn Funding.has_notes(self) -> Bool { not @notes.is_empty() }

pub fn Funding.is_all_exempt(self) -> Bool { @cheapest.money.is_zero() }

// Returns the lowest multiple of `step` at which no non-exempt buyer pays less than `limit`, or
// none if a cap keeps one below it.
pub fn Funding.trigger_price(self, limit: Price, step: Step) -> Integer? {
  claim if result is some(trigger) { trigger.value() > 0 and trigger.value() % step == 0 }
  claim every price: Fraction {
    @undercuts(limit.units, price.rounded_down(step))
      == not (result is some(trigger) and fraction(trigger.value()).at_most(price))
  } by {
    if result is some(trigger) {
      the_trigger_decides(@cheapest, limit.units, @scale.value(), step, trigger.value(), price)
    } else {
      a_low_cap_is_always_below(@cheapest, limit.units, @scale.value(), price.rounded_down(step))
    }
  }

  if @cheapest.slope.mul_int(limit.units).compare(@scale) > 0 { return none }
  steps = @cheapest.flat.mul_int(limit.units).div_rounded(@scale.mul_int(step), :ceiling)
    else panic("the divisor is positive")
  steps.mul_int(step)
}

// Returns what all the convertibles' shares are worth, times the scale.
pub fn Funding.notes_worth(self, price: Integer) -> Integer {
  claim result.value() == @notes_worth_at(fraction(price.value()))

  var worth = exact(0)
  for note in @notes { worth = worth.add(note.money.mul(note.markup(price))) }
  worth
}

// Returns what a full ratchet counts at this price, or else what a weighted average does.
pub fn Funding.sales(self, price: Integer, for_ratchet: Bool) -> Ladder {
  proved require price.value() >= 0
  claim every limit: Price {
    result.sold_below(limit.units) == @sold_below(limit.units, for_ratchet, fraction(price.value()))
  }

  if for_ratchet { return Ladder([@cheapest.lot(@scale, price)]) }
  Ladder(@non_exempt.map(buyer => buyer.lot(@scale, price)))
}

fn Buyer.lot(self, scale: Integer, price: Integer) -> Lot {
  proved require scale.value() > 0, price.value() >= 0
  claim result.total.money.value() == @money.value()
  claim result.total.worth.value() == @worth_at(fraction(price.value()))
  claim every limit: Price {
    (result.price < limit.units) == @is_below(limit.units, scale.value(), fraction(price.value()))
  }

  markup = @markup(price)
  Lot {
    // One that's too high to write is below no conversion price, and nor is the highest that isn't.
    price: quotient(price.mul(scale), markup).to_int() else Int.max_value(),
    total: Total { money: @money, worth: @money.mul(markup) },
  }
}

fn Buyer.markup(self, price: Integer) -> Integer {
  claim result.value() == @markup_at(fraction(price.value()))

  larger(@flat, @slope.mul(price))
}

fn quotient(a: Integer, b: Integer) -> Integer {
  proved require a.value() >= 0, b.value() > 0
  claim result.value() == a.value() / b.value()

  (a.div_rem_floor(b) else panic("the divisor is positive")).quotient
}

// Here and below, a markup or a worth is also multiplied by the price's denominator.
spec fn Buyer.markup_at(self, price: Fraction) -> Int {
  claim result > 0

  max(@flat.value() * price.under, @slope.value() * price.over)
}

spec fn Buyer.worth_at(self, price: Fraction) -> Int {
  claim result >= 0

  @money.value() * @markup_at(price)
}

spec fn Buyer.is_below(self, limit: Int, scale: Int, price: Fraction) -> Bool {
  scale * price.over < limit * @markup_at(price)
}

// Whether the cheapest buyer pays less than `limit`.
pub spec fn Funding.undercuts(self, limit: Int, price: Int) -> Bool {
  @cheapest.is_below(limit, @scale.value(), fraction(price))
}

pub spec fn Funding.scaled(self, price: Fraction) -> Fraction {
  Fraction { over: price.over * @scale.value(), under: price.under }
}

pub spec fn Funding.notes_worth_at(self, price: Fraction) -> Int {
  opaque

  claim result >= 0

  @notes.sum(note => note.worth_at(price))
}

pub spec fn Funding.sold_below(self, limit: Int, for_ratchet: Bool, price: Fraction) -> Sold {
  opaque

  claim result.money >= 0

  bought_below(@counted(for_ratchet), limit, @scale.value(), price)
}

spec fn Funding.counted(self, for_ratchet: Bool) -> [Buyer] {
  if for_ratchet { [@cheapest] } else { @non_exempt }
}

spec fn bought_below(buyers: [Buyer], limit: Int, scale: Int, price: Fraction) -> Sold {
  Sold {
    money: buyers.sum(each => if each.is_below(limit, scale, price) {
      each.money.value()
    } else {
      0
    }),
    worth: buyers.sum(each => if each.is_below(limit, scale, price) {
      each.worth_at(price)
    } else {
      0
    }),
  }
}

pub spec fn Funding.describes(self, terms: Terms) -> Bool {
  @is_of(rules.non_exempt_money(terms), terms.convertibles, rules.shares_before(terms))
}

pub spec fn Funding.is_of(self, invested: Int, notes: [Convertible], shares_before: Int) -> Bool {
  opaque
  if @notes.size != notes.size or @non_exempt.size != notes.size + 1 { return false }
  investors = @non_exempt[notes.size]
  investors.money.value() == invested
    and investors.flat.value() == @scale.value()
    and investors.slope.value() == 0
    and every i, note in notes {
      @notes[i].money.value() == rules.balance(note)
        and @notes[i].pays_as(note, shares_before, @scale.value())
        and @non_exempt[i].money.value() == (if note.exempt { 0 } else { rules.balance(note) })
        and @non_exempt[i].pays_as(note, shares_before, @scale.value())
    }
}

spec fn Buyer.pays_as(self, note: Convertible, shares_before: Int, scale: Int) -> Bool {
  opaque
  @flat.value() * (whole - note.discount_percent.units) == scale * whole and match note.cap {
    some(cap) => @slope.value() * cap.units * cent == scale * shares_before
    none => @slope.value() == 0
  }
}

spec fn Buyer.is_cheapest_of(self, buyers: [Buyer]) -> Bool {
  opaque
  flat = @flat.value()
  slope = @slope.value()
  if @money.value() == 0 {
    return flat == 1 and slope == 0 and buyers.all(each => each.money.value() == 0)
  }

  buyers.all(
    each => each.money.value() == 0 or (each.flat.value() <= flat and each.slope.value() <= slope)
  )
    and buyers.any(each => each.money.value() > 0 and each.flat.value() == flat)
    and buyers.any(each => each.money.value() > 0 and each.slope.value() == slope)
}

// `cap_unit` is what one cent of the cap is counted as.
spec fn is_scale_for(note: Convertible, scale: Int, cap_unit: Int) -> Bool {
  require cap_unit > 0

  scale % (whole - note.discount_percent.units) == 0
    and (if note.cap is some(cap) { scale % (cap.units * cap_unit) == 0 } else { true })
}
