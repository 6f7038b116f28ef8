// What the investments and the convertibles buy at each share price that the search tries, before
// anything is rounded.
//
// A buyer's *markup* is the share price over the price that they pay, so their shares are worth
// their money times their markup. A discount gives a flat markup, and a cap gives one that grows
// with the share price. Every markup is multiplied by one `scale`, which makes them all whole
// numbers.
//
// Prices and money are in a Price's units.
import big { Integer }
import ./amounts { Price, Shares, Step, Usd, cent, exact, larger, whole }
import ./conversion
import ./convertibles { balance_of }
import ./fractions { Fraction, fraction }
import ./ladder { Ladder, Lot, Sold, Total }
import ./rules
import ./terms { Convertible, Terms }

part proofs/buyers, proofs/markups

// Money whose markup is the larger of `flat` and `slope` times the share price.
type Buyer { money: Integer, flat: Integer, slope: Integer }
  claim @money.value() >= 0 and @flat.value() > 0 and @slope.value() >= 0

pub type Funding {
  pub readonly scale: Integer,
  notes: List<Buyer>,  // Every convertible, since an exempt one's shares count too.
  // The convertibles that aren't exempt, and then such investments as one.
  non_exempt: List<Buyer>,

  // A stand-in who pays the lowest of their prices, whatever the share price is, or none if all the
  // money is exempt. A full ratchet looks only at the price, so this buyer spends a single unit.
  cheapest: Buyer?,
}
  claim @scale.value() > 0 and is_cheapest_of(@cheapest, @non_exempt)

// `invested` is the money of the non-exempt investments.
pub fn Funding.new(invested: Usd, notes: [Convertible], shares_before: Shares) -> Funding {
  require invested >= 0
  claim if fails { notes.any(note => rules.balance(note) > Int.max_value()) }
  claim if succeeds { result.is_of(invested.units * cent, notes, shares_before) }

  scale = scale_for(notes)
  holders = notes.map(note => holder_of(note, shares_before, scale))
  var non_exempt = List<Buyer>()
  for at, note in notes {
    invariant are_holders_of(non_exempt, not_exempt(notes[..at]), shares_before, scale.value())

    if not note.exempt { non_exempt.push(holders[at]) }
  }

  non_exempt.push(Buyer {
    money: exact(invested.units).mul_int(cent),
    flat: scale,
    slope: exact(0),
  })

  cheapest = cheapest_of(non_exempt)
  Funding { scale, notes: holders, non_exempt, cheapest }
}

// Returns a multiple of every markup's denominator. Notes that share their terms don't make it
// longer.
fn scale_for(notes: [Convertible]) -> Integer {
  claim result.value() > 0 and notes.all(note => is_scale_for(note, result.value(), cent))

  var scale = exact(1)
  for at, note in notes {
    invariant scale.value() > 0 and notes[..at].all(done => is_scale_for(done, scale.value(), 1))

    scale = common_multiple(scale, whole - note.discount_percent.units)
    if note.cap is some(cap) { scale = common_multiple(scale, cap.units) }
  }

  scale.mul_int(cent)
}

fn common_multiple(a: Integer, b: Int) -> Integer {
  require b > 0
  proved require a.value() > 0
  claim result.value() > 0 and result.value() % b == 0
  claim every divisor: Int {
    if divisor > 0 and a.value() % divisor == 0 { result.value() % divisor == 0 }
  }

  division = a.div_rem_floor(exact(b)) else panic("the divisor is positive")
  remainder = division.remainder.to_int() else panic("it's below the divisor")
  a.mul_int(b / b.gcd(remainder))
}

fn holder_of(note: Convertible, shares_before: Shares, scale: Integer) -> Buyer {
  proved require scale.value() > 0, is_scale_for(note, scale.value(), cent)
  claim if fails { rules.balance(note) > Int.max_value() }
  claim if succeeds {
    result.money.value() == rules.balance(note)
      and result.pays_as(note, shares_before, scale.value())
  }

  proof markups_divide_evenly(note, scale.value())
  Buyer {
    money: exact(balance_of(note).units).mul_int(cent),
    flat: quotient(scale, exact(whole - note.discount_percent.units)).mul_int(whole),
    slope: match note.cap {
      some(cap) => quotient(scale, exact(cap.units).mul_int(cent)).mul_int(shares_before)
      none => exact(0)
    },
  }
}

// It has the deepest discount and the lowest cap, which may come from different notes.
fn cheapest_of(buyers: [Buyer]) -> Buyer? {
  claim is_cheapest_of(result, buyers)

  var cheapest: Buyer? = none
  for buyer in buyers {
    if buyer.money.is_zero() { continue }
    so_far = cheapest else buyer
    cheapest = Buyer {
      money: exact(1),
      flat: larger(so_far.flat, buyer.flat),
      slope: larger(so_far.slope, buyer.slope),
    }
  }

  cheapest
}

pub fn Funding.has_notes(self) -> Bool { not @notes.is_empty() }

pub fn Funding.is_all_exempt(self) -> Bool { @cheapest is none }

// The share prices at which a non-exempt buyer pays less than some limit. A low cap can keep one
// below it at any price.
pub type Trigger = at_no_price | below(Integer) | at_any_price

pub spec fn Trigger.includes(self, price: Fraction) -> Bool {
  match self {
    :at_no_price => false
    :below(trigger) => not fraction(trigger.value()).at_most(price)
    :at_any_price => true
  }
}

// A share price is rounded down to a multiple of `step` before it's judged.
pub fn Funding.trigger(self, limit: Price, step: Step) -> Trigger {
  claim if result is :below(trigger) { trigger.value() > 0 and trigger.value() % step == 0 }
  claim every price: Fraction {
    @undercuts(limit.units, price.rounded_down(step)) == result.includes(price)
  } by {
    if @cheapest is some(buyer) {
      if result is :below(trigger) {
        the_trigger_decides(buyer, limit.units, @scale.value(), step, trigger.value(), price)
      } else {
        a_low_cap_is_always_below(buyer, limit.units, @scale.value(), price.rounded_down(step))
      }
    }
  }

  cheapest = @cheapest else return :at_no_price
  if cheapest.slope.mul_int(limit.units).compare(@scale) > 0 { return :at_any_price }
  steps = cheapest.flat.mul_int(limit.units).div_rounded(@scale.mul_int(step), :ceiling)
    else panic("the divisor is positive")
  :below(steps.mul_int(step))
}

// Returns what all the convertibles' shares are worth, times the scale.
pub fn Funding.notes_worth(self, price: Integer) -> Integer {
  claim result.value() == @notes_worth_at(fraction(price.value()))

  var worth = exact(0)
  for note in @notes { worth = worth.add(note.money.mul(note.markup(price))) }
  worth
}

// Returns what a weighted average counts at this share price.
pub fn Funding.non_exempt_sales(self, price: Integer) -> Ladder {
  proved require price.value() >= 0
  claim every limit: Price {
    result.sold_below(limit.units)
      == @sold_below(limit.units, is_ratchet: false, fraction(price.value()))
  }

  Ladder(@non_exempt.map(buyer => buyer.lot(@scale, price)))
}

// Returns what a full ratchet counts at this share price.
pub fn Funding.cheapest_sale(self, price: Integer) -> Ladder {
  proved require price.value() >= 0
  claim every limit: Price {
    result.sold_below(limit.units)
      == @sold_below(limit.units, is_ratchet: true, fraction(price.value()))
  }

  cheapest = @cheapest else return Ladder([])
  Ladder([cheapest.lot(@scale, price)])
}

fn Buyer.lot(self, scale: Integer, price: Integer) -> Lot {
  proved require scale.value() > 0, price.value() >= 0
  claim result.total.money.value() == @money.value()
  claim result.total.worth.value() == @worth_at(fraction(price.value()))
  claim every limit: Price {
    (result.price < limit.units) == @is_below(limit.units, scale.value(), fraction(price.value()))
  }

  markup = @markup(price)
  Lot {
    // One that's too high to write is below no conversion price, and nor is the highest that isn't.
    price: quotient(price.mul(scale), markup).to_int() else Int.max_value(),
    total: Total { money: @money, worth: @money.mul(markup) },
  }
}

fn Buyer.markup(self, price: Integer) -> Integer {
  claim result.value() == @markup_at(fraction(price.value()))

  larger(@flat, @slope.mul(price))
}

fn quotient(a: Integer, b: Integer) -> Integer {
  proved require a.value() >= 0, b.value() > 0
  claim result.value() == a.value() / b.value()

  (a.div_rem_floor(b) else panic("the divisor is positive")).quotient
}

// Here and below, a markup or a worth is also multiplied by the price's denominator.
spec fn Buyer.markup_at(self, price: Fraction) -> Int {
  claim result > 0

  max(@flat.value() * price.under, @slope.value() * price.over)
}

spec fn Buyer.worth_at(self, price: Fraction) -> Int {
  claim result >= 0

  @money.value() * @markup_at(price)
}

spec fn Buyer.is_below(self, limit: Int, scale: Int, price: Fraction) -> Bool {
  scale * price.over < limit * @markup_at(price)
}

// Whether the cheapest buyer pays less than `limit`.
pub spec fn Funding.undercuts(self, limit: Int, price: Int) -> Bool {
  @cheapest is some(buyer) and buyer.is_below(limit, @scale.value(), fraction(price))
}

pub spec fn Funding.scaled(self, price: Fraction) -> Fraction {
  Fraction { over: price.over * @scale.value(), under: price.under }
}

pub spec fn Funding.notes_worth_at(self, price: Fraction) -> Int {
  opaque

  claim result >= 0

  @notes.sum(note => note.worth_at(price))
}

// What a class's formula counts, if its conversion price is `limit`.
pub spec fn Funding.sold_below(self, limit: Int, is_ratchet: Bool, price: Fraction) -> Sold {
  opaque

  claim result.money >= 0

  bought_below(@counted(is_ratchet), limit, @scale.value(), price)
}

spec fn Funding.counted(self, is_ratchet: Bool) -> [Buyer] {
  if not is_ratchet { return @non_exempt }
  if @cheapest is some(buyer) { [buyer] } else { [] }
}

spec fn bought_below(buyers: [Buyer], limit: Int, scale: Int, price: Fraction) -> Sold {
  Sold {
    money: buyers.sum(each => if each.is_below(limit, scale, price) {
      each.money.value()
    } else {
      0
    }),
    worth: buyers.sum(each => if each.is_below(limit, scale, price) {
      each.worth_at(price)
    } else {
      0
    }),
  }
}

pub spec fn Funding.describes(self, terms: Terms) -> Bool {
  @is_of(rules.non_exempt_money(terms), terms.convertibles, rules.shares_before(terms))
}

pub spec fn Funding.is_of(self, invested: Int, notes: [Convertible], shares_before: Int) -> Bool {
  opaque
  investors = @non_exempt.last() else return false
  holders = @non_exempt[..@non_exempt.size - 1]
  investors.money.value() == invested
    and investors.flat.value() == @scale.value()
    and investors.slope.value() == 0
    and are_holders_of(@notes, notes, shares_before, @scale.value())
    and are_holders_of(holders, not_exempt(notes), shares_before, @scale.value())
}

spec fn not_exempt(notes: [Convertible]) -> [Convertible] { notes.filter(note => not note.exempt) }

spec fn are_holders_of(
  buyers: [Buyer],
  notes: [Convertible],
  shares_before: Int,
  scale: Int,
) -> Bool {
  buyers.size == notes.size and every i, note in notes {
    buyers[i].money.value() == rules.balance(note) and buyers[i].pays_as(note, shares_before, scale)
  }
}

spec fn Buyer.pays_as(self, note: Convertible, shares_before: Int, scale: Int) -> Bool {
  opaque
  @flat.value() * (whole - note.discount_percent.units) == scale * whole and match note.cap {
    some(cap) => @slope.value() * cap.units * cent == scale * shares_before
    none => @slope.value() == 0
  }
}

spec fn is_cheapest_of(cheapest: Buyer?, buyers: [Buyer]) -> Bool {
  opaque
  stand_in = cheapest else return buyers.all(each => each.money.value() == 0)
  flat = stand_in.flat.value()
  slope = stand_in.slope.value()
  stand_in.money.value() == 1
    and buyers.all(
      each => each.money.value() == 0 or (each.flat.value() <= flat and each.slope.value() <= slope)
    )
    and buyers.any(each => each.money.value() > 0 and each.flat.value() == flat)
    and buyers.any(each => each.money.value() > 0 and each.slope.value() == slope)
}

// `cap_unit` is what one cent of the cap is counted as.
spec fn is_scale_for(note: Convertible, scale: Int, cap_unit: Int) -> Bool {
  require cap_unit > 0

  scale % (whole - note.discount_percent.units) == 0
    and (if note.cap is some(cap) { scale % (cap.units * cap_unit) == 0 } else { true })
}
