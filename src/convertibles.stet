// What a bridge note or a SAFE converts into, once the round's price is known.
import ./amounts { Amount, Places, Price, Shares, TooLarge, Usd, cent, exact, price_step, whole }
import ./fractions { fraction }
import ./rules
import ./terms { Convertible, Name }

pub data Converted {
  holder: Name,
  balance: Amount,
  price: Price,
  shares: Shares,
  exempt: Bool,
  capped: Bool,  // Whether the cap's price was below the discount's, before rounding.
}

// A convertible's price rounds down to 0 with the decimal places that were asked for.
pub data ConvertsAtZero { holder: Name, price_places: Places }

ConvertsAtZero is Shown {
  fn text(self) -> Text {
    "the price of the convertible held by \"{@holder}\" rounds down to 0 when price_places is "
      + "{@price_places}"
  }
}

// Returns the amount with its interest, to the nearest cent.
pub fn balance_of(note: Convertible) -> Amount {
  claim if succeeds {
    result.units * cent == rules.balance(note)
  } else {
    rules.balance(note) > Int.max_value()
  }

  interest = note.interest else return note.amount
  earned = note.amount.units.mul_div(interest.percent.units * interest.days, whole * 365, :half_up)
    else fail TooLarge {}
  note.amount.checked_add(Usd.units(earned)) else fail TooLarge {}
}

// The holder gets all the whole shares that the balance buys, and nothing for the rest.
pub fn convert(
  note: Convertible,
  shares_before: Shares,
  share_price: Price,
  price_places: Places,
) -> Converted {
  spec due = rules.note_price(note, shares_before, share_price.units, price_step(price_places))

  claim if succeeds {
    result.follows(note, shares_before, share_price, price_step(price_places))
  }

  claim if fails TooLarge(_) { rules.balance(note) > Int.max_value() }
  claim if fails ConvertsAtZero(why) {
    due == 0 and why.holder == note.holder and why.price_places == price_places
  }

  balance = balance_of(note)
  (units, capped) = lower_price(note, shares_before, share_price)
  step = price_step(price_places)
  if units < step { fail ConvertsAtZero { holder: note.holder, price_places } }

  price = Price.units(units - units % step)
  shares = balance.units.mul_div(cent, price.units, :floor) else fail TooLarge {}
  Converted { holder: note.holder, balance, price, shares, exempt: note.exempt, capped }
}

// Returns the lower of the discount's price and the cap's, rounded down to a Price's unit, and
// whether that's the cap's.
fn lower_price(note: Convertible, shares_before: Shares, share_price: Price) -> (Int, Bool) {
  spec unrounded = rules.exact_note_price(note, shares_before, fraction(share_price.units))

  claim result.0 * unrounded.under <= unrounded.over < (result.0 + 1) * unrounded.under
  claim result.1 == rules.is_capped(note, shares_before, share_price.units)

  part_paid = whole - note.discount_percent.units
  discounted_valuation = exact(share_price.units).mul_int(part_paid).mul_int(shares_before)
  if note.cap is some(cap)
      and exact(cap.units).mul_int(cent * whole).compare(discounted_valuation) < 0 {
    capped = cap.units.mul_div(cent, shares_before, :floor) else panic("it's below the share price")
    return (capped, true)
  }

  (share_price.units.mul_div(part_paid, whole, :floor) else never, false)
}

// Whether each figure is the one that the rules give for this convertible.
pub spec fn Converted.follows(
  self,
  note: Convertible,
  shares_before: Int,
  share_price: Price,
  step: Int,
) -> Bool {
  require step > 0

  @holder == note.holder
    and @exempt == note.exempt
    and @balance.units * cent == rules.balance(note)
    and @price.units == rules.note_price(note, shares_before, share_price.units, step)
    and @capped == rules.is_capped(note, shares_before, share_price.units)
    and @shares * @price.units <= rules.balance(note) < (@shares + 1) * @price.units
}
