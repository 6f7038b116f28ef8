// What the investors and the convertibles' holders pay for a share, and what they get.
part of rules

// ---- A convertible's balance and price

// A convertible's amount with its interest, to the nearest cent.
pub spec fn balance(note: Convertible) -> Int {
  opaque

  claim result >= note.amount.units * cent

  interest = note.interest else return note.amount.units * cent
  earned = Fraction {
    over: note.amount.units * interest.percent.units * interest.days,
    under: whole * 365,
  }

  (note.amount.units + earned.nearest()) * cent
}

pub spec fn price_for(terms: Terms, note: Convertible, price: Int) -> Int {
  note_price(note, shares_before(terms), price, price_step(terms))
}

// What a convertible pays for a share, in a round whose share price is `price`.
pub spec fn note_price(note: Convertible, shares: Int, price: Int, step: Int) -> Int {
  require step > 0

  exact_note_price(note, shares, fraction(price)).rounded_down(step)
}

// A convertible's price, unrounded, in a company that had `shares` before the round.
pub spec fn exact_note_price(note: Convertible, shares: Int, price: Fraction) -> Fraction {
  opaque

  claim if price.over > 0 { result.over > 0 }

  discounted = discounted_price(note, price)
  capped = cap_price(note, shares) else return discounted
  if discounted.at_most(capped) { discounted } else { capped }
}

pub spec fn discounted_price(note: Convertible, price: Fraction) -> Fraction {
  price.times(Fraction { over: whole - note.discount_percent.units, under: whole })
}

pub spec fn cap_price(note: Convertible, shares: Int) -> Fraction? {
  cap = try note.cap
  if shares > 0 { Fraction { over: cap.units * cent, under: shares } } else { none }
}

pub spec fn is_capped(note: Convertible, shares: Int, price: Int) -> Bool {
  cap_price(note, shares) is some(capped)
    and not discounted_price(note, fraction(price)).at_most(capped)
}
