// What the investors and the convertibles' holders pay for a share, and what they get.
part of rules

// ---- What each buyer gets

pub spec fn are_fair_purchases(offers: [Investment], purchases: [Purchase], price: Price) -> Bool {
  purchases.size == offers.size
    and every i, offer in offers { is_fair_purchase(offer, purchases[i], price) }
}

// The investor pays for their shares, up to the next cent, with no more than they offered, and
// couldn't afford another.
pub spec fn is_fair_purchase(offer: Investment, bought: Purchase, price: Price) -> Bool {
  bought.investor == offer.investor
    and bought.exempt == offer.exempt
    and bought.shares * price.units <= bought.paid.units * cent
    and (bought.paid.units - 1) * cent < bought.shares * price.units
    and bought.paid <= offer.amount
    and offer.amount.units * cent < (bought.shares + 1) * price.units
}

// `Converted.follows` is with its type, in src/convertibles.stet.
pub spec fn are_fairly_converted(terms: Terms, converted: [Converted], price: Price) -> Bool {
  converted.size == terms.convertibles.size and every i, note in terms.convertibles {
    converted[i].follows(note, shares_before(terms), price, price_step(terms))
  }
}

pub spec fn overcharges_no_note(terms: Terms, outcome: Outcome) -> Bool {
  outcome.convertibles.size == terms.convertibles.size and every i, note in terms.convertibles {
    is_not_overcharged(note, outcome.convertibles[i], outcome)
  }
}

// The holder pays no more than the share price, the discount or the cap allows, and couldn't afford
// another share.
spec fn is_not_overcharged(note: Convertible, converted: Converted, outcome: Outcome) -> Bool {
  paid = converted.price.units
  converted.price <= outcome.price
    and paid * whole <= outcome.price.units * (whole - note.discount_percent.units)
    and (if note.cap is some(cap) { paid * outcome.before.total <= cap.units * cent } else { true })
    and converted.balance >= note.amount
    and converted.balance.units * cent < (converted.shares + 1) * paid
}

// ---- A convertible's balance and price

// A convertible's amount with its interest, to the nearest cent.
pub spec fn balance(note: Convertible) -> Int {
  opaque

  claim result >= note.amount.units * cent

  interest = note.interest else return note.amount.units * cent
  earned = Fraction {
    over: note.amount.units * interest.percent.units * interest.days,
    under: whole * 365,
  }

  (note.amount.units + earned.nearest()) * cent
}

pub spec fn price_for(terms: Terms, note: Convertible, price: Int) -> Int {
  note_price(note, shares_before(terms), price, price_step(terms))
}

// What a convertible pays for a share, in a round whose share price is `price`.
pub spec fn note_price(note: Convertible, shares: Int, price: Int, step: Int) -> Int {
  require step > 0

  exact_note_price(note, shares, fraction(price)).rounded_down(step)
}

// A convertible's price, unrounded, in a company that had `shares` before the round.
pub spec fn exact_note_price(note: Convertible, shares: Int, price: Fraction) -> Fraction {
  opaque

  claim if price.over > 0 { result.over > 0 }

  discounted = discounted_price(note, price)
  capped = cap_price(note, shares) else return discounted
  if discounted.at_most(capped) { discounted } else { capped }
}

pub spec fn discounted_price(note: Convertible, price: Fraction) -> Fraction {
  price.times(Fraction { over: whole - note.discount_percent.units, under: whole })
}

pub spec fn cap_price(note: Convertible, shares: Int) -> Fraction? {
  cap = try note.cap
  if shares > 0 { Fraction { over: cap.units * cent, under: shares } } else { none }
}

pub spec fn is_capped(note: Convertible, shares: Int, price: Int) -> Bool {
  cap_price(note, shares) is some(capped)
    and not discounted_price(note, fraction(price)).at_most(capped)
}
