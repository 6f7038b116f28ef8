// When terms are refused, and when they have to get an answer.
part of rules

// ---- Terms that can't be priced or sold

// Whether any positive price fits, however small.
pub spec fn is_workable(terms: Terms) -> Bool {
  any price: Fraction { fits(terms, price) }
}

// Whether the terms have a share price, and each offer and convertible buys a share at it.
pub spec fn can_close(terms: Terms) -> Bool {
  any price: Int {
    is_share_price(terms, price)
      and terms.investments.all(offer => offer.amount.units * cent >= price)
      and terms.convertibles.all(note => 0 < price_for(terms, note, price) <= balance(note))
  }
}

// Some price fits, but only below `step`.
pub spec fn rounds_to_zero(terms: Terms, step: Int) -> Bool {
  is_workable(terms) and nothing_fits_from(terms, step)
}

// The share price rounds down to 0, but wouldn't with eight places.
pub spec fn needs_more_places(terms: Terms) -> Bool {
  rounds_to_zero(terms, price_step(terms)) and fits(terms, fraction(1))
}

// Whether `price` is the share price, and one of this investor's offers is less.
pub spec fn buys_no_share(terms: Terms, investor: Name, price: Int) -> Bool {
  is_share_price(terms, price)
    and terms.investments.any(
      offer => offer.investor == investor and offer.amount.units * cent < price
    )
}

pub spec fn prices_every_note(terms: Terms, price: Int) -> Bool {
  terms.convertibles.all(note => price_for(terms, note, price) > 0)
}

// Whether the terms have a share price, at which one of this holder's prices rounds down to 0.
pub spec fn converts_at_zero(terms: Terms, holder: Name) -> Bool {
  any price: Int {
    is_share_price(terms, price)
      and terms.convertibles.any(
        note => note.holder == holder and price_for(terms, note, price) == 0
      )
  }
}

// Whether they have one at which a convertible of this holder's pays `due` a share, and can't
// afford it.
pub spec fn converts_to_no_share(terms: Terms, holder: Name, due: Int) -> Bool {
  any price: Int {
    is_share_price(terms, price)
      and terms.convertibles.any(
        note => note.holder == holder
          and price_for(terms, note, price) == due
          and balance(note) < due
      )
  }
}

// ---- Mistakes

// Whether the terms describe a round, whether or not it can be priced.
pub spec fn is_sound(terms: Terms) -> Bool {
  has_sound_names(terms) and shares_before(terms) > 0 and has_enough_places(terms)
}

pub spec fn has_mistake(terms: Terms, mistake: Mistake) -> Bool {
  opaque
  match mistake {
    :no_founders => terms.founders.is_empty()
    :no_investments => terms.investments.is_empty()
    :no_whole_shares => shares_before(terms) == 0
    :repeated_class(name) => terms.preferred.count(class => class.name == name) > 1
    :unknown_founder(name) => terms.founders.has(name) and not holds_a_share(terms, name)
    :unknown_waiver(name) =>
      terms.waivers.has(name) and terms.preferred.all(class => class.name != name)
    :similar_names(a, b) => holders_names(terms).has(a)
      and holders_names(terms).has(b)
      and a != b
      and spelling_key(a) == spelling_key(b)
    :needs_places(name, places) => places > terms.price_places
      and are_enough_places(terms, places)
      and needs_places(terms, name, places)
  }
}

pub spec fn has_sound_names(terms: Terms) -> Bool {
  opaque
  terms.founders.size > 0
    and terms.investments.size > 0
    and terms.preferred.all_distinct(class => class.name)
    and (every name, _ in terms.waivers { terms.preferred.any(class => class.name == name) })
    and (every name in terms.founders { holds_a_share(terms, name) })
    and are_spelled_alike(holders_names(terms))
}

pub spec fn holds_a_share(terms: Terms, name: Name) -> Bool {
  held(terms.common, name) > 0 or terms.preferred.any(class => held(class.holders, name) > 0)
}

pub spec fn holders_names(terms: Terms) -> [Name] {
  terms.common.keys()
    + terms.preferred.flat_map(class => class.holders.keys())
    + terms.investments.map(offer => offer.investor)
    + terms.convertibles.map(note => note.holder)
}

pub spec fn are_spelled_alike(names: [Name]) -> Bool {
  every a in names, b in names { a == b or spelling_key(a) != spelling_key(b) }
}

pub spec fn has_enough_places(terms: Terms) -> Bool { are_enough_places(terms, terms.price_places) }

pub spec fn are_enough_places(terms: Terms, places: Places) -> Bool {
  every class in terms.preferred {
    if is_in_force(terms, class) { can_be_written(old_price(class), places) }
  }
}

// Whether a protected class of this name has a price that takes at least `places` to write.
pub spec fn needs_places(terms: Terms, name: Name, places: Places) -> Bool {
  places > 0
    and terms.preferred.any(
      class => class.name == name
        and is_in_force(terms, class)
        and not can_be_written(old_price(class), places - 1)
    )
}

pub spec fn can_be_written(price: Int, places: Places) -> Bool {
  opaque
  price % 10.power(8 - places) == 0
}

// ---- Sizes

// Terms this small never need more than 64 bits, however low their price goes. Most larger ones
// don't either.
pub spec fn is_of_ordinary_size(terms: Terms) -> Bool {
  all_money(terms) <= 10_000_000_000 * 100 * cent
    and plain_shares(terms) + terms.pool.available <= 1_000_000_000_000_000_000
    and terms.pool.target_percent <= 80
}

pub spec fn all_money(terms: Terms) -> Int {
  claim result >= post_money(terms) + earlier_money(terms)

  post_money(terms) + earlier_money(terms) * highest_markup(terms.convertibles, terms.pre_money)
}

pub spec fn earlier_money(terms: Terms) -> Int {
  terms.preferred.sum(class => invested(class)) + terms.convertibles.sum(note => balance(note))
}

// The share price is at most this many times what anyone in the round pays.
pub spec fn highest_markup(notes: [Convertible], valuation: Amount) -> Int {
  claim result >= 1 and notes.all(note => markup(note, valuation) <= result)

  last = notes.last() else return 1
  max(highest_markup(notes[..notes.size - 1], valuation), markup(last, valuation))
}

// It's doubled, since rounding down can take nearly half off a convertible's price.
pub spec fn markup(note: Convertible, valuation: Amount) -> Int {
  opaque

  claim result >= 1

  by_cap = if note.cap is some(cap) { valuation.units.ceil_div(cap.units) } else { 1 }
  2 * max(by_cap, whole.ceil_div(whole - note.discount_percent.units))
}
