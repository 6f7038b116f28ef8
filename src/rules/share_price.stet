// Which share prices fit in the valuation, and which of them is the round's.
part of rules

// ---- Fitting

// The highest price that fits, rounded down to a step.
pub spec fn is_share_price(terms: Terms, price: Int) -> Bool {
  opaque
  price % price_step(terms) == 0
    and fits(terms, fraction(price))
    and nothing_fits_from(terms, price + price_step(terms))
}

spec fn nothing_fits_from(terms: Terms, lowest: Int) -> Bool {
  every price: Fraction {
    if fraction(lowest).at_most(price) { not fits(terms, price) }
  }
}

// A price can fit although one just below it doesn't.
pub spec fn fits(terms: Terms, price: Fraction) -> Bool {
  opaque

  claim if result { price.over > 0 and fits_whole(terms, price) } by {
    whole_shares_fit_too(terms, price)
  }

  if sets_off_no_adjustable_class(terms, price) {
    fits_whole(terms, price)
  } else {
    fits_with_fractions(terms, price)
  }
}

// Whether the price is positive, and the valuation pays for the pool, the convertibles and the
// earlier shares, which are counted whole as they are in the ownership before the round.
pub spec fn fits_whole(terms: Terms, price: Fraction) -> Bool {
  opaque

  claim if result { price.over > 0 }

  if price.over <= 0 { return false }
  others = other_shares(terms, price)
  shares = fraction(base_shares(terms, :narrow_based)).plus(others)
  shares.times(price).at_most(fraction(pre_money(terms)))
}

// Whether the price is positive, and the valuation pays for the earlier shares, the extra shares
// that this price triggers, the convertibles and the pool. Shares may be fractional here.
pub spec fn fits_with_fractions(terms: Terms, price: Fraction) -> Bool {
  opaque

  claim if result { price.over > 0 }

  if price.over <= 0 { return false }
  others = other_shares(terms, price)
  shares = fractions.sum(preferred_shares(terms, price)).plus(others)
  shares.times(price).at_most(fraction(pre_money(terms)))
}

// A class that's at its floor may still be set off at such a price, and be `floored`.
pub spec fn sets_off_no_adjustable_class(terms: Terms, price: Fraction) -> Bool {
  opaque
  rounded = price.rounded_down(price_step(terms))
  every class in terms.preferred {
    if is_adjustable(terms, class) { prices_nothing_below(terms, rounded, old_price(class)) }
  }
}

pub spec fn prices_nothing_below(terms: Terms, price: Int, limit: Int) -> Bool {
  opaque
  terms.investments.all(offer => offer.exempt or limit <= price)
    and terms.convertibles.all(note => note.exempt or limit <= price_for(terms, note, price))
}

// ---- The shares at a price, before anything is rounded

pub spec fn preferred_shares(terms: Terms, price: Fraction) -> [Fraction] {
  require price.over > 0

  sales = sales_at(terms, price)
  terms.preferred.map(
    class => fraction(invested(class)).divided_by(promise(terms, class).exact_price(sales))
  )
}

// What the round sells at a share price, before anything is rounded.
pub spec fn sales_at(terms: Terms, price: Fraction) -> [Sale] {
  require price.over > 0

  terms.convertibles.map(note => note_sale(note, shares_before(terms), price))
    + [Sale { money: non_exempt_money(terms), price }]
}

pub spec fn note_sale(note: Convertible, shares: Int, price: Fraction) -> Sale {
  require price.over > 0

  money = if note.exempt { 0 } else { balance(note) }
  Sale { money, price: exact_note_price(note, shares, price) }
}

// All the shares that the valuation covers, but the preferred ones.
pub spec fn other_shares(terms: Terms, price: Fraction) -> Fraction {
  opaque

  require price.over > 0

  converted = fractions.sum(note_shares(terms.convertibles, shares_before(terms), price))
  fraction(plain_shares(terms)).plus(pool_shares(terms, price)).plus(converted)
}

pub spec fn note_shares(notes: [Convertible], shares: Int, price: Fraction) -> [Fraction] {
  require price.over > 0

  notes.map(note => fraction(balance(note)).divided_by(exact_note_price(note, shares, price)))
}

pub spec fn pool_shares(terms: Terms, price: Fraction) -> Fraction {
  opaque

  require price.over > 0

  all_shares = fraction(post_money(terms)).divided_by(price)
  at_target = all_shares.times(Fraction { over: terms.pool.target_percent.units, under: whole })
  as_it_is = fraction(terms.pool.available)
  if at_target.at_most(as_it_is) { as_it_is } else { at_target }
}

// ---- The valuation, and the other money in the terms

pub spec fn has_its_valuation(outcome: Outcome) -> Bool {
  shares = outcome.after.total - outcome.purchases.sum(bought => bought.shares)
  is_rounded(outcome.effective_pre_money.units, shares * outcome.price.units, cent)
}

// What a class's shares cost when they were issued.
pub spec fn invested(class: PreferredClass) -> Int {
  claim 0 <= class.holders.values().sum() <= result

  class.holders.values().sum() * class.issue_price.units
}

pub spec fn pre_money(terms: Terms) -> Int { terms.pre_money.units * cent }

pub spec fn post_money(terms: Terms) -> Int {
  pre_money(terms) + terms.investments.sum(offer => offer.amount.units) * cent
}

pub spec fn non_exempt_money(terms: Terms) -> Int {
  terms.investments.sum(offer => if offer.exempt { 0 } else { offer.amount.units }) * cent
}
