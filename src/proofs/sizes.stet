// Why a round's shares are worth no more than all of the money in its terms.
part of rules

pub proof fn a_class_is_worth_what_it_cost(class: PreferredClass, conversion_price: Int) {
  require conversion_price > 0
  claim class_shares(class, conversion_price) * conversion_price <= invested(class)

  fractions_are_dropped(class.holders.values(), class.issue_price.units, conversion_price)
}

proof fn fractions_are_dropped(counts: [Shares], issue_price: Int, conversion_price: Int) {
  require issue_price > 0, conversion_price > 0
  claim counts.sum(shares => converted(shares, issue_price, conversion_price)) * conversion_price
    <= counts.sum() * issue_price

  if counts.last() is some(last) {
    fractions_are_dropped(counts[..counts.size - 1], issue_price, conversion_price)
  }
}

pub proof fn shares_before_are_few(terms: Terms) {
  claim if is_of_ordinary_size(terms) { shares_before(terms) <= Int.max_value() }

  prove every class in terms.preferred {
    class_shares(class, old_price(class)) <= invested(class)
  } by {
    a_class_is_worth_what_it_cost(class, old_price(class))
  }
}

pub proof fn whole_shares_fit_too(terms: Terms, price: Fraction) {
  claim if fits_with_fractions(terms, price) { fits_whole(terms, price) }

  if fits_with_fractions(terms, price) {
    sales = sales_at(terms, price)
    counts = terms.preferred.map(class => class_shares(class, old_price(class)))
    shares = preferred_shares(terms, price)
    prove every i in 0..shares.size { fraction(counts[i]).at_most(shares[i]) } by {
      a_class_loses_no_shares(terms, terms.preferred[i], sales)
    }

    fractions.sum_is_at_least(counts, shares)
    others = other_shares(terms, price)
    fewer_shares_fit(
      fraction(counts.sum()),
      fractions.sum(shares),
      others,
      price,
      fraction(pre_money(terms)),
    )
  }
}

pub proof fn shares_before_fit(terms: Terms, price: Int) {
  claim if fits_whole(terms, fraction(price)) { shares_before(terms) * price <= pre_money(terms) }

  if fits_whole(terms, fraction(price)) {
    preferred = fraction(base_shares(terms, :narrow_based))
    others = other_shares(terms, fraction(price))
    all_shares = preferred.plus(others)
    before = fraction(shares_before(terms))
    other_shares_include_the_earlier_ones(terms, fraction(price))
    fractions.at_most_is_transitive(
      before.times(fraction(price)),
      all_shares.times(fraction(price)),
      fraction(pre_money(terms)),
    )
  }
}

proof fn other_shares_include_the_earlier_ones(terms: Terms, price: Fraction) {
  require price.over > 0
  claim fraction(plain_shares(terms) + terms.pool.available).at_most(other_shares(terms, price))

  converted = note_shares(terms.convertibles, shares_before(terms), price)
  fractions.sum_is_at_least(converted.map(_ => 0), converted)
  fractions.plus_keeps_order(
    fraction(plain_shares(terms) + terms.pool.available),
    fraction(plain_shares(terms)).plus(pool_shares(terms, price)),
    fraction(0),
    fractions.sum(converted),
  )
}

proof fn a_class_loses_no_shares(terms: Terms, class: PreferredClass, sales: [Sale]) {
  spec revised = promise(terms, class).exact_price(sales)
  spec before = class_shares(class, old_price(class))

  claim fraction(before).at_most(fraction(invested(class)).divided_by(revised))

  a_class_is_worth_what_it_cost(class, old_price(class))
  the_formula_never_raises_a_price(promise(terms, class), sales)
  mul_monotonic(revised.over, old_price(class) * revised.under, before)
}

pub proof fn a_markup_is_bounded(
  note: Convertible,
  shares: Int,
  valuation: Amount,
  price: Int,
  step: Int,
) {
  spec due = note_price(note, shares, price, step)

  require step > 0, price > 0, due > 0, shares * price <= valuation.units * cent

  claim price <= due * markup(note, valuation)

  unrounded = exact_note_price(note, shares, fraction(price))

  // A price of at least one step has lost less than half by rounding.
  prove unrounded.over <= 2 * due * unrounded.under
  most = markup(note, valuation)
  if note.cap is some(cap) and is_capped(note, shares, price) {
    prove price * cap.units <= 2 * due * valuation.units by {
      mul_monotonic(cap.units * cent, 2 * due * shares, price)
    }

    mul_monotonic(2 * valuation.units, most * cap.units, due)
  } else {
    part_paid = whole - note.discount_percent.units
    mul_monotonic(2 * whole, most * part_paid, due)
    fractions.mul_keeps_order(price, due * most, part_paid)
  }
}

pub proof fn earlier_shares_are_paid_for(
  terms: Terms,
  conversion_prices: [Price],
  price: Int,
  most: Int,
) {
  require fits(terms, fraction(price)), conversion_prices.size == terms.preferred.size, most > 0
  require every i, class in terms.preferred {
    conversion_prices[i].units * most >= price or conversion_prices[i].units == old_price(class)
  }

  claim (earlier_shares(terms, conversion_prices) + terms.pool.available) * price
    <= pre_money(terms) + terms.preferred.sum(class => invested(class)) * most

  shares_before_fit(terms, price)
  extra_shares_are_paid_for(terms.preferred, conversion_prices, price, most, terms.preferred.size)
}

proof fn extra_shares_are_paid_for(
  classes: [PreferredClass],
  conversion_prices: [Price],
  price: Int,
  most: Int,
  count: Int,
) {
  require price > 0, most > 0, 0 <= count <= classes.size, conversion_prices.size == classes.size
  require every i, class in classes {
    conversion_prices[i].units * most >= price or conversion_prices[i].units == old_price(class)
  }

  claim range_list(0, count).sum(i => class_shares(classes[i], conversion_prices[i].units)) * price
    <= classes[..count].sum(class => class_shares(class, old_price(class))) * price
      + classes[..count].sum(class => invested(class)) * most

  if count > 0 {
    extra_shares_are_paid_for(classes, conversion_prices, price, most, count - 1)
    last = classes[count - 1]
    revised = conversion_prices[count - 1].units
    a_class_is_worth_what_it_cost(last, revised)
    mul_monotonic(class_shares(last, revised) * revised, invested(last), most)
    if revised * most >= price {
      mul_monotonic(price, revised * most, class_shares(last, revised))
    }

    prove class_shares(last, revised) * price
      <= class_shares(last, old_price(last)) * price + invested(last) * most
  }
}
