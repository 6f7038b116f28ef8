// Why counting worth, as the search does, agrees with counting shares, as the rules do.
part of pricing

proof fn follows_the_rules(equation: Equation, counted_whole: Equation, terms: Terms) {
  require equation.describes(terms)
  require counted_whole == Equation { ..equation, fixed_shares: equation.whole_shares, series: [] }

  claim every price: Fraction {
    rules.fits_with_fractions(terms, price) == (price.over > 0 and equation.fits(price))
  } by {
    if price.over > 0 { fits_by_the_rules(equation, terms, price) }
  }

  claim every price: Fraction {
    rules.fits_whole(terms, price) == (price.over > 0 and counted_whole.fits(price))
  } by {
    if price.over > 0 {
      fits_whole_by_the_rules(equation, counted_whole, terms, price)
    }
  }

  claim every price: Fraction {
    if price.over > 0 and equation.fits(price) { rules.fits(terms, price) }
  } by {
    rules.whole_shares_fit_too(terms, price)
  }

  claim every low: Fraction, high: Fraction {
    if low.at_most(high) and equation.fits(high) { equation.fits(low) }
  } by {
    lower_prices_fit(equation, low, high)
  }

  claim every low: Fraction, high: Fraction {
    if low.at_most(high) and counted_whole.fits(high) { counted_whole.fits(low) }
  }
}

proof fn the_cheapest_buyer_decides(equation: Equation, terms: Terms, price: Fraction) {
  spec buyers = equation.funding
  spec rounded = price.rounded_down(rules.price_step(terms))

  require equation.describes(terms), rules.has_enough_places(terms)

  claim rules.sets_off_no_adjustable_class(terms, price) == equation.series.all(
    series => not series.clause.is_adjustable()
      or not buyers.undercuts(series.clause.conversion_price.units, rounded)
  )

  prove every class in terms.preferred {
    if rules.is_adjustable(terms, class) {
      rules.prices_nothing_below(terms, rounded, rules.old_price(class))
        == not buyers.undercuts(rules.old_price(class), rounded)
    }
  } by {
    funding.undercuts_by_the_rules(buyers, terms, rules.old_price(class), rounded)
  }
}

proof fn fits_whole_by_the_rules(
  equation: Equation,
  counted_whole: Equation,
  terms: Terms,
  price: Fraction,
) {
  require equation.describes(terms), price.over > 0
  require counted_whole == Equation { ..equation, fixed_shares: equation.whole_shares, series: [] }
  claim rules.fits_whole(terms, price) == counted_whole.fits(price)

  shares = fraction(rules.base_shares(terms, :narrow_based))
  worth = shares.times(share_worth(equation.funding.scaled(price)))
  room = equation.room(price)
  the_room_decides(equation, terms, shares, worth, price)
  prove rules.fits_whole(terms, price) == worth.at_most(room)
  prove counted_whole.room(price) == Fraction { over: room.over - worth.over, under: price.under }
  fractions.mul_keeps_order(worth.over, room.over, price.under)
}

proof fn fits_by_the_rules(equation: Equation, terms: Terms, price: Fraction) {
  require equation.describes(terms), price.over > 0
  claim rules.fits_with_fractions(terms, price) == equation.fits(price)

  shares = rules.preferred_shares(terms, price)
  worths = equation.preferred_worths(price)
  each_worth = share_worth(equation.funding.scaled(price))
  prove every i in 0..shares.size { worths[i].equals(shares[i].times(each_worth)) } by {
    worth_is_the_textbooks(equation.series[i], equation.funding, terms, price)
  }

  fractions.sum_scales(shares, worths, each_worth)
  the_room_decides(equation, terms, fractions.sum(shares), fractions.sum(worths), price)
}

spec fn share_worth(price: Fraction) -> Fraction { price.times(fraction(whole)) }

// What a class's shares are worth, if its protection gives `after_floor` before its waiver.
spec fn textbook_worth(series: Series, after_floor: Fraction, price: Fraction) -> Fraction {
  require after_floor.over > 0

  fraction(series.shares * series.issue_price.units)
    .divided_by(series.clause.promise().after_waiver(after_floor))
    .times(share_worth(price))
}

proof fn worth_is_the_textbooks(series: Series, buyers: Funding, terms: Terms, price: Fraction) {
  spec invested = series.shares * series.issue_price.units

  require price.over > 0, buyers.describes(terms)

  claim series.worth_at(buyers, price).equals(
    fraction(invested)
      .divided_by(series.clause.promise().exact_price(rules.sales_at(terms, price)))
      .times(share_worth(buyers.scaled(price)))
  )

  promise = series.clause.promise()
  sales = rules.sales_at(terms, price)
  scaled = buyers.scaled(price)
  formula = promise.formula_price(sales)
  formula_worth_is_the_textbooks(series, buyers, terms, price)
  prove series.worth_at(buyers, price)
      .equals(textbook_worth(series, promise.price_after_floor(sales), scaled)) by {
    if series.clause.floor is some(floor) {
      the_lower_worth_has_the_higher_price(
        series,
        floor,
        formula,
        series.formula_worth_at(buyers, price),
        scaled,
      )
    }
  }
}

proof fn the_lower_worth_has_the_higher_price(
  series: Series,
  floor: Price,
  formula: Fraction,
  by_formula: Fraction,
  price: Fraction,
) {
  spec least = fraction(floor.units)

  require price.over > 0,
    formula.over > 0,
    by_formula.equals(textbook_worth(series, formula, price))

  claim fractions.lower(by_formula, floor_worth(series, floor, price))
    .equals(textbook_worth(series, if least.at_most(formula) { formula } else { least }, price))

  at_floor = floor_worth(series, floor, price)
  floor_worth_is_the_textbooks(series, floor, price)
  if least.at_most(formula) {
    a_higher_price_gives_less_worth(series, least, formula, price)

    // The formula has the higher price here, so its worth is the lower one.
    fractions.lower_of_equals(
      by_formula,
      textbook_worth(series, formula, price),
      at_floor,
      textbook_worth(series, least, price),
    )
  } else {
    // The floor is the higher price here.
    a_higher_price_gives_less_worth(series, formula, least, price)

    // So its worth is the lower one.
    fractions.lower_of_equals(
      at_floor,
      textbook_worth(series, least, price),
      by_formula,
      textbook_worth(series, formula, price),
    )
  }
}

proof fn a_higher_price_gives_less_worth(
  series: Series,
  low: Fraction,
  high: Fraction,
  price: Fraction,
) {
  require price.over > 0, low.over > 0, high.over > 0, low.at_most(high)
  claim textbook_worth(series, high, price).at_most(textbook_worth(series, low, price))

  promise = series.clause.promise()
  rules.a_waiver_keeps_order(promise, low, high)
}

proof fn floor_worth_is_the_textbooks(series: Series, floor: Price, price: Fraction) {
  require price.over > 0
  claim floor_worth(series, floor, price)
    .equals(textbook_worth(series, fraction(floor.units), price))

  conversion.waiver_in_one_formula(
    series.clause.promise(),
    fraction(floor.units),
    fraction(floor.units),
  )
}

proof fn formula_worth_is_the_textbooks(
  series: Series,
  buyers: Funding,
  terms: Terms,
  price: Fraction,
) {
  spec formula = series.clause.promise().formula_price(rules.sales_at(terms, price))

  require price.over > 0, buyers.describes(terms)

  claim series.formula_worth_at(buyers, price)
    .equals(textbook_worth(series, formula, buyers.scaled(price)))

  invested = series.shares * series.issue_price.units
  promise = series.clause.promise()
  sales = rules.sales_at(terms, price)
  sold = series.sold_at(buyers, price)
  scaled = buyers.scaled(price)
  funding.counts_by_the_rules(buyers, terms, promise, price)
  revised = promise.after_waiver(formula)
  paid = series.paid(sold) * whole * scaled.over
  shortfall = (sold.worth * promise.old_price - sold.money * scaled.over) * series.clause.honored
  prove revised.over * (paid + shortfall) == paid * promise.old_price * revised.under by {
    if sold.money == 0 {
      rules.a_sale_never_raises_a_price(promise, sales)
    } else {
      conversion.in_one_formula(
        promise,
        sales,
        Fraction { over: sold.worth, under: scaled.over },
        sold.money,
      )
    }
  }

  worth = formula_worth(series, sold, scaled)
  shares_times_price(worth, revised, scaled, invested, paid * promise.old_price, paid + shortfall)
}

proof fn shares_times_price(
  worth: Fraction,
  revised: Fraction,
  price: Fraction,
  invested: Int,
  over: Int,
  under: Int,
) {
  require revised.over > 0, revised.over * under == over * revised.under
  require worth.over == invested * under, worth.under * whole * price.over == over * price.under
  claim worth.equals(fraction(invested).divided_by(revised).times(share_worth(price)))
}

proof fn the_room_decides(
  equation: Equation,
  terms: Terms,
  shares: Fraction,
  worth: Fraction,
  price: Fraction,
) {
  spec others = rules.other_shares(terms, price)
  spec scaled = equation.funding.scaled(price)

  require equation.describes(terms), price.over > 0, worth.equals(shares.times(share_worth(scaled)))

  claim worth.at_most(equation.room(price))
    == shares.plus(others).times(price).at_most(fraction(rules.pre_money(terms)))

  scale = equation.funding.scale.value()
  room_is_the_textbooks(equation, terms, price)
  shares_fit_as_their_worth_does(
    shares,
    worth,
    others,
    equation.room(price),
    scaled,
    rules.pre_money(terms) * scale,
  )
}

proof fn room_is_the_textbooks(equation: Equation, terms: Terms, price: Fraction) {
  spec others = rules.other_shares(terms, price)
  spec scale = equation.funding.scale.value()

  require equation.describes(terms), price.over > 0

  claim equation.room(price)
    .plus(others.times(share_worth(equation.funding.scaled(price))))
    .equals(fraction(rules.pre_money(terms) * scale * whole))

  pool = rules.pool_shares(terms, price)
  at_target = rules.post_money(terms) * terms.pool.target_percent.units * price.under
  pool_worth = max(terms.pool.available * price.over * whole, at_target)
  prove pool.over * price.over * whole == pool_worth * pool.under

  notes = fractions.sum(rules.note_shares(terms.convertibles, rules.shares_before(terms), price))
  notes_worth = equation.funding.notes_worth_at(price)
  funding.notes_by_the_rules(equation.funding, terms, price)
  taken =
    (rules.plain_shares(terms) * price.over * whole + pool_worth) * scale + notes_worth * whole
  prove others == fraction(rules.plain_shares(terms)).plus(pool).plus(notes)
  prove others.over * price.over * scale * whole == taken * others.under

  room = equation.room(price)
  prove room.under == price.under
    and room.over == rules.pre_money(terms) * price.under * whole * scale - taken
}

proof fn shares_fit_as_their_worth_does(
  shares: Fraction,
  worth: Fraction,
  others: Fraction,
  room: Fraction,
  price: Fraction,
  pre_money: Int,
) {
  spec others_worth = others.times(share_worth(price))
  spec budget = fraction(pre_money * whole)

  require worth.equals(shares.times(share_worth(price))), room.plus(others_worth).equals(budget)

  claim worth.at_most(room) == shares.plus(others).times(price).at_most(fraction(pre_money))

  fractions.mul_keeps_order(
    worth.over * room.under,
    room.over * worth.under,
    others_worth.under * others_worth.under,
  )
  fractions.equals_compare_alike(
    worth.plus(others_worth),
    shares.plus(others).times(share_worth(price)),
    room.plus(others_worth),
    budget,
  )
}
