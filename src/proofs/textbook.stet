// Why counting worth, as the search does, agrees with counting shares, as the rules do.
part of pricing

// `untriggered` has the preferred shares among its plain ones, counted whole.
proof fn follows_the_rules(equation: Equation, untriggered: Equation, terms: Terms) {
  require equation.describes(terms)
  require untriggered == Equation { ..equation, plain_shares: equation.whole_shares, series: [] }

  claim every price: Fraction {
    rules.fits_with_fractions(terms, price) == (price.over > 0 and equation.fits(price))
  } by {
    if price.over > 0 { fits_by_the_rules(equation, terms, price) }
  }

  claim every price: Fraction {
    rules.fits_whole(terms, price) == (price.over > 0 and untriggered.fits(price))
  } by {
    if price.over > 0 { fits_whole_by_the_rules(equation, untriggered, terms, price) }
  }

  claim every price: Fraction {
    if price.over > 0 and equation.fits(price) { rules.fits(terms, price) }
  } by {
    rules.whole_shares_fit_too(terms, price)
  }

  claim every low: Fraction, high: Fraction {
    if low.at_most(high) and equation.fits(high) { equation.fits(low) }
  } by {
    lower_prices_fit(equation, low, high)
  }

  claim every low: Fraction, high: Fraction {
    if low.at_most(high) and untriggered.fits(high) { untriggered.fits(low) }
  }
}

proof fn fits_whole_by_the_rules(
  equation: Equation,
  untriggered: Equation,
  terms: Terms,
  price: Fraction,
) {
  require equation.describes(terms), price.over > 0
  require untriggered == Equation { ..equation, plain_shares: equation.whole_shares, series: [] }
  claim rules.fits_whole(terms, price) == untriggered.fits(price)

  shares = fraction(rules.base_shares(terms, :narrow_based))
  worth = shares.times(share_worth(price))
  others = rules.other_shares(terms, price)
  room = equation.room(price)
  room_is_the_textbooks(equation, terms, price)
  shares_fit_as_their_worth_does(shares, worth, others, room, price, rules.pre_money(terms))
  prove rules.fits_whole(terms, price) == worth.at_most(room)
  fractions.mul_keeps_order(worth.over, room.over, price.under)
}

proof fn fits_by_the_rules(equation: Equation, terms: Terms, price: Fraction) {
  require equation.describes(terms), price.over > 0
  claim rules.fits_with_fractions(terms, price) == equation.fits(price)

  shares = rules.preferred_shares(terms, price)
  worths = equation.preferred_worths(price)
  prove every i in 0..shares.size { worths[i].equals(shares[i].times(share_worth(price))) } by {
    worth_is_the_textbooks(equation.series[i], equation.funding, terms, price)
  }

  fractions.sum_scales(shares, worths, share_worth(price))
  others = rules.other_shares(terms, price)
  room_is_the_textbooks(equation, terms, price)
  shares_fit_as_their_worth_does(
    fractions.sum(shares),
    fractions.sum(worths),
    others,
    equation.room(price),
    price,
    rules.pre_money(terms),
  )
}

spec fn share_worth(price: Fraction) -> Fraction { price.times(fraction(whole)) }

proof fn worth_is_the_textbooks(series: Series, buyers: Funding, terms: Terms, price: Fraction) {
  spec revised = series.clause.promise().exact_price(rules.sales_at(terms, price))
  spec invested = series.shares * series.issue_price.units

  require price.over > 0

  claim series.worth_at(buyers, price)
    .equals(fraction(invested).divided_by(revised).times(share_worth(buyers.scaled(price))))
}

proof fn room_is_the_textbooks(equation: Equation, terms: Terms, price: Fraction) {
  spec others = rules.other_shares(terms, price)

  require equation.describes(terms), price.over > 0

  claim equation.room(price)
    .plus(others.times(share_worth(price)))
    .equals(fraction(rules.pre_money(terms) * whole))

  pool = rules.pool_shares(terms, price)
  at_target = rules.post_money(terms) * terms.pool.target_percent.units * price.under
  pool_worth = max(terms.pool.available * price.over * whole, at_target)
  prove pool.over * price.over * whole == pool_worth * pool.under

  room = equation.room(price)
  prove room.under == price.under
    and room.over
      == (rules.pre_money(terms) * price.under - rules.plain_shares(terms) * price.over) * whole
        - pool_worth
}

proof fn shares_fit_as_their_worth_does(
  shares: Fraction,
  worth: Fraction,
  others: Fraction,
  room: Fraction,
  price: Fraction,
  pre_money: Int,
) {
  spec others_worth = others.times(share_worth(price))
  spec budget = fraction(pre_money * whole)

  require worth.equals(shares.times(share_worth(price))), room.plus(others_worth).equals(budget)

  claim worth.at_most(room) == shares.plus(others).times(price).at_most(fraction(pre_money))

  fractions.mul_keeps_order(
    worth.over * room.under,
    room.over * worth.under,
    others_worth.under * others_worth.under,
  )
  fractions.equals_compare_alike(
    worth.plus(others_worth),
    shares.plus(others).times(share_worth(price)),
    room.plus(others_worth),
    budget,
  )
}
