// Why counting worth, as the search does, agrees with counting shares, as the rules do.
part of pricing

// `untriggered` has the preferred shares among its plain ones, counted whole.
proof fn follows_the_rules(equation: Equation, untriggered: Equation, terms: Terms) {
  require equation.describes(terms)
  require untriggered == Equation { ..equation, plain_shares: equation.whole_shares, series: [] }

  claim every price: Fraction {
    rules.fits_with_fractions(terms, price) == (price.over > 0 and equation.fits(price))
  } by {
    if price.over > 0 { fits_by_the_rules(equation, terms, price) }
  }

  claim every price: Fraction {
    rules.fits_whole(terms, price) == (price.over > 0 and untriggered.fits(price))
  } by {
    if price.over > 0 { fits_whole_by_the_rules(equation, untriggered, terms, price) }
  }

  claim every price: Fraction {
    if price.over > 0 and equation.fits(price) { rules.fits(terms, price) }
  } by {
    rules.whole_shares_fit_too(terms, price)
  }

  claim every low: Fraction, high: Fraction {
    if low.at_most(high) and equation.fits(high) { equation.fits(low) }
  } by {
    lower_prices_fit(equation, low, high)
  }

  claim every low: Fraction, high: Fraction {
    if low.at_most(high) and untriggered.fits(high) { untriggered.fits(low) }
  }
}

proof fn fits_whole_by_the_rules(
  equation: Equation,
  untriggered: Equation,
  terms: Terms,
  price: Fraction,
) {
  require equation.describes(terms), price.over > 0
  require untriggered == Equation { ..equation, plain_shares: equation.whole_shares, series: [] }
  claim rules.fits_whole(terms, price) == untriggered.fits(price)

  shares = fraction(rules.base_shares(terms, :narrow_based))
  worth = shares.times(share_worth(price))
  others = fraction(rules.plain_shares(terms)).plus(rules.pool_shares(terms, price))
  room = equation.room(price)
  room_is_the_textbooks(equation, terms, price)
  shares_fit_as_their_worth_does(shares, worth, others, room, price, rules.pre_money(terms))
  prove rules.fits_whole(terms, price) == worth.at_most(room)
  fractions.mul_keeps_order(worth.over, room.over, price.under)
}

proof fn fits_by_the_rules(equation: Equation, terms: Terms, price: Fraction) {
  require equation.describes(terms), price.over > 0
  claim rules.fits_with_fractions(terms, price) == equation.fits(price)

  shares = rules.preferred_shares(terms, price)
  worths = equation.preferred_worths(price)
  prove every i in 0..shares.size { worths[i].equals(shares[i].times(share_worth(price))) } by {
    worth_is_the_textbooks(equation.series[i], rules.non_exempt_money(terms), price)
  }

  fractions.sum_scales(shares, worths, share_worth(price))
  others = fraction(rules.plain_shares(terms)).plus(rules.pool_shares(terms, price))
  room_is_the_textbooks(equation, terms, price)
  shares_fit_as_their_worth_does(
    fractions.sum(shares),
    fractions.sum(worths),
    others,
    equation.room(price),
    price,
    rules.pre_money(terms),
  )
}

spec fn share_worth(price: Fraction) -> Fraction { price.times(fraction(whole)) }

proof fn worth_is_the_textbooks(series: Series, money: Int, price: Fraction) {
  spec sold = fraction(money).divided_by(price)
  spec revised = series.clause.promise().exact_price([rules.Sale { money, price }])
  spec invested = series.shares * series.issue_price.units

  require money >= 0, price.over > 0

  claim series_worth(series, money, price)
    .equals(fraction(invested).divided_by(revised).times(share_worth(price)))

  old_price = series.clause.conversion_price.units
  if money == 0 or fraction(old_price).at_most(price) {
    prove revised == fraction(old_price)
  } else {
    conversion.in_one_formula(series.clause.promise(), [rules.Sale { money, price }], sold, money)
    paid = (series.clause.base_shares * old_price + money) * whole * price.over
    shortfall = money * (old_price * price.under - price.over) * series.clause.honored
    worth = series_worth(series, money, price)
    shares_times_price(worth, revised, price, invested, paid * old_price, paid + shortfall)
  }
}

proof fn shares_times_price(
  worth: Fraction,
  revised: Fraction,
  price: Fraction,
  invested: Int,
  over: Int,
  under: Int,
) {
  require revised.over > 0, revised.over * under == over * revised.under
  require worth.over == invested * under, worth.under * whole * price.over == over * price.under
  claim worth.equals(fraction(invested).divided_by(revised).times(share_worth(price)))
}

proof fn room_is_the_textbooks(equation: Equation, terms: Terms, price: Fraction) {
  spec others = fraction(rules.plain_shares(terms)).plus(rules.pool_shares(terms, price))

  require equation.describes(terms), price.over > 0

  claim equation.room(price)
    .plus(others.times(share_worth(price)))
    .equals(fraction(rules.pre_money(terms) * whole))

  pool = rules.pool_shares(terms, price)
  at_target = rules.post_money(terms) * terms.pool.target_percent.units * price.under
  pool_worth = max(terms.pool.available * price.over * whole, at_target)
  prove pool.over * price.over * whole == pool_worth * pool.under

  room = equation.room(price)
  prove room.under == price.under
    and room.over
      == (rules.pre_money(terms) * price.under - rules.plain_shares(terms) * price.over) * whole
        - pool_worth
}

proof fn shares_fit_as_their_worth_does(
  shares: Fraction,
  worth: Fraction,
  others: Fraction,
  room: Fraction,
  price: Fraction,
  pre_money: Int,
) {
  spec others_worth = others.times(share_worth(price))
  spec budget = fraction(pre_money * whole)

  require worth.equals(shares.times(share_worth(price))), room.plus(others_worth).equals(budget)

  claim worth.at_most(room) == shares.plus(others).times(price).at_most(fraction(pre_money))

  fractions.mul_keeps_order(
    worth.over * room.under,
    room.over * worth.under,
    others_worth.under * others_worth.under,
  )
  fractions.equals_compare_alike(
    worth.plus(others_worth),
    shares.plus(others).times(share_worth(price)),
    room.plus(others_worth),
    budget,
  )
}
