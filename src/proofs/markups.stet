// How the buyers' markups move with the share price.
part of funding

proof fn the_trigger_decides(
  buyer: Buyer,
  limit: Int,
  scale: Int,
  step: Int,
  trigger: Int,
  price: Fraction,
) {
  spec rounded = price.rounded_down(step)

  require limit > 0, scale > 0, step > 0, trigger % step == 0, buyer.slope.value() * limit <= scale
  require (trigger - step) * scale < buyer.flat.value() * limit <= trigger * scale

  claim buyer.is_below(limit, scale, fraction(rounded)) == not fraction(trigger).at_most(price)

  fractions.rounding_down_passes_no_step(price, step, trigger)
  if trigger <= rounded { prove rounded > 0 } else { mul_monotonic(rounded, trigger - step, scale) }
}

proof fn a_low_cap_is_always_below(buyer: Buyer, limit: Int, scale: Int, price: Int) {
  require limit > 0, scale > 0, buyer.slope.value() * limit > scale
  claim buyer.is_below(limit, scale, fraction(price))

  if price > 0 {
    fractions.mul_keeps_order(buyer.slope.value() * limit, scale, price)
  }
}

proof fn a_markup_never_falls(buyer: Buyer, low: Fraction, high: Fraction) {
  require low.at_most(high)
  claim buyer.markup_at(low) * high.under <= buyer.markup_at(high) * low.under

  mul_monotonic(buyer.flat.value() * high.under, buyer.markup_at(high), low.under)
}

proof fn a_buyers_price_never_falls(
  buyer: Buyer,
  limit: Int,
  scale: Int,
  low: Fraction,
  high: Fraction,
) {
  require limit > 0, scale > 0, low.at_most(high), buyer.is_below(limit, scale, high)
  claim buyer.is_below(limit, scale, low)

  flat = buyer.flat.value()
  slope = buyer.slope.value()
  if buyer.markup_at(high) == flat * high.under {
    fractions.at_most_is_transitive(Fraction { over: flat * limit, under: scale }, low, high)
  } else if low.over > 0 {
    fractions.mul_keeps_order(slope * limit, scale, high.over)
  }
}

pub proof fn notes_never_lose_worth(buyers: Funding, low: Fraction, high: Fraction) {
  require low.at_most(high)
  claim buyers.notes_worth_at(low) * high.under <= buyers.notes_worth_at(high) * low.under

  buyers_never_lose_worth(buyers.notes, low, high)
}

proof fn buyers_never_lose_worth(buyers: [Buyer], low: Fraction, high: Fraction) {
  require low.at_most(high)
  claim buyers.sum(each => each.worth_at(low)) * high.under
    <= buyers.sum(each => each.worth_at(high)) * low.under

  if buyers.last() is some(last) {
    buyers_never_lose_worth(buyers[..buyers.size - 1], low, high)
    a_markup_never_falls(last, low, high)
  }
}

// At a higher share price, no more money is below the limit, and its shortfall has dropped by no
// more than the price has risen. Both prices are scaled.
pub spec fn thins_out(
  before: Sold,
  after: Sold,
  limit: Int,
  low: Fraction,
  high: Fraction,
) -> Bool {
  shortfall = after.worth * limit - after.money * high.over
  0 <= after.money <= before.money
    and shortfall >= 0
    and before.worth * limit * high.under <= (shortfall + before.money * high.over) * low.under
}

pub proof fn sales_thin_out(
  buyers: Funding,
  limit: Int,
  is_ratchet: Bool,
  low: Fraction,
  high: Fraction,
) {
  require limit > 0, low.at_most(high)
  claim thins_out(
    buyers.sold_below(limit, is_ratchet, low),
    buyers.sold_below(limit, is_ratchet, high),
    limit,
    buyers.scaled(low),
    buyers.scaled(high),
  )

  buyers_thin_out(buyers.counted(is_ratchet), limit, buyers.scale.value(), low, high)
}

proof fn buyers_thin_out(buyers: [Buyer], limit: Int, scale: Int, low: Fraction, high: Fraction) {
  require limit > 0, scale > 0, low.at_most(high)
  claim thins_out(
    bought_below(buyers, limit, scale, low),
    bought_below(buyers, limit, scale, high),
    limit,
    low.times(fraction(scale)),
    high.times(fraction(scale)),
  )

  if buyers.last() is some(last) {
    buyers_thin_out(buyers[..buyers.size - 1], limit, scale, low, high)
    money = last.money.value()
    a_markup_never_falls(last, low, high)
    mul_monotonic(last.markup_at(low) * high.under, last.markup_at(high) * low.under, money * limit)
    if last.is_below(limit, scale, high) {
      a_buyers_price_never_falls(last, limit, scale, low, high)
      mul_monotonic(scale * high.over, limit * last.markup_at(high), money)
    } else {
      mul_monotonic(limit * last.markup_at(high), scale * high.over, money * low.under)
    }
  }
}

// At a share price of 1 over this or less, no cap applies, and everyone pays less than any limit.
pub spec fn Funding.near_zero(self) -> Int {
  opaque

  claim result > @scale.value() and @all_buyers().all(each => result >= each.slope.value())

  @scale.value() + @all_buyers().sum(each => each.slope.value()) + 1
}

spec fn Funding.all_buyers(self) -> [Buyer] { @notes + @non_exempt + @counted(is_ratchet: true) }

pub proof fn sales_are_flat_near_zero(buyers: Funding, limit: Int, is_ratchet: Bool, under: Int) {
  spec at_zero = buyers.sold_below(limit, is_ratchet, fraction(0))

  require limit > 0, under >= buyers.near_zero()

  claim buyers.sold_below(limit, is_ratchet, Fraction { over: 1, under })
    == Sold { ..at_zero, worth: at_zero.worth * under }
  claim (at_zero.money == 0) == buyers.is_all_exempt()

  unfold buyers.sold_below(limit, is_ratchet, fraction(0))
  unfold buyers.sold_below(limit, is_ratchet, Fraction { over: 1, under })
  buyers_are_flat_near_zero(buyers.counted(is_ratchet), limit, buyers.scale.value(), under)
  the_cheapest_has_the_highest_markup(buyers.cheapest, buyers.non_exempt, fraction(0))
}

pub proof fn notes_are_flat_near_zero(buyers: Funding, under: Int) {
  require under >= buyers.near_zero()
  claim buyers.notes_worth_at(Fraction { over: 1, under })
    == buyers.notes_worth_at(fraction(0)) * under

  buyers_are_flat_near_zero(buyers.notes, 1, buyers.scale.value(), under)
}

proof fn buyers_are_flat_near_zero(buyers: [Buyer], limit: Int, scale: Int, under: Int) {
  spec price = Fraction { over: 1, under }
  spec money = buyers.sum(each => each.money.value())
  spec worth = buyers.sum(each => each.worth_at(fraction(0)))

  require limit > 0, 0 < scale < under, buyers.all(each => under >= each.slope.value())

  claim buyers.sum(each => each.worth_at(price)) == worth * under
  claim bought_below(buyers, limit, scale, fraction(0)) == Sold { money, worth }
  claim bought_below(buyers, limit, scale, price) == Sold { money, worth: worth * under }

  if buyers.last() is some(last) {
    buyers_are_flat_near_zero(buyers[..buyers.size - 1], limit, scale, under)
    prove last.markup_at(price) == last.flat.value() * under
  }
}
