import ./amounts { PerShare }

const discounted = Convertible { holder: "Lender", amount: 800, discount_percent: 20 }
const capped = Convertible { holder: "Angel", amount: 100, cap: 500 }

// $2,000 is invested in a company of 1,000 shares, so the cap's price is $0.50.
fn with_notes(notes: [Convertible]) -> Funding { Funding(2_000, notes, 1_000) }

fn Funding.total(self, money: PerShare, worth: PerShare) -> Total {
  Total { money: exact(money.units), worth: @scale.mul_int(worth.units) }
}

test "a discount's shares keep their worth, and a cap's gain with the share price" {
  funding = with_notes([discounted, Convertible { ..capped, exempt: each(false, true) }])
  (price, worth) = each((PerShare(0), 1_100), (PerShare(0.5), 1_100), (PerShare(2), 1_400))
  expect funding.notes_worth(exact(price.units)) == funding.total(0, PerShare(worth)).worth
}

test "a weighted average counts each non-exempt buyer who pays less than its price" {
  funding = with_notes([discounted, capped, Convertible { ..capped, exempt: true }])
  sales = funding.non_exempt_sales(exact(Price(2).units))
  expect sales.total_below(0.5) == funding.total(0, 0)
  expect sales.total_below(1.6) == funding.total(100, 400)
  expect sales.total_below(2) == funding.total(900, 1_400)
  expect sales.total_below(2.00000001) == funding.total(2_900, 3_400)
}

test "a full ratchet counts whichever note is cheapest at each price" {
  funding = with_notes([discounted, capped])
  (price, lowest) = each((Price(0.5), Price(0.4)), (Price(2), Price(0.5)))
  sales = funding.cheapest_sale(exact(price.units))
  expect sales.total_below(lowest).money.is_zero()
  expect not sales.total_below(lowest + 0.00000001).money.is_zero()
}

test "a discount raises the price that sets off nothing, and a low cap leaves none" {
  expect with_notes([]).trigger(0.51, cent) == :below(exact(Price(0.51).units))
  expect with_notes([discounted, capped]).trigger(0.5, cent) == :below(exact(Price(0.63).units))
  expect with_notes([discounted, capped]).trigger(0.51, cent) is :at_any_price
}

test "exempt money sets nothing off, however little it pays" {
  funding = Funding(0, [Convertible { ..capped, exempt: true }], 1_000)
  expect funding.trigger(1, cent) is :at_no_price
  expect funding.cheapest_sale(exact(Price(2).units)).total_below(1) == funding.total(0, 0)
}

test "notes that share their terms don't lengthen the scale" {
  expect with_notes([discounted, capped, capped, discounted]).scale
    == with_notes([discounted, capped]).scale
}
