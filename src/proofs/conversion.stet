part of conversion

// The textbook's two steps come to the one formula that this module and pricing use. The sales that
// count are `sold` shares for `money`.
pub proof fn in_one_formula(promise: Promise, sales: [rules.Sale], sold: Fraction, money: Int) {
  spec paid = (promise.base_shares * promise.old_price + money) * whole * sold.under
  spec shortfall = (sold.over * promise.old_price - money * sold.under) * (whole - promise.waived)
  spec revised = promise.exact_price(sales)

  require money > 0, sold.over > 0, counts(promise, sales, sold, money)

  claim revised.over * (paid + shortfall) == paid * promise.old_price * revised.under

  average = promise.protected_price(sales)
  simple = Fraction {
    over: (promise.base_shares * promise.old_price + money) * sold.under,
    under: promise.base_shares * sold.under + sold.over,
  }

  prove revised == promise.after_waiver(average)
  waiver_keeps_equals(promise, average, simple)
  prove promise.after_waiver(simple).over == paid * promise.old_price
    and promise.after_waiver(simple).under == paid + shortfall
}

// Whether the sales that a protection counts come to `sold` shares for `money`. For a full ratchet,
// only their price matters.
pub spec fn counts(promise: Promise, sales: [rules.Sale], sold: Fraction, money: Int) -> Bool {
  if promise.is_ratchet {
    promise.base_shares == 0
      and sold.times(rules.lowest_price(sales, promise.old_price)).equals(fraction(money))
  } else {
    money == rules.money_below(sales, promise.old_price)
      and sold.equals(rules.shares_below(sales, promise.old_price))
  }
}

proof fn waiver_keeps_equals(promise: Promise, a: Fraction, b: Fraction) {
  require a.over > 0, b.over > 0, a.equals(b)
  claim promise.after_waiver(a).equals(promise.after_waiver(b))

  unfold promise.after_waiver(b)
}
