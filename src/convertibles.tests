import ./terms { Interest }

const loan = Convertible { holder: "Lender", amount: 800_000, discount_percent: 20 }

test "interest is simple, on a year of 365 days" {
  expect balance_of(loan) == 800_000
  expect balance_of(Convertible { ..loan, interest: Interest { percent: 10, days: 730 } })
    == 960_000
  expect balance_of(Convertible { ..loan, interest: Interest { percent: 8, days: 1 } })
    == 800_175.34
}

test "half a cent of interest goes up, and any less goes down" {
  dollar = Convertible { ..loan, amount: 1 }
  expect balance_of(Convertible { ..dollar, interest: Interest { percent: 0.5, days: 365 } })
    == 1.01
  expect balance_of(Convertible { ..dollar, interest: Interest { percent: 0.5, days: 364 } }) == 1
}

test "the price is rounded down, and so are the shares" {
  // The discount's price is $0.30888.
  expect convert(loan, 10_000_000, 0.3861, 4) == Converted {
    holder: "Lender",
    balance: 800_000,
    price: 0.3088,
    shares: 2_590_673,
    exempt: false,
    capped: false,
  }
}

test "it's capped only if the cap's price is strictly the lower, before rounding" {
  (cap, price, capped) = each(
    (Usd(9_000_000), Price(0.4), false),
    (Usd(4_080_000), Price(0.4), false),
    (Usd(4_079_999.99), Price(0.4), true),
    (Usd(3_999_999.99), Price(0.39), true),
  )
  converted = convert(Convertible { ..loan, cap }, 10_000_000, 0.51, 2)
  expect (converted.price, converted.capped) == (price, capped)
}

test "a price that rounds down to 0 is refused, with any number of places" {
  expect convert(loan, 10_000_000, 0.01, 2) fails ConvertsAtZero {
    holder: "Lender",
    price_places: 2,
  }

  expect convert(Convertible { ..loan, cap: 0.09 }, 10_000_000, 1, 8) fails ConvertsAtZero
  expect convert(Convertible { ..loan, cap: 0.10 }, 10_000_000, 1, 8).price == 0.00000001
}

test "a balance or a share count that overflows is refused" {
  huge = Convertible { ..loan, amount: Usd.units(Int.max_value()) }
  expect convert(huge, 1, 0.001, 4) fails TooLarge {}

  interest = Interest { percent: 100, days: each(1, 36_500) }
  expect balance_of(Convertible { ..huge, interest }) fails TooLarge {}
}
