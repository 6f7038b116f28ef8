// The kinds of number that a round is described in, and exact arithmetic on them.
import big { Integer }
import ./rules

pub type Shares = Int where it >= 0

pub type Usd = Decimal(2)
pub type Amount = Usd where it > 0

pub type PerShare = Decimal(8)
pub type Price = PerShare where it > 0

pub type Percent = Decimal(4)
pub type Portion = Percent where 0 <= it <= 100
pub type Discount = Percent where 0 <= it < 100

pub type Days = Int where 0 <= it <= 36_500

// 100%, in a Percent's units.
pub const whole = 1_000_000

// One cent, in a Price's units.
pub const cent = 1_000_000

// How many decimal places the round's price and the revised conversion prices have.
pub type Places = Int where 0 <= it <= 8

// The gap between two neighboring prices, in a Price's units.
pub type Step = Int where 1 <= it <= 100_000_000

// A share count, a price or a sum of money doesn't fit in 64 bits.
pub data TooLarge {}

TooLarge is Shown {
  fn text(self) -> Text {
    "a share count, a price or a sum of money is too large to report"
  }
}

pub table price_step(places: Places) -> Step {
  0 => 100_000_000
  1 => 10_000_000
  2 => 1_000_000
  3 => 100_000
  4 => 10_000
  5 => 1_000
  6 => 100
  7 => 10
  8 => 1
}

// Returns how many decimal places a price has, without its trailing zeros.
pub fn places_in(price: Price) -> Places {
  claim every places: Places {
    rules.can_be_written(price.units, places) == (places >= result)
  } by {
    cases places
  }

  for places in 0..8 {
    if price.units % price_step(places) == 0 { return places }
  }

  8
}

pub fn exact(n: Int) -> Integer { Integer.from_int(n) }

pub fn larger(a: Integer, b: Integer) -> Integer {
  claim result.value() == max(a.value(), b.value())

  if a.compare(b) > 0 { a } else { b }
}

pub fn add_shares(a: Shares, b: Shares) -> Shares { a.checked_add(b) else fail TooLarge {} }

test "a step is one unit of the last place" {
  places = each(0..=8)
  expect price_step(places) * 10.pow(places) == PerShare(1).units
}

expect [places_in(200), places_in(0.30), places_in(1.0149), places_in(0.00000001)] == [0, 1, 4, 8]
expect Percent(100).units == whole
expect PerShare.units(cent) == 0.01
expect add_shares(Int.max_value(), 1) fails TooLarge {}
