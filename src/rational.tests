// Exact fractions for the model, which shares no arithmetic with the library.
import big { Integer }

// `under` is positive. A fraction isn't kept in its lowest terms, so `==` doesn't compare two.
pub type Rational { over: Integer, under: Integer }

pub fn ratio(over: Int, under: Int = 1) -> Rational {
  require under > 0

  Rational { over: Integer.from_int(over), under: Integer.from_int(under) }
}

pub fn sum(parts: [Rational]) -> Rational {
  var total = ratio(0)
  for each in parts { total = total.plus(each) }
  total
}

pub fn Rational.plus(self, other: Rational) -> Rational {
  Rational {
    over: @over.mul(other.under).add(other.over.mul(@under)),
    under: @under.mul(other.under),
  }
}

pub fn Rational.minus(self, other: Rational) -> Rational { @plus(other.times(ratio(-1))) }

pub fn Rational.times(self, other: Rational) -> Rational {
  Rational { over: @over.mul(other.over), under: @under.mul(other.under) }
}

pub fn Rational.divided_by(self, other: Rational) -> Rational {
  require other.over.sign() > 0

  Rational { over: @over.mul(other.under), under: @under.mul(other.over) }
}

pub fn Rational.exceeds(self, other: Rational) -> Bool { @minus(other).over.sign() > 0 }

pub fn Rational.at_least(self, other: Rational) -> Rational {
  if @exceeds(other) { self } else { other }
}

pub fn Rational.at_most(self, other: Rational) -> Rational {
  if @exceeds(other) { other } else { self }
}

pub fn Rational.to_whole(self, rounding: Round) -> Rational {
  Rational { over: @to_integer(rounding), under: Integer.from_int(1) }
}

pub fn Rational.to_integer(self, rounding: Round) -> Integer {
  @over.div_rounded(@under, rounding) else panic("the denominator is positive")
}

// Returns none if the rounded number doesn't fit.
pub fn Rational.to_int(self, rounding: Round) -> Int? { @to_integer(rounding).to_int() }

expect ratio(1, 3).plus(ratio(1, 6)).to_int(:half_up) == 1
expect ratio(1, 3).plus(ratio(1, 6)).to_int(:half_down) == 0
expect ratio(1, 2).minus(ratio(3)).divided_by(ratio(5, 4)).to_int(:floor) == -2
expect ratio(2, 3).exceeds(ratio(3, 5)) and not ratio(2, 4).exceeds(ratio(1, 2))
