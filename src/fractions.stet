// Exact fractions: a Ratio for code, and a Fraction for claims.
import big { Integer }
import ./amounts { exact }

part proofs/fractions

pub type Ratio { over: Integer, under: Integer }
  claim @under.value() > 0

pub fn Ratio.new(take over: Integer, take under: Integer) -> Ratio {
  proved require under.value() > 0
  claim result.value() == Fraction { over: over.value(), under: under.value() }

  Ratio { over, under }
}

pub fn Ratio.at_most(self, other: Ratio) -> Bool {
  claim result == @value().at_most(other.value())

  @over.mul(other.under).compare(other.over.mul(@under)) <= 0
}

// Returns a number below, at or above 0, as the sum of `parts` is below, at or above `limit`.
pub fn compare_sum(parts: [Ratio], limit: Integer) -> Int {
  spec values = parts.map(each => each.value())

  claim (result <= 0) == sum(values).at_most(fraction(limit.value()))
  claim (result >= 0) == fraction(limit.value()).at_most(sum(values))

  // The exact sum gets longer with each part, so it's only worked out for a near tie.
  proof sum_is_near_floors(values)
  low = sum_of_floors(parts)
  if low.compare(limit) > 0 { return 1 }
  if low.add_int(parts.size).compare(limit) < 0 { return -1 }

  total = exact_sum(parts)
  total.over.compare(limit.mul(total.under))
}

pub fn sum_rounded_up(parts: [Ratio]) -> Integer {
  claim sum(parts.map(each => each.value())).at_most(fraction(result.value()))

  total = exact_sum(parts)
  total.over.div_rounded(total.under, :ceiling) else panic("the denominator is positive")
}

fn sum_of_floors(parts: [Ratio]) -> Integer {
  spec values = parts.map(each => each.value())

  claim result.value() == values.sum(each => each.floor())

  var total = exact(0)
  for each in parts { total = total.add(each.floor()) }

  total
}

fn exact_sum(parts: [Ratio]) -> Ratio {
  spec values = parts.map(each => each.value())

  claim result.value() == sum(values)

  var total = Ratio(exact(0), exact(1))
  for at, each in parts {
    invariant total.value() == sum(values[..at])

    total = total.plus(each)
  }

  total
}

fn Ratio.plus(self, other: Ratio) -> Ratio {
  claim result.value() == @value().plus(other.value())

  Ratio(@over.mul(other.under).add(other.over.mul(@under)), @under.mul(other.under))
}

fn Ratio.floor(self) -> Integer {
  claim result.value() == @value().floor()

  (@over.div_rem_floor(@under) else panic("the denominator is positive")).quotient
}

pub spec fn Ratio.value(self) -> Fraction {
  Fraction { over: @over.value(), under: @under.value() }
}

// It isn't kept in its lowest terms, so `==` says more than `equals` does.
pub spec data Fraction { over: Int, under: Int } where under > 0

pub spec fn fraction(n: Int) -> Fraction { Fraction { over: n, under: 1 } }

pub spec fn Fraction.at_most(self, other: Fraction) -> Bool {
  @over * other.under <= other.over * @under
}

pub spec fn Fraction.equals(self, other: Fraction) -> Bool {
  @over * other.under == other.over * @under
}

pub spec fn lower(a: Fraction, b: Fraction) -> Fraction {
  if a.at_most(b) { a } else { b }
}

pub spec fn Fraction.plus(self, other: Fraction) -> Fraction {
  Fraction { over: @over * other.under + other.over * @under, under: @under * other.under }
}

pub spec fn Fraction.times(self, other: Fraction) -> Fraction {
  Fraction { over: @over * other.over, under: @under * other.under }
}

pub spec fn Fraction.divided_by(self, other: Fraction) -> Fraction {
  require other.over > 0

  Fraction { over: @over * other.under, under: @under * other.over }
}

// The nearest whole number. A tie goes up.
pub spec fn Fraction.nearest(self) -> Int {
  opaque

  claim -@under < 2 * (result * @under - @over) <= @under

  (2 * @over + @under).floor_div(2 * @under)
}

pub spec fn Fraction.rounded_down(self, step: Int) -> Int {
  opaque

  require step > 0
  claim result % step == 0 and result * @under <= @over < (result + step) * @under

  @over.floor_div(@under * step) * step
}

spec fn Fraction.floor(self) -> Int { @over.floor_div(@under) }

pub spec fn sum(parts: [Fraction]) -> Fraction {
  last = parts.last() else return fraction(0)
  sum(parts[..parts.size - 1]).plus(last)
}

test "a sum is compared exactly" {
  thirds = [Ratio(exact(1), exact(3)), Ratio(exact(5), exact(3))]
  limit = each(-1..=5)
  expect compare_sum(thirds, exact(limit)).sign() == (2 - limit).sign()
}
