part of fractions

pub proof fn at_most_is_transitive(a: Fraction, b: Fraction, c: Fraction) {
  claim if a.at_most(b) and b.at_most(c) { a.at_most(c) }
}

pub proof fn plus_keeps_order(a: Fraction, b: Fraction, c: Fraction, d: Fraction) {
  require a.at_most(b), c.at_most(d)
  claim a.plus(c).at_most(b.plus(d))
}

pub proof fn sum_keeps_order(low: [Fraction], high: [Fraction]) {
  require low.size == high.size, every i in 0..low.size { low[i].at_most(high[i]) }
  claim sum(low).at_most(sum(high))

  if low.size > 0 {
    last = low.size - 1
    sum_keeps_order(low[..last], high[..last])
    plus_keeps_order(sum(low[..last]), sum(high[..last]), low[last], high[last])
  }
}

pub proof fn less_fits_in_more(
  less: [Fraction],
  parts: [Fraction],
  room: Fraction,
  more: Fraction,
) {
  require less.size == parts.size, every i in 0..less.size { less[i].at_most(parts[i]) }
  require room.at_most(more)
  claim if sum(parts).at_most(room) { sum(less).at_most(more) }

  sum_keeps_order(less, parts)
}

// If no part falls and the sum doesn't rise, then no part rises.
pub proof fn no_part_rises(low: [Fraction], high: [Fraction]) {
  require low.size == high.size, every i in 0..low.size { low[i].at_most(high[i]) }
  require sum(high).at_most(sum(low))
  claim every i in 0..low.size { high[i].at_most(low[i]) }

  if low.size > 0 {
    last = low.size - 1
    sum_keeps_order(low[..last], high[..last])
    neither_part_rises(sum(low[..last]), sum(high[..last]), low[last], high[last])
    no_part_rises(low[..last], high[..last])
  }
}

proof fn neither_part_rises(a: Fraction, b: Fraction, c: Fraction, d: Fraction) {
  require a.at_most(b), c.at_most(d), b.plus(d).at_most(a.plus(c))
  claim b.at_most(a) and d.at_most(c)

  mul_keeps_order(a.over * b.under, b.over * a.under, c.under * d.under)
}

pub proof fn mul_keeps_order(a: Int, b: Int, factor: Int) {
  require factor > 0
  claim (a <= b) == (a * factor <= b * factor) and (a >= b) == (a * factor >= b * factor)
}

// If no part rises by more than `gap`, the sum rises by at most a gap for each part.
pub proof fn sum_rises_little(low: [Fraction], high: [Fraction], gap: Fraction) {
  require low.size == high.size, every i in 0..low.size { high[i].at_most(low[i].plus(gap)) }
  claim sum(high).at_most(sum(low).plus(gap.times(fraction(low.size))))

  if low.size > 0 {
    last = low.size - 1
    sum_rises_little(low[..last], high[..last], gap)
    one_more_gap(sum(low[..last]), sum(high[..last]), low[last], high[last], gap, last)
  }
}

proof fn one_more_gap(a: Fraction, b: Fraction, c: Fraction, d: Fraction, gap: Fraction, n: Int) {
  spec before = a.plus(gap.times(fraction(n)))
  spec after = a.plus(c).plus(gap.times(fraction(n + 1)))

  require b.at_most(before), d.at_most(c.plus(gap))

  claim b.plus(d).at_most(after)

  plus_keeps_order(b, before, d, c.plus(gap))
  at_most_is_transitive(b.plus(d), before.plus(c.plus(gap)), after)
}

proof fn sum_is_near_floors(parts: [Fraction]) {
  spec floors = parts.sum(each => each.floor())

  claim fraction(floors).at_most(sum(parts)) and sum(parts).at_most(fraction(floors + parts.size))

  if parts.last() is some(last) {
    rest = parts[..parts.size - 1]
    rest_floors = rest.sum(each => each.floor())
    sum_is_near_floors(rest)
    plus_keeps_order(fraction(rest_floors), sum(rest), fraction(last.floor()), last)
    plus_keeps_order(sum(rest), fraction(rest_floors + rest.size), last, fraction(last.floor() + 1))
  }
}

pub proof fn nearest_is_unique(number: Fraction, n: Int) {
  require -number.under < 2 * (n * number.under - number.over) <= number.under
  claim number.nearest() == n
}

pub proof fn equals_round_alike(a: Fraction, b: Fraction) {
  require a.equals(b)
  claim a.nearest() == b.nearest()

  at_most_is_transitive(Fraction { over: 2 * a.nearest() + 1, under: 2 }, b, a)
}

pub proof fn sum_scales(parts: [Fraction], scaled: [Fraction], factor: Fraction) {
  require parts.size == scaled.size
  require every i in 0..parts.size { scaled[i].equals(parts[i].times(factor)) }
  claim sum(scaled).equals(sum(parts).times(factor))

  if parts.size > 0 {
    last = parts.size - 1
    sum_scales(parts[..last], scaled[..last], factor)
    plus_scales(sum(parts[..last]), sum(scaled[..last]), parts[last], scaled[last], factor)
  }
}

pub proof fn plus_scales(a: Fraction, b: Fraction, c: Fraction, d: Fraction, factor: Fraction) {
  require b.equals(a.times(factor)), d.equals(c.times(factor))
  claim b.plus(d).equals(a.plus(c).times(factor))
}

pub proof fn times_keeps_order(a: Fraction, b: Fraction, factor: Fraction) {
  require a.at_most(b), factor.over >= 0
  claim a.times(factor).at_most(b.times(factor))
}

pub proof fn equals_compare_alike(a: Fraction, b: Fraction, c: Fraction, d: Fraction) {
  require a.equals(b), c.equals(d)
  claim a.at_most(c) == b.at_most(d)
}

pub proof fn sum_is_at_least(counts: [Int], parts: [Fraction]) {
  require counts.size == parts.size,
    every i in 0..parts.size { fraction(counts[i]).at_most(parts[i]) }
  claim fraction(counts.sum()).at_most(sum(parts))

  if parts.size > 0 {
    last = parts.size - 1
    sum_is_at_least(counts[..last], parts[..last])
    plus_keeps_order(
      fraction(counts[..last].sum()),
      sum(parts[..last]),
      fraction(counts[last]),
      parts[last],
    )
  }
}

pub proof fn sum_has_their_denominator(parts: [Fraction], counts: [Int], under: Int) {
  require under > 0, parts.size == counts.size
  require every i in 0..parts.size { parts[i].equals(Fraction { over: counts[i], under }) }
  claim sum(parts).equals(Fraction { over: counts.sum(), under })

  if parts.size > 0 {
    last = parts.size - 1
    sum_has_their_denominator(parts[..last], counts[..last], under)
  }
}

pub proof fn rounding_down_passes_no_step(number: Fraction, step: Int, mark: Int) {
  require step > 0, mark % step == 0
  claim (mark <= number.rounded_down(step)) == fraction(mark).at_most(number)
}

pub proof fn nearest_passes_no_step(number: Fraction, step: Int, mark: Int) {
  spec rounded = number.divided_by(fraction(step)).nearest() * step

  require step > 0, mark % step == 0

  claim if fraction(mark).at_most(number) { mark <= rounded }
  claim if number.at_most(fraction(mark)) { rounded <= mark }
}

pub proof fn lower_keeps_order(a: Fraction, b: Fraction, c: Fraction, d: Fraction) {
  require a.at_most(b), c.at_most(d)
  claim lower(a, c).at_most(lower(b, d))
}

pub proof fn lower_of_equals(a: Fraction, b: Fraction, c: Fraction, d: Fraction) {
  require a.equals(b), c.equals(d), b.at_most(d)
  claim lower(a, c).equals(b) and lower(c, a).equals(b)
}
