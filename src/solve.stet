// Solves inequalities in whole numbers, exactly.
import big { Integer }
import ./spans { Span }

// The k in 0..count with k * step <= limit.
pub fn at_most(step: Integer, limit: Integer, count: Size) -> Span {
  if step.is_zero() {
    return Span { start: 0, end: if limit.negative { 0 } else { count } }
  }

  division = limit.div_rem_floor(step) else panic("the step isn't 0")
  if step.negative {
    Span { start: nearest(division.quotient, not division.remainder.is_zero(), count), end: count }
  } else {
    Span { start: 0, end: nearest(division.quotient, true, count) }
  }
}

// The number in 0..=count that's nearest to n, or to n + 1.
fn nearest(n: Integer, adds_one: Bool, count: Size) -> Size {
  small = n.to_int() else return if n.negative { 0 } else { count }
  Int((i128(small) + Int(adds_one)).clamp(0, count))
}

// The k in 0..count with low <= k * step <= high.
pub fn between(step: Integer, low: Integer, high: Integer, count: Size) -> Span {
  at_most(step, high, count).overlap(at_most(step.neg(), low.neg(), count))
}

// The largest number whose square is at most n, or -1 if there's none.
pub fn square_root(n: Integer) -> Integer {
  if n.negative { return Integer.from_int(-1) }
  n.magnitude.sqrt().to_integer()
}
