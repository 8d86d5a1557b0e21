// Solves inequalities in whole numbers, exactly.
import big { Integer }
import ./spans { Span }

// The k in 0..count with k * step <= limit.
pub fn at_most(step: Integer, limit: Integer, count: Size) -> Span {
  claim every k: Int {
    result.has(k) == (0 <= k < count and k * step.value() <= limit.value())
  }

  if step.is_zero() {
    return Span { start: 0, end: if limit.sign() < 0 { 0 } else { count } }
  }

  division = limit.div_rem_floor(step) else panic("the step isn't 0")
  if step.sign() < 0 {
    Span { start: nearest(division.quotient, not division.remainder.is_zero(), count), end: count }
  } else {
    Span { start: 0, end: nearest(division.quotient, true, count) }
  }
}

// The number in 0..=count that's nearest to n, or to n + 1.
fn nearest(n: Integer, adds_one: Bool, count: Size) -> Size {
  claim result == min(max(n.value() + Int(adds_one), 0), count)

  small = n.to_int() else return if n.sign() < 0 { 0 } else { count }
  Int((i128(small) + Int(adds_one)).clamp(0, count))
}

// The k in 0..count with low <= k * step <= high.
pub fn between(step: Integer, low: Integer, high: Integer, count: Size) -> Span {
  claim every k: Int {
    result.has(k) == (0 <= k < count and low.value() <= k * step.value() <= high.value())
  }

  at_most(step, high, count).overlap(at_most(step.neg(), low.neg(), count))
}

// Whether it's the largest number whose square is at most n, or -1 if there's none.
pub spec fn is_root(root: Int, n: Int) -> Bool {
  if n < 0 { root == -1 } else { root >= 0 and root * root <= n < (root + 1) * (root + 1) }
}

// So rounding the root down changes no answer about a whole number.
pub proof fn root_bounds(root: Int, n: Int, k: Int) {
  require is_root(root, n)
  claim (k * k <= n) == (-root <= k <= root)
}

pub fn square_root(n: Integer) -> Integer {
  claim is_root(result.value(), n.value())

  if n.sign() < 0 { return Integer.from_int(-1) }

  // The library's square root isn't proved, so it's only taken as a first guess.
  var root = n.magnitude.sqrt().to_integer()
  while root.mul(root).compare(n) <= 0 {
    invariant root.value() >= 0

    root = root.add_int(1)
  }

  while root.mul(root).compare(n) > 0 {
    invariant root.value() >= 0 and n.value() < (root.value() + 1) * (root.value() + 1)

    root = root.sub_int(1)
  }

  root
}
