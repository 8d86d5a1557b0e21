test "the solutions are those that a test of each number finds" {
  (step, low, high) = (each(-3..=3), each(-7..=7), each(-7..=7))
  factor = Integer.from_int(1).shl(each(0, 200))
  found = between(factor.mul_int(step), factor.mul_int(low), factor.mul_int(high), 4)
  for k in -1..=4 {
    expect (found.start <= k < found.end) == (0 <= k < 4 and low <= k * step <= high)
  }
}

test "a limit can be any distance away" {
  (step, far) = (Integer.from_int(each(-1, 1)), Integer.from_int(1).shl(each(62, 63, 64, 200)))
  expect between(step, far.neg(), far.sub_int(1), 4) == Span { start: 0, end: 4 }
  expect between(step, far, far, 4).size() <= 0
}

test "a square root is rounded down, however large it is" {
  root = Integer.from_int(3).pow(each(0..100))
  expect square_root(root.mul(root)) == root
  expect square_root(root.mul(root).sub_int(1)) == root.sub_int(1)
  expect square_root(root.neg()) == Integer.from_int(-1)
}
