import ./grids { tie }

test "ties place the nodes between and beyond them, with no rounding, in any order" {
  (a, b, c) = (tie(1, 10, 0, 0), tie(4, 10, 100, 0), tie(1, 13, 30, -200))
  tied: Ties = each([a, b, c], [b, a, c], [c, a, b])
  expect position(tied, 7, 7) == Vector.of(170, 200).times(scale(tied))

  tripled = position(tied, 2, 11).times(Integer.from_int(3))
  expect tripled == Vector.of(130, -200).times(scale(tied))
}
