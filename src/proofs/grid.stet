// The terms and lemmas for proving which nodes a shape covers.
part of grid

spec fn Grid.level_of(self, point: Offset) -> Int {
  geometry.cross_product(@column_step.value(), point.minus(@first_node.value()))
}

spec fn Grid.row_level(self, row: Int) -> Int {
  row * geometry.cross_product(@column_step.value(), @row_step.value())
}

spec fn HalfPlane.has(self, row: Int, column: Int) -> Bool {
  row * @per_row.value() + column * @per_column.value() <= @limit.value()
}

proof fn rows_are_level(nodes: Grid, point: Offset, row: Int, column: Int) {
  claim geometry.cross_product(nodes.column_step.value(), nodes.seen_from(point, row, column))
    == nodes.level_of(point) - nodes.row_level(row)
}

proof fn near_rows_are_within_margin(
  nodes: Grid,
  a: Offset,
  b: Offset,
  reach: Int,
  margin: Int,
  row: Int,
  column: Int,
) {
  require solve.is_root(margin, nodes.column_step.value().times(reach).squared_length())
  claim {
    (from, to) = (nodes.seen_from(a, row, column), nodes.seen_from(b, row, column))
    if geometry.is_near(from, reach) or geometry.passes_near(from, to, reach) {
      min(nodes.level_of(a), nodes.level_of(b)) - margin <= nodes.row_level(row)
        and nodes.row_level(row) <= max(nodes.level_of(a), nodes.level_of(b)) + margin
    }
  }

  axis = nodes.column_step.value()
  (from, to) = (nodes.seen_from(a, row, column), nodes.seen_from(b, row, column))
  rows_are_level(nodes, a, row, column)
  if geometry.passes_near(from, to, reach) {
    geometry.passes_at_a_near_level(from, to, reach, axis, margin + 1)
  } else {
    geometry.near_when_aligned(from, reach, axis)
    solve.root_bounds(
      margin,
      axis.times(reach).squared_length(),
      geometry.cross_product(axis, from),
    )
  }
}

proof fn products_are_linear(nodes: Grid, outward: Offset, from: Offset, row: Int, column: Int) {
  claim -geometry.dot_product(outward, nodes.seen_from(from, row, column))
    == row * geometry.dot_product(outward, nodes.row_step.value())
      + column * geometry.dot_product(outward, nodes.column_step.value())
      + geometry.dot_product(outward, nodes.first_node.value().minus(from))
}

proof fn edge_seen_from(a: Offset, b: Offset, node: Offset) {
  claim b.minus(node).minus(a.minus(node)) == b.minus(a)
  claim geometry.cross_product(a.minus(node), b.minus(node))
    == -geometry.dot_product(b.minus(a).turned_left(), a.minus(node))
  claim geometry.cross_product(a.minus(node), b.minus(node))
    == geometry.dot_product(a.minus(b).turned_left(), a.minus(node))
}

proof fn strip_has_four_sides(a: Offset, b: Offset, node: Offset, reach: Int, margin: Int) {
  require solve.is_root(margin, b.minus(a).times(reach).squared_length())
  claim geometry.passes_near(a.minus(node), b.minus(node), reach)
    == (-geometry.dot_product(b.minus(a).turned_left(), a.minus(node)) <= margin
      and -geometry.dot_product(a.minus(b).turned_left(), a.minus(node)) <= margin
      and geometry.dot_product(b.minus(a), b.minus(node)) > 0
      and geometry.dot_product(a.minus(b), a.minus(node)) > 0)

  edge_seen_from(a, b, node)
  area = geometry.cross_product(a.minus(node), b.minus(node))

  // The area is whole, so rounding the margin down loses no node.
  solve.root_bounds(margin, b.minus(a).times(reach).squared_length(), area)
}

proof fn disc_has_a_chord(
  axis: Offset,
  to_center: Offset,
  radius: Int,
  half_chord: Int,
  column: Int,
) {
  require axis.squared_length() > 0
  require solve.is_root(
    half_chord,
    axis.times(radius).squared_length()
      - geometry.cross_product(axis, to_center) * geometry.cross_product(axis, to_center),
  )
  claim geometry.is_near(to_center.minus(axis.times(column)), radius)
    == (-half_chord
      <= geometry.dot_product(axis, to_center) - column * axis.squared_length()
      <= half_chord)

  (seen, across) = (to_center.minus(axis.times(column)), geometry.cross_product(axis, to_center))
  geometry.near_when_aligned(seen, radius, axis)
  solve.root_bounds(
    half_chord,
    axis.times(radius).squared_length() - across * across,
    seen.aligned(axis).x,
  )
}

proof fn steps_add_up(tied: Ties, inlines: layout.Axis, crosslines: layout.Axis, i: Int, x: Int) {
  claim {
    first = ties.position_of(tied, inlines.first, crosslines.first)
    inline_step = ties.position_of(tied, inlines.line(1), crosslines.first).minus(first)
    crossline_step = ties.position_of(tied, inlines.first, crosslines.line(1)).minus(first)
    ties.position_of(tied, inlines.line(i), crosslines.line(x))
      == first.plus(inline_step.times(i)).plus(crossline_step.times(x))
  }
}
