// A file's grid as it lies on the ground, and the nodes that simple shapes cover. Each shape meets
// a row in one stretch, so the work depends on the rows that it reaches, and not on its nodes.
part proofs/grid

import big { Integer }
import ./geometry { Offset }
import ./layout { Layout, Positive }
import ./solve
import ./spans { Span }
import ./ties { Ties }
import ./vector { Vector }

// Every length here is in hundredths, times the ties' scale, which makes them all whole.
pub data Grid {
  first_node: Vector,
  row_step: Vector,
  column_step: Vector,
  rows: Positive,
  columns: Positive,
} where column_step.squared_length().sign() > 0

pub spec fn Grid.node(self, row: Int, column: Int) -> Offset {
  @first_node.value().plus(@row_step.value().times(row)).plus(@column_step.value().times(column))
}

pub spec fn Grid.seen_from(self, point: Offset, row: Int, column: Int) -> Offset {
  point.minus(@node(row, column))
}

pub fn Grid.of(file: Layout, tied: Ties) -> Grid {
  claim result.rows == file.rows().count() and result.columns == file.columns().count()
  claim every n: Size {
    result.node(file.row_of(n), file.column_of(n))
      == ties.position_of(tied, file.inline_of(n), file.crossline_of(n))
  } by {
    steps_add_up(tied, file.inlines, file.crosslines, file.row_of(n), file.column_of(n))
    steps_add_up(tied, file.inlines, file.crosslines, file.column_of(n), file.row_of(n))
  }

  (inline, crossline) = (file.inlines.first, file.crosslines.first)
  first_node = ties.position(tied, inline, crossline)
  inline_step = ties.position(tied, file.inlines.number_at(1), crossline).minus(first_node)
  crossline_step = ties.position(tied, inline, file.crosslines.number_at(1)).minus(first_node)
  Grid {
    first_node,
    row_step: if file.sorted_by is :inline { inline_step } else { crossline_step },
    column_step: if file.sorted_by is :inline { crossline_step } else { inline_step },
    rows: file.rows().count(),
    columns: file.columns().count(),
  }
}

// How far a point is to the left of the first row, times the length of a column step.
fn Grid.level(self, point: Vector) -> Integer {
  claim result.value() == @level_of(point.value())

  @column_step.cross(point.minus(@first_node))
}

fn Grid.rows_between(self, low_level: Integer, high_level: Integer) -> Span {
  claim every row: Int {
    result.has(row)
      == (0 <= row < @rows and low_level.value() <= @row_level(row) <= high_level.value())
  }

  solve.between(@column_step.cross(@row_step), low_level, high_level, @rows)
}

// The rows that would come within reach of the line from a to b, if they had no ends.
fn Grid.rows_near(self, a: Vector, b: Vector, reach: Integer) -> Span {
  claim every row: Int {
    if result.has(row) { row < @rows }
  }

  claim every row in 0..@rows {
    every column: Size {
      (from, to) = (@seen_from(a.value(), row, column), @seen_from(b.value(), row, column))
      if geometry.is_near(from, reach.value()) or geometry.passes_near(from, to, reach.value()) {
        result.has(row)
      }
    }
  }

  margin = solve.square_root(@column_step.times(reach).squared_length())
  (from, to) = (@level(a), @level(b))
  prove every row: Size {
    every column: Size {
      (start, end) = (@seen_from(a.value(), row, column), @seen_from(b.value(), row, column))
      if geometry.is_near(start, reach.value()) or geometry.passes_near(start, end, reach.value()) {
        min(from.value(), to.value()) - margin.value()
          <= @row_level(row)
          <= max(from.value(), to.value()) + margin.value()
      }
    }
  } by {
    near_rows_are_within_margin(
      self,
      a.value(),
      b.value(),
      reach.value(),
      margin.value(),
      row,
      column,
    )
  }

  if from.compare(to) <= 0 {
    @rows_between(from.sub(margin), to.add(margin))
  } else {
    @rows_between(to.sub(margin), from.add(margin))
  }
}

// The nodes with row * per_row + column * per_column <= limit.
data HalfPlane { per_row: Integer, per_column: Integer, limit: Integer }

// The nodes with outward.dot(node - from) <= limit.
fn Grid.half_plane(self, outward: Vector, from: Vector, limit: Integer) -> HalfPlane {
  claim every row in 0..@rows {
    every column: Size {
      result.has(row, column)
        == (-geometry.dot_product(outward.value(), @seen_from(from.value(), row, column))
          <= limit.value())
    }
  } by {
    products_are_linear(self, outward.value(), from.value(), row, column)
  }

  HalfPlane {
    per_row: outward.dot(@row_step),
    per_column: outward.dot(@column_step),
    limit: limit.sub(outward.dot(@first_node.minus(from))),
  }
}

type Region = disc(center: Vector, radius: Integer) | bounded_by(List<HalfPlane>)

// The nodes of these rows that are in the region.
pub type Shape { pub readonly rows: Span, region: Region }

pub spec fn Grid.covers(self, shape: Shape, row: Int, column: Int) -> Bool {
  shape.rows.has(row) and match shape.region {
    :disc(center, radius) =>
      geometry.is_near(@seen_from(center.value(), row, column), radius.value())
    :bounded_by(sides) => every side in sides { side.has(row, column) }
  }
}

pub fn Grid.disc(self, center: Vector, radius: Integer) -> Shape {
  claim every row: Int {
    if result.rows.has(row) { row < @rows }
  }

  claim every row in 0..@rows {
    every column: Size {
      @covers(result, row, column)
        == geometry.is_near(@seen_from(center.value(), row, column), radius.value())
    }
  }

  Shape { rows: @rows_near(center, center, radius), region: :disc(center, radius) }
}

// The nodes that are within reach of the line from a to b, and nearest to it between its ends.
pub fn Grid.strip(self, a: Vector, b: Vector, reach: Integer) -> Shape {
  claim every row: Int {
    if result.rows.has(row) { row < @rows }
  }

  claim every row in 0..@rows {
    every column: Size {
      (from, to) = (@seen_from(a.value(), row, column), @seen_from(b.value(), row, column))
      @covers(result, row, column) == geometry.passes_near(from, to, reach.value())
    }
  }

  (forward, back) = (b.minus(a), a.minus(b))
  margin = solve.square_root(forward.times(reach).squared_length())
  prove every node: Offset {
    (from, to) = (a.value().minus(node), b.value().minus(node))
    geometry.passes_near(from, to, reach.value())
      == (-geometry.dot_product(forward.value().turned_left(), from) <= margin.value()
        and -geometry.dot_product(back.value().turned_left(), from) <= margin.value()
        and geometry.dot_product(forward.value(), to) > 0
        and geometry.dot_product(back.value(), from) > 0)
  } by {
    strip_has_four_sides(a.value(), b.value(), node, reach.value(), margin.value())
  }

  Shape {
    rows: @rows_near(a, b, reach),
    region: :bounded_by([
      @half_plane(forward.turned_left(), a, margin),
      @half_plane(back.turned_left(), a, margin),
      @half_plane(forward, b, Integer.from_int(-1)),
      @half_plane(back, a, Integer.from_int(-1)),
    ]),
  }
}

// In each row that the line from a to b crosses, the nodes at or past the crossing.
pub fn Grid.shadow(self, a: Vector, b: Vector) -> Shape {
  claim every row: Int {
    if result.rows.has(row) { row < @rows }
  }

  claim every row in 0..@rows {
    every column: Size {
      (from, to) = (@seen_from(a.value(), row, column), @seen_from(b.value(), row, column))
      @covers(result, row, column) == geometry.crosses_ray(
        from.aligned(@column_step.value()),
        to.aligned(@column_step.value()),
      )
    }
  }

  if @level(a).compare(@level(b)) <= 0 { @rising_shadow(a, b) } else { @rising_shadow(b, a) }
}

// Leaving out the high end counts a corner once if the outline passes through its row there.
fn Grid.rising_shadow(self, low: Vector, high: Vector) -> Shape {
  proved require @level_of(low.value()) <= @level_of(high.value())
  claim every row: Int {
    if result.rows.has(row) { row < @rows }
  }

  claim every row in 0..@rows {
    every column: Size {
      (from, to) = (@seen_from(low.value(), row, column), @seen_from(high.value(), row, column))
      @covers(result, row, column) == geometry.crosses_ray(
        from.aligned(@column_step.value()),
        to.aligned(@column_step.value()),
      )
    }
  } by {
    rows_are_level(self, low.value(), row, column)
    rows_are_level(self, high.value(), row, column)
    edge_seen_from(low.value(), high.value(), @node(row, column))
    geometry.aligning_keeps_sides(
      @seen_from(low.value(), row, column),
      @seen_from(high.value(), row, column),
      @column_step.value(),
    )
  }

  Shape {
    rows: @rows_between(@level(low), @level(high).sub_int(1)),
    region: :bounded_by([@half_plane(high.minus(low).turned_left(), low, Integer.from_int(0))]),
  }
}

// The columns that a shape covers in one of its rows.
pub fn Grid.columns_in(self, shape: Shape, row: Size) -> Span {
  proved require shape.rows.has(row)
  claim every column: Int {
    result.has(column) == (0 <= column < @columns and @covers(shape, row, column))
  }

  match shape.region {
    :disc(center, radius) => @columns_in_disc(center, radius, row)
    :bounded_by(sides) => @columns_within(sides, row)
  }
}

fn Grid.columns_in_disc(self, center: Vector, radius: Integer, row: Size) -> Span {
  claim every column: Int {
    result.has(column)
      == (0 <= column < @columns
        and geometry.is_near(@seen_from(center.value(), row, column), radius.value()))
  }

  to_center = center.minus(@first_node).minus(@row_step.times(Integer.from_int(row)))
  (along, across) = (@column_step.dot(to_center), @column_step.cross(to_center))
  half_chord =
    solve.square_root(@column_step.times(radius).squared_length().sub(across.mul(across)))
  step = @column_step.squared_length()
  prove every column: Int {
    geometry.is_near(@seen_from(center.value(), row, column), radius.value())
      == (-half_chord.value() <= along.value() - column * step.value() <= half_chord.value())
  } by {
    disc_has_a_chord(
      @column_step.value(),
      to_center.value(),
      radius.value(),
      half_chord.value(),
      column,
    )
  }

  solve.between(step, along.sub(half_chord), along.add(half_chord), @columns)
}

fn Grid.columns_within(self, sides: [HalfPlane], row: Size) -> Span {
  claim every column: Int {
    result.has(column) == (0 <= column < @columns and every side in sides { side.has(row, column) })
  }

  var inside = Span { start: 0, end: @columns }
  for at, side in sides {
    invariant every column: Int {
      inside.has(column)
        == (0 <= column < @columns and every earlier in sides[..at] { earlier.has(row, column) })
    }

    room = side.limit.sub(side.per_row.mul_int(row))
    inside = inside.overlap(solve.at_most(side.per_column, room, @columns))
  }

  inside
}
