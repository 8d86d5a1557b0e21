// A file's grid as it lies on the ground, and the nodes that simple shapes cover. Each shape meets
// a row in one stretch, so the work depends on the rows that it reaches, and not on its nodes.
import big { Integer }
import ./layout { Layout }
import ./solve
import ./spans { Span }
import ./ties { Ties }
import ./vector { Vector }

// Every length here is in hundredths, times the ties' scale, which makes them all whole.
pub data Grid {
  first_node: Vector,
  row_step: Vector,
  column_step: Vector,
  rows: Size,
  columns: Size,
}

pub fn Grid.of(file: Layout, tied: Ties) -> Grid {
  (inline, crossline) = (file.inlines.first, file.crosslines.first)
  first_node = ties.position(tied, inline, crossline)
  inline_step = ties.position(tied, file.inlines.number_at(1), crossline).minus(first_node)
  crossline_step = ties.position(tied, inline, file.crosslines.number_at(1)).minus(first_node)
  Grid {
    first_node,
    row_step: if file.sorted_by is :inline { inline_step } else { crossline_step },
    column_step: if file.sorted_by is :inline { crossline_step } else { inline_step },
    rows: file.rows().count(),
    columns: file.columns().count(),
  }
}

// How far a point is to the left of the first row, times the length of a column step.
fn Grid.level(self, point: Vector) -> Integer { @column_step.cross(point.minus(@first_node)) }

fn Grid.rows_between(self, low_level: Integer, high_level: Integer) -> Span {
  solve.between(@column_step.cross(@row_step), low_level, high_level, @rows)
}

// The rows that would come within reach of the line from a to b, if they had no ends.
fn Grid.rows_near(self, a: Vector, b: Vector, reach: Integer) -> Span {
  margin = solve.square_root(@column_step.times(reach).squared_length())
  (from, to) = (@level(a), @level(b))
  if from.compare(to) <= 0 {
    @rows_between(from.sub(margin), to.add(margin))
  } else {
    @rows_between(to.sub(margin), from.add(margin))
  }
}

// The nodes with row * per_row + column * per_column <= limit.
data HalfPlane { per_row: Integer, per_column: Integer, limit: Integer }

// The nodes with outward.dot(node - from) <= limit.
fn Grid.half_plane(self, outward: Vector, from: Vector, limit: Integer) -> HalfPlane {
  HalfPlane {
    per_row: outward.dot(@row_step),
    per_column: outward.dot(@column_step),
    limit: limit.sub(outward.dot(@first_node.minus(from))),
  }
}

type Region = disc(center: Vector, radius: Integer) | bounded_by(List<HalfPlane>)

// The nodes of these rows that are in the region.
pub type Shape { pub readonly rows: Span, region: Region }

pub fn Grid.disc(self, center: Vector, radius: Integer) -> Shape {
  Shape { rows: @rows_near(center, center, radius), region: :disc(center, radius) }
}

// The nodes that are within reach of the line from a to b, and nearest to it between its ends.
pub fn Grid.strip(self, a: Vector, b: Vector, reach: Integer) -> Shape {
  (forward, back) = (b.minus(a), a.minus(b))
  margin = solve.square_root(forward.times(reach).squared_length())
  Shape {
    rows: @rows_near(a, b, reach),
    region: :bounded_by([
      @half_plane(forward.turned_left(), a, margin),
      @half_plane(back.turned_left(), a, margin),
      @half_plane(forward, b, Integer.from_int(-1)),
      @half_plane(back, a, Integer.from_int(-1)),
    ]),
  }
}

// In each row that the line from a to b crosses, the nodes at or past the crossing.
pub fn Grid.shadow(self, a: Vector, b: Vector) -> Shape {
  if @level(a).compare(@level(b)) <= 0 { @rising_shadow(a, b) } else { @rising_shadow(b, a) }
}

// Leaving out the high end counts a corner once if the outline passes through its row there.
fn Grid.rising_shadow(self, low: Vector, high: Vector) -> Shape {
  Shape {
    rows: @rows_between(@level(low), @level(high).sub_int(1)),
    region: :bounded_by([@half_plane(high.minus(low).turned_left(), low, Integer.from_int(0))]),
  }
}

// The columns that a shape covers in one of its rows.
pub fn Grid.columns_in(self, shape: Shape, row: Size) -> Span {
  match shape.region {
    :disc(center, radius) => @columns_in_disc(center, radius, row)
    :bounded_by(sides) => @columns_within(sides, row)
  }
}

fn Grid.columns_in_disc(self, center: Vector, radius: Integer, row: Size) -> Span {
  to_center = center.minus(@first_node).minus(@row_step.times(Integer.from_int(row)))
  (along, across) = (@column_step.dot(to_center), @column_step.cross(to_center))
  half_chord =
    solve.square_root(@column_step.times(radius).squared_length().sub(across.mul(across)))
  step = @column_step.squared_length()
  solve.between(step, along.sub(half_chord), along.add(half_chord), @columns)
}

fn Grid.columns_within(self, sides: [HalfPlane], row: Size) -> Span {
  var inside = Span { start: 0, end: @columns }
  for side in sides {
    room = side.limit.sub(side.per_row.mul_int(row))
    inside = inside.overlap(solve.at_most(side.per_column, room, @columns))
  }

  inside
}
