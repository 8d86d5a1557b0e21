// Places on the ground, and the records that they select.
import json { Json }
import ./geometry { Offset }
import ./grid { Grid, Shape }
import ./layout { Layout }
import ./length { Length }
import ./parity
import ./spans { Span, SpanSet }
import ./ties { Ties }
import ./vector { Vector }

// Each is an easting and a northing.
pub type Points = List<[Length; 2]> where it.size > 0, "needs a point"

pub data Place { path: Points?, area: Points?, within: Length = Length { hundredths: 0 } }
  where (path is none) != (area is none), "needs either a path or an area",
    within.hundredths >= 0, "within can't be negative"

pub Place is Json { null_is_none = false }

fn Place.points(self) -> Points { @path else @area else panic("a place has one or the other") }

// Whether the file has this record, and its node is in the place or within its distance.
pub spec fn Place.selects(self, file: Layout, tied: Ties, record: Int) -> Bool {
  node = ties.position_of(tied, file.inline_of(record), file.crossline_of(record))
  0 <= record < file.inlines.count() * file.crosslines.count() and @holds(node, ties.scale_of(tied))
}

// The same, for the point at node / scale.
spec fn Place.holds(self, node: Offset, scale: Int) -> Bool {
  corners = @seen_from(node, scale)
  reach = @within.hundredths * scale
  if @area is none {
    return geometry.reaches_origin(corners, corners.size - 1, reach)
  }

  geometry.reaches_origin(corners, corners.size, reach) or geometry.holds_origin(corners)
}

spec fn Place.seen_from(self, node: Offset, scale: Int) -> [Offset] {
  @points().map(point => {
    Offset { x: point[0].hundredths, y: point[1].hundredths }.times(scale).minus(node)
  })
}

pub fn Place.select(self, file: Layout, tied: Ties) -> List<Span> {
  claim every n: Int { spans.covers(result, n) == @selects(file, tied, n) }

  nodes = Grid.of(file, tied)
  footprint = @footprint(nodes, tied)
  var selected = List<Span>()
  for rows in footprint.rows().spans {
    for row in rows.start..rows.end {
      first = row * nodes.columns
      for columns in footprint.columns_in(nodes, row).spans {
        selected.push(Span { start: first + columns.start, end: first + columns.end })
      }
    }
  }

  selected
}

// Whether it selects any node. This stops at the first row that has one.
pub fn Place.hits(self, file: Layout, tied: Ties) -> Bool {
  nodes = Grid.of(file, tied)
  footprint = @footprint(nodes, tied)
  for rows in footprint.rows().spans {
    for row in rows.start..rows.end {
      if not footprint.columns_in(nodes, row).is_empty() { return true }
    }
  }

  false
}

// A place, as shapes on one grid.
type Footprint {
  near: List<Shape>,          // these cover the nodes that are within its distance
  shadows: List<Shape> = [],  // a node is inside an area if it's in an odd number of these
}

fn Place.footprint(self, nodes: Grid, tied: Ties) -> Footprint {
  scale = ties.scale(tied)
  reach = scale.mul_int(@within.hundredths)
  corners = @points().map(point => Vector.of(point[0].hundredths, point[1].hundredths).times(scale))
  var footprint = Footprint { near: corners.map(corner => nodes.disc(corner, reach)) }
  for i in 0..corners.size - Int(@area is none) {
    (from, to) = (corners[i], corners[(i + 1) % corners.size])
    footprint.near.push(nodes.strip(from, to, reach))
    if @area is not none { footprint.shadows.push(nodes.shadow(from, to)) }
  }

  footprint
}

fn Footprint.rows(self) -> SpanSet {
  SpanSet.of(@near.map(shape => shape.rows) + @shadows.map(shape => shape.rows))
}

fn Footprint.columns_in(self, nodes: Grid, row: Size) -> SpanSet {
  SpanSet.of(stretches(@near, nodes, row) + parity.oddly_covered(stretches(@shadows, nodes, row)))
}

fn stretches(shapes: [Shape], nodes: Grid, row: Size) -> List<Span> {
  var found = List<Span>()
  for shape in shapes {
    if not (shape.rows.start <= row < shape.rows.end) { continue }
    columns = nodes.columns_in(shape, row)
    if columns.size() > 0 { found.push(columns) }
  }

  found
}
