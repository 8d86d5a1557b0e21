// Places on the ground, and the records that they select.
part proofs/place

import json { Json }
import ./geometry { Offset }
import ./grid { Grid, Shape }
import ./layout { Layout }
import ./length { Length }
import ./parity
import ./spans { Span, SpanSet }
import ./ties { Ties }
import ./vector { Vector }

// Each is an easting and a northing.
pub type Points = List<[Length; 2]> where it.size > 0, "needs a point"

pub data Place { path: Points?, area: Points?, within: Length = Length { hundredths: 0 } }
  where (path is none) != (area is none), "needs either a path or an area",
    within.hundredths >= 0, "within can't be negative"

pub Place is Json { null_is_none = false }

fn Place.points(self) -> Points {
  claim @path == result or @area == result

  @path else @area else panic("a place has one or the other")
}

// Whether the file has this record, and its node is in the place or within its distance.
pub spec fn Place.selects(self, file: Layout, tied: Ties, record: Int) -> Bool {
  node = ties.position_of(tied, file.inline_of(record), file.crossline_of(record))
  0 <= record < file.inlines.count() * file.crosslines.count() and @holds(node, ties.scale_of(tied))
}

// The same, for the point at node / scale.
spec fn Place.holds(self, node: Offset, scale: Int) -> Bool {
  corners = @seen_from(node, scale)
  reach = @within.hundredths * scale
  if @area is none {
    return geometry.reaches_origin(corners, corners.size - 1, reach)
  }

  geometry.reaches_origin(corners, corners.size, reach) or geometry.holds_origin(corners)
}

spec fn Place.seen_from(self, node: Offset, scale: Int) -> [Offset] {
  @points().map(point => {
    Offset { x: point[0].hundredths, y: point[1].hundredths }.times(scale).minus(node)
  })
}

pub fn Place.select(self, file: Layout, tied: Ties) -> List<Span> {
  claim every n: Int { spans.covers(result, n) == @selects(file, tied, n) }

  @walk_rows(file, tied, stops_at_hit: false)
}

// Whether it selects any node.
pub fn Place.hits(self, file: Layout, tied: Ties) -> Bool {
  claim result == any n: Int { @selects(file, tied, n) }

  found = @walk_rows(file, tied, stops_at_hit: true)
  prove found.is_empty() or @selects(file, tied, found[0].start)
  not found.is_empty()
}

// Returns the selected records, or with `stops_at_hit` just those of the first row that has any.
fn Place.walk_rows(self, file: Layout, tied: Ties, stops_at_hit: Bool) -> List<Span> {
  claim every span in result { span.start < span.end }
  claim every n: Int {
    if stops_at_hit and not result.is_empty() {
      if spans.covers(result, n) { @selects(file, tied, n) }
    } else {
      spans.covers(result, n) == @selects(file, tied, n)
    }
  }

  nodes = Grid.of(file, tied)
  footprint = @footprint(nodes, tied)
  prove every n: Size { footprint.has_record(nodes, n) == @selects(file, tied, n) }

  var selected = List<Span>()
  bands = footprint.rows().spans
  for at, rows in bands {
    invariant every n: Size {
      spans.covers(selected, n)
        == (spans.covers(bands[..at], n / nodes.columns) and footprint.has_record(nodes, n))
    }

    for row in rows.start..rows.end {
      invariant every n: Size {
        is_done =
          spans.covers(bands[..at], n / nodes.columns) or rows.start <= n / nodes.columns < row
        spans.covers(selected, n) == (is_done and footprint.has_record(nodes, n))
      }

      selected.append(footprint.records_in(nodes, row))
      if stops_at_hit and not selected.is_empty() { return selected }
    }
  }

  selected
}

// A place, as shapes on one grid.
type Footprint {
  near: List<Shape>,          // these cover the nodes that are within its distance
  shadows: List<Shape> = [],  // a node is inside an area if it's in an odd number of these
}

fn Place.footprint(self, nodes: Grid, tied: Ties) -> Footprint {
  claim result.stays_on(nodes)
  claim every row in 0..nodes.rows {
    every column: Size {
      result.has(nodes, row, column) == @holds(nodes.node(row, column), ties.scale_of(tied))
    }
  } by {
    geometry.any_ray_will_do(
      @seen_from(nodes.node(row, column), ties.scale_of(tied)),
      nodes.column_step.value(),
      @within.hundredths * ties.scale_of(tied),
    )
  }

  scale = ties.scale(tied)
  reach = scale.mul_int(@within.hundredths)
  corners = @points().map(point => Vector.of(point[0].hundredths, point[1].hundredths).times(scale))
  var footprint = Footprint { near: corners.map(corner => nodes.disc(corner, reach)) }
  for i in 0..corners.size - Int(@area is none) {
    invariant every row in 0..nodes.rows {
      every column: Size {
        seen = @seen_from(nodes.node(row, column), scale.value())
        any_covers(footprint.near, nodes, row, column)
          == geometry.reaches_origin(seen, i, reach.value())
      }
    }

    invariant every row in 0..nodes.rows {
      every column: Size {
        seen = @seen_from(nodes.node(row, column), scale.value())
        crossings = geometry.ray_crossings(geometry.all_aligned(seen, nodes.column_step.value()), i)
        depth(footprint.shadows, nodes, row, column) == if @area is none { 0 } else { crossings }
      }
    }

    (from, to) = (corners[i], corners[(i + 1) % corners.size])
    prove every node: Offset {
      seen = @seen_from(node, scale.value())
      geometry.corner_at(seen, i) == from.value().minus(node)
        and geometry.corner_at(seen, i + 1) == to.value().minus(node)
    }

    footprint.near.push(nodes.strip(from, to, reach))
    if @area is not none { footprint.shadows.push(nodes.shadow(from, to)) }
  }

  footprint
}

fn Footprint.rows(self) -> SpanSet {
  claim every row: Int { result.has(row) == @has_row(row) }

  SpanSet.of(@near.map(shape => shape.rows) + @shadows.map(shape => shape.rows))
}

fn Footprint.records_in(self, nodes: Grid, row: Size) -> List<Span> {
  claim every span in result { span.start < span.end }
  claim every n: Size {
    spans.covers(result, n) == (n / nodes.columns == row and @has_record(nodes, n))
  }

  first = row * nodes.columns
  columns = @columns_in(nodes, row)
  records = columns.spans.map(span => Span { start: first + span.start, end: first + span.end })
  prove every n: Size { spans.covers(records, n) == columns.has(n - first) }
  records
}

fn Footprint.columns_in(self, nodes: Grid, row: Size) -> SpanSet {
  claim every column: Int {
    result.has(column) == (0 <= column < nodes.columns and @has(nodes, row, column))
  }

  SpanSet.of(stretches(@near, nodes, row) + parity.oddly_covered(stretches(@shadows, nodes, row)))
}

fn stretches(shapes: [Shape], nodes: Grid, row: Size) -> List<Span> {
  claim every span in result { span.start < span.end }
  claim every column: Size {
    parity.depth(result, column)
      == if column < nodes.columns { depth(shapes, nodes, row, column) } else { 0 }
  }

  claim every column: Size {
    spans.covers(result, column)
      == (column < nodes.columns and any_covers(shapes, nodes, row, column))
  }

  var found = List<Span>()
  for shape in shapes {
    if not (shape.rows.start <= row < shape.rows.end) { continue }
    columns = nodes.columns_in(shape, row)
    if columns.size() > 0 { found.push(columns) }
  }

  found
}
