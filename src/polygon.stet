// Polygons in line numbers, and the records that they select.
part proofs/polygon

import ./geometry { Offset }
import ./layout { Layout }
import ./parity { between_pairs, count_up_to }
import ./spans { Span }

// An inline number and a crossline number.
pub type Corner = [i32; 2]

// Its last corner is joined to its first. With two corners it's a line, and with one a point.
pub type Polygon = List<Corner> where it.size > 0, "needs a corner"

// Whether the file has this record, and its node is inside the polygon or on an edge.
pub spec fn selects(polygon: [Corner], file: Layout, record: Int) -> Bool {
  0 <= record < file.inlines.count() * file.crosslines.count()
    and geometry.holds_origin(
      offsets_from(polygon, file.inline_of(record), file.crossline_of(record))
    )
}

spec fn offsets_from(polygon: [Corner], inline: Int, crossline: Int) -> [Offset] {
  polygon.map(corner => Offset { y: corner[0] - inline, x: corner[1] - crossline })
}

pub fn select(polygon: Polygon, file: Layout) -> List<Span> {
  claim every n: Size { spans.covers(result, n) == selects(polygon, file, n) } by {
    grid_agrees_with_lines(polygon, file, n)
  }

  select_on_grid(polygon, file)
}

// Whether it selects any node.
pub fn hits(polygon: Polygon, file: Layout) -> Bool {
  claim result == any n: Int { selects(polygon, file, n) }

  selected = select(polygon, file)
  prove every span in selected { span.size() <= 0 or selects(polygon, file, span.start) }
  selected.any(span => span.size() > 0)
}

// How far apart two line numbers can be.
type Distance = Int where -(1 << 32) < it < 1 << 32

// A corner as its distances from the grid's first row (y) and first column (x), in line numbers.
data Point { x: Distance, y: Distance }

fn point_of(corner: Corner, file: Layout) -> Point {
  (a, b) = (file.inlines.distance_to(corner[0]), file.crosslines.distance_to(corner[1]))
  if file.sorted_by is :inline { Point { y: a, x: b } } else { Point { y: b, x: a } }
}

// What a polygon's edges do to the grid.
type Marks {
  touched: List<Span> = [],  // the records that are exactly on an edge
  // For each time that an edge crosses a row, the first record at or past it, or the row's end.
  crossings: List<Size> = [],
}

// The work depends on how many rows the edges cross, and not on how many records they enclose.
fn select_on_grid(polygon: Polygon, file: Layout) -> List<Span> {
  claim every n: Size { spans.covers(result, n) == holds_on_grid(polygon, file, n) }

  points = polygon.map(corner => point_of(corner, file))
  var marks = Marks {}
  for i, from in points {
    invariant every n: Size {
      spans.covers(marks.touched, n)
        == (is_on_grid(file, n) and geometry.is_on_an_edge(corners_seen_from(polygon, file, n), i))
    }

    // The crossings of earlier rows pair up once the edges are back at the first corner.
    invariant every n: Size {
      unpaired =
        points[0].rows_before(file, n) + (points.get(i) else points[0]).rows_before(file, n)
      in_row = if is_on_grid(file, n) {
        geometry.ray_crossings(corners_seen_from(polygon, file, n), i)
      } else {
        0
      }

      (count_up_to(marks.crossings, n) + unpaired) % 2 == in_row % 2
    }

    to = points[(i + 1) % points.size]
    prove to == (points.get(i + 1) else points[0])
    prove every n: Size {
      geometry.corner_at(corners_seen_from(polygon, file, n), i) == from.seen_from(file, n)
    }

    prove every n: Size {
      geometry.corner_at(corners_seen_from(polygon, file, n), i + 1) == to.seen_from(file, n)
    }

    if from.y <= to.y { marks.add_edge(from, to, file) } else { marks.add_edge(to, from, file) }
  }

  // Every crossing comes before this record, which is past the grid. So they all pair up.
  prove not is_on_grid(file, 1 << 56)
    and count_up_to(marks.crossings, 1 << 56) == marks.crossings.size
  marks.touched + between_pairs(marks.crossings)
}

fn Marks.add_edge(edit self, low: Point, high: Point, file: Layout) {
  proved require low.y <= high.y
  claim every n: Size {
    is_touched = is_on_grid(file, n)
      and geometry.touches_origin(low.seen_from(file, n), high.seen_from(file, n))
    spans.covers(@touched, n) == (spans.covers(old @touched, n) or is_touched)
  }

  claim every n: Size {
    is_crossed =
      is_on_grid(file, n) and geometry.crosses_ray(low.seen_from(file, n), high.seen_from(file, n))
    earlier_rows = high.rows_before(file, n) - low.rows_before(file, n)
    count_up_to(@crossings, n) == count_up_to(old @crossings, n) + earlier_rows + Int(is_crossed)
  }

  // An outline may reach past the grid, where there's nothing to select.
  rows = file.rows()
  first_row = max(low.y.ceil_div(rows.step), 0)
  end_row = min(high.y.floor_div(rows.step) + 1, rows.count())
  prove every n: Size {
    (first_row <= file.row_of(n) < end_row)
      == (is_on_grid(file, n) and low.seen_from(file, n).y <= 0 <= high.seen_from(file, n).y)
  }

  for row in first_row..end_row {
    invariant every n: Size {
      is_touched = first_row <= file.row_of(n) < row
        and geometry.touches_origin(low.seen_from(file, n), high.seen_from(file, n))
      spans.covers(@touched, n) == (spans.covers(old @touched, n) or is_touched)
    }

    invariant every n: Size {
      is_crossed = first_row <= file.row_of(n) < row
        and geometry.crosses_ray(low.seen_from(file, n), high.seen_from(file, n))
      earlier_rows = max(min(high.rows_before(file, n), row) - first_row, 0)
      count_up_to(@crossings, n) == count_up_to(old @crossings, n) + earlier_rows + Int(is_crossed)
    }

    @add_row(low, high, file, row)
  }
}

// Marks where an edge meets one of the rows that it reaches.
fn Marks.add_row(edit self, low: Point, high: Point, file: Layout, row: Int) {
  require 0 <= row < file.rows().count(), low.y <= row * file.rows().step <= high.y
  claim every n: Size {
    is_touched = file.row_of(n) == row
      and geometry.touches_origin(low.seen_from(file, n), high.seen_from(file, n))
    spans.covers(@touched, n) == (spans.covers(old @touched, n) or is_touched)
  }

  claim every n: Size {
    is_crossed = file.row_of(n) == row
      and geometry.crosses_ray(low.seen_from(file, n), high.seen_from(file, n))
    is_earlier = row < min(file.row_of(n), high.y.ceil_div(file.rows().step))
    count_up_to(@crossings, n) == count_up_to(old @crossings, n) + Int(is_earlier or is_crossed)
  }

  height = high.y - low.y
  if height == 0 {
    @touched.push(records_between(file, row, min(low.x, high.x), max(low.x, high.x), 1))
    return
  }

  y = row * file.rows().step
  scaled_x = i128(low.x) * height + i128(high.x - low.x) * (y - low.y)
  met = records_between(file, row, scaled_x, scaled_x, height)
  prove every n: Size {
    if file.row_of(n) == row {
      (a, b) = (low.seen_from(file, n), high.seen_from(file, n))
      met.has(n) == geometry.touches_origin(a, b)
        and (met.start <= n) == (geometry.cross_product(a, b) <= 0)
    }
  } by {
    geometry.touches_if_in_line(low.seen_from(file, n), high.seen_from(file, n))
    prove geometry.cross_product(low.seen_from(file, n), high.seen_from(file, n))
      == scaled_x - file.column_of(n) * file.columns().step * height
  }

  if met.size() > 0 { @touched.push(met) }

  // Leaving out the high end counts a corner once if the outline passes through its row there.
  if y < high.y { @crossings.push(met.start) }
}

// Returns a row's records with left / scale <= x <= right / scale. The fractions are kept exact, so
// that no rounding decides whether a node is on an edge.
fn records_between(file: Layout, row: Int, left: i128, right: i128, scale: Int) -> Span {
  require 0 <= row < file.rows().count(), 0 < scale <= 1 << 33
  require -(1 << 68) < left < 1 << 68, -(1 << 68) < right < 1 << 68
  claim every n: Size {
    scaled_x = file.column_of(n) * file.columns().step * scale
    (result.start <= n)
      == if file.row_of(n) == row { left <= scaled_x } else { row < file.row_of(n) }
  }

  claim every n: Size {
    scaled_x = file.column_of(n) * file.columns().step * scale
    (n < result.end) == if file.row_of(n) == row { scaled_x <= right } else { file.row_of(n) < row }
  }

  width = file.columns().count()
  step = i128(file.columns().step) * scale
  first = (left + step - 1).floor_div(step).clamp(0, width)
  end = (right.floor_div(step) + 1).clamp(0, width)
  Span { start: row * width + Int(first), end: row * width + Int(end) }
}
