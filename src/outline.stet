// Outlines, and the records that they select.
import json { Json }
import ./layout { Layout }
import ./spans { Span, SpanSet }

// An inline number and a crossline number.
pub type Corner = [i32; 2]

// Its last corner is joined to its first. With two corners it's a line, and with one a point.
pub type Polygon = List<Corner> where it.size > 0, "needs a corner"

pub data Outline { polygons: List<Polygon> }

pub Outline is Json

pub fn parse(text: [u8]) -> Outline { json.decode_strict<Outline>(text) }

// Returns the records whose nodes are inside any of the polygons, or on an edge.
pub fn Outline.select(self, file: Layout) -> SpanSet {
  SpanSet.of(@polygons.flat_map(polygon => select_polygon(polygon, file)))
}

// A place as its distances from the grid's first row (y) and first column (x), in line numbers.
data Point { x: Int, y: Int }

fn point_of(corner: Corner, file: Layout) -> Point {
  (a, b) = (file.inlines.distance_to(corner[0]), file.crosslines.distance_to(corner[1]))
  if file.sorted_by is :inline { Point { y: a, x: b } } else { Point { y: b, x: a } }
}

// What a polygon's edges do to the grid.
type Marks {
  touched: List<Span> = [],  // the records that are exactly on an edge
  // For each time that an edge crosses a row, the first record at or past it, or the row's end.
  crossings: List<Size> = [],
}

// The work depends on how many rows the edges cross, and not on how many records they enclose.
fn select_polygon(polygon: Polygon, file: Layout) -> List<Span> {
  points = polygon.map(corner => point_of(corner, file))
  var marks = Marks {}
  for i, from in points {
    to = points[(i + 1) % points.size]
    if from.y <= to.y { marks.add_edge(from, to, file) } else { marks.add_edge(to, from, file) }
  }

  // Each row is crossed an even number of times, so the crossings enter and leave by turns.
  crossings = marks.crossings.sorted()
  marks.touched + crossings.chunks(2).map(pair => Span { start: pair[0], end: pair[1] })
}

fn Marks.add_edge(edit self, low: Point, high: Point, file: Layout) {
  rows = file.rows()
  height = high.y - low.y

  // An outline may reach past the grid, where there's nothing to select.
  for row in max(low.y.ceil_div(rows.step), 0)..min(high.y.floor_div(rows.step) + 1, rows.count()) {
    if height == 0 {
      @touched.push(records_between(file, row, min(low.x, high.x), max(low.x, high.x), 1))
      continue
    }

    y = row * rows.step
    scaled_x = i128(low.x) * height + i128(high.x - low.x) * (y - low.y)
    met = records_between(file, row, scaled_x, scaled_x, height)
    if met.size() > 0 { @touched.push(met) }

    // Leaving out the high end counts a corner once if the outline passes through its row there.
    if y < high.y { @crossings.push(met.start) }
  }
}

// Returns a row's records with left / scale <= x <= right / scale. The fractions are kept exact, so
// that no rounding decides whether a node is on an edge.
fn records_between(file: Layout, row: Int, left: i128, right: i128, scale: Int) -> Span {
  width = file.columns().count()
  step = i128(file.columns().step) * scale
  first = (left + step - 1).floor_div(step).clamp(0, width)
  end = (right.floor_div(step) + 1).clamp(0, width)
  Span { start: row * width + Int(first), end: row * width + Int(end) }
}
