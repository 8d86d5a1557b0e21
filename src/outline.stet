// Outlines, and the records that they select.
part proofs/outline

import json { Json }
import ./geometry { Offset }
import ./layout { Layout, SurveyFile }
import ./parity { between_pairs, count_up_to }
import ./place { Place }
import ./problem { Problem }
import ./spans { Span, SpanSet }

// An inline number and a crossline number.
pub type Corner = [i32; 2]

// Its last corner is joined to its first. With two corners it's a line, and with one a point.
pub type Polygon = List<Corner> where it.size > 0, "needs a corner"

pub data Outline { polygons: List<Polygon>, places: List<Place> = [] }

// One list may be left out, but not both, since that would empty the copies.
data Written { polygons: List<Polygon>?, places: List<Place>? }
  where polygons is not none or places is not none, "needs polygons or places"

Written is Json { null_is_none = false }

pub fn parse(text: [u8]) -> Outline {
  written = json.decode_strict<Written>(text)
  Outline { polygons: written.polygons else [], places: written.places else [] }
}

pub spec fn Outline.selects(self, file: SurveyFile, record: Int) -> Bool {
  @polygons_select(file.layout, record) or @places_select(file, record)
}

spec fn Outline.places_select(self, file: SurveyFile, record: Int) -> Bool {
  file.ties is some(tied) and any chosen in @places { chosen.selects(file.layout, tied, record) }
}

pub fn Outline.select(self, file: SurveyFile) -> SpanSet {
  claim fails == (@places.size > 0 and file.ties is none)
  claim if succeeds {
    every n: Int { result.has(n) == @selects(file, n) }
  }

  if @places.is_empty() { return @select_polygons(file.layout) }

  tied = file.ties else fail Problem.no_ties
  var placed = List<Span>()
  for at, chosen in @places {
    invariant every n: Int {
      spans.covers(placed, n)
        == any earlier in @places[..at] { earlier.selects(file.layout, tied, n) }
    }

    placed.append(chosen.select(file.layout, tied))
  }

  @select_polygons(file.layout).union(SpanSet.of(placed))
}

pub spec fn Outline.polygons_reach(self, file: SurveyFile) -> Bool {
  any n: Int { @polygons_select(file.layout, n) }
}

pub spec fn Outline.places_reach(self, file: SurveyFile) -> Bool {
  any n: Int { @places_select(file, n) }
}

// Polygons or places that select nothing anywhere probably have their axes swapped, so this fails.
pub fn Outline.check_reach(self, files: [SurveyFile]) {
  if @polygons_miss(files) { fail Problem.polygons_miss }
  if @places_miss(files) { fail Problem.places_miss }
}

fn Outline.polygons_miss(self, files: [SurveyFile]) -> Bool {
  claim result
    == (@polygons.size > 0 and files.size > 0 and not any file in files { @polygons_reach(file) })

  not @polygons.is_empty() and not files.is_empty() and not files.any(file => @polygons_hit(file))
}

fn Outline.polygons_hit(self, file: SurveyFile) -> Bool {
  claim result == @polygons_reach(file)

  @polygons.any(polygon => has_node(polygon, file.layout))
}

fn has_node(polygon: Polygon, file: Layout) -> Bool {
  claim result == any n: Int { holds_record(polygon, file, n) }

  selected = Outline { polygons: [polygon] }.select_polygons(file)
  prove selected.is_empty() or holds_record(polygon, file, selected.spans[0].start)
  not selected.is_empty()
}

fn Outline.places_miss(self, files: [SurveyFile]) -> Bool {
  claim result
    == (@places.size > 0
      and any file in files { file.ties is not none }
      and not any file in files { @places_reach(file) })

  not @places.is_empty()
    and files.any(file => file.ties is not none)
    and not files.any(file => @places_hit(file))
}

fn Outline.places_hit(self, file: SurveyFile) -> Bool {
  claim result == @places_reach(file)

  file.ties is some(tied) and @places.any(chosen => chosen.hits(file.layout, tied))
}

// Whether the file has this record, and its node is inside any of the polygons or on an edge.
spec fn Outline.polygons_select(self, file: Layout, record: Int) -> Bool {
  any polygon in @polygons { holds_record(polygon, file, record) }
}

spec fn holds_record(polygon: [Corner], file: Layout, record: Int) -> Bool {
  0 <= record < file.inlines.count() * file.crosslines.count()
    and geometry.holds_origin(
      offsets_from(polygon, file.inline_of(record), file.crossline_of(record))
    )
}

spec fn offsets_from(polygon: [Corner], inline: Int, crossline: Int) -> [Offset] {
  polygon.map(corner => Offset { y: corner[0] - inline, x: corner[1] - crossline })
}

fn Outline.select_polygons(self, file: Layout) -> SpanSet {
  claim every n: Int { result.has(n) == @polygons_select(file, n) }
  claim never panics

  var selected = List<Span>()
  for at, polygon in @polygons {
    invariant every n: Size {
      spans.covers(selected, n) == any earlier in @polygons[..at] { holds_record(earlier, file, n) }
    }

    prove every n: Size {
      holds_on_grid(polygon, file, n) == holds_record(polygon, file, n)
    } by {
      grid_agrees_with_lines(polygon, file, n)
    }

    selected.append(select_polygon(polygon, file))
  }

  SpanSet.of(selected)
}

// How far apart two line numbers can be.
type Distance = Int where -(1 << 32) < it < 1 << 32

// A place as its distances from the grid's first row (y) and first column (x), in line numbers.
data Point { x: Distance, y: Distance }

fn point_of(corner: Corner, file: Layout) -> Point {
  (a, b) = (file.inlines.distance_to(corner[0]), file.crosslines.distance_to(corner[1]))
  if file.sorted_by is :inline { Point { y: a, x: b } } else { Point { y: b, x: a } }
}

// What a polygon's edges do to the grid.
type Marks {
  touched: List<Span> = [],  // the records that are exactly on an edge
  // For each time that an edge crosses a row, the first record at or past it, or the row's end.
  crossings: List<Size> = [],
}

// The work depends on how many rows the edges cross, and not on how many records they enclose.
fn select_polygon(polygon: Polygon, file: Layout) -> List<Span> {
  claim every n: Size { spans.covers(result, n) == holds_on_grid(polygon, file, n) }

  points = polygon.map(corner => point_of(corner, file))
  var marks = Marks {}
  for i, from in points {
    invariant every n: Size {
      spans.covers(marks.touched, n)
        == (is_on_grid(file, n) and geometry.is_on_an_edge(corners_seen_from(polygon, file, n), i))
    }

    // The crossings of earlier rows pair up once the edges are back at the first corner.
    invariant every n: Size {
      unpaired =
        points[0].rows_before(file, n) + (points.get(i) else points[0]).rows_before(file, n)
      in_row = if is_on_grid(file, n) {
        geometry.ray_crossings(corners_seen_from(polygon, file, n), i)
      } else {
        0
      }

      (count_up_to(marks.crossings, n) + unpaired) % 2 == in_row % 2
    }

    to = points[(i + 1) % points.size]
    prove to == (points.get(i + 1) else points[0])
    prove every n: Size {
      geometry.corner_at(corners_seen_from(polygon, file, n), i) == from.seen_from(file, n)
    }

    prove every n: Size {
      geometry.corner_at(corners_seen_from(polygon, file, n), i + 1) == to.seen_from(file, n)
    }

    if from.y <= to.y { marks.add_edge(from, to, file) } else { marks.add_edge(to, from, file) }
  }

  // Every crossing comes before this record, which is past the grid. So they all pair up.
  prove not is_on_grid(file, 1 << 56)
    and count_up_to(marks.crossings, 1 << 56) == marks.crossings.size
  marks.touched + between_pairs(marks.crossings)
}

fn Marks.add_edge(edit self, low: Point, high: Point, file: Layout) {
  proved require low.y <= high.y
  claim every n: Size {
    is_touched = is_on_grid(file, n)
      and geometry.touches_origin(low.seen_from(file, n), high.seen_from(file, n))
    spans.covers(@touched, n) == (spans.covers(old @touched, n) or is_touched)
  }

  claim every n: Size {
    is_crossed =
      is_on_grid(file, n) and geometry.crosses_ray(low.seen_from(file, n), high.seen_from(file, n))
    earlier_rows = high.rows_before(file, n) - low.rows_before(file, n)
    count_up_to(@crossings, n) == count_up_to(old @crossings, n) + earlier_rows + Int(is_crossed)
  }

  // An outline may reach past the grid, where there's nothing to select.
  rows = file.rows()
  first_row = max(low.y.ceil_div(rows.step), 0)
  end_row = min(high.y.floor_div(rows.step) + 1, rows.count())
  prove every n: Size {
    (first_row <= file.row_of(n) < end_row)
      == (is_on_grid(file, n) and low.seen_from(file, n).y <= 0 <= high.seen_from(file, n).y)
  }

  for row in first_row..end_row {
    invariant every n: Size {
      is_touched = first_row <= file.row_of(n) < row
        and geometry.touches_origin(low.seen_from(file, n), high.seen_from(file, n))
      spans.covers(@touched, n) == (spans.covers(old @touched, n) or is_touched)
    }

    invariant every n: Size {
      is_crossed = first_row <= file.row_of(n) < row
        and geometry.crosses_ray(low.seen_from(file, n), high.seen_from(file, n))
      earlier_rows = max(min(high.rows_before(file, n), row) - first_row, 0)
      count_up_to(@crossings, n) == count_up_to(old @crossings, n) + earlier_rows + Int(is_crossed)
    }

    @add_row(low, high, file, row)
  }
}

// Marks where an edge meets one of the rows that it reaches.
fn Marks.add_row(edit self, low: Point, high: Point, file: Layout, row: Int) {
  require 0 <= row < file.rows().count(), low.y <= row * file.rows().step <= high.y
  claim every n: Size {
    is_touched = file.row_of(n) == row
      and geometry.touches_origin(low.seen_from(file, n), high.seen_from(file, n))
    spans.covers(@touched, n) == (spans.covers(old @touched, n) or is_touched)
  }

  claim every n: Size {
    is_crossed = file.row_of(n) == row
      and geometry.crosses_ray(low.seen_from(file, n), high.seen_from(file, n))
    is_earlier = row < min(file.row_of(n), high.y.ceil_div(file.rows().step))
    count_up_to(@crossings, n) == count_up_to(old @crossings, n) + Int(is_earlier or is_crossed)
  }

  height = high.y - low.y
  if height == 0 {
    @touched.push(records_between(file, row, min(low.x, high.x), max(low.x, high.x), 1))
    return
  }

  y = row * file.rows().step
  scaled_x = i128(low.x) * height + i128(high.x - low.x) * (y - low.y)
  met = records_between(file, row, scaled_x, scaled_x, height)
  prove every n: Size {
    if file.row_of(n) == row {
      (a, b) = (low.seen_from(file, n), high.seen_from(file, n))
      met.has(n) == geometry.touches_origin(a, b)
        and (met.start <= n) == (geometry.cross_product(a, b) <= 0)
    }
  } by {
    geometry.touches_if_in_line(low.seen_from(file, n), high.seen_from(file, n))
    prove geometry.cross_product(low.seen_from(file, n), high.seen_from(file, n))
      == scaled_x - file.column_of(n) * file.columns().step * height
  }

  if met.size() > 0 { @touched.push(met) }

  // Leaving out the high end counts a corner once if the outline passes through its row there.
  if y < high.y { @crossings.push(met.start) }
}

// Returns a row's records with left / scale <= x <= right / scale. The fractions are kept exact, so
// that no rounding decides whether a node is on an edge.
fn records_between(file: Layout, row: Int, left: i128, right: i128, scale: Int) -> Span {
  require 0 <= row < file.rows().count(), 0 < scale <= 1 << 33
  require -(1 << 68) < left < 1 << 68, -(1 << 68) < right < 1 << 68
  claim every n: Size {
    scaled_x = file.column_of(n) * file.columns().step * scale
    (result.start <= n)
      == if file.row_of(n) == row { left <= scaled_x } else { row < file.row_of(n) }
  }

  claim every n: Size {
    scaled_x = file.column_of(n) * file.columns().step * scale
    (n < result.end) == if file.row_of(n) == row { scaled_x <= right } else { file.row_of(n) < row }
  }

  width = file.columns().count()
  step = i128(file.columns().step) * scale
  first = (left + step - 1).floor_div(step).clamp(0, width)
  end = (right.floor_div(step) + 1).clamp(0, width)
  Span { start: row * width + Int(first), end: row * width + Int(end) }
}
