import ./layout { Axis, Direction }

fn grid(inlines: Axis, crosslines: Axis, sorted_by: Direction = :inline) -> SurveyFile {
  file = Layout { name: "a", header_bytes: 0, record_bytes: 1, inlines, crosslines, sorted_by }
  SurveyFile { layout: file, ties: none }
}

fn is_member(set: SpanSet, n: Int) -> Bool { set.spans.any(span => span.start <= n < span.end) }

// Draws the selection on a grid of inlines 1 to 5 and crosslines 1 to 5, with a word for each row.
fn drawn(polygons: Str) -> Text {
  axis = Axis { first: 1, last: 5 }
  selected = parse("\{\"polygons\":{polygons}}").select(grid(axis, axis))
  var picture = ""
  for record in 0..25 {
    if record > 0 and record % 5 == 0 { picture.push(' ') }
    picture.push(if is_member(selected, record) { '#' } else { '.' })
  }

  picture
}

test "a polygon selects its inside and its edges" {
  expect drawn("[[[1,3],[3,5],[5,3],[3,1]]]") == "..#.. .###. ##### .###. ..#.."
  expect drawn("[[[1,1],[3,3],[1,5],[5,5],[5,1]]]") == "#...# ##.## ##### ##### #####"
}

test "points, lines, overlaps and no polygons at all" {
  expect drawn("[[[2,4]],[[1,1],[5,3]]]") == "#.... ...#. .#... ..... ..#.."
  expect drawn("[[[1,1],[1,4],[4,4],[4,1]],[[2,2],[2,5],[5,5],[5,2]]]")
    == "####. ##### ##### ##### .####"
  expect drawn("[]") == "..... ..... ..... ..... ....."
}

test "an outline can reach as far past the grid as line numbers go" {
  (low, high) = (-2147483648, 2147483647)
  expect drawn("[[[{low},{low}],[{high},{high}],[{high},{low}]]]")
    == "#.... ##... ###.. ####. #####"
}

test "a malformed outline is refused" {
  expect drawn(
    each("[[]]", "[[[1]]]", "[[[1,2,3]]]", "[[[1.5,2]]]", "[[[1,2147483648]]]", "[[[1,2]")
  ) fails json.Error { .. }
}

test "an outline has polygons, places or both, and needs no ties if it has no place" {
  expect parse(each(`{}`, `{"polygons":null}`, `{"polygons":[],"places":null}`)) fails json.Error {
    ..,
  }

  axis = Axis { first: 1, last: 5 }
  expect parse(`{"places":[]}`).select(grid(axis, axis)).is_empty()
  expect parse(`{"places":[],"polygons":[[[1,1]]]}`).select(grid(axis, axis)).count() == 1
}

// The model asks of one node at a time. Its ray runs along a crossline, whatever the file's order.
fn is_selected(polygon: Polygon, il: Int, xl: Int) -> Bool {
  var is_inside = false
  for i, a in polygon {
    b = polygon[(i + 1) % polygon.size]
    (ai, ax, bi, bx) = (Int(a[0]) - il, Int(a[1]) - xl, Int(b[0]) - il, Int(b[1]) - xl)
    turn = ai * bx - ax * bi
    if turn == 0 and ai * bi + ax * bx <= 0 { return true }
    if (ax > 0) != (bx > 0) and (turn > 0) == (bx > 0) { is_inside = not is_inside }
  }

  is_inside
}

type Near = Int where -9 <= it <= 9
type Step = Int where 1 <= it <= 3
data SmallAxis { middle: Step, step: Step, steps_each_way: Step, falls: Bool }

fn SmallAxis.axis(self) -> Axis {
  reach = @step * @steps_each_way * if @falls { -1 } else { 1 }
  Axis { first: i32(@middle - reach), last: i32(@middle + reach), step: @step }
}

test "the selection matches a test of each node" (
  shapes: List<((Near, Near), List<(Near, Near)>)>,
  down: SmallAxis,
  across: SmallAxis,
  sorted_by: Direction,
) {
  var area = Outline { polygons: [] }
  for (first, rest) in shapes {
    var corners = copy rest
    corners.push(first)
    area.polygons.push(corners.map(((il, xl)) => [i32(il), i32(xl)]))
  }

  (inlines, crosslines) = (down.axis(), across.axis())
  var expected = List<Span>()
  for i in 0..inlines.count() {
    for x in 0..crosslines.count() {
      record = if sorted_by is :inline {
        i * crosslines.count() + x
      } else {
        x * inlines.count() + i
      }

      if area.polygons.any(p => is_selected(p, inlines.number_at(i), crosslines.number_at(x))) {
        expected.push(Span { start: record, end: record + 1 })
      }
    }
  }

  expect area.select(grid(inlines, crosslines, sorted_by)) == SpanSet.of(expected)
}
