import json
import ./grids { Near, SmallAxis, drawn, file_of, records_where }
import ./layout { Axis, Direction, SurveyFile }
import ./outline { Outline }

const axis = Axis { first: 1, last: 5 }
const untied = SurveyFile { layout: file_of(axis, axis), ties: none }

// Draws what these polygons select of inlines 1 to 5 and crosslines 1 to 5.
fn picture_of(polygons: Str) -> Text {
  drawn(outline.parse("\{\"polygons\":{polygons}}").select(untied).spans)
}

test "a polygon selects its inside and its edges" {
  expect picture_of("[[[1,3],[3,5],[5,3],[3,1]]]") == "..#.. .###. ##### .###. ..#.."
  expect picture_of("[[[1,1],[3,3],[1,5],[5,5],[5,1]]]") == "#...# ##.## ##### ##### #####"
}

test "points, lines, overlaps and no polygons at all" {
  expect picture_of("[[[2,4]],[[1,1],[5,3]]]") == "#.... ...#. .#... ..... ..#.."
  expect picture_of("[[[1,1],[1,4],[4,4],[4,1]],[[2,2],[2,5],[5,5],[5,2]]]")
    == "####. ##### ##### ##### .####"
  expect picture_of("[]") == "..... ..... ..... ..... ....."
}

test "an outline can reach as far past the grid as line numbers go" {
  (low, high) = (-2147483648, 2147483647)
  expect picture_of("[[[{low},{low}],[{high},{high}],[{high},{low}]]]")
    == "#.... ##... ###.. ####. #####"
}

test "a malformed outline is refused" {
  expect picture_of(
    each("[[]]", "[[[1]]]", "[[[1,2,3]]]", "[[[1.5,2]]]", "[[[1,2147483648]]]", "[[[1,2]")
  ) fails json.Error { .. }
}

// The model asks of one node at a time. Its ray runs along a crossline, whatever the file's order.
fn is_selected(polygon: Polygon, il: Int, xl: Int) -> Bool {
  var is_inside = false
  for i, a in polygon {
    b = polygon[(i + 1) % polygon.size]
    (ai, ax, bi, bx) = (Int(a[0]) - il, Int(a[1]) - xl, Int(b[0]) - il, Int(b[1]) - xl)
    turn = ai * bx - ax * bi
    if turn == 0 and ai * bi + ax * bx <= 0 { return true }
    if (ax > 0) != (bx > 0) and (turn > 0) == (bx > 0) { is_inside = not is_inside }
  }

  is_inside
}

test "the selection matches a test of each node" (
  shapes: List<((Near, Near), List<(Near, Near)>)>,
  down: SmallAxis,
  across: SmallAxis,
  sorted_by: Direction,
) {
  var area = Outline { polygons: [] }
  for (first, rest) in shapes {
    var corners = copy rest
    corners.push(first)
    area.polygons.push(corners.map(((il, xl)) => [i32(il), i32(xl)]))
  }

  file = file_of(down.axis(), across.axis(), sorted_by)
  expected = records_where(file, (il, xl) => area.polygons.any(p => is_selected(p, il, xl)))
  expect area.select(SurveyFile { layout: file, ties: none }) == expected
}
