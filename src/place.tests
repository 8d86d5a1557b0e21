import ./grids { Near, SmallAxis, Step, drawn, file_of, records_where, tie }
import ./layout { Axis, Direction }
import ./ties { Tie }

fn length_of(hundredths: Int) -> Length { Length { hundredths } }

// These put each node 10 east for each crossline, and 10 north for each inline.
const square: Ties = [tie(0, 0, 0, 0), tie(1, 0, 0, 1000), tie(0, 1, 1000, 0)]

// Draws what this place selects of inlines 0 to 4 and crosslines 0 to 4.
fn picture_of(text: Str, tied: Ties = square) -> Text {
  axis = Axis { first: 0, last: 4 }
  drawn(json.decode_strict<Place>(text).select(file_of(axis, axis), tied))
}

test "a well selects a node at exactly its distance, and none further" {
  expect picture_of(`{"path":[[20,10]]}`) == "..... ..#.. ..... ..... ....."
  expect picture_of(`{"path":[[0,0]],"within":50}`) == "##### ##### ##### ##### ####."
  expect picture_of(`{"path":[[0,0]],"within":49.99}`) == "##### ##### ##### ####. ###.."
}

test "a path's last point isn't joined to its first" {
  expect picture_of(`{"path":[[0,3],[37,3],[37,40]],"within":3}`) == "####. ....# ....# ....# ....#"
}

test "an area selects its inside by the even-odd rule, and what's near an edge" {
  diamond = `{"area":[[20,0],[40,20],[20,40],[0,20]],"within":0}`
  expect picture_of(diamond) == "..#.. .###. ##### .###. ..#.."
  expect picture_of(diamond.replace(":0", ":7.07")) == "..#.. .###. ##### .###. ..#.."
  expect picture_of(diamond.replace(":0", ":7.08")) == ".###. ##### ##### ##### .###."
  expect picture_of(diamond.replace("]]", "],[20,0],[40,20],[20,40],[0,20]]"))
    == "..#.. .#.#. #...# .#.#. ..#.."
}

test "an area may be a point or a line, or hold the whole grid" {
  expect picture_of(`{"area":[[20,10]]}`) == "..... ..#.. ..... ..... ....."
  expect picture_of(`{"area":[[0,0],[20,40]]}`) == "#.... ..... .#... ..... ..#.."
  expect picture_of(`{"area":[[-1e8,-1e8],[1e8,-1e8],[0,1e8]]}`) == "##### ##### ##### ##### #####"
}

test "the largest places and ties are still exact" {
  corridor = `{"path":[[-75000000,-100000000],[75000000,100000000]],"within":2}`
  expect picture_of(corridor) == "#.... .#... ..... ..#.. ...#."
  expect picture_of(corridor.replace(":2", ":1.99")) == "#.... ..... ..... ..... ...#."

  // These nodes are far less than a hundredth apart.
  (low, high) = (Int.min_value(), Int.max_value())
  tiny: Ties = [tie(2, 2, 0, 0), tie(low, 2, 0, -1), tie(2, high, 1, 0)]
  expect picture_of(`{"path":[[1e8,0]],"within":1e8}`, tiny) == "...## ...## ..### ...## ...##"
}

test "looking for a hit stops at the first row that has one" {
  // This covers a billion rows, which would take far longer than a test may.
  file = file_of(Axis { first: 0, last: 1_000_000_000 }, Axis { first: 0, last: 4 })
  fine: Ties = [tie(0, 0, 0, 0), tie(1, 0, 0, 1), tie(0, 1, 1, 0)]
  expect json.decode_strict<Place>(`{"path":[[0,0]],"within":1e8}`).hits(file, fine)
}

test "a malformed place is refused" {
  malformed = each(
    `{}`,
    `{"path":[]}`,
    `{"area":[]}`,
    `{"path":[[1,2]],"area":[[1,2]]}`,
    `{"path":null,"area":[[1,2]]}`,
    `{"path":[[1]]}`,
    `{"path":[[1,2,3]]}`,
    `{"path":[[1,100000000.01]]}`,
    `{"path":[[1,2]],"within":-0.005}`,
    `{"path":[[1,2]],"within":100000000.01}`,
    `{"path":[[1,2]],"within":null}`,
    `{"path":[[1,2]],"radius":3}`,
  )

  expect picture_of(malformed) fails json.Error { .. }
}

// The model asks of one node at a time, which is at (0, 0). This finds the nearest point of an
// edge, which is `share / whole` of the way along it.
fn is_within(a: (Int, Int), b: (Int, Int), distance: Int) -> Bool {
  (dx, dy) = (b.0 - a.0, b.1 - a.1)
  whole = max(dx * dx + dy * dy, 1)
  share = (-a.0 * dx - a.1 * dy).clamp(0, whole)
  (a.0 * whole + dx * share).pow(2) + (a.1 * whole + dy * share).pow(2) <= (distance * whole).pow(2)
}

// Its ray runs north, however the grid lies.
fn is_selected(points: [(Int, Int)], distance: Int, is_area: Bool) -> Bool {
  var is_inside = false
  for i, a in points {
    b = points.get(i + 1) else if is_area { points[0] } else { a }
    if is_within(a, b, distance) { return true }
    if (a.0 > 0) != (b.0 > 0) and (a.1 * b.0 > a.0 * b.1) == (b.0 > 0) { is_inside = not is_inside }
  }

  is_area and is_inside
}

type Slope = Int where -3 <= it <= 3
type Distance = Int where 0 <= it <= 5

// How many hundredths east and north it is across `lines` inlines, and across as many crosslines.
data Lie { inlines: (Slope, Slope), crosslines: (Slope, Slope), lines: Step }
  where inlines.0 * crosslines.1 != inlines.1 * crosslines.0

// Where a node is, times `lines`.
fn Lie.at(self, inline: Int, crossline: Int) -> (Int, Int) {
  (inline * @inlines.0 + crossline * @crosslines.0, inline * @inlines.1 + crossline * @crosslines.1)
}

fn Lie.tie_at(self, i: Int, x: Int) -> Tie {
  (east, north) = @at(i, x)
  tie(i * @lines, x * @lines, east, north)
}

test "the selection matches a test of each node, however the file is numbered, sorted or turned" (
  first: (Near, Near),
  rest: List<(Near, Near)>,
  within: Distance,
  is_area: Bool,
  axes: [SmallAxis; 2],
  sorted_by: Direction,
  lie: Lie,
) {
  points = rest + [first]
  file = file_of(axes[0].axis(), axes[1].axis(), sorted_by)
  expected = records_where(file, (inline, crossline) => {
    node = lie.at(inline, crossline)
    seen = points.map(((east, north)) => (east * lie.lines - node.0, north * lie.lines - node.1))
    is_selected(seen, within * lie.lines, is_area)
  })

  corners: Points = points.map(((east, north)) => [length_of(east), length_of(north)])
  chosen = Place {
    path: if is_area { none } else { corners },
    area: if is_area { corners } else { none },
    within: length_of(within),
  }

  tied: Ties = [lie.tie_at(7, 1), lie.tie_at(-2, 3), lie.tie_at(1, each(-4, 9))]
  expect SpanSet.of(chosen.select(file, tied)) == expected
}
