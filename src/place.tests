import ./layout { Axis, Direction }
import ./ties { Tie }

fn length_of(hundredths: Int) -> Length { Length { hundredths } }

fn tie(inline: Int, crossline: Int, ground: (Int, Int)) -> Tie {
  Tie { inline, crossline, east: length_of(ground.0), north: length_of(ground.1) }
}

fn file_of(inlines: Axis, crosslines: Axis, sorted_by: Direction = :inline) -> Layout {
  Layout { name: "a", header_bytes: 0, record_bytes: 1, inlines, crosslines, sorted_by }
}

// These put each node 10 east for each crossline, and 10 north for each inline.
const square: Ties = [tie(0, 0, (0, 0)), tie(1, 0, (0, 1000)), tie(0, 1, (1000, 0))]

// Draws the selection on a grid of inlines 0 to 4 and crosslines 0 to 4, with a word for each row.
fn drawn(text: Str, tied: Ties = square) -> Text {
  axis = Axis { first: 0, last: 4 }
  selected = json.decode_strict<Place>(text).select(file_of(axis, axis), tied)
  var picture = ""
  for record in 0..25 {
    if record > 0 and record % 5 == 0 { picture.push(' ') }
    picture.push(if selected.any(span => span.start <= record < span.end) { '#' } else { '.' })
  }

  picture
}

test "a well selects a node at exactly its distance, and none further" {
  expect drawn(`{"path":[[20,10]]}`) == "..... ..#.. ..... ..... ....."
  expect drawn(`{"path":[[0,0]],"within":50}`) == "##### ##### ##### ##### ####."
  expect drawn(`{"path":[[0,0]],"within":49.99}`) == "##### ##### ##### ####. ###.."
}

test "a path's last point isn't joined to its first" {
  expect drawn(`{"path":[[0,3],[37,3],[37,40]],"within":3}`) == "####. ....# ....# ....# ....#"
}

test "an area selects its inside by the even-odd rule, and what's near an edge" {
  diamond = `{"area":[[20,0],[40,20],[20,40],[0,20]],"within":0}`
  expect drawn(diamond) == "..#.. .###. ##### .###. ..#.."
  expect drawn(diamond.replace(":0", ":7.07")) == "..#.. .###. ##### .###. ..#.."
  expect drawn(diamond.replace(":0", ":7.08")) == ".###. ##### ##### ##### .###."
  expect drawn(diamond.replace("]]", "],[20,0],[40,20],[20,40],[0,20]]"))
    == "..#.. .#.#. #...# .#.#. ..#.."
}

test "an area may be a point or a line, or hold the whole grid" {
  expect drawn(`{"area":[[20,10]]}`) == "..... ..#.. ..... ..... ....."
  expect drawn(`{"area":[[0,0],[20,40]]}`) == "#.... ..... .#... ..... ..#.."
  expect drawn(`{"area":[[-1e8,-1e8],[1e8,-1e8],[0,1e8]]}`) == "##### ##### ##### ##### #####"
}

test "the largest places and ties are still exact" {
  corridor = `{"path":[[-75000000,-100000000],[75000000,100000000]],"within":2}`
  expect drawn(corridor) == "#.... .#... ..... ..#.. ...#."
  expect drawn(corridor.replace(":2", ":1.99")) == "#.... ..... ..... ..... ...#."

  // These nodes are far less than a hundredth apart.
  (low, high) = (Int.min_value(), Int.max_value())
  tiny: Ties = [tie(2, 2, (0, 0)), tie(low, 2, (0, -1)), tie(2, high, (1, 0))]
  expect drawn(`{"path":[[1e8,0]],"within":1e8}`, tiny) == "...## ...## ..### ...## ...##"
}

test "a malformed place is refused" {
  malformed = each(
    `{}`,
    `{"path":[]}`,
    `{"area":[]}`,
    `{"path":[[1,2]],"area":[[1,2]]}`,
    `{"path":null,"area":[[1,2]]}`,
    `{"path":[[1]]}`,
    `{"path":[[1,2,3]]}`,
    `{"path":[[1,100000000.01]]}`,
    `{"path":[[1,2]],"within":-0.005}`,
    `{"path":[[1,2]],"within":100000000.01}`,
    `{"path":[[1,2]],"within":null}`,
    `{"path":[[1,2]],"radius":3}`,
  )

  expect drawn(malformed) fails json.Error { .. }
}

// The model asks of one node at a time, which is at (0, 0). This finds the nearest point of an
// edge, which is `share / whole` of the way along it.
fn is_within(a: (Int, Int), b: (Int, Int), distance: Int) -> Bool {
  (dx, dy) = (b.0 - a.0, b.1 - a.1)
  whole = max(dx * dx + dy * dy, 1)
  share = (-a.0 * dx - a.1 * dy).clamp(0, whole)
  (a.0 * whole + dx * share).pow(2) + (a.1 * whole + dy * share).pow(2) <= (distance * whole).pow(2)
}

// Its ray runs north, however the grid lies.
fn is_selected(points: [(Int, Int)], distance: Int, is_area: Bool) -> Bool {
  var is_inside = false
  for i, a in points {
    b = points.get(i + 1) else if is_area { points[0] } else { a }
    if is_within(a, b, distance) { return true }
    if (a.0 > 0) != (b.0 > 0) and (a.1 * b.0 > a.0 * b.1) == (b.0 > 0) { is_inside = not is_inside }
  }

  is_area and is_inside
}

type Near = Int where -9 <= it <= 9
type Slope = Int where -3 <= it <= 3
type Step = Int where 1 <= it <= 3
type Distance = Int where 0 <= it <= 5

data SmallAxis { middle: Slope, step: Step, steps_each_way: Distance, falls: Bool }

fn SmallAxis.axis(self) -> Axis {
  reach = @step * @steps_each_way * if @falls { -1 } else { 1 }
  Axis { first: i32(@middle - reach), last: i32(@middle + reach), step: @step }
}

// How many hundredths east and north it is across `lines` inlines, and across as many crosslines.
data Lie { inlines: (Slope, Slope), crosslines: (Slope, Slope), lines: Step }
  where inlines.0 * crosslines.1 != inlines.1 * crosslines.0

// Where a node is, times `lines`.
fn Lie.at(self, inline: Int, crossline: Int) -> (Int, Int) {
  (inline * @inlines.0 + crossline * @crosslines.0, inline * @inlines.1 + crossline * @crosslines.1)
}

fn Lie.tie_at(self, i: Int, x: Int) -> Tie { tie(i * @lines, x * @lines, @at(i, x)) }

test "the selection matches a test of each node, however the file is numbered, sorted or turned" (
  first: (Near, Near),
  rest: List<(Near, Near)>,
  within: Distance,
  is_area: Bool,
  axes: [SmallAxis; 2],
  sorted_by: Direction,
  lie: Lie,
) {
  points = rest + [first]
  (inlines, crosslines) = (axes[0].axis(), axes[1].axis())
  var expected = List<Span>()
  for i in 0..inlines.count() {
    for x in 0..crosslines.count() {
      node = lie.at(inlines.number_at(i), crosslines.number_at(x))
      seen = points.map(((east, north)) => (east * lie.lines - node.0, north * lie.lines - node.1))
      n = if sorted_by is :inline { i * crosslines.count() + x } else { x * inlines.count() + i }
      if is_selected(seen, within * lie.lines, is_area) {
        expected.push(Span { start: n, end: n + 1 })
      }
    }
  }

  corners: Points = points.map(((east, north)) => [length_of(east), length_of(north)])
  chosen = Place {
    path: if is_area { none } else { corners },
    area: if is_area { corners } else { none },
    within: length_of(within),
  }

  tied: Ties = [lie.tie_at(7, 1), lie.tie_at(-2, 3), lie.tie_at(1, each(-4, 9))]
  selected = chosen.select(file_of(inlines, crosslines, sorted_by), tied)
  expect SpanSet.of(selected) == SpanSet.of(expected)
}
