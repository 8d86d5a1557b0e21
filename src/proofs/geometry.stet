// The proof that a polygon holds the same points, whichever way the ray runs.
part of geometry

// One of the eight ways to lay a grid down.
pub spec data Turn { flips_x: Bool, flips_y: Bool, swaps_axes: Bool }

pub spec fn Turn.apply(self, corner: Offset) -> Offset {
  x = if @flips_x { -corner.x } else { corner.x }
  y = if @flips_y { -corner.y } else { corner.y }
  if @swaps_axes { Offset { x: y, y: x } } else { Offset { x, y } }
}

pub proof fn turning_changes_nothing(corners: [Offset], turned: [Offset], turn: Turn) {
  require turned.size == corners.size
  require every i, corner in corners { turned[i] == turn.apply(corner) }
  claim holds_origin(turned) == holds_origin(corners)

  edges_turn(corners, turned, turn, corners.size)
}

// The rays from before and after a turn cut the plane in two. This says which part has the corner.
spec fn Turn.side_of(self, corner: Offset) -> Int {
  flipped = Turn { ..self, swaps_axes: false }.apply(corner)
  (
    Int(@flips_x and corner.y <= 0) + Int(@flips_y and flipped.y == 0 and flipped.x < 0)
      + Int(@swaps_axes and flipped.x <= 0 and flipped.y <= 0)
  ) % 2
}

// An edge that misses the origin crosses just one of the rays if, and only if, it changes sides.
proof fn edge_turns(a: Offset, b: Offset, turn: Turn) {
  claim touches_origin(turn.apply(a), turn.apply(b)) == touches_origin(a, b)
  claim if not touches_origin(a, b) {
    (crosses_ray(turn.apply(a), turn.apply(b)) != crosses_ray(a, b))
      == (turn.side_of(a) != turn.side_of(b))
  }
}

// The same goes for a path of edges. A whole polygon ends on the side where it began.
proof fn edges_turn(corners: [Offset], turned: [Offset], turn: Turn, edges: Int) {
  require 0 <= edges <= corners.size
  require every i in 0..=corners.size { corner_at(turned, i) == turn.apply(corner_at(corners, i)) }
  claim is_on_an_edge(turned, edges) == is_on_an_edge(corners, edges)
  claim if not is_on_an_edge(corners, edges) {
    (ray_crossings(turned, edges) % 2 != ray_crossings(corners, edges) % 2)
      == (turn.side_of(corner_at(corners, 0)) != turn.side_of(corner_at(corners, edges)))
  }

  if edges > 0 {
    edges_turn(corners, turned, turn, edges - 1)
    edge_turns(corner_at(corners, edges - 1), corner_at(corners, edges), turn)
  }
}

// If a sloping edge reaches the origin's level, and its line meets the origin, then so does it.
pub proof fn touches_if_in_line(a: Offset, b: Offset) {
  claim if a.y <= 0 <= b.y and a.y < b.y { touches_origin(a, b) == (cross_product(a, b) == 0) }
}
