// What it means for a polygon to hold a point, or a line to be near one. Only claims use this.
part proofs/distance, proofs/geometry

// Where a corner is, as seen from the point in question. So that point is the origin.
pub spec data Offset { x: Int, y: Int }

// The even-odd rule, with the edges included.
pub spec fn holds_origin(corners: [Offset]) -> Bool {
  is_on_an_edge(corners, corners.size) or ray_crossings(corners, corners.size) % 2 == 1
}

// Whether the origin is on one of the polygon's first `edges` edges.
pub spec fn is_on_an_edge(corners: [Offset], edges: Int) -> Bool {
  any i in 0..edges {
    touches_origin(corner_at(corners, i), corner_at(corners, i + 1))
  }
}

// How many of those edges cross the ray.
pub spec fn ray_crossings(corners: [Offset], edges: Int) -> Int {
  claim result >= 0

  if edges <= 0 { return 0 }
  ray_crossings(corners, edges - 1)
    + Int(crosses_ray(corner_at(corners, edges - 1), corner_at(corners, edges)))
}

// The first corner comes again after the last.
pub spec fn corner_at(corners: [Offset], i: Int) -> Offset {
  corners.get(i) else corners.first() else Offset { x: 0, y: 0 }
}

// This is 0 if the line through a and b meets the origin. Its sign says which side that's on.
pub spec fn cross_product(a: Offset, b: Offset) -> Int { a.x * b.y - b.x * a.y }

pub spec fn touches_origin(a: Offset, b: Offset) -> Bool {
  cross_product(a, b) == 0
    and min(a.x, b.x) <= 0 <= max(a.x, b.x)
    and min(a.y, b.y) <= 0 <= max(a.y, b.y)
}

// The ray runs from the origin toward lower x. A corner that's level with it counts as below it.
pub spec fn crosses_ray(a: Offset, b: Offset) -> Bool {
  (a.y <= 0 < b.y and cross_product(a, b) <= 0) or (b.y <= 0 < a.y and cross_product(b, a) <= 0)
}

pub spec fn Offset.plus(self, other: Offset) -> Offset {
  Offset { x: @x + other.x, y: @y + other.y }
}

pub spec fn Offset.minus(self, other: Offset) -> Offset {
  Offset { x: @x - other.x, y: @y - other.y }
}

pub spec fn Offset.times(self, factor: Int) -> Offset { Offset { x: @x * factor, y: @y * factor } }

pub spec fn dot_product(a: Offset, b: Offset) -> Int { a.x * b.x + a.y * b.y }

// Whether the origin is within reach of a corner, or of one of the first `edges` edges.
pub spec fn reaches_origin(corners: [Offset], edges: Int, reach: Int) -> Bool {
  any corner in corners { is_near(corner, reach) } or any i in 0..edges {
    passes_near(corner_at(corners, i), corner_at(corners, i + 1), reach)
  }
}

pub spec fn is_near(point: Offset, reach: Int) -> Bool {
  dot_product(point, point) <= reach * reach
}

// Whether the line through a and b comes nearest to the origin between them, and within reach.
pub spec fn passes_near(a: Offset, b: Offset, reach: Int) -> Bool {
  edge = b.minus(a)
  dot_product(a, edge) < 0 < dot_product(b, edge)
    and cross_product(a, b) * cross_product(a, b) <= reach * reach * dot_product(edge, edge)
}

// Every point of an edge is a weighted average of its ends. This is that, times the total weight.
pub spec fn mix(a: Offset, b: Offset, of_a: Int, of_b: Int) -> Offset {
  a.times(of_a).plus(b.times(of_b))
}

// These two say that the formulas above take in no node that's too far, and leave none out.
pub proof fn a_near_edge_has_a_near_point(a: Offset, b: Offset, reach: Int) {
  require passes_near(a, b, reach)
  claim {
    (of_a, of_b) = (dot_product(b, b.minus(a)), -dot_product(a, b.minus(a)))
    of_a > 0 and of_b > 0 and is_near(mix(a, b, of_a, of_b), reach * (of_a + of_b))
  }

  edge = b.minus(a)
  (of_a, of_b) = (dot_product(b, edge), -dot_product(a, edge))
  prove of_a + of_b == edge.squared_length()
  prove mix(a, b, of_a, of_b).squared_length()
    == cross_product(a, b) * cross_product(a, b) * edge.squared_length()
  scaling_keeps_order(
    cross_product(a, b) * cross_product(a, b),
    reach * reach * edge.squared_length(),
    edge.squared_length(),
  )
}

pub proof fn a_near_point_makes_its_edge_near(
  a: Offset,
  b: Offset,
  of_a: Int,
  of_b: Int,
  reach: Int,
) {
  require of_a >= 0, of_b >= 0, of_a + of_b > 0
  require is_near(mix(a, b, of_a, of_b), reach * (of_a + of_b))
  claim is_near(a, reach) or is_near(b, reach) or passes_near(a, b, reach)

  if dot_product(a, b.minus(a)) >= 0 {
    end_is_nearest(a, b, of_a, of_b, reach)
  } else if dot_product(b, a.minus(b)) >= 0 {
    end_is_nearest(b, a, of_b, of_a, reach)
  } else {
    line_is_nearest(a, b, of_a, of_b, reach)
  }
}
