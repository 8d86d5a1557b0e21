// Lemmas about distances, and about the rotation that makes a grid's rows level.
part of geometry

// The same point on axes whose x runs along `axis`, and magnified by that one's length.
pub spec fn Offset.aligned(self, axis: Offset) -> Offset {
  Offset { x: dot_product(axis, self), y: cross_product(axis, self) }
}

pub spec fn all_aligned(corners: [Offset], axis: Offset) -> [Offset] {
  corners.map(corner => corner.aligned(axis))
}

pub spec fn Offset.squared_length(self) -> Int { dot_product(self, self) }

pub spec fn Offset.turned_left(self) -> Offset { Offset { x: -@y, y: @x } }

proof fn aligning_magnifies(point: Offset, axis: Offset) {
  claim point.aligned(axis).squared_length() == point.squared_length() * axis.squared_length()
}

pub proof fn scaling_magnifies(point: Offset, factor: Int) {
  claim point.times(factor).squared_length() == factor * factor * point.squared_length()
}

pub proof fn near_when_aligned(point: Offset, reach: Int, axis: Offset) {
  require axis.squared_length() > 0
  claim is_near(point, reach)
    == (point.aligned(axis).squared_length() <= axis.times(reach).squared_length())

  aligning_magnifies(point, axis)
  scaling_magnifies(axis, reach)
}

// If an edge passes within reach, it can't be all above that height, or all below its opposite.
pub proof fn passes_at_a_near_level(a: Offset, b: Offset, reach: Int, axis: Offset, height: Int) {
  require axis.squared_length() > 0, passes_near(a, b, reach)
  require height > 0, axis.times(reach).squared_length() < height * height
  claim min(cross_product(axis, a), cross_product(axis, b)) < height
  claim max(cross_product(axis, a), cross_product(axis, b)) > -height

  (of_a, of_b) = (dot_product(b, b.minus(a)), -dot_product(a, b.minus(a)))
  foot = mix(a, b, of_a, of_b)
  a_near_edge_has_a_near_point(a, b, reach)
  near_when_aligned(foot, reach * (of_a + of_b), axis)
  scaling_twice(axis, reach, of_a + of_b)
  average_is_between(
    cross_product(axis, a),
    cross_product(axis, b),
    of_a,
    of_b,
    cross_product(axis, foot),
    axis.times(reach).squared_length(),
    height,
  )
}

proof fn scaling_twice(axis: Offset, first: Int, second: Int) {
  claim axis.times(first * second).squared_length()
    == axis.times(first).squared_length() * (second * second)
}

proof fn average_is_between(
  a: Int,
  b: Int,
  of_a: Int,
  of_b: Int,
  sum: Int,
  square: Int,
  height: Int,
) {
  require of_a > 0, of_b > 0, sum == a * of_a + b * of_b, height > 0, square < height * height
  require sum * sum <= square * ((of_a + of_b) * (of_a + of_b))
  claim min(a, b) < height and max(a, b) > -height

  whole = of_a + of_b
  product_grows(height * whole, height * whole, sum.abs(), sum.abs())
}

pub proof fn aligning_keeps_sides(a: Offset, b: Offset, axis: Offset) {
  require axis.squared_length() > 0
  claim (cross_product(a.aligned(axis), b.aligned(axis)) <= 0) == (cross_product(a, b) <= 0)

  prove cross_product(a.aligned(axis), b.aligned(axis))
    == cross_product(a, b) * axis.squared_length()
}

// The ray along the axis and the ray to the west cut the plane in two. This says which part has
// the corner.
spec fn side_of_axis(corner: Offset, axis: Offset) -> Bool {
  level = cross_product(axis, corner)
  if axis.y > 0 { return corner.y <= 0 and level > 0 }
  if axis.y < 0 { return corner.y > 0 and level <= 0 }
  axis.x < 0 and (corner.y < 0 or (corner.y == 0 and corner.x < 0))
}

proof fn edge_aligns(a: Offset, b: Offset, axis: Offset) {
  require axis.squared_length() > 0, not touches_origin(a, b)
  claim (crosses_ray(a.aligned(axis), b.aligned(axis)) != crosses_ray(a, b))
    == (side_of_axis(a, axis) != side_of_axis(b, axis))

  aligning_keeps_sides(a, b, axis)
  (from, to) = (cross_product(axis, a), cross_product(axis, b))
  prove a.y * to - b.y * from == axis.y * cross_product(a, b)
}

proof fn edges_align(corners: [Offset], aligned: [Offset], axis: Offset, edges: Int) {
  require axis.squared_length() > 0, 0 <= edges <= corners.size, not is_on_an_edge(corners, edges)
  require every i in 0..=corners.size {
    corner_at(aligned, i) == corner_at(corners, i).aligned(axis)
  }

  claim (ray_crossings(aligned, edges) % 2 != ray_crossings(corners, edges) % 2)
    == (side_of_axis(corner_at(corners, 0), axis) != side_of_axis(corner_at(corners, edges), axis))

  if edges > 0 {
    edges_align(corners, aligned, axis, edges - 1)
    edge_aligns(corner_at(corners, edges - 1), corner_at(corners, edges), axis)
  }
}

pub proof fn touching_is_near(a: Offset, b: Offset, reach: Int) {
  claim if touches_origin(a, b) {
    is_near(a, reach) or is_near(b, reach) or passes_near(a, b, reach)
  }
}

proof fn end_is_nearest(a: Offset, b: Offset, of_a: Int, of_b: Int, reach: Int) {
  require of_b >= 0, of_a + of_b > 0, dot_product(a, b.minus(a)) >= 0
  require is_near(mix(a, b, of_a, of_b), reach * (of_a + of_b))
  claim is_near(a, reach)

  (whole, edge) = (of_a + of_b, b.minus(a))
  prove mix(a, b, of_a, of_b).squared_length()
    == a.squared_length() * (whole * whole)
      + 2 * (whole * of_b * dot_product(a, edge))
      + edge.times(of_b).squared_length()
  mul_nonnegative(whole * of_b, dot_product(a, edge))
  scaling_keeps_order(a.squared_length(), reach * reach, whole * whole)
}

proof fn line_is_nearest(a: Offset, b: Offset, of_a: Int, of_b: Int, reach: Int) {
  require of_a + of_b > 0, b.minus(a).squared_length() > 0
  require is_near(mix(a, b, of_a, of_b), reach * (of_a + of_b))
  claim cross_product(a, b) * cross_product(a, b) <= reach * reach * b.minus(a).squared_length()

  (whole, edge, point) = (of_a + of_b, b.minus(a), mix(a, b, of_a, of_b))

  // On axes that run along the edge, all of its points are at the same height.
  near_when_aligned(point, reach * whole, edge)
  scaling_magnifies(edge, reach)
  squares_cancel(
    dot_product(edge, point),
    cross_product(edge, point),
    cross_product(a, b),
    edge.times(reach).squared_length(),
    whole,
  )
}

proof fn squares_cancel(x: Int, y: Int, part: Int, limit: Int, whole: Int) {
  require whole > 0, y == -part * whole, x * x + y * y <= limit * (whole * whole)
  claim part * part <= limit
}

// Away from the edges, a ray along any axis gives the same answer.
pub proof fn any_ray_will_do(corners: [Offset], axis: Offset, reach: Int) {
  require axis.squared_length() > 0, corners.size > 0
  claim if not reaches_origin(corners, corners.size, reach) {
    holds_origin(corners) == (ray_crossings(all_aligned(corners, axis), corners.size) % 2 == 1)
  }

  if reaches_origin(corners, corners.size, reach) { return }
  prove every i in 0..corners.size {
    not touches_origin(corner_at(corners, i), corner_at(corners, i + 1))
  } by {
    touching_is_near(corner_at(corners, i), corner_at(corners, i + 1), reach)
  }

  edges_align(corners, all_aligned(corners, axis), axis, corners.size)
}
