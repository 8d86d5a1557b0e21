// Ties, which place a grid on the ground.
import big { Integer }
import ./geometry { Offset }
import ./length { Length }
import ./vector { Vector }

pub data Tie { inline: Int, crossline: Int, east: Length, north: Length }

fn Tie.lines(self) -> Vector { Vector.of(@inline, @crossline) }

fn Tie.ground(self) -> Vector { Vector.of(@east.hundredths, @north.hundredths) }

pub type Ties = [Tie; 3] where is_triangle(it), "can't be in one straight line"

fn is_triangle(tied: [Tie; 3]) -> Bool {
  [a, b, c] = tied
  not scale(tied).is_zero() and not twice_area(a.ground(), b.ground(), c.ground()).is_zero()
}

// It's negative if the corners run clockwise.
fn twice_area(a: Vector, b: Vector, c: Vector) -> Integer {
  claim result.value() == twice_area_of(a.value(), b.value(), c.value())

  b.minus(a).cross(c.minus(a))
}

// A node's coordinates, in hundredths, are fractions with this denominator. It may be negative.
pub spec fn scale_of(tied: [Tie; 3]) -> Int {
  (a, b, c) = (tied[0], tied[1], tied[2])
  (b.inline - a.inline) * (c.crossline - a.crossline)
    - (c.inline - a.inline) * (b.crossline - a.crossline)
}

// Where two lines meet on the ground, in hundredths, times the scale.
pub spec fn position_of(tied: [Tie; 3], inline: Int, crossline: Int) -> Offset {
  (a, b, c) = (tied[0], tied[1], tied[2])
  (to_b, to_c) = (b.offset().minus(a.offset()), c.offset().minus(a.offset()))
  per_inline = to_b.times(c.crossline - a.crossline).minus(to_c.times(b.crossline - a.crossline))
  per_crossline = to_c.times(b.inline - a.inline).minus(to_b.times(c.inline - a.inline))
  from_a = per_inline.times(inline - a.inline).plus(per_crossline.times(crossline - a.crossline))
  a.offset().times(scale_of(tied)).plus(from_a)
}

// No other way of placing the grid meets all of these claims.
pub proof fn grid_fits_its_ties(tied: Ties, inline: Int, crossline: Int) {
  claim every tie in tied {
    position_of(tied, tie.inline, tie.crossline) == tie.offset().times(scale_of(tied))
  }

  // The lines are straight, parallel and evenly spaced.
  claim position_of(tied, inline + 1, crossline).minus(position_of(tied, inline, crossline))
    == position_of(tied, 1, 0).minus(position_of(tied, 0, 0))
  claim position_of(tied, inline, crossline + 1).minus(position_of(tied, inline, crossline))
    == position_of(tied, 0, 1).minus(position_of(tied, 0, 0))
}

spec fn Tie.offset(self) -> Offset { Offset { x: @east.hundredths, y: @north.hundredths } }

pub fn scale(tied: [Tie; 3]) -> Integer {
  claim result.value() == scale_of(tied)

  [a, b, c] = tied
  twice_area(a.lines(), b.lines(), c.lines())
}

pub fn position(tied: Ties, inline: Int, crossline: Int) -> Vector {
  claim result.value() == position_of(tied, inline, crossline)

  [a, b, c] = tied
  node = Vector.of(inline, crossline)
  from_a = a.ground().times(twice_area(node, b.lines(), c.lines()))
  from_b = b.ground().times(twice_area(a.lines(), node, c.lines()))
  from_c = c.ground().times(twice_area(a.lines(), b.lines(), node))
  proof weights_agree(tied, node.value())
  from_a.plus(from_b).plus(from_c)
}

spec fn twice_area_of(a: Offset, b: Offset, c: Offset) -> Int {
  geometry.cross_product(b.minus(a), c.minus(a))
}

spec fn Tie.node(self) -> Offset { Offset { x: @inline, y: @crossline } }

proof fn weights_agree(tied: [Tie; 3], node: Offset) {
  claim {
    (a, b, c) = (tied[0], tied[1], tied[2])
    from_a = a.offset().times(twice_area_of(node, b.node(), c.node()))
    from_b = b.offset().times(twice_area_of(a.node(), node, c.node()))
    from_c = c.offset().times(twice_area_of(a.node(), b.node(), node))
    position_of(tied, node.x, node.y) == from_a.plus(from_b).plus(from_c)
  }
}
