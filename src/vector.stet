// Exact vectors in a plane. Their parts have no limit, since products of them outgrow an i128.
import big { Integer }
import ./geometry { Offset }

pub data Vector { x: Integer, y: Integer }

pub spec fn Vector.value(self) -> Offset { Offset { x: @x.value(), y: @y.value() } }

pub fn Vector.of(x: Int, y: Int) -> Vector {
  claim result.value() == Offset { x, y }

  Vector { x: Integer.from_int(x), y: Integer.from_int(y) }
}

pub fn Vector.plus(self, other: Vector) -> Vector {
  claim result.value() == @value().plus(other.value())

  Vector { x: @x.add(other.x), y: @y.add(other.y) }
}

pub fn Vector.minus(self, other: Vector) -> Vector {
  claim result.value() == @value().minus(other.value())

  Vector { x: @x.sub(other.x), y: @y.sub(other.y) }
}

pub fn Vector.times(self, factor: Integer) -> Vector {
  claim result.value() == @value().times(factor.value())

  Vector { x: @x.mul(factor), y: @y.mul(factor) }
}

pub fn Vector.cross(self, other: Vector) -> Integer {
  claim result.value() == geometry.cross_product(@value(), other.value())

  @x.mul(other.y).sub(other.x.mul(@y))
}

pub fn Vector.dot(self, other: Vector) -> Integer {
  claim result.value() == geometry.dot_product(@value(), other.value())

  @x.mul(other.x).add(@y.mul(other.y))
}

pub fn Vector.squared_length(self) -> Integer {
  claim result.value() == @value().squared_length()

  @dot(self)
}

pub fn Vector.turned_left(self) -> Vector {
  claim result.value() == @value().turned_left()

  Vector { x: @y.neg(), y: @x }
}
