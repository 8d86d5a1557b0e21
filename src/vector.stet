// Exact vectors in a plane. Their parts have no limit, since products of them outgrow an i128.
import big { Integer }

pub data Vector { x: Integer, y: Integer }

pub fn Vector.of(x: Int, y: Int) -> Vector {
  Vector { x: Integer.from_int(x), y: Integer.from_int(y) }
}

pub fn Vector.plus(self, other: Vector) -> Vector {
  Vector { x: @x.add(other.x), y: @y.add(other.y) }
}

pub fn Vector.minus(self, other: Vector) -> Vector {
  Vector { x: @x.sub(other.x), y: @y.sub(other.y) }
}

pub fn Vector.times(self, factor: Integer) -> Vector {
  Vector { x: @x.mul(factor), y: @y.mul(factor) }
}

pub fn Vector.cross(self, other: Vector) -> Integer { @x.mul(other.y).sub(other.x.mul(@y)) }

pub fn Vector.dot(self, other: Vector) -> Integer { @x.mul(other.x).add(@y.mul(other.y)) }

pub fn Vector.squared_length(self) -> Integer { @dot(self) }

pub fn Vector.turned_left(self) -> Vector { Vector { x: @y.neg(), y: @x } }
