// Points and velocities in meters, for the physics and the drawing. The axes are the court's: x is
// across it, y is away from the front wall and z is up.
import ./court { Place, Spot }

pub data Vector { x: F64 = 0.0, y: F64 = 0.0, z: F64 = 0.0 }
pub Vector is vector

pub fn meters(millimeters: Int) -> F64 { F64(millimeters) / 1000.0 }

pub fn seconds(milliseconds: Int) -> F64 { F64(milliseconds) / 1000.0 }

pub fn Vector.at(spot: Spot) -> Vector {
  Vector { x: meters(spot.across), y: meters(spot.depth), z: meters(spot.height) }
}

pub fn Vector.on_floor(place: Place) -> Vector {
  Vector { x: meters(place.across), y: meters(place.depth) }
}

// The nearest spot that's in the court.
pub fn Vector.spot(self) -> Spot {
  Spot {
    across: (@x * 1000.0).round().to_int_clamped(0, court.width),
    depth: (@y * 1000.0).round().to_int_clamped(0, court.length),
    height: (@z * 1000.0).round().to_int_clamped(0, court.ceiling),
  }
}

pub fn Vector.dot(self, other: Vector) -> F64 { @x * other.x + @y * other.y + @z * other.z }

pub fn Vector.length(self) -> F64 { @dot(self).sqrt() }

// The same direction at another length. A vector of zero has no direction, and stays zero.
pub fn Vector.with_length(self, length: F64) -> Vector {
  if @length() == 0.0 { self } else { self * (length / @length()) }
}

pub fn Vector.limited_to(self, length: F64) -> Vector { @with_length(min(@length(), length)) }

pub fn Vector.blend(self, other: Vector, share: F64) -> Vector { self + (other - self) * share }

pub fn distance(from: Place, to: Place) -> F64 {
  (Vector.on_floor(to) - Vector.on_floor(from)).length()
}
