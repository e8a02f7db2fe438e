// The view from the gallery, above and behind the back wall. The camera looks level, as an
// architect's does, so that upright things stay upright.
import ../rules/court { Place, Wall }
import ../rules/shot { Aim }
import ../rules/vector { Vector, meters }

// The picture is laid out at this size, and then scaled to the screen.
pub const width = 1000.0
pub const height = 800.0

pub data Pixel { x: F64, y: F64 }

const eye = Vector { x: 3.2, y: 18.75, z: 4.0 }
const focal_length = 1340.0
const horizon = 190.0

// Where a pointer is in a picture that's laid out at the given width.
pub fn Pixel.under(event: PointerEvent, picture_width: F64) -> Pixel {
  scale = picture_width / max(event.width, 1.0)
  Pixel { x: event.x * scale, y: event.y * scale }
}

// How many pixels a meter takes up at a point.
pub fn scale_at(point: Vector) -> F64 { focal_length / (eye.y - point.y) }

pub fn project(point: Vector) -> Pixel {
  scale = scale_at(point)
  Pixel { x: width / 2.0 + (point.x - eye.x) * scale, y: horizon - (point.z - eye.z) * scale }
}

// The wall that a pixel's line of sight runs into, and where. That may be below the floor.
fn sighting(pixel: Pixel) -> (Wall, Vector) {
  sight = Vector { x: pixel.x - width / 2.0, y: -focal_length, z: horizon - pixel.y }
  on_front = eye + sight * (eye.y / focal_length)
  if 0.0 <= on_front.x <= meters(court.width) { return (:front, on_front) }
  (if sight.x < 0.0 { :left } else { :right }, eye + sight * (eye.x / sight.x.abs()))
}

// The aim that's nearest to a pixel. The floor counts as the foot of the wall behind it.
pub fn aim_near(pixel: Pixel) -> Aim {
  (wall, point) = sighting(pixel)
  Aim.near(wall, point)
}

pub fn is_on_wall(pixel: Pixel) -> Bool { sighting(pixel).1.z >= 0.0 }

// How far down the picture the floor begins and ends.
const floor_top = project(Vector {}).y
const floor_bottom = project(Vector { y: meters(court.length) }).y

pub fn is_on_floor(pixel: Pixel) -> Bool { not is_on_wall(pixel) and pixel.y <= floor_bottom }

// The place on the floor that's nearest to a pixel.
pub fn place_near(pixel: Pixel) -> Place {
  scale = (pixel.y.clamp(floor_top, floor_bottom) - horizon) / eye.z
  Vector { x: eye.x + (pixel.x - width / 2.0) / scale, y: eye.y - focal_length / scale }.spot()
    .place()
}
