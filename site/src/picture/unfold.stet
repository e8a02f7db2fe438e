// The court from above, with its four walls folded out flat like a cardboard box. It's the one view
// in which the back wall can be pointed at.
import ./camera { Pixel }
import ./markings
import ../rules/court { Place, Wall }
import ../rules/flight { inward }
import ../rules/shot { Aim }
import ../rules/vector { Vector }

// The picture is a square of this size.
pub const size = 400.0

const pixels_per_meter = 25.0
const front_left = Pixel { x: 120.0, y: 82.0 }

// The tall walls are squeezed to fit, and the low back wall is stretched to make it easier to aim
// at.
fn stretch(wall: Wall) -> F64 {
  if wall == :back { 1.2 } else { 0.6 }
}

pub fn from_above(point: Vector) -> Pixel {
  Pixel {
    x: front_left.x + point.x * pixels_per_meter,
    y: front_left.y + point.y * pixels_per_meter,
  }
}

pub fn on_wall(wall: Wall, point: Vector) -> Pixel {
  from_above(point - inward(:wall(wall)) * (point.z * stretch(wall)))
}

fn flat_point(pixel: Pixel) -> Vector {
  Vector { x: pixel.x - front_left.x, y: pixel.y - front_left.y } / pixels_per_meter
}

// How far a flat point is outside the floor, on a wall's side.
table beyond(wall: Wall, point: Vector) -> F64 {
  :front | _ => -point.y
  :back  | _ => point.y - markings.length
  :left  | _ => -point.x
  :right | _ => point.x - markings.width
}

pub fn is_on_wall(pixel: Pixel) -> Bool {
  Wall.all.count(wall => beyond(wall, flat_point(pixel)) >= 0.0) == 1
}

pub fn aim_near(pixel: Pixel) -> Aim {
  point = flat_point(pixel)
  wall = Wall.all.max_by(wall => beyond(wall, point)) else Wall.front
  Aim.near(wall, Vector { ..point, z: beyond(wall, point) / stretch(wall) })
}

pub fn is_on_floor(pixel: Pixel) -> Bool {
  Wall.all.all(wall => beyond(wall, flat_point(pixel)) < 0.0)
}

pub fn place_near(pixel: Pixel) -> Place { flat_point(pixel).spot().place() }
