// A shot is a spot on a wall and a strength. Nobody hits the spot exactly.
import math { pi }
import ./chase { Strain }
import ./court { Height, Spot, Wall }
import ./flight
import ./heat { Strength }
import ./vector { Vector }

// `along` is the distance across the court on the front and back walls, and the depth on the sides.
pub data Aim { wall: Wall, along: Int, height: Height } where 0 <= along <= wall_length(wall)

pub data Shot { aim: Aim, strength: Strength }

// A shot goes one of twenty ways, each as likely as the next, so its odds can be counted exactly.
pub const ways = 20
pub type Luck = Int where 0 <= it < ways

// How wide a player's shots stray, as a percentage of a good club player's.
pub type Wildness = Int where 1 <= it <= 300

pub const highest_aim = 5200

pub table wall_length(wall: Wall) -> Int {
  :front or :back => court.width
  :left or :right => court.length
}

// The aim on a wall that's nearest to a point.
pub fn Aim.near(wall: Wall, point: Vector) -> Aim {
  spot = point.spot()
  along = if wall is :front | :back { spot.across } else { spot.depth }
  Aim { wall, along, height: min(spot.height, highest_aim) }
}

pub fn Aim.spot(self) -> Spot {
  match @wall {
    :front => Spot { across: @along, depth: 0, height: @height }
    :back => Spot { across: @along, depth: court.length, height: @height }
    :left => Spot { across: 0, depth: @along, height: @height }
    :right => Spot { across: court.width, depth: @along, height: @height }
  }
}

// In meters a second, along the straight line to the spot.
pub fn Shot.speed(self) -> F64 { 5.0 + 0.33 * F64(@strength) }

// How many meters from its spot a shot may land. That grows with distance, strength and strain.
pub fn Shot.spread(self, from: Spot, strain: Strain, wildness: Wildness) -> F64 {
  range = (Vector.at(@aim.spot()) - Vector.at(from)).length()
  force = 1.0 + 0.7 * (F64(@strength) / 100.0).powi(2)
  unease = 1.0 + 2.2 * (F64(strain) / 100.0).powi(2)
  (0.09 + 0.028 * range) * force * unease * F64(wildness) / 100.0
}

// Where a shot really goes. The ways fill a disc evenly, like the seeds of a sunflower. One may be
// under the floor or round a corner, and then the ball meets that surface first.
pub fn Shot.target(self, spread: F64, luck: Luck) -> Vector {
  radius = spread * (F64(luck) / F64(ways - 1)).sqrt()
  angle = F64(luck) * pi * (3.0 - 5.0.sqrt())
  @aim.offset(radius * angle.cos(), radius * angle.sin())
}

// A point in the plane of the wall, so many meters along and up from the aim.
pub fn Aim.offset(self, along: F64, up: F64) -> Vector {
  sideways = if @wall is :front | :back { Vector { x: along } } else { Vector { y: along } }
  Vector.at(@spot()) + sideways + Vector { z: up }
}

// The velocity that carries a ball to its target. A soft shot gets there by arcing higher.
pub fn launch(from: Vector, target: Vector, speed: F64) -> Vector {
  time = max((target - from).length() / speed, 0.001)
  (target - from) / time + Vector { z: flight.gravity * time / 2.0 }
}

// Moves an aim clockwise round the court and up. At a corner, it carries on along the next wall.
pub fn Aim.nudged(self, clockwise: Int, up: Int) -> Aim {
  (width, length) = (court.width, court.length)
  round_from_front_left = match @wall {
    :front => @along
    :right => width + @along
    :back => 2 * width + length - @along
    :left => 2 * (width + length) - @along
  }

  moved = (round_from_front_left + clockwise).floor_mod(2 * (width + length))
  height = (@height + up).clamp(0, highest_aim)
  if clockwise == 0 { return Aim { ..self, height } }
  if moved <= width { return Aim { wall: :front, along: moved, height } }
  if moved <= width + length { return Aim { wall: :right, along: moved - width, height } }
  if moved <= 2 * width + length {
    return Aim { wall: :back, along: 2 * width + length - moved, height }
  }

  Aim { wall: :left, along: 2 * (width + length) - moved, height }
}
