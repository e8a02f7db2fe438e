// The ball's physics. Between two surfaces the ball follows an exact parabola, so nothing depends
// on a step size, and a fast ball can't slip through a wall.
import ./court { Sample, Spot, Surface }
import ./heat { Heat }
import ./vector { Vector, meters, seconds }

pub const gravity = 9.81

// A flight has a sample at each touch, and another each time that this many milliseconds pass.
pub const sample_interval = 10

// The ball is dead at its second bounce, but it's followed a little further so that it's seen to
// die.
const bounces_followed = 5

// The share of its speed along a surface that the ball keeps.
const slide = 0.8

// A ball that comes down on a side wall or the back wall below this height has found the nick, the
// crack between wall and floor, and rolls out with little of its speed.
const nick_height = 90
const nick_share = 0.25

data Ball { position: Vector, velocity: Vector }

fn Ball.after(self, time: F64) -> Ball {
  fall = Vector { z: -gravity * time }
  Ball { position: @position + (@velocity + fall * 0.5) * time, velocity: @velocity + fall }
}

// The next surface that the ball will touch, and in how many seconds.
fn Ball.next_touch(self) -> (Surface, F64) {
  (x, y, z) = (@position.x, @position.y, @position.z)
  (right, back, up) = (@velocity.x, @velocity.y, @velocity.z)
  to_floor = (up + (up * up + 2.0 * gravity * max(z, 0.0)).sqrt()) / gravity

  var touches: List<(Surface, F64)> = [(:floor, to_floor)]
  if right < 0.0 { touches.push((:wall(:left), x / -right)) }
  if right > 0.0 {
    touches.push((:wall(:right), (meters(court.width) - x) / right))
  }

  if back < 0.0 { touches.push((:wall(:front), y / -back)) }
  if back > 0.0 {
    touches.push((:wall(:back), (meters(court.length) - y) / back))
  }

  spare = up * up - 2.0 * gravity * (meters(court.ceiling) - z)
  if up > 0.0 and spare > 0.0 { touches.push((:ceiling, (up - spare.sqrt()) / gravity)) }

  (surface, time) = touches.min_by(touch => touch.1) else (Surface.floor, to_floor)
  (surface, max(time, 0.0))
}

// The direction from a surface into the court.
pub table inward(surface: Surface) -> Vector {
  :wall(:front) => Vector { y: 1.0 }
  :wall(:back)  => Vector { y: -1.0 }
  :wall(:left)  => Vector { x: 1.0 }
  :wall(:right) => Vector { x: -1.0 }
  :floor        => Vector { z: 1.0 }
  :ceiling      => Vector { z: -1.0 }
}

pub fn is_in_nick(sample: Sample) -> Bool {
  sample.touch is some(:wall(:left | :right | :back)) and sample.spot.height < nick_height
}

fn rebound(velocity: Vector, surface: Surface, ball_heat: Heat) -> Vector {
  kept = if surface == :floor { heat.floor_bounce(ball_heat) } else { heat.wall_bounce(ball_heat) }
  square_on = inward(surface) * velocity.dot(inward(surface))
  (velocity - square_on) * slide - square_on * (F64(kept) / 1000.0)
}

// Where a ball that's at a spot is struck from. If the spot was rounded onto a wall, the ball is
// still a hair in front of it, or it would slide along that wall and never be able to strike it.
pub fn clear_of_walls(spot: Spot) -> Vector {
  hair = 0.0004
  Vector { x, y, z } = Vector.at(spot)
  Vector {
    x: x.clamp(hair, meters(court.width) - hair),
    y: y.clamp(hair, meters(court.length) - hair),
    z,
  }
}

// Follows a ball from the racket until it has all but stopped bouncing. A search that needs only
// the touches can save most of the work with `touches_only`.
pub fn fly(
  from: Vector,
  velocity: Vector,
  ball_heat: Heat,
  touches_only: Bool = false,
) -> List<Sample> {
  // A flight is never cut short while the ball is alive.
  claim result.count(sample => sample.is_bounce()) >= 2

  var flight: List<Sample> = [Sample { time: 0, spot: from.spot() }]
  var ball = Ball { position: from, velocity }
  var clock = 0.0, next_sample = sample_interval, bounces = 0

  while bounces < bounces_followed {
    invariant flight.count(sample => sample.is_bounce()) == bounces

    (surface, duration) = ball.next_touch()
    while not touches_only and seconds(next_sample) < clock + duration {
      spot = ball.after(seconds(next_sample) - clock).position.spot()
      flight.push(Sample { time: next_sample, spot })
      next_sample += sample_interval
    }

    clock += duration
    ball = ball.after(duration)
    time = (clock * 1000.0).round().to_int_clamped()
    touch = Sample { time, spot: ball.position.spot(), touch: surface }
    flight.push(touch)

    is_nicked = is_in_nick(touch) and ball.velocity.z < 0.0
    ball.velocity = rebound(ball.velocity, surface, ball_heat)
    if is_nicked { ball.velocity *= nick_share }
    if surface == :floor { bounces += 1 }
  }

  flight
}

// Where the ball is at any time, between the samples too.
pub fn position_at(flight: [Sample], time: F64) -> Vector {
  next = flight.partition_point(sample => F64(sample.time) <= time)
  earlier = flight[max(next - 1, 0)]
  later = flight.get(next) else return Vector.at(earlier.spot)
  share = (time - F64(earlier.time)) / F64(max(later.time - earlier.time, 1))
  Vector.at(earlier.spot).blend(Vector.at(later.spot), max(share, 0.0))
}

// How high the ball rises between its first two bounces.
pub fn bounce_height(flight: [Sample]) -> Int {
  first = flight.find_where(sample => sample.is_bounce()) else return 0
  var highest = 0
  for sample in flight[first + 1..] {
    if sample.is_bounce() { break }
    highest = max(highest, sample.spot.height)
  }

  highest
}
