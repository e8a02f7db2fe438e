// Who can get to a ball. You and your rival are held to the same rule.
import ./court { Place, Sample }
import ./vector { Vector, distance, meters }

// How far a lunge and a racket reach, along the floor and overhead.
pub const arm = 1300
pub const overhead = 2500

pub const slowest = 1000

// Speed is in millimeters a second, and a player stands still for her reaction time.
pub type Speed = Int where slowest <= it <= 9000
pub type Reaction = Int where 0 <= it <= 1000
pub data Legs { speed: Speed, reaction: Reaction }

pub data Runner { place: Place, legs: Legs }

// How awkward a ball is to play. At 0 it sits up, and at 100 it can hardly be scraped back.
pub type Strain = Int where 0 <= it <= 100

// How far the legs can have run, this long after the ball was struck.
pub fn Legs.range(self, time: Int) -> Int { @speed * max(time - @reaction, 0) / 1000 }

pub fn Runner.can_reach(self, ball: Sample) -> Bool {
  spec across = ball.spot.across - @place.across
  spec along = ball.spot.depth - @place.depth
  spec reach = 1300 + @legs.speed * max(ball.time - @legs.reaction, 0) / 1000
  claim result == (ball.spot.height <= 2500 and across * across + along * along <= reach * reach)

  (x, y) = (ball.spot.across - @place.across, ball.spot.depth - @place.depth)
  radius = arm + @legs.range(ball.time)
  ball.spot.height <= overhead and x * x + y * y <= radius * radius
}

// A player would feel cheated by a rival who got somewhere faster than she can run, and by missing
// a ball that came straight to her own racket.
pub proof fn reach_is_fair(runner: Runner, ball: Sample) {
  require ball.time >= 0

  spec across = (ball.spot.across - runner.place.across).abs()
  spec along = (ball.spot.depth - runner.place.depth).abs()
  claim if runner.can_reach(ball) {
    max(across, along) <= 1300 + runner.legs.speed * ball.time / 1000
  }

  claim if across <= 900 and along <= 900 and ball.spot.height <= 2000 { runner.can_reach(ball) }
}

// How many meters further the runner could have reached. It's below zero for a ball that's too far.
pub fn Runner.spare(self, ball: Sample) -> F64 {
  meters(arm + @legs.range(ball.time)) - distance(@place, ball.spot.place())
}

// This goes from 0 to 1 as a value goes from `easy` to `hard`.
fn ramp(value: F64, easy: F64, hard: F64) -> F64 {
  ((value - easy) / (hard - easy)).clamp(0.0, 1.0)
}

pub fn Runner.strain(self, ball: Sample) -> Strain {
  at = Vector.at(ball.spot)
  to_side = min(at.x, meters(court.width) - at.x)
  to_end = min(at.y, meters(court.length) - at.y)

  hurried = 65.0 * ramp(@spare(ball), 1.8, 0.0) + 30.0 * ramp(F64(ball.time), 700.0, 300.0)
  cramped = 30.0 * ramp(to_side, 0.6, 0.0) + 35.0 * ramp(to_end, 1.4, 0.0)
  bent = 25.0 * ramp(at.z, 0.5, 0.0) + 30.0 * ramp(at.z, 1.5, 2.5)
  (hurried + cramped + bent).to_int_clamped(0, 100)
}

// Chooses where to play a ball that's alive between two positions in its flight.
pub fn Runner.meet(self, flight: [Sample], front: Int, dead: Int) -> Int? {
  require 0 <= front < dead <= flight.size

  claim if result is some(at) { front < at < dead and @can_reach(flight[at]) }
  claim if result is none {
    every at in front + 1..dead { not @can_reach(flight[at]) }
  }

  var best: Int? = none
  var lowest_cost = 0
  for at in front + 1..dead {
    if not @can_reach(flight[at]) { continue }

    // Waiting gives the other player time to recover, so a second is worth 25 points of strain.
    cost = @strain(flight[at]) * 40 + flight[at].time
    if best is none or cost < lowest_cost {
      best = at
      lowest_cost = cost
    }
  }

  best
}
