import ./court { Spot }
import ./referee

fn touches(flight: [Sample]) -> List<Sample> { flight.filter(sample => sample.touch is not none) }

test "a dropped ball falls as Galileo says, and a hot one comes back higher" {
  from = Vector { x: 3.0, y: 5.0, z: 2.0 }
  cold = fly(from, Vector {}, heat.cold)
  hot = fly(from, Vector {}, heat.hottest)

  // Two meters take the square root of 4 / 9.81 seconds. The heights are 2 m times 0.38² and 0.63².
  expect touches(cold)[0].time == 639
  expect bounce_height(cold) == 289
  expect bounce_height(hot) == 794
}

test "a ball comes off the front wall with two fifths of its speed when it's cold" {
  flight = fly(Vector { x: 3.0, y: 4.0, z: 2.0 }, Vector { y: -20.0 }, heat.cold)
  wall = touches(flight)[0]
  expect wall.is_on_front_wall() and wall.time == 200 and wall.spot.height == 1804
  expect position_at(flight, 305.0).y.is_near(0.84, 0.002)
}

test "a ball that finds the nick hardly bounces" {
  nicked = fly(Vector { x: 1.0, y: 5.0, z: 0.6 }, Vector { x: -10.0, z: -5.0 }, heat.hottest)
  missed = fly(Vector { x: 1.0, y: 5.0, z: 0.7 }, Vector { x: -10.0, z: -5.0 }, heat.hottest)
  expect is_in_nick(touches(nicked)[0]) and bounce_height(nicked) < 100
  expect not is_in_nick(touches(missed)[0]) and bounce_height(missed) > 400
}

test "the back wall has a nick, which a rising ball doesn't find" {
  nicked = fly(Vector { x: 3.0, y: 8.75, z: 0.6 }, Vector { y: 10.0, z: -5.0 }, heat.hottest)
  expect is_in_nick(touches(nicked)[0]) and bounce_height(nicked) < 100

  // It meets the wall 5 cm up, rising at 3 m/s, and four fifths of that take it to 34 cm.
  rising = fly(Vector { x: 3.0, y: 9.65, z: 0.02 }, Vector { y: 10.0, z: 3.1 }, heat.hottest)
  expect is_in_nick(touches(rising)[0]) and rising.any(sample => sample.spot.height > 300)
}

test "a ball that's thrown high enough meets the ceiling" {
  // It takes 10.85 m/s to rise the last six meters.
  from = Vector { x: 3.0, y: 5.0, z: 1.0 }
  expect touches(fly(from, Vector { z: 10.8 }, heat.cold))[0].is_bounce()
  expect touches(fly(from, Vector { z: 10.9 }, heat.cold))[0].touch == some(:ceiling)
}

type Speed = Int where -45 <= it <= 45

fn is_on(surface: Surface, spot: Spot) -> Bool {
  match surface {
    :wall(:front) => spot.depth == 0
    :wall(:back) => spot.depth == 9750
    :wall(:left) => spot.across == 0
    :wall(:right) => spot.across == 6400
    :floor => spot.height == 0
    :ceiling => spot.height == 7000
  }
}

test "any ball touches surfaces where they are, never jumps or gains energy, and dies" (
  from: Spot,
  x: Speed,
  y: Speed,
  z: Speed,
  ball_heat: Heat,
) {
  velocity = Vector { x: F64(x), y: F64(y), z: F64(z) }
  flight = fly(Vector.at(from), velocity, ball_heat)
  top_speed = (velocity.dot(velocity) + 2.0 * gravity * meters(from.height)).sqrt()

  expect referee.second_bounce(flight) < flight.size
  for i in 1..flight.size {
    (earlier, later) = (flight[i - 1], flight[i])
    expect 0 <= later.time - earlier.time <= sample_interval
    step = (Vector.at(later.spot) - Vector.at(earlier.spot)).length()
    expect step <= top_speed * seconds(later.time - earlier.time + 1) + 0.002
    if later.touch is some(surface) { expect is_on(surface, later.spot) }
  }

  expect touches(fly(Vector.at(from), velocity, ball_heat, touches_only: true)) == touches(flight)
}

// A sample is always the nearest spot in the court, so a flight's samples can't show this.
test "a ball never leaves the court on its way to the next surface" (
  from: Spot,
  x: Speed,
  y: Speed,
  z: Speed,
) {
  ball = Ball { position: Vector.at(from), velocity: Vector { x: F64(x), y: F64(y), z: F64(z) } }
  (_, duration) = ball.next_touch()
  for tenth in 0..=10 {
    position = ball.after(duration * F64(tenth) / 10.0).position
    expect (position - Vector.at(position.spot())).length() < 0.001
  }
}

test "a warm ball comes off a wall faster than a cold one" {
  // A hot ball keeps three fifths of its speed, so 105 ms after the wall it has come 1.26 m.
  flight = fly(Vector { x: 3.0, y: 4.0, z: 2.0 }, Vector { y: -20.0 }, heat.hottest)
  expect position_at(flight, 305.0).y.is_near(1.26, 0.002)
}
