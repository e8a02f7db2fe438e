// Where the players run while the ball is in the air.
import ./chase { Runner }
import ./court { Place, Sample }
import ./vector { Vector, distance, meters }

// The T is where the floor's lines meet. Players wait just behind it.
pub const tee = Place { across: 3200, depth: 5800 }

const follow_through = 220
const recovery_percent = 66

// These are in meters.
const swing_room = 0.8
const elbow_room = 1.3

// A straight run at a steady speed, between two times.
pub data Run { from: Place, to: Place, start: Int, end: Int }

pub fn Run.position_at(self, time: F64) -> Vector {
  share = (time - F64(@start)) / F64(max(@end - @start, 1))
  Vector.on_floor(@from).blend(Vector.on_floor(@to), share.clamp(0.0, 1.0))
}

fn toward(from: Place, goal: Place, range: Int) -> Place {
  step = (Vector.on_floor(goal) - Vector.on_floor(from)).limited_to(meters(max(range, 0)))
  (Vector.on_floor(from) + step).spot().place()
}

// The place beside a ball, toward the middle of the court, that leaves room to swing.
fn stance_for(ball: Place) -> Place {
  sideways = if ball.half() == :left { 1.0 } else { -1.0 }
  backward = if ball.depth > court.length - 1200 { -0.3 } else { 0.4 }
  offset = Vector { x: sideways, y: backward }.with_length(swing_room)
  (Vector.on_floor(ball) + offset).spot().place()
}

// A runner with time to spare takes up a stance. One without runs straight at the ball.
pub fn run_to_ball(runner: Runner, ball: Sample) -> Run {
  range = runner.legs.range(ball.time)
  place = ball.spot.place()
  to = if distance(runner.place, stance_for(place)) <= meters(range) {
    stance_for(place)
  } else {
    room = ((distance(runner.place, place) - swing_room) * 1000.0).to_int_clamped()
    toward(runner.place, place, min(range, room))
  }

  Run { from: runner.place, to, start: min(runner.legs.reaction, ball.time), end: ball.time }
}

// A player waits on the T, creeps up behind an opponent who's at the front, and keeps out of her
// way.
fn waiting_place(from: Place, opponent: Place) -> Place {
  post = Place { ..tee, depth: tee.depth - max(tee.depth - opponent.depth, 0) * 2 / 5 }
  if distance(opponent, post) >= elbow_room { return post }
  aside = if from.across > opponent.across { elbow_room } else { -elbow_room }
  Vector { x: meters(opponent.across) + aside, y: meters(post.depth) }.spot().place()
}

// The striker jogs back to the middle until the next shot is played.
pub fn recover(striker: Runner, opponent: Place, until: Int) -> Run {
  goal = waiting_place(striker.place, opponent)
  speed = striker.legs.speed * recovery_percent / 100
  needed = (distance(striker.place, goal) * 1e6 / F64(speed)).ceil().to_int_clamped()
  var duration = min(needed, max(until - follow_through, 0))
  var to = toward(striker.place, goal, speed * duration / 1000)

  // She stops short if she'd otherwise end up on top of her opponent.
  while duration > 0 and distance(to, opponent) < swing_room {
    duration = max(duration - 50, 0)
    to = toward(striker.place, goal, speed * duration / 1000)
  }

  start = min(follow_through, until)
  Run { from: striker.place, to, start, end: start + duration }
}
