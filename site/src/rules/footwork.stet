// Where the players run while the ball is in the air.
import ./chase { Legs, Runner }
import ./court { Place, Sample }
import ./ground { gap, is_within, toward }
import ./vector { Vector, distance, meters }

// The T is where the floor's lines meet. Players wait just behind it.
pub const tee = Place { across: 3200, depth: 5800 }

const follow_through = 220
const recovery_percent = 66

// These are in millimeters.
const swing_room = 800
const elbow_room = 1300

// A straight run at a steady speed, between two times.
pub data Run { from: Place, to: Place, start: Int, end: Int }

// The run covers no more ground than these legs can in its time.
pub spec fn keeps_pace(run: Run, legs: Legs) -> Bool {
  run.start <= run.end and is_within(run.from, run.to, legs.speed * (run.end - run.start) / 1000)
}

pub fn Run.position_at(self, time: F64) -> Vector {
  share = (time - F64(@start)) / F64(max(@end - @start, 1))
  Vector.on_floor(@from).blend(Vector.on_floor(@to), share.clamp(0.0, 1.0))
}

// The place beside a ball, toward the middle of the court, that leaves room to swing.
fn stance_for(ball: Place) -> Place {
  claim is_within(result, ball, swing_room + 1)

  (aside, behind) = if ball.depth > court.length - 1200 { (766, -230) } else { (743, 297) }
  across = if ball.half() == :left { ball.across + aside } else { ball.across - aside }
  Place { across, depth: ball.depth + behind }
}

// A runner with time to spare takes up a stance. One without runs straight at the ball.
pub fn run_to_ball(runner: Runner, ball: Sample) -> Run {
  claim result.from == runner.place and result.end == ball.time
  claim result.start == min(runner.legs.reaction, ball.time) and keeps_pace(result, runner.legs)

  // Whoever can reach a ball ends up with it at the end of her racket, give or take the rounding.
  claim if runner.can_reach(ball) { is_within(result.to, ball.spot.place(), 1302) }

  range = runner.legs.range(ball.time)
  place = ball.spot.place()
  to = if gap(runner.place, stance_for(place)) <= range {
    stance_for(place)
  } else {
    toward(runner.place, place, (gap(runner.place, place) - swing_room).clamp(0, range))
  }

  Run { from: runner.place, to, start: min(runner.legs.reaction, ball.time), end: ball.time }
}

// A player waits on the T, creeps up behind an opponent who's at the front, and keeps out of her
// way.
pub fn usual_place(from: Place, opponent: Place) -> Place {
  post = Place { ..tee, depth: tee.depth - max(tee.depth - opponent.depth, 0) * 2 / 5 }
  if distance(opponent, post) >= meters(elbow_room) { return post }
  aside = if from.across > opponent.across { elbow_room } else { -elbow_room }
  Place { ..post, across: opponent.across + aside }
}

// The striker jogs toward the place where she means to wait, until the next shot is played.
pub fn recover(striker: Runner, goal: Place, opponent: Place, until: Int) -> Run {
  claim result.from == striker.place and keeps_pace(result, striker.legs)
  claim min(until, 0) <= result.start and result.end <= until

  speed = striker.legs.speed * recovery_percent / 100
  needed = (distance(striker.place, goal) * 1e6 / F64(speed)).ceil().to_int_clamped()
  var duration = min(needed, max(until - follow_through, 0))
  var to = toward(striker.place, goal, speed * duration / 1000)

  // She stops short if she'd otherwise end up on top of her opponent.
  while duration > 0 and distance(to, opponent) < meters(swing_room) {
    invariant 0 <= duration <= max(until - follow_through, 0)
    invariant is_within(striker.place, to, speed * duration / 1000)

    duration = max(duration - 50, 0)
    to = toward(striker.place, goal, speed * duration / 1000)
  }

  start = min(follow_through, until)
  Run { from: striker.place, to, start, end: start + duration }
}
