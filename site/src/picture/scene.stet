// Where everything is at one instant. This is all that the pictures need to know about a stroke.
import math { pi }
import ../rules/court { Sample }
import ../rules/flight { position_at }
import ../rules/footwork { Run }
import ../rules/heat { Heat }
import ../rules/stroke { Side, Stroke, Turn }
import ../rules/vector { Vector, distance }

// `swing` goes from -1 at the start of the backswing, through 0 at the ball, to 1 at the end of the
// follow-through. `stride` is how far the right foot is ahead of the body.
pub data Pose {
  side: Side,
  place: Vector,
  target: Vector,
  swing: F64 = -1.0,
  stride: Vector = Vector {},
}

// A touch that the ball has just made. Its age goes from 0 to 1, and then it's gone.
pub data Splash { sample: Sample, age: F64 }

pub data Scene {
  ball: Vector,
  heat: Heat,
  poses: List<Pose>,
  trail: List<Vector> = [],
  splashes: List<Splash> = [],
}

// These are in milliseconds.
const swing_time = 380.0
const splash_time = 450.0
const trail_time = 200.0

const trail_points = 40

// These are in meters.
const step_length = 1.1
const beaten_reach = 0.8

pub fn Scene.before(turn: Turn) -> Scene {
  ball = Vector.at(turn.ball)
  poses: List<Pose> = [
    Pose { side: turn.side, place: Vector.on_floor(turn.striker.place), target: ball, swing: 0.0 },
    Pose { side: turn.side.other(), place: Vector.on_floor(turn.receiver.place), target: ball },
  ]
  Scene { ball, heat: turn.heat, poses }
}

pub fn Scene.during(stroke: Stroke, time: F64) -> Scene {
  Scene {
    ball: position_at(stroke.flight, time),
    heat: heat.after_shot(stroke.turn.heat, stroke.shot.strength),
    poses: [striker_pose(stroke, time), receiver_pose(stroke, time)],
    trail: List.filled_by(trail_points, i => {
      position_at(stroke.flight, time - trail_time * F64(i) / F64(trail_points))
    }),
    splashes: stroke.flight
      .filter(sample => sample.touch is not none and 0.0 <= time - F64(sample.time) < splash_time)
      .map(sample => Splash { sample, age: (time - F64(sample.time)) / splash_time }),
  }
}

fn striker_pose(stroke: Stroke, time: F64) -> Pose {
  run = stroke.striker_run()
  Pose {
    side: stroke.turn.side,
    place: run.position_at(time),
    target: Vector.at(stroke.turn.ball),
    swing: min(time / swing_time, 1.0),
    stride: stride(run, time),
  }
}

fn receiver_pose(stroke: Stroke, time: F64) -> Pose {
  run = stroke.receiver_run()
  swing = ((time - F64(run.end)) / swing_time).clamp(-1.0, 0.0)
  Pose {
    side: stroke.turn.side.other(),
    place: run.position_at(time),
    target: lunge_target(stroke, run),
    swing: if stroke.outcome is :fault(_) { -1.0 } else { swing },
    stride: stride(run, time),
  }
}

// Someone who's beaten by a winner still lunges for it, and is seen to fall short.
fn lunge_target(stroke: Stroke, run: Run) -> Vector {
  (stance, ball) = (Vector.on_floor(run.to), Vector.at(stroke.end().spot))
  if stroke.outcome == :winner { stance + (ball - stance).limited_to(beaten_reach) } else { ball }
}

// A run takes a whole number of steps, so that the feet are together at both ends of it.
fn stride(run: Run, time: F64) -> Vector {
  length = distance(run.from, run.to)
  if length < 0.05 { return Vector {} }
  from = Vector.on_floor(run.from)
  steps = (length / step_length).ceil()
  done = (run.position_at(time) - from).length() / length
  (Vector.on_floor(run.to) - from) * (0.42 / steps * (pi * steps * done).sin())
}
