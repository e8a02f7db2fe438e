// Turns a pose into joints. Everyone is right-handed, and faces the front wall unless she's
// swinging.
import math { pi }
import ./scene { Pose }
import ../rules/vector { Vector }

// A leg or an arm, from the body outward.
pub data Limb { root: Vector, joint: Vector, tip: Vector }

pub data Skeleton {
  hips: Vector,
  neck: Vector,
  head: Vector,
  legs: List<Limb>,
  free_arm: Limb,
  racket_arm: Limb,
  racket: Vector,
}

const up = Vector { z: 1.0 }
const forward = Vector { y: -1.0 }

// Two bones of the same length, which bend in a given direction if they have any slack.
fn limb(root: Vector, tip: Vector, bone: F64, bend: Vector) -> Limb {
  half = (tip - root).length() / 2.0
  slack = max(bone * bone - half * half, 0.0).sqrt()
  Limb { root, joint: root.blend(tip, 0.5) + bend.with_length(slack), tip }
}

pub fn Skeleton.of_pose(pose: Pose) -> Skeleton {
  // Effort is 1 at the ball, and 0 for someone who isn't swinging.
  effort = 0.5 + 0.5 * (pi * pose.swing).cos()
  to_ball = Vector { ..pose.target - pose.place, z: 0.0 }
  toward = to_ball.with_length(1.0)
  lunge = effort * (to_ball.length() - 0.45 + (0.9 - pose.target.z) * 0.7).clamp(0.15, 1.0)

  // The racket shoulder turns to the ball.
  turn = 0.85 * effort * toward.y.atan2(toward.x)
  right = Vector { x: turn.cos(), y: turn.sin() }

  hips = pose.place + toward * (0.12 * lunge) + up * (0.88 - 0.3 * lunge)
  spine = (up + toward * (0.6 * lunge) + forward * 0.2 + pose.stride * 0.2).with_length(1.0)
  neck = hips + spine * 0.55
  shoulder = neck - spine * 0.06 + right * 0.18
  racket = racket_head(pose, shoulder, effort)
  grip = racket - (racket - shoulder + up * 0.35).with_length(0.5)

  step = pose.stride * (1.0 - effort)
  (front_foot, back_foot) = (toward * (0.5 * lunge) + step, toward * (-0.6 * lunge) - step)
  lift = up * (0.3 * step.length())
  free_shoulder = shoulder - right * 0.36
  free_hand =
    free_shoulder - right * (0.15 + 0.3 * effort) - up * (0.45 - 0.2 * effort) + step * 0.6

  Skeleton {
    hips,
    neck,
    head: neck + spine.blend(up, 0.5) * 0.17,
    legs: [
      limb(
        hips + right * 0.09,
        pose.place + right * 0.22 + front_foot,
        0.47,
        forward + toward * lunge,
      ),
      limb(hips - right * 0.09, pose.place - right * 0.22 + back_foot + lift, 0.47, forward),
    ],
    free_arm: limb(free_shoulder, free_hand, 0.28, -right - forward),
    racket_arm: limb(shoulder, grip, 0.28, right - up),
    racket,
  }
}

// The racket goes from the ready position up and back, down to the ball, and on toward the front.
fn racket_head(pose: Pose, shoulder: Vector, effort: F64) -> Vector {
  ready = shoulder + Vector { x: 0.4, y: -0.45, z: 0.15 }
  contact = shoulder + (pose.target - forward * 0.1 - shoulder).limited_to(1.25)
  arc = (pi * pose.swing).sin()
  ready.blend(contact, effort) + forward * (0.6 * arc) + up * (0.55 * arc.abs())
}
