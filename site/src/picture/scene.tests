import ./skeleton { Skeleton }
import ../rules/samples { at_front, easy_ball }
import ../rules/shot { Luck, Shot }
import ../rules/vector { meters }

fn pose_of(scene: Scene, side: Side) -> Pose {
  scene.poses.first_where(pose => pose.side == side) else panic("both sides are on court")
}

test "nothing jumps between the end of one stroke and the start of the next" {
  first = easy_ball(300).play(at_front(3000, 1500, 70), 0)
  reply = first.reply() else panic("that shot is an easy one")
  ending = Scene.during(first, F64(first.end().time))
  starting = Scene.during(reply.play(at_front(3000, 1500, 70), 0), 0.0)

  expect ending.ball == starting.ball and ending.ball == Scene.before(reply).ball
  for side in Side.all {
    (was, now) = (pose_of(ending, side), pose_of(starting, side))
    expect (Skeleton.of_pose(was).racket - Skeleton.of_pose(now).racket).length() < 0.001
  }
}

test "at the frozen moment, the racket is on the ball" {
  scene = Scene.before(easy_ball(300))
  expect (Skeleton.of_pose(pose_of(scene, :you)).racket - scene.ball).length() < 0.15
}

test "nobody is seen to outrun her legs, or to set off before she has reacted" (
  turn: Turn,
  shot: Shot,
  luck: Luck,
) {
  stroke = turn.play(shot, luck)
  for (side, player) in [(turn.side, turn.striker), (turn.side.other(), turn.receiver)] {
    var was = Vector.on_floor(player.place)
    for time in 0..stroke.end().time + 100 by 100 {
      now = pose_of(Scene.during(stroke, F64(time)), side).place
      is_still = time == 0 or (side != turn.side and time <= player.athlete.legs.reaction)
      most = if is_still { 0.0 } else { meters(player.runner().legs.speed) / 10.0 }
      expect (now - was).length() <= most + 1e-9
      was = now
    }
  }
}
