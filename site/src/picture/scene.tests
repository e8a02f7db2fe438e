import ./skeleton { Skeleton }
import ../rules/samples { at_front, easy_ball }

fn pose_of(scene: Scene, side: Side) -> Pose {
  scene.poses.first_where(pose => pose.side == side) else panic("both sides are on court")
}

test "nothing jumps between the end of one stroke and the start of the next" {
  first = easy_ball(300).play(at_front(3000, 1500, 70), 0)
  reply = first.reply() else panic("that shot is an easy one")
  ending = Scene.during(first, F64(first.end().time))
  starting = Scene.during(reply.play(at_front(3000, 1500, 70), 0), 0.0)

  expect ending.ball == starting.ball and ending.ball == Scene.before(reply).ball
  for side in Side.all {
    (was, now) = (pose_of(ending, side), pose_of(starting, side))
    expect (Skeleton.of_pose(was).racket - Skeleton.of_pose(now).racket).length() < 0.001
  }
}

test "at the frozen moment, the racket is on the ball" {
  scene = Scene.before(easy_ball(300))
  expect (Skeleton.of_pose(pose_of(scene, :you)).racket - scene.ball).length() < 0.15
}
