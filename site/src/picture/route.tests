import ../rules/heat
import ../rules/player { Player }
import ../rules/samples { at_front, easy_ball }
import ../rules/shot { Shot }
import ../rules/stroke { Turn }

test "a winner's route is safe from the front wall to its second bounce" {
  route = Route.of_stroke(easy_ball(heat.cold).play(at_front(500, 700, 8), 0))
  expect route.stretches.map(stretch => stretch.tone) == [:outbound, :safe]
  expect route.stretches[1].points[0] == Vector { x: 0.5, z: 0.7 }
  expect route.bounces.size == 2
}

test "the drop that a fresh rival would reach is safe once she's out of breath" {
  (fresh, drop) = (easy_ball(heat.hottest), at_front(500, 700, 8))
  tired = Turn { ..fresh, receiver: Player { ..fresh.receiver, breath: 0 } }
  expect Route.of_stroke(fresh.play(drop, 0)).stretches.any(stretch => stretch.tone == :reachable)
  expect Route.of_stroke(tired.play(drop, 0)).stretches.map(it => it.tone) == [:outbound, :safe]
}

test "a route shows a reachable stretch just when the ball would be returned" (
  turn: Turn,
  shot: Shot,
) {
  stroke = turn.play(shot, 0)
  tones = Route.of_stroke(stroke).stretches.map(stretch => stretch.tone)
  expect tones.has(:reachable) == (stroke.outcome == :returned)
  expect tones.has(:faulty) == (stroke.outcome is :fault(_))
}
