import ../rules/heat
import ../rules/samples { at_front, easy_ball }
import ../rules/shot { Shot }
import ../rules/stroke { Turn }

test "a winner's route is safe from the front wall to its second bounce" {
  route = Route.of_stroke(easy_ball(heat.cold).play(at_front(500, 700, 8), 0))
  expect route.stretches.map(stretch => stretch.tone) == [:outbound, :safe]
  expect route.stretches[1].points[0] == Vector { x: 0.5, z: 0.7 }
  expect route.bounces.size == 2
}

test "a route shows a reachable stretch just when the ball would be returned" (
  turn: Turn,
  shot: Shot,
) {
  stroke = turn.play(shot, 0)
  tones = Route.of_stroke(stroke).stretches.map(stretch => stretch.tone)
  expect tones.has(:reachable) == (stroke.outcome == :returned)
  expect tones.has(:faulty) == (stroke.outcome is :fault(_))
}
