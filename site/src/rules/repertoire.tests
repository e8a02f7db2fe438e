import ./referee
import ./samples { easy_ball }

fn dies_at(kind: Kind, turn: Turn) -> Place {
  stroke = turn.play(find(kind, turn), 0)
  expect stroke.outcome is not :fault(_)
  stroke.flight[referee.second_bounce(stroke.flight)].spot.place()
}

test "from the left, a drive, a cross, a lob, a drop and a boast each die where their names say" {
  turn = easy_ball(260)
  (drive, cross, lob) = (dies_at(:drive, turn), dies_at(:cross, turn), dies_at(:lob, turn))
  expect drive.across < 1000 and drive.depth > 8000
  expect cross.across > 5400 and cross.depth > 8000
  expect lob.across > 5400 and lob.depth > 8000

  (drop, boast) = (dies_at(:drop, turn), dies_at(:boast, turn))
  expect drop.across < 1000 and drop.depth < 2500
  expect boast.across > 3200 and boast.depth < 3000
  expect find(:boast, turn).aim.wall == :left
}

// Kill promises only to be hard, and the owner accepts that it often carries like a drive. The
// place is a recording of where it dies today, which guards against changing Kill by accident.
// Record it again after a change that's meant to alter Kill's recipe, the search or the physics.
test "from an easy ball on the left, Kill is struck at 95 and carries to the back of that side" {
  turn = easy_ball(260)
  expect find(:kill, turn).strength == 95
  expect dies_at(:kill, turn) == Place { across: 1602, depth: 8574 }
}

test "every named shot can be found from anywhere" (turn: Turn, kind: Kind) {
  expect recipe(kind).strengths.has(find(kind, turn).strength)
}

test "a lob from a front corner still reaches the back of the court" {
  turn = Turn { ..easy_ball(260), ball: court.Spot { across: 300, depth: 900, height: 200 } }
  expect dies_at(:lob, turn).depth > 7000
}

test "a boast from a back corner crosses the court" {
  turn = Turn { ..easy_ball(340), ball: court.Spot { across: 5700, depth: 9000, height: 250 } }
  expect dies_at(:boast, turn).across < 2500
}
