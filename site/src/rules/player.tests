import ./samples { player_at }

test "four meters cost six points of breath, and no breath costs two fifths of the speed" {
  fresh = player_at(1000, 1000)
  run = Run { from: fresh.place, to: Place { across: 1000, depth: 5000 }, start: 0, end: 1000 }
  expect fresh.after(run).breath == 94 and fresh.after(run).place == run.to
  expect Player { ..fresh, breath: 2 }.after(run).breath == 0
  expect fresh.runner().legs.speed == 4200
  expect Player { ..fresh, breath: 0 }.runner().legs.speed == 2520
}
