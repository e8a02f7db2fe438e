import ./chase { Legs }
import ./court { Spot }

type Time = Int where 0 <= it <= 4000

// Places are rounded to the millimeter.
const rounding = 0.002

fn is_within_speed(run: Run, legs: Legs) -> Bool {
  distance(run.from, run.to) <= meters(legs.speed * (run.end - run.start)) / 1000.0 + rounding
}

test "nobody outruns her legs, and whoever can reach a ball ends up beside it" (
  runner: Runner,
  spot: Spot,
  time: Time,
) {
  ball = Sample { time, spot }
  run = run_to_ball(runner, ball)
  expect is_within_speed(run, runner.legs) and run.end == time
  if runner.can_reach(ball) {
    expect distance(run.to, spot.place()) <= meters(chase.arm) + rounding
  }
}

test "a recovery is over by the next shot, and doesn't end on top of the opponent" (
  striker: Runner,
  goal: Place?,
  opponent: Place,
  time: Time,
) {
  run = recover(striker, goal else usual_place(striker.place, opponent), opponent, time)
  expect is_within_speed(run, striker.legs) and run.end <= time
  expect run.to == run.from or distance(run.to, opponent) >= 0.8
}

test "a quick reply catches the striker short of the T" {
  legs = Legs { speed: 5000, reaction: 200 }
  striker = Runner { place: Place { across: 3200, depth: 1000 }, legs }
  corner = Place { across: 500, depth: 9000 }
  expect usual_place(striker.place, corner) == tee
  expect recover(striker, tee, corner, 1220).to == Place { across: 3200, depth: 4300 }
  expect recover(striker, tee, corner, 3000).to == tee
  expect distance(recover(striker, usual_place(striker.place, tee), tee, 3000).to, tee) > 1.0
}

test "a striker who heads for where her opponent will be stops short of her" {
  legs = Legs { speed: 5000, reaction: 200 }
  striker = Runner { place: Place { across: 3200, depth: 1000 }, legs }

  // She jogs at 3.3 m/s, and is held back 50 ms at a time.
  expect 4835 < recover(striker, tee, tee, 3000).to.depth <= 5000
}
