import ./heat

const middle = Spot { across: 3200, depth: 5000, height: 900 }

test "a true shot hits its spot on any wall, at any strength" (
  wall: Wall,
  strength: Strength,
  across: court.Across,
  depth: court.Depth,
) {
  // This keeps 10 cm from the corners, where two walls are touched at once.
  spot = Spot { across: across.clamp(100, 6300), depth: depth.clamp(100, 9650), height: 1500 }
  shot = Shot { aim: Aim.near(wall, Vector.at(spot)), strength }
  velocity = launch(Vector.at(middle), shot.target(0.5, 0), shot.speed())
  touch = flight.fly(Vector.at(middle), velocity, heat.cold, touches_only: true)[1]
  expect touch.touch == some(:wall(wall)) and touch.spot == shot.aim.spot()
}

test "none of a shot's ways strays further than its spread" (shot: Shot, luck: Luck) {
  expect (shot.target(0.4, luck) - Vector.at(shot.aim.spot())).length() <= 0.400001
}

test "a shot's ways lie flat on any wall, apart from each other and all round the aim" (
  shot: Shot,
) {
  normal = flight.inward(:wall(shot.aim.wall))
  strays = List.filled_by(ways, luck => shot.target(1.0, luck) - Vector.at(shot.aim.spot()))
  var total = Vector {}
  for i, stray in strays {
    expect stray.dot(normal) == 0.0
    expect strays[..i].all(other => (stray - other).length() > 0.2)
    total += stray
  }

  expect total.length() / F64(ways) < 0.05
}

test "distance, strength and strain each widen the spread" {
  aim = Aim { wall: :front, along: 3200, height: 900 }
  (firm, hard) = (Shot { aim, strength: 50 }, Shot { aim, strength: 100 })
  expect firm.spread(middle, 0, 100).is_near(0.270, 0.001)
  expect hard.spread(middle, 0, 100).is_near(0.391, 0.001)
  expect firm.spread(middle, 100, 100).is_near(0.865, 0.001)
  expect firm.spread(Spot { ..middle, depth: 1000 }, 0, 100).is_near(0.139, 0.001)
}

test "an aim is nudged round all four walls, and stops at the floor" {
  aim = Aim { wall: :front, along: 6300, height: 100 }
  expect aim.nudged(300, 50) == Aim { wall: :right, along: 200, height: 150 }
  expect aim.nudged(10_000, 0) == Aim { wall: :back, along: 6250, height: 100 }
  expect aim.nudged(-6400, -500) == Aim { wall: :left, along: 100, height: 0 }
}

test "a nudge that's undone leaves the spot where it was" (aim: Aim, step: i16) {
  expect aim.nudged(step, 0).nudged(-Int(step), 0).spot().place() == aim.spot().place()
}
