import ./heat

const middle = Spot { across: 3200, depth: 5000, height: 900 }

test "a true shot hits its spot on any wall, at any strength" (
  wall: Wall,
  strength: Strength,
  across: court.Across,
  depth: court.Depth,
) {
  // This keeps 10 cm from the corners, where two walls are touched at once.
  spot = Spot { across: across.clamp(100, 6300), depth: depth.clamp(100, 9650), height: 1500 }
  shot = Shot { aim: Aim.near(wall, Vector.at(spot)), strength }
  velocity = launch(Vector.at(middle), shot.target(0.5, 0), shot.speed())
  touch = flight.fly(Vector.at(middle), velocity, heat.cold, touches_only: true)[1]
  expect touch.touch == some(:wall(wall)) and touch.spot == shot.aim.spot()
}

test "no way strays further than the spread" (shot: Shot, luck: Luck) {
  expect (shot.target(0.4, luck) - Vector.at(shot.aim.spot())).length() <= 0.400001
}

test "distance, strength and strain each widen the spread" {
  aim = Aim { wall: :front, along: 3200, height: 900 }
  (firm, hard) = (Shot { aim, strength: 50 }, Shot { aim, strength: 100 })
  expect firm.spread(middle, 0, 100).is_near(0.270, 0.001)
  expect hard.spread(middle, 0, 100).is_near(0.391, 0.001)
  expect firm.spread(middle, 100, 100).is_near(0.865, 0.001)
  expect firm.spread(Spot { ..middle, depth: 1000 }, 0, 100).is_near(0.139, 0.001)
}
