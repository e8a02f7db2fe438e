import ./court { Spot }

const runner = Runner {
  place: Place { across: 3000, depth: 6000 },
  legs: Legs { speed: 4000, reaction: 250 },
}

fn ball(time: Int, across: Int, depth: Int, height: Int = 800) -> Sample {
  Sample { time, spot: Spot { across, depth, height } }
}

test "a runner reaches an arm's length at once, and further after she has reacted" {
  expect runner.can_reach(ball(250, 4300, 6000))
  expect not runner.can_reach(ball(250, 4301, 6000))

  // The ball is five meters away, so she runs 3.7 of them, which takes 925 ms.
  expect runner.can_reach(ball(1175, 0, 2000))
  expect not runner.can_reach(ball(1174, 0, 2000))
}

test "a ball overhead is out of reach, however long she has" {
  expect runner.can_reach(ball(3000, 3000, 6000, height: 2500))
  expect not runner.can_reach(ball(3000, 3000, 6000, height: 2501))
}

test "a ball that sits up is no strain, and one at full stretch in a corner is the most" {
  expect runner.strain(ball(1200, 2000, 5000)) == 0
  expect runner.strain(ball(1400, 100, 900, height: 50)) == 100
}

test "she waits for an easier ball, but not past its second bounce" {
  flight = [ball(0, 3000, 0), ball(800, 3000, 2600), ball(1100, 3000, 4000), ball(3000, 3000, 4100)]
  expect runner.meet(flight, 0, 4) == 2
  expect runner.meet(flight, 0, 2) == 1
  expect runner.meet(flight, 0, 1) is none
}
