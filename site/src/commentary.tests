import ./rules/court { Spot }
import ./rules/score { Reason }

fn point(winner: Side, why: Reason, across: Int = 3200, depth: Int = 0, shots: Int = 4) -> Point {
  Point { winner, reason: why, spot: Spot { across, depth, height: 0 }, shots }
}

test "a winner is blamed on whoever didn't reach it, and says which corner it died in" {
  drop = point(:you, :bounced_twice, across: 300, depth: 900)
  expect call(drop) == "Died in the corner"
  expect reason(drop, "Noor")
    == "It bounced twice in the front left corner before Noor could reach it."

  drive = point(:rival, :bounced_twice, across: 6000, depth: 9000)
  expect reason(drive, "Noor")
    == "It bounced twice in the back right corner before you could reach it."

  kill = point(:rival, :bounced_twice, across: 300, depth: 5000)
  expect call(kill) == "Two bounces"
  expect reason(kill, "Noor") == "It bounced twice before you could reach it."
}

test "a fault is blamed on whoever lost the point" {
  expect reason(point(:you, :fault(:tin)), "Ines") == "Ines's shot hit the tin."
  expect reason(point(:rival, :fault(:out), shots: 1), "Ines") == "Your serve went out."
}

expect degrees(205) == "20.5 °C"
