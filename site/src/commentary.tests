import ./rules/court { Spot }
import ./rules/samples
import ./rules/score { Reason }

fn point(winner: Side, why: Reason, across: Int = 3200, depth: Int = 0, shots: Int = 4) -> Point {
  Point { winner, reason: why, spot: Spot { across, depth, height: 0 }, shots }
}

test "a winner is blamed on whoever didn't reach it, and says which corner it died in" {
  drop = point(:you, :bounced_twice, across: 300, depth: 900)
  expect call(drop) == "Died in the corner"
  expect reason(drop, "Noor")
    == "It bounced twice in the front left corner before Noor could reach it."

  drive = point(:rival, :bounced_twice, across: 6000, depth: 9000)
  expect reason(drive, "Noor")
    == "It bounced twice in the back right corner before you could reach it."

  kill = point(:rival, :bounced_twice, across: 300, depth: 5000)
  expect call(kill) == "Two bounces"
  expect reason(kill, "Noor") == "It bounced twice before you could reach it."
}

test "a fault is blamed on whoever lost the point" {
  expect reason(point(:you, :fault(:tin)), "Ines") == "Ines's shot hit the tin."
  expect reason(point(:rival, :fault(:out), shots: 1), "Ines") == "Your serve went out."
}

expect degrees(205) == "20.5 °C"

test warmth {
  249 => "Cold ball"
  250 => "Warm ball"
  319 => "Warm ball"
  320 => "Lively ball"
  399 => "Lively ball"
  400 => "Hot ball"
}

test difficulty {
  24 => "an easy ball"
  25 => "an awkward ball"
  59 => "an awkward ball"
  60 => "a desperate ball"
}

test "the forecast tells a cold drop from a hot one" {
  drop = samples.at_front(500, 700, 8)
  early = samples.easy_ball(heat.cold).play(drop, 0)
  late = samples.easy_ball(heat.hottest).play(drop, 0)
  expect prospect(early, "Noor") == "A true hit dies before Noor can reach it."
  expect prospect(late, "Noor") == "A true hit gives Noor a desperate ball."

  // It leaves the wall 0.7 m up and falling at 2.2 m/s, so it lands as if dropped from 0.95 m. Had
  // it missed the side wall, it would bounce to 0.38² of that when cold, and 0.63² when hot.
  expect liveliness(early) == "It bounces 13 cm high."
  expect liveliness(late) == "It bounces 37 cm high, or 13 cm when cold."
}

test "each fault has its own call and its own reason" {
  faults = Fault.all.map(fault => point(:rival, :fault(fault)))
  expect faults.map(it => "{call(it)}: {reason(it, "Ines")}") == [
    "Down: Your shot touched the floor before the front wall.",
    "Tin: Your shot hit the tin.",
    "Out: Your shot went out.",
    "Service fault: Your shot didn't hit the front wall first.",
    "Service fault: Your shot didn't clear the service line.",
    "Service fault: Your shot missed the far back quarter.",
  ]
}

test "each fault is foretold in its own words" {
  expect Fault.all.map(fault => Text(what_goes_wrong(fault))) == [
    "falls short of the front wall",
    "finds the tin",
    "goes out",
    "misses the front wall",
    "is under the service line",
    "misses the far back quarter",
  ]
}

test "the stakes follow a game in which every serve is a fault" {
  var game = Game(:short, :mabel), said = List<Text>()
  for _ in 0..10 {
    samples.give_up_rally(edit game)
    said.push("{game.score(:you)}–{game.score(:rival)} {stakes(game)}")
  }

  expect said[5..]
    == ["3–3 First to 5", "3–4 Game ball", "4–4 Win by two", "4–5 Game ball", "5–5 Win by two"]
}
