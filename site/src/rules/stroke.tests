import ./court { Place, Wall }
import ./flight { bounce_height }
import ./habit { across_long, across_short, habit_of, straight_long }
import ./player { Athlete }
import ./repertoire
import ./samples { at_front, easy_ball, first_serve, into_tin }
import ./shot { Aim }
import ./vector { Vector, distance }
import ./rivals { Rival }

test "the drop that dies in the corner when the ball is cold sits up when it's hot" {
  drop = at_front(500, 700, 8)
  early = easy_ball(heat.cold).play(drop, 0)
  late = easy_ball(heat.hottest).play(drop, 0)
  expect early.outcome == :winner and late.outcome == :returned
  expect bounce_height(late.flight) > 2 * bounce_height(early.flight)
}

test "a shot into the tin or over the line is a fault, and has no reply" {
  expect easy_ball(heat.cold).play(at_front(3000, 300, 60), 0).outcome == :fault(:tin)
  expect easy_ball(heat.cold).play(at_front(3000, 4800, 20), 0).outcome == :fault(:out)
  expect easy_ball(heat.cold).play(at_front(3000, 300, 60), 0).reply() is none
}

test "a soft lob from the back of the court hits the ceiling, and is out" {
  // It leaves the racket rising at 11.5 m/s, which would carry it to 7.5 m.
  turn = Turn { ..easy_ball(300), ball: Spot { across: 1300, depth: 9700, height: 800 } }
  lob = turn.play(at_front(3000, 4400, 1), 0)
  expect lob.outcome == :fault(:out) and lob.end().touch == some(:ceiling)
}

test "a side wall or the back wall will do, if the ball carries to the front" {
  turn = Turn { ..easy_ball(300), ball: Spot { across: 1300, depth: 8500, height: 500 } }
  boast = Aim { wall: :left, along: 6500, height: 1000 }
  expect turn.play(Shot { aim: boast, strength: 80 }, 0).outcome is not :fault(_)
  expect turn.play(Shot { aim: boast, strength: 5 }, 0).outcome == :fault(:down)

  off_the_back = Aim { wall: :back, along: 1400, height: 750 }
  expect turn.play(Shot { aim: off_the_back, strength: 90 }, 0).outcome is not :fault(_)
}

test "a drop that's reached just as it leaves the front wall can be lobbed back" {
  noor = Player { athlete: rivals.athlete(:noor), place: Place { across: 3200, depth: 4000 } }
  ball = Spot { across: 200, depth: 1000, height: 100 }
  drop = Turn { ..easy_ball(260), ball, receiver: noor }.play(at_front(5900, 600, 1), 0)
  reply = drop.reply() else panic("she gets to it")
  expect reply.ball.depth == 0
  expect reply.play(at_front(5500, 1500, 10), 0).outcome is not :fault(_)
}

test "a true hit strikes its spot from anywhere, even from against a wall" (
  turn: Turn,
  against: Wall?,
  drawn: Shot,
) {
  point = Vector.at(turn.ball)
  ball = against.map(wall => Aim.near(wall, point).spot()) else turn.ball

  // This keeps 10 cm from the wall's edges, where two surfaces are touched at once.
  Aim { wall, along, height } = drawn.aim
  aim = Aim {
    wall,
    along: along.clamp(100, shot.wall_length(wall) - 100),
    height: height.clamp(100, court.ceiling - 100),
  }

  touches = Turn { ..turn, ball }.flight(Shot { ..drawn, aim }, 0, touches_only: true)
  expect touches[0].spot == ball
  touch = touches[1]

  // A soft shot may arc into the ceiling on its way.
  expect touch.touch == some(:ceiling)
    or (touch.touch == some(:wall(wall)) and touch.spot == aim.spot())
}

test "any shot from anywhere is settled, and a reply is played from beside the ball" (
  turn: Turn,
  shot: Shot,
  luck: Luck,
) {
  stroke = turn.play(shot, luck)
  if stroke.outcome == :winner { expect stroke.end().is_bounce() }
  if stroke.reply() is some(next) {
    expect stroke.flight[..stroke.at + 1].count(sample => sample.is_bounce()) <= 1
    expect distance(next.striker.place, next.ball.place()) <= 1.302
  }
}

// The proofs about reach stop at a flight of 35 days.
test "no shot's flight lasts ten seconds" (turn: Turn, shot: Shot, luck: Luck) {
  expect turn.flight(shot, luck, touches_only: true).all(sample => sample.time < 10_000)
}

test "a shot strays by the striker's own aim and strain" {
  (turn, drive) = (easy_ball(300), at_front(3000, 2000, 60))
  wild = Player { ..turn.striker, athlete: Athlete { ..turn.striker.athlete, wildness: 200 } }

  // The spot is 4.51 m away, so the spread is (0.09 + 0.028 × 4.51) × (1 + 0.7 × 0.6²) meters.
  usual = miss_by(turn, drive)
  expect usual.is_near(0.271, 0.002)
  expect miss_by(Turn { ..turn, striker: wild }, drive).is_near(2.0 * usual, 0.004)
  expect miss_by(Turn { ..turn, strain: 100 }, drive).is_near(3.2 * usual, 0.004)
  expect miss_by(Turn { ..turn, receiver: wild }, drive) == usual
}

// How many meters from its spot the widest of a shot's ways meets the wall.
fn miss_by(turn: Turn, chosen: Shot) -> F64 {
  touch = turn.flight(chosen, shot.ways - 1, touches_only: true)[1]
  (Vector.at(touch.spot) - Vector.at(chosen.aim.spot())).length()
}

test "the striker jogs back for as long as the ball is in the air" {
  turn = Turn { ..easy_ball(300), striker: samples.player_at(1300, 4500) }
  lob = turn.play(at_front(3000, 4000, 22), 0)
  expect lob.reply()?.receiver.place == footwork.tee
}

// A place in meters, to the nearest tenth.
fn rounded(place: Place) -> Text {
  "{vector.meters(place.across).to_fixed(1)}, {vector.meters(place.depth).to_fixed(1)}"
}

test "after a hard serve to Noor, you get to the T, or most of the way to a mark in the corner" {
  turn = first_serve(:noor)
  serve = repertoire.find(:hard_serve, turn)
  usual = turn.play(serve, 0).reply() else panic("she returns it")
  marked = turn.play(serve, 0, Mark.near(6400, 9750)).reply() else panic("she returns it")
  expect rounded(usual.receiver.place) == "3.4, 5.8"
    and rounded(marked.receiver.place) == "5.7, 8.3"
}

test "after a lob serve to Mabel, a run toward the front left corner costs 7 of your breath" {
  turn = first_serve(:mabel)
  lob = turn.play(repertoire.find(:lob_serve, turn), 0, Mark.near(0, 0))
  you = lob.reply()?.receiver else panic("she returns it")
  expect rounded(you.place) == "2.3, 2.7" and you.breath == 93
}

test "a mark changes nothing but the striker's run, which goes straight toward it" (
  mark: Mark,
  luck: Luck,
) {
  (turn, lob) = (easy_ball(300), at_front(3000, 4000, 22))
  (usual, marked) = (turn.play(lob, luck), turn.play(lob, luck, mark))
  expect (marked.flight, marked.outcome, marked.at) == (usual.flight, usual.outcome, usual.at)
  expect marked.receiver_run() == usual.receiver_run()

  Run { from, to, .. } = marked.striker_run()
  detour = distance(from, to) + distance(to, mark.place()) - distance(from, mark.place())
  expect detour < 0.003
}

test "a shot's pattern is where it would have died, even if she volleys it" {
  in_front = samples.player_at(1500, 1000)
  ball = Spot { across: 1000, depth: 8000, height: 800 }
  turn = Turn { ..easy_ball(300), ball, receiver: in_front, memory: Memory {} }
  drive = turn.play(at_front(700, 1700, 75), 0)
  expect drive.outcome == :returned and drive.end().spot.depth < court.short_line
  expect drive.pattern() == straight_long
  expect drive.reply()?.memory == Memory { patterns: [straight_long] }
  expect turn.play(at_front(3200, 1700, 75), 0).pattern() == across_long
}

test "a serve, a fault and a shot of hers have no pattern, and push none out of her memory" {
  memory = habit_of(across_long).adding(straight_long)
  (serve, rally) = (Turn { ..first_serve(:noor), memory }, Turn { ..easy_ball(300), memory })
  strokes = [
    serve.play(repertoire.find(:hard_serve, serve), 0),
    rally.play(into_tin, 0),
    Turn { ..rally, side: :rival }.play(at_front(700, 1700, 75), 0),
  ]

  expect strokes.map(it => it.outcome) == [:returned, :fault(:tin), :returned]
  for stroke in strokes {
    expect stroke.pattern() is none and stroke.memory_after() == memory
  }
}

// She drives down one wall from the front of the court, and you meet the ball at the back.
fn her_drive(rival: Rival, memory: Memory?, half: Half) -> Stroke {
  across = if half == :left { 700 } else { 5700 }
  turn = Turn {
    side: :rival,
    striker: Player { athlete: rivals.athlete(rival), place: Place { across: 3200, depth: 4500 } },
    receiver: Player { athlete: rivals.you, place: Place { across: 3200, depth: 9000 } },
    ball: Spot { across, depth: 4000, height: 800 },
    heat: 300,
    memory,
  }

  turn.play(at_front(across, 4000, 22), 0)
}

test "she waits off her usual place, toward the corner where the shot that she expects would end" {
  (rival, pattern, half, across, depth) = each(
    (Rival.noor, straight_long, Half.left, 2320, 6890),
    (Rival.ines, straight_long, Half.left, 2320, 6890),
    (Rival.mabel, straight_long, Half.left, 2700, 6420),
    (Rival.noor, straight_long, Half.right, 4080, 6890),
    (Rival.noor, across_short, Half.left, 3880, 4570),
  )

  expect her_drive(rival, Memory {}, half).waiting_place() == footwork.tee
  expect her_drive(rival, none, half).waiting_place() == footwork.tee
  drive = her_drive(rival, habit_of(pattern), half)
  expect distance(drive.waiting_place(), Place { across, depth }) <= 0.01

  yours = drive.reply() else panic("you get to it")
  expect yours.prepared_for() == pattern
  expect distance(yours.receiver.place, Place { across, depth }) <= 0.01
}

test "after her serve, she leans by the half in which you meet it, and not the one that it's from" {
  mine = first_serve(:noor)
  hers = Turn {
    ..mine,
    side: :rival,
    striker: Player { ..mine.striker, athlete: rivals.athlete(:noor) },
    memory: habit_of(straight_long),
  }

  serve = hers.play(repertoire.find(:lob_serve, hers), 0)
  unread = Turn { ..hers, memory: none }.play(serve.shot, 0)
  expect hers.ball.place().half() == :right and serve.end().spot.place().half() == :left
  expect serve.waiting_place().across < unread.waiting_place().across
  expect distance(serve.waiting_place(), unread.waiting_place()).is_near(1.4, 0.003)
}
