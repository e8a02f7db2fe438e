// The shots that have names. Each is found by trying spots and strengths until the ball dies near
// the corner that the shot is meant for. None of them looks at where the opponent is.
import ./court { Half, Place, Wall }
import ./heat { Strength }
import ./shot { Aim, Luck, Shot }
import ./stroke { Turn }
import ./vector { distance }

pub table Kind | label: Str   | meaning: Str {
  drive        | "Drive"      | "Along the wall, to the back corner"
  cross        | "Cross"      | "Across the court, to the far back corner"
  lob          | "Lob"        | "High and soft, over her head"
  drop         | "Drop"       | "Softly, into the near front corner"
  boast        | "Boast"      | "Off the nearer side wall"
  kill         | "Kill"       | "Hard, even when that's risky"
  hard_serve   | "Hard serve" | "Flat, and quick to warm the ball"
  lob_serve    | "Lob serve"  | "High, and gentle on the ball"
}

pub const rally_kinds: List<Kind> = [:drive, :cross, :lob, :drop, :boast, :kill]

pub fn kinds_for(turn: Turn) -> List<Kind> {
  if turn.service_box is none { rally_kinds } else { [:hard_serve, :lob_serve] }
}

// `goal` is the depth at which the ball should die, and the heights are those of the spots to try.
// The first strength is the usual one, and the others are for when that won't do.
data Recipe { goal: court.Depth, strengths: List<Strength>, low: court.Height, high: court.Height }

table recipe(kind: Kind) -> Recipe {
  :drive or :cross => Recipe { goal: 9600, strengths: [75, 55, 30], low: 700, high: 2700 }
  :lob             => Recipe { goal: 9600, strengths: [22, 10, 16, 34, 48], low: 2200, high: 4300 }
  :drop            => Recipe { goal: 200, strengths: [3, 10], low: 560, high: 1500 }
  :boast           => Recipe { goal: 200, strengths: [40, 20, 65], low: 500, high: 2100 }
  :kill            => Recipe { goal: 2000, strengths: [95, 60], low: 560, high: 1500 }
  :hard_serve      => Recipe { goal: 9600, strengths: [75, 55], low: 1900, high: 2900 }
  :lob_serve       => Recipe { goal: 9600, strengths: [22, 15, 30], low: 2400, high: 4300 }
}

// The half of the court in which a shot is meant to end.
fn goal_half(kind: Kind, from: Half) -> Half {
  if kind is :drive | :drop | :kill { from } else { from.other() }
}

const steps = 8

fn step(low: Int, high: Int, index: Int) -> Int { low + (high - low) * index / steps }

// The wall to aim at, and the stretch of it that's worth trying.
fn stretch_of_wall(kind: Kind, turn: Turn) -> (Wall, Int, Int) {
  half = turn.ball.place().half()
  if kind == :boast {
    wall = if half == :left { Wall.left } else { Wall.right }
    gap = max(min(turn.ball.across, court.width - turn.ball.across), 100)
    return (wall, max(turn.ball.depth - 3 * gap, 0), max(turn.ball.depth - gap / 2, 0))
  }

  corner = if goal_half(kind, half) == :left { 150 } else { court.width - 150 }
  straight = turn.ball.across.clamp(150, court.width - 150)
  widest = turn.ball.depth * 3 / 2
  (:front, straight, corner.clamp(straight - widest, straight + widest))
}

// From close to the front wall, a high spot would send the ball straight up.
fn heights(kind: Kind, turn: Turn) -> (Int, Int) {
  Recipe { low, high, .. } = recipe(kind)
  highest = min(high, max(turn.ball.height + turn.ball.depth * 3 / 2, 900))
  if highest == high { (low, high) } else { (min(low, max(highest / 2, 560)), highest) }
}

fn candidates(kind: Kind, turn: Turn) -> List<Shot> {
  claim every tried in result { recipe(kind).strengths.has(tried.strength) }

  (wall, from, to) = stretch_of_wall(kind, turn)
  (low, high) = heights(kind, turn)
  var shots = List<Shot>()
  for strength in recipe(kind).strengths {
    for column in 0..=steps {
      for row in 0..=steps {
        aim = Aim { wall, along: step(from, to, column), height: step(low, high, row) }
        shots.push(Shot { aim, strength })
      }
    }
  }

  shots
}

// The true hit, and the ways that stray nearly the furthest up, down and to each side.
const trials: List<Luck> = [0, 15, 17, 18, 19]

// A fault counts as missing the corner by this many meters, which is more than the court allows.
const fault_miss = 20.0

fn total_miss(turn: Turn, candidate: Shot, corner: Place) -> F64 {
  var total = 0.0
  for luck in trials {
    flight = turn.flight(candidate, luck, touches_only: true)
    total += match turn.judge(flight) {
      :good(_, dead) => distance(flight[dead].spot.place(), corner)
      :fault(_, _) => if luck == 0 { 10.0 * fault_miss } else { fault_miss }
    }
  }

  total
}

pub fn find(kind: Kind, turn: Turn) -> Shot {
  // A kill is hard from anywhere, however risky, and so warms the ball by 1.2 °C or up to its
  // limit.
  claim if kind == :kill {
    result.strength >= 60
      and heat.after_shot(turn.heat, result.strength) >= min(turn.heat + 12, 450)
  }

  half = goal_half(kind, turn.ball.place().half())
  corner = Place { across: if half == :left { 0 } else { court.width }, depth: recipe(kind).goal }
  usual = recipe(kind).strengths[0]
  candidates(kind, turn)
      .min_by(it => total_miss(turn, it, corner) + 0.3 * F64((it.strength - usual).abs()))
    else panic("every recipe has a strength")
}
