// The score is never stored. It's counted from the list of points, each of which has its reason.
import ./court { Half, Spot }
import ./referee { Fault }
import ./stroke { Side }

pub type Reason = bounced_twice | fault(Fault)

// `spot` is where the rally ended, and `shots` is how many it had.
pub data Point { winner: Side, reason: Reason, spot: Spot, shots: Int }

pub table GameLength | target: Int | label: Str {
  short              | 5           | "First to 5"
  full               | 11          | "First to 11"
}

pub fn score_of(points: [Point], side: Side) -> Int { points.count(point => point.winner == side) }

// A game is won by reaching the target, two points clear.
fn is_enough(own: Int, other: Int, length: GameLength) -> Bool {
  own >= length.target and own - 2 >= other
}

pub fn game_winner(points: [Point], length: GameLength) -> Side? {
  spec target = if length == :short { 5 } else { 11 }
  claim every side: Side {
    own = points.count(point => point.winner == side)
    (result == some(side)) == (own >= max(target, points.size - own + 2))
  }

  (yours, hers) = (score_of(points, :you), score_of(points, :rival))
  if is_enough(yours, hers, length) { return :you }
  if is_enough(hers, yours, length) { return :rival }
  none
}

// Whether one more point would win the game for this side.
pub fn has_game_ball(points: [Point], length: GameLength, side: Side) -> Bool {
  game_winner(points, length) is none
    and is_enough(score_of(points, side) + 1, score_of(points, side.other()), length)
}

pub proof fn game_ball_is_true(points: [Point], next: Point, later: [Point], length: GameLength) {
  require later == points + [next] and game_winner(points, length) is none

  claim has_game_ball(points, length, next.winner) == (game_winner(later, length) is not none)
}

// You serve first, and then whoever won the last rally does. A new server starts in the right box,
// and changes box for as long as she keeps winning.
pub fn next_service(points: [Point]) -> (Side, Half) {
  claim result.0 == (points.last()?.winner else Side.you)
  claim result.1 == service_box(points)

  var server = Side.you, box = Half.right
  for point in points {
    box = if point.winner == server { box.other() } else { :right }
    server = point.winner
  }

  (server, box)
}

spec fn service_box(points: [Point]) -> Half {
  latest = points.last() else return :right
  earlier = points[..points.size - 1]
  has_held_serve = latest.winner == (earlier.last()?.winner else Side.you)
  if has_held_serve and service_box(earlier) == :right { :left } else { :right }
}
