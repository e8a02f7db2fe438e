// A game, as a series of frozen moments. The page can only move it on by `hit`, `land`,
// `change_ball` and `next_rally`, and each of those does nothing when it isn't the time for it.
import ./court { Half, Place, Spot }
import ./ground { is_within }
import ./habit { Memory }
import ./heat { Heat }
import ./mark { Mark }
import ./player { Breath, Player }
import ./rivals { Rival }
import ./score { GameLength, Point }
import ./shot { Luck, Shot }
import ./stroke { Side, Stroke, Turn, leads_to }

pub type Phase = choosing(Turn) | flying(Stroke) | settled(Stroke)

// The turn that's being chosen, or that the latest stroke was played from.
fn Phase.turn(self) -> Turn {
  match self {
    :choosing(turn) => turn
    :flying(stroke) | :settled(stroke) => stroke.turn
  }
}

// Each game has one new ball. It's fresh from when it's called for until the next rally begins.
pub type NewBall = unused | fresh | used

pub type Game {
  pub readonly length: GameLength,
  pub readonly rival: Rival,
  pub readonly phase: Phase,
  pub readonly points: List<Point>,
  pub readonly rallies_begun: Int,
  pub readonly new_ball: NewBall = :unused,

  // The strokes of the latest rally, with the one that's in the air.
  pub readonly rally: List<Stroke>,
}
  // Every rally that has ended has awarded exactly one point.
  claim @points.size == @rallies_begun - (if @phase is :settled(_) { 0 } else { 1 })

  claim score.score_of(@points, :you) + score.score_of(@points, :rival) == @points.size

  // Nobody plays on once the game is won.
  claim @phase is :settled(_) or score.game_winner(@points, @length) is none

  // A fresh ball is always waiting for a rally that's still to come.
  claim if @new_ball == :fresh {
    @phase is :settled(_) and score.game_winner(@points, @length) is none
  }

  // From the serve on, you have your own legs and aim, and the rival who's named has hers.
  claim has_own_athletes(@phase.turn(), @rival)

  // A rally begins with a serve, and each turn after that is what the stroke before it led to.
  claim is_service(@rally.first()?.turn else @phase.turn())
  claim if @phase is :choosing(turn) and @rally.is_empty() {
    (side, box) = score.next_service(@points)
    turn.side == side and turn.service_box == box
  }

  claim every i in 1..@rally.size { leads_to(@rally[i - 1], @rally[i].turn) }
  claim match @phase {
    :choosing(turn) => if @rally.last() is some(latest) { leads_to(latest, turn) }
    :flying(stroke) | :settled(stroke) => @rally.last() == stroke
  }

  // The latest rally follows from the points before it, its first heat and memory, and its shots
  // with their luck and marks. That's why a bookmark needs no more.
  claim @rallies_begun >= 1
  claim score.game_winner(@points[..@rallies_begun - 1], @length) is none
  claim is_next_service(
    @rally.first()?.turn else @phase.turn(),
    @points[..@rallies_begun - 1],
    @rival,
  )
  claim every stroke in @rally {
    identical(stroke, stroke.turn.play(stroke.shot, stroke.luck, stroke.mark))
  }
  claim every i in 1..@rally.size { @rally[i - 1].reply() == @rally[i].turn }
  claim if @phase is :choosing(turn) and @rally.last() is some(latest) { latest.reply() == turn }
  claim if @phase is :settled(stroke) {
    stroke.outcome != :returned
      and @points.last() is some(point)
      and is_fair(point, stroke)
      and point.shots == @rally.size
  }

  // No game has more than one new ball. Once it's called for, it never comes back, and nothing
  // cools the ball by more than a rest does.
  claim every method {
    if old @new_ball != :unused {
      (@new_ball == old @new_ball or @new_ball == :used) and @heat() >= heat.after_rest(old @heat())
    }
  }

  // The ball is never changed during a rally, so there it only gets warmer.
  claim every method {
    if old @phase is not :settled(_) { @new_ball == old @new_ball and @heat() >= old @heat() }
  }

  claim every method { @rival == old @rival and @length == old @length }
  claim every method {
    @points.size >= old @points.size and @points[..old @points.size] == old @points
  }

spec fn is_next_service(turn: Turn, points: [Point], rival: Rival) -> Bool {
  turn == service(points, rival, turn.heat, turn.memory)
}

spec fn has_own_athletes(turn: Turn, rival: Rival) -> Bool {
  if turn.side == :you {
    turn.striker.athlete == rivals.you and turn.receiver.athlete == rivals.athlete(rival)
  } else {
    turn.striker.athlete == rivals.athlete(rival) and turn.receiver.athlete == rivals.you
  }
}

// The server stands in her box with the ball in reach, and the receiver in the quarter that it has
// to land in. Both have all their breath.
spec fn is_service(turn: Turn) -> Bool {
  box = turn.service_box else return false
  (server, receiver) = (turn.striker.place, turn.receiver.place)
  (if box == :left { server.across <= 1600 } else { server.across >= 4800 })
    and 5440 <= server.depth <= 7040
    and is_within(server, turn.ball.place(), 1300)
    and (if box == :left { receiver.across > 3200 } else { receiver.across < 3200 })
    and receiver.depth > 5440
    and turn.striker.breath == 100
    and turn.receiver.breath == 100
}

pub fn Game.new(length: GameLength, rival: Rival, reads_you: Bool = true) -> Game {
  claim result.length == length and result.rival == rival and result.points.is_empty()
  claim result.phase is :choosing(turn) and turn.heat == 200 and result.new_ball == :unused
  claim result.phase is :choosing(turn)
    and turn.memory == (if reads_you { some(Memory { patterns: [] }) } else { none })

  phase = Phase.choosing(service([], rival, heat.cold, if reads_you { Memory {} } else { none }))
  Game { length, rival, phase, points: [], rallies_begun: 1, rally: [] }
}

pub fn Game.score(self, side: Side) -> Int {
  claim result == @points.count(point => point.winner == side)

  score.score_of(@points, side)
}

pub fn Game.winner(self) -> Side? {
  // A game is won at the length that it was started with, and no sooner.
  spec target = if @length == :short { 5 } else { 11 }
  claim every side: Side {
    (result == some(side)) == (@score(side) >= max(target, @score(side.other()) + 2))
  }

  score.game_winner(@points, @length)
}

pub fn Game.heat(self) -> Heat {
  claim if @phase is :choosing(turn) { result == turn.heat }
  claim if @phase is :flying(stroke) | :settled(stroke) {
    struck = heat.after_shot(stroke.turn.heat, stroke.shot.strength)
    result == (if @new_ball == :fresh { 200 } else { struck })
  }

  if @new_ball == :fresh { return heat.cold }
  match @phase {
    :choosing(turn) => turn.heat
    :flying(stroke) | :settled(stroke) => heat.after_shot(stroke.turn.heat, stroke.shot.strength)
  }
}

pub fn Game.breath(self, side: Side) -> Breath {
  turn = @phase.turn()
  if turn.side == side { turn.striker.breath } else { turn.receiver.breath }
}

pub fn Game.hit(edit self, shot: Shot, luck: Luck, mark: Mark? = none) {
  claim @points == old @points
  claim if old @phase is :choosing(turn) {
    @phase is :flying(stroke)
      and identical(stroke, turn.play(shot, luck, mark))
      and @heat() == heat.after_shot(turn.heat, shot.strength)
  } else {
    identical(self, old self)
  }

  :choosing(turn) = @phase else return
  stroke = turn.play(shot, luck, mark)
  @rally.push(stroke)
  @phase = :flying(stroke)
}

// The ball that's in the air is either reached, or ends the rally.
pub fn Game.land(edit self) {
  claim if old @phase is not :flying(_) { identical(self, old self) }
  claim if old @phase is :flying(stroke) and stroke.outcome == :returned {
    @points == old @points and @phase is :choosing(next) and stroke.reply() == next
  }

  claim if old @phase is :flying(stroke) and stroke.outcome != :returned {
    @phase is :settled(_)
      and @points.last() is some(point)
      and @points == old @points + [point]
      and is_fair(point, stroke)
      and point.shots == @rally.size
      and @score(point.winner) == old @score(point.winner) + 1
  }

  :flying(stroke) = @phase else return
  side = stroke.turn.side
  (winner, reason) = match stroke.outcome {
    :fault(fault) => (side.other(), score.Reason.fault(fault))
    else => (side, score.Reason.bounced_twice)
  }

  if stroke.reply() is some(next) {
    @phase = :choosing(next)
  } else {
    @points.push(Point { winner, reason, spot: stroke.end().spot, shots: @rally.size })
    @phase = :settled(stroke)
  }
}

// The striker never gains by a fault or loses by a winner, and the reason is the one that was
// called. The spot is that of the fault or the second bounce, wherever the ball rolls afterward.
spec fn is_fair(point: Point, stroke: Stroke) -> Bool {
  is_called_fairly = if stroke.outcome is :fault(fault) {
    point.winner != stroke.turn.side and point.reason == :fault(fault)
  } else {
    point.winner == stroke.turn.side and point.reason == :bounced_twice
  }

  is_called_fairly and point.spot == stroke.flight[stroke.at].spot
}

pub fn Game.can_change_ball(self) -> Bool {
  @new_ball == :unused and @phase is :settled(_) and @winner() is none
}

pub fn Game.change_ball(edit self) {
  claim if old @new_ball == :unused and old @phase is :settled(_) and old @winner() is none {
    @heat() == 200 and identical(self, Game { ..old self, new_ball: :fresh })
  } else {
    identical(self, old self)
  }

  if @can_change_ball() { @new_ball = :fresh }
}

pub fn Game.next_rally(edit self) {
  claim @points == old @points
  claim if old @phase is :settled(stroke) and old @winner() is none {
    @phase is :choosing(turn)
      and @rallies_begun == old @rallies_begun + 1
      and @rally.is_empty()
      and turn.heat == heat.after_rest(old @heat())
      and turn.memory == (stroke.memory_after() else Memory { patterns: [] })
      and @new_ball == (if old @new_ball == :unused { :unused } else { :used })
      and (old @new_ball != :fresh or turn.heat == 200)
  } else {
    identical(self, old self)
  }

  :settled(stroke) = @phase else return
  if @winner() is not none { return }

  // A game that was kept before rivals could read you has had no memory until now.
  memory = stroke.memory_after() else Memory {}
  @phase = :choosing(service(@points, @rival, heat.after_rest(@heat()), memory))
  if @new_ball == :fresh { @new_ball = :used }
  @rally = []
  @rallies_begun += 1
}

// A shot that has been struck, with the way that it was drawn to go and any place to wait.
pub data Hit { shot: Shot, luck: Luck, mark: Mark? = none }

// All that it takes to make a game again. `points`, `heat` and `memory` are as they were when the
// latest rally began, `hits` are that rally's, and `new_ball` is as it is now.
pub data Bookmark {
  length: GameLength,
  rival: Rival,
  points: List<Point>,
  heat: Heat,
  memory: Memory? = none,
  hits: List<Hit>,
  is_in_air: Bool,
  new_ball: NewBall = :unused,
}

// The turn with which the latest rally began.
fn Game.serve(self) -> Turn { @rally.first()?.turn else @phase.turn() }

pub fn Game.bookmark(self) -> Bookmark {
  Bookmark {
    length: @length,
    rival: @rival,
    points: @points[..@rallies_begun - 1],
    heat: @serve().heat,
    memory: @serve().memory,
    hits: @rally.map(stroke => Hit { shot: stroke.shot, luck: stroke.luck, mark: stroke.mark }),
    is_in_air: @phase is :flying(_),
    new_ball: @new_ball,
  }
}

// Plays the latest rally again, with the same luck. Returns none if the bookmark has anyone play on
// after the game or that rally has ended, or has a fresh ball when it isn't between rallies.
pub fn Game.resume(bookmark: Bookmark) -> Game? {
  // Any game comes back from its bookmark just as it was.
  claim every was: Game {
    if was.bookmark() == bookmark { result == was }
  }

  Bookmark { length, rival, points, .. } = bookmark
  if score.game_winner(points, length) is not none { return none }
  phase = Phase.choosing(service(points, rival, bookmark.heat, bookmark.memory))
  var game = Game { length, rival, phase, points, rallies_begun: points.size + 1, rally: [] }
  for done, hit in bookmark.hits {
    invariant game.rally.size == done
    invariant every was: Game {
      if was.bookmark() == bookmark { is_on_the_way(game, was) }
    }

    if not game.hit_again(hit) { return none }
  }

  if not bookmark.is_in_air { game.land() }
  if bookmark.new_ball == :fresh and not game.can_change_ball() { return none }
  Game { ..game, new_ball: bookmark.new_ball }
}

// Returns false if the rally has ended.
fn Game.hit_again(edit self, hit: Hit) -> Bool {
  claim if result { @rally.size == old @rally.size + 1 }
  claim every goal: Game {
    if is_on_the_way(old self, goal)
        and goal.rally.get(old @rally.size) is some(next)
        and next.shot == hit.shot
        and next.luck == hit.luck
        and next.mark == hit.mark {
      result and is_on_the_way(self, goal)
    }
  }

  @land()
  if @phase is not :choosing(_) { return false }
  @hit(hit.shot, hit.luck, hit.mark)
  true
}

// The game is partway through the goal's latest rally, before its serve or with a ball in the air.
spec fn is_on_the_way(game: Game, goal: Game) -> Bool {
  game.length == goal.length
    and game.rival == goal.rival
    and game.rallies_begun == goal.rallies_begun
    and game.new_ball == :unused
    and game.points == goal.points[..goal.rallies_begun - 1]
    and game.serve() == goal.serve()
    and game.rally.size <= goal.rally.size
    and (every i in 0..game.rally.size { game.rally[i] == goal.rally[i] })
    and (game.rally.is_empty() or game.phase is :flying(_))
}

fn service(points: [Point], rival: Rival, ball_heat: Heat, memory: Memory?) -> Turn {
  (side, box) = score.next_service(points)
  (yours, hers) = (rivals.you, rivals.athlete(rival))
  (server, receiver) = if side == :you { (yours, hers) } else { (hers, yours) }
  Turn {
    side,
    striker: Player { athlete: server, place: Place { across: from_wall(box, 1200), depth: 6200 } },
    receiver: Player {
      athlete: receiver,
      place: Place { across: from_wall(box.other(), 1700), depth: 7400 },
    },
    ball: Spot { across: from_wall(box, 1850), depth: 5800, height: 1200 },
    heat: ball_heat,
    service_box: box,
    memory,
  }
}

fn from_wall(half: Half, gap: court.Across) -> court.Across {
  if half == :left { gap } else { court.width - gap }
}
