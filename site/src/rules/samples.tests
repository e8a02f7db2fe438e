// Positions and shots that several files' tests share.
import ./chase { Legs }
import ./court { Place, Spot }
import ./game { Bookmark, Game }
import ./heat { Heat }
import ./player { Athlete, Player }
import ./repertoire
import ./rivals { Rival }
import ./score { Point }
import ./shot { Aim, Shot }
import ./stroke { Side, Turn }

pub fn player_at(across: Int, depth: Int) -> Player {
  legs = Legs { speed: 4200, reaction: 260 }
  Player { athlete: Athlete { legs, wildness: 100 }, place: Place { across, depth } }
}

// You have an easy ball in the front half, on the left, and your rival is on the T.
pub fn easy_ball(heat: Heat) -> Turn {
  Turn {
    side: :you,
    striker: player_at(2000, 4300),
    receiver: player_at(3200, 5800),
    ball: Spot { across: 1300, depth: 4000, height: 800 },
    heat,
  }
}

pub fn at_front(along: Int, height: Int, strength: Int) -> Shot {
  Shot { aim: Aim { wall: :front, along, height }, strength }
}

// As hard as can be, into the middle of the tin.
pub const into_tin = at_front(3000, 200, 100)

pub fn first_serve(rival: Rival) -> Turn {
  :choosing(turn) = Game(:short, rival).phase else panic("a game begins with a serve")
  turn
}

// Plays this many true hits, yours and hers, each of which is a hard serve or a drive.
pub fn drive(edit game: Game, shots: Int) {
  for _ in 0..shots {
    :choosing(turn) = copy game.phase else panic("the rally is going")
    game.hit(repertoire.find(repertoire.kinds_for(turn)[0], turn), 0)
    game.land()
  }
}

// Hits the first of the named shots that can come back.
pub fn keep_rally_going(edit game: Game) {
  :choosing(turn) = copy game.phase else panic("the rally is going")
  for kind in repertoire.kinds_for(turn) {
    chosen = repertoire.find(kind, turn)
    for luck in 0..20 {
      if turn.play(chosen, luck).outcome != :returned { continue }
      game.hit(chosen, luck)
      return game.land()
    }
  }
}

// Whoever has the ball hits the tin, and the point is called.
pub fn hit_tin(edit game: Game) {
  game.hit(into_tin, 0)
  game.land()
}

// Whoever has the ball hits the tin, and the other steps up to serve.
pub fn give_up_rally(edit game: Game) {
  hit_tin(edit game)
  game.next_rally()
}

// You've won no point from Mabel, and your shot into the tin is about to bring her to this score.
pub fn about_to_trail_by(points: Int) -> Game {
  var game = Game(:short, :mabel)
  for _ in 1..points {
    give_up_rally(edit game)
    drive(edit game, 1)
  }

  game.hit(into_tin, 0)
  game
}

// A game to 11 in which this many points have gone to each side in turn, beginning with `first`.
pub fn see_saw_game(rival: Rival, count: Int, first: Side) -> Game {
  points = List.filled_by(count, i => Point {
    winner: if i % 2 == 0 { first } else { first.other() },
    reason: :bounced_twice,
    spot: Spot { across: 0, depth: 0, height: 0 },
    shots: 9,
  })

  Game.resume(Bookmark { ..Game(:full, rival).bookmark(), points })
    else panic("nobody is two clear")
}

// It's your turn against Noor, who has seen three drives in two rallies.
pub fn game_with_habit() -> Game {
  var game = Game(:short, :noor)
  drive(edit game, 6)
  give_up_rally(edit game)
  drive(edit game, 3)
  game
}
