// Positions and shots that several files' tests share.
import ./chase { Legs }
import ./court { Place, Spot }
import ./game { Game }
import ./heat { Heat }
import ./player { Athlete, Player }
import ./repertoire
import ./rivals { Rival }
import ./shot { Aim, Shot }
import ./stroke { Turn }

pub fn player_at(across: Int, depth: Int) -> Player {
  legs = Legs { speed: 4200, reaction: 260 }
  Player { athlete: Athlete { legs, wildness: 100 }, place: Place { across, depth } }
}

// You have an easy ball in the front half, on the left, and your rival is on the T.
pub fn easy_ball(heat: Heat) -> Turn {
  Turn {
    side: :you,
    striker: player_at(2000, 4300),
    receiver: player_at(3200, 5800),
    ball: Spot { across: 1300, depth: 4000, height: 800 },
    heat,
  }
}

pub fn at_front(along: Int, height: Int, strength: Int) -> Shot {
  Shot { aim: Aim { wall: :front, along, height }, strength }
}

pub fn first_serve(rival: Rival) -> Turn {
  :choosing(turn) = Game(:short, rival).phase else panic("a game begins with a serve")
  turn
}

// Plays this many true hits, yours and hers, each of which is a hard serve or a drive.
pub fn drive(edit game: Game, shots: Int) {
  for _ in 0..shots {
    :choosing(turn) = copy game.phase else panic("the rally is going")
    game.hit(repertoire.find(repertoire.kinds_for(turn)[0], turn), 0)
    game.land()
  }
}

// Hits the first of the named shots that can come back.
pub fn keep_rally_going(edit game: Game) {
  :choosing(turn) = copy game.phase else panic("the rally is going")
  for kind in repertoire.kinds_for(turn) {
    chosen = repertoire.find(kind, turn)
    for luck in 0..20 {
      if turn.play(chosen, luck).outcome != :returned { continue }
      game.hit(chosen, luck)
      return game.land()
    }
  }
}

// Whoever has the ball hits the tin, and the other steps up to serve.
pub fn give_up_rally(edit game: Game) {
  game.hit(at_front(3000, 200, 100), 0)
  game.land()
  game.next_rally()
}

// It's your turn against Noor, who has seen three drives in two rallies.
pub fn game_with_habit() -> Game {
  var game = Game(:short, :noor)
  drive(edit game, 6)
  give_up_rally(edit game)
  drive(edit game, 3)
  game
}
