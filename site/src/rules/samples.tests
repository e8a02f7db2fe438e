// Positions and shots that several files' tests share.
import ./chase { Legs }
import ./court { Place, Spot }
import ./game { Game }
import ./heat { Heat }
import ./player { Athlete, Player }
import ./rivals { Rival }
import ./shot { Aim, Shot }
import ./stroke { Turn }

pub fn player_at(across: Int, depth: Int) -> Player {
  legs = Legs { speed: 4200, reaction: 260 }
  Player { athlete: Athlete { legs, wildness: 100 }, place: Place { across, depth } }
}

// You have an easy ball in the front half, on the left, and your rival is on the T.
pub fn easy_ball(heat: Heat) -> Turn {
  Turn {
    side: :you,
    striker: player_at(2000, 4300),
    receiver: player_at(3200, 5800),
    ball: Spot { across: 1300, depth: 4000, height: 800 },
    heat,
  }
}

pub fn at_front(along: Int, height: Int, strength: Int) -> Shot {
  Shot { aim: Aim { wall: :front, along, height }, strength }
}

pub fn first_serve(rival: Rival) -> Turn {
  :choosing(turn) = Game(:short, rival).phase else panic("a game begins with a serve")
  turn
}
