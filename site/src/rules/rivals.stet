// The people you can play, and how they choose their shots.
import random { Rng }
import ./chase { Legs }
import ./forecast { Forecast }
import ./player { Athlete }
import ./repertoire { Kind }
import ./shot { Shot }
import ./stroke { Stroke, Turn }

pub table Rival | first_name: Str | title: Str         | style: Str {
  mabel         | "Mabel"         | "Club veteran"     | "Slow on her feet. She lobs and drops, and keeps the ball cold."
  noor          | "Noor"          | "County champion"  | "She hits hard, so play your drops early."
  ines          | "Ines"          | "World number one" | "Quick, exact, and she sees where you aren't."
}

pub const you = Athlete { legs: Legs { speed: 5000, reaction: 160 }, wildness: 100 }

pub table athlete(rival: Rival) -> Athlete {
  :mabel => Athlete { legs: Legs { speed: 4100, reaction: 240 }, wildness: 135, lean: 800 }
  :noor  => Athlete { legs: Legs { speed: 5050, reaction: 160 }, wildness: 115, lean: 1400 }
  :ines  => Athlete { legs: Legs { speed: 5200, reaction: 140 }, wildness: 80, lean: 1400 }
}

// The first screen promises that Mabel is slow, and that Ines is quick and exact.
claim every rival: Rival {
  rival == :mabel or athlete(:mabel).legs.speed < min(athlete(rival).legs.speed, you.legs.speed)
}

claim every rival: Rival {
  rival == :ines
    or (athlete(:ines).legs.speed > athlete(rival).legs.speed
      and athlete(:ines).wildness < athlete(rival).wildness)
}

// How much a player's whim adds to a shot's worth, at most. A sure winner is worth 1.
table whim(rival: Rival) -> F64 {
  :mabel => 1.2
  :noor  => 0.6
  :ines  => 0.15
}

table fondness(rival: Rival, kind: Kind) -> F64 {
  :mabel | :lob or :drop or :lob_serve              => 0.35
  :ines  | :drop                                    => -0.15
  :mabel | :kill                                    => -1.0
  :noor  | :drive or :cross or :kill or :hard_serve => 0.35
  _      | _                                        => 0.0
}

// A ball that comes back is worth more the harder it was to reach.
fn worth(stroke: Stroke) -> F64 {
  reply = stroke.reply() else return if stroke.outcome == :winner { 1.0 } else { -1.0 }
  F64(reply.strain) / 150.0 - 0.2
}

pub fn Rival.choose(self, turn: Turn, edit rng: Rng) -> Shot {
  // Her named shots are the same as yours, so her kill is as hard.
  claim any kind in repertoire.kinds_for(turn) { result == repertoire.find(kind, turn) }

  var rated = List<(Shot, F64)>()
  for kind in repertoire.kinds_for(turn) {
    candidate = repertoire.find(kind, turn)
    average = Forecast(turn, candidate).strokes.sum(worth) / F64(shot.ways)
    rated.push((candidate, average + fondness(self, kind) + whim(self) * rng.float()))
  }

  rated.max_by(pair => pair.1)?.0 else panic("there's a kind of shot for every turn")
}
