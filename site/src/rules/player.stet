// A player on court. Running costs breath, which is how a rally with a hot ball comes to an end.
import ./chase { Legs, Runner }
import ./court { Place }
import ./footwork { Run }
import ./shot { Wildness }
import ./vector { distance }

// `lean` is how many millimeters off her usual place she waits for a shot that she expects.
pub data Athlete { legs: Legs, wildness: Wildness, lean: Size = 0 }

// Everyone starts a rally with all of her breath.
pub type Breath = Int where 0 <= it <= 100

pub data Player { athlete: Athlete, place: Place, breath: Breath = 100 }

const breath_per_meter = 1.5

// A player who's out of breath runs at three fifths of her speed.
pub fn Player.runner(self) -> Runner {
  claim result.place == @place and result.legs.reaction == @athlete.legs.reaction
  claim @athlete.legs.speed * 3 / 5 <= result.legs.speed <= @athlete.legs.speed
  claim if @breath == 100 { result.legs == @athlete.legs }

  speed = max(@athlete.legs.speed * (150 + @breath) / 250, chase.slowest)
  Runner { place: @place, legs: Legs { ..@athlete.legs, speed } }
}

pub fn Player.after(self, run: Run) -> Player {
  spent = (distance(run.from, run.to) * breath_per_meter).round().to_int_clamped(0, 100)
  Player { ..self, place: run.to, breath: max(@breath - spent, 0) }
}
