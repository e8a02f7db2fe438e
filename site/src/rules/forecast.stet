// What may come of a shot. It's found by playing the shot in each of the ways that it can go.
import ./mark { Mark }
import ./shot { Luck, Shot }
import ./stroke { Stroke, Turn }

// The first stroke is the one that hits the spot exactly.
pub type Forecast { pub readonly strokes: List<Stroke> }
  claim @strokes.size == shot.ways

pub fn Forecast.new(turn: Turn, chosen: Shot, mark: Mark? = none) -> Forecast {
  claim every luck: Luck {
    identical(result.strokes[luck], turn.play(chosen, luck, mark))
  }

  Forecast { strokes: List.filled_by(shot.ways, luck => turn.play(chosen, luck, mark)) }
}

pub fn Forecast.true_hit(self) -> read Stroke {
  claim identical(result, @strokes[0])

  @strokes[0]
}

// These are percentages.
pub data Odds { winner: Int, returned: Int, fault: Int }

pub fn Forecast.odds(self) -> Odds {
  claim result.winner + result.returned + result.fault == 100
  claim result.winner == 5 * @strokes.count(stroke => stroke.outcome == :winner)
  claim result.returned == 5 * @strokes.count(stroke => stroke.outcome == :returned)

  // A player would feel cheated if a sure winner came back, or a safe shot were called a fault.
  claim if result.winner == 100 {
    every stroke in @strokes { stroke.outcome == :winner }
  }

  claim if result.fault == 0 {
    every stroke in @strokes { stroke.outcome is not :fault(_) }
  }

  winners = @strokes.count(stroke => stroke.outcome == :winner)
  returns = @strokes.count(stroke => stroke.outcome == :returned)
  faults = @strokes.count(stroke => stroke.outcome is :fault(_))
  each_way = 100 / shot.ways
  Odds { winner: winners * each_way, returned: returns * each_way, fault: faults * each_way }
}
