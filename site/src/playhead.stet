// Which stroke of the rally is on the screen, and how far it has got, in play or in a replay.
import ./rules/game { Game }
import ./rules/stroke { Stroke }
import ./sound

// The milliseconds of play since the ball was struck, or since the server stepped up.
pub var time = 0.0

// While a finished rally is watched again, this is the stroke that it has got to.
var replayed: Int? = none
pub live is_replaying = @replayed is not none

// A stroke stays on the screen, frozen, until the next one is struck.
pub fn shown_stroke(game: Game) -> read Stroke? {
  game.rally.get(@replayed else game.rally.size - 1)
}

// Goes to the start of the latest stroke, and out of any replay.
pub fn rewind() {
  @time = 0.0
  @replayed = none
}

// Goes to where the latest stroke was returned or called, and out of any replay.
pub fn skip_to_end(latest: Stroke) {
  @time = F64(latest.end().time)
  @replayed = none
}

pub fn pass(elapsed: F64) { @time += elapsed }

// Moves on through a stroke, and returns true if that brings it to its end.
pub fn follow(stroke: Stroke, elapsed: F64, is_heard: Bool = true) -> Bool {
  end = F64(stroke.end().time)
  later = min(@time + elapsed, end)
  if is_heard { sound.part_of(stroke, @time, later) }
  @time = later
  @time == end
}

pub fn toggle_replay(game: Game) {
  :settled(latest) = game.phase else return
  if @is_replaying { skip_to_end(latest) } else { replay_from(0) }
}

// A replay runs at the speed of life, with no pauses.
pub fn advance_replay(game: Game, elapsed: F64) {
  index = @replayed else return
  stroke = game.rally[index]
  if not follow(stroke, elapsed) { return }
  if index + 1 < game.rally.size { replay_from(index + 1) } else { skip_to_end(stroke) }
}

fn replay_from(index: Int) {
  @time = 0.0
  @replayed = index
}
