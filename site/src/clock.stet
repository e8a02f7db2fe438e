// The clock, which plays the game out between your turns.
import ./playhead
import ./rules/game { Game }
import ./rules/stroke { Stroke }
import ./session

// Play runs slower than life, so that the eye can follow it.
const pace = 0.62
const pause_before_serve = 700.0

pub live is_needed = match session.game.phase {
  :choosing(turn) => not session.is_yours(turn)
  :flying(_) => true
  :settled(stroke) => session.is_demo or playhead.is_replaying or not has_stopped(stroke)
}

fn has_stopped(stroke: Stroke) -> Bool {
  stroke.flight.all(sample => F64(sample.time) <= playhead.time)
}

// Runs the clock for as long as it's awaited.
pub fn run() {
  // Time stops whenever you reach the ball, so only the computer's shots are played from here.
  claim never uses session.strike except [session.strike_for_computer]

  // A rival never calls for a new ball.
  claim never uses Game.change_ball

  if session.is_demo and Window.matches_media("(prefers-reduced-motion: reduce)") { return }
  var last_frame = await Window.next_frame()
  loop {
    now = await Window.next_frame()

    // A hidden tab gets no frames, so a long gap counts as a short one. A coarse clock may give two
    // frames the same time, and what happens at that time mustn't sound twice.
    if now > last_frame { advance(min(now - last_frame, 250.0)) }
    last_frame = now
  }
}

fn advance(elapsed: F64) {
  if playhead.is_replaying { return playhead.advance_replay(session.game, elapsed) }
  match copy session.game.phase {
    :choosing(turn) => {
      if session.is_yours(turn) { return }
      playhead.pass(elapsed)
      if playhead.time >= pause_before_serve { session.strike_for_computer(turn) }
    }
    :flying(stroke) => {
      played = elapsed * pace * easing(stroke)
      if playhead.follow(stroke, played, is_heard: not session.is_demo) { session.land(stroke) }
    }
    :settled(stroke) => {
      playhead.pass(elapsed * pace)
      if session.is_demo and has_stopped(stroke) { session.begin_demo() }
    }
  }
}

// Time slows as you come to the ball, so that the freeze isn't a jolt.
fn easing(stroke: Stroke) -> F64 {
  if session.is_demo or stroke.turn.side == :you or stroke.outcome != :returned { return 1.0 }
  remaining = F64(stroke.end().time) - playhead.time
  (0.25 + remaining / 200.0).clamp(0.25, 1.0)
}
