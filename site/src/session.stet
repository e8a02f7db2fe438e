// The game that's being played, and the clock that plays it out between your turns.
import random
import ./kept
import ./lineup { Change, Lineup }
import ./picture/frame { Frame }
import ./picture/scene { Scene }
import ./rules/court { Sample }
import ./rules/forecast { Forecast }
import ./rules/game { Game }
import ./rules/mark { Mark }
import ./rules/repertoire
import ./rules/replies { Replies, Reply }
import ./rules/rivals { Rival }
import ./rules/score { GameLength, Point }
import ./rules/shot { Luck, Shot }
import ./rules/stroke { Stroke, Turn }
import ./saved
import ./sound

// Play runs slower than life, so that the eye can follow it.
const pace = 0.62
const pause_before_serve = 700.0

// Until you start a game, the computer plays both sides of one rally after another.
pub var is_demo = true
pub var game = Game(:short, :noor, reads_you: false)
pub live rival = @game.rival

pub var lined_up = Lineup {}

// The milliseconds of play since the ball was struck, or since the server stepped up.
var clock = 0.0

// The ball leaves a smudge wherever it touches a wall, until the next game.
var smudges: List<Sample> = []

// While a finished rally is watched again, this is the stroke that it has got to.
var replayed: Int? = none
pub live is_replaying = @replayed is not none

pub live your_turn = if @game.phase is :choosing(turn) and is_yours(turn) and not kept.has_moved {
  some(turn)
} else {
  none
}

pub live last_point: Point? = if @game.phase is :settled(_) { @game.points.last() } else { none }

pub live is_under_way = not @is_demo
  and @game.winner() is none
  and not (@game.points.is_empty() and @game.rally.is_empty())

pub live is_rival_serving = @game.phase is :choosing(turn) and turn.side == :rival
pub live forecast = @your_turn.map(turn => Forecast(turn, @lined_up.shot, @lined_up.mark))

// The turn that a true hit would give her, if she'd return it.
live her_turn: Turn? = @forecast?.true_hit().reply()

// These may be left from an earlier choice.
var weighed: Replies? = none

pub live best_reply: Reply? = if @weighed is some(replies) and @her_turn is some(turn) {
  replies.best_from(turn)
} else {
  none
}

// This waits for a drag to rest, and then lets the page have its turn after each reply.
task weigh_replies {
  restart on @her_turn

  var replies = Replies(@her_turn else return)
  await sleep(80ms)
  while not replies.is_weighed() {
    replies.weigh_next()
    await sleep(1ms)
  }

  @weighed = replies
}

// The stroke on the screen. It stays there, frozen, until the next one is struck.
live shown: Stroke? = @game.rally.get(@replayed else @game.rally.size - 1)

pub live frame = Frame {
  scene: @scene,
  rival: @rival,
  smudges: @smudges,
  forecast: @forecast,
  ending: if @last_point is none or @is_replaying { none } else { @shown },
}

live scene = if @game.phase is :choosing(turn) and @game.rally.is_empty() {
  Scene.before(turn)
} else {
  Scene.during(@shown else panic("a rally that's under way has a stroke"), @clock)
}

pub live is_moving = match @game.phase {
  :choosing(turn) => not is_yours(turn)
  :flying(_) => true
  :settled(stroke) => @is_demo or @is_replaying or not has_stopped(stroke)
}

fn is_yours(turn: Turn) -> Bool { turn.side == :you and not @is_demo }

fn has_stopped(stroke: Stroke) -> Bool { stroke.flight.all(sample => F64(sample.time) <= @clock) }

// The browser keeps one game, so one that's under way comes before a new one.
pub fn play(opponent: Rival, length: GameLength) {
  claim before start(started, to) {
    started == opponent and to == length and resume returned false
  }

  claim after resume() returned false { start called }

  if not resume() { start(opponent, length) }
}

fn start(opponent: Rival, length: GameLength) {
  claim @game.rival == opponent and @game.length == length and @game.points.is_empty()

  kept.begin()
  @is_demo = false
  reset(opponent, length)
}

pub fn open() {
  if not resume() { show_first_screen() }
}

// Takes over the game that's under way, and returns false if there's none.
fn resume() -> Bool {
  @game = kept.take_over() else return false
  @is_demo = false
  @smudges = []
  begin_rally()

  // A ball that was in the air is shown again from the racket, and any other where it had got to.
  if @game.phase is not :flying(_) and @shown is some(stroke) { @clock = F64(stroke.end().time) }
  true
}

pub fn leave() {
  kept.finish(@rival, :rival)
  if not kept.has_moved { show_first_screen() }
}

// A game that still can't be kept as the page closes has been left.
pub fn close() {
  kept.keep(@game)
  if kept.has_failed { leave() }
}

fn show_first_screen() {
  @is_demo = true
  reset(:noor, :short)
}

// The first screen's game starts over after each rally, so it's never won and put on your record.
tested claim if @is_demo { @game.rallies_begun == 1 }

// Nobody is read in it.
tested claim if @is_demo { @game.rally.all(stroke => stroke.turn.memory is none) }

fn reset(opponent: Rival, length: GameLength) {
  claim @game.rival == opponent and @game.length == length and @game.points.is_empty()

  @smudges = []
  @game = Game(length, opponent, reads_you: not @is_demo)
  begin_rally()
}

fn begin_rally() {
  @clock = 0.0
  @replayed = none
  begin_turn()
}

fn begin_turn() {
  @lined_up.mark = none
  if @your_turn is some(turn) { line_up(:choose(repertoire.kinds_for(turn)[0])) }
}

pub fn line_up(change: Change) {
  // Lining up a shot leaves the game alone, and the game is all that she goes by.
  claim @game == old @game
  claim if old @your_turn is some(turn) {
    @lined_up == (old @lined_up).after(change, turn)
  } else {
    @lined_up == old @lined_up
  }

  turn = @your_turn else return
  changed = @lined_up.after(change, turn)

  // Each write has the forecast worked out again.
  if changed != @lined_up { @lined_up = changed }
}

// The odds are honest, since Hit plays the shot that was forecast, from the same turn.
pub fn hit() {
  // It plays every ball that you've reached, and none of hers.
  spec is_played_here = not old @is_demo and not old kept.has_moved
  spec is_your_ball = is_played_here and old @game.phase is :choosing(turn) and turn.side == :you
  claim strike.calls.size == (if is_your_ball { 1 } else { 0 })
  claim before strike(chosen, mark) { chosen == old @lined_up.shot and mark == old @lined_up.mark }
  claim before strike(chosen, mark) {
    if old @forecast is some(offered) {
      old @game.phase is :choosing(turn)
        and (every luck: Luck {
          identical(offered.strokes[luck], turn.play(chosen, luck, mark))
        })
    }
  }

  if @your_turn is not none { strike(@lined_up.shot, @lined_up.mark) }
}

// One even draw picks among all 20 ways. The rival's luck is drawn here too, and is no better.
fn strike(chosen: Shot, mark: Mark?) {
  claim Random.below.calls.size == 1 and Game.hit.calls.size == 1
  claim before Game.hit(_, played, luck, marked) {
    played == chosen
      and marked == mark
      and last Random.below(choices) returned drawn
      and choices == 20
      and luck == drawn
  }

  // The draw is handed over to be kept before anything is seen of it.
  claim after Game.hit(_, _, _, _) returned _ { kept.keep called }

  @game.hit(chosen, Random.below(shot.ways), mark)
  kept.keep(@game)
  @clock = 0.0
}

fn strike_for_computer(turn: Turn) {
  // She chooses from where she really is, and never takes a ball of yours.
  proved require @game.phase == :choosing(turn) and (@is_demo or turn.side == :rival)

  claim before Rival.choose(chooser, _, _) { chooser == old @game.rival }
  claim before strike(played, mark) {
    last Rival.choose(turn: turn) returned picked and played == picked and mark is none
  }

  var rng = random.new(Random.below(1_000_000_000))
  strike(@rival.choose(turn, edit rng), none)
}

pub fn call_for_new_ball() {
  claim if old @is_demo or old kept.has_moved { @game == old @game }

  // The call is handed over to be kept, so that a reload can't give the game another.
  claim after Game.change_ball(_) returned _ { kept.keep called }

  if @is_demo or kept.has_moved or not @game.can_change_ball() { return }
  @game.change_ball()
  kept.keep(@game)
}

pub fn next_rally() {
  if @last_point is none or @game.winner() is not none { return }
  @game.next_rally()
  kept.keep(@game)
  begin_rally()
}

// Runs the clock for as long as it's awaited.
pub fn play_out() {
  // Time stops whenever you reach the ball, so only the computer's shots are played from here.
  claim never uses strike except [strike_for_computer]

  // A rival never calls for a new ball.
  claim never uses Game.change_ball

  if @is_demo and Window.matches_media("(prefers-reduced-motion: reduce)") { return }
  var last_frame = await Window.next_frame()
  loop {
    now = await Window.next_frame()

    // A hidden tab gets no frames, so a long gap counts as a short one. A coarse clock may give two
    // frames the same time, and what happens at that time mustn't sound twice.
    if now > last_frame { advance(min(now - last_frame, 250.0)) }
    last_frame = now
  }
}

fn advance(elapsed: F64) {
  if @replayed is some(index) { return advance_replay(index, elapsed) }
  match copy @game.phase {
    :choosing(turn) => {
      if is_yours(turn) { return }
      @clock += elapsed
      if @clock >= pause_before_serve { strike_for_computer(turn) }
    }
    :flying(stroke) => {
      if follow(stroke, elapsed * pace * easing(stroke, F64(stroke.end().time) - @clock)) {
        land(stroke)
      }
    }
    :settled(stroke) => {
      @clock += elapsed * pace
      if @is_demo and has_stopped(stroke) { reset(:noor, :short) }
    }
  }
}

// Moves the clock on, and returns true if that brings the stroke to its end.
fn follow(stroke: Stroke, time: F64) -> Bool {
  end = F64(stroke.end().time)
  later = min(@clock + time, end)
  if not @is_demo { make_sounds(stroke, @clock, later) }
  @clock = later
  @clock == end
}

fn make_sounds(stroke: Stroke, from: F64, to: F64) {
  force = F64(stroke.shot.strength) / 100.0
  if from == 0.0 { sound.racket(force) }
  for sample in stroke.flight {
    if sample.touch is not none and from < F64(sample.time) <= to { sound.touch(sample, force) }
  }
}

// A replay runs at the speed of life, with no pauses.
fn advance_replay(index: Int, elapsed: F64) {
  if not follow(copy @game.rally[index], elapsed) { return }
  if index + 1 < @game.rally.size { replay_from(index + 1) } else { end_replay() }
}

fn replay_from(index: Int) {
  @replayed = index
  @clock = 0.0
}

pub fn toggle_replay() {
  if @last_point is none { return }
  if @is_replaying { end_replay() } else { replay_from(0) }
}

fn end_replay() {
  :settled(stroke) = @game.phase else return
  @clock = F64(stroke.end().time)
  @replayed = none
}

// Time slows as you come to the ball, so that the freeze isn't a jolt.
fn easing(stroke: Stroke, remaining: F64) -> F64 {
  if @is_demo or stroke.turn.side == :you or stroke.outcome != :returned { return 1.0 }
  (0.25 + remaining / 200.0).clamp(0.25, 1.0)
}

fn land(stroke: Stroke) {
  @smudges += stroke.flight[..=stroke.at].filter(sample => sample.touch is some(:wall(_)))
  @game.land()
  if @game.winner() is some(winner) { kept.finish(@rival, winner) } else { kept.keep(@game) }
  if kept.has_moved { return }
  if @last_point is some(point) and not @is_demo { sound.point(point.winner == :you) }
  :choosing(turn) = copy @game.phase else return
  if is_yours(turn) { begin_turn() } else { strike_for_computer(turn) }
}
