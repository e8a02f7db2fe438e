// The game that's being played: how it starts and ends, and each move in it. clock.stet calls for
// the moves that aren't yours.
import random
import ./kept_game
import ./lineup { Change, Lineup }
import ./playhead
import ./rules/court { Sample }
import ./rules/forecast { Forecast }
import ./rules/game { Game }
import ./rules/mark { Mark }
import ./rules/repertoire
import ./rules/rivals { Rival }
import ./rules/score { GameLength, Point }
import ./rules/shot { Luck, Shot }
import ./rules/stroke { Stroke, Turn }
import ./sound

// Until you start a game, the computer plays both sides of one rally after another.
pub var is_demo = true
pub var game = demo_game()
pub live rival = @game.rival

pub var lined_up = Lineup {}

// The ball leaves a smudge wherever it touches a wall, until the next game.
pub var smudges: List<Sample> = []

pub live your_turn = if @game.phase is :choosing(turn)
    and is_yours(turn)
    and not kept_game.has_moved {
  some(turn)
} else {
  none
}

pub live last_point: Point? = if @game.phase is :settled(_) { @game.points.last() } else { none }

pub live is_under_way = not @is_demo
  and @game.winner() is none
  and not (@game.points.is_empty() and @game.rally.is_empty())

pub live is_rival_serving = @game.phase is :choosing(turn) and turn.side == :rival
pub live forecast = @your_turn.map(turn => Forecast(turn, @lined_up.shot, @lined_up.mark))

pub fn is_yours(turn: Turn) -> Bool { turn.side == :you and not @is_demo }

// The browser keeps one game, so one that's under way comes before a new one.
pub fn play(opponent: Rival, length: GameLength) {
  claim before start(started, to) {
    started == opponent and to == length and resume returned false
  }

  claim after resume() returned false { start called }

  if not resume() { start(opponent, length) }
}

fn start(opponent: Rival, length: GameLength) {
  claim @game.rival == opponent and @game.length == length and @game.points.is_empty()

  kept_game.begin()
  @is_demo = false
  put_on_court(Game(length, opponent))
}

pub fn open() {
  if not resume() { begin_demo() }
}

// Takes over the game that's under way, and returns false if there's none.
fn resume() -> Bool {
  resumed = kept_game.take_over() else return false
  @is_demo = false
  put_on_court(resumed)

  // A ball that was in the air is shown again from the racket, and any other where it had got to.
  if @game.phase is not :flying(_) and @game.rally.last() is some(latest) {
    playhead.skip_to_end(latest)
  }

  true
}

pub fn leave() {
  kept_game.finish(@rival, :rival)
  if not kept_game.has_moved { begin_demo() }
}

fn demo_game() -> Game { Game(:short, :noor, reads_you: false) }

// Shows the first screen, with a new rally on its court.
pub fn begin_demo() {
  @is_demo = true
  put_on_court(demo_game())
}

// The first screen's game starts over after each rally, so it's never won and put on your record.
tested claim if @is_demo { @game.rallies_begun == 1 }

// Nobody is read in the first screen's game.
tested claim if @is_demo { @game.rally.all(stroke => stroke.turn.memory is none) }

fn put_on_court(take next: Game) {
  claim @game == next

  @smudges = []
  @game = next
  begin_rally()
}

fn begin_rally() {
  playhead.rewind()
  begin_turn()
}

fn begin_turn() {
  @lined_up.mark = none
  if @your_turn is some(turn) { line_up(:choose(repertoire.kinds_for(turn)[0])) }
}

pub fn line_up(change: Change) {
  // Lining up a shot leaves the game alone, and the game is all that she goes by.
  claim @game == old @game
  claim if old @your_turn is some(turn) {
    @lined_up == (old @lined_up).after(change, turn)
  } else {
    @lined_up == old @lined_up
  }

  turn = @your_turn else return
  changed = @lined_up.after(change, turn)

  // Each write has the forecast worked out again.
  if changed != @lined_up { @lined_up = changed }
}

// The odds are honest, since Hit plays the shot that was forecast, from the same turn.
pub fn hit() {
  // It plays every ball that you've reached, and none of hers.
  spec is_played_here = not old @is_demo and not old kept_game.has_moved
  spec is_your_ball = is_played_here and old @game.phase is :choosing(turn) and turn.side == :you
  claim strike.calls.size == (if is_your_ball { 1 } else { 0 })
  claim before strike(chosen, mark) { chosen == old @lined_up.shot and mark == old @lined_up.mark }
  claim before strike(chosen, mark) {
    if old @forecast is some(offered) {
      old @game.phase is :choosing(turn)
        and (every luck: Luck {
          identical(offered.strokes[luck], turn.play(chosen, luck, mark))
        })
    }
  }

  if @your_turn is not none { strike(@lined_up.shot, @lined_up.mark) }
}

// One even draw picks among all 20 ways. The rival's luck is drawn here too, and is no better.
fn strike(chosen: Shot, mark: Mark?) {
  claim Random.below.calls.size == 1 and Game.hit.calls.size == 1
  claim before Game.hit(_, played, luck, marked) {
    played == chosen
      and marked == mark
      and last Random.below(choices) returned drawn
      and choices == 20
      and luck == drawn
  }

  // The draw is handed over to be kept before anything is seen of it.
  claim after Game.hit(_, _, _, _) returned _ { kept_game.keep called }

  @game.hit(chosen, Random.below(shot.ways), mark)
  kept_game.keep(@game)
  playhead.rewind()
}

pub fn strike_for_computer(turn: Turn) {
  // She chooses from where she really is, and never takes a ball of yours.
  proved require @game.phase == :choosing(turn) and (@is_demo or turn.side == :rival)

  claim before Rival.choose(chooser, _, _) { chooser == old @game.rival }
  claim before strike(played, mark) {
    last Rival.choose(turn: turn) returned picked and played == picked and mark is none
  }

  var rng = random.new(Random.below(1_000_000_000))
  strike(@rival.choose(turn, edit rng), none)
}

pub fn call_for_new_ball() {
  claim if old @is_demo or old kept_game.has_moved { @game == old @game }

  // The call is handed over to be kept, so that a reload can't give the game another.
  claim after Game.change_ball(_) returned _ { kept_game.keep called }

  if @is_demo or kept_game.has_moved or not @game.can_change_ball() { return }
  @game.change_ball()
  kept_game.keep(@game)
}

pub fn next_rally() {
  if @last_point is none or @game.winner() is not none { return }
  @game.next_rally()
  kept_game.keep(@game)
  begin_rally()
}

pub fn land(stroke: Stroke) {
  @smudges += stroke.flight[..=stroke.at].filter(sample => sample.touch is some(:wall(_)))
  @game.land()
  if @game.winner() is some(winner) {
    kept_game.finish(@rival, winner)
  } else {
    kept_game.keep(@game)
  }

  if kept_game.has_moved { return }
  if @last_point is some(point) and not @is_demo { sound.point(point.winner == :you) }
  :choosing(turn) = copy @game.phase else return
  if is_yours(turn) { begin_turn() } else { strike_for_computer(turn) }
}
