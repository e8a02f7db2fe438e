import random
import ./game { Game }
import ./samples { easy_ball }

// Plays a short game, in which your shots are the ones that `coach` would choose.
fn play(rival: Rival, coach: Rival) -> Game {
  var rng = random.new(1)
  var game = Game(:short, rival)
  while game.winner() is none {
    if game.phase is :choosing(turn) {
      chooser = if turn.side == :you { coach } else { rival }
      game.hit(chooser.choose(turn, edit rng), rng.below(shot.ways))
    }

    game.land()
    game.next_rally()
  }

  game
}

// This guards the order of the rivals: Ines's choices and legs have to be better than Mabel's. Each
// is one game from fixed draws, and today both end 5–0. A change to the physics, the named shots or
// the draws plays other games, and could fairly turn one by bad luck. So try more seeds before you
// change it, and suspect the change if most of them fail.
test "you beat Mabel by choosing as Ines would, and lose to Ines by choosing as Mabel would" {
  set_time_limit(120s)
  expect play(:mabel, :ines).winner() == :you
  expect play(:ines, :mabel).winner() == :rival
}

test "Noor hits far harder than Mabel" {
  var rng = random.new(1), noor = 0, mabel = 0
  for _ in 0..10 {
    noor += Rival.noor.choose(easy_ball(400), edit rng).strength
    mabel += Rival.mabel.choose(easy_ball(400), edit rng).strength
  }

  expect noor > 600 and mabel < 400
}

// Plays the shot that the page suggests, at every turn.
fn only_press_hit(edit rng: Rng) -> Game {
  var game = Game(:short, :noor)
  while game.phase is :choosing(turn) {
    chosen = if turn.side == :you {
      repertoire.find(repertoire.kinds_for(turn)[0], turn)
    } else {
      Rival.noor.choose(turn, edit rng)
    }

    game.hit(chosen, rng.below(shot.ways))
    game.land()
    game.next_rally()
  }

  game
}

test "Noor wins at least 20 of 40 games in which you only press Hit" {
  set_time_limit(10m)
  var rng = random.new(1), won = 0
  for _ in 0..40 {
    if only_press_hit(edit rng).winner() == :rival { won += 1 }
    if won == 20 { break }
  }

  expect won >= 20
}

// This guards the first screen's play against being read. The figures are a recording of one rally
// from fixed draws, and the code from before rivals could read you gave the same. With reading on,
// that rally has 49 shots. Record them again after a change to the physics, the named shots, Noor's
// choices or the draws, but never after one to her memory, the mark or the new ball.
test "the first screen's rally is played just as it would be if rivals couldn't read you" {
  var rng = random.new(3)
  var game = Game(:short, :noor, reads_you: false)
  while game.phase is :choosing(turn) {
    game.hit(Rival.noor.choose(turn, edit rng), rng.below(shot.ways))
    game.land()
  }

  expect game.points is [point]
    and (point.shots, point.spot.across, point.spot.depth) == (11, 6293, 9256)
}
