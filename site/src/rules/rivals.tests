import random
import ./game { Game }
import ./samples { easy_ball }

// Plays a short game, in which your shots are the ones that `coach` would choose.
fn play(rival: Rival, coach: Rival) -> Game {
  var rng = random.new(1)
  var game = Game(:short, rival)
  while game.winner() is none {
    if game.phase is :choosing(turn) {
      chooser = if turn.side == :you { coach } else { rival }
      game.hit(chooser.choose(turn, edit rng), rng.below(shot.ways))
    }

    game.land()
    game.next_rally()
  }

  game
}

test "the best choices beat Mabel, and her choices lose to Ines" {
  set_time_limit(120s)
  expect play(:mabel, :ines).winner() == :you
  expect play(:ines, :mabel).winner() == :rival
}

test "Noor hits far harder than Mabel" {
  var rng = random.new(1), noor = 0, mabel = 0
  for _ in 0..10 {
    noor += Rival.noor.choose(easy_ball(400), edit rng).strength
    mabel += Rival.mabel.choose(easy_ball(400), edit rng).strength
  }

  expect noor > 600 and mabel < 400
}

// Plays the shot that the page suggests, at every turn.
fn only_press_hit(edit rng: Rng) -> Game {
  var game = Game(:short, :noor)
  while game.phase is :choosing(turn) {
    chosen = if turn.side == :you {
      repertoire.find(repertoire.kinds_for(turn)[0], turn)
    } else {
      Rival.noor.choose(turn, edit rng)
    }

    game.hit(chosen, rng.below(shot.ways))
    game.land()
    game.next_rally()
  }

  game
}

test "Noor wins at least 20 of 40 games in which you only press Hit" {
  set_time_limit(10m)
  var rng = random.new(1), won = 0
  for _ in 0..40 {
    if only_press_hit(edit rng).winner() == :rival { won += 1 }
    if won == 20 { break }
  }

  expect won >= 20
}

test "the first screen's rally is played just as it would be if rivals couldn't read you" {
  var rng = random.new(3)
  var game = Game(:short, :noor, reads_you: false)
  while game.phase is :choosing(turn) {
    game.hit(Rival.noor.choose(turn, edit rng), rng.below(shot.ways))
    game.land()
  }

  expect game.points.map(it => (it.shots, it.spot.across, it.spot.depth)) == [(11, 6293, 9256)]
}
