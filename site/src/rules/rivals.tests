import random
import ./game { Game }
import ./samples { easy_ball }

// Plays a short game, in which your shots are the ones that `coach` would choose.
fn play(rival: Rival, coach: Rival) -> Game {
  var rng = random.new(1)
  var game = Game(:short, rival)
  while game.winner() is none {
    if game.phase is :choosing(turn) {
      chooser = if turn.side == :you { coach } else { rival }
      game.hit(chooser.choose(turn, edit rng), rng.below(shot.ways))
    }

    game.land()
    game.next_rally()
  }

  game
}

test "the best choices beat Mabel, and her choices lose to Ines" {
  set_time_limit(120s)
  expect play(:mabel, :ines).winner() == :you
  expect play(:ines, :mabel).winner() == :rival
}

test "Noor hits far harder than Mabel" {
  var rng = random.new(1), noor = 0, mabel = 0
  for _ in 0..10 {
    noor += Rival.noor.choose(easy_ball(400), edit rng).strength
    mabel += Rival.mabel.choose(easy_ball(400), edit rng).strength
  }

  expect noor > 600 and mabel < 400
}
