import random
import ./habit { Pattern }
import ./repertoire
import ./samples { at_front, drive, hit_tin, into_tin }

fn new_game() -> Game { Game(:short, :mabel) }

test "a fault gives the other side one point, however often the ball is said to land" {
  var game = new_game()
  hit_tin(edit game)
  game.land()
  hit_tin(edit game)
  expect game.points.map(it => (it.winner, it.reason, it.shots)) == [(:rival, :fault(:tin), 1)]
}

test "a point is marked where the rally ended, and not where the ball stopped" {
  var game = new_game()
  hit_tin(edit game)
  expect game.points[0].spot == Spot { across: 3000, depth: 0, height: 200 }
}

test "the next rally is served by the winner, with a ball that has cooled" {
  var game = new_game()
  hit_tin(edit game)
  expect game.heat() == 228
  game.next_rally()
  expect game.phase is :choosing(turn) and turn.side == :rival and turn.heat == 209
}

test "a new ball is cold at once, is served cold, and then warms and cools like any other" {
  var game = new_game()
  hit_tin(edit game)
  game.change_ball()
  expect game.heat() == 200
  game.next_rally()
  expect game.phase is :choosing(turn) and turn.side == :rival and turn.heat == 200

  hit_tin(edit game)
  game.change_ball()
  expect game.heat() == 228
  game.next_rally()
  expect game.heat() == 209
}

test "a call for a new ball does nothing during a rally, or once the game is over" {
  var game = new_game()
  for _ in 0..5 {
    game.next_rally()
    game.change_ball()
    if not game.points.is_empty() { drive(edit game, 1) }
    game.change_ball()
    game.hit(into_tin, 0)
    game.change_ball()
    game.land()
    if game.winner() is not none { game.change_ball() }
    expect game.new_ball == :unused and game.heat() > 200
  }

  expect game.winner() == :rival
}

test "a good serve is returned, with the ball warmer" {
  var game = new_game()
  game.hit(at_front(3000, 2300, 80), 0)
  game.land()
  expect game.phase is :choosing(turn) and turn.side == :rival and turn.heat == 219
  expect game.points.is_empty()
}

test "a game to 11 goes on past 5, and past 11 until someone is two clear" {
  var game = Game(:full, :mabel)

  // While every serve is a fault, the points go to each side in turn.
  for _ in 0..21 {
    hit_tin(edit game)
    expect game.winner() is none
    game.next_rally()
  }

  expect (game.score(:you), game.score(:rival)) == (10, 11)
  game.hit(at_front(3000, 2300, 80), 0)
  game.land()
  hit_tin(edit game)
  expect game.winner() == :rival and game.score(:rival) == 12
}

type Step = hit(Shot, Luck) | land | change_ball | next_rally

test "whatever is done in whatever order, the two scores add up to the rallies played" (
  steps: List<Step>,
) {
  var game = new_game(), ended = 0
  for step in steps {
    match step {
      :hit(shot, luck) => game.hit(shot, luck)
      :land => {
        if game.phase is :flying(stroke) and stroke.outcome != :returned { ended += 1 }
        game.land()
      }
      :change_ball => game.change_ball()
      :next_rally => game.next_rally()
    }

    expect game.score(:you) + game.score(:rival) == ended
  }
}

fn expect_to_resume(game: Game) { expect Game.resume(game.bookmark()) == game }

// A random shot is nearly always a fault, so it takes named ones to make a rally.
type Choice = named(u8) | suggested | wild(Shot)

// This reads a pattern straight off a flight, and shares nothing with the rules.
fn pattern_by_hand(stroke: Stroke) -> Pattern {
  dead = stroke.flight.filter(sample => sample.touch == some(:floor))[1].spot
  is_straight = (stroke.turn.ball.across < 3200) == (dead.across < 3200)
  Pattern {
    direction: if is_straight { :straight } else { :across },
    length: if dead.depth > 5440 { :long } else { :short },
  }
}

test "at every turn, she remembers the last four patterns that you've struck in the game" {
  var rng = random.new(each(1, 2, 3)), struck = List<Pattern>()
  var game = Game(:full, :noor)
  while game.phase is :choosing(turn) {
    expect turn.memory?.patterns == struck[max(struck.size - 4, 0)..]
    kinds = repertoire.kinds_for(turn)
    game.hit(repertoire.find(kinds[rng.below(kinds.size)], turn), rng.below(20))
    stroke = game.rally[game.rally.size - 1]
    if stroke.turn.side == :you and game.rally.size > 1 and stroke.outcome is not :fault(_) {
      struck.push(pattern_by_hand(stroke))
    }

    game.land()
    game.next_rally()
  }

  expect struck.size > 10 and game.winner() is not none
}

test "a game comes back whole from its bookmark, at every moment" (
  rival: Rival,
  length: GameLength,
  choices: List<(Choice, Luck, Mark?, Bool)>,
) {
  var game = Game(length, rival)
  for (choice, luck, mark, wants_new_ball) in choices {
    :choosing(turn) = copy game.phase else break
    kinds = repertoire.kinds_for(turn)
    chosen = match choice {
      :named(number) => repertoire.find(kinds[number % kinds.size], turn)
      :suggested => repertoire.find(kinds[0], turn)
      :wild(any_shot) => any_shot
    }

    game.hit(chosen, luck, mark)
    expect_to_resume(game)
    game.land()
    expect_to_resume(game)
    if wants_new_ball { game.change_ball() }
    expect_to_resume(game)
    game.next_rally()
    expect_to_resume(game)
  }
}

test "a bookmark that plays on after a fault, or after the game is won, is refused" {
  var game = new_game()
  hit_tin(edit game)
  bookmark = game.bookmark()
  expect Game.resume(Bookmark { ..bookmark, hits: bookmark.hits + bookmark.hits }) is none
  expect Game.resume(Bookmark { ..bookmark, points: List.filled(5, game.points[0]) }) is none
}

test "a bookmark that has a fresh ball during a rally, or after the last, is refused" {
  var game = new_game()
  hit_tin(edit game)
  game.change_ball()
  bookmark = game.bookmark()
  expect Game.resume(bookmark) == game
  expect Game.resume(Bookmark { ..bookmark, hits: [] }) is none
  expect Game.resume(Bookmark { ..bookmark, is_in_air: true }) is none

  hers = game.points[0]
  yours = Point { ..hers, winner: :you }
  last_rally = Bookmark { ..bookmark, points: [hers, hers, hers, hers, yours] }
  expect Game.resume(last_rally) is none
  expect Game.resume(Bookmark { ..last_rally, new_ball: :used })?.winner() == :rival
}
