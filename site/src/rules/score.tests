// Each letter is a rally, won by you or by your rival.
fn points(winners: Str) -> List<Point> {
  spot = Spot { across: 0, depth: 0, height: 0 }
  winners.bytes.map(letter => {
    Point {
      winner: if letter == 'y' { :you } else { :rival },
      reason: :bounced_twice,
      spot,
      shots: 1,
    }
  })
}

test "a game goes on until someone is two clear" {
  expect game_winner(points("yyyy"), :short) is none
  expect game_winner(points("yyyyrrry"), :short) == :you
  expect game_winner(points("yyyyrrrrr"), :short) is none
  expect game_winner(points("yyyyrrrrrr"), :short) == :rival
  expect game_winner(points("yyyyy"), :full) is none
}

test "game ball is one point from the game" {
  expect has_game_ball(points("yyyyrrr"), :short, :you)
  expect not has_game_ball(points("yyyyrrr"), :short, :rival)
  expect not has_game_ball(points("yyyyrrrr"), :short, :you)
  expect not has_game_ball(points("yyyyy"), :short, :you)
}

test "the winner serves, from each box in turn" {
  expect next_service([]) == (:you, :right)
  expect next_service(points("y")) == (:you, :left)
  expect next_service(points("yr")) == (:rival, :right)
  expect next_service(points("yrr")) == (:rival, :left)
}
