import ./heat
import ./samples { at_front, easy_ball }

test "a shot far from the lines is safe, and one far into the tin is lost" {
  expect Forecast(easy_ball(300), at_front(2000, 1500, 50)).odds()
    == Odds { winner: 0, returned: 100, fault: 0 }
  expect Forecast(easy_ball(300), at_front(2000, 200, 50)).odds()
    == Odds { winner: 0, returned: 0, fault: 100 }
}

test "a drop that's aimed at the top of the tin is a toss-up" {
  // The true hit is on the line, and 9 of the other 19 ways are below it.
  expect Forecast(easy_ball(heat.cold), at_front(500, 480, 5)).odds()
    == Odds { winner: 50, returned: 0, fault: 50 }
}

test "the odds add up to 100" (turn: Turn, chosen: Shot) {
  odds = Forecast(turn, chosen).odds()
  expect odds.winner + odds.returned + odds.fault == 100
}
