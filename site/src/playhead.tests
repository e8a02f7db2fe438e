import test_tabs { BrowserTab, TestColor, css, wait }
import ./playing {
  glimpse, is_your_turn, leave_game, new_game, open_game, score, shown_heat, stored_game,
  throw_rally, wait_for_pause,
}
import ./rules/samples { drive }

with test_tabs

test "a replay comes back to the same call, and awards nothing" {
  tab = new_game()
  tab.click("Hit")
  throw_rally(tab)
  called = tab.screen()
  expect tab.texts(css(".points small")) == ["3 shots"]

  tab.click("Replay")
  wait(1s)
  expect tab.texts(css(".caption")) == ["Replay"]
  wait(8s)
  expect tab.screen() == called

  tab.click("Replay")
  tab.click("Stop")
  expect tab.screen() == called
}

// Watches a replay to its end, and presses N once this many glimpses have been taken.
fn watch_replay(tab: BrowserTab, new_ball_at: Int? = none) -> List<(List<Text>, List<TestColor>)> {
  tab.click("Replay")
  var glimpses = List<(List<Text>, List<TestColor>)>()
  while tab.is_visible("Stop") {
    if glimpses.size == new_ball_at { tab.press("n") }
    wait(1s)
    glimpses.push(glimpse(tab))
  }

  glimpses
}

test "a long rally's replay is the same with a new ball, whether it's called before or during it" {
  set_time_limit(3m)
  var long_rally = Game(:short, :noor)
  drive(edit long_rally, 10)
  tab = new_game()
  open_game(tab, long_rally)
  throw_rally(tab)
  (played, called) = (stored_game(tab).rally, tab.texts(css(".verdict > *")))
  as_played = watch_replay(tab)
  expect as_played.size > 8 and as_played[3] != as_played[4]

  expect watch_replay(tab, new_ball_at: 4) == as_played and shown_heat(tab) == "20.0 °C"
  expect watch_replay(tab) == as_played and shown_heat(tab) == "20.0 °C"
  expect stored_game(tab).rally == played and tab.texts(css(".verdict > *")) == called
}

test "the next rally can be started in the middle of a replay" {
  tab = new_game()
  throw_rally(tab)
  tab.click("Replay")
  tab.click("Next rally")
  wait_for_pause(tab)
  expect is_your_turn(tab) and score(tab) == ["0", "1"] and tab.count(css(".caption p")) == 0
}

test "a game that's left during a replay doesn't haunt the next" {
  tab = new_game()
  throw_rally(tab)
  tab.click("Replay")
  leave_game(tab)
  tab.click("Play Mabel")
  wait(2s)
  expect is_your_turn(tab) and score(tab) == ["0", "0"] and tab.count(css(".caption p")) == 0
}
