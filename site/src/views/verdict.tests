import test_tabs { BrowserTab, css, wait }
import ../playing {
  ball_changed, is_your_turn, new_game, open_game, score, shown_heat, stored_game, throw_rally,
  wait_for_best_reply, wait_for_pause,
}
import ../rules/game { Game }
import ../rules/samples { game_with_habit, give_up_rally, hit_tin, keep_rally_going }

with test_tabs

fn buttons(tab: BrowserTab) -> List<Text> { tab.texts(css(".next button")) }

fn point_and_score(tab: BrowserTab) -> List<Text> {
  tab.texts(css(".verdict > *, .points li, .caption p, .tally strong"))
}

test "she steps up with a ball that has partly cooled, or with a new one at 20.0 °C" {
  tab = new_game()
  throw_rally(tab)
  expect score(tab) == ["0", "1"] and shown_heat(tab) == "22.8 °C"
  expect buttons(tab) == ["Replay", "New ball", "Next rally"] and not tab.is_visible(ball_changed)

  is_changed = each(false, true)
  if is_changed {
    called = point_and_score(tab)
    tab.click("New ball")
    expect shown_heat(tab) == "20.0 °C"
    wait(3s)
    expect tab.is_visible(ball_changed) and tab.is_disabled("New ball")
    expect point_and_score(tab) == called
  }

  tab.press("space")
  expect tab.is_visible("Mabel's serve") and not tab.is_visible(ball_changed)
  expect shown_heat(tab) == (if is_changed { "20.0 °C" } else { "20.9 °C" })
  expect stored_game(tab).phase is :choosing(turn) and turn.service_box == :right
  expect buttons(tab) == ["Clear mark", "Hit"]
}

test "a game has one new ball, and the next game has its own" {
  set_time_limit(2m)
  tab = new_game()
  throw_rally(tab)
  tab.click("New ball")
  for _ in 2..=4 {
    tab.click("Next rally")
    throw_rally(tab)
    warmed = shown_heat(tab)
    tab.press("n")
    expect tab.is_disabled("New ball") and not tab.is_visible(ball_changed)
    expect shown_heat(tab) == warmed and warmed != "20.0 °C"
  }

  tab.click("Next rally")
  throw_rally(tab)
  expect buttons(tab) == ["Replay", "Choose a rival", "Play again"]
  tab.click("Play again")
  throw_rally(tab)
  tab.click("New ball")
  expect shown_heat(tab) == "20.0 °C"
}

test "she still expects what she did before the ball was changed" {
  set_time_limit(2m)
  tab = new_game()
  open_game(tab, game_with_habit())
  throw_rally(tab)
  for button in ["New ball", "Next rally"] { tab.click(button) }
  wait_for_pause(tab)
  expect is_your_turn(tab) and tab.is_visible("Noor expects it straight and long.")
}

// Noor has served, and has hit the tin at the end of a long rally.
fn hot_rally_won() -> Game {
  var game = Game(:short, :noor)
  give_up_rally(edit game)
  for _ in 0..30 { keep_rally_going(edit game) }
  hit_tin(edit game)
  game
}

test "after a hot rally, the forecast is for the ball that's served" {
  set_time_limit(2m)
  tab = new_game()
  open_game(tab, hot_rally_won())
  expect tab.is_visible("Your point") and shown_heat(tab) == "45.0 °C"
  tab.click("Next rally")
  wait_for_best_reply()
  expect shown_heat(tab) == "28.3 °C" and tab.attribute("Hard serve", "aria-pressed") == "true"
  expect tab.texts(css(".liveliness, .threat"))
    == ["It bounces 36 cm high, or 31 cm when cold.", "None of her replies wins."]

  open_game(tab, hot_rally_won())
  tab.press("n")
  tab.click("Next rally")
  wait_for_best_reply()
  expect shown_heat(tab) == "20.0 °C"
  expect tab.texts(css(".liveliness, .threat"))
    == ["It bounces 31 cm high.", "Her best reply: Kill, 5% winner."]

  throw_rally(tab)
  expect shown_heat(tab) == "22.8 °C"
  tab.click("Next rally")
  expect shown_heat(tab) == "20.9 °C"
}
