import test_tabs { wait }
import ./playing {
  Device, glimpse, is_your_turn, new_game, new_tab, score, shown_heat, stored_game, wait_for_pause,
}

with test_tabs

test "the game waits for your serve, plays on, and freezes when you reach the ball" {
  tab = new_game()
  wait(10s)
  expect tab.is_visible("Your serve") and shown_heat(tab) == "20.0 °C"

  // A shot at strength 55 adds 0.3 degrees, and 55² / 4000 more.
  expect tab.value("Strength") == "55"
  tab.click("Hit")
  expect tab.is_disabled("Hit") and shown_heat(tab) == "21.0 °C"
  wait_for_pause(tab)
  expect is_your_turn(tab) and score(tab) == ["0", "0"]

  frozen = tab.screen()
  wait(10s)
  expect tab.screen() == frozen
}

test "with reduced motion the first screen's picture is still, but a game plays as usual" {
  set_time_limit(2m)
  reduces_motion = each(false, true)
  tab = new_tab(device: Device { reduces_motion })
  opened = glimpse(tab)
  wait(5s)
  expect (glimpse(tab) == opened) == reduces_motion

  for button in ["Play Mabel", "Hit"] { tab.click(button) }
  expect tab.is_visible("The ball is in play")
  wait_for_pause(tab)
  expect is_your_turn(tab) and stored_game(tab).rally.size == 2
}
