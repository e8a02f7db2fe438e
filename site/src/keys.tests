import test_tabs { css }
import ./kept { kept_game }
import ./playing {
  aim, click_court, is_your_turn, new_game, no_mark, score, shown_mark, wait_for_pause,
}
import ./rules/mark { Mark }

with test_tabs

test "a shot can be aimed, weighed and played by the keyboard alone" {
  tab = new_game()
  click_court(tab, 343.0, 333.0)
  for key in ["right", "shift+right", "shift+up", "shift+up", "w", "w", "s"] { tab.press(key) }
  expect aim(tab) == "Aim: front wall, 2.3 m up, 1.6 m from the left"
    and tab.value("Strength") == "58"

  tab.press("2")
  expect tab.attribute("Lob serve", "aria-pressed") == "true"
  tab.press("space")
  expect tab.is_visible("The ball is in play")
}

test "a mark can be placed, moved, cleared and played by the keyboard alone" {
  tab = new_game(rival: "Noor")
  served = aim(tab)

  // A new mark starts from the T, which is 3.2 m across and 5.8 m back.
  tab.press("j")
  expect shown_mark(tab) == "Wait: 3.0 m from the left, 5.8 m from the front"
  for key in ["shift+l", "l", "shift+i", "i", "i", "k"] { tab.press(key) }
  expect shown_mark(tab) == "Wait: 4.2 m from the left, 4.6 m from the front"
  tab.press("c")
  expect shown_mark(tab) == no_mark

  for _ in 0..4 { tab.press("shift+k") }
  expect aim(tab) == served and tab.attribute("Hard serve", "aria-pressed") == "true"
  tab.press("space")
  expect kept_game(tab).rally[0].mark == Mark { across: 3200, depth: 9250 }
}

test "a mark outlasts a change of shot but not its turn, and one press clears it" {
  tab = new_game()
  expect tab.is_disabled("Clear mark")
  tab.press("k")
  marked = shown_mark(tab)
  for key in ["up", "w", "2"] { tab.press(key) }
  expect shown_mark(tab) == marked and marked != no_mark
  tab.click("Clear mark")
  expect shown_mark(tab) == no_mark and tab.attribute("Lob serve", "aria-pressed") == "true"

  for key in ["k", "space"] { tab.press(key) }
  wait_for_pause(tab)
  expect is_your_turn(tab) and shown_mark(tab) == no_mark
}

test "Space that's held or hammered plays one ball" {
  tab = new_game()
  tab.press("space")
  tab.key_down("space")
  expect tab.texts(css(".degrees")) == ["21.0 °C"]
  wait_for_pause(tab)
  tab.key_repeat("space")
  expect is_your_turn(tab)
}

test "Space hits after a named shot is clicked, and then starts one rally" {
  tab = new_game()
  tab.click("Lob serve")
  click_court(tab, 500.0, 469.0)
  tab.focus("Lob serve")
  tab.press("space")
  wait_for_pause(tab)
  expect score(tab) == ["0", "1"]
  tab.press("space")
  tab.press("space")
  expect not tab.is_visible("Next rally") and score(tab) == ["0", "1"]
}

test "the slider keeps its own arrow keys, and the wheel turns it" {
  tab = new_game()
  before = aim(tab)
  tab.press_in("Strength", "right")
  expect aim(tab) == before and tab.value("Strength") == "56"
  tab.scroll_by(css("#court"), 0.0, -100.0)
  expect tab.value("Strength") == "60"
}

test "keys don't reach the game while the help is open" {
  tab = new_game()
  tab.click("How to play")
  tab.press("space")
  tab.press("2")
  tab.press("escape")
  expect tab.is_visible("Your serve") and tab.attribute("Hard serve", "aria-pressed") == "true"
}
