import test_tabs { BrowserTab, css, wait }
import ./playing {
  aim, ball_changed, click_on, is_your_turn, lit, new_game, new_tab, no_mark, shown_heat,
  shown_mark, stored_game, throw_ball, throw_rally, wait_for_best_reply, wait_for_pause,
}
import ./rules/mark { Mark }

with test_tabs

test "a shot can be aimed, weighed and played by the keyboard alone" {
  tab = new_game()
  click_on(tab, :court, 343.0, 333.0)
  for key in ["right", "shift+right", "shift+up", "shift+up", "w", "w", "s"] { tab.press(key) }
  expect aim(tab) == "Aim: front wall, 2.3 m up, 1.6 m from the left"
    and tab.value("Strength") == "58"

  tab.press("2")
  expect tab.attribute("Lob serve", "aria-pressed") == "true"
  tab.press("space")
  expect tab.is_visible("The ball is in play")
}

test "at a serve, 3 to 6 pick nothing, and W and S stop at strengths 100 and 1" {
  set_time_limit(2m)
  tab = new_game()
  wait_for_best_reply()
  before = tab.screen()
  for key in ["3", "4", "5", "6"] {
    tab.press(key)
    expect tab.screen() == before
  }

  expect lit(tab) == ["Hard serve"] and tab.value("Strength") == "55"
  for (key, presses, short, limit) in [("w", 15, "97", "100"), ("s", 33, "4", "1")] {
    for _ in 1..presses { tab.press(key) }
    expect tab.value("Strength") == short
    for _ in 0..2 {
      tab.press(key)
      expect tab.value("Strength") == limit and lit(tab) == []
    }
  }
}

test "a mark can be placed, moved, cleared and played by the keyboard alone" {
  tab = new_game(rival: "Noor")
  served = aim(tab)

  // A new mark starts from the T, which is 3.2 m across and 5.8 m back.
  tab.press("j")
  expect shown_mark(tab) == "Wait: 3.0 m from the left, 5.8 m from the front"
  for key in ["shift+l", "l", "shift+i", "i", "i", "k"] { tab.press(key) }
  expect shown_mark(tab) == "Wait: 4.2 m from the left, 4.6 m from the front"
  tab.press("c")
  expect shown_mark(tab) == no_mark

  for _ in 0..4 { tab.press("shift+k") }
  expect aim(tab) == served and tab.attribute("Hard serve", "aria-pressed") == "true"
  tab.press("space")
  expect stored_game(tab).rally[0].mark == Mark { across: 3200, depth: 9250 }
}

test "a mark outlasts a change of shot but not its turn, and one press clears it" {
  tab = new_game()
  expect tab.is_disabled("Clear mark")
  tab.press("k")
  marked = shown_mark(tab)
  for key in ["up", "w", "2"] { tab.press(key) }
  expect shown_mark(tab) == marked and marked != no_mark
  tab.click("Clear mark")
  expect shown_mark(tab) == no_mark and tab.attribute("Lob serve", "aria-pressed") == "true"

  for key in ["k", "space"] { tab.press(key) }
  wait_for_pause(tab)
  expect is_your_turn(tab) and shown_mark(tab) == no_mark
}

test "the slider keeps its own arrow keys, and the wheel turns it" {
  tab = new_game()
  before = aim(tab)
  tab.press_in("Strength", "right")
  expect aim(tab) == before and tab.value("Strength") == "56"
  tab.scroll_by(css("#court"), 0.0, -100.0)
  expect tab.value("Strength") == "60"
}

test "keys don't reach the game while the help is open" {
  tab = new_game()
  tab.click("How to play")
  tab.press("space")
  tab.press("2")
  tab.press("escape")
  expect tab.is_visible("Your serve") and tab.attribute("Hard serve", "aria-pressed") == "true"
}

fn expect_n_to_do_nothing(tab: BrowserTab) {
  before = shown_heat(tab)
  tab.press("n")
  expect shown_heat(tab) == before and not tab.is_visible(ball_changed)
}

test "N does nothing on the first screen, during a rally or behind a dialog, and uses nothing up" {
  set_time_limit(2m)
  tab = new_tab()
  for _ in 0..20 {
    expect_n_to_do_nothing(tab)
    wait(1s)
  }

  expect not tab.is_visible("New ball") and tab.stored_keys(:local) == []
  tab.click("Play Mabel")
  for moment in ["Your serve", "The ball is in play"] {
    expect tab.is_visible(moment) and not tab.is_visible("New ball")
    expect_n_to_do_nothing(tab)
    tab.press("space")
  }

  wait_for_pause(tab)
  expect is_your_turn(tab) and not tab.is_visible("New ball")
  expect_n_to_do_nothing(tab)
  throw_rally(tab)
  tab.click("Next rally")
  expect tab.is_visible("Mabel's serve") and not tab.is_visible("New ball")
  expect_n_to_do_nothing(tab)

  throw_rally(tab)
  for tool in ["How to play", "Leave the game"] {
    tab.click(tool)
    expect_n_to_do_nothing(tab)
    tab.click(css("dialog h2"))
    expect_n_to_do_nothing(tab)
    tab.press("escape")
  }

  tab.press("n")
  expect shown_heat(tab) == "20.0 °C" and tab.is_visible(ball_changed)
}

test "N that's held down as a rally ends doesn't change the ball" {
  tab = new_game()
  throw_ball(tab)
  tab.key_down("n")
  wait_for_pause(tab)
  tab.key_repeat("n")
  expect shown_heat(tab) == "22.8 °C" and tab.is_enabled("New ball")
}

test "the help explains the new ball, and lists its key" {
  tab = new_game()
  tab.click("How to play")
  expect tab.has_text(
    css(".help ul"),
    "Once in each game, between rallies, you may change the ball",
  )
  expect tab.texts(css(".help dl > *")).join(": ").contains(": N: Call for a new ball")
}
