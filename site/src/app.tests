import test_tabs { BrowserTab, becomes_true, css, open_tab, wait }

with test_tabs

fn new_game() -> BrowserTab {
  tab = open_tab("/")
  tab.set_frame_rate(5)
  tab
}

fn score(tab: BrowserTab) -> List<Text> { tab.texts(css(".tally strong")) }

fn is_your_turn(tab: BrowserTab) -> Bool { tab.is_visible("Hit") and tab.is_enabled("Hit") }

fn wait_for_pause(tab: BrowserTab) {
  expect becomes_true(15s, () => is_your_turn(tab) or tab.is_visible(css(".verdict")))
}

test "the page draws a court, with a pale front wall" {
  tab = new_game()
  box = tab.bounding_box(css("#court"))
  expect tab.color_at(css("#court"), box.width * 0.5, box.height * 0.22).r > 240
}

test "the game waits for your serve, plays on, and freezes when you reach the ball" {
  tab = new_game()
  wait(10s)
  expect tab.is_visible("Your serve") and tab.texts(css(".degrees")) == ["20.0 °C"]

  // A shot at strength 55 adds 0.3 degrees, and 55² / 4000 more.
  expect tab.value("Strength") == "55"
  tab.click("Hit")
  expect tab.is_disabled("Hit") and tab.texts(css(".degrees")) == ["21.0 °C"]
  wait_for_pause(tab)
  expect is_your_turn(tab) and score(tab) == ["0", "0"]

  frozen = tab.screen()
  wait(10s)
  expect tab.screen() == frozen
}

test "a feeble serve loses one point, with its reason, and then the rival serves" {
  tab = new_game()
  tab.type("Strength", "1")
  tab.click("Hit")
  wait_for_pause(tab)
  wait(10s)
  expect score(tab) == ["0", "1"]
  expect tab.texts(css(".verdict p"))
    == ["Mabel's point", "Your serve missed the far back quarter."]
  expect tab.texts(css(".points li > *"))
    == ["0–1", "Your serve missed the far back quarter.", "1 shot"]

  tab.click("Next rally")
  expect tab.is_disabled("Hit")
  wait_for_pause(tab)
  expect is_your_turn(tab) and tab.is_visible("Drop") and score(tab) == ["0", "1"]
}
