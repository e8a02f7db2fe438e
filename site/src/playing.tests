// Steps that the page's tests share.
import test_tabs { BrowserTab, becomes_true, css, open_blank_tab, open_tab, wait }

pub fn new_game(rival: Str = "Mabel") -> BrowserTab {
  tab = open_tab("/")
  tab.set_frame_rate(5)
  if rival != "Mabel" { tab.click(rival) }
  tab.click("Play {rival}")
  tab
}

// A game against Mabel on a touch screen of this size, at your serve.
pub fn new_game_by_touch(width: Int, height: Int) -> BrowserTab {
  tab = open_blank_tab()
  tab.add_touch_screen()
  tab.resize(width, height)
  tab.visit("/")
  tab.set_frame_rate(5)
  tab.tap("Play Mabel")
  wait(1s)
  tab
}

pub fn score(tab: BrowserTab) -> List<Text> { tab.texts(css(".tally strong")) }

pub fn shown_heat(tab: BrowserTab) -> Text { tab.texts(css(".degrees")).join("") }

pub const ball_changed = "The ball has been changed."

pub fn is_your_turn(tab: BrowserTab) -> Bool { tab.is_visible("Hit") and tab.is_enabled("Hit") }

// Her best reply comes a moment after the rest of the forecast.
pub fn wait_for_best_reply() { wait(100ms) }

pub fn wait_for_pause(tab: BrowserTab) {
  expect becomes_true(15s, () => is_your_turn(tab) or tab.is_visible(css(".verdict")))
  wait_for_best_reply()
}

// Points at a pixel of the main picture, which is laid out 1,000 wide. There, the front wall runs
// from x = 271 to 729 and up from y = 476, at 71.5 pixels to the meter.
pub fn point_at_court(tab: BrowserTab, x: F64, y: F64) {
  scale = tab.bounding_box(css("#court")).width / 1000.0
  tab.point_at(css("#court"), x * scale, y * scale)
}

pub fn click_court(tab: BrowserTab, x: F64, y: F64) {
  point_at_court(tab, x, y)
  tab.pointer_down()
  tab.pointer_up()
}

pub fn aim(tab: BrowserTab) -> Text { tab.texts(css(".aim")).join("") }

pub fn shown_mark(tab: BrowserTab) -> Text { tab.texts(css(".wait")).join("") }

pub const no_mark = "Wait: your usual place"

// Hits the ball as hard as can be at the foot of the tin.
pub fn throw_ball(tab: BrowserTab) {
  click_court(tab, 500.0, 475.0)
  tab.type("Strength", "100")
  tab.click("Hit")
}

pub fn throw_rally(tab: BrowserTab) {
  wait_for_pause(tab)
  while is_your_turn(tab) {
    throw_ball(tab)
    wait_for_pause(tab)
  }
}

// Loses this many rallies, and stops at the last one's verdict.
pub fn throw_rallies(tab: BrowserTab, count: Int) {
  for lost in 1..=count {
    throw_rally(tab)
    if lost < count { tab.click("Next rally") }
  }
}

pub fn shown_record(tab: BrowserTab) -> List<Text> { tab.texts(css(".results")) }
