// All the steps and questions that the page's tests share.
import json
import test_tabs { BrowserTab, TestColor, becomes_true, css, open_blank_tab, open_tab, wait }
import ./kept_game { KeptGame }
import ./rules/game { Game }

pub data Device {
  width: Int = 1280,
  height: Int = 800,
  has_touch: Bool = false,
  reduces_motion: Bool = false,
}

pub fn touch_screen(width: Int, height: Int) -> Device { Device { width, height, has_touch: true } }

// Opens the page with five frames a second, so that a whole game is quick to play.
pub fn new_tab(device: Device = Device {}) -> BrowserTab {
  tab = if device == Device {} { open_tab("/") } else { open_on(device) }
  tab.set_frame_rate(5)
  tab
}

fn open_on(device: Device) -> BrowserTab {
  tab = open_blank_tab()
  if device.has_touch { tab.add_touch_screen() }
  tab.resize(device.width, device.height)
  if device.reduces_motion { tab.set_reduced_motion(true) }
  tab.visit("/")
  tab
}

// A new tab, at your first serve.
pub fn new_game(rival: Str = "Mabel", device: Device = Device {}) -> BrowserTab {
  tab = new_tab(device: device)
  if rival != "Mabel" { tab.click(rival) }
  if device.has_touch {
    tab.tap("Play {rival}")
    wait(1s)
  } else {
    tab.click("Play {rival}")
  }

  tab
}

// Opens the page on this game, as if it had been kept.
pub fn open_game(tab: BrowserTab, game: Game) {
  kept = KeptGame { id: "given", tab: "gone", bookmark: game.bookmark() }
  tab.store(:local, "game", json.encode(kept))
  tab.reload()
}

pub fn stored_entry(tab: BrowserTab) -> KeptGame {
  json.decode<KeptGame>(tab.stored(:local, "game") else panic("a game is kept"))
}

pub fn stored_game(tab: BrowserTab) -> Game {
  Game.resume(stored_entry(tab).bookmark) else panic("the kept game can be read")
}

// Leaves a game that's under way, and says yes to the question.
pub fn leave_game(tab: BrowserTab) {
  for button in ["Leave the game", "Leave"] { tab.click(button) }
}

pub fn leave_if_playing(tab: BrowserTab) {
  if is_playing(tab) { leave_game(tab) }
}

// Unless a new one is called for, the ball is 20.0 °C only until the first serve.
pub fn is_playing(tab: BrowserTab) -> Bool {
  shown_heat(tab) is not "" | "20.0 °C" and tab.count(css(".final")) == 0
}

pub fn has_stopped(tab: BrowserTab) -> Bool {
  tab.is_visible("The game has moved") and tab.texts(css("button")) == ["Play here"]
}

pub fn score(tab: BrowserTab) -> List<Text> { tab.texts(css(".tally strong")) }

// This is empty on the first screen.
pub fn shown_heat(tab: BrowserTab) -> Text { tab.texts(css(".degrees")).join("") }

// Yours comes first. Each meter is found both by its place and by its label.
pub fn breaths(tab: BrowserTab) -> List<Int> {
  [("you", "You"), ("rival", tab.texts(css(".tally.rival .name")).join(""))].map(((side, name)) => {
    meter = css(".tally.{side} meter[aria-label='Breath: {name}']")
    tab.attribute(meter, "value")?.to_int() else panic("breath is a number")
  })
}

pub fn shown_record(tab: BrowserTab) -> List<Text> { tab.texts(css(".results")) }

pub const one_loss: List<Text> = ["You've won 0 and lost 1."]

// The first screen's record, as in "Mabel 0–1", with the wins first.
pub fn tallies(tab: BrowserTab) -> List<Text> {
  names = tab.texts(css(".choice:has(.results) strong"))
  var found = List<Text>()
  for i, words in shown_record(tab) {
    counts = words.replace("You've won ", "").replace(" and lost ", "–").replace(".", "")
    found.push("{names[i]} {counts}")
  }

  found
}

pub const ball_changed = "The ball has been changed."

pub fn is_your_turn(tab: BrowserTab) -> Bool { tab.is_visible("Hit") and tab.is_enabled("Hit") }

// Her best reply comes a moment after the rest of the forecast.
pub fn wait_for_best_reply() { wait(100ms) }

pub fn wait_for_pause(tab: BrowserTab) {
  expect becomes_true(15s, () => is_your_turn(tab) or tab.is_visible(css(".verdict")))
  wait_for_best_reply()
}

// Tests name a picture's pixels as it's laid out, whatever its size on the screen.
// - On the court, the front wall runs from x = 271 to 729 and up from y = 476, at 71.5 pixels to
//   the meter.
// - On the plan, the floor starts at (120, 82), at 25 pixels to the meter.
pub table Canvas | selector: Str | width: F64 {
  court          | "#court"      | 1000.0
  plan           | "#plan"       | 400.0
}

fn scale_of(tab: BrowserTab, canvas: Canvas) -> F64 {
  tab.bounding_box(css(canvas.selector)).width / canvas.width
}

pub fn point_at(tab: BrowserTab, canvas: Canvas, x: F64, y: F64) {
  scale = scale_of(tab, canvas)
  tab.point_at(css(canvas.selector), x * scale, y * scale)
}

pub fn click_on(tab: BrowserTab, canvas: Canvas, x: F64, y: F64) {
  point_at(tab, canvas, x, y)
  tab.pointer_down()
  tab.pointer_up()
}

pub fn tap_on(tab: BrowserTab, canvas: Canvas, x: F64, y: F64) {
  scale = scale_of(tab, canvas)
  tab.finger_down(css(canvas.selector), x * scale, y * scale)
  tab.finger_up()
}

pub fn colors_at(tab: BrowserTab, canvas: Canvas, pixels: [(F64, F64)]) -> List<TestColor> {
  scale = scale_of(tab, canvas)
  pixels.map(((x, y)) => tab.color_at(css(canvas.selector), x * scale, y * scale))
}

pub fn color_at(tab: BrowserTab, canvas: Canvas, x: F64, y: F64) -> TestColor {
  colors_at(tab, canvas, [(x, y)])[0]
}

// The caption, and the colors all over the floor where the players and the ball go.
pub fn glimpse(tab: BrowserTab) -> (List<Text>, List<TestColor>) {
  floor = List.filled_by(40, i => (200.0 + 50.0 * F64(i % 10), 480.0 + 48.0 * F64(i / 10)))
  (tab.texts(css(".caption p")), colors_at(tab, :court, floor))
}

// The named shot that's lit, or on the first screen the length of the game.
pub fn lit(tab: BrowserTab) -> List<Text> { tab.texts(css("[aria-pressed='true']")) }

pub fn aim(tab: BrowserTab) -> Text { tab.texts(css(".aim")).join("") }

pub fn shown_mark(tab: BrowserTab) -> Text { tab.texts(css(".wait")).join("") }

pub const no_mark = "Wait: your usual place"

// As hard as can be, at the foot of the tin.
pub fn line_up_fault(tab: BrowserTab) {
  click_on(tab, :court, 500.0, 475.0)
  tab.type("Strength", "100")
}

pub fn throw_ball(tab: BrowserTab) {
  line_up_fault(tab)
  tab.click("Hit")
}

pub fn throw_rally(tab: BrowserTab) {
  wait_for_pause(tab)
  while is_your_turn(tab) {
    throw_ball(tab)
    wait_for_pause(tab)
  }
}

// Loses this many rallies, and stops at the last one's verdict.
pub fn throw_rallies(tab: BrowserTab, count: Int) {
  for lost in 1..=count {
    throw_rally(tab)
    if lost < count { tab.click("Next rally") }
  }
}
