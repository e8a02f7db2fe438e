import test_tabs { BrowserTab, becomes_true, css, open_tab, wait }

with test_tabs

fn new_game() -> BrowserTab {
  tab = open_tab("/")
  tab.set_frame_rate(5)
  tab.click("Play Mabel")
  tab
}

fn score(tab: BrowserTab) -> List<Text> { tab.texts(css(".tally strong")) }

fn is_your_turn(tab: BrowserTab) -> Bool { tab.is_visible("Hit") and tab.is_enabled("Hit") }

fn wait_for_pause(tab: BrowserTab) {
  expect becomes_true(15s, () => is_your_turn(tab) or tab.is_visible(css(".verdict")))
}

test "the page draws a court, with a pale front wall" {
  tab = new_game()
  box = tab.bounding_box(css("#court"))
  expect tab.color_at(css("#court"), box.width * 0.5, box.height * 0.22).b > 240
}

test "the game waits for your serve, plays on, and freezes when you reach the ball" {
  tab = new_game()
  wait(10s)
  expect tab.is_visible("Your serve") and tab.texts(css(".degrees")) == ["20.0 °C"]

  // A shot at strength 55 adds 0.3 degrees, and 55² / 4000 more.
  expect tab.value("Strength") == "55"
  tab.click("Hit")
  expect tab.is_disabled("Hit") and tab.texts(css(".degrees")) == ["21.0 °C"]
  wait_for_pause(tab)
  expect is_your_turn(tab) and score(tab) == ["0", "0"]

  frozen = tab.screen()
  wait(10s)
  expect tab.screen() == frozen
}

test "a feeble serve loses one point, with its reason, and then the rival serves" {
  tab = new_game()
  tab.type("Strength", "1")
  tab.click("Hit")
  wait_for_pause(tab)
  wait(10s)
  expect score(tab) == ["0", "1"]
  expect tab.texts(css(".verdict p"))
    == ["Mabel's point", "Your serve missed the far back quarter."]
  expect tab.texts(css(".points li > *"))
    == ["0–1", "Your serve missed the far back quarter.", "1 shot"]

  tab.click("Next rally")
  expect tab.is_disabled("Hit")
  wait_for_pause(tab)
  expect is_your_turn(tab) and tab.is_visible("Drop") and score(tab) == ["0", "1"]
}

// Points at a pixel of the main picture, which is laid out 1,000 wide. There, the front wall runs
// from x = 271 to 729 and up from y = 476, at 71.5 pixels to the meter.
fn point_at_court(tab: BrowserTab, x: F64, y: F64) {
  scale = tab.bounding_box(css("#court")).width / 1000.0
  tab.point_at(css("#court"), x * scale, y * scale)
}

fn click_court(tab: BrowserTab, x: F64, y: F64) {
  point_at_court(tab, x, y)
  tab.pointer_down()
  tab.pointer_up()
}

fn aim(tab: BrowserTab) -> Text { tab.texts(css(".aim")).join("") }

test "a click on the tin aims there, and the forecast comes true" {
  tab = new_game()
  click_court(tab, 500.0, 469.0)
  expect aim(tab) == "Aim: front wall, 0.1 m up, 3.2 m from the left"
  expect tab.texts(css(".odds li")) == ["Winner 0%", "Returned 0%", "Fault 100%"]
  expect tab.is_visible("Even a true hit finds the tin.")
  expect tab.attribute("Hard serve", "aria-pressed") == "false"
  tab.click("Hit")
  wait_for_pause(tab)
  expect score(tab) == ["0", "1"]
}

test "the aim follows a drag from wall to wall, and not a hover or a click on the floor" {
  tab = new_game()
  point_at_court(tab, 343.0, 333.0)
  tab.pointer_down()
  expect aim(tab) == "Aim: front wall, 2.0 m up, 1.0 m from the left"

  // This is 400 pixels from the middle, where a meter is 125 pixels and the wall is 10.72 m away.
  point_at_court(tab, 900.0, 565.0)
  tab.pointer_up()
  dragged_to = "Aim: right wall, 1.0 m up, 8.0 m from the front"
  expect aim(tab) == dragged_to

  point_at_court(tab, 400.0, 300.0)
  click_court(tab, 500.0, 700.0)
  expect aim(tab) == dragged_to
}

test "the aim can't be moved once the ball is struck" {
  tab = new_game()
  before = aim(tab)
  tab.click("Hit")
  click_court(tab, 500.0, 469.0)
  expect aim(tab) == before
}

test "a touch that's canceled stops aiming" {
  tab = new_game()
  tab.finger_down(css("#court"), 400.0, 300.0)
  touched = aim(tab)
  tab.cancel_touch()
  point_at_court(tab, 600.0, 200.0)
  expect aim(tab) == touched
}

test "the back wall is aimed at on the plan, which marks the spot" {
  tab = new_game()

  // The plan is laid out 400 wide. Its back wall starts at (120, 325.75), and a meter there is 25
  // pixels across and 30 up.
  scale = tab.bounding_box(css("#plan")).width / 400.0
  (x, y) = (145.0 * scale, 355.75 * scale)
  expect tab.color_at(css("#plan"), x, y).b > 220
  tab.point_at(css("#plan"), x, y)
  tab.pointer_down()
  tab.pointer_up()
  expect aim(tab) == "Aim: back wall, 1.0 m up, 1.0 m from the left"
  expect tab.color_at(css("#plan"), x, y).b < 160
}

// Hits every ball as hard as can be at the foot of the tin.
fn throw_rally(tab: BrowserTab) {
  wait_for_pause(tab)
  while is_your_turn(tab) {
    click_court(tab, 500.0, 475.0)
    tab.type("Strength", "100")
    tab.click("Hit")
    wait_for_pause(tab)
  }
}

test "a game ends at five points, and goes on the record just once" {
  set_time_limit(120s)
  tab = new_game()
  for lost in 1..=5 {
    throw_rally(tab)
    expect score(tab) == ["0", "{lost}"] and tab.count(css(".points li")) == lost
    expect tab.is_visible("Game ball") == (lost == 4)
    if lost < 5 { tab.click("Next rally") }
  }

  expect tab.is_visible("Mabel wins the game, 5–0") and not tab.is_visible("Next rally")
  expect tab.texts(css(".points strong")) == ["0–5", "0–4", "0–3", "0–2", "0–1"]
  wait(5s)
  tab.click("Play again")
  expect score(tab) == ["0", "0"] and tab.texts(css(".degrees")) == ["20.0 °C"]

  tab.reload()
  expect tab.texts(css(".results")) == ["You've won 0 and lost 1."]
}

test "the rival and the length that are chosen are the ones played" {
  tab = open_tab("/")
  tab.set_frame_rate(5)
  wait(8s)
  tab.click("Ines")
  tab.click("First to 11")
  tab.click("Play Ines")
  expect tab.texts(css(".tally .name")) == ["You", "Ines"]
    and tab.texts(css(".stakes")) == ["First to 11"]

  // The rally on the first screen has left nothing behind.
  expect tab.is_visible("Your serve") and tab.texts(css(".degrees")) == ["20.0 °C"]
}

test "leaving in the middle of a rally asks first, and records nothing" {
  tab = new_game()
  tab.click("Hit")
  tab.click("Leave the game")
  tab.click("Keep playing")
  wait_for_pause(tab)
  tab.click("Hit")
  tab.click("Leave the game")
  tab.click("Leave")
  expect tab.is_visible("Play Mabel") and tab.count(css(".results")) == 0
}

test "a saved record that can't be read counts as none" {
  tab = open_tab("/")
  tab.store(:local, "record", `{"results":{"noor":{"won":3,"lost":1}}}`)
  expect tab.texts(css(".results")) == ["You've won 3 and lost 1."]
  tab.store(:local, "record", "rubbish")
  tab.reload()
  expect tab.count(css(".results")) == 0 and tab.is_visible("Play Mabel")
}

test "a shot can be aimed, weighed and played by the keyboard alone" {
  tab = new_game()
  click_court(tab, 343.0, 333.0)
  for key in ["right", "shift+right", "shift+up", "shift+up", "w", "w", "s"] { tab.press(key) }
  expect aim(tab) == "Aim: front wall, 2.3 m up, 1.6 m from the left"
    and tab.value("Strength") == "58"

  tab.press("2")
  expect tab.attribute("Lob serve", "aria-pressed") == "true"
  tab.press("space")
  expect tab.is_visible("The ball is in play")
}

test "Space that's held or hammered plays one ball" {
  tab = new_game()
  tab.press("space")
  tab.key_down("space")
  expect tab.texts(css(".degrees")) == ["21.0 °C"]
  wait_for_pause(tab)
  tab.key_repeat("space")
  expect is_your_turn(tab)
}

test "Space hits after a named shot is clicked, and then starts one rally" {
  tab = new_game()
  tab.click("Lob serve")
  click_court(tab, 500.0, 469.0)
  tab.focus("Lob serve")
  tab.press("space")
  wait_for_pause(tab)
  expect score(tab) == ["0", "1"]
  tab.press("space")
  tab.press("space")
  expect not tab.is_visible("Next rally") and score(tab) == ["0", "1"]
}

test "the slider keeps its own arrow keys, and the wheel turns it" {
  tab = new_game()
  before = aim(tab)
  tab.press_in("Strength", "right")
  expect aim(tab) == before and tab.value("Strength") == "56"
  tab.scroll_by(css("#court"), 0.0, -100.0)
  expect tab.value("Strength") == "60"
}

test "keys don't reach the game while the help is open" {
  tab = new_game()
  tab.click("How to play")
  tab.press("space")
  tab.press("2")
  tab.press("escape")
  expect tab.is_visible("Your serve") and tab.attribute("Hard serve", "aria-pressed") == "true"
}

test "a replay comes back to the same call, and awards nothing" {
  tab = new_game()
  tab.click("Hit")
  throw_rally(tab)
  called = tab.screen()
  expect tab.texts(css(".points small")) == ["3 shots"]

  tab.click("Replay")
  wait(1s)
  expect tab.texts(css(".caption")) == ["Replay"]
  wait(8s)
  expect tab.screen() == called

  tab.click("Replay")
  tab.click("Stop")
  expect tab.screen() == called
}

test "the next rally can be started in the middle of a replay" {
  tab = new_game()
  throw_rally(tab)
  tab.click("Replay")
  tab.click("Next rally")
  wait_for_pause(tab)
  expect is_your_turn(tab) and score(tab) == ["0", "1"] and tab.count(css(".caption p")) == 0
}

test "a game that's left during a replay doesn't haunt the next" {
  tab = new_game()
  throw_rally(tab)
  tab.click("Replay")
  tab.click("Leave the game")
  tab.click("Leave")
  tab.click("Play Mabel")
  wait(2s)
  expect is_your_turn(tab) and score(tab) == ["0", "0"] and tab.count(css(".caption p")) == 0
}

test "turning the sound off is remembered, and doesn't take Space from the game" {
  tab = new_game()
  tab.click("Turn sound off")
  tab.press("space")
  expect tab.is_visible("The ball is in play")
  tab.reload()
  tab.click("Play Mabel")
  expect tab.is_visible("Turn sound on")
}

test "a fault is marked in red, on the wall where it was called" {
  tab = new_game()
  scale = tab.bounding_box(css("#court")).width / 1000.0

  // These pixels are the stretch of the tin that the shot's spread covers.
  tin = List.filled_by(
    45,
    i => ((476.0 + 6.0 * F64(i % 9)) * scale, (452.0 + 6.0 * F64(i / 9)) * scale),
  )
  expect not tin.any(((x, y)) => is_red(tab.color_at(css("#court"), x, y)))
  click_court(tab, 500.0, 465.0)
  tab.click("Hit")
  wait_for_pause(tab)
  wait(3s)
  expect tab.texts(css(".verdict h2")) == ["Tin"]
  expect tin.any(((x, y)) => is_red(tab.color_at(css("#court"), x, y)))
}

fn is_red(color: test_tabs.TestColor) -> Bool { color.r > 200 and color.g < 80 }

test "a double click on Play doesn't go on to hit the ball" {
  tab = open_tab("/")
  tab.resize(1280, 560)
  tab.double_click("Play Mabel")
  expect tab.is_visible("Your serve")
}

test "on a phone, the court and Hit fit on one screen, and a finger aims" {
  tab = test_tabs.open_blank_tab()
  tab.add_touch_screen()
  tab.resize(390, 664)
  tab.visit("/")
  expect not tab.overflows_horizontally(css("html"))
  tab.tap("Play Mabel")
  wait(1s)
  hit = tab.bounding_box("Hit")
  expect tab.bounding_box(css("#court")).y == 0.0 and hit.y + hit.height <= 664.0
  expect tab.bounding_box(css(".thermometer")).y >= 312.0
  expect tab.is_visible("Click or drag on a wall to aim")
  tab.finger_down(css("#court"), 195.0, 130.0)
  tab.finger_up()
  expect aim(tab) == "Aim: front wall, 2.0 m up, 3.2 m from the left"
  expect not tab.is_visible("Click or drag on a wall to aim")
  expect not tab.overflows_horizontally(css("html"))
}
