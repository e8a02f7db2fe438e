import test_tabs { BrowserTab, TestColor, css, wait }
import ../playing {
  Device, aim, click_on, color_at, colors_at, leave_game, new_game, no_mark, point_at, score,
  shown_mark, stored_game, throw_rally, wait_for_best_reply, wait_for_pause,
}
import ../rules/court { Sample }
import ../rules/vector { Vector }

with test_tabs

test "the page draws a court, with a pale front wall" {
  tab = new_game()
  expect color_at(tab, :court, 500.0, 176.0).b > 240
}

test "a click on the tin aims there, and the forecast comes true" {
  tab = new_game()
  click_on(tab, :court, 500.0, 469.0)
  expect aim(tab) == "Aim: front wall, 0.1 m up, 3.2 m from the left"
  expect tab.texts(css(".odds li")) == ["Winner 0%", "Returned 0%", "Fault 100%"]
  expect tab.is_visible("Even a true hit finds the tin.")
  expect tab.attribute("Hard serve", "aria-pressed") == "false"
  tab.click("Hit")
  wait_for_pause(tab)
  expect score(tab) == ["0", "1"]
}

test "each part of the odds bar is as long as the odds that are printed under it" {
  tab = new_game()
  for key in ["shift+down", "shift+down"] { tab.press(key) }
  expect tab.texts(css(".odds li")) == ["Winner 0%", "Returned 65%", "Fault 35%"]
  for (part, percent) in [("winner", 0), ("returned", 65), ("fault", 35)] {
    expect tab.attribute(css(".odds-bar .{part}"), "style") == "width: {percent}%;"
  }
}

test "the aim follows a drag from wall to wall, and not a hover or a click on the floor" {
  tab = new_game()
  point_at(tab, :court, 343.0, 333.0)
  tab.pointer_down()
  expect aim(tab) == "Aim: front wall, 2.0 m up, 1.0 m from the left"

  // This is 400 pixels from the middle, where a meter is 125 pixels and the wall is 10.72 m away.
  point_at(tab, :court, 900.0, 565.0)
  tab.pointer_up()
  dragged_to = "Aim: right wall, 1.0 m up, 8.0 m from the front"
  expect aim(tab) == dragged_to

  point_at(tab, :court, 400.0, 300.0)
  click_on(tab, :court, 500.0, 700.0)
  expect aim(tab) == dragged_to
}

test "a drag from the floor moves only the mark, which is held half a meter from the walls" {
  tab = new_game(rival: "Noor")
  before = tab.texts(css(".aim, .odds li"))

  // Here a meter is 100 pixels, so the floor is 13.4 m from the eye.
  point_at(tab, :court, 300.0, 594.0)
  tab.pointer_down()
  expect shown_mark(tab) == "Wait: 1.2 m from the left, 5.5 m from the front"
  point_at(tab, :court, 100.0, 100.0)
  expect shown_mark(tab) == "Wait: 0.5 m from the left, 0.5 m from the front"
  point_at(tab, :court, 990.0, 790.0)
  tab.pointer_up()
  point_at(tab, :court, 500.0, 600.0)
  expect shown_mark(tab) == "Wait: 5.9 m from the left, 9.3 m from the front"

  point_at(tab, :plan, 170.0, 157.0)
  tab.pointer_down()
  expect shown_mark(tab) == "Wait: 2.0 m from the left, 3.0 m from the front"
  point_at(tab, :plan, 70.0, 182.0)
  tab.pointer_up()
  expect shown_mark(tab) == "Wait: 0.5 m from the left, 4.0 m from the front"
  expect tab.texts(css(".aim, .odds li")) == before
  expect tab.attribute("Hard serve", "aria-pressed") == "true"
}

test "a drag from a wall never makes a mark, and nor does a click while the ball is in play" {
  tab = new_game()
  point_at(tab, :court, 343.0, 333.0)
  tab.pointer_down()
  point_at(tab, :court, 500.0, 700.0)
  tab.pointer_up()
  expect shown_mark(tab) == no_mark
  tab.click("Hit")
  click_on(tab, :court, 500.0, 700.0)
  expect shown_mark(tab) == no_mark
}

test "a second finger neither takes over a drag nor ends it" {
  tab = new_game()
  before = aim(tab)
  tab.finger_down(css("#court"), 400.0, 600.0)
  marked = shown_mark(tab)
  tab.finger_down(css("#court"), 400.0, 300.0, finger: 2)
  tab.finger_move(css("#court"), 420.0, 280.0, finger: 2)
  tab.finger_up(finger: 2)
  expect shown_mark(tab) == marked
  tab.finger_move(css("#court"), 500.0, 650.0)
  expect shown_mark(tab) != marked
  tab.cancel_touch()
  expect shown_mark(tab) == no_mark and aim(tab) == before
}

test "on a phone, a tap on the plan's floor marks it, and a scroll from there doesn't" {
  tab = new_game()
  tab.resize(390, 664)
  has_mark = each(false, true)
  if has_mark { tab.tap(css("#plan")) }
  before = (shown_mark(tab), aim(tab))
  expect (before.0 != no_mark) == has_mark
  tab.finger_down(css("#plan"), 130.0, 110.0)
  expect shown_mark(tab) != before.0
  tab.finger_move(css("#plan"), 130.0, 260.0)
  tab.finger_up()
  expect (shown_mark(tab), aim(tab)) == before
}

test "the aim can't be moved once the ball is struck" {
  tab = new_game()
  before = aim(tab)
  tab.click("Hit")
  click_on(tab, :court, 500.0, 469.0)
  expect aim(tab) == before
}

test "a touch that's canceled takes back its aim on either picture, and stops aiming" {
  set_time_limit(2m)
  (canvas, x, y) = each(("#court", 400.0, 300.0), ("#plan", 70.0, 150.0))
  tab = new_game()
  tab.press("shift+up")
  before = aim(tab)
  tab.finger_down(css(canvas), x, y)
  touched = aim(tab)
  if each(false, true) { tab.finger_move(css(canvas), x + 20.0, y - 20.0) }
  tab.cancel_touch()
  tab.point_at(css(canvas), x, y)
  expect touched != before and aim(tab) == before
}

// The keys that are pressed before a touch, and while it's down.
data Presses { before: List<Text> = [], during: List<Text> = [] }

// The page ends up the same as one that had the keys and no touch.
fn expect_canceled_touch_to_leave_no_trace(canvas: Str, x: F64, y: F64, presses: Presses) {
  (tab, untouched) = (new_game(), new_game())
  for key in presses.before + presses.during { untouched.press(key) }

  for key in presses.before { tab.press(key) }
  tab.finger_down(css(canvas), x, y)
  for key in presses.during { tab.press(key) }
  tab.cancel_touch()
  wait_for_best_reply()
  expect tab.screen() == untouched.screen()
}

test "a canceled touch on the floor takes back its mark, and leaves what keys did meanwhile" {
  set_time_limit(2m)
  presses = each(
    Presses { during: ["up"] },
    Presses { before: ["k"], during: ["2"] },
    Presses { before: ["k"], during: ["c"] },
  )
  expect_canceled_touch_to_leave_no_trace("#court", 400.0, 600.0, presses)
}

test "a canceled touch on a wall takes back its aim, and leaves what keys did meanwhile" {
  set_time_limit(2m)
  (canvas, x, y) = each(("#court", 400.0, 300.0), ("#plan", 70.0, 150.0))
  presses = each(
    Presses { before: ["2"] },
    Presses { before: ["up"] },
    Presses { before: ["1"], during: ["w"] },
    Presses { before: ["1"], during: ["2"] },
    Presses { during: ["k"] },
  )
  expect_canceled_touch_to_leave_no_trace(canvas, x, y, presses)
}

test "a touch that outlasts its turn does nothing to the next one's shot" {
  tab = new_game()
  tab.click("Lob serve")
  tab.finger_down(css("#court"), 486.0, 167.0)
  tab.press("space")
  wait_for_pause(tab)
  suggested = aim(tab)
  tab.finger_move(css("#court"), 400.0, 300.0)
  tab.cancel_touch()
  expect aim(tab) == suggested and tab.attribute("Drive", "aria-pressed") == "true"
}

test "on a phone, scrolling the page by one of the plan's walls doesn't spoil the shot" {
  tab = new_game()
  tab.resize(390, 664)
  before = aim(tab)
  tab.finger_down(css("#plan"), 70.0, 150.0)
  tab.finger_move(css("#plan"), 70.0, 300.0)
  tab.finger_up()
  expect aim(tab) == before
  expect tab.attribute("Hard serve", "aria-pressed") == "true"
}

test "the back wall is aimed at on the plan, which marks the spot" {
  tab = new_game()

  // The back wall starts at (120, 325.75), and a meter there is 25 pixels across and 30 up.
  (x, y) = (145.0, 355.75)
  expect color_at(tab, :plan, x, y).b > 220
  click_on(tab, :plan, x, y)
  expect aim(tab) == "Aim: back wall, 1.0 m up, 1.0 m from the left"
  expect color_at(tab, :plan, x, y).b < 160
}

test "a fault is marked in red, on the wall where it was called" {
  tab = new_game()

  // These pixels are the stretch of the tin that the shot's spread covers.
  tin = List.filled_by(45, i => (476.0 + 6.0 * F64(i % 9), 452.0 + 6.0 * F64(i / 9)))
  expect not colors_at(tab, :court, tin).any(is_red)

  // The spread is taller than the tin, so some draws meet the floor first. Those are served again.
  for _ in 0..10 {
    click_on(tab, :court, 500.0, 465.0)
    tab.click("Hit")
    if stored_game(tab).rally[0].outcome != :fault(:down) { break }
    leave_game(tab)
    tab.click("Play Mabel")
  }

  wait_for_pause(tab)
  wait(3s)
  expect tab.texts(css(".verdict h2")) == ["Tin"]
  expect colors_at(tab, :court, tin).any(is_red)
}

// Whether the wall is darker where the ball touched it than it is 15 cm above and below.
fn is_smudged(tab: BrowserTab, touch: Sample) -> Bool {
  reds = [0.0, 0.15, -0.15].map(z => {
    pixel = camera.project(Vector.at(touch.spot) + Vector { z })
    color_at(tab, :court, pixel.x, pixel.y).r
  })

  reds[0] + 20 < min(reds[1], reds[2])
}

test "the ball smudges the front and side walls where it strikes them, until the next game" {
  set_time_limit(2m)
  tab = new_game()
  tab.click("Hit")
  wait_for_pause(tab)
  for button in ["Boast", "Hit"] { tab.click(button) }
  throw_rally(tab)
  wait(3s)

  rally = stored_game(tab).rally
  touches = [0, 2].filter_map(i => rally[i].flight.first_where(it => it.touch is not none))
  expect touches.map(it => it.touch) is [some(:wall(:front)), some(:wall(:left | :right))]
  for touch in touches { expect is_smudged(tab, touch) }
  tab.click("New ball")
  for touch in touches { expect is_smudged(tab, touch) }

  leave_game(tab)
  tab.click("Play Mabel")
  throw_rally(tab)
  wait(3s)
  for touch in touches { expect not is_smudged(tab, touch) }
}

fn is_red(color: TestColor) -> Bool { color.r > 200 and color.g < 80 }

fn is_green(color: TestColor) -> Bool { color.r < 60 and color.g > 130 and color.b < 130 }

fn is_purple(color: TestColor) -> Bool { color.r > 120 and color.g < 100 and color.b > 180 }

// The colors down a column of the main picture.
fn column(tab: BrowserTab, x: F64, top: F64) -> List<TestColor> {
  colors_at(tab, :court, List.filled_by(30, i => (x, top + 2.0 * F64(i))))
}

test "a serve's path is green as it leaves the front wall, and purple once it's near her" {
  tab = new_game()
  expect tab.texts(css(".odds li")) == ["Winner 0%", "Returned 100%", "Fault 0%"]
  (leaving, arriving) = (column(tab, 450.0, 290.0), column(tab, 200.0, 570.0))
  expect leaving.any(is_green) and not leaving.any(is_purple)
  expect arriving.any(is_purple) and not arriving.any(is_green)
}

test "the plan shows you in blue in the right box, and her in purple on the left" {
  tab = new_game()

  // You stand 5.2 m across and 6.2 m back, and she stands 1.7 m across and 7.4 m back.
  expect color_at(tab, :plan, 250.0, 237.0).r < 30
  expect is_purple(color_at(tab, :plan, 162.5, 267.0))
}

test "the quarter that's tinted green for your serve is the one across from your box" {
  tab = new_game()

  // These are 2.9 m and 3.5 m across, and 7 m back. The front left corner is bare floor.
  (left, right) = (color_at(tab, :plan, 192.0, 257.0), color_at(tab, :plan, 208.0, 257.0))
  expect right == color_at(tab, :plan, 130.0, 100.0) and Int(left.r) + 20 < Int(right.r)
}

fn is_blue(color: TestColor) -> Bool { color.r < 110 and color.b > 170 }

// Whether both pictures are blue at a place on the floor, or neither is.
fn is_blue_at(tab: BrowserTab, place: Vector) -> Bool {
  (seen, flat) = (camera.project(place), unfold.from_above(place))
  on_court = is_blue(color_at(tab, :court, seen.x, seen.y))
  expect is_blue(color_at(tab, :plan, flat.x, flat.y)) == on_court
  on_court
}

// A ring is 30 cm in radius, and this looks at both of its sides.
fn has_ring(tab: BrowserTab, center: Vector) -> Bool {
  [-0.3, 0.3].all(x => is_blue_at(tab, center + Vector { x }))
}

test "both pictures show the mark, and how far you'd get if she returned a true hit" {
  tab = new_game(rival: "Noor")
  tab.resize(1280, 800, pixel_ratio: 3.0)
  wait(500ms)
  (mark, usual, short_of_mark) =
    (Vector { x: 5.9, y: 9.25 }, Vector { x: 3.41, y: 5.8 }, Vector { x: 5.68, y: 8.29 })
  expect has_ring(tab, usual) and not has_ring(tab, short_of_mark) and not is_blue_at(tab, mark)

  for _ in 0..4 {
    for key in ["shift+k", "shift+l"] { tab.press(key) }
  }

  expect has_ring(tab, short_of_mark) and not has_ring(tab, usual) and is_blue_at(tab, mark)

  click_on(tab, :court, 500.0, 469.0)
  expect is_blue_at(tab, mark) and not has_ring(tab, short_of_mark)
}

test "the plan is whole when it's 300 pixels wide, as a new canvas is" {
  tab = new_game(device: Device { height: 699 })
  expect tab.bounding_box(css("#plan")).width.round() == 300.0
  expect color_at(tab, :plan, 145.0, 355.0) == back_wall_blue
}

const back_wall_blue = TestColor { r: 196, g: 221, b: 232, a: 255 }

// A canvas has a pixel for each of the screen's, both across and down.
fn is_sharp(tab: BrowserTab, canvas: Str, pixel_ratio: F64) -> Bool {
  box = tab.bounding_box(css(canvas))
  columns = tab.attribute(css(canvas), "width")?.to_float() else 300.0
  rows = tab.attribute(css(canvas), "height")?.to_float() else 150.0
  (columns / pixel_ratio).is_near(box.width, 1.5) and (rows / pixel_ratio).is_near(box.height, 1.5)
}

test "both pictures fit the screen that they open on, and the one that they're moved to" {
  set_time_limit(2m)

  // In the first four, one picture or the other is as wide as a new canvas.
  screens: List<(Int, Int, F64)> = [
    (300, 700, 1.0),
    (240, 700, 1.25),
    (1280, 639, 1.25),
    (1280, 599, 1.5),
    (390, 664, 3.0),
    (844, 390, 2.0),
    (1920, 1080, 1.0),
  ]

  tab = new_game()
  for (width, height, pixel_ratio) in screens {
    tab.resize(width, height, pixel_ratio: pixel_ratio)
    wait(500ms)
    expect is_sharp(tab, "#court", pixel_ratio) and is_sharp(tab, "#plan", pixel_ratio)
    tab.reload()
    tab.click("Play Mabel")
    expect is_sharp(tab, "#court", pixel_ratio) and is_sharp(tab, "#plan", pixel_ratio)
  }
}
