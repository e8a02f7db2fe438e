import test_tabs { BoundingBox, BrowserTab, css, wait }
import ../playing {
  ball_changed, is_your_turn, new_game, new_tab, open_game, score, tap_on, touch_screen,
  wait_for_best_reply, wait_for_pause,
}
import ../rules/game { Game }
import ../rules/mark { Mark }
import ../rules/repertoire
import ../rules/samples { about_to_trail_by, drive, game_with_habit, see_saw_game }
import ../rules/stroke { Side }

with test_tabs

test "the court says how to aim until you first do, and again only after a reload" {
  hint = "Click or drag on a wall to aim"
  tab = new_game()
  expect tab.is_visible(hint)
  for key in ["i", "w", "2"] {
    tab.press(key)
    expect tab.is_visible(hint)
  }

  tab.press("up")
  expect not tab.is_visible(hint)
  for button in ["Leave the game", "Play Mabel"] { tab.click(button) }
  expect tab.is_visible("Your serve") and not tab.is_visible(hint)
  tab.reload()
  tab.click("Play Mabel")
  expect tab.is_visible(hint)
}

// A game on a touch screen of this size, at your first turn after the serve.
fn rally_on_screen(width: Int, height: Int) -> BrowserTab {
  tab = new_game(device: touch_screen(width, height))
  tab.press("space")
  wait_for_pause(tab)
  expect is_your_turn(tab)
  tab
}

// It's a turn when Noor expects something and has a winning reply.
fn habit_on_screen(width: Int, height: Int) -> BrowserTab {
  tab = new_tab(device: touch_screen(width, height))
  open_game(tab, game_with_habit())
  for _ in 0..6 { tab.press("shift+i") }
  wait_for_best_reply()
  expect tab.is_visible("Noor expects it straight and long.")
  expect tab.has_text(css(".threat"), "Her best reply")
  tab
}

// Half a pixel is allowed for rounding.
fn is_inside(inner: BoundingBox, outer: BoundingBox) -> Bool {
  inner.x >= outer.x - 0.5
    and inner.y >= outer.y - 0.5
    and inner.x + inner.width <= outer.x + outer.width + 0.5
    and inner.y + inner.height <= outer.y + outer.height + 0.5
}

// The court is wholly on the screen, with the score on it. Each of these parts is wholly on the
// screen too, in the panel and clear of the court, and every button has room for its words.
fn expect_in_sight(tab: BrowserTab, parts: [Str], width: Int, height: Int) {
  screen = BoundingBox { x: 0.0, y: 0.0, width: F64(width), height: F64(height) }
  (court, panel) = (tab.bounding_box(css("#court")), tab.bounding_box(css(".panel")))
  expect is_inside(court, screen)
  for box in tab.bounding_boxes(css(".tally > *")) { expect is_inside(box, court) }
  for box in parts.flat_map(part => tab.bounding_boxes(css(part))) {
    expect is_inside(box, screen) and is_inside(box, panel) and not box.overlaps(court)
  }

  expect not tab.overflows_horizontally(css("html, .panel, .kinds button, .next button"))
}

// A selector that matches nothing fails the test, so these ask for a sixth shot and a third button.
const turn_parts: List<Str> = [
  ".kinds button",
  ".kinds button:nth-child(6):last-child",
  ".strength",
  ".odds li",
  ".forecast p",
  ".next button",
]

const three_buttons: List<Str> = [".next button", ".next button:nth-child(3):last-child"]
const call_parts: List<Str> = [".verdict", ".thermometer", ".interval p"] + three_buttons

fn expect_court_beside_controls(tab: BrowserTab, width: Int, height: Int) {
  court = tab.bounding_box(css("#court"))
  expect court.x + court.width <= tab.bounding_box(css(".controls")).x
  expect_in_sight(tab, turn_parts, width, height)
}

test "on a small phone on its side, a large court and the controls are all in sight" {
  set_time_limit(2m)
  (width, height) = each((640, 360), (568, 320), (667, 375))
  tab = rally_on_screen(width, height)
  expect_court_beside_controls(tab, width, height)
  expect tab.bounding_box(css("#court")).width >= F64(width) / 2.0
}

test "the court and the controls are in sight, side by side, on any screen that's wider than tall" {
  set_time_limit(3m)
  tab = habit_on_screen(1280, 800)
  for width in [480, 568, 600, 640, 641, 740, 844, 1024, 1366] {
    for height in [320, 360, 414, 479, 576, 577, 593, 599, 639, 672, 673, 768] {
      if width <= height { continue }
      tab.resize(width, height)
      expect_court_beside_controls(tab, width, height)
    }
  }
}

test "what she expects and her best reply are in sight with Hit, on small phones either way up" {
  set_time_limit(3m)
  tab = habit_on_screen(375, 553)
  phones = [(375, 553), (568, 320), (640, 360), (320, 568), (360, 609), (390, 640), (414, 700)]
  for (width, height) in phones {
    tab.resize(width, height)
    expect_in_sight(tab, turn_parts, width, height)
    expect not tab.bounding_box(css("#court")).overlaps(tab.bounding_box(css(".controls")))
  }
}

test "neither the plan nor Hit moves as the mark and her best reply come and go" {
  set_time_limit(3m)
  tab = habit_on_screen(1280, 700)
  for (width, height) in [(1280, 700), (375, 553), (390, 664), (480, 320)] {
    tab.resize(width, height)
    before = tab.bounding_boxes(css("#plan, .hit"))
    tab.press("c")
    expect tab.texts(css(".threat")).join("") == ""
      and tab.bounding_boxes(css("#plan, .hit")) == before
    for _ in 0..6 { tab.press("shift+i") }
    wait_for_best_reply()
    expect tab.bounding_boxes(css("#plan, .hit")) == before
  }
}

// Drives until whoever has the ball now can make it die in a corner, and leaves that shot in the
// air. It has the longest call and reason.
fn struck_into_corner(take game: Game) -> Game {
  loop {
    drive(edit game, 1)

    // She needs you to wait at the back.
    :choosing(reply) = copy game.phase else panic("the rally is going")
    mark: Mark? = if reply.side == :you { Mark { across: 3200, depth: 9250 } } else { none }
    game.hit(repertoire.find(:drive, reply), 0, mark)
    game.land()

    :choosing(turn) = copy game.phase else panic("the rally is going")
    for kind in repertoire.rally_kinds {
      var struck = copy game
      struck.hit(repertoire.find(kind, turn), 0)
      var landed = copy struck
      landed.land()
      if landed.points[game.points.size..].any(it => commentary.call(it) == "Died in the corner") {
        return struck
      }
    }
  }
}

fn won_in_corner() -> Game {
  var game = struck_into_corner(Game(:short, :mabel))
  game.land()
  game
}

test "at 0–4, a new ball moves no button, and the buttons, the call and the heat are in sight" {
  set_time_limit(2m)
  (width, height) = each((568, 320), (320, 568), (375, 553), (1280, 700))
  var game = about_to_trail_by(4)
  game.land()
  tab = new_tab(device: touch_screen(width, height))
  open_game(tab, game)
  wait(1s)
  expect score(tab) == ["0", "4"]
  before = tab.bounding_boxes(css(".next button"))
  tab.tap("New ball")
  expect tab.bounding_boxes(css(".next button")) == before
  expect tab.is_visible(ball_changed)
  expect_in_sight(tab, call_parts, width, height)
}

test "between rallies, the longest call, the heat and the buttons are in sight on any screen" {
  set_time_limit(3m)
  tab = new_tab(device: touch_screen(1280, 800))
  open_game(tab, won_in_corner())
  wait(1s)
  tab.tap("New ball")
  for (width, height) in [
    (480, 320), (568, 320), (640, 360), (705, 320), (600, 593), (1024, 593), (320, 568), (375, 553),
    (360, 609), (414, 700),
  ] {
    tab.resize(width, height)
    expect tab.is_visible(ball_changed)
    expect_in_sight(tab, call_parts, width, height)
  }
}

test "a game that's lost on a small phone has all three buttons in sight" {
  set_time_limit(5m)
  (width, height) = each((320, 568), (375, 553), (480, 320))
  tab = new_game(device: touch_screen(width, height))
  for lost in 1..=5 {
    while is_your_turn(tab) {
      // This is the foot of the tin.
      tap_on(tab, :court, 500.0, 470.0)
      tab.tap("Hit")
      wait_for_pause(tab)
    }

    if lost < 5 { tab.tap("Next rally") }
    wait_for_pause(tab)
  }

  wait(1s)
  expect tab.texts(css(".next button")) == ["Replay", "Choose a rival", "Play again"]
  expect_in_sight(tab, three_buttons, width, height)
}

test "a finished game's buttons are in sight under the longest call and score, on any screen" {
  set_time_limit(10m)

  // One side is 11–10 up, and is about to serve. Mabel's name is the longest.
  game_ball = see_saw_game(:mabel, 21, each(Side.all))
  tab = new_tab(device: touch_screen(1280, 800))
  open_game(tab, struck_into_corner(game_ball))
  wait_for_pause(tab)
  wait(1s)
  expect tab.has_text(css(".final"), "12–10")

  var screens: List<(Int, Int)> = [
    (320, 568), (340, 568), (353, 568), (375, 553), (360, 609), (390, 640), (414, 700), (768, 1024),
  ]
  for width in [480, 568, 640, 704, 705, 844, 1366] {
    for height in [320, 360, 432, 433, 479, 592, 593, 768] {
      if width > height { screens.push((width, height)) }
    }
  }

  for (width, height) in screens {
    tab.resize(width, height)
    expect_in_sight(tab, three_buttons, width, height)
    buttons = tab.bounding_box(css(".next"))
    expect not tab.bounding_box(css(".verdict")).overlaps(buttons)
  }
}
