import test_tabs { BrowserTab, css, wait }
import ../playing {
  click_on, is_your_turn, leave_game, line_up_fault, new_game, new_tab, open_game, shown_heat,
  stored_game, throw_rally, touch_screen, wait_for_best_reply, wait_for_pause,
}
import ../rules/game { Bookmark, Game }
import ../rules/repertoire
import ../rules/rivals { Rival }
import ../rules/samples { drive, game_with_habit, give_up_rally }

with test_tabs

test "the thermometer names the ball by the heat that it shows" {
  set_time_limit(2m)
  tab = new_tab()
  for (heat, words) in [
    (249, "Cold ball 24.9 °C"), (250, "Warm ball 25.0 °C"), (319, "Warm ball 31.9 °C"),
    (320, "Lively ball 32.0 °C"), (399, "Lively ball 39.9 °C"), (400, "Hot ball 40.0 °C"),
  ] {
    bookmark = Bookmark { ..Game(:short, :mabel).bookmark(), heat }
    open_game(tab, Game.resume(bookmark) else panic("a serve may be at any heat"))
    expect tab.texts(css(".thermometer span")).join(" ") == words
  }
}

fn threat(tab: BrowserTab) -> Text { tab.texts(css(".threat")).join("") }

// The line is blank after a change, and then says this.
fn expect_threat_to_become(tab: BrowserTab, words: Str) {
  expect threat(tab) == ""
  wait_for_best_reply()
  expect threat(tab) == words
}

test "her best reply follows the mark, and is never shown for an earlier one" {
  tab = new_game(rival: "Noor")
  wait_for_best_reply()
  expect threat(tab) == "Her best reply: Kill, 5% winner."
  before = tab.texts(css(".aim, .odds li, [aria-pressed='true']"))

  click_on(tab, :court, 960.0, 780.0)
  expect_threat_to_become(tab, "Her best reply: Drop, 100% winner.")
  expect tab.texts(css(".aim, .odds li, [aria-pressed='true']")) == before

  tab.click("Clear mark")
  expect_threat_to_become(tab, "Her best reply: Kill, 5% winner.")
}

test "her best reply is never shown for a mark that was cleared while it was being worked out" {
  set_time_limit(2m)
  tab = new_game(rival: "Noor")
  click_on(tab, :court, 960.0, 780.0)
  wait(each(40ms, 83ms))
  tab.press("c")
  for _ in 0..20 {
    expect threat(tab) is "" | "Her best reply: Kill, 5% winner."
    wait(5ms)
  }

  expect threat(tab) == "Her best reply: Kill, 5% winner."
}

test "her best reply follows the shot, and there's none for a fault or while the ball is in play" {
  tab = new_game()
  click_on(tab, :court, 280.0, 480.0)
  tab.click("Lob serve")
  expect tab.is_visible("Wait: 0.5 m from the left, 0.5 m from the front")
  expect_threat_to_become(tab, "None of her replies wins.")
  for key in ["w", "up"] {
    tab.press(key)
    expect threat(tab) == ""
    wait_for_best_reply()
    expect threat(tab) != ""
  }

  line_up_fault(tab)
  expect_threat_to_become(tab, "")

  tab.click("Lob serve")
  expect_threat_to_become(tab, "None of her replies wins.")
  tab.click("Hit")
  expect_threat_to_become(tab, "")
}

// What the line should have said, found by making the last shot a true hit and playing every reply.
fn threat_by_hand(struck: Game) -> Text {
  var bookmark = struck.bookmark()
  bookmark.hits[bookmark.hits.size - 1].luck = 0
  bookmark.is_in_air = false
  game = Game.resume(bookmark) else panic("the shot can be played")
  :choosing(hers) = game.phase else return ""

  var words: Text = "None of her replies wins.", most = 0
  for kind in repertoire.rally_kinds {
    reply = repertoire.find(kind, hers)
    winners = List.filled_by(20, luck => hers.play(reply, luck)).count(it => it.outcome == :winner)
    if winners <= most { continue }
    most = winners
    words = "Her best reply: {kind.label}, {5 * winners}% winner."
  }

  words
}

test "in a rally, her best reply has just the odds that were shown, after a true hit" {
  set_time_limit(2m)
  tab = new_game()
  var said = Set<Text>()
  for (shot, x, y) in [
    ("Drive", 500.0, 485.0), ("Lob", 900.0, 770.0), ("Boast", 100.0, 770.0),
    ("Cross", 290.0, 485.0),
  ] {
    open_game(tab, game_with_habit())
    click_on(tab, :court, x, y)
    tab.click(shot)
    wait_for_best_reply()
    words = threat(tab)
    tab.click("Hit")
    expect words == threat_by_hand(stored_game(tab))
    _ = said.add(words)
  }

  expect said.size >= 3
}

fn expectation(tab: BrowserTab) -> List<Text> {
  expect is_your_turn(tab)
  tab.texts(css(".expectation"))
}

const straight_and_long: List<Text> = ["Noor expects it straight and long."]

test "she's said to expect a drive after the third, and not while it's only lined up" {
  tab = new_game()
  var game = Game(:short, :noor)
  drive(edit game, 6)
  open_game(tab, game)
  expect tab.attribute("Drive", "aria-pressed") == "true" and expectation(tab) == []

  drive(edit game, 2)
  open_game(tab, game)
  expect expectation(tab) == straight_and_long
  tab.click("Boast")
  expect expectation(tab) == straight_and_long
}

test "what she expects isn't said at your serve, but is on your turn after that" {
  tab = new_game()
  var game = game_with_habit()
  drive(edit game, 1)
  give_up_rally(edit game)
  open_game(tab, game)
  expect tab.is_visible("Your serve") and expectation(tab) == []
  for button in ["Lob serve", "Hit"] { tab.click(button) }
  wait_for_pause(tab)
  expect expectation(tab) == straight_and_long
}

test "what she expects is said as you return her serve, and is forgotten in a new game" {
  set_time_limit(2m)
  tab = new_game()
  open_game(tab, game_with_habit())
  throw_rally(tab)
  tab.click("Next rally")
  wait_for_pause(tab)
  expect expectation(tab) == straight_and_long

  leave_game(tab)
  for button in ["Noor", "Play Noor", "Hit"] { tab.click(button) }
  wait_for_pause(tab)
  expect expectation(tab) == []
}

test "in a game of kills against each rival, every one is hard and warms the ball" {
  set_time_limit(5m)
  tab = new_game(rival: each(Rival.all).first_name)
  var kills = 0
  while tab.count(css(".final")) == 0 {
    if not is_your_turn(tab) {
      tab.click("Next rally")
    } else if tab.is_visible("Your serve") {
      tab.click("Hit")
    } else {
      tab.click("Kill")
      expect tab.value("Strength").to_int() is some(60..=100)
      before = tenths_of_a_degree(tab)
      tab.click("Hit")
      expect tenths_of_a_degree(tab) >= min(before + 12, 450)
      kills += 1
    }

    wait_for_pause(tab)
  }

  expect kills >= 5
}

fn tenths_of_a_degree(tab: BrowserTab) -> Int {
  shown_heat(tab).replace(".", "").replace(" °C", "").to_int() else panic("the heat is a number")
}

// The slider's thumb, the number beside it, the shot that's lit and the odds of a fault.
fn strength_and_shot(tab: BrowserTab) -> List<Text> {
  [tab.value("Strength")] + tab.texts(css("[aria-pressed='true'], .number, .odds .fault"))
}

// Returns true if that scrolled the page, which moves the slider from under the finger.
fn swipe_slider(tab: BrowserTab, right: F64, down: F64) -> Bool {
  before = tab.bounding_box("Strength")
  tab.finger_down("Strength", 20.0, before.height / 2.0)
  tab.finger_move("Strength", 20.0 + right, before.height / 2.0 + down)
  tab.finger_up()
  tab.bounding_box("Strength") != before
}

test "a scroll from the slider leaves the shot alone, and a sideways drag or a tap sets it" {
  set_time_limit(2m)
  tab = new_game(device: touch_screen(375, 553))
  expect swipe_slider(tab, 0.0, -100.0)
  expect strength_and_shot(tab) == ["55", "Hard serve", "55", "Fault 0%"]

  expect not swipe_slider(tab, tab.bounding_box("Strength").width - 20.0, 0.0)
  dragged = strength_and_shot(tab)
  expect dragged[..2] == ["100", "100"]
  expect swipe_slider(tab, 0.0, -100.0) and strength_and_shot(tab) == dragged

  tab.scroll_by(css(".panel"), 0.0, -500.0)
  tab.tap("Hard serve")
  expect not swipe_slider(tab, 0.0, 0.0)
  expect strength_and_shot(tab) == ["7", "7", "Fault 100%"]
}

// A finger lands on the part and slides. If it's late, another has already begun to scroll.
fn swipe(tab: BrowserTab, part: Str, right: F64, down: F64, is_late: Bool) {
  if is_late {
    tab.finger_down(css(".prospect"), 300.0, 5.0, finger: 2)
    tab.finger_move(css(".prospect"), 300.0, 5.0 + down / 2.0, finger: 2)
  }

  y = min(tab.bounding_box(part).height / 2.0, 100.0)
  x = if part == css("#plan") { 110.0 } else { 20.0 }
  tab.finger_down(part, x, y)
  tab.finger_move(part, x + right, y + down)
  tab.finger_up()
  if is_late { tab.finger_up(finger: 2) }
}

test "no touch that scrolls the page changes the shot, wherever it lands and however it slants" {
  set_time_limit(5m)
  part: Text = each("Strength", "Hard serve", "Clear mark", "Hit", css("#plan"))
  tab = new_game(device: touch_screen(375, 553))
  for key in ["2", "i"] { tab.press(key) }
  is_set_by_hand = each(false, true)
  if is_set_by_hand { tab.press("w") }
  wait_for_best_reply()
  lined_up = tab.screen()

  for (right, is_late) in [(0.0, false), (40.0, false), (0.0, true), (100.0, true)] {
    for down in [-64.0, 64.0] {
      before = tab.bounding_box("Hit")
      swipe(tab, part, right, down, is_late)
      wait_for_best_reply()
      expect tab.bounding_box("Hit") != before and tab.screen() == lined_up
    }
  }
}
