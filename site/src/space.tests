import test_tabs { BrowserTab, css, role }
import ./playing {
  ball_changed, click_on, is_your_turn, line_up_fault, new_game, new_tab, no_mark, one_loss,
  open_game, score, shown_heat, shown_mark, shown_record, stored_game, throw_rallies, throw_rally,
  wait_for_pause,
}
import ./rules/game { Game }
import ./rules/samples { about_to_trail_by, drive }

with test_tabs

test "Space that's held or hammered plays one ball" {
  tab = new_game()
  tab.press("space")
  tab.key_down("space")
  expect shown_heat(tab) == "21.0 °C"
  wait_for_pause(tab)
  tab.key_repeat("space")
  expect is_your_turn(tab)
}

test "Space hits after a named shot is clicked, and then starts one rally" {
  tab = new_game()
  tab.click("Lob serve")
  click_on(tab, :court, 500.0, 469.0)
  tab.focus("Lob serve")
  tab.press("space")
  wait_for_pause(tab)
  expect score(tab) == ["0", "1"]
  tab.press("space")
  tab.press("space")
  expect not tab.is_visible("Next rally") and score(tab) == ["0", "1"]
}

test "Space starts the next rally after a new ball, whichever button had the focus" {
  set_time_limit(2m)
  tab = new_game()
  throw_rally(tab)
  (button, key) = each(("Replay", "n"), ("Next rally", "n"), ("New ball", "space"))
  tab.focus(button)
  tab.press(key)
  expect tab.is_visible(ball_changed)
  tab.press("space")
  expect tab.is_visible("Mabel's serve") and shown_heat(tab) == "20.0 °C"
}

test "Space starts the next rally after a click on New ball while it's disabled" {
  set_time_limit(2m)
  tab = new_game()
  throw_rally(tab)
  for button in ["New ball", "Next rally"] { tab.click(button) }
  throw_rally(tab)
  (row, button) = (tab.bounding_box(css(".next")), tab.bounding_box(css(".next :disabled")))
  tab.point_at(css(".next"), button.x - row.x + 20.0, 20.0)
  tab.pointer_down()
  tab.pointer_up()
  tab.press("space")
  expect tab.is_visible("Mabel's serve")
}

fn tab_to(tab: BrowserTab, button: Str) {
  for _ in 0..20 {
    tab.press("tab")
    if tab.is_focused(role(:button, button)) { return }
  }

  panic("Tab doesn't reach {button}")
}

fn is_still_to_serve(tab: BrowserTab) -> Bool {
  tab.is_visible("Your serve") and shown_heat(tab) == "20.0 °C" and score(tab) == ["0", "0"]
}

test "Space presses a named shot or Clear mark that's tabbed to, and hits after a click" {
  set_time_limit(2m)
  tab = new_game()
  tab_to(tab, "Lob serve")
  tab.press("space")
  expect tab.attribute("Lob serve", "aria-pressed") == "true" and is_still_to_serve(tab)

  tab.press("i")
  tab_to(tab, "Clear mark")
  tab.press("space")
  expect shown_mark(tab) == no_mark and is_still_to_serve(tab)

  tab.click("Hard serve")
  tab.press("space")
  expect tab.is_visible("The ball is in play")
}

test "Space hits after a click on the court, though a named shot had been tabbed to" {
  tab = new_game()
  tab_to(tab, "Lob serve")
  click_on(tab, :court, 500.0, 320.0)
  tab.press("space")
  expect tab.is_visible("The ball is in play") and shown_heat(tab) == "21.0 °C"
  expect stored_game(tab).rally.map(it => it.shot.strength) == [55]
}

test "Space presses Replay that's tabbed to, and each of a finished game's buttons" {
  set_time_limit(3m)
  tab = new_game()
  throw_rally(tab)
  tab_to(tab, "Replay")
  tab.press("space")
  expect tab.texts(css(".caption")) == ["Replay"]
  expect score(tab) == ["0", "1"] and tab.is_enabled("New ball")

  tab.click("Next rally")
  throw_rallies(tab, 4)
  over = tab.screen()
  tab.press("space")
  expect tab.screen() == over and score(tab) == ["0", "5"]
  tab_to(tab, "Replay")
  tab.press("space")
  expect tab.texts(css(".caption")) == ["Replay"]
  tab_to(tab, "Play again")
  tab.press("space")
  expect is_still_to_serve(tab) and shown_record(new_tab()) == one_loss

  throw_rallies(tab, 5)
  tab_to(tab, "Choose a rival")
  tab.press("space")
  expect shown_record(tab) == ["You've won 0 and lost 2."]
}

type Pause = serve | return_shot | between_rallies | game_over

// Opens the page afresh at that pause, with a mark if it's your turn.
fn open_at(tab: BrowserTab, pause: Pause) {
  var game = Game(:short, :mabel)
  match pause {
    :serve => {}
    :return_shot => drive(edit game, 2)
    :between_rallies => game = about_to_trail_by(1)
    :game_over => game = about_to_trail_by(5)
  }

  for key in ["record", "is_muted"] { tab.store(:local, key, none) }
  open_game(tab, game)
  wait_for_pause(tab)
  tab.press("i")
}

test "held or not, Space does just what Enter does on every button that Tab reaches" {
  set_time_limit(10m)
  (tab, pause) = (new_game(), each(Pause.all))
  tab.resize(568, 320)
  open_at(tab, pause)
  names = tab.texts(css(".panel button:enabled:not(.icon)"))
    + ["Turn sound off", "How to play", "Leave the game"]
  expect names.size == tab.count(css(".panel button:enabled"))
  for i, name in names {
    open_at(tab, pause)
    tab_to(tab, name)
    tab.press("enter")
    entered = tab.screen()

    open_at(tab, pause)
    tab_to(tab, name)
    tab.key_down("space")
    for _ in 0..i % 2 { tab.key_repeat("space") }
    tab.key_up("space")
    expect tab.screen() == entered
  }
}

test "after a click or a tap, Space goes on with the game, until Tab comes back to that button" {
  set_time_limit(5m)
  (pause, button, next) = each(
    (Pause.serve, "Lob serve", "The ball is in play"),
    (Pause.serve, "Clear mark", "The ball is in play"),
    (Pause.between_rallies, "Replay", "Mabel's serve"),
  )
  tab = new_game()
  for is_tapped in [false, true] {
    open_at(tab, pause)
    tab_to(tab, "Leave the game")
    if is_tapped { tab.tap(button) } else { tab.click(button) }
    if is_tapped {
      for tool in ["How to play", "Back to the court"] { tab.tap(tool) }
    }

    tab.press("space")
    expect tab.is_visible(next)
  }

  open_at(tab, pause)
  tab.click(button)
  tab.press("i")
  tab.press("shift+tab")
  tab_to(tab, if button == "Replay" { "Stop" } else { button })
  tab.press("space")
  expect not tab.is_visible(next)
}

test "Space that's still held from a shot presses nothing that has the focus by then" {
  set_time_limit(5m)
  (lost, button) = each((0, "Next rally"), (0, "New ball"), (0, "Replay"), (4, "Play again"))
  tab = new_game()
  throw_rallies(tab, lost)
  if lost > 0 { tab.click("Next rally") }
  wait_for_pause(tab)
  line_up_fault(tab)
  tab.key_down("space")
  wait_for_pause(tab)
  called = tab.screen()

  tab.focus(button)
  tab.key_repeat("space")
  tab.key_up("space")
  expect tab.screen() == called
}
