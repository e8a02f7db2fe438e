import test_tabs { BrowserTab, becomes_true, css, wait }
import ./playing {
  aim, is_your_turn, lit, new_game, new_tab, one_loss, shown_heat, shown_record, tallies,
  throw_ball, throw_rally, touch_screen, wait_for_pause,
}

with test_tabs

test "README.md's first rally goes as it says" {
  set_time_limit(2m)
  tab = new_game()
  expect lit(tab) == ["Hard serve"]
    and tab.value("Strength") == "55"
    and shown_heat(tab) == "20.0 °C"
  expect tab.texts(css(".odds li")) == ["Winner 0%", "Returned 100%", "Fault 0%"]
  for _ in 0..2 { tab.press("shift+down") }
  expect tab.is_visible("Fault 35%")
  for key in ["1", "space"] { tab.press(key) }
  expect shown_heat(tab) == "21.0 °C"

  wait_for_pause(tab)
  expect lit(tab) == ["Drive"]
  while is_your_turn(tab) {
    for key in ["4", "space"] { tab.press(key) }
    wait_for_pause(tab)
  }

  expect tab.count(css(".points li")) == 1
    and tab.is_visible("Replay")
    and tab.is_visible("Next rally")
}

test "the rival and the length that are chosen are the ones played" {
  tab = new_tab()
  wait(8s)
  tab.click("Ines")
  tab.click("First to 11")
  tab.click("Play Ines")
  expect tab.texts(css(".tally .name")) == ["You", "Ines"]
    and tab.texts(css(".stakes")) == ["First to 11"]

  // The rally on the first screen has left nothing behind.
  expect tab.is_visible("Your serve") and shown_heat(tab) == "20.0 °C"
}

test "a game against Ines is called, recorded and played again in her name" {
  set_time_limit(120s)
  tab = new_game(rival: "Ines")
  for lost in 1..=5 {
    throw_rally(tab)
    expect tab.is_visible("Ines's point")
    if lost < 5 { tab.click("Next rally") }
  }

  expect tab.is_visible("Ines wins the game, 5–0")
  tab.click("Play again")
  expect tab.texts(css(".tally .name")) == ["You", "Ines"]
  tab.click("Leave the game")
  expect shown_record(tab) == one_loss and tallies(tab) == ["Ines 0–1"]
}

type Motion = ball_in_air | rival_about_to_serve | replay

fn set_going(tab: BrowserTab, motion: Motion) {
  match motion {
    :ball_in_air => throw_ball(tab)
    :rival_about_to_serve | :replay => {
      throw_rally(tab)
      tab.click(if motion == :replay { "Replay" } else { "Next rally" })
    }
  }
}

test "whatever is moving waits while a dialog covers it, and goes on afterward" {
  set_time_limit(2m)
  tab = new_game()
  set_going(tab, each(Motion.all))
  tab.click(each("Leave the game", "How to play"))
  covered = tab.texts(css(".stage, .panel"))
  wait(5s)
  expect tab.texts(css(".stage, .panel")) == covered
  tab.press("escape")
  expect becomes_true(5s, () => tab.texts(css(".stage, .panel")) != covered)
}

test "turning the sound off is remembered, and doesn't take Space from the game" {
  tab = new_game()
  tab.click("Turn sound off")
  tab.press("space")
  expect tab.is_visible("The ball is in play")
  tab.reload()
  expect tab.is_visible("Turn sound on")
}

test "on a phone, the court and Hit fit on one screen, and a finger aims" {
  tab = new_tab(device: touch_screen(390, 664))
  expect not tab.overflows_horizontally(css("html"))
  tab.tap("Play Mabel")
  wait(1s)
  hit = tab.bounding_box("Hit")
  expect tab.bounding_box(css("#court")).y == 0.0 and hit.y + hit.height <= 664.0
  expect tab.bounding_box(css(".thermometer")).y >= 312.0
  expect tab.is_visible("Click or drag on a wall to aim")
  tab.finger_down(css("#court"), 195.0, 130.0)
  tab.finger_up()
  expect aim(tab) == "Aim: front wall, 2.0 m up, 3.2 m from the left"
  expect not tab.is_visible("Click or drag on a wall to aim")
  expect not tab.overflows_horizontally(css("html"))
}

test "nothing that's pressed at random breaks the page" {
  set_time_limit(2m)
  new_game().run_random_steps(60)
}

test "resting the pointer on a named shot says what it is" {
  tab = new_game()
  tab.hover("Lob serve")
  wait(1s)
  expect tab.is_visible("High, and gentle on the ball")
  tab.click("Hit")
  expect ["Boast", "Kill"].map(name => tab.attribute(name, "data-tip") else "")
    == ["Off the nearer side wall", "Hard, even when that's risky"]
}
