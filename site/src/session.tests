import test_tabs { BrowserTab, css, wait }
import ./playing {
  breaths, is_your_turn, leave_game, new_game, new_tab, score, shown_record, tallies, throw_rallies,
  throw_rally, wait_for_pause,
}

with test_tabs

test "a feeble serve loses one point, with its reason, and then the rival serves" {
  tab = new_game()
  tab.type("Strength", "1")
  tab.click("Hit")
  wait_for_pause(tab)
  wait(10s)
  expect score(tab) == ["0", "1"]
  expect tab.texts(css(".verdict p"))
    == ["Mabel's point", "Your serve missed the far back quarter."]
  expect tab.texts(css(".points li > *"))
    == ["0–1", "Your serve missed the far back quarter.", "1 shot"]

  tab.click("Next rally")
  expect tab.is_disabled("Hit")
  wait_for_pause(tab)
  expect is_your_turn(tab) and tab.is_visible("Drop") and score(tab) == ["0", "1"]
}

test "a serve that's just above the line is sometimes good, and sometimes a fault" {
  set_time_limit(2m)
  tab = new_game()
  var good = 0, faults = 0
  while good == 0 or faults == 0 {
    // Fair draws would all go one way this many times just once in 400,000.
    expect good + faults < 30
    for key in ["shift+down", "shift+down"] { tab.press(key) }
    expect tab.texts(css(".odds li")) == ["Winner 0%", "Returned 65%", "Fault 35%"]
    tab.click("Hit")
    wait_for_pause(tab)
    if tab.is_visible("Your serve didn't clear the service line.") {
      faults += 1
    } else {
      good += 1
    }

    leave_game(tab)
    tab.click("Play Mabel")
  }
}

test "a game to 11 is played to 11, and so is the one after it" {
  set_time_limit(3m)
  tab = new_tab()
  for button in ["First to 11", "Play Mabel"] { tab.click(button) }
  throw_rallies(tab, 11)
  expect tab.is_visible("Mabel wins the game, 11–0")
  tab.click("Play again")
  expect tab.texts(css(".stakes")) == ["First to 11"]
}

fn winner_percent(tab: BrowserTab) -> Int {
  words = tab.texts(css(".odds .winner")).join("")
  words.replace("Winner ", "").replace("%", "").to_int() else panic("the odds are shown")
}

// Drops when that may win, and otherwise plays across the court. Returns the chance of a winner.
fn play_well(tab: BrowserTab) -> Int {
  tab.press("4")
  if winner_percent(tab) < 20 { tab.press("2") }
  chance = winner_percent(tab)
  tab.press("space")
  wait_for_pause(tab)
  chance
}

test "a game can be won by following the odds, and a sure winner never comes back" {
  set_time_limit(5m)
  tab = new_game()
  tab.resize(900, 640)
  var rallies = 0
  loop {
    wait_for_pause(tab)
    while is_your_turn(tab) {
      if play_well(tab) == 100 { expect tab.is_visible("Your point") }
    }

    rallies += 1
    expect score(tab).sum(points => points.to_int() else panic("a score is a number")) == rallies
    expect tab.count(css(".points li")) == rallies
    if not tab.is_visible("Next rally") { break }

    // Hit takes the place of Next rally, and mustn't take the second click.
    is_yours = tab.is_visible("Your point")
    tab.double_click("Next rally")
    expect tab.is_visible(if is_yours { "Your serve" } else { "Mabel's serve" })
  }

  expect tab.texts(css(".final")) == ["You win the game, {score(tab).join("–")}"]
  tab.click("Choose a rival")
  expect shown_record(tab) == ["You've won 1 and lost 0."] and tallies(tab) == ["Mabel 1–0"]
  expect tab.is_checked("Mabel")
}

test "each player's own running costs her breath, and a new rally restores it" {
  tab = new_game()
  tab.click("Hit")
  wait_for_pause(tab)

  // Mabel has only stepped in and back, while you've been to the T and then run for her reply.
  expect breaths(tab) is [yours, hers] and yours < hers < 100
  throw_rally(tab)
  tab.click("Next rally")
  expect breaths(tab) == [100, 100]
}
