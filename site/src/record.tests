// The tests of the record: what counts as a result, and that each is saved exactly once.
import random
import test_tabs { BrowserTab, css, wait }
import ./playing {
  Device, has_stopped, is_playing, is_your_turn, leave_game, leave_if_playing, new_game, new_tab,
  one_loss, open_game, score, shown_heat, shown_record, tallies, throw_ball, throw_rallies,
  throw_rally, wait_for_pause,
}
import ./rules/game { Game }
import ./rules/samples { drive, give_up_rally, into_tin }

with test_tabs

test "the first screen plays on by itself, and records nothing" {
  set_time_limit(2m)
  tab = new_tab()
  wait(90s)
  expect tab.is_visible("Play Mabel") and tab.stored(:local, "record") is none
}

test "leaving is free before the first serve, and after it asks first and is one loss" {
  tab = new_game(rival: "Ines")
  tab.click("Leave the game")
  expect tab.is_visible("Play Ines") and tab.stored_keys(:local) == []

  tab.click("Play Ines")
  tab.click("Hit")
  wait_for_pause(tab)
  before = tab.screen()
  tab.click("Leave the game")
  expect tab.is_visible("It counts as a loss to Ines.")
  tab.click("Keep playing")
  expect tab.screen() == before and tab.stored(:local, "record") is none

  leave_game(tab)
  expect shown_record(tab) == one_loss
  tab.reload()
  expect shown_record(tab) == one_loss and tallies(tab) == ["Ines 0–1"]
}

test "a game that's left while its last ball is in the air is one loss" {
  set_time_limit(2m)
  tab = new_game()
  for _ in 0..4 {
    throw_rally(tab)
    tab.click("Next rally")
  }

  wait_for_pause(tab)
  throw_ball(tab)
  tab.click("Leave the game")
  wait(5s)
  expect tab.is_visible("It counts as a loss to Mabel.")
  tab.click("Leave")
  wait(5s)
  expect shown_record(tab) == one_loss
}

test "a game ends at five points, and goes on the record just once" {
  set_time_limit(120s)
  tab = new_game()
  for lost in 1..=5 {
    throw_rally(tab)
    expect score(tab) == ["0", "{lost}"] and tab.count(css(".points li")) == lost
    expect tab.is_visible("Game ball") == (lost == 4)
    if lost < 5 { tab.click("Next rally") }
  }

  expect tab.is_visible("Mabel wins the game, 5–0") and not tab.is_visible("Next rally")
  expect tab.texts(css(".points strong")) == ["0–5", "0–4", "0–3", "0–2", "0–1"]
  wait(5s)
  tab.click("Play again")
  expect score(tab) == ["0", "0"] and shown_heat(tab) == "20.0 °C"

  tab.reload()
  expect shown_record(tab) == one_loss
}

test "once a game is over, the page opens on the first screen, with it on the record once" {
  set_time_limit(2m)
  tab = new_game()
  throw_rallies(tab, 4)
  tab.click("Next rally")
  wait_for_pause(tab)
  throw_ball(tab)
  tab.reload()
  wait_for_pause(tab)
  expect tab.is_visible("Mabel wins the game, 5–0")
  for _ in 0..2 { tab.reload() }
  expect shown_record(tab) == one_loss
}

test "a game that's put back just after it was counted isn't played again" {
  tab = new_game()
  tab.click("Hit")
  ended = tab.stored(:local, "game")
  leave_game(tab)
  tab.store(:local, "game", ended)
  tab.reload()
  expect shown_record(tab) == one_loss
}

test "a saved record that can't be read counts as none" {
  tab = new_tab()
  tab.store(:local, "record", `{"results":{"noor":{"won":3,"lost":1}}}`)
  expect shown_record(tab) == ["You've won 3 and lost 1."]
  tab.store(:local, "record", "rubbish")
  tab.reload()
  expect shown_record(tab) == [] and tab.is_visible("Play Mabel")
}

test "a game ends as usual when the record has no room for another loss" {
  set_time_limit(2m)
  tab = new_game()
  tab.store(:local, "record", `{"results":{"mabel":{"won":2,"lost":72057594037927936}}}`)
  throw_rallies(tab, 5)
  expect tab.is_visible("Mabel wins the game, 5–0")
  for _ in 0..2 { tab.reload() }
  expect shown_record(tab) == ["You've won 2 and lost 72057594037927936."]
}

// Presses the main button, and returns true if that struck a game's first serve.
fn press_on(tab: BrowserTab) -> Bool {
  is_first_serve = shown_heat(tab) == "20.0 °C"
  if is_your_turn(tab) {
    if is_first_serve { tab.click("Hit") } else { throw_ball(tab) }
  } else if tab.is_enabled(css(".hit")) {
    tab.click(css(".hit"))
  }

  is_first_serve
}

test "however three tabs are played, left and reloaded, each game that was served counts once" {
  set_time_limit(5m)
  var rng = random.new(each(1, 2)), served = 0
  tabs = [new_tab(), new_tab(), new_tab()]
  for _ in 0..80 {
    tab = tabs[rng.below(3)]
    players = tabs.filter(is_playing)
    expect players.size <= 1
    player = players.first() else tab
    match rng.below(10) {
      0 => leave_if_playing(player)
      1 | 2 => {
        before = players.first().map(it => (score(it), shown_heat(it))) else ([], "")
        tab.reload()
        expect (score(tab), shown_heat(tab)) == before
      }
      3 | 4 => wait(2s)
      5 | 6 => if press_on(tab) { served += 1 }
      else => if press_on(player) { served += 1 }
    }

    wait(600ms)
  }

  for tab in tabs { leave_if_playing(tab) }
  expect served >= 3
  for tab in tabs {
    tab.reload()
    expect any won in 0..=served {
      shown_record(tab) == ["You've won {won} and lost {served - won}."]
    }
  }
}

test "a result that the browser had no room for isn't lost, or counted twice" {
  set_time_limit(2m)
  tab = new_game()
  throw_rally(tab)
  tab.set_storage_full(true)
  leave_game(tab)

  // Given room, a reload or the next game saves the result. Without it, a reload brings back the
  // game.
  (has_room, plays_again) = each((false, false), (true, false), (true, true))
  tab.set_storage_full(not has_room)
  if plays_again {
    for button in ["Noor", "Play Noor", "Hit"] { tab.click(button) }
  }

  tab.reload()
  tab.set_storage_full(false)
  expect is_playing(tab) == (plays_again or not has_room)
  leave_if_playing(tab)
  tab.reload()
  expect shown_record(tab) == (if plays_again { one_loss + one_loss } else { one_loss })
}

fn says_unsaved(tab: BrowserTab) -> Bool {
  tab.has_text(css("body"), "Your changes couldn't be saved on this device.")
}

fn serve_to(tab: BrowserTab, rival: Str) {
  for button in [rival, "Play {rival}", "Hit"] { tab.click(button) }
}

fn serve_and_leave(tab: BrowserTab, rival: Str) {
  serve_to(tab, rival)
  leave_game(tab)
}

test "once there's room, waiting results are saved beside another tab's, and the notice goes" {
  set_time_limit(2m)
  first = new_tab()
  first.set_storage_full(true)
  serve_and_leave(first, "Mabel")
  expect says_unsaved(first) and tallies(first) == ["Mabel 0–1"]
  first.set_storage_full(false)

  second = new_tab()
  serve_and_leave(second, "Noor")
  second.close()
  expect tallies(first) == ["Mabel 0–1", "Noor 0–1"]

  for _ in 0..3 { serve_and_leave(first, "Ines") }
  expect not says_unsaved(first) and tallies(first) == ["Mabel 0–1", "Noor 0–1", "Ines 0–3"]
  first.reload()
  expect tallies(first) == ["Mabel 0–1", "Noor 0–1", "Ines 0–3"]
}

test "a result that's waiting is saved once, as its tab reloads or closes" {
  set_time_limit(2m)
  var tab = new_tab()
  tab.set_storage_full(true)
  serve_and_leave(tab, "Mabel")
  tab.set_storage_full(false)
  closes = each(false, true)
  if closes {
    tab.close()
    tab = new_tab()
  }

  for _ in 0..2 {
    tab.reload()
    expect tallies(tab) == ["Mabel 0–1"] and not says_unsaved(tab)
  }
}

test "a stored record and a waiting result open as their sum, after any reload and in any tab" {
  set_time_limit(2m)
  tab = new_tab()
  tab.store(:local, "record", `{"results":{"noor":{"won":2,"lost":1}},"latest_game":"b"}`)
  tab.store(:session, "waiting", `[{"game_id":"a","rival":"ines","winner":"you","is_shared":true}]`)
  for _ in 0..2 {
    tab.reload()
    expect tallies(tab) == ["Noor 2–1", "Ines 1–0"]
  }

  expect tallies(new_tab()) == ["Noor 2–1", "Ines 1–0"]
}

// It's 4–0, and Mabel's return is on its way to the tin.
fn about_to_win() -> Game {
  var game = Game(:short, :mabel)
  for _ in 0..4 {
    drive(edit game, 1)
    give_up_rally(edit game)
  }

  drive(edit game, 1)
  game.hit(into_tin, 0)
  game
}

test "a win that's waiting counts once, though another tab has finished that game and one more" {
  set_time_limit(2m)
  first = new_tab()
  open_game(first, about_to_win())
  first.set_storage_full(true)
  wait_for_pause(first)
  expect says_unsaved(first)
  first.set_storage_full(false)

  second = new_tab()
  wait_for_pause(second)
  for (tab, rival) in [(second, "Noor"), (first, "Ines")] {
    tab.click("Choose a rival")
    serve_and_leave(tab, rival)
  }

  for tab in [first, second] {
    tab.reload()
    expect tallies(tab) == ["Mabel 1–0", "Noor 0–1", "Ines 0–1"]
  }
}

test "a result that's waiting is saved at a later rally's serve, in a game that can't be kept" {
  set_time_limit(2m)
  tab = new_tab()
  tab.set_storage_full(true)
  serve_and_leave(tab, "Mabel")
  tab.click("Play Mabel")
  throw_rallies(tab, 1)
  expect says_unsaved(tab)
  tab.set_storage_full(false)
  other = new_tab()
  serve_to(other, "Noor")

  tab.click("Next rally")
  wait_for_pause(tab)
  leave_if_playing(other)
  expect tallies(other) == ["Mabel 0–1", "Noor 0–1"] and not says_unsaved(tab)
}

// This uses up Chromium's real quota. Unlike `set_storage_full`, it leaves a tab its own storage,
// and allows a write that takes no more room. Call it as the page opens, since Stet later stores a
// key of its own that can't be measured from here.
fn fill_storage(tab: BrowserTab) {
  tab.set_reduced_motion(true)
  used = tab.stored_keys(:local).sum(key => key.size + (tab.stored(:local, key)?.size else 0))
  tab.store(:local, "filler", "x".repeat(5 * 1024 * 1024 - "filler".size - used))
}

test "a result still waits after a reload that comes before there's room" {
  set_time_limit(2m)
  tab = new_tab()
  fill_storage(tab)
  serve_and_leave(tab, "Mabel")
  tab.reload()
  expect says_unsaved(tab) and tallies(tab) == ["Mabel 0–1"]
  tab.store(:local, "filler", none)
  tab.close()
  expect tallies(new_tab()) == ["Mabel 0–1"]
}

test "a result that only changes a digit needs no more room" {
  set_time_limit(2m)
  tab = new_tab()
  latest = `"latest_game":"824d7f46-fe6b-416a-9e18-b63c7efae6c3"`
  tab.store(:local, "record", `{"results":{"mabel":{"won":0,"lost":1}},` + latest + `}`)
  fill_storage(tab)
  serve_and_leave(tab, "Mabel")
  expect not says_unsaved(tab) and tallies(new_tab()) == ["Mabel 0–2"]
}

// No game is played out, so each is a loss.
type Step = serve | leave | fill | make_room | reload | close

const steps: List<Step> = [
  :serve, :serve, :serve, :leave, :leave, :leave, :fill, :fill, :make_room, :reload, :close,
]

// Its pictures are quick to draw, and its first screen is still.
const small = Device { width: 480, height: 320, reduces_motion: true }

// Returns true if it began a game. Play may take over another tab's instead.
fn try_to_serve(tab: BrowserTab, rival: Rival) -> Bool {
  if has_stopped(tab) { tab.click("Play here") }
  if is_playing(tab) { return false }
  for button in [rival.first_name, "Play {rival.first_name}"] { tab.click(button) }
  if is_playing(tab) { return false }
  tab.click("Hit")
  true
}

test "however storage fills and three tabs come and go, each game that was served counts once" {
  set_time_limit(10m)
  var rng = random.new(each(1..=3)), served = [0, 0, 0], is_full = false
  var tabs = List.filled_by(3, _ => new_tab(device: small))
  for _ in 0..50 {
    (at, step) = (rng.below(3), steps[rng.below(steps.size)])

    // A result may be lost if its page goes while nothing at all can be stored.
    if step is not :serve | :leave {
      is_full = step == :fill
      for tab in tabs { tab.set_storage_full(is_full) }
    }

    match step {
      :serve => {
        rival = rng.below(3)
        if not try_to_serve(tabs[at], Rival.all[rival]) { continue }
        served[rival] += 1
        expect is_full or not says_unsaved(tabs[at])
      }
      :leave => for tab in tabs { leave_if_playing(tab) }
      :reload => tabs[at].reload()
      :close => {
        tabs[at].close()
        tabs[at] = new_tab(device: small)
      }
      :fill | :make_room => {}
    }
  }

  for tab in tabs { tab.set_storage_full(false) }
  for tab in tabs { tab.close() }
  last = new_tab()
  leave_if_playing(last)
  var expected = List<Text>()
  for i, count in served {
    if count > 0 { expected.push("{Rival.all[i].first_name} 0–{count}") }
  }

  expect served.sum() >= 3 and tallies(last) == expected
}
