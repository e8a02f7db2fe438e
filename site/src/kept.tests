import test_tabs { BrowserTab, TestColor, css, open_tab, wait }
import ./playing {
  is_your_turn, new_game, score, shown_record, throw_ball, throw_rallies, throw_rally,
  wait_for_pause,
}
import ./rules/court { Place }

with test_tabs

const one_loss: List<Text> = ["You've won 0 and lost 1."]

fn kept_game(tab: BrowserTab) -> Game {
  kept = json.decode<KeptGame>(tab.stored(:local, "game") else panic("a game is kept"))
  Game.resume(kept.bookmark) else panic("the kept game can be read")
}

// The plan is laid out 400 wide, and its floor starts at (120, 82), at 25 pixels to the meter.
fn color_on_plan(tab: BrowserTab, place: Place) -> TestColor {
  scale = tab.bounding_box(css("#plan")).width / 400.0
  (x, y) = (120.0 + F64(place.across) / 40.0, 82.0 + F64(place.depth) / 40.0)
  tab.color_at(css("#plan"), x * scale, y * scale)
}

test "a reload comes back to the same turn, and later to the same points and replay" {
  set_time_limit(2m)
  tab = open_tab("/")
  tab.set_frame_rate(5)
  for button in ["Noor", "First to 11", "Play Noor"] { tab.click(button) }
  throw_rally(tab)
  tab.click("Next rally")
  wait_for_pause(tab)
  :choosing(turn) = kept_game(tab).phase else panic("it's your turn")
  places = [turn.striker.place, turn.receiver.place, turn.ball.place()]
  before = (tab.screen(), breaths(tab), places.map(place => color_on_plan(tab, place)))

  tab.reload()
  expect (tab.screen(), breaths(tab), places.map(place => color_on_plan(tab, place))) == before
  expect is_your_turn(tab) and score(tab) == ["0", "1"]
  expect tab.texts(css(".tally .name, .stakes")) == ["You", "First to 11", "Noor"]
  expect tab.attribute("Drive", "aria-pressed") == "true"

  throw_rally(tab)
  called = tab.screen()
  tab.reload()
  expect tab.screen() == called and tab.browser_messages() == []
  expect tab.texts(css(".points strong, .points small")) == ["0–2", "2 shots", "0–1", "1 shot"]

  // Your shot took under half a second, so it takes her serve to make the replay this long.
  tab.click("Replay")
  wait(1s)
  expect tab.texts(css(".caption")) == ["Replay"]
  wait(5s)
  expect tab.screen() == called
}

fn breaths(tab: BrowserTab) -> List<Text?> {
  ["you", "rival"].map(side => tab.attribute(css(".tally.{side} meter"), "value"))
}

test "a serve that's reloaded in the air isn't offered again, and loses one point" {
  tab = new_game()
  throw_ball(tab)
  struck = tab.texts(css(".degrees"))
  tab.reload()
  expect tab.is_visible("The ball is in play") and tab.is_disabled("Hit")
  expect score(tab) == ["0", "0"] and tab.texts(css(".degrees")) == struck
  wait_for_pause(tab)
  expect score(tab) == ["0", "1"]
  tab.reload()
  wait(5s)
  expect score(tab) == ["0", "1"] and tab.is_visible("Mabel's point")
}

test "once a game is over, the page opens on the first screen, with it on the record once" {
  set_time_limit(2m)
  tab = new_game()
  throw_rallies(tab, 4)
  tab.click("Next rally")
  wait_for_pause(tab)
  throw_ball(tab)
  tab.reload()
  wait_for_pause(tab)
  expect tab.is_visible("Mabel wins the game, 5–0")
  for _ in 0..2 { tab.reload() }
  expect shown_record(tab) == one_loss
}

test "a kept game that can't be read opens the first screen, and leaves the record alone" {
  set_time_limit(2m)
  tab = new_game()
  record = `{"results":{"mabel":{"won":0,"lost":1}}}`
  tab.store(:local, "record", record)
  throw_rally(tab)
  good = tab.stored(:local, "game") else panic("a game is kept")
  kept = json.decode<KeptGame>(good)
  played_on = Bookmark { ..kept.bookmark, hits: kept.bookmark.hits + kept.bookmark.hits }
  damaged: List<Text> = [
    "oops",
    "\{}",
    good.replace("mabel", "maud"),
    good.replace(`"heat":200`, `"heat":999`),
    json.encode(KeptGame { ..kept, bookmark: played_on }),
  ]

  for text in damaged {
    tab.store(:local, "game", text)
    tab.reload()
    expect shown_record(tab) == one_loss and tab.stored(:local, "record") == record
  }

  // Nor does it stop the next game from being kept.
  for button in ["Play Mabel", "Hit"] { tab.click(button) }
  tab.reload()
  expect tab.is_visible("The ball is in play")
}
