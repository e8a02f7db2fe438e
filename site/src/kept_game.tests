import test_tabs { BrowserTab, TestColor, becomes_true, css, wait }
import ./picture/camera
import ./playing {
  ball_changed, breaths, color_at, colors_at, has_stopped, is_your_turn, leave_game, new_game,
  new_tab, one_loss, open_game, score, shown_heat, shown_record, stored_entry, stored_game,
  throw_ball, throw_rallies, throw_rally, wait_for_best_reply, wait_for_pause,
}
import ./rules/court { Place, Spot }
import ./rules/habit { Memory }
import ./rules/samples { drive, keep_rally_going, see_saw_game }
import ./rules/stroke { Turn }
import ./rules/vector { Vector }

with test_tabs

// The page's words, both players' breath, and the plan's colors where they and the ball should be.
fn seen_of(tab: BrowserTab, turn: Turn) -> (Text, List<Int>, List<TestColor>) {
  places = [turn.striker.place, turn.receiver.place, turn.ball.place()]
  pixels = places.map(it => (120.0 + F64(it.across) / 40.0, 82.0 + F64(it.depth) / 40.0))
  (tab.screen(), breaths(tab), colors_at(tab, :plan, pixels))
}

test "a reload comes back to the same turn, and later to the same points and replay" {
  set_time_limit(2m)
  tab = new_tab()
  for button in ["Noor", "First to 11", "Play Noor"] { tab.click(button) }
  throw_rally(tab)
  tab.click("Next rally")
  wait_for_pause(tab)
  :choosing(turn) = stored_game(tab).phase else panic("it's your turn")
  before = seen_of(tab, turn)

  tab.reload()
  wait_for_best_reply()
  expect seen_of(tab, turn) == before
  expect is_your_turn(tab) and score(tab) == ["0", "1"]
  expect tab.texts(css(".tally .name, .stakes")) == ["You", "First to 11", "Noor"]
  expect tab.attribute("Drive", "aria-pressed") == "true"

  throw_rally(tab)
  called = tab.screen()
  tab.reload()
  expect tab.screen() == called and tab.browser_messages() == []
  expect tab.texts(css(".points strong, .points small")) == ["0–2", "2 shots", "0–1", "1 shot"]

  // Your shot took under half a second, so it takes her serve to make the replay this long.
  tab.click("Replay")
  wait(1s)
  expect tab.texts(css(".caption")) == ["Replay"]
  wait(5s)
  expect tab.screen() == called
}

test "a serve that's reloaded in the air isn't offered again, and loses one point" {
  tab = new_game()
  throw_ball(tab)
  struck = shown_heat(tab)
  tab.reload()
  expect tab.is_visible("The ball is in play") and tab.is_disabled("Hit")
  expect score(tab) == ["0", "0"] and shown_heat(tab) == struck
  wait_for_pause(tab)
  expect score(tab) == ["0", "1"]
  tab.reload()
  wait(5s)
  expect score(tab) == ["0", "1"] and tab.is_visible("Mabel's point")
}

test "a reload neither takes back a new ball nor gives another" {
  set_time_limit(2m)
  tab = new_game()
  throw_rally(tab)
  tab.click("New ball")
  changed = tab.screen()
  tab.reload()
  expect tab.screen() == changed and tab.is_visible(ball_changed) and tab.is_disabled("New ball")
  tab.press("space")
  tab.reload()
  expect tab.is_visible("Mabel's serve") and shown_heat(tab) == "20.0 °C"

  throw_rally(tab)
  warmed = shown_heat(tab)
  tab.reload()
  expect tab.is_disabled("New ball") and not tab.is_visible(ball_changed)
  expect shown_heat(tab) == warmed and warmed != "20.0 °C"
}

test "a kept game that can't be read opens the first screen, and leaves the record alone" {
  set_time_limit(2m)
  tab = new_game()
  record = `{"results":{"mabel":{"won":0,"lost":1}}}`
  tab.store(:local, "record", record)
  throw_rally(tab)
  good = tab.stored(:local, "game") else panic("a game is kept")
  kept = json.decode<KeptGame>(good)
  played_on = Bookmark { ..kept.bookmark, hits: kept.bookmark.hits + kept.bookmark.hits }
  damaged: List<Text> = [
    "oops",
    "\{}",
    good.replace("mabel", "maud"),
    good.replace(`"heat":200`, `"heat":999`),
    json.encode(KeptGame { ..kept, bookmark: played_on }),
  ]

  for text in damaged {
    tab.store(:local, "game", text)
    tab.reload()
    expect shown_record(tab) == one_loss and tab.stored(:local, "record") == record
  }

  // Nor does it stop the next game from being kept.
  for button in ["Play Mabel", "Hit"] { tab.click(button) }
  tab.reload()
  expect tab.is_visible("The ball is in play")
}

test "a second tab takes over at 0–4, the first stops, and the loss counts once" {
  set_time_limit(2m)
  first = new_game()
  throw_rallies(first, 4)
  first.click("Next rally")
  wait_for_pause(first)

  second = new_tab()
  expect score(second) == ["0", "4"] and has_stopped(first)
  first.press("space")
  wait(2s)
  expect is_your_turn(second) and has_stopped(first)

  throw_rally(second)
  for tab in [first, second] {
    tab.reload()
    expect shown_record(tab) == one_loss
  }

  first.store(:local, "game", "oops")
  first.reload()
  expect shown_record(first) == one_loss
}

test "Play takes over a game that's under way, even from behind the question about leaving" {
  set_time_limit(2m)
  waiting = new_tab()
  playing = new_game(rival: "Ines")
  throw_rally(playing)
  playing.click("Leave the game")
  waiting.click("Play Mabel")
  expect waiting.is_visible("Ines's point") and has_stopped(playing)

  playing.click("Play here")
  expect playing.is_visible("Ines's point") and has_stopped(waiting)
  leave_game(playing)
  waiting.click("Play here")
  expect shown_record(waiting) == one_loss
}

test "a new ball goes with its game from tab to tab" {
  set_time_limit(2m)
  first = new_game()
  throw_rally(first)
  second = new_tab()
  second.click("New ball")
  first.click("Play here")
  expect first.is_visible(ball_changed) and first.is_disabled("New ball")
  expect shown_heat(first) == "20.0 °C" and has_stopped(second)
}

test "of two tabs that are waiting to serve, the one that serves has the game" {
  set_time_limit(2m)
  (slow, quick) = (new_game(), new_game(rival: "Noor"))
  expect is_your_turn(slow) and is_your_turn(quick)
  quick.click("Hit")
  expect has_stopped(slow) and stored_game(slow).rival == :noor
}

type Move = hit | land | new_ball | next_rally | leave

test "a tab that slept while its game was taken, or ended, can't change it or count it" {
  set_time_limit(2m)
  move = each(Move.all)
  tab = new_game()
  if move == :hit { tab.click("Hit") } else { throw_ball(tab) }
  if move != :land { wait_for_pause(tab) }

  mine = stored_entry(tab)
  theirs: Text? = each(some(json.encode(KeptGame { ..mine, tab: "another" })), none)
  tab.store(:local, "game", theirs, is_heard: false)
  match move {
    :hit => tab.click("Hit")
    :land => wait(2s)
    :new_ball => tab.click("New ball")
    :next_rally => tab.click("Next rally")
    :leave => leave_game(tab)
  }

  expect has_stopped(tab)
  expect tab.stored(:local, "game") == theirs and tab.stored(:local, "record") is none
}

test "play goes on when the game can't be kept, and the browser asks only for as long as that" {
  set_time_limit(2m)
  tab = new_game()
  tab.set_storage_full(true)
  tab.reload()
  tab.click("Play Mabel")
  throw_rally(tab)
  expect score(tab) == ["0", "1"] and tab.browser_messages() == []
  tab.reload()
  expect tab.browser_messages() == ["Leave site?"]

  tab.click("Play Mabel")
  throw_rally(tab)
  tab.set_storage_full(false)
  tab.click("Next rally")
  tab.reload()
  expect score(tab) == ["0", "1"] and tab.browser_messages() == ["Leave site?"]
}

test "a reload never goes back to before a shot that couldn't be kept" {
  set_time_limit(2m)
  has_room_again = each(false, true)
  tab = new_game()
  tab.click("Hit")
  wait_for_pause(tab)
  tab.set_storage_full(true)
  throw_rally(tab)
  tab.set_storage_full(not has_room_again)
  tab.reload()
  expect tab.is_visible(if has_room_again { "Mabel's point" } else { "Play Mabel" })
}

test "a reload never goes back to before a new ball that couldn't be kept" {
  set_time_limit(2m)
  has_room_again = each(false, true)
  tab = new_game()
  throw_rally(tab)
  tab.set_storage_full(true)
  tab.click("New ball")
  expect shown_heat(tab) == "20.0 °C"
  tab.set_storage_full(not has_room_again)
  tab.reload()
  expect tab.is_visible(if has_room_again { ball_changed } else { "Play Mabel" })
}

test "a game that couldn't be kept leaves another tab's alone, and is a loss when it's closed" {
  set_time_limit(2m)
  unkept = new_game()
  unkept.set_storage_full(true)
  throw_rally(unkept)
  unkept.set_storage_full(false)
  other = new_game(rival: "Ines")
  throw_rally(other)

  unkept.click("Next rally")
  throw_rally(unkept)
  expect score(unkept) == ["0", "2"] and other.is_visible("Ines's point")
  unkept.reload()
  leave_game(unkept)
  expect shown_record(unkept) == one_loss + one_loss
}

test "a shot, yours or hers, ends as it was going to however often it's reloaded" {
  set_time_limit(2m)
  tab = new_game()
  tab.click("Hit")
  for shots in 1..=2 {
    var expected = stored_game(tab)
    expect expected.phase is :flying(_) and expected.rally.size == shots
    for _ in 0..3 {
      tab.reload()
      wait(600ms)
    }

    expect stored_game(tab) == expected
    expect becomes_true(10s, () => stored_game(tab) != expected)
    expected.land()
    expect stored_game(tab).rally[..shots] == expected.rally
    if shots == 2 { expect is_your_turn(tab) and stored_game(tab) == expected }
  }
}

// Whether the main picture has your blue shirt above this place.
fn are_you_at(tab: BrowserTab, place: Place) -> Bool {
  chest = camera.project(Vector { ..Vector.on_floor(place), z: 1.15 })
  color = color_at(tab, :court, chest.x, chest.y)
  color.r < 40 and color.b > 150
}

test "after a reload in the air, and in a replay, you run to the same place for your mark" {
  set_time_limit(2m)
  tab = new_game()
  for key in ["2", "shift+i", "shift+i", "shift+i", "shift+l", "space"] { tab.press(key) }
  run = stored_game(tab).rally[0].striker_run()
  expect run.to.depth < 4000 and run.end == 1294
  wait(600ms)
  tab.reload()

  // Play runs at 62% of the speed of life, and a replay at all of it.
  expect not are_you_at(tab, run.to)
  wait(2500ms)
  expect are_you_at(tab, run.to)
  throw_rally(tab)
  expect stored_game(tab).rally[1].turn.receiver.place == run.to

  tab.reload()
  tab.click("Replay")
  expect not are_you_at(tab, run.to)
  wait(1600ms)
  expect are_you_at(tab, run.to)
}

test "what she expects from two rallies outlasts a reload, with the places and the forecast" {
  set_time_limit(2m)
  var game = Game(:short, :noor)
  drive(edit game, 8)
  tab = new_tab()
  open_game(tab, game)
  throw_rally(tab)
  tab.click("Next rally")
  wait_for_pause(tab)
  tab.click("Hit")
  wait_for_pause(tab)

  :choosing(turn) = stored_game(tab).phase else panic("it's your turn")
  before = seen_of(tab, turn)
  tab.reload()
  wait_for_best_reply()
  expect seen_of(tab, turn) == before
  expect tab.is_visible("Noor expects it straight and long.") and tab.texts(css(".threat")) != [""]
}

// The page wrote this before rivals could read you, at your turn after four drives against Noor.
// Her shot of strength 25 is a Kill, from when one could be soft.
const older_game = concat([
  `{"id":"824d7f46-fe6b-416a-9e18-b63c7efae6c3","tab":"6a3bb0b6-8104-4b93-a81b-70cc762ab8d1",`,
  `"bookmark":{"length":"short","rival":"noor","points":[],"heat":200,"hits":[`,
  `{"shot":{"aim":{"wall":"front","along":3450,"height":2150},"strength":55},"luck":0},`,
  `{"shot":{"aim":{"wall":"front","along":150,"height":912},"strength":95},"luck":9},`,
  `{"shot":{"aim":{"wall":"front","along":1057,"height":950},"strength":75},"luck":16},`,
  `{"shot":{"aim":{"wall":"front","along":388,"height":1700},"strength":75},"luck":5},`,
  `{"shot":{"aim":{"wall":"front","along":330,"height":1200},"strength":75},"luck":3},`,
  `{"shot":{"aim":{"wall":"front","along":264,"height":1500},"strength":95},"luck":5},`,
  `{"shot":{"aim":{"wall":"front","along":338,"height":950},"strength":75},"luck":13},`,
  `{"shot":{"aim":{"wall":"front","along":198,"height":912},"strength":25},"luck":7},`,
  `{"shot":{"aim":{"wall":"front","along":179,"height":1950},"strength":30},"luck":6},`,
  `{"shot":{"aim":{"wall":"front","along":150,"height":1200},"strength":75},"luck":5}`,
  `],"is_in_air":false}}`,
]).utf8_lossy()

test "a game from before she could read you opens as it was, and she begins at its next rally" {
  set_time_limit(2m)
  tab = new_tab()
  tab.store(:local, "game", older_game)

  // The second time, it has been written again by this page.
  for _ in 0..2 {
    tab.reload()
    :choosing(turn) = stored_game(tab).phase else panic("it's your turn")
    expect turn.striker.place == Place { across: 1561, depth: 7100 }
    expect turn.receiver.place == Place { across: 2152, depth: 6338 }
    expect turn.ball == Spot { across: 818, depth: 6803, height: 347 }
    expect score(tab) == ["0", "0"] and shown_heat(tab) == "35.4 °C" and breaths(tab) == [68, 71]
    expect tab.texts(css(".odds li")) == ["Winner 0%", "Returned 100%", "Fault 0%"]
    expect tab.count(css(".expectation")) == 0
  }

  var game = stored_game(tab)
  drive(edit game, 6)
  open_game(tab, game)
  expect is_your_turn(tab) and tab.count(css(".expectation")) == 0
  throw_rally(tab)
  tab.click("Next rally")
  expect stored_game(tab).bookmark().memory == Memory {}
}

test "a game from before there were new balls has its own to use" {
  set_time_limit(2m)
  tab = new_tab()
  tab.store(:local, "game", older_game)
  tab.reload()
  throw_rally(tab)
  tab.click("New ball")
  expect shown_heat(tab) == "20.0 °C"
}

test "a game that's 500–500, and 200 shots into a rally, opens and plays on" {
  set_time_limit(2m)
  var game = see_saw_game(:ines, 1000, :you)
  for _ in 0..200 { keep_rally_going(edit game) }

  tab = new_tab()
  open_game(tab, game)
  expect score(tab) == ["500", "500"] and shown_heat(tab) == "45.0 °C"

  // Ines served, so the next shot is hers, and the one after it is yours. That's a fault with the
  // test's fixed draws, though with others it could stray over the tin.
  throw_rally(tab)
  expect tab.texts(css(".points li:first-child :is(strong, small)")) == ["500–501", "202 shots"]
}
