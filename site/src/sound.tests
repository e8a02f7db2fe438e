import test_tabs { wait }
import ./playing { click_on, leave_game, new_game, stored_game, throw_rally, wait_for_pause }

// A browser would drop a tone that came before it was woken, so here that fails the test.
shared type FakeSpeaker { is_awake: Bool = false }

FakeSpeaker is Speaker {
  fn wake(edit self) { @is_awake = true }

  fn play(self, _tone: Tone) { expect @is_awake }
}

with test_tabs, Speaker = FakeSpeaker {}

// The pitch at which each tone so far has ended, which tells what made it.
fn heard() -> List<F64> { Speaker.play.calls.map(call => call.args.tone.to) }

const racket_pitch = 160.0
const wall_pitch = 80.0

test "the racket and the wall sound, and nothing does while the sound is off" {
  tab = new_game()
  tab.click("Hit")
  wait(800ms)
  expect heard() == [racket_pitch, wall_pitch]

  tab.click("Turn sound off")
  throw_rally(tab)
  tab.click("Replay")
  wait(8s)
  expect heard().size == 2

  tab.click("Turn sound on")
  tab.click("Next rally")
  wait(2s)
  expect heard()[2] == racket_pitch
}

test "a serve into the tin is the racket, a knock and three ringing tones, and then two that fall" {
  set_time_limit(2m)
  tab = new_game()

  // The spread is taller than the tin, so a serve that's drawn to miss it is taken again.
  for _ in 0..10 {
    click_on(tab, :court, 500.0, 459.0)
    tab.click("Hit")
    if stored_game(tab).rally[0].outcome == :fault(:tin) { break }
    leave_game(tab)
    tab.click("Play Mabel")
  }

  before = heard().size
  wait_for_pause(tab)
  wait(3s)
  expect tab.is_visible("Your serve hit the tin.")
  expect heard()[before..before + 2] == [racket_pitch, wall_pitch]
  begun_at = Speaker.play.calls[before + 2..].map(call => call.args.tone.from)
  expect begun_at == [620.0, 913.0, 1370.0, 329.6, 261.6]

  delays = Speaker.play.calls[before + 5..].map(call => call.args.tone.delay)
  expect delays[0] < delays[1]
}

test "the sound stays off across a reload, and comes back when it's turned on" {
  set_time_limit(2m)
  tab = new_game()
  tab.click("Turn sound off")
  throw_rally(tab)
  tab.reload()
  wakings = Speaker.wake.calls.size
  tab.click("Next rally")
  wait_for_pause(tab)
  expect heard() == []

  for button in ["Turn sound on", "Hit"] { tab.click(button) }
  wait(1s)
  expect heard().first() == racket_pitch and Speaker.wake.calls.size > wakings
}

test "whatever sets a reloaded game going wakes the sound" {
  set_time_limit(2m)
  (button, by_key) = (each("Hit", "Next rally"), each(false, true))
  tab = new_game()
  tab.click("Hit")
  if button == "Hit" { wait_for_pause(tab) } else { throw_rally(tab) }
  tab.reload()
  (wakings, tones) = (Speaker.wake.calls.size, heard().size)
  if by_key { tab.press("space") } else { tab.click(button) }
  expect Speaker.wake.calls.size > wakings
  wait(2s)
  expect heard().get(tones) == racket_pitch
}

test "after a reload, Replay sounds just as the whole rally did, from her serve" {
  set_time_limit(2m)
  tab = new_game()
  throw_rally(tab)
  served = heard().size
  tab.click("Next rally")
  throw_rally(tab)
  ended = heard().size
  tab.reload()
  tab.click("Replay")
  wait(8s)

  // The rally's last two tones were for the point.
  tones = Speaker.play.calls.map(call => call.args.tone)
  expect tones[ended..] == tones[served..ended - 2]
  expect heard()[ended..].count(pitch => pitch == racket_pitch) == 2
}
