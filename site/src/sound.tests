import test_tabs { wait }
import ./playing { new_game, throw_rally }

// Like a browser's, this plays nothing until it has been woken.
shared type FakeSpeaker { is_awake: Bool = false }

FakeSpeaker is Speaker {
  fn wake(edit self) { @is_awake = true }

  fn play(self, _tone: Tone) { expect @is_awake }
}

with test_tabs, Speaker = FakeSpeaker {}

// The pitch at which each tone so far has ended, which tells what made it.
fn heard() -> List<F64> { Speaker.play.calls.map(call => call.args.tone.to) }

const racket_pitch = 160.0
const wall_pitch = 80.0

test "the racket and the wall sound, and nothing does while the sound is off" {
  tab = new_game()
  tab.click("Hit")
  wait(800ms)
  expect heard() == [racket_pitch, wall_pitch]

  tab.click("Turn sound off")
  throw_rally(tab)
  tab.click("Replay")
  wait(8s)
  expect heard().size == 2

  tab.click("Turn sound on")
  tab.click("Next rally")
  wait(2s)
  expect heard()[2] == racket_pitch
}
