// The knock of the ball, made of short falling tones.
import storage
import ./rules/court { Sample }
import ./rules/stroke { Stroke }
import ./speaker { Speaker, Tone }

live muting = storage.slot("is_muted", false)
pub live is_muted = @muting.value

pub fn toggle() { @muting.set(not @is_muted) }

pub fn wake() { Speaker.wake() }

// A game that's picked up after a reload may go on from any button.
task wake_at_first_click {
  await Window.wait_for(["click"])
  wake()
}

fn tone(from: F64, to: F64, loudness: F64, seconds: F64, delay: F64 = 0.0) {
  // Nothing sounds while the sound is off.
  claim Speaker.play.calls.size == (if old @is_muted { 0 } else { 1 })

  if @is_muted { return }
  Speaker.play(Tone { from, to, loudness, seconds, delay })
}

// Plays what's heard of a stroke between two times, in milliseconds since it was struck.
pub fn part_of(stroke: Stroke, from: F64, to: F64) {
  force = F64(stroke.shot.strength) / 100.0
  if from == 0.0 { racket(force) }
  for sample in stroke.flight {
    if sample.touch is not none and from < F64(sample.time) <= to { touch(sample, force) }
  }
}

// `force` goes from 0 to 1.
fn racket(force: F64) {
  tone(500.0 + 500.0 * force, 160.0, 0.12 + 0.25 * force, 0.07)
}

fn touch(sample: Sample, force: F64) {
  if sample.is_bounce() { return tone(190.0, 90.0, 0.14, 0.08) }
  tone(300.0 + 160.0 * force, 80.0, 0.12 + 0.3 * force, 0.13)
  if sample.is_on_front_wall() and sample.spot.height <= court.tin {
    for pitch in [620.0, 913.0, 1370.0] { tone(pitch, pitch * 0.97, 0.08, 0.5) }
  }
}

pub fn point(is_yours: Bool) {
  notes = if is_yours { [523.3, 784.0] } else { [329.6, 261.6] }
  for i, pitch in notes { tone(pitch, pitch, 0.1, 0.35, delay: 0.25 + 0.13 * F64(i)) }
}
