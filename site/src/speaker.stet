// The browser's sound. It's behind a port, so that a test can listen to it.
import browser

// The pitch slides between `from` and `to`, in hertz, as the tone dies away.
pub data Tone { from: F64, to: F64, loudness: F64, seconds: F64, delay: F64 }

pub port Speaker {
  // A browser allows sound only after a click or a key press, so one of those has to call this
  // before any tone is heard.
  wake()
  play(tone: Tone)
}

var audio: AudioContext? = none

pub data WebAudio {}

pub WebAudio is Speaker {
  fn wake(self) {
    if speaker.audio is none and window.supports("AudioContext") { speaker.audio = AudioContext() }
  }

  fn play(self, tone: Tone) {
    context = speaker.audio else return
    start = context.current_time + tone.delay
    end = start + tone.seconds
    voice = OscillatorNode(context, frequency: tone.from, type: :triangle)
    voice.frequency.set_value_at_time(tone.from, start)
    voice.frequency.exponential_ramp_to_value_at_time(tone.to, end)
    volume = GainNode(context)
    volume.gain.set_value_at_time(tone.loudness, start)
    volume.gain.exponential_ramp_to_value_at_time(0.001, end)
    voice.connect(volume)
    volume.connect(context.destination)
    voice.start(start)
    voice.stop(end)
  }
}
