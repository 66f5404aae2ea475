// The sounds. A bead rings higher the higher it lands, so a pour plays its own curve.
import browser
import ./settings

// A pentatonic scale, in which any notes sound well together.
const scale = [523.25, 587.33, 659.25, 783.99, 880.0, 1046.5, 1174.66, 1318.51]

// A browser allows sound only after a click or a key press, so this is made for the first note.
var audio: AudioContext? = none

pub fn click() { ring(330.0, loudness: 0.07, length: 0.06) }

pub fn melt() { ring(196.0, loudness: 0.06, length: 0.6) }

pub fn land(level: Size) {
  ring(scale[level % scale.size], loudness: 0.05, length: 0.25)
}

pub fn cheer() {
  for beat, step in [0, 2, 3, 5] {
    ring(scale[step], loudness: 0.09, length: 0.9, delay: F64(beat) * 0.11)
  }
}

fn ring(frequency: F64, loudness: F64, length: F64, delay: F64 = 0.0) {
  if settings.has_sound { Speaker.play(frequency, loudness, length, delay) }
}

// This is a port so that a test can listen.
pub port Speaker {
  play(frequency: F64, loudness: F64, length: F64, delay: F64)
}

pub data WebAudio {}

pub WebAudio is Speaker {
  fn play(self, frequency: F64, loudness: F64, length: F64, delay: F64) {
    synthesize(frequency, loudness, length, delay)
  }
}

fn synthesize(frequency: F64, loudness: F64, length: F64, delay: F64) {
  if @audio is none and window.supports("AudioContext") { @audio = AudioContext() }
  context = @audio else return
  start = context.current_time + delay
  tone = OscillatorNode(context, frequency: frequency, type: :sine)
  volume = GainNode(context)
  volume.gain.set_value_at_time(loudness, start)
  volume.gain.exponential_ramp_to_value_at_time(0.0005, start + length)
  tone.connect(volume)
  volume.connect(context.destination)
  tone.start(start)
  tone.stop(start + length)
}
