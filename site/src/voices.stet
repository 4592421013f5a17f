// Each vowel shouts its own sound as it leaps.
import browser
import ./march { March }

const shout_time = 0.2

// Any more than this would only be noise.
const max_voices = 6

pub var is_on = false

// A browser allows sound only after a click or a key press, so this is made for the first shout.
var audio: AudioContext? = none

// The two pitches, in hertz, that a mouth strengthens to make the vowel.
table formants(vowel: Char) -> [F64; 2] {
  'A'  => [900.0, 1400.0]
  'E'  => [560.0, 2200.0]
  'I'  => [330.0, 2700.0]
  'O'  => [520.0, 900.0]
  else => [340.0, 760.0]
}

pub fn toggle() {
  @is_on = not @is_on
  shout('O', 0.0, 220.0)
}

// The strikers go down a scale, and their replacements come up it.
pub fn accompany(march: March) {
  queue = march.queue()
  for turn in 0..min(march.strikers(), max_voices) {
    shout(march.vowel, march.leaves_at(turn), 220.0 - 15.0 * F64(turn))
    shout(queue[turn], march.fills_at(turn), 240.0 + 30.0 * F64(turn))
  }
}

fn shout(vowel: Char, delay: F64, pitch: F64) {
  if not @is_on { return }
  if @audio is none and window.supports("AudioContext") { @audio = AudioContext() }
  context = @audio else return
  start = context.current_time + delay
  end = start + shout_time

  throat = OscillatorNode(context, type: :sawtooth)
  throat.frequency.set_value_at_time(pitch, start)
  throat.frequency.linear_ramp_to_value_at_time(pitch * 1.2, end)

  volume = GainNode(context, gain: 0.0)
  volume.gain.set_value_at_time(0.0, start)
  volume.gain.linear_ramp_to_value_at_time(0.3, start + 0.03)
  volume.gain.linear_ramp_to_value_at_time(0.0, end)
  volume.connect(context.destination)

  for frequency in formants(vowel) {
    mouth = BiquadFilterNode(context, type: :bandpass, frequency: frequency, q: 5.0)
    throat.connect(mouth)
    mouth.connect(volume)
  }

  throat.start(start)
  throat.stop(end)
}
