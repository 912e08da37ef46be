// A few notes, made on the spot: a bell for your errands, and a plucked string for fate's steps.
import browser
import storage
import ./day { Answer }

live muted = storage.slot("muted", false)
pub live is_on = not @muted.value

// A browser allows sound only after a click or a key press, so this is made for the first note.
var audio: AudioContext? = none

pub fn toggle() { @muted.set(@is_on) }

pub fn ring_bell() {
  pluck(1318.5, 0s, 0.05)
  pluck(1975.5, 70ms, 0.03)
}

// The delay lets the sound wait for the step to be shown.
pub fn announce(answer: Answer, delay: Duration) {
  notes: List<F64> = match (answer.step == :strike, answer.reading.is_grim()) {
    (true, true) => [220.0, 207.7, 174.6, 110.0]
    (true, false) => [392.0, 493.9, 587.3, 784.0]
    (false, true) => [146.8]
    (false, false) => [392.0]
  }

  for index, frequency in notes { pluck(frequency, delay + 160ms * index, 0.12) }
}

fn pluck(frequency: F64, delay: Duration, loudness: F64) {
  if not @is_on { return }
  if @audio is none and window.supports("AudioContext") { @audio = AudioContext() }
  context = @audio else return
  start = context.current_time + F64(delay.ms()) / 1000.0
  tone = OscillatorNode(context, frequency: frequency, type: :triangle)
  volume = GainNode(context)
  volume.gain.set_value_at_time(loudness, start)
  volume.gain.exponential_ramp_to_value_at_time(0.0005, start + 1.2)
  tone.connect(volume)
  volume.connect(context.destination)
  tone.start(start)
  tone.stop(start + 1.2)
}
