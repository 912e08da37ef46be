// A few notes, made on the spot: a bell for your errands, and a plucked string for fate's steps.
import storage
import ./day { Answer }
import ./speaker { Speaker }

live muted = storage.slot("muted", false)
pub live is_on = not @muted.value

pub fn toggle() { @muted.set(@is_on) }

// Notes are played ahead of time, and ring on. This is a task because another tab can mute too.
task hush_when_muted {
  run while not @is_on

  Speaker.hush()
}

pub fn ring_bell() {
  pluck(1318.5, 0s, 0.05)
  pluck(1975.5, 70ms, 0.03)
}

// The delay lets the sound wait for the step to be shown.
pub fn announce(answer: Answer, delay: Duration) {
  notes: List<F64> = match (answer.step == :strike, answer.reading.is_grim()) {
    (true, true) => [220.0, 207.7, 174.6, 110.0]
    (true, false) => [392.0, 493.9, 587.3, 784.0]
    (false, true) => [146.8]
    (false, false) => [392.0]
  }

  for index, frequency in notes { pluck(frequency, delay + 160ms * index, 0.12) }
}

fn pluck(frequency: F64, delay: Duration, loudness: F64) {
  claim before Speaker.play(_, _, _) { @is_on }

  if not @is_on { return }
  Speaker.play(frequency, delay, loudness)
}
