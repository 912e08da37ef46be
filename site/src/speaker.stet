// The browser's loudspeaker. It's a port so that a test can listen in its place.
import browser

pub port Speaker {
  // Starts a note after a delay, and lets it die away.
  play(frequency: F64, delay: Duration, loudness: F64)

  // Cuts off every note, whether it's sounding or has yet to start.
  hush()
}

// A browser allows sound only after a click or a key press, so this is made for the first note.
var audio: AudioContext? = none

// Every note goes out through this, so that they can all be unplugged at once.
var outlet: GainNode? = none

fn outlet_to(context: AudioContext) -> GainNode {
  if @outlet is some(plugged_in) { return plugged_in }
  fresh = GainNode(context)
  fresh.connect(context.destination)
  @outlet = fresh
  fresh
}

pub data WebAudio {}

pub WebAudio is Speaker {
  fn play(self, frequency: F64, delay: Duration, loudness: F64) {
    if speaker.audio is none and window.supports("AudioContext") { speaker.audio = AudioContext() }
    context = speaker.audio else return
    start = context.current_time + F64(delay.ms()) / 1000.0
    tone = OscillatorNode(context, frequency: frequency, type: :triangle)
    volume = GainNode(context)
    volume.gain.set_value_at_time(loudness, start)
    volume.gain.exponential_ramp_to_value_at_time(0.0005, start + 1.2)
    tone.connect(volume)
    volume.connect(outlet_to(context))
    tone.start(start)
    tone.stop(start + 1.2)
  }

  fn hush(self) {
    if speaker.outlet.take() is some(plugged_in) { plugged_in.disconnect() }
  }
}
