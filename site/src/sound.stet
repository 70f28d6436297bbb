// The factory's noises. Each is one tone that slides from a pitch to another as it fades.
import browser
import ./saving

pub table Noise | from_hertz: F64 | to_hertz: F64 | seconds: F64 | loudness: F64 {
  packed        | 380.0           | 760.0         | 0.12         | 0.25
  put_back      | 620.0           | 380.0         | 0.12         | 0.2
  stamped       | 190.0           | 40.0          | 0.3          | 0.8
  fell          | 700.0           | 90.0          | 0.55         | 0.2
  whistle       | 880.0           | 990.0         | 0.8          | 0.15
}

// A browser allows sound only after a click or a key press, so this is made for the first noise.
var audio: AudioContext? = none

pub fn play(noise: Noise) {
  if saving.is_muted { return }
  if @audio is none and window.supports("AudioContext") { @audio = AudioContext() }
  context = @audio else return
  (start, end) = (context.current_time, context.current_time + noise.seconds)

  tone = OscillatorNode(context, type: :triangle)
  tone.frequency.set_value_at_time(noise.from_hertz, start)
  tone.frequency.exponential_ramp_to_value_at_time(noise.to_hertz, end)
  volume = GainNode(context)
  volume.gain.set_value_at_time(noise.loudness, start)
  volume.gain.exponential_ramp_to_value_at_time(0.001, end)

  tone.connect(volume)
  volume.connect(context.destination)
  tone.start(start)
  tone.stop(end)
}
