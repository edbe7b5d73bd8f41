// The toy's noises. Each height has a note, so a walk plays a falling tune.
import browser
import storage
import ./rules/field { Height }
import ./rules/walk { Ending }

// A pentatonic scale, in hertz, from the lowest step to the highest.
const scale = [261.63, 293.66, 329.63, 392.0, 440.0, 523.25]

live muted = storage.slot("spring-muted", false)
pub live is_on = not @muted.value

// A browser allows sound only after a click or a key press, so this is made by the first nudge.
var audio: AudioContext? = none

pub fn toggle() { @muted.set(@is_on) }

pub fn wake() {
  if @audio is none and window.supports("AudioContext") { @audio = AudioContext() }
}

pub fn land(height: Height) { tone(scale[height - 1], 0.45) }

pub fn rebound() { tone(130.0, 0.4, glide: 5.0) }

pub fn refuse() { tone(120.0, 0.14, glide: 0.7) }

pub fn cheer(ending: Ending) {
  heights: List<Int> = if ending == :endless {
    [6, 4, 2, 6, 4, 2, 6, 4, 2, 6]
  } else {
    [1, 3, 4, 6]
  }

  for index, height in heights { tone(2.0 * scale[height - 1], 0.6, delay: 0.1 * F64(index)) }
}

fn tone(hertz: F64, seconds: F64, delay: F64 = 0.0, glide: F64 = 1.0) {
  if @is_on and @audio is some(context) { ring(context, hertz, seconds, delay, glide) }
}

// The pitch is multiplied by `glide` as the note fades.
fn ring(context: AudioContext, hertz: F64, seconds: F64, delay: F64, glide: F64) {
  // No test can hear. This is how one notices a note that's played while the sound is off.
  tested claim @is_on

  start = context.current_time + delay
  voice = OscillatorNode(context, type: :triangle)
  voice.frequency.set_value_at_time(hertz, start)
  voice.frequency.exponential_ramp_to_value_at_time(hertz * glide, start + seconds)
  volume = GainNode(context)
  volume.gain.set_value_at_time(0.001, start)
  volume.gain.exponential_ramp_to_value_at_time(0.16, start + 0.01)
  volume.gain.exponential_ramp_to_value_at_time(0.001, start + seconds)
  voice.connect(volume)
  volume.connect(context.destination)
  voice.start(start)
  voice.stop(start + seconds)
}
