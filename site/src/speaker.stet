// Turns a note into sound. It's a port so that tests can listen.
import browser

// A note begins at once. Its pitch is multiplied by `glide` as it fades.
pub data Note { hertz: F64, seconds: F64, glide: F64 = 1.0 }

pub port Speaker {
  ring(note: Note)
}

// A browser allows sound only after a click or a key press, so this is made by the first nudge.
var audio: AudioContext? = none

pub fn wake() {
  if @audio is none and window.supports("AudioContext") { @audio = AudioContext() }
}

pub data BrowserSpeaker {}

pub BrowserSpeaker is Speaker {
  fn ring(self, note: Note) { sound_out(note) }
}

fn sound_out(note: Note) {
  context = @audio else return
  start = context.current_time
  voice = OscillatorNode(context, type: :triangle)
  voice.frequency.set_value_at_time(note.hertz, start)
  voice.frequency.exponential_ramp_to_value_at_time(note.hertz * note.glide, start + note.seconds)
  volume = GainNode(context)
  volume.gain.set_value_at_time(0.001, start)
  volume.gain.exponential_ramp_to_value_at_time(0.16, start + 0.01)
  volume.gain.exponential_ramp_to_value_at_time(0.001, start + note.seconds)
  voice.connect(volume)
  volume.connect(context.destination)
  voice.start(start)
  voice.stop(start + note.seconds)
}
