// The toy's noises. Each height has a note, so a walk plays a falling tune.
import storage
import ./rules/field { Height }
import ./rules/walk { Ending }
import ./speaker { Note, Speaker }

// A pentatonic scale, in hertz, from the lowest step to the highest.
const scale = [261.63, 293.66, 329.63, 392.0, 440.0, 523.25]

live muted = storage.slot("spring-muted", false)
pub live is_on = not @muted.value

pub fn toggle() { @muted.set(@is_on) }

pub fn land(height: Height) { tone(scale[height - 1], 0.45) }

pub fn rebound() { tone(130.0, 0.4, glide: 5.0) }

pub fn refuse() { tone(120.0, 0.14, glide: 0.7) }

// Each note waits for its turn here, so that turning the sound off stops the rest.
pub action cheer(ending: Ending) {
  restart if running

  heights: List<Int> = if ending == :endless {
    [6, 4, 2, 6, 4, 2, 6, 4, 2, 6]
  } else {
    [1, 3, 4, 6]
  }

  for height in heights {
    tone(2.0 * scale[height - 1], 0.6)
    await sleep(100ms)
  }
}

fn tone(hertz: F64, seconds: F64, glide: F64 = 1.0) {
  if @is_on { ring(Note { hertz, seconds, glide }) }
}

fn ring(note: Note) {
  // A note only ever begins while the sound is on.
  tested claim @is_on

  Speaker.ring(note)
}
