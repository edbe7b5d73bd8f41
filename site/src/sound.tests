import test_tabs { wait }
import ./helpers { open, play_out }

type Ear { heard: List<Note> = [] }

Ear is Speaker {
  fn ring(edit self, note: Note) { @heard.push(note) }
}

// The first walk lands on 1, 5, 3, 1 and 5, and rebounds from each 1.
test "a walk plays each landing and rebound, and then a cheer" with test_tabs, Speaker = Ear {} {
  tab = open("/")
  tab.press("right")
  wait(6s)
  expect Speaker.heard.map(note => note.hertz.round())
    == [262.0, 130.0, 440.0, 330.0, 262.0, 130.0, 440.0, 523.0, 659.0, 784.0, 1047.0]
}

test "turning the sound off cuts a cheer short" with test_tabs, Speaker = Ear {} {
  tab = open("/?puzzle=perpetual-motion")
  play_out(tab, "v")
  tab.press("m")
  wait(2s)
  expect Speaker.heard.size == 1
}

// Only a cheer goes above the top of the scale.
test "a walk that was left is never cheered" with test_tabs, Speaker = Ear {} {
  (address, nudge) = each(("/", "right"), ("/?puzzle=perpetual-motion", "down"))
  key = each("n", "z", "r", "w", "s")
  tab = open(address)
  tab.press(nudge)
  wait(1s)
  tab.press(key)
  wait(6s)
  expect Speaker.heard.any(note => note.hertz > 524.0) == (key == "s")
}
