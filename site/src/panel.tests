// "Edit a copy", and the question that it asks.
import test_tabs { css }
import ./workshop { Builder, builder_at, first_draft }

with test_tabs

const stairs_draft = "{first_draft}\n.\n6 5 4 3 2 1"

fn build_stairs(me: Builder) {
  me.use_at(4, 1, "Height 6")
  me.press("Stairs")
}

fn open_puzzle(me: Builder, name: Str) {
  me.press("Puzzles")
  me.press(css(".tile", showing: name))
}

test "stray taps where How to play's Close was don't lose the draft" {
  me = builder_at("/?workshop", hand: :finger)
  me.tab.resize(390, 844)
  build_stairs(me)
  open_puzzle(me, "Hairpin")
  me.press("How to play")
  me.press_in_place("Close", 3)
  me.tab.reload()
  me.tab.press("w")
  expect me.shows(stairs_draft)
}
