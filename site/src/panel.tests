// "Edit a copy", and the question that it asks.
import test_tabs { css }
import ./helpers { screens }
import ./workshop { Builder, Hand, builder_at, first_draft }

with test_tabs

const stairs_draft = "{first_draft}\n.\n6 5 4 3 2 1"

fn build_stairs(me: Builder) {
  me.use_at(4, 1, "Height 6")
  me.press("Stairs")
}

fn open_puzzle(me: Builder, name: Str) {
  me.press("Puzzles")
  me.press(css(".tile", showing: name))
}

test "stray taps where How to play's Close was don't lose the draft" {
  me = builder_at("/?workshop", hand: :finger)
  me.tab.resize(390, 844)
  build_stairs(me)
  open_puzzle(me, "Hairpin")
  me.press("How to play")
  me.press_in_place("Close", 3)
  me.tab.reload()
  me.tab.press("w")
  expect me.shows(stairs_draft)
}

test "pressing again in the place of Edit a copy keeps the draft, on a screen of any size" {
  set_time_limit(3m)
  me = builder_at("/?workshop", hand: each(Hand.mouse, :finger))
  build_stairs(me)
  saved = me.tab.stored(:local, "spring-draft")
  open_puzzle(me, "Hairpin")
  for (width, height) in screens {
    me.tab.resize(width, height)
    me.press_in_place("Edit a copy", 2)
    expect (width, height, me.tab.stored(:local, "spring-draft")) == (width, height, saved)
    me.tab.press("escape")
  }
}
