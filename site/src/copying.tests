// "Edit a copy", and the question that it asks.
import test_tabs { css, role, wait }
import ./builder { Builder, builder_at, shows }
import ./helpers { Hand, headline, play_out, screens, status, title }
import ./rules/samples { at, copied, first_draft }

with test_tabs

const stairs_draft = "{first_draft}\n.\n6 5 4 3 2 1"

fn build_stairs(me: Builder) {
  me.use_at(at(4, 1), "Height 6")
  me.press("Stairs")
}

fn open_puzzle(me: Builder, name: Str) {
  me.press("Puzzles")
  me.press(css(".tile", showing: name))
}

test "stray taps where How to play's Close was don't lose the draft" {
  me = builder_at("/?workshop", hand: :finger)
  me.tab.resize(390, 844)
  build_stairs(me)
  open_puzzle(me, "Hairpin")
  me.press("How to play")
  me.press_in_place("Close", 3)
  me.tab.reload()
  me.tab.press("w")
  expect me.shows(stairs_draft)
}

test "pressing again in the place of Edit a copy keeps the draft, on a screen of any size" {
  set_time_limit(3m)
  me = builder_at("/?workshop", hand: each(Hand.mouse, :finger))
  build_stairs(me)
  saved = me.tab.stored(:local, "spring-draft")
  open_puzzle(me, "Hairpin")
  for (width, height) in screens {
    me.tab.resize(width, height)
    button = me.tab.bounding_box("Edit a copy")
    me.press_in_place("Edit a copy", 2)
    expect not me.tab.bounding_box("Replace it").overlaps(button)
    expect (width, height, me.tab.stored(:local, "spring-draft")) == (width, height, saved)
    me.tab.press("escape")
  }
}

const hairpin = "5F 5 1b 4rv\n6b 6y 3r 3g\n2^ 3 4gS 1y<"

fn is_asked(me: Builder) -> Bool { me.tab.is_visible(role(:dialog, "Replace your draft?")) }

test "each way of saying no keeps the draft and the game, and Undo takes a yes back" {
  set_time_limit(2m)
  me = builder_at("/?workshop", hand: :mouse)
  build_stairs(me)
  open_puzzle(me, "Hairpin")
  play_out(me.tab, "^")
  expect headline(me.tab) == "1 nudge left"
  expect me.tab.name_of(css("canvas")).starts_with("The spring is in row 1, column 3.")
  (screen, saved) = (me.tab.screen(), me.tab.stored(:local, "spring-draft"))
  for answer in ["Keep my draft", "escape", "enter"] {
    me.press("Edit a copy")
    expect is_asked(me) and me.tab.is_focused("Keep my draft")
    if answer == "Keep my draft" { me.press(answer) } else { me.tab.press(answer) }
    expect me.tab.screen() == screen and me.tab.stored(:local, "spring-draft") == saved
  }

  me.press("Edit a copy")
  me.press("Replace it")
  expect me.shows(hairpin) and me.verdict() == "Can be won in 2 nudges, in 1 way."
  expect status(me.tab).starts_with("In row 3, column 3")
  me.press("Undo")
  expect me.shows(stairs_draft)
}

test "nothing is asked when the draft is the first one, or is already the open field" {
  me = builder_at("/?puzzle=hairpin")
  for _ in 0..2 {
    me.press("Edit a copy")
    expect not is_asked(me) and title(me.tab) == "Workshop" and me.shows(hairpin)
    me.tab.back()
  }

  open_puzzle(me, "One Good Push")
  me.press("Edit a copy")
  expect is_asked(me)
}

test "a draft that has been built back into the first one counts as the first" {
  me = builder_at("/?workshop")
  me.use_at(at(1, 2), "Remove")
  me.press("Height 6")
  me.link(at(1, 2), at(2, 2))
  open_puzzle(me, "Hairpin")
  me.press("Edit a copy")
  expect me.shows(hairpin)
}

test "the game's keys do nothing behind the question, even after a press outside it" {
  me = builder_at("/?workshop", hand: :mouse)
  build_stairs(me)
  open_puzzle(me, "Hairpin")
  play_out(me.tab, "^")
  screen = me.tab.screen()
  me.press_in_place("Edit a copy", 2)
  for key in ["z", "r", "right", "n", "w", "p"] { me.tab.press(key) }
  expect is_asked(me)
  me.tab.press("escape")
  expect me.tab.screen() == screen
}

test "a walk goes on behind the question, and its flag is there after a no" {
  me = builder_at("/?workshop", hand: :mouse)
  build_stairs(me)
  open_puzzle(me, "One Good Push")
  me.tab.set_frame_rate(5)
  me.tab.press("right")
  me.press("Edit a copy")
  wait(6s)
  expect is_asked(me)
  me.press("Keep my draft")
  expect headline(me.tab) == "You reached the flag!" and me.tab.is_visible(role(:img, "Flag found"))
  me.tab.press("w")
  expect me.shows(stairs_draft)
}

test "Back or a reload takes the question away, and keeps the draft" {
  me = builder_at("/?workshop")
  build_stairs(me)
  open_puzzle(me, "Seesaw")
  open_puzzle(me, "Hairpin")
  me.press("Edit a copy")
  expect is_asked(me)
  if each(true, false) { me.tab.back() } else { me.tab.reload() }
  expect not is_asked(me)
  me.tab.press("w")
  expect me.shows(stairs_draft)
}

test "another tab's draft is asked about too, and Undo has its edits from during the question" {
  (me, other) = (builder_at("/?puzzle=hairpin"), builder_at("/?workshop"))
  other.use_at(at(4, 1), "Height 6")
  me.press("Edit a copy")
  expect is_asked(me)
  other.press("Stairs")
  me.press("Replace it")
  expect other.shows(hairpin)
  me.press("Undo")
  expect other.shows(stairs_draft)
}

test "a copy of The Last Stair has no color to spare, and Undo goes back to before the copy" {
  set_time_limit(2m)
  me = builder_at("/?puzzle=the-last-stair", hand: each(Hand.all))
  stair = copied("the-last-stair")
  me.press("Edit a copy")
  expect me.tab.address() == "/?workshop" and me.verdict() == "Can be won in 7 nudges, in 1 way."
  me.link(at(1, 4), at(1, 3))
  expect status(me.tab) == "All eight colors are in use, so unlink a pair first."
  expect shows(me.tab, stair)

  me.use_at(at(3, 3), "Unlink")
  lower_rows = "4 5 6c 5y 1\n3o 6b 2 2y 6m\n1b 4g 5 1m 5v\n4o> 3g 1c^ 2S 4p<"
  expect me.shows("3p 4F 2 3 2\n{lower_rows}")
  me.link(at(1, 4), at(1, 3))
  expect me.shows("3p 4F 4r 3r 2\n{lower_rows}")

  for _ in 0..2 { me.press("Undo") }
  me.use_at(at(3, 4), "Spring")
  expect me.verdict() == "The flag can't be reached in 7 nudges."
  for _ in 0..2 { me.press("Undo") }
  expect me.shows(first_draft)
}

test "a copy is of the starting field, and its endless walk depends on where the flag is" {
  me = builder_at("/?puzzle=perpetual-motion")
  play_out(me.tab, "<")
  me.press("Edit a copy")
  expect me.shows("5 1y 2S 1\n4m> 2r 1gv 5F\n6g^ 3m 5r< 6y")
  expect me.verdict() == "Can be won in 2 nudges, in 1 way. It hides an endless walk."
  me.use_at(at(2, 1), "Flag")
  expect me.verdict() == "Can be won in 1 nudge, in 1 way."
  me.use_at(at(3, 4), "Flag")
  expect me.verdict() == "The flag can't be reached in 7 nudges. It hides an endless walk."
  me.tab.press("c")
  expect me.tab.is_disabled("Share") and me.tab.copied() is none
}

test "a wild field and a daily one can be copied too" {
  id = each("wild-7", "daily-2027-01-08")
  me = builder_at("/?puzzle={id}")
  me.press("Edit a copy")
  me.tab.reload()
  expect shows(me.tab, copied(id))
}

test "leaving for the workshop during a winning walk keeps its flag, and shows it at once" {
  me = builder_at("/")
  me.tab.press("right")
  me.press("Edit a copy")
  me.tab.press("p")
  expect me.tab.is_visible("1 of 18 flags reached")
  me.tab.press("escape")
  me.tab.back()
  expect title(me.tab) == "One Good Push" and headline(me.tab) == "1 nudge left"
}
