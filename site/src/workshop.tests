import test_tabs { BrowserTab, css, role }
import ./builder { Builder, builder_at, shows }
import ./helpers { Hand, headline, open, pixel_of, play_out, press_at, status, title }
import ./rules/samples { at, drawn, first_draft }
import ./scene/camera { Pixel }

with test_tabs

test "the list of puzzles opens the first draft at its own address, and Back leaves it" {
  tab = open("/")
  tab.click("Puzzles")
  tab.click("Workshop")
  expect tab.address() == "/?workshop" and title(tab) == "Workshop"
  expect shows(tab, drawn(first_draft)) and tab.is_disabled("Undo")
  tab.back()
  expect tab.address() == "/?puzzle=one-good-push" and headline(tab) == "1 nudge left"
}

test "the list leads from the workshop to any puzzle, even the one that was last open" {
  tab = open("/?workshop")
  tab.press("p")
  expect tab.count(css(".tile[aria-current=true]")) == 0
  tab.click(css(".tile", showing: "One Good Push"))
  expect title(tab) == "One Good Push"
  tab.back()
  expect title(tab) == "Workshop"
}

test "heights change with their partners, the verdict follows, and a reload keeps them" {
  set_time_limit(2m)
  me = builder_at("/?workshop", hand: each(Hand.all))
  expect me.verdict() == "Can be won in 1 nudge, in 1 way."
  me.use_at(at(2, 2), "Raise")
  expect me.shows(". 5r 2b 4g 6y .\n2S 2r 5b 3g 1y 5F")
  expect me.verdict() == "The flag can't be reached in 7 nudges."
  me.press("Undo")
  expect me.shows(first_draft) and me.verdict() == "Can be won in 1 nudge, in 1 way."
  me.press("Lower")
  expect me.shows(first_draft) and status(me.tab) == "Heights run from 1 to 6."
  me.use_at(at(2, 6), "Height 2")
  expect me.verdict() == "The flag has to begin higher than the spring."
  me.tab.press("t")
  expect me.tab.is_disabled("Try it") and title(me.tab) == "Workshop"
  expect me.tab.is_disabled("Share")
  me.tab.reload()
  expect me.shows(". 6r 2b 4g 6y .\n2S 1r 5b 3g 1y 2F") and me.tab.is_disabled("Undo")
}

test "a pair is broken and made again, and each refused edit says why" {
  set_time_limit(2m)
  me = builder_at("/?workshop", hand: each(Hand.all))
  me.use_at(at(1, 2), "Remove")
  expect me.shows(". . 2b 4g 6y .\n2S 1 5b 3g 1y 5F")
  expect me.verdict() == "The flag can't be reached in 7 nudges."
  me.use_at(at(3, 1), "Height 4")
  expect me.shows(". . 2b 4g 6y .\n2S 1 5b 3g 1y 5F\n4")
  me.link(at(2, 2), at(3, 1))
  built = ". . 2b 4g 6y .\n2S 1r 5b 3g 1y 5F\n6r"
  expect me.shows(built) and me.verdict() == "Can be won in 1 nudge, in 1 way."

  for (spot, label, reason) in [
    (at(2, 1), "Remove", "The spring is on that step, so move the spring first."),
    (at(2, 6), "Remove", "The flag is on that step, so move the flag first."),
    (at(2, 1), "Flag", "The spring is on that step, so move the spring first."),
    (at(1, 1), "Spring", "That spot is a gap. Add a stone there first."),
    (at(2, 1), "Add", "There's already a step there."),
    (at(2, 1), "Unlink", "That's a stone, so it has no link."),
    (at(2, 3), "Link", "That's already a piston, and only stones can be linked."),
  ] {
    me.use_at(spot, label)
    expect status(me.tab) == reason and me.shows(built)
  }

  me.link(at(2, 1), at(2, 3))
  expect status(me.tab) == "That's already a piston, and only stones can be linked."
  expect me.shows(built)

  // None of those left anything to undo.
  for _ in 0..3 { me.press("Undo") }
  expect me.shows(first_draft) and me.tab.is_disabled("Undo")
}

test "every other tool works too, however it's pressed" {
  set_time_limit(2m)
  me = builder_at("/?workshop", hand: each(Hand.all))
  me.use_at(at(2, 3), "Unlink")
  me.press("Spring")
  me.use_at(at(5, 6), "Add")
  me.press("Flag")
  for (label, step) in [
    ("Lower", "2"),
    ("Height 1", "1"),
    ("Height 3", "3"),
    ("Height 5", "5"),
    ("Height 6", "6"),
    ("Point up", "6^"),
    ("Point right", "6>"),
    ("Point down", "6v"),
    ("Point left", "6<"),
    ("No arrow", "6"),
  ] {
    me.press(label)
    expect me.shows(". 6r 2 4g 6y .\n2 1r 5S 3g 1y 5\n.\n.\n. . . . . {step}F")
    expect label == "Lower" or me.tab.attribute(label, "aria-pressed") == "true"
    expect me.tab.count(css(".toolbox [aria-pressed=true]")) == 2
  }
}

test "a flight of stairs is one edit, which is judged, undone and saved" {
  set_time_limit(2m)
  me = builder_at("/?workshop", hand: each(Hand.all))
  me.use_at(at(4, 1), "Height 6")
  me.press("Stairs")
  expect me.shows("{first_draft}\n.\n6 5 4 3 2 1")
  expect status(me.tab) == "In row 4, column 1, stone at 6."
  expect me.verdict() == "Can be won in 1 nudge, in 1 way."
  me.press("Undo")
  expect me.shows("{first_draft}\n.\n6")
  me.press("Stairs")
  me.tab.reload()
  expect me.shows("{first_draft}\n.\n6 5 4 3 2 1")
}

test "stairs end at 1 or at the edge, and those already in place leave nothing to undo" {
  me = builder_at("/?workshop")
  me.use_at(at(5, 2), "Height 3")
  me.press("Stairs")
  expect me.shows("{first_draft}\n.\n.\n. 3 2 1 .")
  me.use_at(at(3, 5), "Height 6")
  me.press("Stairs")
  expect me.shows("{first_draft}\n. . . . 6 5\n.\n. 3 2 1")
  me.press("Stairs")
  me.press("Undo")
  expect me.shows("{first_draft}\n. . . . 6 .\n.\n. 3 2 1")
}

test "stairs move the partners of their pistons, and one Undo moves them all back" {
  me = builder_at("/?workshop")
  me.use_at(at(2, 3), "Stairs")
  expect me.shows(". 6r 2b 3g 4y .\n2S 1r 5b 4g 3y 2F")
  expect me.verdict() == "The flag has to begin higher than the spring."
  me.press("Undo")
  expect me.shows(first_draft) and me.tab.is_disabled("Undo")
}

test "stairs follow the first step's arrow, and pass under the spring" {
  me = builder_at("/?workshop")
  me.use_at(at(5, 1), "Height 6")
  me.press("Point up")
  me.press("Stairs")
  expect me.shows("2 6r 2b 4g 6y .\n3S 1r 5b 3g 1y 5F\n4\n5\n6^")
  expect me.verdict() == "The flag can't be reached in 7 nudges."
}

test "stairs in a copy of The Last Stair run straight past an arrow, and stop at 1" {
  me = builder_at("/?puzzle=the-last-stair")
  me.press("Edit a copy")
  me.use_at(at(5, 5), "Stairs")
  expect me.shows("3p 4F 2 3 2\n4 5 5c 5y 1\n3o 6b 2r 2y 6m\n1b 6g 5r 1m 5v\n4o> 1g 2c^ 3S 4p<")
}

test "stairs that are refused say why, and leave nothing to undo" {
  set_time_limit(2m)
  me = builder_at("/?workshop", hand: each(Hand.all))
  for (spot, reason) in [
    (at(1, 1), "That spot is a gap. Add a stone there first."),
    (at(2, 2), "That step is at 1, so stairs can't go down from it."),
    (at(2, 6), "The next spot is over the edge, so there's no room for stairs."),
  ] {
    me.use_at(spot, "Stairs")
    expect status(me.tab) == reason and me.shows(first_draft) and me.tab.is_disabled("Undo")
  }
}

test "stairs across a pair are refused whole, until it's unlinked or would add up to 7" {
  me = builder_at("/?workshop")
  me.use_at(at(1, 2), "Point down")
  me.press("Stairs")
  expect status(me.tab) == "A pair on those stairs wouldn't add up to 7, so unlink it first."
  expect me.shows(". 6rv 2b 4g 6y .\n2S 1r 5b 3g 1y 5F")
  me.press("Height 4")
  me.press("Stairs")
  expect me.shows(". 4rv 2b 4g 6y .\n2S 3r 5b 3g 1y 5F\n. 2\n. 1")
  for _ in 0..2 { me.press("Undo") }
  me.press("Unlink")
  me.press("Stairs")
  expect me.shows(". 6v 2b 4g 6y .\n2S 5 5b 3g 1y 5F\n. 4\n. 3\n. 2")
}

test "a flight that's laid in one tab is one step in the other's Undo" {
  (first, second) = (builder_at("/?workshop"), builder_at("/?workshop"))
  first.use_at(at(2, 3), "Stairs")
  expect second.shows(". 6r 2b 3g 4y .\n2S 1r 5b 4g 3y 2F")
  second.press("Undo")
  expect first.shows(first_draft) and second.tab.is_disabled("Undo")
}

test "the cursor says what's under it, follows a held key, and stops at the edge" {
  me = builder_at("/?workshop")
  expect status(me.tab) == "In row 2, column 1, stone at 2, with the spring."
  me.tab.press("right")
  expect status(me.tab) == "In row 2, column 2, red piston at 1. Its partner is in row 1, column 2."
  me.tab.key_down("down")
  for _ in 0..5 { me.tab.key_repeat("down") }
  expect status(me.tab) == "In row 5, column 2, a gap."
}

test "+ raises a step with Shift or without it, and Delete removes one" {
  me = builder_at("/?workshop")
  me.go_to(at(1, 3))
  me.tab.press("+")
  me.tab.key_down("+")
  me.tab.key_up("+")
  me.tab.press("shift++")
  expect me.shows(". 6r 5b 4g 6y .\n2S 1r 2b 3g 1y 5F")
  me.tab.press("delete")
  expect me.shows(". 6r . 4g 6y .\n2S 1r 2 3g 1y 5F")
}

test "a link that's given up links nothing" {
  me = builder_at("/?workshop")
  me.press("Link")
  expect status(me.tab).ends_with("Now choose the stone to link it to.")
  me.tab.press(each("escape", "l", "z", "2"))
  expect me.tab.attribute("Link", "aria-pressed") == "false"
  Builder { ..me, hand: :mouse }.go_to(at(2, 6))
  expect me.shows(first_draft) and me.tab.is_disabled("Undo")
}

test "a click off the base gives up a link, and a stone can't be linked to itself" {
  me = builder_at("/?workshop")
  me.press("Link")
  me.tab.press("down")
  expect status(me.tab) == "In row 3, column 1, a gap. Press Link to finish the pair here."
  expect me.is_linking()
  press_at(me.tab, Pixel { x: 2.0, y: 2.0 })
  expect not me.is_linking() and status(me.tab) == "In row 3, column 1, a gap."
  me.tab.press("up")
  for _ in 0..2 { me.press("Link") }
  expect status(me.tab) == "A link needs two different stones, so nothing was linked."
  expect me.tab.is_disabled("Undo")
}

test "a refusal gives way to the chosen spot after Escape, a click, Undo or a trial" {
  me = builder_at("/?workshop", hand: :mouse)
  me.press("Add")
  expect status(me.tab) == "There's already a step there."
  match each(0, 1, 2, 3) {
    0 => me.tab.press("escape")
    1 => me.go_to(at(2, 1))
    2 => me.tab.press("z")
    else => {
      me.press("Try it")
      me.press("Back to the workshop")
    }
  }

  expect status(me.tab) == "In row 2, column 1, stone at 2, with the spring."
}

test "another tab's edit gives up a link that's half made" {
  (first, second) = (builder_at("/?workshop"), builder_at("/?workshop"))
  first.press("Link")
  expect first.is_linking()
  second.press("Height 3")
  expect not first.is_linking() and first.tab.is_enabled("Undo")
  expect status(first.tab) == "In row 2, column 1, stone at 3, with the spring."
}

fn hold(tab: BrowserTab, key: Str) {
  tab.key_down(key)
  for _ in 0..3 { tab.key_repeat(key) }
  tab.key_up(key)
}

test "a key that's held makes one edit, or takes one back" {
  me = builder_at("/?workshop")
  hold(me.tab, "+")
  expect me.shows(first_draft.replace("2S", "3S"))
  me.press("Raise")
  expect me.shows(first_draft.replace("2S", "4S"))
  hold(me.tab, "z")
  expect me.shows(first_draft.replace("2S", "3S"))
}

test "two tabs share the one draft, and Undo goes back through the edits of both" {
  (first, second) = (builder_at("/?workshop"), builder_at("/?workshop"))
  first.use_at(at(2, 1), "Height 3")
  second.use_at(at(2, 6), "Height 6")
  expect first.shows(". 6r 2b 4g 6y .\n3S 1r 5b 3g 1y 6F")
  first.press("Undo")
  expect second.shows(". 6r 2b 4g 6y .\n3S 1r 5b 3g 1y 5F")
  first.press("Undo")
  expect second.shows(first_draft) and first.tab.is_disabled("Undo")
}

test "a draft that can't be read gives way to the first, and one that can't be saved still works" {
  me = builder_at("/")
  me.tab.store(:local, "spring-draft", each("[nonsense", `"0624"`))
  me.tab.visit("/?workshop")
  expect me.shows(first_draft)
  me.tab.set_storage_full(true)
  me.press("Raise")
  me.press("Raise")
  me.press("Undo")
  expect me.shows(". 6r 2b 4g 6y .\n3S 1r 5b 3g 1y 5F")
}

test "Undo still goes back after a puzzle has been played, and a puzzle's keys edit nothing" {
  me = builder_at("/?workshop")
  me.press("Raise")
  me.tab.press("p")
  me.tab.click(css(".tile", showing: "Hairpin"))
  play_out(me.tab, "^")
  for key in ["z", "z", "6", "x", "a", "d", "shift+up"] { me.tab.press(key) }
  me.tab.back()
  expect me.shows(". 6r 2b 4g 6y .\n3S 1r 5b 3g 1y 5F")
  me.press("Undo")
  expect me.shows(first_draft)
}

test "a step that was tapped isn't still picked after a visit to the workshop" {
  me = builder_at("/", hand: :finger)
  press_at(me.tab, pixel_of(me.tab, "one-good-push", at(1, 4), 4), hand: :finger)
  expect me.tab.count(css(".caption")) == 1
  me.press("Edit a copy")
  me.tab.back()
  expect title(me.tab) == "One Good Push" and me.tab.count(css(".caption")) == 0
}

test "How to play explains the edits and their keys, first of all in the workshop" {
  (address, first_rule) = each(("/", "Reach the flag."), ("/?workshop", "Build a field"))
  tab = open(address)
  tab.press("?")
  expect tab.texts(css(".help li"))[0].starts_with(first_rule)
  for words in ["keys 1 to 6", "Press Link on one stone", "Point left", "Move the flag here"] {
    expect tab.has_text(role(:dialog), words)
  }

  expect tab.has_text(role(:dialog), "Stairs run from the chosen step")
  expect tab.has_text(role(:dialog), "Lay stairs")
  tab.press("x")
  tab.press("6")
  tab.press("d")
  tab.press("escape")
  expect shows(tab, drawn(first_draft))
}
