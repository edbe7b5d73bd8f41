// "Try it", which plays the draft.
import test_tabs { css }
import ./builder { builder_at }
import ./helpers { Hand, headline, play_out, status, title }
import ./rules/samples { at, first_draft }

with test_tabs

test "a draft that can't be won is tried with 7 nudges, and its endless walk earns nothing" {
  set_time_limit(2m)
  me = builder_at("/?puzzle=perpetual-motion", hand: each(Hand.all))
  me.press("Edit a copy")
  me.use_at(at(3, 4), "Flag")
  me.press("Try it")
  expect title(me.tab) == "Your Draft" and headline(me.tab) == "7 nudges left"
  expect me.tab.count(css(".medal")) == 0
  me.press("Hint")
  expect status(me.tab) == "The flag can't be reached in 7 nudges."
  play_out(me.tab, "v")
  expect status(me.tab).starts_with("An endless walk! The same board comes back every 6 steps.")
  expect me.tab.count(css(".cheering")) == 1
  me.press("Back to the workshop")
  expect me.shows("5 1y 2S 1\n4m> 2r 1gv 5\n6g^ 3m 5r< 6yF")
  expect me.tab.stored(:local, "spring-progress") is none
}

test "a trial with no hint to give says only that 7 nudges won't do, since 8 may" {
  me = builder_at("/?workshop")
  if each(true, false) {
    me.use_at(at(2, 2), "Height 2")
  } else {
    eight_nudges = "0032a000q26000j5h00081f00055o00006200017300037500054200061408rm"
    me.tab.store(:local, "spring-draft", "\"{eight_nudges}\"")
  }

  me.press("Try it")
  me.press("Hint")
  expect status(me.tab) == "The flag can't be reached in 7 nudges."
  me.tab.visit("/?puzzle=hairpin")
  me.press("Hint")
  expect status(me.tab) == "Try nudging up."
}

test "winning a trial earns no flag, and leads back to the draft as it was built" {
  me = builder_at("/?workshop")
  me.press("Try it")
  expect headline(me.tab) == "1 nudge left"
  me.tab.press("h")
  expect status(me.tab) == "Try nudging right."
  play_out(me.tab, ">")
  expect headline(me.tab) == "You reached the flag!" and me.tab.is_focused("Back to the workshop")
  me.tab.press(each("enter", "n", "w"))
  expect title(me.tab) == "Workshop" and me.shows(first_draft) and me.tab.is_disabled("Undo")
  expect me.tab.stored_keys(:local).is_empty()
}

test "each trial is of the latest draft, and a reload starts it over" {
  me = builder_at("/?workshop")
  me.press("Try it")
  me.tab.back()
  me.use_at(at(2, 2), "Raise")
  me.press("Try it")
  expect headline(me.tab) == "7 nudges left"
  me.tab.reload()
  expect title(me.tab) == "Your Draft" and me.shows(". 5r 2b 4g 6y .\n2S 2r 5b 3g 1y 5F")
}

test "Forward can't reach a trial of a draft whose flag is too low" {
  me = builder_at("/?workshop")
  me.press("Try it")
  me.tab.back()
  me.press("Height 6")
  me.tab.forward()
  expect title(me.tab) == "Workshop" and me.tab.address() == "/?workshop"
}

test "Back returns to a trial from the puzzle that was opened after it" {
  me = builder_at("/?workshop=try")
  me.tab.press("p")
  me.tab.click(css(".tile", showing: "Hairpin"))
  me.tab.back()
  expect title(me.tab) == "Your Draft"
}

test "a trial goes on as it began when another tab edits the draft, and doesn't undo that" {
  (player, other) = (builder_at("/?workshop=try"), builder_at("/?workshop"))
  other.press("Height 6")
  play_out(player.tab, ">")
  expect headline(player.tab) == "You reached the flag!"
  player.press("Back to the workshop")
  expect player.shows(". 6r 2b 4g 6y .\n6S 1r 5b 3g 1y 5F")
}
