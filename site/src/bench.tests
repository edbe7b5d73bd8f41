// Trying a draft, sharing it, and keeping the tools still. workshop.tests has the building.
import test_tabs { BoundingBox, BrowserTab, css, role }
import ./builder { Builder, builder_at }
import ./commands { workshop_commands }
import ./helpers { Hand, headline, play_out, screens, status, title }
import ./rules/code { code_of }
import ./rules/samples { at, drawn, first_draft, shared_id }
import ./sharing { Copier }

with test_tabs

test "a draft that can't be won is tried with 7 nudges, and its endless walk earns nothing" {
  set_time_limit(2m)
  me = builder_at("/?puzzle=perpetual-motion", hand: each(Hand.all))
  me.press("Edit a copy")
  me.use_at(at(3, 4), "Flag")
  me.press("Try it")
  expect title(me.tab) == "Your Draft" and headline(me.tab) == "7 nudges left"
  expect me.tab.count(css(".medal")) == 0
  me.press("Hint")
  expect status(me.tab) == "The flag can't be reached in 7 nudges."
  play_out(me.tab, "v")
  expect status(me.tab).starts_with("An endless walk! The same board comes back every 6 steps.")
  expect me.tab.count(css(".cheering")) == 1
  me.press("Back to the workshop")
  expect me.shows("5 1y 2S 1\n4m> 2r 1gv 5\n6g^ 3m 5r< 6yF")
  expect me.tab.stored(:local, "spring-progress") is none
}

test "a trial with no hint to give says only that 7 nudges won't do, since 8 may" {
  me = builder_at("/?workshop")
  if each(true, false) {
    me.use_at(at(2, 2), "Height 2")
  } else {
    eight_nudges = "0032a000q26000j5h00081f00055o00006200017300037500054200061408rm"
    me.tab.store(:local, "spring-draft", "\"{eight_nudges}\"")
  }

  me.press("Try it")
  me.press("Hint")
  expect status(me.tab) == "The flag can't be reached in 7 nudges."
  me.tab.visit("/?puzzle=hairpin")
  me.press("Hint")
  expect status(me.tab) == "Try nudging up."
}

test "winning a trial earns no flag, and leads back to the draft as it was built" {
  me = builder_at("/?workshop")
  me.press("Try it")
  expect headline(me.tab) == "1 nudge left"
  me.tab.press("h")
  expect status(me.tab) == "Try nudging right."
  play_out(me.tab, ">")
  expect headline(me.tab) == "You reached the flag!" and me.tab.is_focused("Back to the workshop")
  me.tab.press(each("enter", "n", "w"))
  expect title(me.tab) == "Workshop" and me.shows(first_draft) and me.tab.is_disabled("Undo")
  expect me.tab.stored_keys(:local).is_empty()
}

test "each trial is of the latest draft, and a reload starts it over" {
  me = builder_at("/?workshop")
  me.press("Try it")
  me.tab.back()
  me.use_at(at(2, 2), "Raise")
  me.press("Try it")
  expect headline(me.tab) == "7 nudges left"
  me.tab.reload()
  expect title(me.tab) == "Your Draft" and me.shows(". 5r 2b 4g 6y .\n2S 2r 5b 3g 1y 5F")
}

test "Forward can't reach a trial of a draft whose flag is too low" {
  me = builder_at("/?workshop")
  me.press("Try it")
  me.tab.back()
  me.press("Height 6")
  me.tab.forward()
  expect title(me.tab) == "Workshop" and me.tab.address() == "/?workshop"
}

test "Back returns to a trial from the puzzle that was opened after it" {
  me = builder_at("/?workshop=try")
  me.tab.press("p")
  me.tab.click(css(".tile", showing: "Hairpin"))
  me.tab.back()
  expect title(me.tab) == "Your Draft"
}

test "a trial goes on as it began when another tab edits the draft, and doesn't undo that" {
  (player, other) = (builder_at("/?workshop=try"), builder_at("/?workshop"))
  other.press("Height 6")
  play_out(player.tab, ">")
  expect headline(player.tab) == "You reached the flag!"
  player.press("Back to the workshop")
  expect player.shows(". 6r 2b 4g 6y .\n6S 1r 5b 3g 1y 5F")
}

// Shares the draft, and returns the link from its path on.
fn share(builder: Builder) -> Text {
  builder.press("Share")
  link = builder.tab.value("Link to share")
  expect builder.tab.copied() == link and builder.tab.has_text(css(".shared"), "has been copied")
  (site, query) = link.cut('?')
  expect site.starts_with("http") and site.ends_with("/")
  "/?{query else ""}"
}

test "a friend gets the same field, wins it either way, and keeps their own draft" {
  set_time_limit(2m)
  me = builder_at("/?puzzle=doubling-back", hand: each(Hand.all))
  me.press("Edit a copy")
  me.use_at(at(1, 1), "Flag")
  expect me.verdict() == "Can be won in 3 nudges, in 2 ways."
  link = share(me)
  expect link == "/?puzzle={shared_id}"
  me.tab.close()

  friend = builder_at(link, browser: "friend")
  tab = friend.tab
  expect title(tab) == "A Handmade Field" and headline(tab) == "3 nudges left"
  expect friend.shows("5bvF 1o 3m 5c 2c\n3S 2 2b 6y 4m\n2> 1y 5g 2g 6o")
  expect tab.count(css(".brief .medal")) == 1
  for way in [">^<", "v^<"] {
    tab.press("r")
    play_out(tab, way)
    expect headline(tab) == "You reached the flag!"
  }

  tab.reload()
  expect tab.is_visible(role(:img, "Flag found"))
  tab.press("p")
  expect tab.is_visible("0 of 18 flags reached")
  tab.click("Workshop")
  expect friend.shows(first_draft)
  tab.back()
  friend.press("Edit a copy")
  expect share(friend) == link
}

test "a handmade field has its far stone and its own two medals" {
  set_time_limit(2m)
  me = builder_at("/?puzzle=perpetual-motion")
  me.press("Edit a copy")
  me.use_at(at(1, 1), "Flag")
  me.use_at(at(5, 6), "Height 3")
  me.press("Point up")
  expect me.verdict() == "Can be won in 1 nudge, in 1 way. It hides an endless walk."
  tab = me.tab
  tab.visit(share(me))
  expect me.shows("5F 1y 2S 1\n4m> 2r 1gv 5\n6g^ 3m 5r< 6y\n.\n. . . . . 3^")
  expect headline(tab) == "1 nudge left"
  expect tab.count(css(".medal")) == 2 and tab.count(css(".earned")) == 0
  play_out(tab, "v")
  expect tab.is_visible(role(:img, "Endless walk found")) and tab.count(css(".earned")) == 1
  tab.click("Undo")
  play_out(tab, "<")
  expect status(tab).starts_with("It took 2 steps") and tab.count(css(".earned")) == 2
  tab.visit("/?puzzle=perpetual-motion")
  expect tab.count(css(".medal")) == 2 and tab.count(css(".earned")) == 0
}

test "a field with stairs is shared, and won by walking down them" {
  me = builder_at("/?workshop")
  me.use_at(at(3, 2), "Height 5")
  me.press("Point down")
  me.press("Stairs")
  expect me.shows("{first_draft}\n. 5v\n. 4\n. 3")
  me.use_at(at(5, 2), "Flag")
  me.use_at(at(2, 2), "Point down")
  expect me.verdict() == "Can be won in 1 nudge, in 1 way."

  friend = builder_at(share(me), browser: "friend")
  expect friend.shows(". 6r 2b 4g 6y .\n2S 1rv 5b 3g 1y 5\n. 5v\n. 4\n. 3F")
  play_out(friend.tab, ">")
  expect headline(friend.tab) == "You reached the flag!"
  expect status(friend.tab).starts_with("It took 4 steps")
}

test "a link stays on show until the draft changes" {
  me = builder_at("/?workshop")
  first = share(me)
  me.go_to(at(2, 6))
  expect me.tab.count(css(".shared input")) == 1
  me.press("Point up")
  expect me.tab.count(css(".shared input")) == 0
  expect share(me) != first
  me.press("Undo")
  expect me.tab.count(css(".shared input")) == 0 and share(me) == first
}

data LockedClipboard {}

LockedClipboard is Copier {
  fn write(self, _text: Str) -> Copier.write { :refused }
}

test "the link is still shown if the browser won't copy it" with Copier = LockedClipboard {} {
  me = builder_at("/?workshop")
  me.press("Share")
  expect me.tab.has_text(css(".shared"), "wouldn't copy")
  expect me.tab.value("Link to share").contains("?puzzle=handmade-")
}

test "pressing things at random in the workshop breaks nothing" {
  set_time_limit(5m)
  builder_at("/?workshop").tab.run_random_steps(60)
}

test "a second press of Raise or Share lands on it too, as the link comes and goes" {
  set_time_limit(2m)
  (hand, width, height) = each((Hand.mouse, 1280, 800), (Hand.finger, 375, 667))
  me = builder_at("/?workshop", hand: hand)
  me.tab.resize(width, height)
  me.use_at(at(4, 1), "Height 2")
  me.press("Point right")
  me.press("Share")
  me.press_in_place("Raise", 2)
  expect me.shows("{first_draft}\n.\n4>")
  me.press_in_place("Share", 2, below_top: 8.0)
  expect me.tab.is_visible("Link to share") and me.shows("{first_draft}\n.\n4>")
}

test "a second tap on Lower is refused too, when a long message has given way to a short one" {
  me = builder_at("/?workshop", hand: :finger)
  me.tab.resize(360, 640)
  buttons = me.tab.bounding_boxes(css("button"))
  me.use_at(at(2, 2), "Spring")
  me.press("Point right")
  me.press_in_place("Lower", 2, below_top: me.tab.bounding_box("Lower").height / 2.0 + 5.0)
  expect status(me.tab) == "Heights run from 1 to 6."
  expect me.shows(". 6r 2b 4g 6y .\n2 1r>S 5b 3g 1y 5F")
  expect me.tab.bounding_boxes(css("button")) == buttons
}

// Each is as tall as its words, so if none of them overlap, all the words can be read.
const parts = "h1, .brief h2, .verdict, canvas, .report p, .shared:has(input), .toolbox"

fn expect_in_place(tab: BrowserTab, buttons: [BoundingBox]) {
  expect tab.bounding_boxes(css("button")) == buttons
  boxes = tab.bounding_boxes(css(parts))
  for index, box in boxes {
    expect boxes[..index].filter(other => other.overlaps(box)).is_empty()
  }

  expect not tab.overflows_horizontally(css("html, .verdict, .report p, .shared"))
}

// Its verdict is one of the longest, and so is the message for the spring's step.
const wordy_draft = "5F 1y 2m>S 1\n4o> 2r 1gv 5\n6g^ 3o 5r< 6y\n5m"

test "the longest and the shortest words move no button, on any screen, scrolled or not"
    with Copier = LockedClipboard {} {
  set_time_limit(3m)
  (width, height) = screens[each(0..screens.size)]
  me = builder_at("/?workshop", hand: :finger)
  tab = me.tab
  tab.store(:local, "spring-draft", "\"{code_of(drawn(wordy_draft))}\"")
  tab.reload()
  tab.resize(width, height)
  expect status(tab).contains("magenta piston at 2 that points right, with the spring. Its partner")
  expect me.verdict().ends_with("It hides an endless walk.")
  for scroll in [0.0, 1000.0] {
    tab.scroll_by(css("canvas"), 0.0, scroll)
    buttons = tab.bounding_boxes(css("button"))
    tab.press("c")
    expect tab.has_text(css(".shared"), "wouldn't copy")
    expect_in_place(tab, buttons)

    // Add is refused in one line, and a 1 takes the link away and leaves a short verdict.
    for key in ["a", "1", "z"] {
      tab.press(key)
      expect_in_place(tab, buttons)
    }
  }
}

type Presses = List<u8> where it.size <= 12

test "nothing that's pressed in the workshop moves its buttons" (screen: u8, presses: Presses) {
  set_time_limit(2m)
  (width, height) = screens[Int(screen) % screens.size]
  tab = builder_at("/?workshop", hand: :finger).tab
  tab.resize(width, height)
  buttons = tab.bounding_boxes(css("button"))
  keys = workshop_commands
    .filter(command => command.id != :try_draft)
    .map(command => command.keys.replace("plus", "+"))
  for press in presses {
    tab.press(keys[Int(press) % keys.size])
    expect_in_place(tab, buttons)
  }
}
