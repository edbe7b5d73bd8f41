import test_tabs { css, role }
import ./builder { Builder, builder_at }
import ./helpers { Hand, headline, play_out, status, title }
import ./rules/samples { at, first_draft, shared_id }

with test_tabs

// Shares the draft, and returns the link from its path on.
fn shared_link(builder: Builder) -> Text {
  builder.press("Share")
  link = builder.tab.value("Link to share")
  expect builder.tab.copied() == link and builder.tab.has_text(css(".shared"), "has been copied")
  (site, query) = link.cut('?')
  expect site.starts_with("http") and site.ends_with("/")
  "/?{query else ""}"
}

test "a friend gets the same field, wins it either way, and keeps their own draft" {
  set_time_limit(2m)
  me = builder_at("/?puzzle=doubling-back", hand: each(Hand.all))
  me.press("Edit a copy")
  me.use_at(at(1, 1), "Flag")
  expect me.verdict() == "Can be won in 3 nudges, in 2 ways."
  link = shared_link(me)
  expect link == "/?puzzle={shared_id}"
  me.tab.close()

  friend = builder_at(link, browser: "friend")
  tab = friend.tab
  expect title(tab) == "A Handmade Field" and headline(tab) == "3 nudges left"
  expect friend.shows("5bvF 1o 3m 5c 2c\n3S 2 2b 6y 4m\n2> 1y 5g 2g 6o")
  expect tab.count(css(".brief .medal")) == 1
  for way in [">^<", "v^<"] {
    tab.press("r")
    play_out(tab, way)
    expect headline(tab) == "You reached the flag!"
  }

  tab.reload()
  expect tab.is_visible(role(:img, "Flag found"))
  tab.press("p")
  expect tab.is_visible("0 of 18 flags reached")
  tab.click("Workshop")
  expect friend.shows(first_draft)
  tab.back()
  friend.press("Edit a copy")
  expect shared_link(friend) == link
}

test "a handmade field has its far stone and its own two medals" {
  set_time_limit(2m)
  me = builder_at("/?puzzle=perpetual-motion")
  me.press("Edit a copy")
  me.use_at(at(1, 1), "Flag")
  me.use_at(at(5, 6), "Height 3")
  me.press("Point up")
  expect me.verdict() == "Can be won in 1 nudge, in 1 way. It hides an endless walk."
  tab = me.tab
  tab.visit(shared_link(me))
  expect me.shows("5F 1y 2S 1\n4m> 2r 1gv 5\n6g^ 3m 5r< 6y\n.\n. . . . . 3^")
  expect headline(tab) == "1 nudge left"
  expect tab.count(css(".medal")) == 2 and tab.count(css(".earned")) == 0
  play_out(tab, "v")
  expect tab.is_visible(role(:img, "Endless walk found")) and tab.count(css(".earned")) == 1
  tab.click("Undo")
  play_out(tab, "<")
  expect status(tab).starts_with("It took 2 steps") and tab.count(css(".earned")) == 2
  tab.visit("/?puzzle=perpetual-motion")
  expect tab.count(css(".medal")) == 2 and tab.count(css(".earned")) == 0
}

test "a field with stairs is shared, and won by walking down them" {
  me = builder_at("/?workshop")
  me.use_at(at(3, 2), "Height 5")
  me.press("Point down")
  me.press("Stairs")
  expect me.shows("{first_draft}\n. 5v\n. 4\n. 3")
  me.use_at(at(5, 2), "Flag")
  me.use_at(at(2, 2), "Point down")
  expect me.verdict() == "Can be won in 1 nudge, in 1 way."

  friend = builder_at(shared_link(me), browser: "friend")
  expect friend.shows(". 6r 2b 4g 6y .\n2S 1rv 5b 3g 1y 5\n. 5v\n. 4\n. 3F")
  play_out(friend.tab, ">")
  expect headline(friend.tab) == "You reached the flag!"
  expect status(friend.tab).starts_with("It took 4 steps")
}

test "a link stays on show until the draft changes" {
  me = builder_at("/?workshop")
  first = shared_link(me)
  me.go_to(at(2, 6))
  expect me.tab.count(css(".shared input")) == 1
  me.press("Point up")
  expect me.tab.count(css(".shared input")) == 0
  expect shared_link(me) != first
  me.press("Undo")
  expect me.tab.count(css(".shared input")) == 0 and shared_link(me) == first
}

test "a link stays on show behind How to play, and is gone after a trial" {
  me = builder_at("/?workshop", hand: :mouse)
  link = shared_link(me)
  me.press("How to play")
  me.press("Close")
  expect me.tab.value("Link to share").ends_with(link)
  me.press("Try it")
  expect me.tab.is_visible("Trying it")
  me.press("Back to the workshop")
  expect title(me.tab) == "Workshop" and me.tab.count(css(".shared input")) == 0
}

pub data LockedClipboard {}

pub LockedClipboard is Copier {
  fn write(self, _text: Str) -> Copier.write { :refused }
}

test "the link is still shown if the browser won't copy it" with Copier = LockedClipboard {} {
  me = builder_at("/?workshop")
  me.press("Share")
  expect me.tab.has_text(css(".shared"), "wouldn't copy")
  expect me.tab.value("Link to share").contains("?puzzle=handmade-")
}
