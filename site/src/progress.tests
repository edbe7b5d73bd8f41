import test_tabs { BrowserTab, css, wait }
import ./helpers { headline, open, title }

with test_tabs

// The medals beside the open puzzle's title.
fn medals(tab: BrowserTab) -> List<Text> {
  labels = ["Flag", "Endless walk"].flat_map(name => ["{name} found", "{name} still to find"])
  labels.filter(label => tab.count(css(".brief .medal[aria-label='{label}']")) == 1)
}

test "going on to the next puzzle during a winning walk keeps the flag" {
  tab = open("/")
  tab.press("right")
  wait(1s)
  tab.press("n")
  expect title(tab) == "Three Ways Down" and tab.count(css(".cheering")) == 0
  expect medals(tab) == ["Flag still to find"]
  tab.press("p")
  expect tab.is_visible("1 of 18 flags reached")
  tab.reload()
  tab.click("Puzzles")
  expect tab.is_visible("1 of 18 flags reached")
}

test "a flag isn't shown during its walk, but is there after a reload" {
  tab = open("/?puzzle=one-good-push")
  tab.press("right")
  wait(1s)
  expect medals(tab) == ["Flag still to find"]
  tab.reload()
  expect title(tab) == "One Good Push" and headline(tab) == "1 nudge left"
  expect medals(tab) == ["Flag found"]
}

test "undoing an endless walk before it's over keeps its medal" {
  tab = open("/?puzzle=perpetual-motion")
  tab.press("down")
  wait(1s)
  tab.press("z")
  expect headline(tab) == "2 nudges left" and tab.count(css(".cheering")) == 0
  expect medals(tab) == ["Flag still to find", "Endless walk found"]
}

test "leaving a walk that would have come to rest earns nothing" {
  tab = open("/?puzzle=three-ways-down")
  tab.press("left")
  expect tab.is_enabled("Skip")
  tab.press("n")
  tab.press("p")
  expect tab.is_visible("0 of 18 flags reached") and tab.count(css(".earned")) == 0
}
