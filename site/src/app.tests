import test_tabs { css, role, wait }
import ./helpers { headline, open, play_out, status }

with test_tabs

test "one nudge walks the spring to the first flag, which isn't announced until it gets there" {
  tab = open("/")
  expect headline(tab) == "1 nudge left"
  tab.click("Nudge right")
  wait(2s)
  expect headline(tab) == "0 nudges left" and status(tab) == "Down it goes…"
  wait(3s)
  expect headline(tab) == "You reached the flag!"
  expect status(tab)
    == "It took 5 steps, every one of them down, to reach a flag that began 3 levels higher."
}

// This is README.md's example.
test "Hairpin is won by up and then right" {
  set_time_limit(2m)
  tab = open("/?puzzle=hairpin")
  tab.press("up")
  wait(3s)
  expect status(tab) == "The spring took 2 steps, and rests at 6. Which way now?"
  tab.press("right")
  wait(7s)
  expect headline(tab) == "You reached the flag!"
  expect status(tab)
    == "It took 10 steps, every one of them down, to reach a flag that began 1 level higher."
}

test "a nudge that can't be taken is explained, and costs nothing" {
  tab = open("/")
  tab.press("left")
  expect status(tab) == "There's no step that way." and headline(tab) == "1 nudge left"
  expect tab.is_disabled("Undo")
}

test "undoing in the middle of a walk stops it, and it doesn't go on to win" {
  tab = open("/")
  tab.press("right")
  wait(1s)
  tab.press("z")
  wait(5s)
  expect headline(tab) == "1 nudge left"
  expect status(tab) == "Get to the flag. Nudge the spring onto a step that's one level lower."
}

test "a walk can be skipped, and the puzzle started over" {
  tab = open("/")
  tab.press("right")
  tab.click("Skip")
  expect headline(tab) == "You reached the flag!"
  tab.click("Start over")
  expect headline(tab) == "1 nudge left"
}

test "a walk waits while the tab is hidden" {
  tab = open("/")
  tab.press("right")
  wait(400ms)
  tab.hide()
  wait(1m)
  tab.show()
  wait(400ms)
  expect status(tab) == "Down it goes…"
}

test "presses during a walk, and a key that's held down, don't spend nudges" {
  tab = open("/?puzzle=three-ways-down")
  tab.key_down("left")
  tab.press("down")
  tab.press("s")
  tab.key_up("left")
  expect headline(tab) == "1 nudge left"
  expect status(tab) == "The spring took 2 steps, and rests at 6. Which way now?"

  tab.visit("/?puzzle=perpetual-motion")
  tab.key_down("down")
  tab.click("Skip")
  tab.key_repeat("down")
  expect headline(tab) == "1 nudge left"
}

test "a player who runs out of nudges can undo one and win" {
  tab = open("/?puzzle=three-ways-down")
  play_out(tab, "<^v")
  expect headline(tab) == "0 nudges left"
  tab.click("Undo")
  play_out(tab, "v")
  expect headline(tab) == "You reached the flag!"
}

test "a hint gives the next nudge, or says how far to go back" {
  tab = open("/?puzzle=three-ways-down")
  tab.click("Hint")
  expect status(tab) == "Try nudging left." and headline(tab) == "2 nudges left"
  play_out(tab, "v<")
  tab.press("h")
  expect status(tab) == "You can't reach the flag from here. Undo 2 nudges, and try another way."
  tab.click("Undo")
  expect status(tab) == "The spring took 1 step, and rests at 2. Which way now?"
}

test "the sound stays off once it has been turned off" {
  tab = open("/")
  expect tab.attribute("Sound", "aria-pressed") == "true"
  tab.click("Sound")
  tab.reload()
  expect tab.attribute("Sound", "aria-pressed") == "false"
  tab.press("m")
  expect tab.attribute("Sound", "aria-pressed") == "true"
}

test "a walk, a refusal and a cheer play no note while the sound is off" {
  tab = open("/")
  tab.press("m")
  tab.press("left")
  tab.press("right")
  wait(5s)
  expect headline(tab) == "You reached the flag!"
}

test "the rules open from the keyboard, and the game is as it was when they close" {
  tab = open("/")
  tab.press("?")
  expect tab.has_text(role(:dialog), "Pairs add up to 7.") and tab.has_text(role(:dialog), "Hint")
  tab.press("right")
  tab.press("escape")
  expect not tab.is_visible(role(:dialog)) and headline(tab) == "1 nudge left"
}

test "the toy and its buttons fit on a phone without scrolling" {
  tab = open(each("/", "/?puzzle=ascending-and-descending"))
  tab.resize(375, 720)
  (toy, button) = (tab.bounding_box(css("canvas")), tab.bounding_box("Nudge down"))
  expect not tab.overflows_horizontally(css("html"))
  expect toy.height >= 240.0 and button.y + button.height <= 720.0
}

test "pressing things at random breaks nothing" {
  set_time_limit(5m)
  tab = open("/?puzzle=merry-go-round")
  tab.set_frame_rate(1)
  tab.run_random_steps(60)
}

test "the pips count the nudges, and the pad lights the ways that are open" {
  tab = open("/?puzzle=three-ways-down")
  expect tab.count(css(".pips i")) == 2 and tab.count(css(".pips .spent")) == 0
  expect tab.count(css(".pad .primary")) == 3 and tab.count(css(".pad-right.primary")) == 0
  tab.press("down")
  expect tab.count(css(".pips .spent")) == 1 and tab.count(css(".pad .primary")) == 0
  tab.press("s")
  expect tab.name_of(css(".pad .primary")) == "Nudge left"
}

test "R starts over, and N goes on to the next puzzle" {
  tab = open("/?puzzle=three-ways-down")
  play_out(tab, "<^")
  tab.press("r")
  expect headline(tab) == "2 nudges left"
  tab.press("n")
  expect tab.address() == "/?puzzle=give-and-take"
}

test "each button of the pad nudges its own way" {
  (name, report) = each(
    ("Nudge up", "The spring took 1 step, and rests at 1."),
    ("Nudge right", "There's no step that way."),
    ("Nudge down", "The spring took 1 step, and rests at 2."),
    ("Nudge left", "The spring took 2 steps, and rests at 6."),
  )
  tab = open("/?puzzle=three-ways-down")
  tab.click(name)
  tab.press("s")
  expect status(tab).starts_with(report)
}

test "there's no hint during a walk, or after the flag" {
  tab = open("/?puzzle=three-ways-down")
  tab.press("left")
  tab.press("h")
  tab.press("s")
  expect status(tab) == "The spring took 2 steps, and rests at 6. Which way now?"
  play_out(tab, "v")
  tab.press("h")
  expect status(tab).starts_with("It took 3 steps")
}

test "an endless walk is reported by its lap, and a win by every step taken" {
  tab = open("/?puzzle=perpetual-motion")
  play_out(tab, "v")
  expect status(tab) == "An endless walk! The same board comes back every 6 steps. Which way now?"
  expect tab.name_of(css("canvas")).starts_with("The spring is in row 2, column 3.")
  play_out(tab, ">")
  expect status(tab).starts_with("It took 8 steps")
}
