import test_tabs { BrowserTab, becomes_true, css, wait }
import ./helpers { headline, open, play_out, title }
import ./rules/game { Game }
import ./rules/samples { stage_of }
import ./rules/solver { winning_nudge }
import ./rules/stage { Stage }
import ./rules/walk { Ending, Walk }

with test_tabs

// The medals beside the open puzzle's title.
fn medals(tab: BrowserTab) -> List<Text> {
  labels = ["Flag", "Endless walk"].flat_map(name => ["{name} found", "{name} still to find"])
  labels.filter(label => tab.count(css(".brief .medal[aria-label='{label}']")) == 1)
}

test "going on to the next puzzle during a winning walk keeps the flag" {
  tab = open("/")
  tab.press("right")
  wait(1s)
  tab.press("n")
  expect title(tab) == "Three Ways Down" and tab.count(css(".cheering")) == 0
  expect medals(tab) == ["Flag still to find"]
  tab.press("p")
  expect tab.is_visible("1 of 18 flags reached")
  tab.reload()
  tab.click("Puzzles")
  expect tab.is_visible("1 of 18 flags reached")
}

test "a flag isn't shown during its walk, but is there after a reload" {
  tab = open("/?puzzle=one-good-push")
  tab.press("right")
  wait(1s)
  expect medals(tab) == ["Flag still to find"]
  tab.reload()
  expect title(tab) == "One Good Push" and headline(tab) == "1 nudge left"
  expect medals(tab) == ["Flag found"]
}

test "undoing an endless walk before it's over keeps its medal" {
  tab = open("/?puzzle=perpetual-motion")
  tab.press("down")
  wait(1s)
  tab.press("z")
  expect headline(tab) == "2 nudges left" and tab.count(css(".cheering")) == 0
  expect medals(tab) == ["Flag still to find", "Endless walk found"]
}

test "leaving a walk that would have come to rest earns nothing" {
  tab = open("/?puzzle=three-ways-down")
  tab.press("left")
  expect tab.is_enabled("Skip")
  tab.press("n")
  tab.press("p")
  expect tab.is_visible("0 of 18 flags reached") and tab.count(css(".earned")) == 0
}

// Every way for a walk to stop being shown.
type Exit = watch | skip | undo | start_over | next_puzzle | list | back | reload

// Stops the walk, and ends up at the same puzzle again.
fn leave(tab: BrowserTab, exit: Exit) {
  match exit {
    :watch => expect becomes_true(20s, () => tab.is_disabled("Skip"))
    :skip => tab.press("s")
    :undo => tab.press("z")
    :start_over => tab.press("r")
    :next_puzzle => {
      tab.press("n")
      tab.back()
    }
    :list => {
      tab.press("p")
      tab.click(css(".tile", showing: "Hairpin"))
      tab.back()
    }
    :back => {
      tab.back()
      tab.forward()
    }
    :reload => tab.reload()
  }
}

// The medals of someone whose nudges in this puzzle have led to these endings.
fn medals_for(stage: Stage, endings: [Ending]) -> List<Text> {
  var labels: List<Text> = [if endings.has(:at_flag) { "Flag found" } else { "Flag still to find" }]
  if stage.has_endless_walk {
    labels.push(
      if endings.has(:endless) { "Endless walk found" } else { "Endless walk still to find" }
    )
  }

  labels
}

// The walks of one way to win.
fn winning_walks(stage: Stage) -> List<Walk> {
  var game = Game(stage.puzzle)
  while not game.is_won() {
    direction = winning_nudge(game.board(), stage.puzzle.flag, game.nudges_left())
    expect game.nudge(direction else panic("{stage.id} can't be won"))
  }

  game.walks
}

// Perpetual Motion's endless walk is on the way to its flag, so it's taken again with its medal
// won.
test "a medal is hidden during the walk that earns it, and kept however that's left" {
  set_time_limit(3m)
  (id, exit) = (each("perpetual-motion", "wild-7", "daily-2027-01-08"), each(Exit.all))
  stage = stage_of(id)
  tab = open("/?puzzle=seesaw")
  tab.visit("/?puzzle={id}")
  var endings = List<Ending>()
  walks = winning_walks(stage)
  for last, earning in walks {
    if earning.ending == :at_rest { continue }
    tab.press("r")
    for index, walk in walks[..=last] {
      tab.press(walk.direction().name)
      expect tab.is_enabled("Skip") and medals(tab) == medals_for(stage, endings)
      endings.push(walk.ending)
      leave(tab, if index == last { exit } else { :skip })
      expect (id, exit, medals(tab)) == (id, exit, medals_for(stage, endings))
    }
  }
}

test "the list of puzzles doesn't give a walk's ending away, and catches up when it's over" {
  tab = open("/")
  tab.press("right")
  tab.press("p")
  expect tab.is_visible("0 of 18 flags reached") and tab.count(css(".earned")) == 0
  wait(5s)
  expect tab.is_visible("1 of 18 flags reached") and tab.count(css(".tile .earned")) == 1
}

test "a flag that was already won stays on show while it's won again" {
  tab = open("/")
  play_out(tab, ">")
  tab.press("r")
  tab.press("right")
  expect tab.is_enabled("Skip") and medals(tab) == ["Flag found"]
}

test "the bare address moves on from a puzzle as soon as its winning nudge is made" {
  tab = open("/")
  tab.press("right")
  tab.reload()
  expect title(tab) == "Three Ways Down"
}

test "two tabs whose walks overlap both keep their medals, and each hides only its own" {
  (first, second) = (open("/"), open("/?puzzle=the-long-way-round"))
  first.press("right")
  second.press("right")
  first.press("p")
  expect first.is_visible("1 of 18 flags reached")
  expect first.texts(css(".tile:has(.earned) strong")) == ["The Long Way Round"]
  second.close()
  first.reload()
  first.press("p")
  expect first.is_visible("2 of 18 flags reached")
}

test "a puzzle can still be won when its medal can't be saved" {
  tab = open("/")
  tab.set_storage_full(true)
  play_out(tab, ">")
  expect headline(tab) == "You reached the flag!" and medals(tab) == ["Flag found"]
}
