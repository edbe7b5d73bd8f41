import test_tabs { BrowserTab, TestColor, becomes_true, css, role, wait }
import ./helpers { headline, open, pixel_of, play_out, point_at, press_at, status, title }
import ./rules/game { Game }
import ./rules/samples { at, campaign_ids, stage_of }
import ./rules/solver { winning_nudge }
import ./scene/camera { Pixel }

with test_tabs

// The puzzle that "/" opens when nothing has been saved.
const first_puzzle = "one-good-push"

// The heights at which the canvas has the flat top of a piston of this color, near its right edge.
fn painted_heights(tab: BrowserTab, spot: Spot, color: (Int, Int, Int)) -> List<Int> {
  [1, 2, 3, 4, 5, 6].filter(
    height => is_painted(tab, pixel_of(tab, first_puzzle, spot, height, offset: 0.345), color)
  )
}

fn is_painted(tab: BrowserTab, pixel: Pixel, color: (Int, Int, Int)) -> Bool {
  seen = tab.color_at(css("canvas"), pixel.x, pixel.y)
  (seen.r - color.0).abs() + (seen.g - color.1).abs() + (seen.b - color.2).abs() <= 3
}

const red = (243, 73, 84)
const blue = (67, 134, 249)
const gold = (255, 209, 82)
const ink = (23, 26, 51)

test "pistons are painted at their heights, before a walk and after it" {
  tab = open("/")
  expect painted_heights(tab, at(2, 2), red) == [1] and painted_heights(tab, at(1, 2), red) == [6]
  expect painted_heights(tab, at(2, 3), blue) == [5] and painted_heights(tab, at(1, 3), blue) == [2]
  tab.press("right")
  wait(5s)
  expect painted_heights(tab, at(2, 2), red) == [6] and painted_heights(tab, at(1, 2), red) == [1]
  expect painted_heights(tab, at(2, 3), blue) == [4] and painted_heights(tab, at(1, 3), blue) == [3]
}

test "pointing at a step says what it is, and where its partner is" {
  tab = open("/")
  point_at(tab, pixel_of(tab, first_puzzle, at(2, 3), 5))
  expect tab.texts(css(".caption")) == ["This blue piston at 5 has its partner at 2."]
  point_at(tab, pixel_of(tab, first_puzzle, at(2, 6), 5))
  expect tab.texts(css(".caption")) == ["This stone at 5 never moves."]
  tab.hover("Nudge up")
  expect tab.count(css(".caption")) == 0
}

test "clicking the next step nudges the spring, and clicking a far one doesn't" {
  tab = open("/")
  press_at(tab, pixel_of(tab, first_puzzle, at(2, 5), 1))
  expect headline(tab) == "1 nudge left"
  press_at(tab, pixel_of(tab, first_puzzle, at(2, 2), 1))
  expect headline(tab) == "0 nudges left" and status(tab) == "Down it goes…"
}

test "a finger's tap shows a partner until the next tap" {
  tab = open("/")
  pixel = pixel_of(tab, first_puzzle, at(1, 4), 4)
  press_at(tab, pixel, hand: :finger)
  expect tab.texts(css(".caption")) == ["This green piston at 4 has its partner at 3."]
  press_at(tab, Pixel { x: 5.0, y: 5.0 }, hand: :finger)
  expect tab.count(css(".caption")) == 0
}

test "a screen reader is told the whole board" {
  label = open("/").name_of(css("canvas"))
  expect label.starts_with("The spring is in row 2, column 1. The flag is in row 2, column 6.")
  expect label.contains("In row 1, column 3, blue piston at 2.")
}

test "clicking the arrow between the spring and a step nudges it too" {
  tab = open("/")
  arrow = pixel_of(tab, first_puzzle, at(2, 2), 1, offset: -0.5)
  press_at(tab, arrow)
  expect status(tab) == "Down it goes…"
}

// A sample of the colors on a line across the middle of the canvas.
fn cross_section(tab: BrowserTab) -> List<TestColor> {
  size = tab.bounding_box(css("canvas"))
  List.filled_by(
    24,
    i => tab.color_at(css("canvas"), size.width * F64(i + 8) / 40.0, size.height * 0.62),
  )
}

test "an endless walk is stopped and cheered, and play goes on from there" {
  set_time_limit(2m)
  tab = open("/?puzzle=perpetual-motion")
  expect tab.is_visible(role(:img, "Endless walk still to find"))
  tab.press("down")
  expect becomes_true(10s, () => status(tab) != "Down it goes…")
  expect status(tab) == "An endless walk! The same board comes back every 6 steps. Which way now?"
  expect tab.is_visible(role(:img, "Endless walk found"))
  wait(1s)
  cheering = cross_section(tab)
  wait(4s)
  settled = cross_section(tab)
  wait(600ms)
  expect cheering != settled and cross_section(tab) == settled
  play_out(tab, ">")
  expect headline(tab) == "You reached the flag!"
}

// The columns of the first puzzle's front row that have this color, at an offset from a height.
fn columns_with(
  tab: BrowserTab,
  color: (Int, Int, Int),
  heights: [Int],
  offset: F64,
  lift: F64,
) -> List<Int> {
  [1, 2, 3, 4, 5, 6].filter(
    column => is_painted(
      tab,
      pixel_of(tab, first_puzzle, at(2, column), heights[column - 1], offset: offset, lift: lift),
      color,
    )
  )
}

test "the spring is painted on its own step, and the flag's step has a golden ring" {
  tab = open("/")
  before = [2, 1, 5, 3, 1, 5]
  expect columns_with(tab, ink, before, 0.16, 0.42) == [1]
  expect columns_with(tab, gold, before, 0.41, 0.0) == [6]
  play_out(tab, ">")
  wait(5s)
  expect columns_with(tab, ink, [2, 6, 4, 2, 6, 5], 0.16, 0.42) == [6]
}

// play_scene.tests reads whole frames. The tests below see that the page asks for the right one,
// and that a real canvas shows it.
const white = (255, 255, 255)

// Where there's ink in a grid over the number on a step of the first puzzle.
fn inked(tab: BrowserTab, spot: Spot, height: Int) -> List<Bool> {
  List.filled_by(35, i => {
    (offset, lift) = (0.03 * F64(i % 5 - 2), 0.042 * F64(i / 5 - 3))
    pixel = pixel_of(tab, first_puzzle, spot, height, offset: offset, lift: lift)
    tab.color_at(css("canvas"), pixel.x, pixel.y).r < 128
  })
}

fn differences(a: [Bool], b: [Bool]) -> Int {
  List.filled_by(a.size, i => a[i] != b[i]).count(it => it)
}

// The font is the system's, so this compares the digits with each other.
test "steps of one height have the same digit painted on them, and others don't" {
  set_time_limit(2m)
  tab = open("/")
  (one, other_one) = (inked(tab, at(2, 2), 1), inked(tab, at(2, 5), 1))
  (six, other_six) = (inked(tab, at(1, 2), 6), inked(tab, at(1, 5), 6))
  expect differences(one, other_one) < differences(one, six)
  expect differences(six, other_six) < differences(one, six)
  expect differences(one, six) >= 10
  expect 0 < one.count(it => it) < six.count(it => it)
}

test "the ways that are open have a golden button, except during a walk" {
  tab = open("/?puzzle=three-ways-down")

  // The spring is on a 3 in row 2, column 3, and the button is halfway to the 2 on its left.
  button = pixel_of(tab, "three-ways-down", at(2, 3), 3, offset: -0.46, lift: -0.08)
  expect is_painted(tab, button, gold)
  tab.press("up")
  wait(200ms)
  expect status(tab) == "Down it goes…" and not is_painted(tab, button, gold)
}

test "pointing at a piston puts a white ring round it and its partner" {
  tab = open("/")
  (pointed, partner) = (
    pixel_of(tab, first_puzzle, at(2, 5), 1, offset: 0.41),
    pixel_of(tab, first_puzzle, at(1, 5), 6, offset: 0.41),
  )
  expect not is_painted(tab, pointed, white) and not is_painted(tab, partner, white)
  point_at(tab, pixel_of(tab, first_puzzle, at(2, 5), 1))
  wait(400ms)
  expect is_painted(tab, pointed, white) and is_painted(tab, partner, white)
}

test "for someone who has asked for less motion, a flag isn't cheered with confetti" {
  set_time_limit(2m)
  (tab, is_calm) = (open("/?puzzle=three-ways-down"), each(false, true))
  tab.set_reduced_motion(is_calm)
  play_out(tab, "<v")
  wait(1s)
  cheering = air_round_flag(tab)
  wait(4s)
  expect headline(tab) == "You reached the flag!" and (air_round_flag(tab) == cheering) == is_calm
}

// A sample of the colors to the right of Three Ways Down's flag, which is clear of its cloth.
fn air_round_flag(tab: BrowserTab) -> List<TestColor> {
  List.filled_by(60, i => {
    pixel = pixel_of(
      tab,
      "three-ways-down",
      at(3, 1),
      5,
      offset: 0.3 + 0.1 * F64(i % 10),
      lift: 0.2 * F64(i / 10),
    )
    tab.color_at(css("canvas"), pixel.x, pixel.y)
  })
}

test "clicking the flag doesn't nudge the spring onto the step behind it" {
  tab = open("/?puzzle=switchback")
  cloth = pixel_of(tab, "switchback", at(4, 5), 5, offset: 0.05, lift: 0.8)
  press_at(tab, cloth)
  expect headline(tab) == "5 nudges left"
  expect tab.texts(css(".caption")) == ["This stone at 5 never moves."]
}

test "pointing at the spring names its own step, and not the one behind it" {
  tab = open("/?puzzle=perpetual-motion")
  play_out(tab, "v")
  top = pixel_of(tab, "perpetual-motion", at(2, 3), 6, offset: 0.13, lift: 0.57)
  point_at(tab, top)
  expect tab.texts(css(".caption"))
    == ["This green piston at 6 that points down has its partner at 1."]
}

test "a caption doesn't follow the player into the next puzzle" {
  tab = open("/?puzzle=perpetual-motion")
  stone = pixel_of(tab, "perpetual-motion", at(1, 1), 5)
  point_at(tab, stone)
  expect tab.texts(css(".caption")) == ["This stone at 5 never moves."]
  tab.press("n")
  expect tab.texts(css(".caption")) == []
}

// The first three puzzles all have a step at the place that this picks.
test "a puzzle opens with no step picked, however it's reached" {
  tab = open("/")
  tab.press("n")
  step = pixel_of(tab, "three-ways-down", at(2, 1), 1)
  if each(false, true) { press_at(tab, step, hand: :finger) } else { point_at(tab, step) }

  expect tab.texts(css(".caption")) == ["This blue piston at 1 has its partner at 6."]
  match each(0, 1, 2) {
    0 => tab.press("n")
    1 => tab.back()
    else => {
      tab.press("p")
      tab.press_in(css(".tile", showing: "Give and Take"), "enter")
    }
  }

  expect title(tab) != "Three Ways Down" and tab.texts(css(".caption")) == []
}

test "a screen reader isn't told where a walk ends until it has ended, or is skipped" {
  tab = open("/")
  before = tab.name_of(css("canvas"))
  expect before.starts_with("The spring is in row 2, column 1.")
  expect before.contains("In row 2, column 2, red piston at 1.")
  tab.press("right")
  wait(2s)
  expect status(tab) == "Down it goes…" and tab.name_of(css("canvas")) == before
  if each(true, false) { tab.click("Skip") } else { wait(3s) }
  after = tab.name_of(css("canvas"))
  expect after.starts_with("The spring is in row 2, column 6.")
  expect after.contains("In row 2, column 2, red piston at 6.")
}

test "during a second walk, a screen reader has the board that the first one left" {
  tab = open("/?puzzle=hairpin")
  play_out(tab, "^")
  tab.press("right")
  expect status(tab) == "Down it goes…"
  expect tab.name_of(css("canvas")).starts_with("The spring is in row 1, column 3.")
}

test "in every puzzle, each walk is read out as it began until it's skipped" {
  set_time_limit(2m)
  stage = stage_of(each(campaign_ids))
  tab = open("/?puzzle={stage.id}")
  tab.set_frame_rate(1)
  var game = Game(stage.puzzle)
  while winning_nudge(game.board(), stage.puzzle.flag, game.nudges_left()) is some(direction) {
    before = commentary.describe_board(game.board(), stage.puzzle.flag)
    for key in [direction.name, "z", direction.name] {
      tab.press(key)
      wait(1s)
      expect tab.is_enabled("Skip") == (key != "z") and tab.name_of(css("canvas")) == before
    }

    tab.press("s")
    expect game.nudge(direction)
    expect tab.name_of(css("canvas")) == commentary.describe_board(game.board(), stage.puzzle.flag)
    if game.is_won() { break }
  }

  expect headline(tab) == "You reached the flag!"
}
