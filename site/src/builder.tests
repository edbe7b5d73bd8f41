// Someone at the workshop, for tests to act through.
import test_tabs { BrowserTab, css, open_blank_tab, role, wait }
import ./commentary
import ./helpers { Hand, press_at, status }
import ./rules/bench_grid { all_spots }
import ./rules/code { read_code }
import ./rules/draft { Draft }
import ./rules/grid { Spot }
import ./rules/samples { at, drawn, first_draft }
import ./scene/camera { Camera, Pixel, floor_at, top_of }

// A builder keeps to one hand.
pub data Builder { tab: BrowserTab, hand: Hand }

pub fn builder_at(address: Str, hand: Hand = :keys, browser: Str = "tab") -> Builder {
  tab = open_blank_tab(browser: browser)
  if hand == :finger { tab.add_touch_screen() }
  tab.resize(if hand == :finger { 375 } else { 800 }, 720)
  tab.set_frame_rate(1)
  tab.visit(address)
  Builder { tab, hand }
}

table key_for(label: Str) -> Str {
  "Height 1"             => "1"
  "Height 2"             => "2"
  "Height 3"             => "3"
  "Height 4"             => "4"
  "Height 5"             => "5"
  "Height 6"             => "6"
  "Lower"                => "-"
  "Raise"                => "+"
  "Stairs"               => "d"
  "Point up"             => "shift+up"
  "Point right"          => "shift+right"
  "Point down"           => "shift+down"
  "Point left"           => "shift+left"
  "No arrow"             => "n"
  "Add"                  => "a"
  "Remove"               => "x"
  "Link"                 => "l"
  "Unlink"               => "u"
  "Spring"               => "s"
  "Flag"                 => "f"
  "Undo"                 => "z"
  "Try it"               => "t"
  "Share"                => "c"
  "Back to the workshop" => "w"
  else                   => ""
}

// Presses the button with this label, or its key.
pub fn Builder.press(self, label: Str) {
  match @hand {
    :mouse => @tab.click(label)
    :finger => @tab.tap(label)
    :keys if key_for(label).is_empty() => @tab.press_in(label, "enter")
    :keys => @tab.press(key_for(label))
  }
}

// Presses twice or more in one place, a second apart, whatever has come to be there. The place is
// in the middle of the button, or `below_top` pixels down it.
pub fn Builder.press_in_place(self, label: Str, times: Int, below_top: F64? = none) {
  button = @tab.bounding_box(label)
  (x, y) = (button.x + button.width / 2.0, button.y + (below_top else button.height / 2.0))
  for _ in 0..times {
    front = if @tab.is_visible(role(:dialog)) { role(:dialog) } else { css("html") }
    corner = @tab.bounding_box(front)
    press_at(@tab, Pixel { x: x - corner.x, y: y - corner.y }, hand: @hand, target: front)
    wait(1s)
  }
}

pub fn Builder.go_to(self, spot: Spot) {
  if @hand == :keys { return @walk_to(spot) }
  saved_code = @tab.stored(:local, "spring-draft")?.replace("\"", "") else ""
  step = (read_code(saved_code) else drawn(first_draft)).step_at(spot)
  size = @tab.bounding_box(css("canvas"))
  pixel = Camera.framing(all_spots(), size.width, size.height)
    .project(step.map(it => top_of(spot, F64(it.height))) else floor_at(spot))
  press_at(@tab, pixel, hand: @hand)
}

fn Builder.walk_to(self, spot: Spot) {
  [row, column, ..] = digits_in(@cursor_status()) else panic("it names no spot")
  from = at(row, column)
  for _ in 0..(spot.row - from.row).abs() {
    @tab.press(if spot.row < from.row { "up" } else { "down" })
  }

  for _ in 0..(spot.column - from.column).abs() {
    @tab.press(if spot.column < from.column { "left" } else { "right" })
  }
}

// Any arrow key puts the cursor's place back on show.
fn Builder.cursor_status(self) -> Text {
  if not status(@tab).starts_with("In row") { @tab.press("up") }
  status(@tab)
}

fn digits_in(text: Str) -> List<Int> {
  text.bytes.filter(byte => byte.is_digit()).map(byte => Int(byte) - '0')
}

pub fn Builder.use_at(self, spot: Spot, label: Str) {
  @go_to(spot)
  @press(label)
}

// A click or a tap on the second stone is enough.
pub fn Builder.link(self, first: Spot, second: Spot) {
  @use_at(first, "Link")
  @go_to(second)
  if @hand == :keys { @press("Link") }
}

pub fn Builder.is_linking(self) -> Bool { @tab.attribute("Link", "aria-pressed") == "true" }

pub fn Builder.verdict(self) -> Text { @tab.texts(css(".verdict")).join("") }

pub fn Builder.shows(self, field: Str) -> Bool { shows(@tab, drawn(field)) }

// Whether the canvas is described as having just these steps, in whatever order.
pub fn shows(tab: BrowserTab, expected: Draft) -> Bool {
  sentences(tab.name_of(css("canvas")))
    == sentences(commentary.describe_board(expected.board(), expected.flag))
}

fn sentences(text: Str) -> List<Text> {
  text.split('.').list().map(part => Text(part.trim())).sorted()
}
