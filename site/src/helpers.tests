// What page tests share. builder.tests has more for the workshop, and rules/samples.tests has the
// spots and the puzzles.
import test_tabs { BrowserTab, css, open_tab, wait }
import ./rules/grid { Spot }
import ./rules/samples { directions, puzzle_of }
import ./scene/camera { Camera, Pixel, top_of }

// Frames are slow to paint without a graphics card, so the tests ask for few of them.
pub fn open(address: Str) -> BrowserTab {
  tab = open_tab(address)
  tab.set_frame_rate(5)
  wait(200ms)
  tab
}

// The widths and heights of phones, upright and sideways, of tablets and of desktop windows. Some
// are on either side of a size at which style.css changes the layout.
pub const screens: List<(Int, Int)> = [
  (320, 568),
  (360, 640),
  (375, 553),
  (375, 667),
  (390, 844),
  (560, 320),
  (568, 320),
  (740, 360),
  (844, 390),
  (600, 481),
  (760, 1024),
  (768, 1024),
  (1024, 639),
  (1024, 640),
  (1280, 800),
  (1920, 1080),
]

pub fn status(tab: BrowserTab) -> Text { tab.texts(css(".report p")).join("") }

pub fn headline(tab: BrowserTab) -> Text { tab.texts(css(".report h3")).join("") }

pub fn title(tab: BrowserTab) -> Text { tab.texts(css(".brief h2")).join("") }

// Takes each nudge in `arrows`, such as "<v", and skips its walk.
pub fn play_out(tab: BrowserTab, arrows: Str) {
  for direction in directions(arrows) {
    tab.press(direction.name)
    tab.press("s")
  }
}

// Where on the canvas the top of a puzzle's step would be, at the given height. `offset` and `lift`
// go to the right of the step's middle and above it.
pub fn pixel_of(
  tab: BrowserTab,
  id: Str,
  spot: Spot,
  height: Int,
  offset: F64 = 0.0,
  lift: F64 = 0.0,
) -> Pixel {
  size = tab.bounding_box(css("canvas"))
  camera = Camera.framing(puzzle_of(id).start.field.steps.keys(), size.width, size.height)
  middle = camera.project(top_of(spot, F64(height)).raised(lift))
  Pixel { ..middle, x: middle.x + offset * camera.scale }
}

pub type Hand = mouse | finger | keys

pub fn point_at(tab: BrowserTab, pixel: Pixel) { tab.point_at(css("canvas"), pixel.x, pixel.y) }

// A tap with a finger, and otherwise a click. The pixel is counted from the target's top left.
pub fn press_at(tab: BrowserTab, pixel: Pixel, hand: Hand = :mouse, target: Str = css("canvas")) {
  if hand == :finger {
    tab.finger_down(target, pixel.x, pixel.y)
    tab.finger_up()
  } else {
    tab.point_at(target, pixel.x, pixel.y)
    tab.pointer_down()
    tab.pointer_up()
  }
}
