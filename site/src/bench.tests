// The workshop's picture and its layout. workshop.tests has the building.
import test_tabs { BoundingBox, BrowserTab, TestColor, css, wait }
import ./builder { builder_at }
import ./commands { workshop_commands }
import ./helpers { Hand, screens, status }
import ./rules/bench_grid { all_spots }
import ./rules/code { code_of }
import ./rules/samples { at, drawn, first_draft }
import ./scene/camera { Camera, top_of }
import ./sharing { Copier, LockedClipboard }

with test_tabs

test "the real canvas shows the draft as it's changed, and the cursor" {
  me = builder_at("/?workshop")
  me.use_at(at(4, 4), "Height 5")
  wait(2s)
  size = me.tab.bounding_box(css("canvas"))
  (camera, top) = (Camera.framing(all_spots(), size.width, size.height), top_of(at(4, 4), 5.0))
  colors = [top.moved(0.3, 0.0), top.moved(0.354, 0.354)].map(place => {
    pixel = camera.project(place)
    color = me.tab.color_at(css("canvas"), pixel.x, pixel.y)
    (color.r, color.g, color.b)
  })

  // These are a stone's gray and the cursor's mint.
  expect colors == [(146, 151, 170), (133, 255, 214)]
}

// A sample of the colors on the first draft's flag.
fn flag_cloth(tab: BrowserTab) -> List<TestColor> {
  size = tab.bounding_box(css("canvas"))
  camera = Camera.framing(all_spots(), size.width, size.height)
  List.filled_by(24, i => {
    pixel = camera.project(top_of(at(2, 6), 5.0).raised(0.45 + 0.02 * F64(i)))
    tab.color_at(css("canvas"), pixel.x, pixel.y)
  })
}

test "the workshop's flag waves, except for someone who has asked for less motion" {
  (tab, is_calm) = (builder_at("/?workshop").tab, each(false, true))
  tab.set_reduced_motion(is_calm)
  tab.set_frame_rate(5)
  wait(2s)
  before = flag_cloth(tab)
  wait(600ms)
  expect (flag_cloth(tab) == before) == is_calm
}

test "the workshop fits on a phone without scrolling" {
  tab = builder_at("/?workshop", hand: :finger).tab
  (toy, button) = (tab.bounding_box(css("canvas")), tab.bounding_box("Undo"))
  expect not tab.overflows_horizontally(css("html"))
  expect toy.height >= 300.0 and button.y + button.height <= 720.0
}

test "each tool's label fits in its button, on a small phone and on one held sideways" {
  tab = builder_at("/?workshop", hand: :finger).tab
  for (width, height) in [(375, 720), (320, 640), (740, 360)] {
    tab.resize(width, height)
    expect not tab.overflows_horizontally(css("html"))
    for label in ["Add", "Remove", "Stairs", "Link", "Unlink", "Spring", "Flag"] {
      expect not tab.overflows_horizontally(label)
    }
  }
}

test "pressing things at random in the workshop breaks nothing" {
  set_time_limit(5m)
  builder_at("/?workshop").tab.run_random_steps(60)
}

test "a second press of Raise or Share lands on it too, as the link comes and goes" {
  set_time_limit(2m)
  (hand, width, height) = each((Hand.mouse, 1280, 800), (Hand.finger, 375, 667))
  me = builder_at("/?workshop", hand: hand)
  me.tab.resize(width, height)
  me.use_at(at(4, 1), "Height 2")
  me.press("Point right")
  me.press("Share")
  me.press_in_place("Raise", 2)
  expect me.shows("{first_draft}\n.\n4>")
  me.press_in_place("Share", 2, below_top: 8.0)
  expect me.tab.is_visible("Link to share") and me.shows("{first_draft}\n.\n4>")
}

test "a second tap on Lower is refused too, when a long message has given way to a short one" {
  me = builder_at("/?workshop", hand: :finger)
  me.tab.resize(360, 640)
  buttons = me.tab.bounding_boxes(css("button"))
  me.use_at(at(2, 2), "Spring")
  me.press("Point right")
  me.press_in_place("Lower", 2, below_top: me.tab.bounding_box("Lower").height / 2.0 + 5.0)
  expect status(me.tab) == "Heights run from 1 to 6."
  expect me.shows(". 6r 2b 4g 6y .\n2 1r>S 5b 3g 1y 5F")
  expect me.tab.bounding_boxes(css("button")) == buttons
}

// Each is as tall as its words, so if none of them overlap, all the words can be read.
const parts = "h1, .brief h2, .verdict, canvas, .report p, .shared:has(input), .toolbox"

fn expect_in_place(tab: BrowserTab, buttons: [BoundingBox]) {
  expect tab.bounding_boxes(css("button")) == buttons
  boxes = tab.bounding_boxes(css(parts))
  for index, box in boxes {
    expect boxes[..index].filter(other => other.overlaps(box)).is_empty()
  }

  expect not tab.overflows_horizontally(css("html, .verdict, .report p, .shared"))
}

// Its verdict is one of the longest, and so is the message for the spring's step.
const wordy_draft = "5F 1y 2m>S 1\n4o> 2r 1gv 5\n6g^ 3o 5r< 6y\n5m"

test "the longest and the shortest words move no button, on any screen, scrolled or not"
    with Copier = LockedClipboard {} {
  set_time_limit(3m)
  (width, height) = screens[each(0..screens.size)]
  me = builder_at("/?workshop", hand: :finger)
  tab = me.tab
  tab.store(:local, "spring-draft", "\"{code_of(drawn(wordy_draft))}\"")
  tab.reload()
  tab.resize(width, height)
  expect status(tab).contains("magenta piston at 2 that points right, with the spring. Its partner")
  expect me.verdict().ends_with("It hides an endless walk.")
  for scroll in [0.0, 1000.0] {
    tab.scroll_by(css("canvas"), 0.0, scroll)
    buttons = tab.bounding_boxes(css("button"))
    tab.press("c")
    expect tab.has_text(css(".shared"), "wouldn't copy")
    expect_in_place(tab, buttons)

    // Add is refused in one line, and a 1 takes the link away and leaves a short verdict.
    for key in ["a", "1", "z"] {
      tab.press(key)
      expect_in_place(tab, buttons)
    }
  }
}

type Presses = List<u8> where it.size <= 12

test "nothing that's pressed in the workshop moves its buttons" (screen: u8, presses: Presses) {
  set_time_limit(2m)
  (width, height) = screens[Int(screen) % screens.size]
  tab = builder_at("/?workshop", hand: :finger).tab
  tab.resize(width, height)
  buttons = tab.bounding_boxes(css("button"))
  keys = workshop_commands
    .filter(command => command.id != :try_draft)
    .map(command => command.keys.replace("plus", "+"))
  for press in presses {
    tab.press(keys[Int(press) % keys.size])
    expect_in_place(tab, buttons)
  }
}
