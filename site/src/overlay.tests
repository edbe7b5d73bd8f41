import test_tabs { BrowserTab, css, role }
import ./helpers { open, screens }
import ./rules/samples { campaign_ids }

with test_tabs

// Close is in the dialog's top right corner, level with its title, and the note is between them.
fn expect_heading_in_line(tab: BrowserTab) {
  (row, title) = (tab.bounding_box(css("dialog header")), tab.bounding_box(css("dialog h2")))
  close = tab.bounding_box("Close")
  expect (close.x + close.width - row.x - row.width).abs() < 1.0
  expect (close.y + close.height / 2.0 - title.y - title.height / 2.0).abs() < 1.0
  expect not tab.overflows_horizontally(css("dialog, dialog header, dialog header p"))
  if tab.is_visible(role(:dialog, "Puzzles")) {
    note = tab.bounding_box(css("dialog header p"))
    expect not note.overlaps(title) and not note.overlaps(close)
  }
}

test "on a phone, the list of puzzles has Close at the top right, and its count can be read" {
  (width, height) = each((320, 568), (360, 640), (375, 667), (390, 844))
  tab = open("/")
  tab.resize(width, height)
  tab.click("Puzzles")
  expect tab.is_visible("0 of 18 flags reached")
  expect_heading_in_line(tab)
}

test "each dialog has Close at the top right on any screen, even with the longest count" {
  set_time_limit(3m)
  tab = open("/")
  tab.set_frame_rate(1)
  ids = campaign_ids.map(id => "\"{id}\"").join(",")
  tab.store(:local, "spring-progress", "\{\"flags\":[{ids}]}")
  tab.click(each("Puzzles", "How to play"))
  expect tab.is_visible(role(:dialog, "How to play")) or tab.is_visible("18 of 18 flags reached")
  for (width, height) in screens + List.filled_by(24, i => (320 + 5 * i, 568)) {
    tab.resize(width, height)
    expect_heading_in_line(tab)
  }
}
