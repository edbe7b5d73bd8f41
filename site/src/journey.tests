import test_tabs { BrowserTab, css, open_blank_tab, open_tab, role, wait }
import ./commentary { describe_board }
import ./helpers { headline, open, play_out, status, title }
import ./rules/grid { Direction }
import ./rules/samples { campaign_ids, puzzle_of, shared_id, solution_of }

with test_tabs

test "the whole campaign can be played from one puzzle to the next" {
  set_time_limit(5m)
  tab = open("/")
  tab.resize(640, 480)
  for index, id in campaign_ids {
    expect tab.texts(css(".kicker > span", showing: "Puzzle")) == ["Puzzle {index + 1} of 18"]
    play_out(tab, solution_of(id).0)
    expect tab.is_focused("Next puzzle")
    tab.press("enter")
  }

  expect tab.is_visible("18 of 18 flags reached")
}

test "a flag counts once, and the next visit begins at the first puzzle that's left" {
  tab = open("/")
  play_out(tab, ">")
  tab.click("Start over")
  play_out(tab, ">")
  expect headline(tab) == "You reached the flag!"
  tab.visit("/")
  expect title(tab) == "Three Ways Down"
  tab.click("Puzzles")
  expect tab.is_visible("1 of 18 flags reached") and tab.count(css(".tile .earned")) == 1
}

test "an endless walk and a flag each earn their own medal, which is saved once" {
  tab = open("/?puzzle=perpetual-motion")
  play_out(tab, "v")
  tab.press("r")
  play_out(tab, "v")
  expect tab.stored(:local, "spring-progress")
    == `{"flags":[],"endless_walks":["perpetual-motion"]}`
  play_out(tab, ">")
  tab.press("z")
  play_out(tab, ">")
  expect tab.stored(:local, "spring-progress")
    == `{"flags":["perpetual-motion"],"endless_walks":["perpetual-motion"]}`
}

test "a walk that's watched to its end earns its medal too" {
  tab = open("/")
  tab.press("right")
  wait(5s)
  expect tab.is_visible(role(:img, "Flag found"))
}

test "medals that were saved by the first release are still shown" {
  tab = open_blank_tab()
  saved = `{"flags":["one-good-push","seesaw"],"endless_walks":["waterfall"]}`
  tab.store(:local, "spring-progress", saved)
  tab.visit("/")
  tab.click("Puzzles")
  expect tab.is_visible("2 of 18 flags reached")
  expect tab.texts(css(".tile:has([aria-label='Flag found']) strong"))
    == ["One Good Push", "Seesaw"]
  expect tab.texts(css(".tile:has([aria-label='Endless walk found']) strong")) == ["Waterfall"]
}

test "flags that are won in two tabs are both kept" {
  (first, second) = (open("/"), open("/?puzzle=three-ways-down"))
  play_out(first, ">")
  play_out(second, "<v")
  expect title(first) == "One Good Push"
  first.click("Puzzles")
  expect first.is_visible("2 of 18 flags reached")
}

test "leaving in the middle of a winning walk gives its puzzle the flag, and not the next one" {
  tab = open("/")
  tab.press("right")
  tab.click("Puzzles")
  tab.click(css(".tile", showing: "Hairpin"))
  wait(5s)
  expect title(tab) == "Hairpin" and headline(tab) == "2 nudges left"
  tab.press("p")
  expect tab.is_visible("1 of 18 flags reached")
  expect tab.texts(css(".tile:has([aria-label='Flag found']) strong")) == ["One Good Push"]
}

test "Back returns to the puzzle before, even if that has been won since" {
  tab = open("/")
  play_out(tab, ">")
  tab.click("Next puzzle")
  expect tab.address() == "/?puzzle=three-ways-down"
  tab.back()
  expect title(tab) == "One Good Push"
}

test "arrow keys do nothing behind a dialog, and choosing the open puzzle keeps its game" {
  tab = open("/?puzzle=three-ways-down")
  play_out(tab, "<")
  tab.click("Puzzles")
  tab.press("down")
  tab.click(css(".tile", showing: "Three Ways Down"))
  expect headline(tab) == "1 nudge left" and not tab.is_visible(role(:dialog))
}

test "a bad link and damaged progress still give a puzzle" {
  tab = open("/")
  tab.store(:local, "spring-progress", "[nonsense")
  tab.visit("/?puzzle=nowhere")
  expect title(tab) == "One Good Push"
}

// Asks for a hint and takes it, until the flag is reached.
fn follow_hints(tab: BrowserTab) {
  while tab.is_enabled("Hint") {
    tab.press("h")
    direction = Direction.all.first_where(way => status(tab) == "Try nudging {way.name}.")
    tab.press((direction else panic("the hint gave no direction")).name)
    tab.press("s")
  }
}

test "a wild field can be shared and won, and leads on to another" {
  set_time_limit(2m)
  tab = open("/")
  tab.click("Puzzles")
  tab.click("A wild field")
  (name, board) = (title(tab), tab.name_of(css("canvas")))
  friend = open_tab(tab.address(), browser: "friend")
  expect title(friend) == name and friend.name_of(css("canvas")) == board
  friend.close()

  follow_hints(tab)
  expect headline(tab) == "You reached the flag!"
  tab.click("Next puzzle")
  expect title(tab).starts_with("Wild Field") and title(tab) != name
  tab.click("Puzzles")
  expect tab.is_visible("0 of 18 flags reached")
}

// catalog.tests pins these fields as native code makes them, and a player gets the JavaScript's.
test "a link opens the same field in the browser as in the tests" {
  id = each("wild-0", "wild-9223372036854775807", "daily-2027-01-08")
  puzzle = puzzle_of(id)
  tab = open("/?puzzle={id}")
  expect tab.name_of(css("canvas")) == describe_board(puzzle.start, puzzle.flag)
  expect headline(tab) == "{puzzle.nudges} nudges left"
}

// The tests' clock starts at 09:00 UTC on March 1, when it's still February in Hawaii.
test "today's field goes by the player's own date" {
  (zone, date) = each(("UTC", "2027-03-01"), ("Pacific/Honolulu", "2027-02-28"))
  tab = open_blank_tab()
  tab.set_time_zone(zone)
  tab.visit("/")
  tab.click("Puzzles")
  tab.click("Today's field")
  expect tab.address() == "/?puzzle=daily-{date}" and title(tab) == "The Daily Descent"
}

const usual = "Get to the flag. Nudge the spring onto a step that's one level lower."
const apology = "That link doesn't lead to a puzzle, so here's another one."

test "a bad link says so, and opens the first puzzle that's left" {
  tab = open("/")
  play_out(tab, ">")
  tab.visit("/?puzzle=hairpn")
  expect title(tab) == "Three Ways Down" and status(tab) == apology
  play_out(tab, "<")
  tab.press("z")
  expect status(tab) == usual
}

test "a link is bad only if it asks for a puzzle that isn't there" {
  (address, opened, message) = each(
    ("/?puzzle=daily-2027-02-29", "One Good Push", apology),
    ("/?puzzle=wild-", "One Good Push", apology),
    ("/?puzzle=.wild-407", "One Good Push", apology),
    ("/?puzzle=%", "One Good Push", apology),
    ("/?puzzle=+", "One Good Push", apology),
    ("/?from=friend", "One Good Push", usual),
    ("/", "One Good Push", usual),
    ("/?puzzle=", "One Good Push", usual),
    ("/?puzzle=wild-007", "Wild Field 7", usual),
  )
  tab = open(address)
  expect title(tab) == opened and status(tab) == message
}

test "the message about a link stays until a nudge, a hint, Start over or another puzzle" {
  (key, message) = each(
    ("right", "Down it goes…"),
    ("left", "There's no step that way."),
    ("h", "Try nudging right."),
    ("r", usual),
    ("n", usual),
  )
  tab = open("/?puzzle=hairpn")
  for idle in ["z", "s", "m", "p", "escape"] { tab.press(idle) }
  wait(2s)
  expect status(tab) == apology
  tab.press(key)
  expect status(tab) == message
}

table Link | id: Str {
  written  | "hairpin"
  wild     | "wild-407"
  daily    | "daily-2028-02-29"
}

// What can get into a link on its way. %FF isn't UTF-8.
table Stray | text: Str {
  nothing   | ""
  zero      | "0"
  nine      | "9"
  letter    | "H"
  dash      | "-"
  period    | "."
  space     | "%20"
  bad_byte  | "%FF"
}

type Damage { link: Link, at: u8, lost: u8, stray: Stray }

fn Damage.id(self) -> Text {
  whole = @link.id
  from = Int(@at) % (whole.size + 1)
  to = min(from + @lost, whole.size)
  "{whole[..from]}{@stray.text}{whole[to..]}"
}

test "a damaged link opens the puzzle that it names, or says that it couldn't" (damage: Damage) {
  set_time_limit(3m)
  id = damage.id()
  tab = open("/?puzzle={id}")
  named = catalog.find(id)
  puzzle = named?.puzzle else puzzle_of("one-good-push")
  expect tab.name_of(css("canvas")) == describe_board(puzzle.start, puzzle.flag)
  expect status(tab) == if named is none and not id.is_empty() { apology } else { usual }
}

test "a handmade link is played like a wild field, and keeps a flag of its own" {
  tab = open("/?puzzle={shared_id}")
  expect title(tab) == "A Handmade Field" and headline(tab) == "3 nudges left"
  expect tab.is_visible("Handmade") and tab.count(css(".brief .medal")) == 1
  follow_hints(tab)
  expect headline(tab) == "You reached the flag!"
  tab.reload()
  expect tab.is_visible(role(:img, "Flag found"))
  tab.press("p")
  expect tab.is_visible("0 of 18 flags reached")
}

test "after a handmade field, the next puzzle is a wild one" {
  tab = open("/?puzzle={shared_id}")
  play_out(tab, ">^<")
  tab.click("Next puzzle")
  expect title(tab).starts_with("Wild Field") and tab.is_visible("Freshly grown")
}

// catalog.tests tries every cut and every change.
test "a handmade link that's cut short or changed says so" {
  last = shared_id.size - 1
  id = each(
    shared_id[..last] + "",
    shared_id[..last] + "H",
    "w" + shared_id[1..],
    shared_id.replace("-n1", "-n2"),
    shared_id.replace("-n1", "-h1"),
  )
  tab = open("/?puzzle={id}")
  expect title(tab) == "One Good Push" and status(tab) == apology
}
