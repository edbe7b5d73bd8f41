// People share links and keep medals by these ids, so what an id opens must never change. If a test
// here fails, undo the change, and don't update the test. A new generator needs a new kind of id.
import codec
import sha256
import ./grid { Spot }
import ./notation { arrow_for }
import ./puzzle { Puzzle }
import ./samples { Tinkering, at, copied, puzzle_of, shared_id }

// The puzzle's nudges, and then its field in the notation of notation.stet.
fn written(puzzle: Puzzle) -> Text {
  spots = puzzle.start.field.steps.keys()
  var text = "{puzzle.nudges} nudges"
  for row in 0..=(spots.map(spot => spot.row).max() else 0) {
    columns = (spots.map(spot => spot.column).max() else 0) + 1
    words = List.filled_by(columns, column => word_at(puzzle, Spot { column, row }).pad_end(5))
    text.add("\n{words.join("").trim()}")
  }

  text
}

fn word_at(puzzle: Puzzle, spot: Spot) -> Text {
  step = puzzle.start.field.steps.get(spot) else return "."
  var word = "{step.height}"
  if step.color is some(color) { word.add(color.name.first_bytes(1)) }
  for mark in "^>v<".bytes {
    if arrow_for(mark) == step.arrow { word.push_char(Char(mark)) }
  }

  if spot == puzzle.start.spring { word.add("S") }
  if spot == puzzle.flag { word.add("F") }
  word
}

fn fingerprint(ids: [Text]) -> Text {
  codec.hex(sha256.sha256(ids.map(id => written(puzzle_of(id))).join("\n")))
}

test "a wild link opens the field that it always has" {
  expect written(puzzle_of("wild-0")) == """
    5 nudges
    4m>F 2    3m   4r   1g
    5^   6b   2c   3S   2
    .    2y   6p   2>   1b
    6g   5y   1p   3r   5c
    """
  expect written(puzzle_of("wild-9223372036854775807")) == """
    4 nudges
    2    1m   5o   3c   6mv
    3S   2    3p   6rF  5g
    2    1b   4y   1r   3y<
    2g   6b   2o   4c   4p
    """
}

test "a daily link opens the field that it always has" {
  expect written(puzzle_of("daily-2027-01-08")) == """
    4 nudges
    2g   5    1o   4c   3m
    3b   4b   3c   5g<  6r
    3y   4y   2    1r   4mF
    6o   5^   1p   2S   6p
    """
}

// A small change to the generator leaves most fields as they were, so these pin a great many.
test "five hundred wild links open the fields that they always have" {
  set_time_limit(2m)
  expect fingerprint(List.filled_by(500, i => wild_id(i * 199)))
    == "c66497bb212aeaf74866a89d9f21152b5b612c3fe6af21276d389879338de4a1"
}

test "every daily link of 2027 and 2028 opens the field that it always has" {
  set_time_limit(2m)
  first = time.Date.parse("2027-01-01") else panic("that isn't a date")
  ids = List.filled_by(731, days => daily_id(first.plus_days(days) else panic("that's too late")))
  expect fingerprint(ids) == "c1d925d11c81f2ae4c1c40985459d25e3fc7eafee2c9f01c706253c3813d2c21"
}

test "a generated puzzle has the id that it was opened by" {
  id = each("wild-0", "wild-99999", "daily-2027-01-08")
  expect find(id)?.id == id
}

// An id is made from a title, so a new title would lose the puzzle's links and medals.
test "the campaign's puzzles keep their ids" {
  ids = """
    one-good-push three-ways-down give-and-take the-long-way-round hairpin perpetual-motion
    small-talk round-the-houses merry-go-round seesaw doubling-back the-cloister
    straight-lines switchback waterfall clockwork ascending-and-descending the-last-stair
    """
  for index, id in ids.words().list() { expect find(id) == campaign.stages[index] }
}

test "a handmade link opens the field that it always has" {
  expect handmade_id(copied("doubling-back").with_flag(at(1, 1))) == shared_id
  expect written(puzzle_of(shared_id)) == """
    3 nudges
    5bvF 1o   3m   5c   2c
    3S   2    2b   6y   4m
    2>   1y   5g   2g   6o
    """
}

test "a draft's link opens it with its allowance if it can be won, and is bad if not" (
  tinkering: Tinkering,
) {
  draft = tinkering.draft()
  opened = find(handmade_id(draft))
  if judge(draft) is some(verdict) and verdict.can_be_won() {
    expect opened?.puzzle == verdict.puzzle and opened?.id == handmade_id(draft)
    expect opened?.has_endless_walk == verdict.has_endless_walk
  } else {
    expect opened is none
  }
}

test "a link to a field that couldn't have been shared is bad" {
  draft = each(
    copied("one-good-push").with_height(at(2, 6), 2),
    copied("the-last-stair").with_spring(at(3, 4)),
  )
  expect find(handmade_id(draft)) is none
}

test "a handmade link is bad if it's cut short or added to, or has any one character changed" {
  for place in 0..shared_id.size {
    expect find(shared_id[..place]) is none
    for letter in ' '..='~' {
      changed = "{shared_id[..place]}{Char(letter)}{shared_id[place + 1..]}"
      expect (changed, find(changed) is none) == (changed, changed != shared_id)
    }
  }

  expect find("{shared_id}0") is none
}
