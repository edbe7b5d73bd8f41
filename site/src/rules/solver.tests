import ./puzzle { Puzzle }

fn first_nudge(text: Str, nudges: Int) -> Direction? {
  puzzle = Puzzle.read(text, 1) else panic("that isn't a puzzle")
  winning_nudge(puzzle.start, puzzle.flag, nudges)
}

test "it passes over a dead end for the nudge that leads to the flag" {
  expect first_nudge("6r 1r 2S 1\n. 5F . .", 2) == :left
}

test "it offers no nudge to a spring that's already at the flag" {
  puzzle = Puzzle.read("1 2S 3F", 1) else panic("that isn't a puzzle")
  expect winning_nudge(puzzle.start, puzzle.start.spring, 1) is none
}

test "it finds nothing if there are too few nudges, or no way at all" {
  expect first_nudge("6r 1r 2S 1\n. 5F . .", each(0, 1)) is none
  expect first_nudge("1 2S 3F", 9) is none
}
