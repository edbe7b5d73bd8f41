import ./notation { find_mark }
import ./samples { at, field_of }

fn walk_on(text: Str, heading: Direction) -> Walk {
  field = field_of(text)
  spring = find_mark(text, "S") else panic("there's no spring")
  flag = find_mark(text, "F") else Spot { column: -9, row: -9 }
  walk_from(Board { field, spring, heading }, flag)
}

fn heights(walk: Walk) -> List<Int> { walk.boards.map(board => Int(board.height())) }

test "the spring walks for as long as there's a step one lower, and stops at the edge" {
  walk = walk_on("6S 5 4 3", :right)
  expect heights(walk) == [6, 5, 4, 3] and walk.ending == :at_rest
}

test "it won't go up, along, two down or into a gap" {
  walk = walk_on("4S {each("5", "4", "2", ". 3")}", :right)
  expect walk.step_count() == 0 and walk.ending == :at_rest
}

test "the next step is measured from where the piston has sunk to" {
  expect heights(walk_on("6S 5r 3 . 2r", :right)) == [6, 4, 3]
  expect heights(walk_on("6S 5r 4 . 2r", :right)) == [6, 4]
}

test "a lifted partner can become the next step, or stop being it" {
  expect heights(walk_on("6S 5r 2r", :right)) == [6, 4, 2]
  expect heights(walk_on("6S 5r 3 2r", :right)) == [6, 4, 3]
}

test "a rebound carries the walk on from the top" {
  expect heights(walk_on("2S 1r 5 4 . 6r", :right)) == [2, 6, 5, 4]
}

test "an arrow turns the spring that lands on it, but not a nudge from it" {
  expect heights(walk_on("4S< 3v 2\n. 2 .\n. 1 .", :right)) == [4, 3, 2, 1]
}

test "the flag stops a walk that could have gone on" {
  walk = walk_on("6S 5F 4", :right)
  expect heights(walk) == [6, 5] and walk.ending == :at_flag
}

test "coming back to the same spot isn't endless if the pistons have moved" {
  walk = walk_on("1r> 5bv 6r\n2S^ 3< 2b", :up)
  expect heights(walk) == [2, 6, 4, 3, 2] and walk.ending == :at_rest
  expect walk.last().spring == walk.boards[0].spring and walk.last().heading == :up
}

// Each lap presses both pistons of each pair, which puts them all back.
test "a walk that comes back to an identical board is stopped as endless" {
  walk = walk_on("1r> 5b 3gv\n2bS^ 4g 6r<", :up)
  expect heights(walk) == [2, 6, 4, 2, 6, 4, 2] and walk.ending == :endless
}

test "the board that comes back needn't be the first" {
  walk = walk_on("3S 2 1r> 5b 3gv\n. . 2b^ 4g 6r<", :right)
  expect heights(walk) == [3, 2, 6, 4, 2, 6, 4, 2, 6] and walk.ending == :endless
  expect walk.lap() == [at(1, 3), at(1, 4), at(1, 5), at(2, 5), at(2, 4), at(2, 3)]
}
