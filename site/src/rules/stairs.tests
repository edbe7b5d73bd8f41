import ./samples { at, drawn }

test "stairs run down to height 1 or to the edge, and a gap becomes a plain stone" {
  expect drawn("6S\n1F").with_stairs(at(1, 1)) == drawn("6S 5 4 3 2 1\n1F")
  expect drawn("3S . . 6F").with_stairs(at(1, 1)) == drawn("3S 2 1 6F")
  expect drawn("2S . . 6F").with_stairs(at(1, 1)) == drawn("2S 1 . 6F")
  expect drawn("1S 1F . . 6").with_stairs(at(1, 5)) == drawn("1S 1F . . 6 5")
}

test "stairs run the way that the first step points, whatever arrows they meet" {
  expect drawn("1S 1Fv 6<").with_stairs(at(1, 3)) == drawn("4S 5Fv 6<")
  expect drawn("1S 1F\n2>\n6^").with_stairs(at(3, 1)) == drawn("4S 1F\n5>\n6^")
  expect drawn("6Sv 1F\n2^").with_stairs(at(1, 1)) == drawn("6Sv 1F\n5^\n4\n3\n2")
  expect drawn("3S> 6F<").with_stairs(at(1, 1)) == drawn("3S> 2F< 1")
}

test "a piston in a flight keeps its color, and its partner moves, even just past either end" {
  expect drawn("3gS 1r 6bF 1b\n4g 6r").with_stairs(at(1, 1)) == drawn("3gS 2r 1bF 6b\n4g 5r")
  expect drawn("1r 2S 6rF").with_stairs(at(1, 2)) == drawn("6r 2S 1rF")
}

test "stairs need a step above 1, with a spot after it" {
  draft = drawn("1S 2F^ . . . 6\n3<\n.\n.\n3v")
  expect draft.with_stairs(at(1, 3)) fails :no_step
  expect draft.with_stairs(at(1, 1)) fails :at_bottom
  expect draft.with_stairs(each(at(1, 2), at(1, 6), at(2, 1), at(5, 1))) fails :at_edge
}

test "a flight takes both pistons of a pair only where they'd add up to 7" {
  expect drawn("6rS 1b 1g 6g 6b 1rF").with_stairs(at(1, 1)) == drawn("6rS 5b 4g 3g 2b 1rF")
  expect drawn(each("6rS 1rF", "6S 1r 6rF", "6S 4r 1 3rF", "3rS . 4rF", "6S 1F . 1r . 6r"))
    .with_stairs(at(1, 1)) fails :pair_in_flight
}

test "wherever a pair is in the row, stairs are refused or go down a level at a time" {
  (top, one, other) = (each(2..=6), each(1..=6), each(1..=6))
  if one == other { return }
  draft = drawn("2 2 2 2 2 2\n1S 1F").linked(at(1, one), at(1, other)).with_height(at(1, 1), top)
  if max(one, other) <= top and (top + 1 - one) + (top + 1 - other) != 7 {
    expect draft.with_stairs(at(1, 1)) fails :pair_in_flight
    return
  }

  laid = draft.with_stairs(at(1, 1))
  for column in 1..=top {
    expect laid.step_at(at(1, column))?.height == top + 1 - column
  }

  expect laid.with_stairs(at(1, 1)) == laid
}
