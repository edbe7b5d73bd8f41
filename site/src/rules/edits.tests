import ./bench_grid { all_spots }
import ./samples { at, drawn }

test "a stone is added in any gap of the five rows and six columns, and nowhere else" {
  draft = drawn("2S 3F")
  expect draft.with_stone(at(2, 3), 4) == drawn("2S 3F\n. . 4")
  expect draft.with_stone(at(5, 6), 1).step_at(at(5, 6)) == Step { height: 1 }
  expect draft.with_stone(at(1, 2), 4) fails :has_step
  expect draft.with_stone(each(at(6, 1), at(1, 7), at(0, 1), at(1, 0)), 4) fails :off_grid
}

test "a piston's partner moves with it, and nothing rebounds" {
  draft = drawn("2S 1r> 6rF 3b 4b")
  expect draft.with_height(at(1, 2), 2) == drawn("2S 2r> 5rF 3b 4b")
  expect draft.with_height(at(1, 1), 6) == drawn("6S 1r> 6rF 3b 4b")
  expect draft.with_height(at(1, 2), each(0, 7)) fails :no_such_height
}

test "an arrow is set, turned and cleared" {
  expect drawn("2S 3F").with_arrow(at(1, 1), :up) == drawn("2S^ 3F")
  expect drawn("2S^ 3rF 4r<").with_arrow(at(1, 3), :down) == drawn("2S^ 3rF 4rv")
  expect drawn("2S^ 3F").with_arrow(at(1, 1), none) == drawn("2S 3F")
}

test "linked stones take the first free color, and the first keeps its height" {
  draft = drawn("2S> 3F< 1r 6r 1y 6y")
  expect draft.linked(at(1, 1), at(1, 2)) == drawn("2oS> 5oF< 1r 6r 1y 6y")
  expect draft.linked(at(1, 2), at(1, 1)) == drawn("4oS> 3oF< 1r 6r 1y 6y")
  expect draft.linked(at(1, 1), at(1, 1)) fails :same_stone
  expect draft.linked(at(1, 1), at(1, 3)) fails :already_linked
  expect draft.linked(at(1, 3), at(1, 1)) fails :already_linked
}

test "eight pairs take the colors in order, and a ninth is refused" {
  var draft = drawn("1S 1F 1 1 1 1\n1 1 1 1 1 1\n1 1 1 1 1 1")
  spots = all_spots()
  for pair in 0..8 { draft = draft.linked(spots[2 * pair], spots[2 * pair + 1]) }
  expect draft == drawn("1rS 6rF 1o 6o 1y 6y\n1g 6g 1c 6c 1b 6b\n1p 6p 1m 6m 1 1")
  expect draft.linked(at(3, 5), at(3, 6)) fails :no_free_color
}

test "unlinking, or removing a piston, leaves stones with their heights and arrows" {
  draft = drawn("2S 3F 2g^ 5gv 1")
  expect draft.unlinked(at(1, each(3, 4))) == drawn("2S 3F 2^ 5v 1")
  expect draft.without(at(1, 3)) == drawn("2S 3F . 5v 1")
  expect draft.without(at(1, 5)) == drawn("2S 3F 2g^ 5gv")
  expect draft.unlinked(at(1, 5)) fails :not_linked
}

test "the spring and the flag keep to two different steps, which can't be removed" {
  draft = drawn("2S 3F 4")
  expect draft.with_spring(at(1, 3)) == drawn("2 3F 4S")
  expect draft.with_flag(at(1, 3)) == drawn("2S 3 4F")
  expect draft.with_spring(at(1, 2)) fails :has_flag
  expect draft.with_flag(at(1, 1)) fails :has_spring
  expect draft.without(at(1, 1)) fails :has_spring
  expect draft.without(at(1, 2)) fails :has_flag
}

test "only a stone can be put in a gap" {
  (draft, gap) = (drawn("2S 3F ."), at(1, 3))
  expect draft.without(gap) fails :no_step
  expect draft.with_height(gap, 3) fails :no_step
  expect draft.with_arrow(gap, :up) fails :no_step
  expect draft.linked(at(1, 1), gap) fails :no_step
  expect draft.unlinked(gap) fails :no_step
  expect draft.with_spring(gap) fails :no_step
  expect draft.with_flag(gap) fails :no_step
}
