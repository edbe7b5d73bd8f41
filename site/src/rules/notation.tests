import ./samples { at, field_of }

test "each word becomes the step at its column and row" {
  field = field_of("3S  .   2c<\n5cF 1v")
  expect field.steps.size == 4
  expect field.steps[at(1, 1)] == Step { height: 3 }
  expect field.steps[at(1, 3)] == Step { height: 2, color: :cyan, arrow: :left }
  expect field.steps[at(2, 1)] == Step { height: 5, color: :cyan }
  expect field.steps[at(2, 2)] == Step { height: 1, arrow: :down }
}

test "a word that means nothing is refused" {
  expect read_field(each("0", "7", "12", "r", "3x", "é", "3é")) is none
}

expect find_mark("1 2\n3S 4", "S") == at(2, 1)
expect find_mark("1 2", "S") is none
expect find_mark("1S 2S", "S") is none
