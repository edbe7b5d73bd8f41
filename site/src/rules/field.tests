import ./notation { read_field }
import ./samples { at, field_of }

test "a piston sinks one level and lifts its partner, and nothing else moves" {
  expect field_of("5r 4 3b 2r 4b").pressed(at(1, 1)) == field_of("4r 4 3b 3r 4b")
  expect field_of("5r 4 3b 2r 4b").pressed(at(1, 4)) == field_of("6r 4 3b 1r 4b")
}

test "a piston on the floor rebounds to the top, and its partner drops" {
  expect field_of("1g> 6g").pressed(at(1, 1)) == field_of("6g> 1g")
}

test "a stone stays where it is, even on the floor" {
  expect field_of("1 4 3b 4b").pressed(at(1, 1)) == field_of("1 4 3b 4b")
}

test "a piston's partner is the other one of its color, and a stone or a gap has none" {
  row = field_of("5r 4 3b 2r 4b 3")
  expect row.partner_of(at(1, 1)) == at(1, 4) and row.partner_of(at(1, 5)) == at(1, 3)
  expect row.partner_of(at(1, 2)) is none and row.partner_of(at(1, 10)) is none
}

test "pistons have to come in pairs that add up to seven" {
  expect read_field(each("3r", "3r 3r", "3r 4b", "3r 4r 4r", "3r 4r 3r 4r")) is none
}
