import ./notation { read_field }

fn field(text: Str) -> Field { read_field(text) else panic("that isn't a field") }

fn at(column: Int) -> Spot { Spot { column, row: 0 } }

test "a piston sinks one level and lifts its partner, and nothing else moves" {
  expect field("5r 4 3b 2r 4b").pressed(at(0)) == field("4r 4 3b 3r 4b")
  expect field("5r 4 3b 2r 4b").pressed(at(3)) == field("6r 4 3b 1r 4b")
}

test "a piston on the floor rebounds to the top, and its partner drops" {
  expect field("1g> 6g").pressed(at(0)) == field("6g> 1g")
}

test "a stone stays where it is, even on the floor" {
  expect field("1 4 3b 4b").pressed(at(0)) == field("1 4 3b 4b")
}

test "a piston's partner is the other one of its color, and a stone or a gap has none" {
  row = field("5r 4 3b 2r 4b 3")
  expect row.partner_of(at(0)) == at(3) and row.partner_of(at(4)) == at(2)
  expect row.partner_of(at(1)) is none and row.partner_of(at(9)) is none
}

test "pistons have to come in pairs that add up to seven" {
  expect read_field(each("3r", "3r 3r", "3r 4b", "3r 4r 4r", "3r 4r 3r 4r")) is none
}
