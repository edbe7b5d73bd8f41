// The spring has to go right onto the red piston, which throws it up, and then down to the flag.
fn new_game(nudges: Int) -> Game {
  Game(Puzzle.read("1 2S 1r 6r\n. . 5F .", nudges) else panic("that isn't a puzzle"))
}

test "two nudges reach the flag, and then there's nothing more to do" {
  var game = new_game(3)
  expect game.choices() == [:right, :left]
  expect game.nudge(:right) and not game.is_won() and game.nudges_left() == 2
  expect game.nudge(:down) and game.is_won() and game.choices().is_empty()
}

test "a nudge that goes nowhere is free" {
  var game = new_game(2)
  expect not game.nudge(:up) and game.nudges_left() == 2
}

test "the spring can't be nudged once the nudges have run out" {
  var game = new_game(1)
  expect game.nudge(:right) and not game.nudge(:down) and not game.is_won()
}

test "undoing puts the pistons back and returns the nudge, and does nothing at the start" {
  var game = new_game(2)
  expect game.nudge(:right) and game.board() != game.puzzle.start
  game.undo()
  expect game == new_game(2)
  game.undo()
  expect game == new_game(2)
}
