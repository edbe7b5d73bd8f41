import ./campaign { stages }

test "from any muddle in any puzzle, following the hints reaches the flag" (
  nudges: List<Direction>,
) {
  var game = Game(stages[each(0..stages.size)].puzzle)
  for direction in nudges { _ = game.nudge(direction) }
  for _ in 0..game.puzzle.nudges {
    hint = hint_for(game) else break
    for _ in 0..hint.undo_count { game.undo() }
    expect game.nudge(hint.direction)
  }

  expect game.is_won()
}

test "a hint undoes no more than it has to" {
  var game = Game(stages[1].puzzle)
  expect hint_for(game) == Hint { undo_count: 0, direction: :left }
  expect game.nudge(:left) and game.nudge(:up)
  expect hint_for(game) == Hint { undo_count: 1, direction: :down }
}
