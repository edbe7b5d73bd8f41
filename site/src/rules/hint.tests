import ./samples { campaign_ids, puzzle_of }

test "from any muddle in any puzzle, following the hints reaches the flag" (
  nudges: List<Direction>,
) {
  var game = Game(puzzle_of(each(campaign_ids)))
  for direction in nudges { _ = game.nudge(direction) }
  for _ in 0..game.puzzle.nudges {
    hint = hint_for(game) else break
    for _ in 0..hint.undo_count { game.undo() }
    expect game.nudge(hint.direction)
  }

  expect game.is_won()
}

test "a hint undoes no more than it has to" {
  var game = Game(puzzle_of("three-ways-down"))
  expect hint_for(game) == Hint { undo_count: 0, direction: :left }
  expect game.nudge(:left) and game.nudge(:up)
  expect hint_for(game) == Hint { undo_count: 1, direction: :down }
}
