test "a seed gives a puzzle that takes from three to five nudges, with none to spare" {
  set_time_limit(2m)
  for seed in List.filled_by(100, i => i * 7919) + [-1, Int.max_value()] {
    puzzle = generate(seed) else panic("seed {seed} gave no puzzle")
    expect 3 <= puzzle.nudges <= 5
    expect winning_nudge(puzzle.start, puzzle.flag, puzzle.nudges - 1) is none
  }
}

test "the puzzle depends on the seed, and on nothing else" {
  expect generate(7) == generate(7) and generate(7) != generate(8)
}
