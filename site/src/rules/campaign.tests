import ./game { Game }
import ./grid { Direction }
import ./notation { arrow_for }
import ./solver { winning_nudge }

// Each puzzle's nudges, and how many steps they make. A separate program worked these out.
pub const solutions: List<(Text, Int)> = [
  (">", 5),
  ("<v", 3),
  (">v", 4),
  (">", 16),
  ("^>", 10),
  ("v>", 8),
  ("<v>", 5),
  ("<^>", 12),
  (">^>", 12),
  (">^>v", 15),
  ("v^<^", 16),
  ("<v<^", 16),
  ("^<v>^", 10),
  ("v^>v>", 18),
  (">^<vv", 18),
  ("^<^<^>", 21),
  (">^^<v^", 10),
  ("<<v<v>^", 20),
]

pub fn directions(arrows: Str) -> List<Direction> {
  arrows.bytes.filter_map(mark => arrow_for(mark))
}

test "each puzzle is won by its solution, with the last nudge" {
  expect stages.size == solutions.size
  for index, (arrows, step_count) in solutions {
    var game = Game(stages[index].puzzle)
    for direction in directions(arrows) { expect game.nudge(direction) }
    expect game.is_won() and game.nudges_left() == 0
    expect game.walks.sum(walk => walk.step_count()) == step_count
  }
}

test "no puzzle can be won with a nudge to spare" {
  puzzle = stages[each(0..stages.size)].puzzle
  expect winning_nudge(puzzle.start, puzzle.flag, puzzle.nudges - 1) is none
}

test "the puzzles that are said to hide an endless walk are the ones that do" {
  for index, stage in stages {
    expect stage.has_endless_walk == [6, 9, 12, 15, 17].has(index + 1)
  }
}

test "no two puzzles share an id" {
  expect Set.of(stages.map(stage => stage.id)).size == stages.size
}

test "Waterfall's tip doesn't steer a player away from the endless walk that its flag needs" {
  stage = stages.first_where(it => it.id == "waterfall") else panic("there's no Waterfall")
  var game = Game(stage.puzzle)
  for direction in directions(">^<vv") { expect game.nudge(direction) }
  expect game.is_won() and game.walks[1].ending == :endless
  expect not stage.tip.contains("not on the way to the flag")
}
