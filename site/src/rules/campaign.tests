import ./game { Game }
import ./grid { Direction, Spot }
import ./notation { arrow_for }
import ./solver { winning_nudge }
import ./walk { Walk }

// Each puzzle's nudges, and how many steps they make. A separate program worked these out.
pub const solutions: List<(Text, Int)> = [
  (">", 5),
  ("<v", 3),
  (">v", 4),
  (">", 16),
  ("^>", 10),
  ("v>", 8),
  ("<v>", 5),
  ("<^>", 12),
  (">^>", 12),
  (">^>v", 15),
  ("v^<^", 16),
  ("<v<^", 16),
  ("^<v>^", 10),
  ("v^>v>", 18),
  (">^<vv", 18),
  ("^<^<^>", 21),
  (">^^<v^", 10),
  ("<<v<v>^", 20),
]

pub fn directions(arrows: Str) -> List<Direction> {
  arrows.bytes.filter_map(mark => arrow_for(mark))
}

test "each puzzle is won by its solution, with the last nudge" {
  expect stages.size == solutions.size
  for index, (arrows, step_count) in solutions {
    var game = Game(stages[index].puzzle)
    for direction in directions(arrows) { expect game.nudge(direction) }
    expect game.is_won() and game.nudges_left() == 0
    expect game.walks.sum(walk => walk.step_count()) == step_count
  }
}

test "no puzzle can be won with a nudge to spare" {
  puzzle = stages[each(0..stages.size)].puzzle
  expect winning_nudge(puzzle.start, puzzle.flag, puzzle.nudges - 1) is none
}

test "the puzzles that are said to hide an endless walk are the ones that do" {
  for index, stage in stages {
    expect stage.has_endless_walk == [6, 9, 12, 15, 17].has(index + 1)
  }
}

test "no two puzzles share an id" {
  expect Set.of(stages.map(stage => stage.id)).size == stages.size
}

test "Waterfall's tip doesn't steer a player away from the endless walk that its flag needs" {
  stage = stages.first_where(it => it.id == "waterfall") else panic("there's no Waterfall")
  var game = Game(stage.puzzle)
  for direction in directions(">^<vv") { expect game.nudge(direction) }
  expect game.is_won() and game.walks[1].ending == :endless
  expect not stage.tip.contains("not on the way to the flag")
}

fn after(game: Game, direction: Direction) -> Game {
  var next = copy game
  expect next.nudge(direction)
  next
}

// Every way in which the game can be won from here.
fn wins_from(game: Game) -> List<Game> {
  if game.is_won() { return [game] }
  game.choices().flat_map(direction => wins_from(after(game, direction)))
}

// What the tips say, and whether each is so of this win and its puzzle.
fn statements(win: Game) -> List<(Text, Bool)> {
  (puzzle, walks, fresh) = (win.puzzle, win.walks, Game(win.puzzle))
  (steps, flag) = (puzzle.start.field.steps, puzzle.flag)
  openings = fresh.choices().flat_map(direction => after(fresh, direction).walks)
  landings = walks.flat_map(walk => walk.boards[1..].map(board => board.spring))
  pressed = landings.filter(spot => steps[spot].color is not none)
  (before, later) = (distance(puzzle.start.spring, flag), distance(landings[0], flag))
  [
    ("throws the spring up to 6", walks.any(has_rebound)),
    ("Only one of them gets the spring thrown back up", openings.count(has_rebound) == 1),
    ("Pressing one lifts the other", not pressed.is_empty()),
    ("Choose well, and then sit back", openings.size > 1 and walks.size == 1),
    ("Point at a piston", steps.any((_, step) => step.color is not none)),
    ("you can nudge on from there", walks.any(is_endless)),
    ("The flag rides on a piston", steps[flag].color is not none),
    ("Two short walks set up a long one", walks.map(is_long) == [false, false, true]),
    ("one piston is thrown up to 6", walks.any(has_rebound)),
    ("A piston that you've used is ready again", Set.of(pressed).size < pressed.size),
    ("may start by leading away from it", later > before),
    ("Where an endless walk stops can be a useful place", walks.any(is_endless)),
    ("nothing here to turn the spring", steps.all((_, step) => step.arrow is none)),
    ("Try working backward", walks.size > 1),
    ("endless walk hidden here, and the way to the flag goes through it", walks.any(is_endless)),
    ("Every color you press", not pressed.is_empty()),
    ("The great ring descends for ever", openings.any(is_endless) and not walks.any(is_endless)),
    ("Seven nudges, and none to spare", puzzle.nudges == 7 and walks.size == 7),
  ]
}

fn has_rebound(walk: Walk) -> Bool { walk.boards[1..].any(board => board.height() == 6) }

fn is_endless(walk: Walk) -> Bool { walk.ending == :endless }

fn is_long(walk: Walk) -> Bool { walk.step_count() > 4 }

fn distance(a: Spot, b: Spot) -> Int { (a.column - b.column).abs() + (a.row - b.row).abs() }

// A new tip fails here until `statements` has a line for it.
test "each puzzle's tip is true, however the puzzle is won" {
  stage = stages[each(0..stages.size)]
  wins = wins_from(Game(stage.puzzle))
  expect not wins.is_empty()
  for win in wins {
    said = statements(win).filter(((words, _)) => stage.tip.contains(words))
    expect (stage.tip, said.map(((_, is_true)) => is_true)) == (stage.tip, [true])
  }
}
