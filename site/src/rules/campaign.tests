import ./game { Game }
import ./grid { Spot }
import ./samples { campaign_ids, game_after, games_from, nudged, puzzle_of, solution_of, stage_of }
import ./solver { winning_nudge }
import ./walk { Walk }

test "each puzzle is won by its solution, with the last nudge" {
  expect stages.size == 18
  for id in campaign_ids {
    (arrows, step_count) = solution_of(id)
    game = game_after(id, arrows)
    expect game.is_won() and game.nudges_left() == 0
    expect game.walks.sum(walk => walk.step_count()) == step_count
  }
}

test "no puzzle can be won with a nudge to spare" {
  puzzle = puzzle_of(each(campaign_ids))
  expect winning_nudge(puzzle.start, puzzle.flag, puzzle.nudges - 1) is none
}

test "the puzzles that are said to hide an endless walk are the ones that do" {
  expect stages.filter(stage => stage.has_endless_walk).map(stage => stage.id) == [
    "perpetual-motion", "merry-go-round", "the-cloister", "waterfall", "ascending-and-descending",
  ]
}

test "no two puzzles share an id" { expect Set.of(campaign_ids).size == stages.size }

// What the tips say, and whether each is so of this win and its puzzle.
fn statements(win: Game) -> List<(Text, Bool)> {
  (puzzle, walks, fresh) = (win.puzzle, win.walks, Game(win.puzzle))
  (steps, flag) = (puzzle.start.field.steps, puzzle.flag)
  openings = fresh.choices().flat_map(direction => nudged(fresh, direction).walks)
  landings = walks.flat_map(walk => walk.boards[1..].map(board => board.spring))
  pressed = landings.filter(spot => steps[spot].color is not none)
  (before, later) = (distance(puzzle.start.spring, flag), distance(landings[0], flag))
  [
    ("throws the spring up to 6", walks.any(has_rebound)),
    ("Only one of them gets the spring thrown back up", openings.count(has_rebound) == 1),
    ("Pressing one lifts the other", not pressed.is_empty()),
    ("Choose well, and then sit back", openings.size > 1 and walks.size == 1),
    ("Point at a piston", steps.any((_, step) => step.color is not none)),
    ("you can nudge on from there", walks.any(is_endless)),
    ("The flag rides on a piston", steps[flag].color is not none),
    ("Two short walks set up a long one", walks.map(is_long) == [false, false, true]),
    ("one piston is thrown up to 6", walks.any(has_rebound)),
    ("A piston that you've used is ready again", Set.of(pressed).size < pressed.size),
    ("may start by leading away from it", later > before),
    ("Where an endless walk stops can be a useful place", walks.any(is_endless)),
    ("nothing here to turn the spring", steps.all((_, step) => step.arrow is none)),
    ("Try working backward", walks.size > 1),
    ("endless walk hidden here, and the way to the flag goes through it", walks.any(is_endless)),
    ("Every color you press", not pressed.is_empty()),
    ("The great ring descends for ever", openings.any(is_endless) and not walks.any(is_endless)),
    ("Seven nudges, and none to spare", puzzle.nudges == 7 and walks.size == 7),
  ]
}

fn has_rebound(walk: Walk) -> Bool { walk.boards[1..].any(board => board.height() == 6) }

fn is_endless(walk: Walk) -> Bool { walk.ending == :endless }

fn is_long(walk: Walk) -> Bool { walk.step_count() > 4 }

fn distance(a: Spot, b: Spot) -> Int { (a.column - b.column).abs() + (a.row - b.row).abs() }

// A new tip fails here until `statements` has a line for it.
test "each puzzle's tip is true, however the puzzle is won" {
  stage = stage_of(each(campaign_ids))
  wins = games_from(Game(stage.puzzle)).filter(game => game.is_won())
  expect not wins.is_empty()
  for win in wins {
    said = statements(win).filter(((words, _)) => stage.tip.contains(words))
    expect (stage.tip, said.map(((_, is_true)) => is_true)) == (stage.tip, [true])
  }
}
