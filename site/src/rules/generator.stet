// Makes new puzzles. A field that's filled at random has hardly any walks in it, so this grows one
// instead: it lets the spring wander until it's stuck, and then adds a step for it to go on to.
import random { Rng }
import ./field { Color, Field, Height, Step, lowest, pair_total }
import ./grid { Direction, Spot }
import ./puzzle { Puzzle }
import ./solver { winning_nudge }
import ./walk { Board, walk_from }

const columns = 5
const rows = 4
const most_nudges = 5
const nowhere = Spot { column: -1, row: -1 }

// The same seed always gives the same puzzle. It's none only if every try is a dull one.
pub fn generate(seed: Int) -> Puzzle? {
  // However the field was grown, nobody is given a puzzle that can't be won.
  claim if result is some(puzzle) {
    winning_nudge(puzzle.start, puzzle.flag, puzzle.nudges) is not none
  }

  var rng = random.new(seed)
  for _ in 0..2000 {
    puzzle = plant_flag(grow_field(edit rng)) else continue
    if winning_nudge(puzzle.start, puzzle.flag, puzzle.nudges) is not none { return puzzle }
  }

  none
}

// Links depend on every draw. Stet keeps `float` and `below` the same from one release to the next,
// and doesn't promise that of its own `chance` and `choice`.
fn chance(edit rng: Rng, probability: F64) -> Bool { rng.float() < probability }

fn choice<T: Copy>(edit rng: Rng, items: [T]) -> T? {
  if items.is_empty() { none } else { items[rng.below(items.size)] }
}

fn grow_field(edit rng: Rng) -> Board {
  spring = Spot { column: rng.below(columns), row: rng.below(rows) }
  var steps = Map<Spot, Step>()
  steps[spring] = Step { height: 2 + rng.below(2) }
  for _ in 0..30 {
    stuck = wander(board_of(steps, spring), edit rng)
    extend(edit steps, stuck, edit rng, may_turn: stuck.spring != spring)
  }

  board_of(steps, spring)
}

fn board_of(steps: Map<Spot, Step>, spring: Spot) -> Board {
  Board { field: Field.of(steps) else panic("pistons are added in pairs"), spring, heading: :right }
}

// Stopping early now and then is what gives the field its forks and its dead ends.
fn wander(start: Board, edit rng: Rng) -> Board {
  var board = start
  while not chance(edit rng, 0.12) {
    direction =
      choice(edit rng, Direction.all.filter(way => board.facing(way).can_step())) else break
    board = walk_from(board.facing(direction), nowhere).last()
  }

  board
}

// Adds a step that the spring could take from where it is, if there's room for one.
fn extend(edit steps: Map<Spot, Step>, board: Board, edit rng: Rng, may_turn: Bool) {
  height = Height.of(board.height() - 1) else return
  gaps = gaps_in(steps)
  direction =
    choice(edit rng, Direction.all.filter(way => gaps.has(board.spring.toward(way)))) else return
  if may_turn
      and direction != board.heading
      and board.underfoot().arrow is none
      and chance(edit rng, 0.4) {
    steps[board.spring].arrow = direction
  }

  spot = board.spring.toward(direction)
  steps[spot] = Step { height }

  // A stone at 1 would strand the spring, and so would a piston at 2, which sinks to 1.
  if height == lowest or (height != lowest + 1 and chance(edit rng, 0.75)) {
    add_partner(edit steps, spot, edit rng)
  }
}

// Turns a stone into a piston, if there's a color and a gap to spare.
fn add_partner(edit steps: Map<Spot, Step>, spot: Spot, edit rng: Rng) {
  color = choice(edit rng, Color.all.filter(color => steps.all((_, step) => step.color != color)))
    else return
  gap = choice(edit rng, gaps_in(steps)) else return
  steps[spot].color = color
  steps[gap] = Step { height: pair_total - steps[spot].height, color }
}

fn gaps_in(steps: Map<Spot, Step>) -> List<Spot> {
  spots = List.filled_by(columns * rows, i => Spot { column: i % columns, row: i / columns })
  spots.filter(spot => not steps.has(spot))
}

// What it took to get somewhere. A fork is a nudge for which there was a choice.
data Effort { nudges: Int = 0, steps: Int = 0, forks: Int = 0 }

fn Effort.is_worthwhile(self) -> Bool { @nudges >= 3 and @steps >= 8 and @forks >= 2 }

// Puts the flag on the high step that's hardest to reach, and allows just enough nudges.
fn plant_flag(start: Board) -> Puzzle? {
  var efforts = Map<Spot, Effort>()
  explore(start, Effort {}, edit efforts)
  efforts.retain(
    (spot, effort) => effort.is_worthwhile() and start.field.steps[spot].height > start.height()
  )
  flag = try efforts.keys().max_by(spot => (efforts[spot].nudges, efforts[spot].steps))
  Puzzle.of(start, flag, efforts[flag].nudges)
}

// Notes the way to each step that takes the fewest nudges.
fn explore(board: Board, so_far: Effort, edit efforts: Map<Spot, Effort>) {
  if so_far.nudges == most_nudges { return }
  ways = Direction.all.filter(way => board.facing(way).can_step())
  var effort = Effort { ..so_far, nudges: so_far.nudges + 1 }
  if ways.size > 1 { effort.forks += 1 }
  for way in ways {
    walk = walk_from(board.facing(way), nowhere)
    for index in 1..=walk.step_count() {
      spot = walk.boards[index].spring
      if efforts.get(spot) is some(known) and known.nudges <= effort.nudges { continue }
      efforts[spot] = Effort { ..effort, steps: so_far.steps + index }
    }

    explore(walk.last(), Effort { ..effort, steps: so_far.steps + walk.step_count() }, edit efforts)
  }
}
