// One try at a puzzle.
import ./grid { Direction }
import ./puzzle { Puzzle }
import ./walk { Board, Walk, walk_from }

pub type Game { pub readonly puzzle: Puzzle, pub readonly walks: List<Walk> }
  claim @walks.size <= @puzzle.nudges
  // Each walk is the one that the rules give, from where the one before it ended.
  claim every i, walk in @walks {
    before = if i == 0 { @puzzle.start } else { @walks[i - 1].last() }
    identical(walk, walk_from(before.facing(walk.direction()), @puzzle.flag))
  }
  // No nudge is spent without the spring moving.
  claim every walk in @walks { walk.step_count() > 0 }
  // A walk ends at the flag just when the spring is left on it, and no nudge comes after that.
  claim every i, walk in @walks {
    (walk.ending == :at_flag) == (walk.last().spring == @puzzle.flag)
      and (walk.ending != :at_flag or i == @walks.size - 1)
  }

pub fn Game.new(take puzzle: Puzzle) -> Game {
  claim identical(result.puzzle, puzzle) and result.walks.is_empty()

  Game { puzzle, walks: [] }
}

pub fn Game.board(self) -> Board {
  claim if @walks.is_empty() {
    identical(result, @puzzle.start)
  } else {
    identical(@walks[@walks.size - 1].boards.last(), some(result))
  }

  if @walks.last() is some(walk) { walk.last() } else { @puzzle.start }
}

pub fn Game.nudges_left(self) -> Int {
  claim result >= 0 and result + @walks.size == @puzzle.nudges

  @puzzle.nudges - @walks.size
}

pub fn Game.is_won(self) -> Bool {
  // A game is never won before it has begun, and a walk that meets the flag always wins it.
  claim result == (not @walks.is_empty() and @walks[@walks.size - 1].ending == :at_flag)

  @board().spring == @puzzle.flag
}

// What the rules say of a nudge.
pub spec fn allows(game: Game, direction: Direction) -> Bool {
  (steps, spring) = (game.board().field.steps, game.board().spring)
  target = spring.toward(direction)
  spring != game.puzzle.flag
    and game.walks.size < game.puzzle.nudges
    and steps.has(target)
    and steps[spring].height - steps[target].height == 1
}

fn Game.can_nudge(self, direction: Direction) -> Bool {
  not @is_won() and @nudges_left() > 0 and @board().facing(direction).can_step()
}

// The ways in which the spring can be nudged now.
pub fn Game.choices(self) -> List<Direction> {
  claim every way: Direction { result.has(way) == allows(self, way) }

  Direction.all.filter(way => @can_nudge(way))
}

// Returns false, and costs nothing, if the spring can't go that way.
pub fn Game.nudge(edit self, direction: Direction) -> Bool {
  spec before = old @board()
  claim result == allows(old self, direction)
  claim identical(@puzzle, old @puzzle)
  claim if result {
    identical(@walks, old @walks + [walk_from(before.facing(direction), @puzzle.flag)])
  } else {
    identical(self, old self)
  }

  if not @can_nudge(direction) { return false }
  walk = walk_from(@board().facing(direction), @puzzle.flag)
  @walks.push(walk)
  true
}

pub fn Game.undo(edit self) {
  claim identical(@puzzle, old @puzzle)
  claim identical(@walks[..], (old @walks)[..max((old @walks).size - 1, 0)])

  _ = @walks.pop()
}
