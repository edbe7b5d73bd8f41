// A puzzle as it's presented: with a name, and a word of advice.
import ./puzzle { Puzzle }
import ./solver

// A trial is the player's own draft, which earns no medals.
pub type Origin = written | grown | handmade | trial

// Progress is saved under the id, and links use it.
pub data Stage {
  origin: Origin,
  id: Text,
  title: Text,
  tip: Text,
  puzzle: Puzzle,
  has_endless_walk: Bool,
}

pub fn Stage.new(origin: Origin, id: Str, title: Str, tip: Str, take puzzle: Puzzle) -> Stage {
  claim result.origin == origin and result.id == id and identical(result.puzzle, puzzle)

  // The ∞ medal is offered just where it can be earned.
  claim result.has_endless_walk
    == solver.hides_endless_walk(puzzle.start, puzzle.flag, puzzle.nudges)

  has_endless_walk = solver.can_walk_endlessly(puzzle.start, puzzle.flag, puzzle.nudges)
  Stage { origin, id, title, tip, puzzle, has_endless_walk }
}

pub fn Stage.written(title: Str, tip: Str, nudges: Int, field: Str) -> Stage {
  puzzle = Puzzle.read(field, nudges) else panic("{title} isn't a puzzle")
  Stage(:written, title.lower_ascii().replace(" ", "-"), title, tip, puzzle)
}
