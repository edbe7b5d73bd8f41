// Advice for a player who's stuck.
import ./game { Game }
import ./grid { Direction }
import ./solver { winning_nudge }

// Undo this many nudges, which may be none, and then go this way.
pub data Hint { undo_count: Int, direction: Direction }

// Returns none if the game is won, or if its puzzle never could be.
pub fn hint_for(game: Game) -> Hint? {
  if game.is_won() { return none }
  var earlier = copy game
  for undo_count in 0..=game.walks.size {
    if winning_nudge(earlier.board(), game.puzzle.flag, earlier.nudges_left()) is some(direction) {
      return Hint { undo_count, direction }
    }

    earlier.undo()
  }

  none
}
