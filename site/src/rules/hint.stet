// Advice for a player who's stuck.
import ./game { Game }
import ./grid { Direction }
import ./solver { can_win, leads_to_win, winning_nudge }
import ./walk { Board }

// Undo this many nudges, which may be none, and then go this way.
pub data Hint { undo_count: Int, direction: Direction }

// The board as it was when only the first `kept` nudges had been made.
spec fn board_after(game: Game, kept: Int) -> Board {
  if kept == 0 { game.puzzle.start } else { game.walks[kept - 1].last() }
}

spec fn is_lost_after(game: Game, kept: Int) -> Bool {
  not can_win(board_after(game, kept), game.puzzle.flag, game.puzzle.nudges - kept)
}

// Returns none if the game is won, or if its puzzle never could be.
pub fn hint_for(game: Game) -> Hint? {
  spec made = game.walks.size

  // Whoever takes the advice can still win.
  claim if result is some(hint) {
    kept = made - hint.undo_count
    0 <= kept <= made
      and leads_to_win(
        board_after(game, kept),
        hint.direction,
        game.puzzle.flag,
        game.puzzle.nudges - kept,
      )
  }

  // Nobody is told to undo a nudge that could still have won, or left without a hint that exists.
  claim if result is some(hint) {
    every kept in made - hint.undo_count + 1..=made { is_lost_after(game, kept) }
  }

  claim (result is none) == (game.is_won() or every kept in 0..=made { is_lost_after(game, kept) })

  if game.is_won() { return none }
  var earlier = copy game
  for undo_count in 0..=game.walks.size {
    invariant identical(earlier.walks[..], game.walks[..max(made - undo_count, 0)])
    invariant every kept in made - undo_count + 1..=made { is_lost_after(game, kept) }

    if winning_nudge(earlier.board(), game.puzzle.flag, earlier.nudges_left()) is some(direction) {
      return Hint { undo_count, direction }
    }

    earlier.undo()
  }

  none
}
