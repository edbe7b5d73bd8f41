// Searches through the nudges that are left, for hints and for judging puzzles.
import ./grid { Direction, Spot }
import ./walk { Board, walk_from }

// Where a nudge leaves things, or none if the spring can't go that way.
fn after_nudge(board: Board, direction: Direction, flag: Spot) -> Board? {
  claim (result is none) == not board.facing(direction).can_step()
  claim if result is some(end) {
    identical(end, walk_from(board.facing(direction), flag).last())
  }

  start = board.facing(direction)
  if start.can_step() { walk_from(start, flag).last() } else { none }
}

// Whether some way of spending at most `nudges` ends on the flag.
spec fn can_win(board: Board, flag: Spot, nudges: Int) -> Bool {
  if board.spring == flag { return true }
  nudges > 0 and any direction: Direction {
    after_nudge(board, direction, flag) is some(end) and can_win(end, flag, nudges - 1)
  }
}

// A nudge after which the flag can still be reached, or none if there's no such nudge.
pub fn winning_nudge(board: Board, flag: Spot, nudges: Int) -> Direction? {
  claim if result is some(direction) {
    nudges > 0
      and after_nudge(board, direction, flag) is some(end)
      and can_win(end, flag, nudges - 1)
  }

  claim if result is none and board.spring != flag { not can_win(board, flag, nudges) }

  if nudges <= 0 { return none }
  for direction in Direction.all {
    end = after_nudge(board, direction, flag) else continue
    if end.spring == flag or winning_nudge(end, flag, nudges - 1) is not none { return direction }
  }

  none
}

// Whether some way of spending at most `nudges` sets off an endless walk.
pub fn can_walk_endlessly(board: Board, flag: Spot, nudges: Int) -> Bool {
  nudges > 0 and Direction.all.any(direction => {
    walk = walk_from(board.facing(direction), flag)
    walk.ending == :endless
      or (walk.step_count() > 0 and can_walk_endlessly(walk.last(), flag, nudges - 1))
  })
}
