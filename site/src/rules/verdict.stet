// Whether a draft works as a puzzle.
import ./draft { Draft }
import ./puzzle { Puzzle }
import ./solver { can_win, hides_endless_walk, survey, ways_to_win }

pub const most_nudges = 7

// The puzzle is the draft with its allowance of nudges. There are no `ways` if it can't be won.
pub data Verdict { puzzle: Puzzle, ways: Int, has_endless_walk: Bool }

pub fn Verdict.can_be_won(self) -> Bool {
  claim result == (@ways > 0)

  @ways > 0
}

// Returns none if the flag doesn't begin higher than the spring.
pub fn judge(draft: Draft) -> Verdict? {
  spec steps = draft.field.steps
  spec start = draft.board()
  spec flag = draft.flag
  claim (result is none) == (steps[flag].height <= steps[draft.spring].height)
  claim if result is some(verdict) {
    nudges = verdict.puzzle.nudges
    identical(verdict.puzzle.start, start)
      and verdict.puzzle.flag == flag
      and verdict.can_be_won() == can_win(start, flag, 7)
      and verdict.ways == ways_to_win(start, flag, nudges)
      and verdict.has_endless_walk == hides_endless_walk(start, flag, nudges)
  }

  // The allowance is the fewest nudges that win, or 7 if that many can't.
  claim if result is some(verdict) {
    nudges = verdict.puzzle.nudges
    nudges <= 7
      and (can_win(start, flag, nudges) or nudges == 7)
      and every fewer in 0..nudges { not can_win(start, flag, fewer) }
  }

  found = survey(draft.board(), draft.flag, most_nudges)
  allowance = min(found.to_win, most_nudges)
  Verdict {
    puzzle: try Puzzle.of(draft.board(), draft.flag, allowance),
    ways: found.ways,
    has_endless_walk: found.to_endless <= allowance,
  }
}
