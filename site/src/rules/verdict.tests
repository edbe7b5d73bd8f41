import ./campaign { stages }
import ./draft { all_spots, at, copied, drawn }
import ./game { Game }
import ./grid { Direction }

// The allowance, the ways to win, and whether there's an endless walk.
fn findings(draft: Draft) -> (Int, Int, Bool)? {
  judge(draft).map(verdict => (verdict.puzzle.nudges, verdict.ways, verdict.has_endless_walk))
}

test "a copy of each puzzle gets that puzzle's own nudges" {
  stage = stages[each(0..stages.size)]
  verdict = judge(copied(stage.id)) else panic("its flag is higher")
  expect verdict.puzzle == stage.puzzle and verdict.can_be_won()
  expect verdict.has_endless_walk == stage.has_endless_walk
}

test "a flag that isn't higher than the spring isn't judged" {
  expect judge(drawn(each("2S 2F", "2S 1F"))) is none
}

test "only the shortest ways to win are counted" {
  expect findings(copied("doubling-back").with_flag(at(1, 1))) == (3, 2, false)
}

test "seven nudges are tried, and not eight" {
  expect findings(copied("the-last-stair")) == (7, 1, false)
  expect findings(copied("the-last-stair").with_spring(at(3, 4))) == (7, 0, false)
}

test "an endless walk counts only if the allowance can set it off" {
  draft = copied("perpetual-motion")
  expect findings(draft.with_flag(at(2, 1))) == (1, 1, false)
  expect findings(draft.with_flag(at(1, 1))) == (1, 1, true)
  expect findings(draft.with_flag(at(3, 4))) == (7, 0, true)
}

pub type Edit =
  | stone(u8, u8)
  | remove(u8)
  | height(u8, u8)
  | arrow(u8, Direction?)
  | link(u8, u8)
  | unlink(u8)
  | spring(u8)
  | flag(u8)
  | stairs(u8)

// One of the puzzles, after whichever of these edits aren't refused.
pub data Tinkering { puzzle: u8, edits: List<Edit> }

pub fn Tinkering.draft(self) -> Draft {
  var draft = Draft.copy_of(stages[Int(@puzzle) % stages.size].puzzle)
  for change in @edits {
    draft = edited(draft, change) catch _ { continue }
  }

  draft
}

fn edited(draft: Draft, change: Edit) -> Draft {
  spots = all_spots()
  match change {
    :stone(i, level) => draft.with_stone(spots[i % 30], Int(level % 6) + 1)
    :remove(i) => draft.without(spots[i % 30])
    :height(i, level) => draft.with_height(spots[i % 30], level % 8)
    :arrow(i, arrow) => draft.with_arrow(spots[i % 30], arrow)
    :link(i, j) => draft.linked(spots[i % 30], spots[j % 30])
    :unlink(i) => draft.unlinked(spots[i % 30])
    :spring(i) => draft.with_spring(spots[i % 30])
    :flag(i) => draft.with_flag(spots[i % 30])
    :stairs(i) => draft.with_stairs(spots[i % 30])
  }
}

// Plays every game there is, one nudge at a time, without the solver.
fn played_out(draft: Draft) -> (Int, Int, Bool)? {
  var games: List<Game> = [Game(try Puzzle.of(draft.board(), draft.flag, 7))]
  var is_endless = false
  for nudges in 1..=7 {
    games = games.flat_map(game => Direction.all.filter_map(direction => {
      var next = copy game
      if next.nudge(direction) { some(next) } else { none }
    }))

    if games.any(game => game.walks.last()?.ending == :endless) { is_endless = true }
    wins = games.count(game => game.is_won())
    if wins > 0 { return (nudges, wins, is_endless) }
  }

  (7, 0, is_endless)
}

test "the verdict agrees with playing every game" (tinkering: Tinkering) {
  draft = tinkering.draft()
  expect findings(draft) == played_out(draft)
}

test "the verdict agrees with playing every game, wherever a puzzle's flag is put" {
  draft = copied(stages[each(0..stages.size)].id)
  for spot, _ in draft.field.steps {
    if spot == draft.spring { continue }
    expect findings(draft.with_flag(spot)) == played_out(draft.with_flag(spot))
  }
}

// A separate program searched for the drafts that take the most work to judge. These have one or
// two thousand walks in their seven nudges, with some 13,000 steps.
pub const hardest: List<Text> = [
  """
    1    3r   6ov  2    4y<  4>
    6<F  3yv  5<   1g>  5    4rv
    2cv  2>   1bv  2vS  1o^  2<
    6gv  6b>  5    3p^  6    2<
    4<   2^   4p<  5c^  2>   1<
    """,
  """
    4r^  5ov  4<   3^   5y   4vF
    2o   5>   4g   2>   1c>  5v
    6>   1b^  2<   3vS  2^   4
    3rv  2^   6bv  4p^  6c   3p<
    2y^  3g^  5<   1^   4    3^
    """,
]

test "the drafts with the most walks are judged too" {
  draft = drawn(hardest[each(0..hardest.size)])
  expect findings(draft) == played_out(draft)
}
