import ./game { Game }
import ./grid { Direction }
import ./samples { Tinkering, at, campaign_ids, copied, drawn, stage_of }

// The allowance, the ways to win, and whether there's an endless walk.
fn findings(draft: Draft) -> (Int, Int, Bool)? {
  judge(draft).map(verdict => (verdict.puzzle.nudges, verdict.ways, verdict.has_endless_walk))
}

test "a copy of each puzzle gets that puzzle's own nudges" {
  stage = stage_of(each(campaign_ids))
  verdict = judge(copied(stage.id)) else panic("its flag is higher")
  expect verdict.puzzle == stage.puzzle and verdict.can_be_won()
  expect verdict.has_endless_walk == stage.has_endless_walk
}

test "a flag that isn't higher than the spring isn't judged" {
  expect judge(drawn(each("2S 2F", "2S 1F"))) is none
}

test "only the shortest ways to win are counted" {
  expect findings(copied("doubling-back").with_flag(at(1, 1))) == (3, 2, false)
}

test "seven nudges are tried, and not eight" {
  expect findings(copied("the-last-stair")) == (7, 1, false)
  expect findings(copied("the-last-stair").with_spring(at(3, 4))) == (7, 0, false)
}

test "an endless walk counts only if the allowance can set it off" {
  draft = copied("perpetual-motion")
  expect findings(draft.with_flag(at(2, 1))) == (1, 1, false)
  expect findings(draft.with_flag(at(1, 1))) == (1, 1, true)
  expect findings(draft.with_flag(at(3, 4))) == (7, 0, true)
}

// Plays every game there is, one nudge at a time, without the solver.
fn played_out(draft: Draft) -> (Int, Int, Bool)? {
  var games: List<Game> = [Game(try Puzzle.of(draft.board(), draft.flag, 7))]
  var is_endless = false
  for nudges in 1..=7 {
    games = games.flat_map(game => Direction.all.filter_map(direction => {
      var next = copy game
      if next.nudge(direction) { some(next) } else { none }
    }))

    if games.any(game => game.walks.last()?.ending == :endless) { is_endless = true }
    wins = games.count(game => game.is_won())
    if wins > 0 { return (nudges, wins, is_endless) }
  }

  (7, 0, is_endless)
}

test "the verdict agrees with playing every game" (tinkering: Tinkering) {
  draft = tinkering.draft()
  expect findings(draft) == played_out(draft)
}

test "the verdict agrees with playing every game, wherever a puzzle's flag is put" {
  draft = copied(each(campaign_ids))
  for spot, _ in draft.field.steps {
    if spot == draft.spring { continue }
    expect findings(draft.with_flag(spot)) == played_out(draft.with_flag(spot))
  }
}

// A separate program searched for the drafts that take the most work to judge. These have one or
// two thousand walks in their seven nudges, with some 13,000 steps.
const hardest: List<Text> = [
  """
    1    3r   6ov  2    4y<  4>
    6<F  3yv  5<   1g>  5    4rv
    2cv  2>   1bv  2vS  1o^  2<
    6gv  6b>  5    3p^  6    2<
    4<   2^   4p<  5c^  2>   1<
    """,
  """
    4r^  5ov  4<   3^   5y   4vF
    2o   5>   4g   2>   1c>  5v
    6>   1b^  2<   3vS  2^   4
    3rv  2^   6bv  4p^  6c   3p<
    2y^  3g^  5<   1^   4    3^
    """,
]

test "the drafts with the most walks are judged too" {
  draft = drawn(hardest[each(0..hardest.size)])
  expect findings(draft) == played_out(draft)
}
