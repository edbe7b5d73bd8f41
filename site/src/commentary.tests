import ./rules/campaign { stages }
import ./rules/grid { Direction }
import ./rules/samples { Tinkering, at, copied, game_after, games_from }
import ./rules/verdict { judge }

test "a walk is reported with its length, the spring's height and what can be done next" {
  expect describe(game_after("three-ways-down", "<"))
    == "The spring took 2 steps, and rests at 6. Which way now?"
  expect describe(game_after("three-ways-down", "^"))
    == "The spring took 1 step, and rests at 1. There's no step down from here, so undo or start over."
  expect describe(game_after("three-ways-down", "<^"))
    == "The spring took 1 step, and rests at 4. That was the last nudge, so undo or start over."
}

test "a win counts the steps of every walk, and where the flag began and not where it ended" {
  expect describe(game_after("small-talk", "<v>"))
    == "It took 5 steps, every one of them down, to reach a flag that began 3 levels higher."
}

test "a refusal gives the heights as they are now" {
  expect explain_refusal(game_after("three-ways-down", "<").board().facing(:right))
    == "That step is at 2. From 6, the spring needs a 5."
  expect explain_refusal(game_after("three-ways-down", "^").board().facing(:left))
    == "The spring is at 1, and no step is lower than that."
}

test "the steps that only lead into a ring aren't counted in its lap" {
  (game, taken, lap) = each(
    (game_after("waterfall", ">^"), 8, 6),
    (game_after("the-cloister", "<"), 9, 8),
    (game_after("ascending-and-descending", "^"), 12, 12),
  )
  expect game.walks.last()?.step_count() == taken
  expect describe(game)
    .starts_with("An endless walk! The same board comes back every {lap} steps. ")
}

// Lets the spring walk on, and counts its steps until the board is the same again.
fn steps_until_back(start: Board) -> Int {
  var board = copy start, count = 0
  loop {
    board = board.next() else panic("an endless walk has stopped")
    count += 1
    if board == start { return count }
  }
}

test "every endless walk of the campaign is given the fewest steps that bring its board back" {
  games = stages.flat_map(stage => games_from(Game(stage.puzzle)))
  endless = games.filter(game => game.walks.last()?.ending == :endless)
  expect not endless.is_empty()
  for game in endless {
    numbers = describe(game).words().list().filter_map(word => word.to_int())
    expect numbers == [steps_until_back(game.board())]
  }
}

test "each kind of verdict has its words" {
  (id, flag, words) = each(
    ("one-good-push", at(2, 2), "The flag has to begin higher than the spring."),
    ("one-good-push", at(1, 2), "The flag can't be reached in 7 nudges."),
    ("one-good-push", at(2, 6), "Can be won in 1 nudge, in 1 way."),
    ("doubling-back", at(1, 1), "Can be won in 3 nudges, in 2 ways."),
    ("perpetual-motion", at(2, 4), "Can be won in 2 nudges, in 1 way. It hides an endless walk."),
    (
      "perpetual-motion",
      at(3, 4),
      "The flag can't be reached in 7 nudges. It hides an endless walk.",
    ),
  )
  expect describe_verdict(judge(copied(id).with_flag(flag))) == words
}

test "a trial's hint rules the flag out just when the verdict does, and in the same words" (
  tinkering: Tinkering,
  nudges: List<Direction>,
) {
  verdict = judge(tinkering.draft()) else return
  var game = Game(verdict.puzzle)
  for direction in nudges { _ = game.nudge(direction) }
  if game.is_won() { return }
  advice = advise(game)
  if verdict.can_be_won() {
    expect advice.starts_with("Try nudging") or advice.ends_with("and try another way.")
  } else {
    expect advice == describe_verdict(verdict).replace(" It hides an endless walk.", "")
  }
}
