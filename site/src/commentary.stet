// What the page says about the game.
import ./rules/field { Field, Step }
import ./rules/game { Game }
import ./rules/grid { Spot }
import ./rules/hint { Hint }
import ./rules/verdict { Verdict }
import ./rules/walk { Board }

pub const bad_link = "That link doesn't lead to a puzzle, so here's another one."

pub fn describe(game: Game) -> Text {
  if game.is_won() { return describe_win(game) }
  walk = game.walks.last()
    else return "Get to the flag. Nudge the spring onto a step that's one level lower."
  if walk.ending == :endless {
    return "An endless walk! The same board comes back every {walk.lap().size} steps. {outlook(game)}"
  }

  steps = walk.step_count().with_noun("step", "steps")
  "The spring took {steps}, and rests at {game.board().height()}. {outlook(game)}"
}

fn outlook(game: Game) -> Text {
  if game.nudges_left() == 0 { return "That was the last nudge, so undo or start over." }
  if game.choices().is_empty() {
    return "There's no step down from here, so undo or start over."
  }

  "Which way now?"
}

fn describe_win(game: Game) -> Text {
  steps = game.walks.sum(walk => walk.step_count()).with_noun("step", "steps")
  head_start = game.puzzle.start.field.steps[game.puzzle.flag].height - game.puzzle.start.height()
  levels = head_start.with_noun("level", "levels")
  "It took {steps}, every one of them down, to reach a flag that began {levels} higher."
}

pub fn describe_hint(hint: Hint) -> Text {
  if hint.undo_count == 0 { return "Try nudging {hint.direction.name}." }
  "You can't reach the flag from here. Undo {hint.undo_count.with_noun("nudge", "nudges")}, and try another way."
}

// Why the spring can't take the step ahead of it.
pub fn explain_refusal(board: Board) -> Text {
  if board.height() == 1 { return "The spring is at 1, and no step is lower than that." }
  step = board.field.steps.get(board.ahead()) else return "There's no step that way."
  "That step is at {step.height}. From {board.height()}, the spring needs a {board.height() - 1}."
}

pub fn describe_step(field: Field, spot: Spot) -> Text {
  step = field.steps[spot]
  partner = field.partner_of(spot) else return "This {name_of(step)} never moves."
  other = field.steps[partner].height
  "This {name_of(step)} has its partner at {other}."
}

fn name_of(step: Step) -> Text {
  kind: Text = if step.color is some(color) { "{color.name} piston" } else { "stone" }
  "{kind} at {step.height}" + (step.arrow.map(arrow => " that points {arrow.name}") else "")
}

// The whole board, for someone who can't see the picture.
pub fn describe_board(board: Board, flag: Spot) -> Text {
  var text = "The spring is in {place_of(board.spring)}. The flag is in {place_of(flag)}."
  for spot, step in board.field.steps { text.add(" In {place_of(spot)}, {name_of(step)}.") }
  text
}

fn place_of(spot: Spot) -> Text { "row {spot.row + 1}, column {spot.column + 1}" }

pub fn describe_verdict(judged: Verdict?) -> Text {
  verdict = judged else return "The flag has to begin higher than the spring."
  nudges = verdict.puzzle.nudges.with_noun("nudge", "nudges")
  finding: Text = if verdict.can_be_won() {
    "Can be won in {nudges}, in {verdict.ways.with_noun("way", "ways")}."
  } else {
    "The flag can't be reached in {nudges}."
  }

  if verdict.has_endless_walk { "{finding} It hides an endless walk." } else { finding }
}
