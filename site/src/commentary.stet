// What the page says about the game.
import ./rules/draft { Draft, Refusal }
import ./rules/field { Field, Step }
import ./rules/game { Game }
import ./rules/grid { Spot }
import ./rules/hint { hint_for }
import ./rules/verdict { Verdict }
import ./rules/walk { Board }

pub const bad_link = "That link doesn't lead to a puzzle, so here's another one."

pub fn describe(game: Game) -> Text {
  if game.is_won() { return describe_win(game) }
  walk = game.walks.last()
    else return "Get to the flag. Nudge the spring onto a step that's one level lower."
  if walk.ending == :endless {
    return "An endless walk! The same board comes back every {walk.lap().size} steps. {outlook(game)}"
  }

  steps = walk.step_count().with_noun("step", "steps")
  "The spring took {steps}, and rests at {game.board().height()}. {outlook(game)}"
}

fn outlook(game: Game) -> Text {
  if game.nudges_left() == 0 { return "That was the last nudge, so undo or start over." }
  if game.choices().is_empty() {
    return "There's no step down from here, so undo or start over."
  }

  "Which way now?"
}

fn describe_win(game: Game) -> Text {
  steps = game.walks.sum(walk => walk.step_count()).with_noun("step", "steps")
  head_start = game.puzzle.start.field.steps[game.puzzle.flag].height - game.puzzle.start.height()
  levels = head_start.with_noun("level", "levels")
  "It took {steps}, every one of them down, to reach a flag that began {levels} higher."
}

// The hint for a game that hasn't been won.
pub fn advise(game: Game) -> Text {
  hint = hint_for(game) else return out_of_reach(game.puzzle.nudges)
  if hint.undo_count == 0 { return "Try nudging {hint.direction.name}." }
  "You can't reach the flag from here. Undo {hint.undo_count.with_noun("nudge", "nudges")}, and try another way."
}

// The search stops at the allowance, so more nudges might still win.
fn out_of_reach(nudges: Int) -> Text {
  "The flag can't be reached in {nudges.with_noun("nudge", "nudges")}."
}

// Why the spring can't take the step ahead of it.
pub fn explain_refusal(board: Board) -> Text {
  if board.height() == 1 { return "The spring is at 1, and no step is lower than that." }
  step = board.field.steps.get(board.ahead()) else return "There's no step that way."
  "That step is at {step.height}. From {board.height()}, the spring needs a {board.height() - 1}."
}

pub fn describe_step(field: Field, spot: Spot) -> Text {
  step = field.steps[spot]
  partner = field.partner_of(spot) else return "This {name_of(step)} never moves."
  other = field.steps[partner].height
  "This {name_of(step)} has its partner at {other}."
}

fn name_of(step: Step) -> Text {
  kind: Text = if step.color is some(color) { "{color.name} piston" } else { "stone" }
  "{kind} at {step.height}" + (step.arrow.map(arrow => " that points {arrow.name}") else "")
}

// The whole board, for someone who can't see the picture.
pub fn describe_board(board: Board, flag: Spot) -> Text {
  var text = "The spring is in {place_of(board.spring)}. The flag is in {place_of(flag)}."
  for spot, step in board.field.steps { text.add(" In {place_of(spot)}, {name_of(step)}.") }
  text
}

fn place_of(spot: Spot) -> Text { "row {spot.row + 1}, column {spot.column + 1}" }

pub fn describe_verdict(judged: Verdict?) -> Text {
  verdict = judged else return "The flag has to begin higher than the spring."
  nudges = verdict.puzzle.nudges.with_noun("nudge", "nudges")
  finding: Text = if verdict.can_be_won() {
    "Can be won in {nudges}, in {verdict.ways.with_noun("way", "ways")}."
  } else {
    out_of_reach(verdict.puzzle.nudges)
  }

  if verdict.has_endless_walk { "{finding} It hides an endless walk." } else { finding }
}

// What's under the workshop's cursor. `linking` is the first stone of a pair that's being made.
pub fn describe_cursor(draft: Draft, cursor: Spot, linking: Spot?) -> Text {
  contents = draft.step_at(cursor).map(step => name_of(step)) else "a gap"
  var text = "In {place_of(cursor)}, {contents}"
  if cursor == draft.spring { text.add(", with the spring") }
  if cursor == draft.flag { text.add(", with the flag") }
  if linking == cursor { return "{text}. Now choose the stone to link it to." }
  if linking is not none { return "{text}. Press Link to finish the pair here." }
  partner = draft.field.partner_of(cursor) else return "{text}."
  "{text}. Its partner is in {place_of(partner)}."
}

pub table explain_edit_refusal(refusal: Refusal) -> Str {
  :off_grid       => "That spot is off the field."
  :no_step        => "That spot is a gap. Add a stone there first."
  :has_step       => "There's already a step there."
  :has_spring     => "The spring is on that step, so move the spring first."
  :has_flag       => "The flag is on that step, so move the flag first."
  :no_such_height => "Heights run from 1 to 6."
  :same_stone     => "A link needs two different stones, so nothing was linked."
  :already_linked => "That's already a piston, and only stones can be linked."
  :not_linked     => "That's a stone, so it has no link."
  :no_free_color  => "All eight colors are in use, so unlink a pair first."
  :at_bottom      => "That step is at 1, so stairs can't go down from it."
  :at_edge        => "The next spot is over the edge, so there's no room for stairs."
  :pair_in_flight => "A pair on those stairs wouldn't add up to 7, so unlink it first."
}
