// The draft that's being built, which the browser keeps between visits. Every tool works on the
// spot under the cursor.
import storage
import extra/undo
import ./commentary
import ./rules/campaign
import ./rules/code { code_of, read_code }
import ./rules/draft { Draft, Refusal, is_on_grid }
import ./rules/field { Height }
import ./rules/grid { Direction, Spot }
import ./rules/puzzle { Puzzle }
import ./rules/verdict { judge }

const new_stone_height = 3

live saved = storage.slot("spring-draft", "", on.outside_change: follow_other_tab())

pub var draft = saved_draft()
var history = undo.History<Draft>.new(max_steps: Size.largest())

pub var cursor = saved_draft().spring

// The first stone of a pair, while the second is being chosen.
pub var linking: Spot? = none

// An answer to the last thing that was tried, if that didn't change the draft.
var remark: Text? = none

pub live verdict = judge(@draft)
pub live can_undo = @history.can_undo()

pub live status: Text = @remark else commentary.describe_cursor(@draft, @cursor, @linking)

fn saved_draft() -> Draft { read_code(@saved.value) else starting_draft() }

fn starting_draft() -> Draft { Draft.copy_of(campaign.stages[0].puzzle) }

pub type Tool =
  | add_stone
  | remove
  | height(Height)
  | lower
  | raise
  | stairs
  | arrow(Direction?)
  | link
  | unlink
  | spring
  | flag

pub fn use_tool(tool: Tool) {
  first = @linking
  settle()
  apply(tool, first) catch refusal { @remark = commentary.explain_edit_refusal(refusal) }
}

// Link is used on each of the two stones, and `first` is the one that it was begun on.
fn apply(tool: Tool, first: Spot?) {
  step = @draft.step_at(@cursor)
  edited = match tool {
    :add_stone => @draft.with_stone(@cursor, new_stone_height)
    :remove => @draft.without(@cursor)
    :height(height) if step is none => @draft.with_stone(@cursor, height)
    :height(height) => @draft.with_height(@cursor, height)
    :lower => @draft.with_height(@cursor, (step else fail Refusal.no_step).height - 1)
    :raise => @draft.with_height(@cursor, (step else fail Refusal.no_step).height + 1)
    :stairs => @draft.with_stairs(@cursor)
    :arrow(arrow) => @draft.with_arrow(@cursor, arrow)
    :link => @draft.linked(first else return begin_link(), @cursor)
    :unlink => @draft.unlinked(@cursor)
    :spring => @draft.with_spring(@cursor)
    :flag => @draft.with_flag(@cursor)
  }

  change_to(edited)
}

fn begin_link() {
  @draft.require_stone(@cursor)
  @linking = @cursor
}

pub fn would_lose_work_to(puzzle: Puzzle) -> Bool {
  @draft != starting_draft() and @draft != Draft.copy_of(puzzle)
}

pub fn copy_puzzle(puzzle: Puzzle) {
  change_to(Draft.copy_of(puzzle))
  @cursor = puzzle.start.spring
}

// An edit that changes nothing leaves nothing to undo.
fn change_to(take edited: Draft) {
  if edited == @draft { return }
  @history.record(@draft)
  @draft = edited
  save()
}

pub fn take_back() {
  settle()
  var earlier = @draft
  if not @history.undo(edit earlier) { return }
  @draft = earlier
  save()
}

fn save() { @saved.set(code_of(@draft)) }

// There's only one draft. Another tab's edit is a step here too, so Undo can't jump over it.
fn follow_other_tab() {
  if saved_draft() == @draft { return }
  settle()
  @history.record(@draft)
  @draft = saved_draft()
}

// A click or a tap, which finishes a link that has been begun. It's none if it was off the base.
pub fn choose(chosen: Spot?) {
  @cursor = chosen else return settle()
  if @linking is none { settle() } else { use_tool(:link) }
}

pub fn move_cursor(direction: Direction) {
  @remark = none
  if is_on_grid(@cursor.toward(direction)) { @cursor = @cursor.toward(direction) }
}

pub fn settle() {
  @linking = none
  @remark = none
}
