// The draft that's being built, which the browser keeps between visits. Every tool works on the
// spot under the cursor.
import storage
import extra/undo
import ./commentary
import ./rules/bench_grid { is_on_grid }
import ./rules/campaign
import ./rules/code { code_of, read_code }
import ./rules/draft { Draft, Refusal }
import ./rules/field { Height }
import ./rules/grid { Direction, Spot }
import ./rules/puzzle { Puzzle }
import ./rules/verdict { judge }

const new_stone_height = 3

live saved = storage.slot("spring-draft", "", on.outside_change: follow_other_tab())

pub var draft = saved_draft()
var history = undo.History<Draft>.new(max_steps: Size.largest())

pub var cursor = saved_draft().spring

// The first stone of a pair, while the second is being chosen.
pub var linking: Spot? = none

// An answer to the last thing that was tried, if that didn't change the draft.
var remark: Text? = none

pub live verdict = judge(@draft)
pub live can_undo = @history.can_undo()

pub live status: Text = @remark else commentary.describe_cursor(@draft, @cursor, @linking)

fn saved_draft() -> Draft { read_code(@saved.value) else starting_draft() }

fn starting_draft() -> Draft { Draft.copy_of(campaign.stages[0].puzzle) }

pub type Tool =
  | add_stone
  | remove
  | height(Height)
  | lower
  | raise
  | stairs
  | arrow(Direction?)
  | link
  | unlink
  | spring
  | flag

pub fn use_tool(tool: Tool) {
  first = @linking
  give_up_link()
  apply(tool, first) catch refusal { @remark = commentary.explain_edit_refusal(refusal) }
}

// Link is used on each of the two stones, and `first` is the one that it was begun on.
fn apply(tool: Tool, first: Spot?) {
  step = @draft.step_at(@cursor)
  match tool {
    :add_stone => change_to(@draft.with_stone(@cursor, new_stone_height))
    :remove => change_to(@draft.without(@cursor))
    :height(height) if step is none => change_to(@draft.with_stone(@cursor, height))
    :height(height) => change_to(@draft.with_height(@cursor, height))
    :lower => change_to(@draft.with_height(@cursor, (step else fail Refusal.no_step).height - 1))
    :raise => change_to(@draft.with_height(@cursor, (step else fail Refusal.no_step).height + 1))
    :stairs => change_to(@draft.with_stairs(@cursor))
    :arrow(arrow) => change_to(@draft.with_arrow(@cursor, arrow))
    :link if first is some(stone) => change_to(@draft.linked(stone, @cursor))
    :link => begin_link()
    :unlink => change_to(@draft.unlinked(@cursor))
    :spring => change_to(@draft.with_spring(@cursor))
    :flag => change_to(@draft.with_flag(@cursor))
  }
}

fn begin_link() {
  @draft.require_stone(@cursor)
  @linking = @cursor
}

// The message goes back to describing the chosen spot, even if it was a refusal.
pub fn give_up_link() {
  @linking = none
  @remark = none
}

pub fn would_lose_work_to(puzzle: Puzzle) -> Bool {
  @draft != starting_draft() and @draft != Draft.copy_of(puzzle)
}

pub fn copy_puzzle(puzzle: Puzzle) {
  change_to(Draft.copy_of(puzzle))
  @cursor = puzzle.start.spring
}

fn change_to(take edited: Draft) {
  if step_to(edited) { save() }
}

// There's only one draft. Another tab's edit is a step here too, so Undo can't jump over it.
fn follow_other_tab() {
  if step_to(saved_draft()) { give_up_link() }
}

// Replaces the draft, as one step for Undo. If that would change nothing, it returns false and
// leaves nothing to undo.
fn step_to(take next: Draft) -> Bool {
  if next == @draft { return false }
  @history.record(@draft)
  @draft = next
  true
}

pub fn take_back() {
  give_up_link()
  var earlier = @draft
  if not @history.undo(edit earlier) { return }
  @draft = earlier
  save()
}

fn save() { @saved.set(code_of(@draft)) }

// A click or a tap, which finishes a link that has been begun. It's none if it was off the base.
pub fn choose(chosen: Spot?) {
  @cursor = chosen else return give_up_link()
  if @linking is none { @remark = none } else { use_tool(:link) }
}

pub fn move_cursor(direction: Direction) {
  @remark = none
  if is_on_grid(@cursor.toward(direction)) { @cursor = @cursor.toward(direction) }
}
