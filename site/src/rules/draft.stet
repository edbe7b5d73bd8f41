// A field that's being built in the workshop. The edits that can be made to it are in its parts.
// Each returns a new draft, so one that's refused can't have changed anything.
import ./bench_grid { is_on_grid }
import ./field { Color, Field, Height, Step, is_in_a_pair, lowest, pair_total }
import ./grid { Direction, Spot }
import ./puzzle { Puzzle }
import ./walk { Board }

part edits, stairs

// Its pistons always make pairs that add up to seven, since every Field's do.
pub type Draft { pub readonly field: Field, pub readonly spring: Spot, pub readonly flag: Spot }
  claim every spot, _ in @field.steps { is_on_grid(spot) }
  // The spring and the flag stand on two different steps.
  claim @field.steps.has(@spring) and @field.steps.has(@flag) and @spring != @flag

pub fn Draft.of(take field: Field, spring: Spot, flag: Spot) -> Draft? {
  spec steps = (old field).steps
  claim (result is not none)
    == (spring != flag
      and steps.has(spring)
      and steps.has(flag)
      and every spot, _ in steps { is_on_grid(spot) })
  claim if result is some(draft) {
    identical(draft.field, field) and draft.spring == spring and draft.flag == flag
  }

  if spring == flag or not field.steps.has(spring) or not field.steps.has(flag) { return none }
  if not field.steps.all((spot, _) => is_on_grid(spot)) { return none }
  Draft { field, spring, flag }
}

pub fn Draft.copy_of(puzzle: Puzzle) -> Draft {
  claim identical(result.field, puzzle.start.field)
  claim result.spring == puzzle.start.spring and result.flag == puzzle.flag

  Draft.of(puzzle.start.field, puzzle.start.spring, puzzle.flag)
    else panic("every puzzle fits in the workshop")
}

pub fn Draft.board(self) -> Board {
  claim identical(result.field, @field) and result.spring == @spring

  Board { field: @field, spring: @spring, heading: :right }
}

pub fn Draft.step_at(self, spot: Spot) -> Step? {
  claim result == @field.steps.get(spot)

  @field.steps.get(spot)
}

pub type Refusal =
  | off_grid
  | no_step
  | has_step
  | has_spring
  | has_flag
  | no_such_height
  | same_stone
  | already_linked
  | not_linked
  | no_free_color
  | at_bottom
  | at_edge
  | pair_in_flight

// Makes the field that an edit leaves.
fn paired(take steps: Map<Spot, Step>) -> Field {
  proved require every spot, step in steps { step.color is none or is_in_a_pair(steps, spot, step) }

  Field.of(steps) else panic("every edit keeps the pairs")
}
