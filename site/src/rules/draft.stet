// A field that's being built in the workshop, and the edits that can be made to it.
import ./field { Color, Field, Height, Step, is_in_a_pair, lowest, pair_total }
import ./grid { Direction, Spot }
import ./puzzle { Puzzle }
import ./walk { Board }

pub const rows = 5
pub const columns = 6

// The spots are numbered row by row, from the back left.
pub fn spot_numbered(number: Int) -> Spot {
  Spot { column: number % columns, row: number / columns }
}

pub fn number_of(spot: Spot) -> Int { spot.row * columns + spot.column }

pub fn all_spots() -> List<Spot> {
  List.filled_by(rows * columns, number => spot_numbered(number))
}

pub fn is_on_grid(spot: Spot) -> Bool {
  claim result == (0 <= spot.row < 5 and 0 <= spot.column < 6)

  0 <= spot.row < rows and 0 <= spot.column < columns
}

// Its pistons always make pairs that add up to seven, since every Field's do.
pub type Draft { pub readonly field: Field, pub readonly spring: Spot, pub readonly flag: Spot }
  claim every spot, _ in @field.steps { is_on_grid(spot) }
  // The spring and the flag stand on two different steps.
  claim @field.steps.has(@spring) and @field.steps.has(@flag) and @spring != @flag

pub fn Draft.of(take field: Field, spring: Spot, flag: Spot) -> Draft? {
  spec steps = (old field).steps
  claim (result is not none)
    == (spring != flag
      and steps.has(spring)
      and steps.has(flag)
      and every spot, _ in steps { is_on_grid(spot) })
  claim if result is some(draft) {
    identical(draft.field, field) and draft.spring == spring and draft.flag == flag
  }

  if spring == flag or not field.steps.has(spring) or not field.steps.has(flag) { return none }
  if not field.steps.all((spot, _) => is_on_grid(spot)) { return none }
  Draft { field, spring, flag }
}

pub fn Draft.copy_of(puzzle: Puzzle) -> Draft {
  claim identical(result.field, puzzle.start.field)
  claim result.spring == puzzle.start.spring and result.flag == puzzle.flag

  Draft.of(puzzle.start.field, puzzle.start.spring, puzzle.flag)
    else panic("every puzzle fits in the workshop")
}

pub fn Draft.board(self) -> Board {
  claim identical(result.field, @field) and result.spring == @spring

  Board { field: @field, spring: @spring, heading: :right }
}

pub type Refusal =
  | off_grid
  | no_step
  | has_step
  | has_spring
  | has_flag
  | no_such_height
  | same_stone
  | already_linked
  | not_linked
  | no_free_color
  | at_bottom
  | at_edge
  | pair_in_flight

// Each edit returns a new draft, so one that's refused can't have changed anything.
pub fn Draft.with_stone(self, spot: Spot, height: Height) -> Draft {
  claim succeeds == (is_on_grid(spot) and not @field.steps.has(spot))
  claim if succeeds {
    result.step_at(spot) == Step { height } and changes_only(self, result, [spot])
  }

  if not is_on_grid(spot) { fail Refusal.off_grid }
  if @field.steps.has(spot) { fail Refusal.has_step }
  var steps = @field.steps
  steps[spot] = Step { height }
  Draft { ..copy self, field: paired(steps) }
}

pub fn Draft.without(self, spot: Spot) -> Draft {
  spec partner = @field.partner_of(spot) else spot
  claim succeeds == (@field.steps.has(spot) and spot != @spring and spot != @flag)
  claim if succeeds {
    result.step_at(spot) is none
      and (partner == spot or result.step_at(partner) == as_stone(@field.steps[partner]))
      and changes_only(self, result, [spot, partner])
  }

  if not @field.steps.has(spot) { fail Refusal.no_step }
  if spot == @spring { fail Refusal.has_spring }
  if spot == @flag { fail Refusal.has_flag }
  var steps = @field.steps
  if @field.partner_of(spot) is some(other) { steps[other].color = none }
  steps.swap_remove(spot)
  Draft { ..copy self, field: paired(steps) }
}

pub fn Draft.with_height(self, spot: Spot, level: Int) -> Draft {
  spec partner = @field.partner_of(spot) else spot
  claim succeeds == (@field.steps.has(spot) and 1 <= level <= 6)
  claim if succeeds {
    result.step_at(spot) == Step { ..@field.steps[spot], height: level }
      and (partner == spot
        or result.step_at(partner) == Step { ..@field.steps[partner], height: 7 - level })
      and changes_only(self, result, [spot, partner])
  }

  if not @field.steps.has(spot) { fail Refusal.no_step }
  height = Height.of(level) else fail Refusal.no_such_height
  var steps = @field.steps
  steps[spot].height = height
  if @field.partner_of(spot) is some(other) { steps[other].height = pair_total - height }
  Draft { ..copy self, field: paired(steps) }
}

// A straight flight down from `first`, the way that it points or else to the right.
pub fn Draft.with_stairs(self, first: Spot) -> Draft {
  spec start = @step_at(first) else Step { height: 1 }
  spec stairs = Stairs { first, top: start.height, way: start.arrow else :right }
  claim succeeds
    == (@field.steps.has(first)
      and start.height > 1
      and is_on_grid(along(stairs, 1))
      and not strains_a_pair(stairs, @field))
  claim if succeeds { result.spring == @spring and result.flag == @flag }
  claim if succeeds {
    every at: Spot { result.step_at(at) == after_stairs(stairs, @field, at) }
  }

  // Whichever pistons they cross, the stairs that are left go down one level at a time.
  claim if succeeds {
    result.step_at(first) == start and every distance in 1..start.height {
      if is_on_grid(along(stairs, distance)) {
        result.step_at(along(stairs, distance)) is some(step)
          and result.step_at(along(stairs, distance - 1))?.height == step.height + 1
      }
    }
  }

  top = @step_at(first) else fail Refusal.no_step
  if top.height == lowest { fail Refusal.at_bottom }
  direction = top.arrow else :right
  if not is_on_grid(first.toward(direction)) { fail Refusal.at_edge }

  flight = flight_from(first, top.height, direction)
  var steps = @field.steps
  for spot, height in flight {
    invariant every at: Spot {
      mate = @field.partner_of(at) else at
      is_done = (flight.has(at) and not _rest.has(at)) or (flight.has(mate) and not _rest.has(mate))
      steps.get(at) == if is_done { after_stairs(stairs, @field, at) } else { @step_at(at) }
    }

    invariant every at, level in flight {
      if not _rest.has(at) and @field.partner_of(at) is some(mate) and flight.has(mate) {
        level + flight[mate] == 7
      }
    }

    steps[spot] = Step { ..(@step_at(spot) else Step { height }), height }
    partner = @field.partner_of(spot) else continue

    // A partner that's in the flight too has no other height to go to.
    if flight.get(partner) is some(needed) and height + needed != pair_total {
      fail Refusal.pair_in_flight
    }

    steps[partner].height = pair_total - height
  }

  Draft { ..copy self, field: paired(steps) }
}

// The spots of a flight, with the height that each one gets.
fn flight_from(first: Spot, top: Height, direction: Direction) -> Map<Spot, Height> {
  proved require is_on_grid(first)
  spec stairs = Stairs { first, top, way: direction }
  claim every at: Spot { result.get(at) == height_on(stairs, at) }

  var flight = Map<Spot, Height>(), spot = first
  for height in reverse lowest..=top {
    if not is_on_grid(spot) { break }
    flight[spot] = height
    spot = spot.toward(direction)
  }

  flight
}

pub fn Draft.with_arrow(self, spot: Spot, arrow: Direction?) -> Draft {
  claim succeeds == @field.steps.has(spot)
  claim if succeeds {
    result.step_at(spot) == Step { ..@field.steps[spot], arrow }
      and changes_only(self, result, [spot])
  }

  if not @field.steps.has(spot) { fail Refusal.no_step }
  var steps = @field.steps
  steps[spot].arrow = arrow
  Draft { ..copy self, field: paired(steps) }
}

pub fn Draft.linked(self, first: Spot, second: Spot) -> Draft {
  claim succeeds
    == (first != second
      and is_stone(self, first)
      and is_stone(self, second)
      and any color: Color { is_free(self, color) })
  claim if succeeds {
    (one, other) = (@field.steps[first], @field.steps[second])
    result.field.steps[first].color is some(color)
      and is_free(self, color)
      and (every earlier: Color { Int(earlier) >= Int(color) or not is_free(self, earlier) })
      and result.step_at(first) == Step { ..one, color }
      and result.step_at(second) == Step { ..other, color, height: 7 - one.height }
      and changes_only(self, result, [first, second])
  }

  @require_stone(first)
  @require_stone(second)
  if first == second { fail Refusal.same_stone }
  color = Color.all.first_where(it => @field.steps.all((_, step) => step.color != it))
    else fail Refusal.no_free_color
  var steps = @field.steps
  steps[first].color = color
  steps[second].color = color
  steps[second].height = pair_total - steps[first].height
  Draft { ..copy self, field: paired(steps) }
}

pub fn Draft.require_stone(self, spot: Spot) {
  step = @step_at(spot) else fail Refusal.no_step
  if step.color is not none { fail Refusal.already_linked }
}

pub fn Draft.unlinked(self, spot: Spot) -> Draft {
  spec partner = @field.partner_of(spot) else spot
  claim succeeds == (@field.steps.has(spot) and not is_stone(self, spot))
  claim if succeeds {
    result.step_at(spot) == as_stone(@field.steps[spot])
      and result.step_at(partner) == as_stone(@field.steps[partner])
      and changes_only(self, result, [spot, partner])
  }

  if not @field.steps.has(spot) { fail Refusal.no_step }
  other = @field.partner_of(spot) else fail Refusal.not_linked
  var steps = @field.steps
  steps[spot].color = none
  steps[other].color = none
  Draft { ..copy self, field: paired(steps) }
}

pub fn Draft.with_spring(self, spot: Spot) -> Draft {
  claim succeeds == (@field.steps.has(spot) and spot != @flag)
  claim if succeeds {
    result.spring == spot and result.flag == @flag and identical(result.field, @field)
  }

  if not @field.steps.has(spot) { fail Refusal.no_step }
  if spot == @flag { fail Refusal.has_flag }
  Draft { ..copy self, spring: spot }
}

pub fn Draft.with_flag(self, spot: Spot) -> Draft {
  claim succeeds == (@field.steps.has(spot) and spot != @spring)
  claim if succeeds {
    result.flag == spot and result.spring == @spring and identical(result.field, @field)
  }

  if not @field.steps.has(spot) { fail Refusal.no_step }
  if spot == @spring { fail Refusal.has_spring }
  Draft { ..copy self, flag: spot }
}

pub fn Draft.step_at(self, spot: Spot) -> Step? {
  claim result == @field.steps.get(spot)

  @field.steps.get(spot)
}

fn paired(take steps: Map<Spot, Step>) -> Field {
  proved require every spot, step in steps { step.color is none or is_in_a_pair(steps, spot, step) }

  Field.of(steps) else panic("every edit keeps the pairs")
}

spec fn changes_only(before: Draft, after: Draft, spots: [Spot]) -> Bool {
  after.spring == before.spring
    and after.flag == before.flag
    and every at: Spot { spots.has(at) or after.step_at(at) == before.step_at(at) }
}

spec data Stairs { first: Spot, top: Height, way: Direction }

spec fn along(stairs: Stairs, distance: Int) -> Spot {
  Spot {
    column: stairs.first.column + distance * stairs.way.columns,
    row: stairs.first.row + distance * stairs.way.rows,
  }
}

// It's none for a spot that the stairs don't reach.
spec fn height_on(stairs: Stairs, at: Spot) -> Height? {
  (across, down) = (at.column - stairs.first.column, at.row - stairs.first.row)
  (ahead, aside) = match stairs.way {
    :up => (-down, across)
    :right => (across, down)
    :down => (down, across)
    :left => (-across, down)
  }

  if is_on_grid(at) and aside == 0 and 0 <= ahead < stairs.top { stairs.top - ahead } else { none }
}

// Whether both pistons of some pair are on the stairs, at heights that don't add up to seven.
spec fn strains_a_pair(stairs: Stairs, field: Field) -> Bool {
  any at: Spot {
    field.partner_of(at) is some(partner)
      and height_on(stairs, at) is some(height)
      and height_on(stairs, partner) is some(other)
      and height + other != 7
  }
}

spec fn after_stairs(stairs: Stairs, field: Field, at: Spot) -> Step? {
  before = field.steps.get(at)
  if height_on(stairs, at) is some(height) {
    return Step { height, color: before?.color, arrow: before?.arrow }
  }

  partner = field.partner_of(at) else return before
  partner_height = height_on(stairs, partner) else return before
  Step { ..field.steps[at], height: 7 - partner_height }
}

spec fn as_stone(step: Step) -> Step { Step { height: step.height, arrow: step.arrow } }

spec fn is_stone(draft: Draft, spot: Spot) -> Bool {
  draft.step_at(spot) is some(step) and step.color is none
}

spec fn is_free(draft: Draft, color: Color) -> Bool {
  every _, step in draft.field.steps { step.color != color }
}
