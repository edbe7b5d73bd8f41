// The edit that lays a flight of stairs. The spec functions come first, and say what a flight is
// without the code's loop.
part of draft

// A flight begins at `first`, whose height is `top`.
spec data Stairs { first: Spot, top: Height, way: Direction }

// The spot this many steps from the first.
spec fn along(stairs: Stairs, distance: Int) -> Spot {
  Spot {
    column: stairs.first.column + distance * stairs.way.columns,
    row: stairs.first.row + distance * stairs.way.rows,
  }
}

// The height that the stairs give a spot. It's none for one that they don't reach.
spec fn height_on(stairs: Stairs, at: Spot) -> Height? {
  (across, down) = (at.column - stairs.first.column, at.row - stairs.first.row)
  (ahead, aside) = match stairs.way {
    :up => (-down, across)
    :right => (across, down)
    :down => (down, across)
    :left => (-across, down)
  }

  if is_on_grid(at) and aside == 0 and 0 <= ahead < stairs.top { stairs.top - ahead } else { none }
}

// Whether both pistons of some pair are on the stairs, at heights that don't add up to seven.
spec fn strains_a_pair(stairs: Stairs, field: Field) -> Bool {
  any at: Spot {
    field.partner_of(at) is some(partner)
      and height_on(stairs, at) is some(height)
      and height_on(stairs, partner) is some(other)
      and height + other != 7
  }
}

// What's at a spot once the stairs are laid. It's on them, or its partner is, or it's as it was.
spec fn after_stairs(stairs: Stairs, field: Field, at: Spot) -> Step? {
  before = field.steps.get(at)
  if height_on(stairs, at) is some(height) {
    return Step { height, color: before?.color, arrow: before?.arrow }
  }

  partner = field.partner_of(at) else return before
  partner_height = height_on(stairs, partner) else return before
  Step { ..field.steps[at], height: 7 - partner_height }
}

// A straight flight down from `first`, the way that it points or else to the right.
pub fn Draft.with_stairs(self, first: Spot) -> Draft {
  spec start = @step_at(first) else Step { height: 1 }
  spec stairs = Stairs { first, top: start.height, way: start.arrow else :right }
  claim succeeds
    == (@field.steps.has(first)
      and start.height > 1
      and is_on_grid(along(stairs, 1))
      and not strains_a_pair(stairs, @field))
  claim if succeeds { result.spring == @spring and result.flag == @flag }
  claim if succeeds {
    every at: Spot { result.step_at(at) == after_stairs(stairs, @field, at) }
  }

  // Whichever pistons they cross, the stairs that are left go down one level at a time.
  claim if succeeds {
    result.step_at(first) == start and every distance in 1..start.height {
      if is_on_grid(along(stairs, distance)) {
        result.step_at(along(stairs, distance)) is some(step)
          and result.step_at(along(stairs, distance - 1))?.height == step.height + 1
      }
    }
  }

  top = @step_at(first) else fail Refusal.no_step
  if top.height == lowest { fail Refusal.at_bottom }
  direction = top.arrow else :right
  if not is_on_grid(first.toward(direction)) { fail Refusal.at_edge }

  flight = flight_from(first, top.height, direction)
  var steps = @field.steps
  for spot, height in flight {
    // A spot has its final step once the loop has passed it or its partner.
    invariant every at: Spot {
      mate = @field.partner_of(at) else at
      is_done = (flight.has(at) and not _rest.has(at)) or (flight.has(mate) and not _rest.has(mate))
      steps.get(at) == if is_done { after_stairs(stairs, @field, at) } else { @step_at(at) }
    }

    // No pair that has been passed is strained.
    invariant every at, level in flight {
      if not _rest.has(at) and @field.partner_of(at) is some(mate) and flight.has(mate) {
        level + flight[mate] == 7
      }
    }

    steps[spot] = Step { ..(@step_at(spot) else Step { height }), height }
    partner = @field.partner_of(spot) else continue

    // A partner that's in the flight too has no other height to go to.
    if flight.get(partner) is some(needed) and height + needed != pair_total {
      fail Refusal.pair_in_flight
    }

    steps[partner].height = pair_total - height
  }

  Draft { ..copy self, field: paired(steps) }
}

// The spots of a flight, with the height that each one gets.
fn flight_from(first: Spot, top: Height, direction: Direction) -> Map<Spot, Height> {
  proved require is_on_grid(first)
  spec stairs = Stairs { first, top, way: direction }
  claim every at: Spot { result.get(at) == height_on(stairs, at) }

  var flight = Map<Spot, Height>(), spot = first
  for height in reverse lowest..=top {
    if not is_on_grid(spot) { break }
    flight[spot] = height
    spot = spot.toward(direction)
  }

  flight
}
