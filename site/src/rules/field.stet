// The steps that the spring walks on, and what its weight does to them.
import ./grid { Direction, Spot }

pub const lowest = 1
pub const highest = 6

// Like the opposite faces of a die, the two pistons of a pair add up to seven.
pub const pair_total = 7

pub type Height = Int where lowest <= it <= highest
pub type Color = red | orange | yellow | green | cyan | blue | purple | magenta

// A step with a color is a piston, and one without is a stone, which never moves. An arrow turns a
// spring that lands on it.
pub data Step { height: Height, color: Color? = none, arrow: Direction? = none }

pub fn Step.is_linked_to(self, other: Step) -> Bool {
  claim result == any color: Color { @color == color and other.color == color }

  @color is not none and @color == other.color
}

// A piston on the floor has no room to sink, so it rebounds to the top.
pub fn Step.would_rebound(self) -> Bool {
  claim result == (@height == 1 and @color is not none)

  @color is not none and @height == lowest
}

pub type Field { pub readonly steps: Map<Spot, Step> }
  // Every piston has a partner.
  claim every spot, step in @steps {
    step.color is none
      or any other_spot, other in @steps { other_spot != spot and other.color == step.color }
  }
  // Partners add up to seven. Since that's odd, no three pistons can share a color.
  claim every spot, step in @steps {
    every other_spot, other in @steps {
      if other_spot != spot and step.color is not none and other.color == step.color {
        step.height + other.height == 7
      }
    }
  }

// Returns none unless the pistons make pairs that add up.
pub fn Field.of(take steps: Map<Spot, Step>) -> Field? {
  claim if result is some(field) { field.steps == steps }
  claim if result is none {
    any spot, step in steps {
      step.color is not none and not is_in_a_pair(steps, spot, step)
    }
  }

  for spot, step in steps {
    if step.color is none { continue }
    if not steps.any((at, other) => at != spot and step.is_linked_to(other)) { return none }
    if steps.any(
      (at, other) => at != spot
        and step.is_linked_to(other)
        and step.height + other.height != pair_total
    ) {
      return none
    }
  }

  Field { steps }
}

pub spec fn is_in_a_pair(steps: Map<Spot, Step>, spot: Spot, step: Step) -> Bool {
  (any at, other in steps { at != spot and other.color == step.color })
    and every at, other in steps {
      if at != spot and other.color == step.color { step.height + other.height == 7 }
    }
}

pub fn Field.partner_of(self, spot: Spot) -> Spot? {
  claim (result is not none) == (@steps.has(spot) and @steps[spot].color is not none)
  claim if result is some(partner) {
    partner != spot and @steps.has(partner) and @steps[partner].color == @steps[spot].color
  }

  step = try @steps.get(spot)
  for other_spot, other in @steps {
    if other_spot != spot and step.is_linked_to(other) { return other_spot }
  }

  none
}

// The field after the spring has landed on `spot`.
pub fn Field.pressed(self, spot: Spot) -> Field {
  require @steps.has(spot)
  spec landed = @steps[spot]
  claim every at: Spot { result.steps.has(at) == @steps.has(at) }
  claim every at, before in @steps {
    after = result.steps[at]
    drop = if landed.height == 1 { -5 } else { 1 }
    after.color == before.color
      and after.arrow == before.arrow
      and after.height
        == (if landed.color is none or before.color != landed.color {
          before.height
        } else if at == spot {
          before.height - drop
        } else {
          before.height + drop
        })
  }

  partner = @partner_of(spot) else return self
  step = @steps[spot]
  height = if step.would_rebound() { highest } else { step.height - 1 }
  var steps = @steps
  steps[spot].height = height
  steps[partner].height = pair_total - height
  Field { steps }
}
