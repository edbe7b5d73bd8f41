// The edits that change one step or one pair, or move the spring or the flag.
part of draft

pub fn Draft.with_stone(self, spot: Spot, height: Height) -> Draft {
  claim succeeds == (is_on_grid(spot) and not @field.steps.has(spot))
  claim if succeeds {
    result.step_at(spot) == Step { height } and changes_only(self, result, [spot])
  }

  if not is_on_grid(spot) { fail Refusal.off_grid }
  if @field.steps.has(spot) { fail Refusal.has_step }
  var steps = @field.steps
  steps[spot] = Step { height }
  Draft { ..copy self, field: paired(steps) }
}

pub fn Draft.without(self, spot: Spot) -> Draft {
  spec partner = @field.partner_of(spot) else spot
  claim succeeds == (@field.steps.has(spot) and spot != @spring and spot != @flag)
  claim if succeeds {
    result.step_at(spot) is none
      and (partner == spot or result.step_at(partner) == as_stone(@field.steps[partner]))
      and changes_only(self, result, [spot, partner])
  }

  if not @field.steps.has(spot) { fail Refusal.no_step }
  if spot == @spring { fail Refusal.has_spring }
  if spot == @flag { fail Refusal.has_flag }
  var steps = @field.steps
  if @field.partner_of(spot) is some(other) { steps[other].color = none }
  steps.swap_remove(spot)
  Draft { ..copy self, field: paired(steps) }
}

pub fn Draft.with_height(self, spot: Spot, level: Int) -> Draft {
  spec partner = @field.partner_of(spot) else spot
  claim succeeds == (@field.steps.has(spot) and 1 <= level <= 6)
  claim if succeeds {
    result.step_at(spot) == Step { ..@field.steps[spot], height: level }
      and (partner == spot
        or result.step_at(partner) == Step { ..@field.steps[partner], height: 7 - level })
      and changes_only(self, result, [spot, partner])
  }

  if not @field.steps.has(spot) { fail Refusal.no_step }
  height = Height.of(level) else fail Refusal.no_such_height
  var steps = @field.steps
  steps[spot].height = height
  if @field.partner_of(spot) is some(other) { steps[other].height = pair_total - height }
  Draft { ..copy self, field: paired(steps) }
}

pub fn Draft.with_arrow(self, spot: Spot, arrow: Direction?) -> Draft {
  claim succeeds == @field.steps.has(spot)
  claim if succeeds {
    result.step_at(spot) == Step { ..@field.steps[spot], arrow }
      and changes_only(self, result, [spot])
  }

  if not @field.steps.has(spot) { fail Refusal.no_step }
  var steps = @field.steps
  steps[spot].arrow = arrow
  Draft { ..copy self, field: paired(steps) }
}

pub fn Draft.linked(self, first: Spot, second: Spot) -> Draft {
  claim succeeds
    == (first != second
      and is_stone(self, first)
      and is_stone(self, second)
      and any color: Color { is_free(self, color) })
  claim if succeeds {
    (one, other) = (@field.steps[first], @field.steps[second])
    result.field.steps[first].color is some(color)
      and is_free(self, color)
      and (every earlier: Color { Int(earlier) >= Int(color) or not is_free(self, earlier) })
      and result.step_at(first) == Step { ..one, color }
      and result.step_at(second) == Step { ..other, color, height: 7 - one.height }
      and changes_only(self, result, [first, second])
  }

  @require_stone(first)
  @require_stone(second)
  if first == second { fail Refusal.same_stone }
  color = Color.all.first_where(it => @field.steps.all((_, step) => step.color != it))
    else fail Refusal.no_free_color
  var steps = @field.steps
  steps[first].color = color
  steps[second].color = color
  steps[second].height = pair_total - steps[first].height
  Draft { ..copy self, field: paired(steps) }
}

pub fn Draft.require_stone(self, spot: Spot) {
  step = @step_at(spot) else fail Refusal.no_step
  if step.color is not none { fail Refusal.already_linked }
}

pub fn Draft.unlinked(self, spot: Spot) -> Draft {
  spec partner = @field.partner_of(spot) else spot
  claim succeeds == (@field.steps.has(spot) and not is_stone(self, spot))
  claim if succeeds {
    result.step_at(spot) == as_stone(@field.steps[spot])
      and result.step_at(partner) == as_stone(@field.steps[partner])
      and changes_only(self, result, [spot, partner])
  }

  if not @field.steps.has(spot) { fail Refusal.no_step }
  other = @field.partner_of(spot) else fail Refusal.not_linked
  var steps = @field.steps
  steps[spot].color = none
  steps[other].color = none
  Draft { ..copy self, field: paired(steps) }
}

pub fn Draft.with_spring(self, spot: Spot) -> Draft {
  claim succeeds == (@field.steps.has(spot) and spot != @flag)
  claim if succeeds {
    result.spring == spot and result.flag == @flag and identical(result.field, @field)
  }

  if not @field.steps.has(spot) { fail Refusal.no_step }
  if spot == @flag { fail Refusal.has_flag }
  Draft { ..copy self, spring: spot }
}

pub fn Draft.with_flag(self, spot: Spot) -> Draft {
  claim succeeds == (@field.steps.has(spot) and spot != @spring)
  claim if succeeds {
    result.flag == spot and result.spring == @spring and identical(result.field, @field)
  }

  if not @field.steps.has(spot) { fail Refusal.no_step }
  if spot == @spring { fail Refusal.has_spring }
  Draft { ..copy self, flag: spot }
}

spec fn changes_only(before: Draft, after: Draft, spots: [Spot]) -> Bool {
  after.spring == before.spring
    and after.flag == before.flag
    and every at: Spot { spots.has(at) or after.step_at(at) == before.step_at(at) }
}

spec fn as_stone(step: Step) -> Step { Step { height: step.height, arrow: step.arrow } }

spec fn is_stone(draft: Draft, spot: Spot) -> Bool {
  draft.step_at(spot) is some(step) and step.color is none
}

spec fn is_free(draft: Draft, color: Color) -> Bool {
  every _, step in draft.field.steps { step.color != color }
}
