import ./campaign { stages }
import ./samples { at, copied, drawn, first_draft }

test "every puzzle can be copied, at its own rows and columns" {
  for stage in stages { expect copied(stage.id).board() == stage.puzzle.start }
  expect copied("one-good-push") == drawn(first_draft)
  expect copied(each("wild-0", "daily-2027-01-08")).step_at(at(4, 5)) is not none
}
