// Which puzzle is open, or whether the workshop is. The address decides, so that links and the Back
// button work.
import router
import time
import widgets/dialog
import ./commentary
import ./overlay
import ./play
import ./progress
import ./rules/campaign { stages }
import ./rules/catalog
import ./rules/stage { Stage }
import ./workshop

live wanted = router.query("puzzle")
live wanted_workshop = router.query("workshop")

pub var is_building = false

// This is none for a puzzle that isn't in the campaign.
pub live position = stages.find_where(stage => stage.id == play.stage.id)
pub live flag_count = stages.count(stage => progress.shows_flag(stage.id))

task follow_address {
  restart on @wanted, @wanted_workshop

  @is_building = false
  match @wanted_workshop {
    none => open_puzzle()
    some("try") if workshop.verdict is some(verdict) => play.begin(catalog.trial_of(verdict.puzzle))
    some(_) => open_workshop()
  }
}

fn open_workshop() {
  @is_building = true
  workshop.give_up_link()
  play.leave_walk()

  // The address may be for a trial of a draft that can't be played any more.
  if @wanted_workshop != "" { router.replace("?workshop") }
}

fn open_puzzle() {
  id = @wanted else ""
  match catalog.find(id) {
    some(stage) => play.begin(stage)
    none if id.is_empty() => play.begin(first_unsolved())
    none => play.begin(first_unsolved(), opening: commentary.bad_link)
  }
}

fn first_unsolved() -> Stage {
  stages.first_where(stage => not progress.has_flag(stage.id)) else stages[0]
}

pub fn is_open(id: Str) -> Bool { not @is_building and id == play.stage.id }

pub fn go_to(id: Str) {
  if not is_open(id) { leave_for("?puzzle={id}") }
}

pub fn go_to_workshop() {
  if not @is_building { leave_for("?workshop") }
}

pub fn try_draft() {
  if workshop.verdict is not none { leave_for("?workshop=try") }
}

pub action edit_a_copy() {
  skip if running

  puzzle = play.stage.puzzle
  if workshop.would_lose_work_to(puzzle) {
    is_agreed = await dialog.confirm(
      "Replace your draft?",
      accept: "Replace it",
      decline: "Keep my draft",
      is_destructive: true,
    )
    if not is_agreed { return }
  }

  workshop.copy_puzzle(puzzle)
  go_to_workshop()
}

fn leave_for(address: Href) {
  // A bare address means the first puzzle that's left, which may be another by the time of Back.
  if @wanted_workshop is none and @wanted != play.stage.id {
    router.replace("?puzzle={play.stage.id}")
  }

  router.push(address)
}

// Wild fields never run out. At the end of the campaign, the player chooses what comes next.
pub fn go_on() {
  if play.is_trial { return go_to_workshop() }
  index = @position else return go_to(any_wild_id())
  if stages.get(index + 1) is some(stage) { go_to(stage.id) } else { overlay.show(:puzzles) }
}

pub fn any_wild_id() -> Text { catalog.wild_id(Random.below(100_000)) }

// The day changes at the player's own midnight.
pub fn todays_id() -> Text {
  catalog.daily_id(time.date(Clock.now() + 1m * Window.utc_offset_minutes()))
}
