// Which puzzle is open. The address decides, so that links and the Back button work.
import router
import ./overlay
import ./play
import ./progress
import ./rules/campaign { stages }
import ./rules/stage { Stage }

live wanted = router.query("puzzle")

pub live position = stages.find_where(stage => stage.id == play.stage.id)
pub live flag_count = stages.count(stage => progress.has_flag(stage.id))

live following: Stage? = stages.get((@position else stages.size) + 1)

task follow_address {
  restart on @wanted

  play.begin(stages.first_where(stage => stage.id == @wanted) else first_unsolved())
}

fn first_unsolved() -> Stage {
  stages.first_where(stage => not progress.has_flag(stage.id)) else stages[0]
}

pub fn go_to(id: Str) {
  if id == play.stage.id { return }

  // A bare address means the first puzzle that's left, which may be another by the time of Back.
  if @wanted != play.stage.id { router.replace("?puzzle={play.stage.id}") }
  router.push("?puzzle={id}")
}

// After the last puzzle, the player chooses what comes next.
pub fn go_on() {
  if @following is some(stage) { go_to(stage.id) } else { overlay.show(:puzzles) }
}
