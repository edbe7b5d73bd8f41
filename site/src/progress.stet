// What the player has achieved, which the browser keeps between visits.
import json { Json }
import storage
import ./play

// Each list has the ids of puzzles.
data Achievements { flags: List<Text> = [], endless_walks: List<Text> = [] }
Achievements is Json

live saved = storage.slot("spring-progress", Achievements {})

// What was saved just before the latest nudge.
var before_nudge = Achievements {}

// Whatever the game has earned is already saved, so there's no moment at which leaving loses it.
tested claim if play.game.is_won() and not play.is_trial { has_flag(play.stage.id) }

tested claim if play.game.walks.any(walk => walk.ending == :endless) and not play.is_trial {
  has_endless_walk(play.stage.id)
}

pub fn has_flag(id: Str) -> Bool { @saved.value.flags.has(id) }

fn has_endless_walk(id: Str) -> Bool { @saved.value.endless_walks.has(id) }

// Views ask these, since a new medal would give away how the walk that's being shown ends.
pub fn shows_flag(id: Str) -> Bool {
  if is_held_back(id) { @before_nudge.flags.has(id) } else { has_flag(id) }
}

pub fn shows_endless_walk(id: Str) -> Bool {
  if is_held_back(id) { @before_nudge.endless_walks.has(id) } else { has_endless_walk(id) }
}

fn is_held_back(id: Str) -> Bool { play.is_walking and id == play.stage.id }

// Saves whatever the nudge that has just been taken has earned.
pub fn record_nudge() {
  if play.is_trial { return }
  @before_nudge = @saved.value
  match play.game.walks.last()?.ending {
    some(:at_flag) => add_flag(play.stage.id)
    some(:endless) => add_endless_walk(play.stage.id)
    else => {}
  }
}

// No handler can give a medal that hasn't been earned, or give one to the wrong puzzle, or to a
// draft.
fn add_flag(id: Text) {
  proved require id == play.stage.id and play.game.is_won()
  proved require play.stage.origin != :trial

  @saved.change(it => if not it.flags.has(id) { it.flags.push(id) })
}

fn add_endless_walk(id: Text) {
  proved require id == play.stage.id and play.game.walks.last()?.ending == :endless
  proved require play.stage.origin != :trial

  @saved.change(it => if not it.endless_walks.has(id) { it.endless_walks.push(id) })
}
