// What the player has achieved, which the browser keeps between visits.
import json { Json }
import storage

// Each list has the ids of puzzles.
data Achievements { flags: List<Text> = [], endless_walks: List<Text> = [] }
Achievements is Json

live saved = storage.slot("spring-progress", Achievements {})

pub fn has_flag(id: Str) -> Bool { @saved.value.flags.has(id) }

pub fn has_endless_walk(id: Str) -> Bool { @saved.value.endless_walks.has(id) }

pub fn add_flag(id: Text) {
  @saved.change(it => if not it.flags.has(id) { it.flags.push(id) })
}

pub fn add_endless_walk(id: Text) {
  @saved.change(it => if not it.endless_walks.has(id) { it.endless_walks.push(id) })
}
