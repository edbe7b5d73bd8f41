// The spots, puzzles, games and drafts that tests are made from. Every test names a spot by `at`,
// and a puzzle by its id.
import ./bench_grid { all_spots }
import ./campaign { stages }
import ./catalog
import ./draft { Draft }
import ./field { Field }
import ./game { Game }
import ./grid { Direction, Spot }
import ./notation { arrow_for, find_mark, read_field }
import ./puzzle { Puzzle }
import ./stage { Stage }

// Rows and columns are counted from 1, as the page counts them.
pub fn at(row: Int, column: Int) -> Spot { Spot { column: column - 1, row: row - 1 } }

pub const campaign_ids: List<Text> = stages.map(stage => stage.id)

// Doubling Back, with its flag moved to the back left.
pub const shared_id = "handmade-n13520322640e1526000000000000062855000638003442000000000000060h"

pub fn stage_of(id: Str) -> Stage { catalog.find(id) else panic("{id} opens nothing") }

pub fn puzzle_of(id: Str) -> Puzzle { stage_of(id).puzzle }

// Nudges are written as arrows, such as "<v".
pub fn directions(arrows: Str) -> List<Direction> {
  arrows.bytes.filter_map(mark => arrow_for(mark))
}

pub fn nudged(game: Game, direction: Direction) -> Game {
  var next = copy game
  expect next.nudge(direction)
  next
}

pub fn game_after(id: Str, arrows: Str) -> Game {
  var game = Game(puzzle_of(id))
  for direction in directions(arrows) { expect game.nudge(direction) }
  game
}

// This game, and every one that more nudges can make of it.
pub fn games_from(game: Game) -> List<Game> {
  var games: List<Game> = [copy game]
  for direction in game.choices() { games.append(games_from(nudged(game, direction))) }
  games
}

// The nudges that win a puzzle, and how many steps they make. A separate program worked these out.
pub table solution_of(id: Str) -> (Str, Int) {
  "one-good-push"            => (">", 5)
  "three-ways-down"          => ("<v", 3)
  "give-and-take"            => (">v", 4)
  "the-long-way-round"       => (">", 16)
  "hairpin"                  => ("^>", 10)
  "perpetual-motion"         => ("v>", 8)
  "small-talk"               => ("<v>", 5)
  "round-the-houses"         => ("<^>", 12)
  "merry-go-round"           => (">^>", 12)
  "seesaw"                   => (">^>v", 15)
  "doubling-back"            => ("v^<^", 16)
  "the-cloister"             => ("<v<^", 16)
  "straight-lines"           => ("^<v>^", 10)
  "switchback"               => ("v^>v>", 18)
  "waterfall"                => (">^<vv", 18)
  "clockwork"                => ("^<^<^>", 21)
  "ascending-and-descending" => (">^^<v^", 10)
  "the-last-stair"           => ("<<v<v>^", 20)
  else                       => panic("{id} has no solution here")
}

// notation.stet says how to write a field.
pub fn field_of(text: Str) -> Field { read_field(text) else panic("that isn't a field") }

pub fn drawn(text: Str) -> Draft {
  (some(spring), some(flag)) =
    (find_mark(text, "S"), find_mark(text, "F")) else panic("it needs a spring and a flag")
  Draft.of(field_of(text), spring, flag) else panic("that isn't a draft")
}

pub const first_draft = ". 6r 2b 4g 6y .\n2S 1r 5b 3g 1y 5F"

pub fn copied(id: Str) -> Draft { Draft.copy_of(puzzle_of(id)) }

pub type Edit =
  | stone(u8, u8)
  | remove(u8)
  | height(u8, u8)
  | arrow(u8, Direction?)
  | link(u8, u8)
  | unlink(u8)
  | spring(u8)
  | flag(u8)
  | stairs(u8)

// One of the puzzles, after whichever of these edits aren't refused.
pub data Tinkering { puzzle: u8, edits: List<Edit> }

pub fn Tinkering.draft(self) -> Draft {
  var draft = Draft.copy_of(stages[Int(@puzzle) % stages.size].puzzle)
  for change in @edits {
    draft = edited(draft, change) catch _ { continue }
  }

  draft
}

fn edited(draft: Draft, change: Edit) -> Draft {
  spots = all_spots()
  match change {
    :stone(i, level) => draft.with_stone(spots[i % 30], Int(level % 6) + 1)
    :remove(i) => draft.without(spots[i % 30])
    :height(i, level) => draft.with_height(spots[i % 30], level % 8)
    :arrow(i, arrow) => draft.with_arrow(spots[i % 30], arrow)
    :link(i, j) => draft.linked(spots[i % 30], spots[j % 30])
    :unlink(i) => draft.unlinked(spots[i % 30])
    :spring(i) => draft.with_spring(spots[i % 30])
    :flag(i) => draft.with_flag(spots[i % 30])
    :stairs(i) => draft.with_stairs(spots[i % 30])
  }
}
