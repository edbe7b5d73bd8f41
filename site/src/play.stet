// The game that's being played. A nudge changes the game at once, and its walk is then played back,
// so leaving a walk half shown can never leave the game half changed.
//
// A proof can't follow a var past a call to the browser. So the functions that change the vars make
// no sound and save nothing, and have the claims.
import ./commentary
import ./progress
import ./rules/campaign
import ./rules/game { Game, allows }
import ./rules/grid { Direction, Spot }
import ./rules/stage { Stage }
import ./rules/walk { Board, walk_from }
import ./scene/celebration { Celebration }
import ./scene/motion { Cue, Playback, Stride }
import ./sound
import ./speaker

pub var stage = campaign.stages[0]
pub var game = Game(campaign.stages[0].puzzle)
pub var playback: Playback? = none
pub var celebration: Celebration? = none

// An answer to the last thing that the player tried, if that didn't change the game.
var remark: Text? = none

// The claims below keep this true. Testing it covers the start too, and any function that's added.
tested claim are_in_step(@stage, @game, @playback)

// The game is of the open puzzle, and a walk that's being shown is the game's latest.
fn are_in_step(stage: Stage, game: Game, playback: Playback?) -> Bool {
  game.puzzle == stage.puzzle and (playback is not some(shown) or game.walks.last() == shown.walk)
}

pub live is_trial = @stage.origin == :trial
pub live is_walking = @playback is not none
pub live is_won = not @is_walking and @game.is_won()
pub live is_endless = not @is_walking and @game.walks.last()?.ending == :endless
pub live choices: List<Direction> = if @is_walking { [] } else { @game.choices() }
pub live stride = @playback?.stride() else Stride.standing(@game.board())
pub live told_board = board_to_tell(@game, @playback)

pub live status: Text = if @is_walking {
  "Down it goes…"
} else {
  @remark else commentary.describe(@game)
}

// The board that's read out. During a walk, it's the one that the walk began on.
fn board_to_tell(game: Game, playback: Playback?) -> Board {
  if playback is some(shown) { shown.walk.boards[0] } else { game.board() }
}

// `opening` is said in place of the usual first message.
pub fn begin(take next: Stage, opening: Text? = none) {
  claim identical(@stage, next) and identical(@game.puzzle, next.puzzle) and @game.walks.is_empty()
  claim @playback is none and @celebration is none and @remark == opening

  @stage = next
  start_over()
  @remark = opening
}

pub fn nudge(direction: Direction) {
  outcome = try_nudge(direction)
  if outcome == :taken { progress.record_nudge() }
  if outcome != :ignored { speaker.wake() }
  if outcome == :refused { sound.refuse() }
}

type Outcome = taken | refused | ignored

fn try_nudge(direction: Direction) -> Outcome {
  spec latest = walk_from(old @game.board().facing(direction), old @game.puzzle.flag)
  claim identical(@stage, old @stage) and identical(@game.puzzle, old @game.puzzle)

  // A nudge that the rules allow is spent, and its walk is shown from the start. Any other is free,
  // and so is one that comes during a walk.
  claim (result == :taken) == (old @playback is none and allows(old @game, direction))
  claim if result == :taken {
    identical(@game.walks, old @game.walks + [latest])
      and @playback is some(shown)
      and identical(shown.walk, latest)
      and shown.steps_done == 0
      and @celebration is none
      and @remark is none
  } else {
    identical(@game, old @game) and identical(@playback, old @playback)
  }

  // No nudge gives away where its walk will end.
  spec told = board_to_tell(old @game, old @playback)
  claim board_to_tell(@game, @playback).spring == told.spring
  claim identical(board_to_tell(@game, @playback).field, told.field)

  if @is_walking or @game.is_won() or @game.nudges_left() == 0 { return :ignored }
  if not @game.nudge(direction) {
    @remark = commentary.explain_refusal(@game.board().facing(direction))
    return :refused
  }

  // The walk begins on the board that was being read out.
  prove latest.boards[0].spring == told.spring and identical(latest.boards[0].field, told.field)
  @playback = @game.walks.last().map(walk => Playback(walk))
  @celebration = none
  @remark = none
  :taken
}

// The nudge that leads to this spot, if it's next to the spring.
pub fn way_to(spot: Spot) -> Direction? {
  spec here = old @game.board().spring
  claim every way: Direction {
    (result == way)
      == (spot.column - here.column == way.columns and spot.row - here.row == way.rows)
  }

  spring = @game.board().spring
  Direction.all.first_where(direction => spring.toward(direction) == spot)
}

pub fn ask_for_hint() {
  claim identical((@stage, @game, @playback), old (@stage, @game, @playback))

  if @is_walking or @game.is_won() { return }
  @remark = commentary.advise(@game)
}

pub fn undo() {
  claim identical(@stage, old @stage) and identical(@game.puzzle, old @game.puzzle)
  claim identical(@game.walks[..], (old @game.walks)[..max(old @game.walks.size - 1, 0)])
  claim @playback is none and @celebration is none

  // With no nudge to take back, there's nothing new to say.
  claim @remark == if old @game.walks.is_empty() { old @remark } else { none }

  if not @game.walks.is_empty() { @remark = none }
  @game.undo()
  leave_walk()
}

pub fn start_over() {
  claim identical(@stage, old @stage) and identical(@game.puzzle, @stage.puzzle)
  claim @game.walks.is_empty() and @playback is none and @celebration is none and @remark is none

  @game = Game(@stage.puzzle)
  @remark = none
  leave_walk()
}

// Stops showing the latest walk, and any celebration of it. Unlike finish_walk, it cheers nothing.
pub fn leave_walk() {
  claim identical((@stage, @game, @remark), old (@stage, @game, @remark))
  claim @playback is none and @celebration is none

  @playback = none
  @celebration = none
}

// Jumps to the end of the walk that's being shown.
pub fn finish_walk() {
  if not stop_walk() { return }
  if @celebration is some(cheer) { sound.cheer(cheer.walk.ending) }
}

// Returns false if no walk was being shown.
fn stop_walk() -> Bool {
  claim identical((@stage, @game), old (@stage, @game)) and @playback is none
  claim result == (old @playback is not none)
  claim identical(board_to_tell(@game, @playback), @game.board())

  // Every flag and every endless walk is celebrated, and nothing else is.
  claim if old @playback is some(shown) and shown.walk.ending != :at_rest {
    @celebration is some(cheer) and identical(cheer.walk, shown.walk) and cheer.seconds == 0.0
  } else {
    identical(@celebration, old @celebration)
  }

  shown = @playback.take() else return false
  if shown.walk.ending != :at_rest { @celebration = Celebration { walk: shown.walk } }
  true
}

task animate {
  run while @is_walking or @celebration is not none

  var last_frame = await Window.next_frame()
  loop {
    now = await Window.next_frame()

    // A hidden tab gets no frames, and the walk should wait for its player to come back.
    seconds = min(now - last_frame, 250.0) / 1000.0
    advance_celebration(seconds)
    advance_walk(seconds)
    last_frame = now
  }
}

fn advance_walk(seconds: F64) {
  for cue in advance_playback(seconds) {
    match cue {
      :landing(height) => sound.land(height)
      :rebound => sound.rebound()
    }
  }

  if @playback is some(shown) and shown.is_over() { finish_walk() }
}

fn advance_playback(seconds: F64) -> List<Cue> {
  claim identical((@stage, @game, @playback?.walk), old (@stage, @game, @playback?.walk))
  claim identical(board_to_tell(@game, @playback), board_to_tell(old @game, old @playback))

  var shown = @playback else return []
  cues = shown.advance(seconds)
  @playback = shown
  cues
}

fn advance_celebration(seconds: F64) {
  claim identical((@stage, @game, @playback), old (@stage, @game, @playback))

  var shown = @celebration else return
  shown.seconds += seconds
  @celebration = if shown.is_over() { none } else { shown }
}
