// The game that's being played. A nudge changes the game at once, and its walk is then played back,
// so leaving a walk half shown can never leave the game half changed.
import ./commentary
import ./progress
import ./rules/campaign
import ./rules/game { Game }
import ./rules/grid { Direction, Spot }
import ./rules/hint { hint_for }
import ./rules/stage { Stage }
import ./scene/celebration { Celebration }
import ./scene/motion { Playback, Stride }
import ./sound

pub var stage = campaign.stages[0]
pub var game = Game(campaign.stages[0].puzzle)
pub var playback: Playback? = none
pub var celebration: Celebration? = none

// An answer to the last thing that the player tried, if that didn't change the game.
var remark: Text? = none

pub live is_walking = @playback is not none
pub live is_won = not @is_walking and @game.is_won()
pub live is_endless = not @is_walking and @game.walks.last()?.ending == :endless
pub live choices: List<Direction> = if @is_walking { [] } else { @game.choices() }
pub live stride = @playback?.stride() else Stride.standing(@game.board())

pub live status: Text = if @is_walking {
  "Down it goes…"
} else {
  @remark else commentary.describe(@game)
}

pub fn begin(take next: Stage) {
  @stage = next
  start_over()
}

pub fn nudge(direction: Direction) {
  if @is_walking or @game.is_won() or @game.nudges_left() == 0 { return }
  sound.wake()
  if not @game.nudge(direction) {
    sound.refuse()
    @remark = commentary.explain_refusal(@game.board().facing(direction))
    return
  }

  settle()
  @playback = @game.walks.last().map(walk => Playback(walk))
}

// The nudge that leads to this spot, if it's next to the spring.
pub fn way_to(spot: Spot) -> Direction? {
  spring = @game.board().spring
  Direction.all.first_where(direction => spring.toward(direction) == spot)
}

pub fn ask_for_hint() {
  if @is_walking { return }
  @remark = commentary.describe_hint(hint_for(@game) else return)
}

pub fn undo() {
  @game.undo()
  settle()
}

pub fn start_over() {
  @game = Game(@stage.puzzle)
  settle()
}

fn settle() {
  @playback = none
  @celebration = none
  @remark = none
}

// Jumps to the end of the walk that's being shown.
pub fn finish_walk() {
  shown = @playback.take() else return
  match shown.walk.ending {
    :at_flag => progress.add_flag(@stage.id)
    :endless => progress.add_endless_walk(@stage.id)
    :at_rest => return
  }

  sound.cheer(shown.walk.ending)
  @celebration = Celebration { walk: shown.walk }
}

task animate {
  run while @is_walking or @celebration is not none

  var last_frame = await Window.next_frame()
  loop {
    now = await Window.next_frame()

    // A hidden tab gets no frames, and the walk should wait for its player to come back.
    seconds = min(now - last_frame, 250.0) / 1000.0
    advance_celebration(seconds)
    advance_walk(seconds)
    last_frame = now
  }
}

fn advance_walk(seconds: F64) {
  var shown = @playback else return
  for cue in shown.advance(seconds) {
    match cue {
      :landing(height) => sound.land(height)
      :rebound => sound.rebound()
    }
  }

  if shown.is_over() { finish_walk() } else { @playback = shown }
}

fn advance_celebration(seconds: F64) {
  var shown = @celebration else return
  shown.seconds += seconds
  @celebration = if shown.is_over() { none } else { shown }
}
