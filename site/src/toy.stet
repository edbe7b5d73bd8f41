// The game's canvas, and what pointing at it does.
import browser
import ./commentary
import ./easel
import ./journey
import ./play
import ./rules/grid { Spot }
import ./scene/pieces { Pieces }
import ./scene/play_scene { PlayScene }
import ./scene/scene { Scene }

// The step that the mouse is over, or that a finger last touched.
var pointed_at: Spot? = none

task forget_step {
  restart on play.stage.id, journey.is_building

  @pointed_at = none
}

// A new puzzle may be drawn before that task has run, and may have a gap there.
live is_on_step = @pointed_at is some(spot) and play.game.board().field.steps.has(spot)
live inspected: Spot? = if @is_on_step and not play.is_walking { @pointed_at } else { none }

live is_on_choice =
  @inspected is some(spot) and play.way_to(spot) is some(way) and play.choices.has(way)

pub view Toy() {
  // The arrow keys and the buttons do whatever a click here does.
  <div class="toy" role="presentation" on.click={choose(easel.spot_under(event, scene_at))}>
    <canvas
      role="img"
      aria-label={commentary.describe_board(play.told_board, play.stage.puzzle.flag)}
      class.clickable={@is_on_choice}
      on.mount={await easel.keep_painting(element, scene_at)}
      on.pointermove={if not event.touch { @pointed_at = easel.spot_under(event, scene_at) }}
      on.pointerleave={if not event.touch { @pointed_at = none }}
    ></canvas>
    if @inspected is some(spot) {
      <p class="caption">{commentary.describe_step(play.game.board().field, spot)}</p>
    }
  </div>
}

// Choosing a step next to the spring nudges it that way. Any other step just shows its partner.
fn choose(chosen: Spot?) {
  @pointed_at = chosen
  direction = play.way_to(chosen else return) else return
  if play.choices.has(direction) { @pointed_at = none }
  play.nudge(direction)
}

fn scene_at(seconds: F64) -> Scene {
  :play(PlayScene {
    pieces: Pieces { stride: play.stride, flag: play.stage.puzzle.flag, seconds },
    choices: play.choices,
    inspected: @inspected,
    celebration: if easel.is_calm() { none } else { play.celebration },
  })
}
