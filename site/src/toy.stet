// The canvas that the toy is drawn on.
import browser
import ./commentary
import ./journey
import ./play
import ./rules/grid { Spot }
import ./scene/brush { Brush }
import ./scene/camera { Camera, Pixel }
import ./scene/canvas { BrowserCanvas, Canvas }
import ./scene/scene { Scene }

// The step that the mouse is over, or that a finger last touched.
var pointed_at: Spot? = none

task forget_step {
  restart on play.stage.id, journey.is_building

  @pointed_at = none
}

// A new puzzle may be drawn before that task has run, and may have a gap there.
live is_on_step = @pointed_at is some(spot) and play.game.board().field.steps.has(spot)
live inspected: Spot? = if @is_on_step and not play.is_walking { @pointed_at } else { none }

live is_on_choice =
  @inspected is some(spot) and play.way_to(spot) is some(way) and play.choices.has(way)

pub view Toy() {
  // The arrow keys and the buttons do whatever a click here does.
  <div class="toy" role="presentation" on.click={choose(step_under(event))}>
    <canvas
      role="img"
      aria-label={commentary.describe_board(play.told_board, play.stage.puzzle.flag)}
      class.clickable={@is_on_choice}
      on.mount={await keep_painting(element)}
      on.pointermove={if not event.touch { @pointed_at = step_under(event) }}
      on.pointerleave={if not event.touch { @pointed_at = none }}
    ></canvas>
    if @inspected is some(spot) {
      <p class="caption">{commentary.describe_step(play.game.board().field, spot)}</p>
    }
  </div>
}

fn step_under(event: PointerEvent) -> Spot? { spot_under(scene(event.time_stamp / 1000.0), event) }

pub fn spot_under(shown: Scene, event: PointerEvent) -> Spot? {
  camera = Camera.framing(shown.spots(), event.width, event.height)
  shown.spot_at(camera, Pixel { x: event.x, y: event.y })
}

// Choosing a step next to the spring nudges it that way. Any other step just shows its partner.
fn choose(chosen: Spot?) {
  @pointed_at = chosen
  direction = play.way_to(chosen else return) else return
  if play.choices.has(direction) { @pointed_at = none }
  play.nudge(direction)
}

fn keep_painting(canvas: HTMLCanvasElement) {
  loop {
    now = await Window.next_frame()
    paint(canvas, scene(now / 1000.0))
  }
}

pub fn paint(canvas: HTMLCanvasElement, shown: Scene) {
  pen = canvas.get_context("2d") else return
  (width, height) = wipe(canvas, pen)
  with Canvas = BrowserCanvas { pen } {
    shown.draw(Brush { camera: Camera.framing(shown.spots(), width, height) })
  }
}

// For someone who has asked for less motion, nothing moves but the walk itself.
pub fn is_calm() -> Bool { Window.matches_media("(prefers-reduced-motion: reduce)") }

fn scene(seconds: F64) -> Scene {
  Scene {
    stride: play.stride,
    flag: play.stage.puzzle.flag,
    choices: play.choices,
    inspected: @inspected,
    celebration: if is_calm() { none } else { play.celebration },
    seconds: if is_calm() { 0.0 } else { seconds },
  }
}

// Clears the canvas, and gives it one pixel for each of the screen's. Returns its size on the page.
fn wipe(canvas: HTMLCanvasElement, pen: CanvasRenderingContext2D) -> (F64, F64) {
  (width, height) = (F64(canvas.client_width), F64(canvas.client_height))
  density = window.device_pixel_ratio
  (columns, rows) =
    ((width * density).to_int_clamped(1, 8192), (height * density).to_int_clamped(1, 8192))
  if canvas.width != columns { canvas.width = columns }
  if canvas.height != rows { canvas.height = rows }
  pen.set_transform(density, 0, 0, density, 0, 0)
  pen.clear_rect(0, 0, width, height)
  pen.line_cap = :round
  pen.line_join = :round
  (width, height)
}
