// Puts a scene on a real canvas, for the game and for the workshop. Each gives a `scene_at`, which
// returns its scene at a time in seconds.
import browser
import ./rules/grid { Spot }
import ./scene/brush { Brush }
import ./scene/camera { Camera, Pixel }
import ./scene/canvas { BrowserCanvas, Canvas }
import ./scene/scene { Scene }

pub fn keep_painting(canvas: HTMLCanvasElement, scene_at: fn(F64) -> Scene) {
  loop {
    now = await Window.next_frame()
    paint(canvas, scene_at(scene_time(now)))
  }
}

pub fn spot_under(event: PointerEvent, scene_at: fn(F64) -> Scene) -> Spot? {
  shown = scene_at(scene_time(event.time_stamp))
  camera = Camera.framing(shown.spots(), event.width, event.height)
  shown.spot_at(camera, Pixel { x: event.x, y: event.y })
}

// For someone who has asked for less motion, nothing moves but the walk itself.
pub fn is_calm() -> Bool { Window.matches_media("(prefers-reduced-motion: reduce)") }

fn scene_time(milliseconds: F64) -> F64 {
  if is_calm() { 0.0 } else { milliseconds / 1000.0 }
}

fn paint(canvas: HTMLCanvasElement, shown: Scene) {
  pen = canvas.get_context("2d") else return
  (width, height) = wipe(canvas, pen)
  with Canvas = BrowserCanvas { pen } {
    shown.draw(Brush { camera: Camera.framing(shown.spots(), width, height) })
  }
}

// Clears the canvas, and gives it one pixel for each of the screen's. Returns its size on the page.
fn wipe(canvas: HTMLCanvasElement, pen: CanvasRenderingContext2D) -> (F64, F64) {
  (width, height) = (F64(canvas.client_width), F64(canvas.client_height))
  density = window.device_pixel_ratio
  (columns, rows) =
    ((width * density).to_int_clamped(1, 8192), (height * density).to_int_clamped(1, 8192))
  if canvas.width != columns { canvas.width = columns }
  if canvas.height != rows { canvas.height = rows }
  pen.set_transform(density, 0, 0, density, 0, 0)
  pen.clear_rect(0, 0, width, height)
  pen.line_cap = :round
  pen.line_join = :round
  (width, height)
}
