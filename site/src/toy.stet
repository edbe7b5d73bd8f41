// The canvas that the toy is drawn on.
import browser
import ./play
import ./scene/brush { Brush }
import ./scene/camera { Camera }
import ./scene/scene { Scene }

pub view Toy() {
  <canvas role="img" aria-label="The field" on.mount={await keep_painting(element)}></canvas>
}

fn keep_painting(canvas: HTMLCanvasElement) {
  pen = canvas.get_context("2d") else return
  loop {
    now = await Window.next_frame()
    (width, height) = wipe(canvas, pen)
    scene(now / 1000.0).draw(Brush { pen, camera: camera_for(width, height) })
  }
}

fn camera_for(width: F64, height: F64) -> Camera {
  Camera.framing(play.stage.puzzle.start.field, width, height)
}

fn scene(seconds: F64) -> Scene {
  Scene { stride: play.stride, flag: play.stage.puzzle.flag, seconds }
}

// Clears the canvas, and gives it one pixel for each of the screen's. Returns its size on the page.
fn wipe(canvas: HTMLCanvasElement, pen: CanvasRenderingContext2D) -> (F64, F64) {
  (width, height) = (F64(canvas.client_width), F64(canvas.client_height))
  density = window.device_pixel_ratio
  (columns, rows) =
    ((width * density).to_int_clamped(1, 8192), (height * density).to_int_clamped(1, 8192))
  if canvas.width != columns { canvas.width = columns }
  if canvas.height != rows { canvas.height = rows }
  pen.set_transform(density, 0, 0, density, 0, 0)
  pen.clear_rect(0, 0, width, height)
  pen.line_cap = :round
  pen.line_join = :round
  (width, height)
}
