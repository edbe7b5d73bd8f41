// Draws simple shapes, which are given as places in the toy's world.
import browser
import math { tau }
import ./camera { Camera, Place }
import ./paint { Paint }

pub data Brush { pen: CanvasRenderingContext2D, camera: Camera }

// A level outline that runs clockwise. `radius` says how far out it is at each angle.
pub fn outline(middle: Place, radius: fn(F64) -> F64, points: Int = 48) -> List<Place> {
  List.filled_by(points, i => {
    angle = tau * F64(i) / F64(points)
    middle.around(angle, radius(angle))
  })
}

pub fn circle(middle: Place, radius: F64) -> List<Place> {
  outline(middle, _ => radius, points: 32)
}

pub fn Brush.set_opacity(self, opacity: F64) { @pen.global_alpha = opacity }

fn Brush.trace(self, places: [Place]) {
  @pen.begin_path()
  for place in places {
    pixel = @camera.project(place)
    @pen.line_to(pixel.x, pixel.y)
  }
}

pub fn Brush.fill(self, places: [Place], color: Str) {
  @trace(places)
  @pen.fill_style = color
  @pen.fill()
}

pub fn Brush.line(self, places: [Place], color: Str, width: F64, is_closed: Bool = false) {
  @trace(places)
  if is_closed { @pen.close_path() }
  @pen.stroke_style = color
  @pen.line_width = width * @camera.scale
  @pen.stroke()
}

pub fn Brush.dot(self, place: Place, radius: F64, color: Str) {
  pixel = @camera.project(place)
  @pen.begin_path()
  @pen.arc(pixel.x, pixel.y, radius * @camera.scale, 0, tau)
  @pen.fill_style = color
  @pen.fill()
}

pub fn Brush.label(self, place: Place, text: Str, size: F64, color: Str) {
  pixel = @camera.project(place)
  height = size * @camera.scale
  @pen.font = "800 {height}px ui-rounded, system-ui, sans-serif"
  @pen.text_align = :center
  @pen.fill_style = color
  @pen.fill_text(text, pixel.x, pixel.y + height * 0.36)
}

// A solid with this convex outline for its top, lit from the left.
pub fn Brush.solid(self, top: [Place], depth: F64, paint: Paint) {
  across = top.map(place => @camera.project(place).x)
  (left, right) = (across.min() else return, across.max() else return)

  // Only the wall from the rightmost point round to the leftmost faces the camera.
  first = across.find(right) else return
  last = across.find(left) else return
  front = List.filled_by((last - first).floor_mod(top.size) + 1, i => top[(first + i) % top.size])
  @trace([top[first]] + front.map(place => place.raised(-depth)) + [top[last]])
  light = @pen.create_linear_gradient(left, 0, right, 0)
  light.add_color_stop(0, paint.css(lighter: -0.24 * paint.lightness))
  light.add_color_stop(0.25, paint.css(lighter: -0.1 * paint.lightness))
  light.add_color_stop(1, paint.css(lighter: -0.56 * paint.lightness))
  @pen.fill_style = light
  @pen.fill()

  @fill(top, paint.css())
  @line(top, paint.css(lighter: 12.0), 0.012, is_closed: true)
}
