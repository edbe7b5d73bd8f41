// The few things that the toy asks of a canvas. It's a port so that tests can read a frame back.
import browser
import math { tau }
import ./camera { Pixel }
import ./paint { Paint }

pub port Canvas {
  set_opacity(opacity: F64)
  fill(outline: [Pixel], color: Str)

  // Fills a round wall that reaches from `left` to `right`, and is lit from the left.
  shade(outline: [Pixel], left: F64, right: F64, paint: Paint)
  line(points: [Pixel], color: Str, width: F64, is_closed: Bool)
  dot(middle: Pixel, radius: F64, color: Str)
  label(middle: Pixel, text: Str, height: F64, color: Str)
}

pub data BrowserCanvas { pen: CanvasRenderingContext2D }

pub BrowserCanvas is Canvas {
  fn set_opacity(self, opacity: F64) { @pen.global_alpha = opacity }

  fn fill(self, outline: [Pixel], color: Str) {
    @trace(outline)
    @pen.fill_style = color
    @pen.fill()
  }

  fn shade(self, outline: [Pixel], left: F64, right: F64, paint: Paint) {
    @trace(outline)
    light = @pen.create_linear_gradient(left, 0, right, 0)
    light.add_color_stop(0, paint.css(lighter: -0.24 * paint.lightness))
    light.add_color_stop(0.25, paint.css(lighter: -0.1 * paint.lightness))
    light.add_color_stop(1, paint.css(lighter: -0.56 * paint.lightness))
    @pen.fill_style = light
    @pen.fill()
  }

  fn line(self, points: [Pixel], color: Str, width: F64, is_closed: Bool) {
    @trace(points)
    if is_closed { @pen.close_path() }
    @pen.stroke_style = color
    @pen.line_width = width
    @pen.stroke()
  }

  fn dot(self, middle: Pixel, radius: F64, color: Str) {
    @pen.begin_path()
    @pen.arc(middle.x, middle.y, radius, 0, tau)
    @pen.fill_style = color
    @pen.fill()
  }

  fn label(self, middle: Pixel, text: Str, height: F64, color: Str) {
    @pen.font = "800 {height}px ui-rounded, system-ui, sans-serif"
    @pen.text_align = :center
    @pen.fill_style = color
    @pen.fill_text(text, middle.x, middle.y + height * 0.36)
  }
}

fn BrowserCanvas.trace(self, points: [Pixel]) {
  @pen.begin_path()
  for point in points { @pen.line_to(point.x, point.y) }
}
