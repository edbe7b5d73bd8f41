// A canvas that paints nothing, and only notes whether one pixel would have been painted.
import ./camera { Pixel }
import ./canvas { Canvas }
import ./paint { Paint }

pub data Probe { pixel: Pixel, is_hit: Bool = false }

pub Probe is Canvas {
  fn set_opacity(self, _opacity: F64) {}

  fn fill(edit self, outline: [Pixel], _color: Str) {
    if is_within(@pixel, outline) { @is_hit = true }
  }

  fn shade(edit self, outline: [Pixel], _left: F64, _right: F64, _paint: Paint) {
    if is_within(@pixel, outline) { @is_hit = true }
  }

  fn line(edit self, points: [Pixel], _color: Str, width: F64, is_closed: Bool) {
    if edges(points, is_closed).any(edge => edge.distance_to(@pixel) <= width / 2.0) {
      @is_hit = true
    }
  }

  fn dot(edit self, middle: Pixel, radius: F64, _color: Str) {
    if (@pixel.x - middle.x).hypot(@pixel.y - middle.y) <= radius { @is_hit = true }
  }

  // A number is always written on a shape.
  fn label(self, _middle: Pixel, _text: Str, _height: F64, _color: Str) {}
}

// A pixel that's inside an outline has an odd number of its edges to the right.
pub fn is_within(pixel: Pixel, outline: [Pixel]) -> Bool {
  edges(outline, true).count(edge => edge.passes_right_of(pixel)) % 2 == 1
}

data Edge { from: Pixel, to: Pixel }

fn edges(points: [Pixel], is_closed: Bool) -> List<Edge> {
  var all =
    List.filled_by(points.size, i => Edge { from: points[i], to: points[(i + 1) % points.size] })
  if not is_closed { _ = all.pop() }
  all
}

fn Edge.passes_right_of(self, pixel: Pixel) -> Bool {
  (@from.y > pixel.y) != (@to.y > pixel.y)
    and pixel.x < @from.x + (@to.x - @from.x) * (pixel.y - @from.y) / (@to.y - @from.y)
}

fn Edge.distance_to(self, pixel: Pixel) -> F64 {
  (across, down) = (@to.x - @from.x, @to.y - @from.y)
  (x, y) = (pixel.x - @from.x, pixel.y - @from.y)
  if @from == @to { return x.hypot(y) }
  share = ((x * across + y * down) / (across * across + down * down)).clamp(0.0, 1.0)
  (x - share * across).hypot(y - share * down)
}
