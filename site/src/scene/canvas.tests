// A canvas that keeps what's drawn on it, so that a test can see a frame as a player would: only
// what's on top counts.

type Shape =
  | area(outline: List<Pixel>)
  | stroke(points: List<Pixel>, width: F64)
  | disk(middle: Pixel, radius: F64)
  | words(middle: Pixel, text: Text, height: F64)

data Mark { shape: Shape, color: Text, opacity: F64 }

pub type Picture { marks: List<Mark> = [], opacity: F64 = 1.0 }

pub fn Picture.new() -> Picture { Picture {} }

pub Picture is Canvas {
  fn set_opacity(edit self, opacity: F64) { @opacity = opacity }

  fn fill(edit self, outline: [Pixel], color: Str) { @add(:area(outline), color) }

  fn shade(edit self, outline: [Pixel], _left: F64, _right: F64, _paint: Paint) {
    @add(:area(outline), "wall")
  }

  fn line(edit self, points: [Pixel], color: Str, width: F64, is_closed: Bool) {
    @add(:stroke(points + points[..if is_closed { 1 } else { 0 }], width), color)
  }

  fn dot(edit self, middle: Pixel, radius: F64, color: Str) { @add(:disk(middle, radius), color) }

  fn label(edit self, middle: Pixel, text: Str, height: F64, color: Str) {
    @add(:words(middle, text, height), color)
  }
}

// A color may end with an opacity of its own, as in "rgb(8 8 28 / 0.26)".
fn Picture.add(edit self, take shape: Shape, color: Str) {
  own = if color.cut('/').1 is some(end) { end.replace(")", "").trim().to_float() } else { 1.0 }
  @marks.push(Mark { shape, color, opacity: @opacity * (own else panic("{color} isn't a color")) })
}

// The color of the topmost shape here, leaving out words and whatever is mostly see-through.
pub fn Picture.color_at(self, pixel: Pixel) -> Text? {
  @marks.last_where(mark => mark.covers(pixel))?.color
}

// Which of these parts of the picture has the topmost shape here.
pub fn Picture.part_at(self, parts: [Picture], pixel: Pixel) -> Int? {
  top = try @marks.last_where(mark => mark.covers(pixel))
  parts.find_where(part => part.marks.has(top))
}

pub data Label { middle: Pixel, text: Text }

// The labels that stand out from what's under them, and that nothing has been painted over.
pub fn Picture.legible_labels(self) -> List<Label> {
  var labels = List<Label>()
  for index, mark in @marks {
    :words(middle, text, height) = mark.shape else continue
    digit = [(0.0, 0.0), (-0.2, -0.3), (0.2, -0.3), (-0.2, 0.3), (0.2, 0.3)].map(((x, y)) => Pixel {
      x: middle.x + x * height,
      y: middle.y + y * height,
    })

    is_covered = @marks[index + 1..].any(later => digit.any(pixel => later.covers(pixel)))
    if mark.opacity > 0.5 and not is_covered and @color_at(middle) != mark.color {
      labels.push(Label { middle, text })
    }
  }

  labels
}

fn Mark.covers(self, pixel: Pixel) -> Bool {
  @opacity > 0.5 and match @shape {
    :area(outline) => is_inside(pixel, outline)
    :stroke(points, width) => is_near_line(pixel, points, width / 2.0)
    :disk(middle, radius) => distance(pixel, middle) <= radius
    :words(_, _, _) => false
  }
}

pub fn distance(a: Pixel, b: Pixel) -> F64 { (a.x - b.x).hypot(a.y - b.y) }

// A ray from inside an outline crosses it an odd number of times.
fn is_inside(pixel: Pixel, outline: [Pixel]) -> Bool {
  var crossings = 0
  for index, a in outline {
    b = outline[(index + 1) % outline.size]
    if (a.y > pixel.y) == (b.y > pixel.y) { continue }
    if pixel.x < a.x + (b.x - a.x) * (pixel.y - a.y) / (b.y - a.y) { crossings += 1 }
  }

  crossings % 2 == 1
}

fn is_near_line(pixel: Pixel, points: [Pixel], reach: F64) -> Bool {
  for index in 1..points.size {
    (a, b) = (points[index - 1], points[index])
    (x, y) = (b.x - a.x, b.y - a.y)
    along = ((pixel.x - a.x) * x + (pixel.y - a.y) * y) / max(x * x + y * y, 0.000001)
    share = along.clamp(0.0, 1.0)
    if distance(pixel, Pixel { x: a.x + share * x, y: a.y + share * y }) <= reach { return true }
  }

  false
}

test "a picture shows what was painted last, and a label only while it's uncovered" {
  var picture = Picture()
  at = Pixel { x: 10.0, y: 10.0 }
  with Canvas = edit picture {
    Canvas.dot(at, 8.0, "white")
    Canvas.label(at, "4", 10.0, "black")
    Canvas.dot(at, 8.0, "rgb(0 0 0 / 0.2)")
  }

  expect picture.color_at(at) == "white" and picture.color_at(Pixel { x: 19.0, y: 10.0 }) is none
  expect picture.legible_labels() == [Label { middle: at, text: "4" }]
  with Canvas = edit picture {
    Canvas.line([Pixel { x: 12.0, y: 0.0 }, Pixel { x: 12.0, y: 20.0 }], "red", 2.0, false)
  }

  expect picture.color_at(at) == "white" and picture.color_at(Pixel { x: 12.5, y: 3.0 }) == "red"
  expect picture.legible_labels().is_empty()
}
