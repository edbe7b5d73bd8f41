import ../rules/samples { at }
import ./camera { Camera }
import ./canvas { Canvas, Picture }

// The colors round a lone step's top, at this distance from its middle.
fn colors_round(step: Step, radius: F64, count: Int) -> List<Text?> {
  (spot, camera) = (at(1, 1), Camera { scale: 100.0 })
  var picture = Picture()
  with Canvas = edit picture { draw_step(Brush { camera }, spot, step, F64(step.height)) }
  places = outline(top_of(spot, F64(step.height)), _ => radius, points: count)
  places.map(place => picture.color_at(camera.project(place)))
}

test "each color has a plate of its own shape, for players who can't tell the colors apart" {
  plates = Color.all.map(
    color => colors_round(Step { height: 3, color }, 0.21, 72).map(seen => seen == "#fffaf0")
  )
  expect Set.of(plates).size == Color.all.size
}

test "a step is drawn out to a point the way that its arrow points, and no other way" {
  color = each(none, some(Color.blue))
  face = (color.map(it => paint_for(it)) else stone).css()
  for index, arrow in [Direction.right, :down, :left, :up] {
    reaches = colors_round(Step { height: 3, color, arrow }, 0.5, 4).map(seen => seen == face)
    expect reaches == List.filled_by(4, quarter => quarter == index)
  }

  expect not colors_round(Step { height: 3, color }, 0.5, 4).has(face)
}
