import ../rules/campaign { stages }
import ../rules/grid { Direction }
import ../rules/samples { at }

test "every puzzle fits in a wide picture and in a tall one" {
  (width, height) = each((900.0, 300.0), (320.0, 700.0))
  for stage in stages {
    spots = stage.puzzle.start.field.steps.keys()
    camera = Camera.framing(spots, width, height)
    for place in base_corners(spots) + spots.map(spot => top_of(spot, 6.0).raised(1.0)) {
      pixel = camera.project(place)
      expect 0.0 < pixel.x < width and 0.0 < pixel.y < height
    }
  }
}

test "up, right, down and left go those ways on the screen, and a higher step is higher up" {
  (camera, spot) = (Camera {}, at(2, 2))
  from = camera.project(top_of(spot, 3.0))
  for way in Direction.all {
    to = camera.project(top_of(spot.toward(way), 3.0))
    (x, y) = (to.x - from.x, to.y - from.y)
    sideways = x.abs() > y.abs()
    expect way == match (sideways, if sideways { x > 0.0 } else { y > 0.0 }) {
      (true, true) => Direction.right
      (true, false) => :left
      (false, true) => :down
      (false, false) => :up
    }
  }

  expect camera.project(top_of(spot, 4.0)).y < from.y
}
