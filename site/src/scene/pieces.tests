// Picking a piece, as the game does. bench_scene.tests has the workshop's gaps.
import ../rules/samples { campaign_ids, field_of }
import ../rules/walk { Board }
import ./canvas { Picture }
import ./frame { Frame }
import ./marks { is_on_invitation }
import ./play_scene { PlayScene, at_rest, games_of, standing }

// A picture of one step by itself, with whatever stands on it.
fn Frame.part_for(self, spot: Spot) -> Picture {
  var part = Picture()
  brush = Brush { camera: @camera }
  with Canvas = edit part {
    @pieces.draw_spot(brush, spot, [])
    if spot == @board().spring {
      draw_spring(brush, @pieces.stride)
      draw_spring_height(brush, @pieces.stride)
    }
  }

  part
}

// Expects, all over the frame, that pointing picks the step that's seen there, or else nothing.
fn expect_picks_what_is_seen(scene: PlayScene) {
  frame = Frame(:play(scene))
  (spots, stride) = (frame.spots(), scene.pieces.stride)
  parts = spots.map(spot => frame.part_for(spot))
  for x in 0..900 by 17 {
    for y in 0..700 by 17 {
      pixel = Pixel { x: F64(x), y: F64(y) }

      // A nudge button is small, so it takes a press that's just beside it too.
      button = scene.choices.first_where(way => is_on_invitation(frame.camera, stride, way, pixel))
      seen = if button is some(way) {
        some(frame.board().spring.toward(way))
      } else {
        frame.picture.part_at(parts, pixel).map(index => spots[index])
      }

      expect (pixel, scene.spot_at(frame.camera, pixel)) == (pixel, seen)
    }
  }
}

test "pointing anywhere picks what's seen there" {
  set_time_limit(5m)
  games = games_of(each(campaign_ids))
  expect_picks_what_is_seen(at_rest(games[games.size / 2]))
}

test "a step at 1 can be picked out even when the steps all round it are at 6" {
  field = field_of("6 6 6\n6 1 6\n6 6 6")
  spring = field.steps.keys()[each(0..9)]
  scene = standing(Board { field, spring, heading: :right }, spring)
  camera = Camera.framing(scene.spots(), 600.0, 400.0)
  for spot, step in field.steps {
    expect scene.spot_at(camera, camera.project(top_of(spot, F64(step.height)))) == spot
  }

  expect scene.spot_at(camera, Pixel { x: 2.0, y: 2.0 }) is none
}
