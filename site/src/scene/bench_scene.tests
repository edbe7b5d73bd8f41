import ../rules/samples { Tinkering, at, campaign_ids, copied, drawn, game_after }
import ./frame { Frame }
import ./play_scene { at_rest }

fn frame_of(take scene: BenchScene) -> Frame { Frame(:bench(scene)) }

test "a draft is drawn truly, with a socket in each gap and the cursor on its spot" (
  tinkering: Tinkering,
  number: u8,
) {
  set_time_limit(5m)
  (draft, cursor) = (tinkering.draft(), all_spots()[number % 30])
  frame = frame_of(BenchScene(draft, cursor))
  frame.expect_numbers()
  expect frame.spots().filter(spot => frame.has_flag(spot)) == [draft.flag]
  expect all_spots().filter(spot => frame.has_cursor(spot)) == [cursor]
  expect all_spots().filter(spot => frame.has_socket(spot))
    == all_spots().filter(spot => draft.step_at(spot) is none)
}

test "a puzzle looks in the workshop as it does in play, where its gaps have no sockets" {
  id = each(campaign_ids)
  frame_of(BenchScene(copied(id), at(5, 6))).expect_truth()
  frame = Frame(:play(at_rest(game_after(id, ""))))
  expect not all_spots().any(spot => frame.has_socket(spot))
}

test "the pair under the cursor is ringed, and so is the first stone of a link" {
  on_pair = BenchScene(drawn("2rS 3F 5r"), at(1, 3))
  expect frame_of(on_pair).ringed_in("white") == [at(1, 1), at(1, 3)]
  half_linked = BenchScene(drawn("2S 3F 4"), at(3, 3), linking: at(1, 3))
  expect frame_of(half_linked).ringed_in("white") == [at(1, 3)]
}

test "every spot of the workshop is picked at its middle" {
  scene = BenchScene(drawn("2S 3F\n.\n. . 4"), at(1, 1))
  frame = frame_of(scene)
  for spot in all_spots() {
    middle = if frame.spots().has(spot) { frame.top(spot) } else { floor_at(spot) }
    expect scene.spot_at(frame.camera, frame.camera.project(middle)) == spot
  }

  expect scene.spot_at(frame.camera, Pixel { x: 2.0, y: 2.0 }) is none
}

// On a phone, a unit is about 40 pixels, so this patch is about the size of a step's number.
test "a gap among the tallest steps can still be picked, whichever has the spring or the flag" {
  set_time_limit(5m)
  wall = "6{each("", "^", ">")}"
  draft = drawn("{wall}S {wall}F {wall}\n{wall} . {wall}\n{wall} {wall} {wall}")
  (spring, flag) = each((at(3, 2), at(3, 3)), (at(3, 3), at(3, 2)), (at(3, 2), at(2, 3)))
  scene = BenchScene(draft.with_spring(spring).with_flag(flag), at(5, 6))
  frame = frame_of(scene)
  patch = List.filled_by(9, i => (0.12 * F64(i % 3 - 1), 0.12 * F64(i / 3 - 1)))
  middles =
    List.filled_by(49, i => floor_at(at(2, 2)).moved(0.1 * F64(i % 7 - 3), 0.15 * F64(i / 7 - 3)))
  expect frame.has_socket(at(2, 2))
  expect middles.any(middle => patch.all(((x, y)) => {
    scene.spot_at(frame.camera, frame.camera.project(middle.moved(x, y))) == at(2, 2)
  }))
}

test "the cursor can be seen among the tallest steps, and hides nobody's number" {
  set_time_limit(5m)
  draft = drawn("6S 6F 6\n6 {each(".", "1", "2", "5")} 6\n6 6 6")
  for cursor in [at(2, 2), at(3, 2), at(3, 3), at(2, 1), at(2, 3)] {
    frame = frame_of(BenchScene(draft, cursor))
    frame.expect_numbers()
    expect all_spots().filter(spot => frame.has_cursor(spot)) == [cursor]
  }
}
