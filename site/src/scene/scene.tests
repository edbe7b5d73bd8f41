// A player reads the rules from the canvas, so these tests read it back.
import math { tau }
import ../rules/draft { Draft, all_spots }
import ../rules/field { Color }
import ../rules/game { Game }
import ../rules/samples {
  Tinkering, at, campaign_ids, copied, drawn, field_of, game_after, puzzle_of, solution_of,
}
import ../rules/walk { Board }
import ./camera { Camera, Place, floor_at }
import ./canvas { Canvas, Picture, distance }
import ./marks { is_on_invitation }
import ./paint { ink, mint, paint_for, socket, stone }

// A scene, and the picture that it paints.
data Frame { scene: Scene, camera: Camera, picture: Picture }

fn frame_of(take scene: Scene) -> Frame {
  camera = Camera.framing(scene.spots(), 900.0, 700.0)
  var picture = Picture()
  with Canvas = edit picture { scene.draw(Brush { camera }) }
  Frame { scene, camera, picture }
}

fn standing(board: Board, flag: Spot) -> Scene {
  stride = Stride.standing(board)
  Scene { stride, flag, choices: [], inspected: none, celebration: none, seconds: 0.0 }
}

fn at_rest(game: Game) -> Scene {
  Scene { ..standing(game.board(), game.puzzle.flag), choices: game.choices() }
}

// A puzzle as it begins, and after each nudge of its solution.
fn games_of(id: Str) -> List<Game> {
  (arrows, _) = solution_of(id)
  List.filled_by(arrows.size + 1, made => game_after(id, arrows[..made]))
}

fn Frame.board(self) -> Board { @scene.stride.before }

fn Frame.top(self, spot: Spot) -> Place {
  if @scene.stride.beat > 0.0 { return top_of(spot, @scene.stride.height_at(spot)) }
  top_of(spot, F64(@board().field.steps[spot].height))
}

fn Frame.spots(self) -> List<Spot> { @board().field.steps.keys() }

fn Frame.color_at(self, place: Place) -> Text { @picture.color_at(@camera.project(place)) else "" }

// Expects that a player who looks at the frame learns the truth about its board.
fn Frame.expect_truth(self) {
  @expect_numbers()
  for spot, step in @board().field.steps {
    face = step.color.map(color => paint_for(color)) else stone
    expect (spot, @colors_round(spot, 0.345).has(face.css())) == (spot, true)

    // The spring may hide the arrow that it stands on, which has no say in a nudge.
    arrows = @arrows_on(spot)
    if spot == @board().spring and arrows.is_empty() { continue }
    expect (spot, arrows) == (spot, Direction.all.filter(way => way == step.arrow))
  }

  expect @spots().filter(spot => @has_flag(spot)) == [@scene.flag]
  expect @ringed_in(gold.css()) == [@scene.flag] and @ringed_in("white").is_empty()
  expect @spots().filter(spot => @has_coils(@top(spot))) == [@board().spring]
  expect Direction.all.filter(way => @invites(way)) == @scene.choices
}

// The spring's own step has its number on top of the spring.
fn Frame.expect_numbers(self) {
  labels = @picture.legible_labels()
  for spot, step in @board().field.steps {
    middle = @camera.project(@top(spot).raised(if spot == @board().spring { 0.42 } else { 0.0 }))
    here = labels.filter(label => distance(label.middle, middle) < 1.0)
    expect (spot, here.map(label => label.text)) == (spot, ["{step.height}"])
  }

  expect labels.size == @board().field.steps.size
}

fn Frame.colors_round(self, spot: Spot, radius: F64) -> List<Text> {
  List.filled_by(16, i => @color_at(@top(spot).around(tau * F64(i) / 16.0, radius)))
}

// Part of a ring may be hidden, and part of a neighbor's may be in its place.
fn Frame.ringed_in(self, color: Str) -> List<Spot> {
  @spots().filter(spot => @colors_round(spot, 0.41).count(seen => seen.starts_with(color)) >= 6)
}

// This doesn't use angle_of, which is one of the things that it checks.
fn offset(from: Place, way: Direction, forward: F64, sideways: F64 = 0.0) -> Place {
  match way {
    :up => from.moved(sideways, -forward)
    :right => from.moved(forward, sideways)
    :down => from.moved(sideways, forward)
    :left => from.moved(-forward, sideways)
  }
}

// Whether there's a V with its point at `tip`, and the ends of its arms at `base`.
fn Frame.has_chevron(self, from: Place, way: Direction, tip: F64, base: F64, span: F64) -> Bool {
  arms = [span, -span].map(side => offset(from, way, base, sideways: side))
  @color_at(offset(from, way, tip)) == ink
    and arms.all(place => @color_at(place) == ink)
    and @color_at(offset(from, way, base)) != ink
}

// An arrow can be read from its head or from its tail.
fn Frame.arrows_on(self, spot: Spot) -> List<Direction> {
  Direction.all.filter(
    way => @has_chevron(@top(spot), way, 0.44, 0.292, 0.13)
      or @has_chevron(@top(spot), way, -0.255, -0.33, 0.102)
  )
}

// Whether a checkered cloth flies from the top of a pole at the step's left edge.
fn Frame.has_flag(self, spot: Spot) -> Bool {
  foot = @top(spot).moved(-0.33, -0.06)
  if not [0.2, 0.4, 0.9].any(height => @color_at(foot.raised(height)) == "white") { return false }

  // The cloth ripples, so this looks more closely than at one point for each patch.
  cloth =
    List.filled_by(64, i => foot.moved(0.05 * F64(i % 8 + 1), 0.0).raised(0.93 - 0.05 * F64(i / 8)))
  cloth.any(place => @color_at(place) == "#30345c")
}

// Whether there's brass at the left and the right of a spring that would stand here.
fn Frame.has_coils(self, foot: Place) -> Bool {
  [-0.22, 0.22].all(side => [0.1, 0.2, 0.3].any(lift => {
    color = @color_at(foot.moved(side, 0.0).raised(lift))
    color.contains(" 100% ") and color != gold.css()
  }))
}

// Whether a golden button on the way to the next step points there, and can be clicked.
fn Frame.invites(self, way: Direction) -> Bool {
  (from, to) = (@board().spring, @board().spring.toward(way))
  if not @board().field.steps.has(to) { return false }
  middle = @top(from).toward(@top(to), if way == :up { 0.7 } else { 0.52 })
  @has_chevron(middle, way, 0.055, -0.027, 0.059)
    and @color_at(offset(middle, way, -0.05)) == gold.css()
    and is_on_invitation(@camera, @scene.stride, way, @camera.project(middle))
}

test "each puzzle is drawn truly, all the way to its flag" {
  for game in games_of(each(campaign_ids)) { frame_of(at_rest(game)).expect_truth() }
}

test "a wild field is drawn truly, wherever the spring has got to" (
  number: u16,
  nudges: List<Direction>,
) {
  set_time_limit(5m)
  var game = Game(puzzle_of("wild-{number}"))
  for direction in nudges { _ = game.nudge(direction) }
  frame_of(at_rest(game)).expect_truth()
}

test "the flag can be seen when a nudge button is in front of its cloth" {
  frame_of(at_rest(Game(puzzle_of(each("wild-639", "wild-949"))))).expect_truth()
}

// The spring and the flag used to clip the number, and hide the arrow, of a 1 just behind a 6.
test "a step in the middle of the tallest ones can be read, whichever has the spring or the flag" {
  set_time_limit(5m)
  (low, arrow) = (each(1, 2, 5), each("", "^", ">", "v", "<"))
  (wall, pit) = ("6{each("", "^", ">")}", "{low}{arrow}")
  text = "{wall} {wall} {wall}\n{wall} {pit} {wall}\n{wall} {wall} {wall}"
  field = field_of(text)
  (spots, gap) = (field.steps.keys(), each(1, 3))
  for index, spring in spots {
    board = Board { field, spring, heading: :right }
    choices = Direction.all.filter(way => board.facing(way).can_step())
    flag = spots[(index + gap) % spots.size]
    frame_of(Scene { ..standing(board, flag), choices }).expect_truth()
  }
}

test "pointing at a piston lights it and its partner, and strings beads between them" {
  game = Game(puzzle_of(each("one-good-push", "the-long-way-round", "the-last-stair")))
  for spot, step in game.board().field.steps {
    frame = frame_of(Scene { ..at_rest(game), inspected: spot })
    pair = frame.spots().filter(
      other => step.color is not none and game.board().field.steps[other].color == step.color
    )
    expect (spot, frame.ringed_in("white")) == (spot, pair)
    bead = paint_for(step.color else continue).css(lighter: 16.0)
    partner = pair.first_where(other => other != spot) else panic("a piston has a partner")
    expect frame.color_at(frame.top(partner).raised(0.26)) == bead
  }
}

// A picture of one step by itself, with whatever stands on it.
fn Frame.part_for(self, spot: Spot) -> Picture {
  var part = Picture()
  brush = Brush { camera: @camera }
  with Canvas = edit part {
    @scene.draw_spot(brush, spot)
    if spot == @board().spring {
      draw_spring(brush, @scene.stride)
      draw_spring_height(brush, @scene.stride)
    }
  }

  part
}

// Expects, all over the frame, that pointing picks the step that's seen there, or else nothing.
fn Frame.expect_picks_what_is_seen(self) {
  spots = @spots()
  parts = spots.map(spot => @part_for(spot))
  for x in 0..900 by 17 {
    for y in 0..700 by 17 {
      pixel = Pixel { x: F64(x), y: F64(y) }

      // A nudge button is small, so it takes a press that's just beside it too.
      button =
        @scene.choices.first_where(way => is_on_invitation(@camera, @scene.stride, way, pixel))
      seen = if button is some(way) {
        some(@board().spring.toward(way))
      } else {
        @picture.part_at(parts, pixel).map(index => spots[index])
      }

      expect (pixel, @scene.spot_at(@camera, pixel)) == (pixel, seen)
    }
  }
}

test "pointing anywhere picks what's seen there" {
  set_time_limit(5m)
  games = games_of(each(campaign_ids))
  frame_of(at_rest(games[games.size / 2])).expect_picks_what_is_seen()
}

test "a step at 1 can be picked out even when the steps all round it are at 6" {
  field = field_of("6 6 6\n6 1 6\n6 6 6")
  spring = field.steps.keys()[each(0..9)]
  scene = standing(Board { field, spring, heading: :right }, spring)
  camera = Camera.framing(scene.spots(), 600.0, 400.0)
  for spot, step in field.steps {
    expect scene.spot_at(camera, camera.project(top_of(spot, F64(step.height)))) == spot
  }

  expect scene.spot_at(camera, Pixel { x: 2.0, y: 2.0 }) is none
}

// The first puzzle's walk, in which the second step is from red at 6 onto blue at 5.
fn first_walk_at(step: Int, beat: F64) -> Frame {
  game = game_after("one-good-push", ">")
  boards = game.walks[0].boards
  stride = Stride { before: boards[step], after: boards[step + 1], beat }
  frame_of(Scene { ..standing(stride.before, game.puzzle.flag), stride })
}

test "as the spring lands on a piston, that pair lights up and no other" {
  expect first_walk_at(1, 0.2).ringed_in("rgb(255 255 255").is_empty()
  expect first_walk_at(1, 0.65).ringed_in("rgb(255 255 255") == [at(1, 3), at(2, 3)]
}

fn Frame.number_on(self, spot: Spot) -> Text? {
  middle = @camera.project(@top(spot))
  @picture.legible_labels().first_where(label => label.middle == middle)?.text
}

test "a partner's number changes as it moves" {
  (red, blue) = (at(1, 2), at(1, 3))
  expect first_walk_at(0, 1.0).number_on(red) == "6"
  expect first_walk_at(0, 1.79).number_on(red) == "1"
  expect first_walk_at(1, 0.1).number_on(blue) == "2"
  expect first_walk_at(1, 0.95).number_on(blue) == "3"
}

test "in one step the spring leaves its piston, and piles up on the next" {
  (from, to) = (at(2, 2), at(2, 3))
  (early, late) = (first_walk_at(1, 0.01), first_walk_at(1, 0.99))
  expect early.has_coils(top_of(from, 6.0)) and not early.has_coils(top_of(to, 5.0))
  expect late.has_coils(top_of(to, 4.0)) and not late.has_coils(top_of(from, 6.0))
}

fn cheering(game: Game, seconds: F64) -> Frame {
  walk = game.walks.last() else panic("there has been no walk")
  frame_of(Scene { ..at_rest(game), celebration: Celebration { walk, seconds } })
}

fn is_rainbow(color: Str) -> Bool { color.contains(" 100% 68% ") }

test "an endless walk has a sign over the middle of its lap, which fades away" {
  game = game_after("perpetual-motion", "v")
  expect game.walks[0].ending == :endless

  // The lap goes round columns 1 to 3 of rows 2 and 3, whose three pairs average 3.5.
  ends = [at(2, 1), at(3, 3)].map(spot => top_of(spot, 3.5))
  middle = ends[0].toward(ends[1], 0.5).raised(0.9)
  sign = [-0.75, 0.0, 0.75].map(reach => middle.moved(reach, -0.23 * reach))
  (early, late) = (cheering(game, 2.0), cheering(game, 3.9))
  expect sign.all(place => is_rainbow(early.color_at(place)))
  expect not sign.any(place => is_rainbow(late.color_at(place)))
}

test "a flag is cheered with confetti, which fades away" {
  game = game_after("one-good-push", ">")
  spring = top_of(game.puzzle.flag, 5.0)
  air = List.filled_by(
    900,
    i => spring.moved(0.07 * F64(i % 30 - 15), 0.0).raised(0.05 * F64(i / 30)),
  )
  (early, late) = (cheering(game, 0.5), cheering(game, 3.9))
  expect air.any(place => is_rainbow(early.color_at(place)))
  expect not air.any(place => is_rainbow(late.color_at(place)))
}

test "a pipe of their color joins the two pistons of each pair" {
  field = field_of("1r 2b 3g\n3 5b 4g\n2 1 6r")
  camera = Camera.framing(field.steps.keys(), 900.0, 700.0)
  var picture = Picture()
  with Canvas = edit picture { draw_base(Brush { camera }, field, field.steps.keys()) }
  for spot, step in field.steps {
    seen = picture.color_at(camera.project(floor_at(spot)))
    pipes = Color.all.filter(color => seen == paint_for(color).css(opacity: 0.62))
    expect (spot, pipes) == (spot, Color.all.filter(color => color == step.color))
  }
}

fn on_bench(draft: Draft, cursor: Spot, linking: Spot? = none) -> Frame {
  workbench = Workbench { spots: all_spots(), cursor, linking }
  inspected = if draft.step_at(cursor) is none { none } else { some(cursor) }
  frame_of(Scene { ..standing(draft.board(), draft.flag), inspected, workbench })
}

fn Frame.has_cursor(self, spot: Spot) -> Bool {
  middle = if @board().field.steps.has(spot) { @top(spot) } else { floor_at(spot) }

  // A tall step in front may hide part of it.
  [1.0, 3.0, 5.0, 7.0].count(
    eighths => @color_at(middle.around(tau * eighths / 8.0, 0.5)) == mint.css()
  ) >= 2
}

fn Frame.has_socket(self, spot: Spot) -> Bool {
  List
    .filled_by(16, i => floor_at(spot).around(tau * F64(i) / 16.0, 0.3))
    .any(place => @color_at(place) == socket.css())
}

test "a draft is drawn truly, with a socket in each gap and the cursor on its spot" (
  tinkering: Tinkering,
  number: u8,
) {
  set_time_limit(5m)
  (draft, cursor) = (tinkering.draft(), all_spots()[number % 30])
  frame = on_bench(draft, cursor)
  frame.expect_numbers()
  expect frame.spots().filter(spot => frame.has_flag(spot)) == [draft.flag]
  expect all_spots().filter(spot => frame.has_cursor(spot)) == [cursor]
  expect all_spots().filter(spot => frame.has_socket(spot))
    == all_spots().filter(spot => draft.step_at(spot) is none)
}

test "a puzzle looks in the workshop as it does in play, where its gaps have no sockets" {
  id = each(campaign_ids)
  on_bench(copied(id), at(5, 6)).expect_truth()
  frame = frame_of(at_rest(Game(puzzle_of(id))))
  expect not all_spots().any(spot => frame.has_socket(spot))
}

test "the pair under the cursor is ringed, and so is the first stone of a link" {
  expect on_bench(drawn("2rS 3F 5r"), at(1, 3)).ringed_in("white") == [at(1, 1), at(1, 3)]
  expect on_bench(drawn("2S 3F 4"), at(3, 3), linking: at(1, 3)).ringed_in("white") == [at(1, 3)]
}

test "every spot of the workshop is picked at its middle" {
  frame = on_bench(drawn("2S 3F\n.\n. . 4"), at(1, 1))
  for spot in all_spots() {
    middle = if frame.spots().has(spot) { frame.top(spot) } else { floor_at(spot) }
    expect frame.scene.spot_at(frame.camera, frame.camera.project(middle)) == spot
  }

  expect frame.scene.spot_at(frame.camera, Pixel { x: 2.0, y: 2.0 }) is none
}

// On a phone, a unit is about 40 pixels, so this patch is about the size of a step's number.
test "a gap among the tallest steps can still be picked, whichever has the spring or the flag" {
  set_time_limit(5m)
  wall = "6{each("", "^", ">")}"
  draft = drawn("{wall}S {wall}F {wall}\n{wall} . {wall}\n{wall} {wall} {wall}")
  (spring, flag) = each((at(3, 2), at(3, 3)), (at(3, 3), at(3, 2)), (at(3, 2), at(2, 3)))
  frame = on_bench(draft.with_spring(spring).with_flag(flag), at(5, 6))
  patch = List.filled_by(9, i => (0.12 * F64(i % 3 - 1), 0.12 * F64(i / 3 - 1)))
  middles =
    List.filled_by(49, i => floor_at(at(2, 2)).moved(0.1 * F64(i % 7 - 3), 0.15 * F64(i / 7 - 3)))
  expect frame.has_socket(at(2, 2))
  expect middles.any(middle => patch.all(((x, y)) => {
    frame.scene.spot_at(frame.camera, frame.camera.project(middle.moved(x, y))) == at(2, 2)
  }))
}

test "the cursor can be seen among the tallest steps, and hides nobody's number" {
  set_time_limit(5m)
  draft = drawn("6S 6F 6\n6 {each(".", "1", "2", "5")} 6\n6 6 6")
  for cursor in [at(2, 2), at(3, 2), at(3, 3), at(2, 1), at(2, 3)] {
    frame = on_bench(draft, cursor)
    frame.expect_numbers()
    expect all_spots().filter(spot => frame.has_cursor(spot)) == [cursor]
  }
}
