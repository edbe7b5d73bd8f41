// A player reads the rules from the canvas, so the scenes' tests read it back with these.
import math { tau }
import ../rules/grid { Direction, Spot }
import ../rules/walk { Board }
import ./brush { Brush }
import ./camera { Camera, Place, floor_at, top_of }
import ./canvas { Canvas, Picture, distance }
import ./marks { is_on_invitation }
import ./paint { gold, ink, mint, paint_for, socket, stone }
import ./pieces { Pieces }
import ./scene { Scene }

// The picture that a scene paints, with the pieces and the nudge buttons that it ought to show.
pub data Frame { pieces: Pieces, choices: List<Direction>, camera: Camera, picture: Picture }

pub fn Frame.new(scene: Scene) -> Frame {
  camera = Camera.framing(scene.spots(), 900.0, 700.0)
  var picture = Picture()
  with Canvas = edit picture { scene.draw(Brush { camera }) }
  match scene {
    :play(shown) => Frame { pieces: shown.pieces, choices: shown.choices, camera, picture }
    :bench(shown) => Frame { pieces: shown.pieces, choices: [], camera, picture }
  }
}

pub fn Frame.board(self) -> Board { @pieces.stride.before }

pub fn Frame.top(self, spot: Spot) -> Place {
  if @pieces.stride.beat > 0.0 { return top_of(spot, @pieces.stride.height_at(spot)) }
  top_of(spot, F64(@board().field.steps[spot].height))
}

pub fn Frame.spots(self) -> List<Spot> { @board().field.steps.keys() }

pub fn Frame.color_at(self, place: Place) -> Text {
  @picture.color_at(@camera.project(place)) else ""
}

// Expects that a player who looks at the frame learns the truth about its board.
pub fn Frame.expect_truth(self) {
  @expect_numbers()
  for spot, step in @board().field.steps {
    face = step.color.map(color => paint_for(color)) else stone
    expect (spot, @colors_round(spot, 0.345).has(face.css())) == (spot, true)

    // The spring may hide the arrow that it stands on, which has no say in a nudge.
    arrows = @arrows_on(spot)
    if spot == @board().spring and arrows.is_empty() { continue }
    expect (spot, arrows) == (spot, Direction.all.filter(way => way == step.arrow))
  }

  expect @spots().filter(spot => @has_flag(spot)) == [@pieces.flag]
  expect @ringed_in(gold.css()) == [@pieces.flag] and @ringed_in("white").is_empty()
  expect @spots().filter(spot => @has_coils(@top(spot))) == [@board().spring]
  expect Direction.all.filter(way => @invites(way)) == @choices
}

// The spring's own step has its number on top of the spring.
pub fn Frame.expect_numbers(self) {
  labels = @picture.legible_labels()
  for spot, step in @board().field.steps {
    middle = @camera.project(@top(spot).raised(if spot == @board().spring { 0.42 } else { 0.0 }))
    here = labels.filter(label => distance(label.middle, middle) < 1.0)
    expect (spot, here.map(label => label.text)) == (spot, ["{step.height}"])
  }

  expect labels.size == @board().field.steps.size
}

fn Frame.colors_round(self, spot: Spot, radius: F64) -> List<Text> {
  List.filled_by(16, i => @color_at(@top(spot).around(tau * F64(i) / 16.0, radius)))
}

// Part of a ring may be hidden, and part of a neighbor's may be in its place.
pub fn Frame.ringed_in(self, color: Str) -> List<Spot> {
  @spots().filter(spot => @colors_round(spot, 0.41).count(seen => seen.starts_with(color)) >= 6)
}

// This doesn't use angle_of, which is one of the things that it checks.
fn offset(from: Place, way: Direction, forward: F64, sideways: F64 = 0.0) -> Place {
  match way {
    :up => from.moved(sideways, -forward)
    :right => from.moved(forward, sideways)
    :down => from.moved(sideways, forward)
    :left => from.moved(-forward, sideways)
  }
}

// Whether there's a V with its point at `tip`, and the ends of its arms at `base`.
fn Frame.has_chevron(self, from: Place, way: Direction, tip: F64, base: F64, span: F64) -> Bool {
  arms = [span, -span].map(side => offset(from, way, base, sideways: side))
  @color_at(offset(from, way, tip)) == ink
    and arms.all(place => @color_at(place) == ink)
    and @color_at(offset(from, way, base)) != ink
}

// An arrow can be read from its head or from its tail.
fn Frame.arrows_on(self, spot: Spot) -> List<Direction> {
  Direction.all.filter(
    way => @has_chevron(@top(spot), way, 0.44, 0.292, 0.13)
      or @has_chevron(@top(spot), way, -0.255, -0.33, 0.102)
  )
}

// Whether a checkered cloth flies from the top of a pole at the step's left edge.
pub fn Frame.has_flag(self, spot: Spot) -> Bool {
  foot = @top(spot).moved(-0.33, -0.06)
  if not [0.2, 0.4, 0.9].any(height => @color_at(foot.raised(height)) == "white") { return false }

  // The cloth ripples, so this looks more closely than at one point for each patch.
  cloth =
    List.filled_by(64, i => foot.moved(0.05 * F64(i % 8 + 1), 0.0).raised(0.93 - 0.05 * F64(i / 8)))
  cloth.any(place => @color_at(place) == "#30345c")
}

// Whether there's brass at the left and the right of a spring that would stand here.
pub fn Frame.has_coils(self, foot: Place) -> Bool {
  [-0.22, 0.22].all(side => [0.1, 0.2, 0.3].any(lift => {
    color = @color_at(foot.moved(side, 0.0).raised(lift))
    color.contains(" 100% ") and color != gold.css()
  }))
}

// Whether a golden button on the way to the next step points there, and can be clicked.
fn Frame.invites(self, way: Direction) -> Bool {
  (from, to) = (@board().spring, @board().spring.toward(way))
  if not @board().field.steps.has(to) { return false }
  middle = @top(from).toward(@top(to), if way == :up { 0.7 } else { 0.52 })
  @has_chevron(middle, way, 0.055, -0.027, 0.059)
    and @color_at(offset(middle, way, -0.05)) == gold.css()
    and is_on_invitation(@camera, @pieces.stride, way, @camera.project(middle))
}

pub fn Frame.has_cursor(self, spot: Spot) -> Bool {
  middle = if @board().field.steps.has(spot) { @top(spot) } else { floor_at(spot) }

  // A tall step in front may hide part of it.
  [1.0, 3.0, 5.0, 7.0].count(
    eighths => @color_at(middle.around(tau * eighths / 8.0, 0.5)) == mint.css()
  ) >= 2
}

pub fn Frame.has_socket(self, spot: Spot) -> Bool {
  List
    .filled_by(16, i => floor_at(spot).around(tau * F64(i) / 16.0, 0.3))
    .any(place => @color_at(place) == socket.css())
}
