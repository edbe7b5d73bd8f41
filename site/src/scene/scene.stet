// Paints one whole frame.
import ../rules/grid { Direction, Spot }
import ./base { draw_base, draw_surge, floor_tile }
import ./brush { Brush }
import ./camera { Camera, Pixel, floor_at, top_of }
import ./canvas { Canvas }
import ./celebration { Celebration }
import ./flag { draw_flag }
import ./marks { draw_cursor, draw_halo, draw_invitation, draw_link, is_on_invitation }
import ./motion { Stride }
import ./paint { gold, mint }
import ./probe { Probe }
import ./spring { draw_spring, draw_spring_height }
import ./steps { draw_step }

pub data Scene {
  stride: Stride,
  flag: Spot,
  choices: List<Direction>,
  // The step that the player is pointing at.
  inspected: Spot?,
  celebration: Celebration?,
  // A clock for the things that move by themselves.
  seconds: F64,
  workbench: Workbench? = none,
}

// What the workshop adds to a scene. `linking` is the first stone of a pair that's being made.
pub data Workbench { spots: List<Spot>, cursor: Spot, linking: Spot? = none }

// The spots that the base has room for.
pub fn Scene.spots(self) -> List<Spot> { @workbench?.spots else @stride.before.field.steps.keys() }

// Something that stands on the base, and may hide another. The flag is part of its step.
type Piece = step(Spot) | spring

// From back to front. The spring goes over everything else in the nearer of the rows that it's in.
fn Scene.pieces(self) -> List<Piece> {
  spring_row = max(@stride.before.spring.row, @stride.after.spring.row)
  spots = @stride.before.field.steps.keys().sorted_by(spot => (spot.row, spot.column))
  var pieces = spots.map(spot => Piece.step(spot))
  pieces.insert(spots.count(spot => spot.row <= spring_row), :spring)
  pieces
}

pub fn Scene.draw(self, brush: Brush) {
  draw_base(brush, @stride.before.field, @spots())
  draw_surge(brush, @stride)
  if @workbench?.cursor is some(spot) {
    brush.fill(floor_tile(spot), mint.css(opacity: 0.22))
    if not @stride.before.field.steps.has(spot) { draw_cursor(brush, floor_at(spot)) }
  }

  for piece in @pieces() { @draw_piece(brush, piece) }
  for direction in @choices { draw_invitation(brush, @stride, direction, @seconds) }

  // A cursor stays put, so its beads would hide the numbers that are being changed.
  if @inspected is some(spot) and @workbench is none { draw_link(brush, @stride, spot) }
  if @celebration is some(celebration) { celebration.draw(brush) }
}

// The step that a player means by pointing at this pixel. In the workshop, the floor counts too.
pub fn Scene.spot_at(self, camera: Camera, pixel: Pixel) -> Spot? {
  if @choices.first_where(way => is_on_invitation(camera, @stride, way, pixel)) is some(way) {
    return @stride.before.spring.toward(way)
  }

  // This asks the drawing itself, so that what's picked is what's seen.
  topmost = @pieces().last_where(piece => {
    var probe = Probe { pixel }
    with Canvas = edit probe { @draw_piece(Brush { camera }, piece) }
    probe.is_hit
  })

  match topmost {
    some(:step(spot)) => spot
    some(:spring) => @stride.before.spring
    none => (try @workbench).spots.first_where(spot => {
      var probe = Probe { pixel }
      with Canvas = edit probe { Brush { camera }.fill(floor_tile(spot), "") }
      probe.is_hit
    })
  }
}

fn Scene.draw_piece(self, brush: Brush, piece: Piece) {
  match piece {
    :step(spot) => @draw_spot(brush, spot)
    :spring => {
      draw_spring(brush, @stride)
      if @stride.beat == 0.0 { draw_spring_height(brush, @stride) }
    }
  }
}

fn Scene.draw_spot(self, brush: Brush, spot: Spot) {
  step = @stride.before.field.steps[spot]
  height = @stride.height_at(spot)
  draw_step(brush, spot, step, height)
  if spot == @flag { draw_halo(brush, top_of(spot, height), step, gold.css()) }
  if @is_linked(@inspected, spot) or @workbench?.linking == spot {
    draw_halo(brush, top_of(spot, height), step, "white")
  } else if @stride.glow() > 0.0 and @is_linked(@stride.after.spring, spot) {
    draw_halo(brush, top_of(spot, height), step, "rgb(255 255 255 / {@stride.glow()})")
  }

  if @workbench?.cursor == spot { draw_cursor(brush, top_of(spot, height)) }
  if spot == @flag { draw_flag(brush, top_of(spot, height), @seconds) }
}

fn Scene.is_linked(self, chosen: Spot?, spot: Spot) -> Bool {
  steps = @stride.before.field.steps
  chosen is some(other) and steps[other].is_linked_to(steps[spot])
}
