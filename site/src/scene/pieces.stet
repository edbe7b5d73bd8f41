// What stands on the base in every scene: the steps, the spring and the flag.
import ../rules/field { Field }
import ../rules/grid { Spot }
import ./brush { Brush }
import ./camera { Camera, Pixel, top_of }
import ./canvas { Canvas }
import ./flag { draw_flag }
import ./marks { draw_cursor, draw_halo }
import ./motion { Stride }
import ./paint { gold }
import ./probe { Probe }
import ./spring { draw_spring, draw_spring_height }
import ./steps { draw_step }

// `seconds` is a clock for the things that move by themselves.
pub data Pieces { stride: Stride, flag: Spot, seconds: F64 = 0.0 }

pub fn Pieces.field(self) -> read Field { @stride.before.field }

// The piston at this spot and its partner. It's empty for a stone or a gap.
pub fn Pieces.pair_at(self, spot: Spot) -> List<Spot> {
  if @field().partner_of(spot) is some(partner) { [spot, partner] } else { [] }
}

// What a scene can put on a step. It's drawn with the step, so the flag and nearer steps cover it.
pub type Mark = ring(Spot, color: Text) | cursor(Spot)

pub fn Pieces.draw(self, brush: Brush, marks: [Mark]) {
  for piece in @back_to_front() { @draw_piece(brush, piece, marks) }
}

// This asks the drawing itself, so that what's picked is what's seen.
pub fn Pieces.spot_at(self, camera: Camera, pixel: Pixel, marks: [Mark]) -> Spot? {
  topmost = try @back_to_front().last_where(piece => {
    var probe = Probe { pixel }
    with Canvas = edit probe { @draw_piece(Brush { camera }, piece, marks) }
    probe.is_hit
  })

  match topmost {
    :step(spot) => spot
    :spring => @stride.before.spring
  }
}

// One piece may hide another. The flag is part of its step.
type Piece = step(Spot) | spring

// The spring goes over everything else in the nearer of the rows that it's in.
fn Pieces.back_to_front(self) -> List<Piece> {
  spring_row = max(@stride.before.spring.row, @stride.after.spring.row)
  spots = @field().steps.keys().sorted_by(spot => (spot.row, spot.column))
  var pieces = spots.map(spot => Piece.step(spot))
  pieces.insert(spots.count(spot => spot.row <= spring_row), :spring)
  pieces
}

fn Pieces.draw_piece(self, brush: Brush, piece: Piece, marks: [Mark]) {
  match piece {
    :step(spot) => @draw_spot(brush, spot, marks)
    :spring => {
      draw_spring(brush, @stride)
      if @stride.beat == 0.0 { draw_spring_height(brush, @stride) }
    }
  }
}

fn Pieces.draw_spot(self, brush: Brush, spot: Spot, marks: [Mark]) {
  (step, height) = (@field().steps[spot], @stride.height_at(spot))
  top = top_of(spot, height)
  draw_step(brush, spot, step, height)
  if spot == @flag { draw_halo(brush, top, step, gold.css()) }
  for mark in marks {
    match mark {
      :ring(marked, color) => if marked == spot { draw_halo(brush, top, step, color) }
      :cursor(marked) => if marked == spot { draw_cursor(brush, top) }
    }
  }

  if spot == @flag { draw_flag(brush, top, @seconds) }
}
