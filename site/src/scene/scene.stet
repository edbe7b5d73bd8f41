// Paints one whole frame.
import ../rules/grid { Spot }
import ./base { draw_base }
import ./brush { Brush }
import ./camera { top_of }
import ./flag { draw_flag }
import ./motion { Stride }
import ./spring { draw_spring, draw_spring_height }
import ./steps { draw_step }

// `seconds` is a clock for the things that move by themselves.
pub data Scene { stride: Stride, flag: Spot, seconds: F64 }

pub fn Scene.draw(self, brush: Brush) {
  field = @stride.before.field
  draw_base(brush, field)

  // The spring goes over everything else in the nearer of the rows that it's in.
  spring_row = max(@stride.before.spring.row, @stride.after.spring.row)
  spots = field.steps.keys().sorted_by(spot => (spot.row, spot.column))
  for spot in spots.filter(spot => spot.row <= spring_row) { @draw_spot(brush, spot) }
  draw_spring(brush, @stride)
  if @stride.beat == 0.0 { draw_spring_height(brush, @stride) }
  for spot in spots.filter(spot => spot.row > spring_row) { @draw_spot(brush, spot) }
}

fn Scene.draw_spot(self, brush: Brush, spot: Spot) {
  height = @stride.height_at(spot)
  draw_step(brush, spot, @stride.before.field.steps[spot], height)
  if spot == @flag { draw_flag(brush, top_of(spot, height), @seconds) }
}
