// Draws pistons and stones.
import math { pi, tau }
import ../rules/field { Color, Step, highest, lowest }
import ../rules/grid { Direction, Spot }
import ./brush { Brush, circle, outline }
import ./camera { Place, floor_at, step_radius, top_of }
import ./paint { ink, paint_for, steel, stone }

const head_depth = 0.17
const rod_radius = 0.095

// Each pair's number is on a plate of its own shape, for players who can't tell the colors apart.
table plate_radius(color: Color, angle: F64) -> F64 {
  :red     | _ => 0.2
  :orange  | _ => polygon(6, angle) * 0.19
  :yellow  | _ => 0.2 + 0.035 * (8.0 * angle).cos()
  :green   | _ => 0.2 + 0.045 * (4.0 * angle).cos()
  :cyan    | _ => polygon(3, angle + pi / 3.0) * 0.15
  :blue    | _ => polygon(4, angle) * 0.18
  :purple  | _ => 0.205 + 0.05 * (5.0 * angle).cos()
  :magenta | _ => polygon(4, angle + pi / 4.0) * 0.18
}

// How far it is to the edge of a regular polygon, whose sides are one unit from its middle.
fn polygon(sides: Int, angle: F64) -> F64 {
  wedge = tau / F64(sides)
  1.0 / ((angle + wedge / 2.0).floor_mod(wedge) - wedge / 2.0).cos()
}

pub fn angle_of(direction: Direction) -> F64 { F64(direction.rows).atan2(F64(direction.columns)) }

// A step is round, and one with an arrow is drawn out to a point like a teardrop.
pub fn rim(top: Place, arrow: Direction?, radius: F64 = step_radius) -> List<Place> {
  direction = arrow else return circle(top, radius)
  outline(top, angle => {
    off_course = ((angle - angle_of(direction) + pi).floor_mod(tau) - pi).abs()
    radius / max(0.0, 0.86 - off_course).cos()
  })
}

pub fn draw_step(brush: Brush, spot: Spot, step: Step, height: F64) {
  top = top_of(spot, height)
  if step.color is some(color) {
    draw_rod(brush, spot, height, color)
    brush.solid(rim(top, step.arrow), head_depth, paint_for(color))
    brush.fill(outline(top, angle => plate_radius(color, angle)), "#fffaf0")
  } else {
    draw_stone(brush, spot, step)
  }

  if step.arrow is some(direction) { draw_arrow(brush, top, direction) }
  brush.label(top, number_for(height), 0.25, ink)
}

// A rebounding piston goes a little past each end of its travel, but its number doesn't.
fn number_for(height: F64) -> Text { "{height.round().to_int_clamped(lowest, highest)}" }

expect [0.45, 1.0, 3.4, 3.6, 6.0, 6.6].map(number_for) == ["1", "1", "3", "4", "6", "6"]

fn draw_rod(brush: Brush, spot: Spot, height: F64, color: Color) {
  paint = paint_for(color)
  collar = floor_at(spot).raised(0.1)
  brush.solid(circle(collar, 0.2), collar.z, paint.darker(14.0))
  top = top_of(spot, height).raised(-head_depth)
  brush.solid(circle(top, rod_radius), max(0.0, top.z - collar.z), steel)
}

// A stone is a pile of drums, one for each level.
fn draw_stone(brush: Brush, spot: Spot, step: Step) {
  var below = 0.0
  for level in lowest..=step.height {
    top = top_of(spot, F64(level))
    is_top = level == step.height
    drum = if is_top { rim(top, step.arrow) } else { circle(top, step_radius * 0.8) }
    brush.solid(drum, top.z - below, if is_top { stone } else { stone.darker(14.0) })
    below = top.z
  }
}

fn draw_arrow(brush: Brush, top: Place, direction: Direction) {
  angle = angle_of(direction)
  barbs = [top.around(angle - 0.42, 0.32), top.around(angle, 0.44), top.around(angle + 0.42, 0.32)]
  brush.line(barbs, ink, 0.04)

  // A tall step in front can hide the point, so the arrow has a tail as well.
  back = angle + pi
  feathers = [top.around(back - 0.3, 0.345), top.around(back, 0.255), top.around(back + 0.3, 0.345)]
  brush.line(feathers, ink, 0.032)
}
