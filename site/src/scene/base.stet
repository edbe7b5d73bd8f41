// Draws the board that the steps stand on, and the pipes that join each pair.
import math { pi }
import ../rules/field { Color, Field }
import ../rules/grid { Spot }
import ./brush { Brush, circle }
import ./camera { Place, base_corners, floor_at, row_gap }
import ./motion { Stride }
import ./paint { paint_for, slate, socket }

const corner_radius = 0.25

// Any of the spots that has no step gets an empty socket.
pub fn draw_base(brush: Brush, field: Field, spots: [Spot]) {
  brush.solid(rounded(base_corners(spots)), 0.28, slate)
  for spot in spots {
    if (spot.column + spot.row) % 2 == 0 { brush.fill(floor_tile(spot), slate.css(lighter: 4.0)) }
    if field.steps.has(spot) {
      brush.fill(circle(floor_at(spot).moved(0.07, -0.03), 0.36), "rgb(8 8 28 / 0.26)")
    } else {
      brush.line(circle(floor_at(spot), 0.3), socket.css(), 0.03, is_closed: true)
    }
  }

  for spot, step in field.steps {
    color = step.color else continue
    partner = field.partner_of(spot) else continue
    if not comes_first(spot, partner) { continue }
    route = pipe_route(spot, partner, color)
    brush.line(route, slate.css(lighter: -9.0), 0.07)
    brush.line(route, paint_for(color).css(opacity: 0.62), 0.036)
  }
}

// The pipe of the piston that's being pressed lights up.
pub fn draw_surge(brush: Brush, stride: Stride) {
  (field, pressed) = (stride.before.field, stride.after.spring)
  color = field.steps[pressed].color else return
  partner = field.partner_of(pressed) else return
  route = pipe_route(pressed, partner, color)
  brush.line(route, paint_for(color).css(opacity: 0.35 * stride.glow()), 0.17)
  brush.line(route, paint_for(color).css(lighter: 20.0, opacity: stride.glow()), 0.055)
}

// A checkered floor makes it easier to see which steps are in line.
pub fn floor_tile(spot: Spot) -> List<Place> {
  corners = [(-0.5, -0.5), (0.5, -0.5), (0.5, 0.5), (-0.5, 0.5)]
  corners.map(((x, y)) => floor_at(spot).moved(x, y * row_gap))
}

fn rounded(corners: [Place]) -> List<Place> {
  var edge = List<Place>()
  for index, corner in corners {
    from = pi + F64(index) * pi / 2.0
    middle = corner.around(from + 1.25 * pi, corner_radius * 2.0.sqrt())
    for i in 0..=8 {
      edge.push(middle.around(from + F64(i) * pi / 16.0, corner_radius))
    }
  }

  edge
}

fn comes_first(a: Spot, b: Spot) -> Bool { (a.row, a.column) < (b.row, b.column) }

// A pipe keeps to the gaps between the steps, where each color has a lane of its own.
fn pipe_route(from: Spot, to: Spot, color: Color) -> List<Place> {
  if comes_first(to, from) { return pipe_route(to, from, color).reversed() }
  (start, end) = (floor_at(from), floor_at(to))
  if (to.column - from.column).abs() + to.row - from.row == 1 { return [start, end] }

  lane = (F64(Int(color)) - 3.5) * 0.05
  y = start.y + 0.45 + lane
  x = end.x + (if start.x < end.x { -0.5 } else { 0.5 }) + lane
  if from.row == to.row {
    return [start, Place { ..start, y }, Place { ..end, y }, end]
  }

  if from.column == to.column {
    return [start, Place { ..start, x }, Place { ..end, x }, end]
  }

  [start, Place { ..start, y }, Place { x, y }, Place { ..end, x }, end]
}
