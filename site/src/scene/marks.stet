// Draws the marks that help the player to read the field.
import math { pi }
import ../rules/field { Step }
import ../rules/grid { Direction, Spot }
import ./brush { Brush }
import ./camera { Place, step_radius, top_of }
import ./motion { Stride }
import ./paint { gold, ink, paint_for }
import ./steps { angle_of, rim }

pub fn draw_halo(brush: Brush, top: Place, step: Step, color: Str) {
  brush.line(rim(top, step.arrow, radius: step_radius + 0.04), color, 0.045, is_closed: true)
}

// A bobbing arrow from the spring to a step that it can be nudged onto.
pub fn draw_invitation(brush: Brush, stride: Stride, direction: Direction, seconds: F64) {
  from = stride.before.spring
  to = from.toward(direction)
  share = 0.53 + 0.03 * (seconds * 4.5).sin()
  middle = top_of(from, stride.height_at(from)).toward(top_of(to, stride.height_at(to)), share)
  brush.dot(middle, 0.135, ink)
  brush.dot(middle, 0.115, gold.css())

  angle = angle_of(direction)
  barbs = [-2.0, 0.0, 2.0].map(
    turn => middle.around(angle + turn, if turn == 0.0 { 0.055 } else { 0.065 })
  )
  brush.line(barbs, ink, 0.035)
}

// A string of beads that joins a piston to its partner.
pub fn draw_link(brush: Brush, stride: Stride, spot: Spot) {
  partner = stride.before.field.partner_of(spot) else return
  color = stride.before.field.steps[spot].color else return
  (from, to) = (top_of(spot, stride.height_at(spot)), top_of(partner, stride.height_at(partner)))
  length = (to.x - from.x).hypot(to.y - from.y)
  beads = (length * 7.0 + 4.0).to_int_clamped(4, 60)
  for bead in 0..=beads {
    share = F64(bead) / F64(beads)
    place = from.toward(to, share).raised(0.26 + 0.6 * (pi * share).sin())
    brush.dot(place, 0.042, ink)
    brush.dot(place, 0.03, paint_for(color).css(lighter: 16.0))
  }
}
