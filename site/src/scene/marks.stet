// Draws the marks that help the player to read the field.
import math { pi }
import ../rules/field { Step }
import ../rules/grid { Direction, Spot }
import ./brush { Brush }
import ./camera { Camera, Pixel, Place, step_radius, top_of }
import ./motion { Stride }
import ./paint { gold, ink, mint, paint_for }
import ./steps { angle_of, rim }

pub fn draw_halo(brush: Brush, top: Place, step: Step, color: Str) {
  brush.line(rim(top, step.arrow, radius: step_radius + 0.04), color, 0.045, is_closed: true)
}

// Four arcs round the spot that the workshop's tools will change.
pub fn draw_cursor(brush: Brush, middle: Place) {
  for quarter in 0..4 {
    arc = List.filled_by(
      7,
      i => middle.around(pi * (F64(quarter) / 2.0 + 0.1 + 0.05 * F64(i)), 0.5),
    )
    brush.line(arc, ink, 0.09)
    brush.line(arc, mint.css(), 0.06)
  }
}

// An invitation is a bobbing arrow, from the spring to a step that it can be nudged onto.
pub fn draw_invitation(brush: Brush, stride: Stride, direction: Direction, seconds: F64) {
  angle = angle_of(direction)
  middle = invitation_place(stride, direction).around(angle, 0.03 * (seconds * 4.5).sin())
  brush.dot(middle, 0.135, ink)
  brush.dot(middle, 0.115, gold.css())
  (left, right) = (middle.around(angle - 2.0, 0.065), middle.around(angle + 2.0, 0.065))
  brush.line([left, middle.around(angle, 0.055), right], ink, 0.035)
}

pub fn is_on_invitation(
  camera: Camera,
  stride: Stride,
  direction: Direction,
  pixel: Pixel,
) -> Bool {
  middle = camera.project(invitation_place(stride, direction))
  (pixel.x - middle.x).hypot(pixel.y - middle.y) <= 0.2 * camera.scale
}

// One that leads away from the player has to go further, to clear the top of the spring.
fn invitation_place(stride: Stride, direction: Direction) -> Place {
  (from, to) = (stride.before.spring, stride.before.spring.toward(direction))
  share = if direction == :up { 0.7 } else { 0.52 }
  top_of(from, stride.height_at(from)).toward(top_of(to, stride.height_at(to)), share)
}

// A string of beads that joins a piston to its partner.
pub fn draw_link(brush: Brush, stride: Stride, spot: Spot) {
  partner = stride.before.field.partner_of(spot) else return
  color = stride.before.field.steps[spot].color else return
  (from, to) = (top_of(spot, stride.height_at(spot)), top_of(partner, stride.height_at(partner)))
  length = (to.x - from.x).hypot(to.y - from.y)
  beads = (length * 7.0 + 4.0).to_int_clamped(4, 60)
  for bead in 0..=beads {
    share = F64(bead) / F64(beads)
    place = from.toward(to, share).raised(0.26 + 0.6 * (pi * share).sin())
    brush.dot(place, 0.042, ink)
    brush.dot(place, 0.03, paint_for(color).css(lighter: 16.0))
  }
}
