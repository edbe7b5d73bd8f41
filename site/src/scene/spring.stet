// Draws the spring as one wire. Each part of it crosses the same arch to the next step, a little
// after the part above it, so the top of the pile becomes the bottom of the next.
import math { pi, tau }
import ./brush { Brush, circle }
import ./camera { Place, top_of }
import ./motion { Stride, ease, landing_beat }
import ./paint { Paint, ink }
import ./steps { angle_of }

const turns = 21
const points_per_turn = 20
const radius = 0.235
const resting_length = 0.42
const arch_height = 0.5

// The way from one step's top to the next's, and how far the spring has got.
data Arch { from: Place, to: Place, heading: F64, beat: F64, length: F64 }

fn arch_of(stride: Stride) -> Arch {
  (from, to) = (stride.before.spring, stride.after.spring)

  // A rebound squashes the spring, and then flings it open.
  stretch = 1.0 - 1.5 * stride.rebound() * (tau * stride.rebound()).sin()
  Arch {
    from: top_of(from, stride.height_at(from)),
    to: top_of(to, stride.height_at(to)),
    heading: angle_of(stride.before.heading),
    beat: stride.beat,
    length: resting_length * stretch,
  }
}

// The middle of the coil at `along`, which runs from 0 at the spring's head to 1 at its tail, and
// the angle that it has turned over by.
fn Arch.coil(self, along: F64) -> (Place, F64) {
  flight = ((@beat - along * (1.0 - landing_beat)) / landing_beat).clamp(0.0, 1.0)
  angle = pi * (flight + ease(flight)) / 2.0
  (start, end) = (@from.raised((1.0 - along) * @length), @to.raised(along * @length))
  (start.toward(end, (1.0 - angle.cos()) / 2.0).raised(arch_height * angle.sin()), angle)
}

fn Arch.wire(self, along: F64) -> Place {
  (middle, angle) = @coil(along)
  winding = tau * F64(turns) * along
  (forward, sideways) = (radius * winding.cos(), radius * winding.sin())
  middle
    .around(@heading, forward * angle.cos())
    .around(@heading + pi / 2.0, sideways)
    .raised(-forward * angle.sin())
}

pub fn draw_spring(brush: Brush, stride: Stride) {
  arch = arch_of(stride)
  order = List
    .filled_by(turns, turn => turn)
    .sorted_by(turn => arch.coil((F64(turn) + 0.5) / F64(turns)).0.nearness())
  for turn in order {
    wire = List.filled_by(
      points_per_turn + 1,
      point => arch.wire(F64(turn * points_per_turn + point) / F64(turns * points_per_turn)),
    )
    paint = brass(turn)
    brush.line(wire, paint.css(lighter: -48.0), 0.04)
    brush.line(wire, paint.css(), 0.022)
  }
}

// The two ends match, so that the spring looks the same either way up.
fn brass(turn: Int) -> Paint {
  from_middle = (2.0 * F64(turn) / F64(turns - 1) - 1.0).abs()
  Paint { hue: 32.0 + 16.0 * from_middle, saturation: 100.0, lightness: 70.0 + 22.0 * from_middle }
}

// The spring hides the number on its own step, so at rest it carries that number on top.
pub fn draw_spring_height(brush: Brush, stride: Stride) {
  top = arch_of(stride).from.raised(resting_length)
  brush.fill(circle(top, radius - 0.025), ink)
  brush.label(top, "{stride.before.height()}", 0.25, "white")
}
