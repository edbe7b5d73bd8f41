// Draws the cheer for a flag or for an endless walk.
import math { pi, tau }
import random
import ../rules/walk { Walk }
import ./brush { Brush }
import ./camera { Place, top_of }
import ./canvas { Canvas }
import ./motion { ease }
import ./paint { ink, rainbow }

const total_seconds = 4.0
const confetti_count = 90

// `seconds` is the time since the walk ended.
pub data Celebration { walk: Walk, seconds: F64 = 0.0 }

pub fn Celebration.is_over(self) -> Bool { @seconds >= total_seconds }

pub fn Celebration.draw(self, brush: Brush) {
  board = @walk.last()
  spring = top_of(board.spring, F64(board.height())).raised(0.5)
  Canvas.set_opacity(ease(@seconds / 0.25) * ease(total_seconds - @seconds))
  if @walk.ending == :endless { @draw_endless_loop(brush) }
  draw_confetti(brush, spring, @seconds)
  Canvas.set_opacity(1.0)
}

// Beads chase each other round the lap, and an infinity sign hangs over its middle.
fn Celebration.draw_endless_loop(self, brush: Brush) {
  board = @walk.last()
  lap = @walk.lap().map(spot => top_of(spot, F64(board.field.steps[spot].height)))
  beads = lap.size * 7
  for bead in 0..beads {
    along = (F64(bead) / F64(beads) + @seconds * 0.3).floor_mod(1.0) * F64(lap.size)
    index = along.floor().to_int_clamped(0, lap.size - 1)
    share = along - F64(index)
    place = lap[index].toward(lap[(index + 1) % lap.size], share).raised(0.5 * (pi * share).sin())
    brush.dot(place, 0.06, ink)
    brush.dot(place, 0.047, rainbow(F64(bead) / F64(beads)).css())
  }

  var middle = lap[0]
  for index, place in lap { middle = middle.toward(place, 1.0 / F64(index + 1)) }
  draw_infinity(brush, middle.raised(0.9), @seconds)
}

fn draw_infinity(brush: Brush, middle: Place, seconds: F64) {
  size = 0.75 * ease(seconds / 0.5)
  curve = List.filled_by(65, point => {
    angle = tau * F64(point) / 64.0
    reach = size * angle.cos() / (1.0 + angle.sin().powi(2))
    middle.moved(reach, -0.23 * reach).raised(1.6 * reach * angle.sin())
  })

  brush.line(curve, ink, 0.2)
  for point in 0..64 {
    brush.line(curve[point..point + 2], rainbow(F64(point) / 64.0 - seconds * 0.6).css(), 0.12)
  }
}

// The seed is the same in every frame, so each scrap keeps to its own path.
fn draw_confetti(brush: Brush, from: Place, seconds: F64) {
  var rng = random.new(1)
  burst = 1.0 - (-3.0 * seconds).exp()
  for _ in 0..confetti_count {
    place = from.around(tau * rng.float(), 2.0 * rng.float().sqrt() * burst)
      .raised((0.5 + 1.5 * rng.float()) * burst - 0.55 * seconds)
    spin = tau * rng.float() + seconds * (3.0 + 6.0 * rng.float())
    scrap = [0.0, 0.9, pi, pi + 0.9].map(
      corner => place.around(spin + corner, 0.055).raised(0.05 * (1.7 * spin + corner).sin())
    )
    brush.fill(scrap, rainbow(rng.float()).css())
  }
}
