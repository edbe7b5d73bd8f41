// Draws the flag, which stands at its step's left edge so that it hides nobody's number.
import ./brush { Brush }
import ./camera { Place }
import ./paint { ink }

const pole_height = 0.92
const columns = 4
const rows = 3
const patch_width = 0.1
const patch_height = 0.125

pub fn draw_flag(brush: Brush, top: Place, seconds: F64) {
  foot = top.moved(-0.33, -0.06)
  tip = foot.raised(pole_height)
  for column in 0..columns {
    for row in 0..rows {
      corners = [(column, row), (column + 1, row), (column + 1, row + 1), (column, row + 1)]
      patch = corners.map(((across, down)) => cloth(tip, F64(across), F64(down), seconds))
      brush.fill(patch, if (column + row) % 2 == 0 { "white" } else { "#30345c" })
      brush.line(patch, "white", 0.008, is_closed: true)
    }
  }

  brush.line([foot, tip], ink, 0.05)
  brush.line([foot, tip], "white", 0.028)
  brush.dot(tip.raised(0.03), 0.04, "#ffd452")
}

fn cloth(tip: Place, across: F64, down: F64, seconds: F64) -> Place {
  ripple = 0.018 * across * (seconds * 4.0 - across * 1.2).sin()
  tip.moved(across * patch_width, ripple - across * 0.03).raised(-0.04 - down * patch_height)
}
