// Paints one whole frame.
import ../rules/walk { Board }
import ./base { draw_base }
import ./brush { Brush }
import ./camera { floor_at }
import ./steps { draw_step }

pub fn draw_scene(brush: Brush, board: Board) {
  field = board.field
  draw_base(brush, field)
  for spot in field.steps.keys().sorted_by(spot => floor_at(spot).nearness()) {
    draw_step(brush, spot, field.steps[spot], F64(field.steps[spot].height))
  }
}
