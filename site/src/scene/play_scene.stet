// A frame of the game.
import ../rules/grid { Direction, Spot }
import ./base { draw_base, draw_surge }
import ./brush { Brush }
import ./camera { Camera, Pixel }
import ./celebration { Celebration }
import ./marks { draw_invitation, draw_link, is_on_invitation }
import ./pieces { Mark, Pieces }

pub data PlayScene {
  pieces: Pieces,
  choices: List<Direction> = [],
  // The step that the player is pointing at.
  inspected: Spot? = none,
  celebration: Celebration? = none,
}

pub fn PlayScene.spots(self) -> List<Spot> { @pieces.field().steps.keys() }

pub fn PlayScene.draw(self, brush: Brush) {
  stride = @pieces.stride
  draw_base(brush, @pieces.field(), @spots())
  draw_surge(brush, stride)
  @pieces.draw(brush, @marks())
  for direction in @choices { draw_invitation(brush, stride, direction, @pieces.seconds) }
  if @inspected is some(spot) { draw_link(brush, stride, spot) }
  if @celebration is some(celebration) { celebration.draw(brush) }
}

pub fn PlayScene.spot_at(self, camera: Camera, pixel: Pixel) -> Spot? {
  stride = @pieces.stride
  if @choices.first_where(way => is_on_invitation(camera, stride, way, pixel)) is some(way) {
    return stride.before.spring.toward(way)
  }

  @pieces.spot_at(camera, pixel, @marks())
}

// The pair that's pointed at is ringed, and another pair glows while it's moving.
fn PlayScene.marks(self) -> List<Mark> {
  pointed = if @inspected is some(spot) { @pieces.pair_at(spot) } else { List<Spot>() }
  var marks = pointed.map(spot => Mark.ring(spot, "white"))
  glow = @pieces.stride.glow()
  for spot in @pieces.pair_at(@pieces.stride.after.spring) {
    if glow > 0.0 and not pointed.has(spot) { marks.push(:ring(spot, "rgb(255 255 255 / {glow})")) }
  }

  marks
}
