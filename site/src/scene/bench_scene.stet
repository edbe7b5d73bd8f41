// A frame of the workshop, whose base has room for every spot, and whose gaps can be picked too.
import ../rules/bench_grid { all_spots }
import ../rules/draft { Draft }
import ../rules/grid { Spot }
import ./base { draw_base, floor_tile }
import ./brush { Brush }
import ./camera { Camera, Pixel, floor_at }
import ./marks { draw_cursor }
import ./motion { Stride }
import ./paint { mint }
import ./pieces { Mark, Pieces }
import ./probe { is_within }

// `linking` is the first stone of a pair that's being made.
pub data BenchScene { pieces: Pieces, cursor: Spot, linking: Spot? }

pub fn BenchScene.new(
  draft: Draft,
  cursor: Spot,
  linking: Spot? = none,
  seconds: F64 = 0.0,
) -> BenchScene {
  pieces = Pieces { stride: Stride.standing(draft.board()), flag: draft.flag, seconds }
  BenchScene { pieces, cursor, linking }
}

pub fn BenchScene.spots(self) -> List<Spot> { all_spots() }

pub fn BenchScene.draw(self, brush: Brush) {
  draw_base(brush, @pieces.field(), @spots())
  brush.fill(floor_tile(@cursor), mint.css(opacity: 0.22))
  if not @pieces.field().steps.has(@cursor) { draw_cursor(brush, floor_at(@cursor)) }
  @pieces.draw(brush, @marks())
}

pub fn BenchScene.spot_at(self, camera: Camera, pixel: Pixel) -> Spot? {
  if @pieces.spot_at(camera, pixel, @marks()) is some(spot) { return spot }
  @spots()
    .first_where(spot => is_within(pixel, floor_tile(spot).map(place => camera.project(place))))
}

// The chosen pair is ringed, but gets no beads as it does in the game. A cursor stays put, so they
// would hide the numbers that are being changed.
fn BenchScene.marks(self) -> List<Mark> {
  var ringed = @pieces.pair_at(@cursor)
  if @linking is some(stone) { ringed.push(stone) }
  ringed.map(spot => Mark.ring(spot, "white")) + [Mark.cursor(@cursor)]
}
