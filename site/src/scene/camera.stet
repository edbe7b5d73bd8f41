// Turns places in the toy's world into pixels. In that world x counts columns, y counts rows and z
// points up. Columns are one unit apart.
import ../rules/field { highest }
import ../rules/grid { Spot }

// These angles and sizes are chosen so that a tall step never hides the number or the arrow on one
// behind it, even with the spring or the flag on top. play_scene.tests checks that.
const turn = 13.0.to_radians()
const tilt = 49.0.to_radians()
const level_rise = 0.19
pub const step_radius = 0.37
pub const row_gap = 1.45

// A piston at its lowest still needs room under it for its head and its collar.
const clearance = 0.16

const turn_cos = turn.cos()
const turn_sin = turn.sin()
const tilt_cos = tilt.cos()
const tilt_sin = tilt.sin()

pub data Pixel { x: F64, y: F64 }
pub data Place { x: F64, y: F64, z: F64 = 0.0 }

pub fn floor_at(spot: Spot) -> Place { Place { x: F64(spot.column), y: F64(spot.row) * row_gap } }

// The middle of a step's top. The height is fractional while a piston moves.
pub fn top_of(spot: Spot, height: F64) -> Place {
  floor_at(spot).raised(clearance + height * level_rise)
}

pub fn Place.raised(self, by: F64) -> Place { Place { ..self, z: @z + by } }

pub fn Place.moved(self, x: F64, y: F64) -> Place { Place { x: @x + x, y: @y + y, z: @z } }

pub fn Place.around(self, angle: F64, radius: F64) -> Place {
  @moved(radius * angle.cos(), radius * angle.sin())
}

pub fn Place.toward(self, other: Place, share: F64) -> Place {
  Place {
    x: @x + (other.x - @x) * share,
    y: @y + (other.y - @y) * share,
    z: @z + (other.z - @z) * share,
  }
}

// Things are painted in order of this, so that nearer ones cover farther ones.
pub fn Place.nearness(self) -> F64 { (@x * turn_sin + @y * turn_cos) * tilt_cos + @z * tilt_sin }

// The corners of the board that has these spots, clockwise from the farthest.
pub fn base_corners(spots: [Spot]) -> List<Place> {
  columns = spots.map(spot => spot.column)
  rows = spots.map(spot => spot.row)
  (left, right) = (F64(columns.min() else 0) - 0.68, F64(columns.max() else 0) + 0.68)
  (back, front) = (F64(rows.min() else 0) * row_gap - 0.75, F64(rows.max() else 0) * row_gap + 0.75)
  [
    Place { x: left, y: back },
    Place { x: right, y: back },
    Place { x: right, y: front },
    Place { x: left, y: front },
  ]
}

// The scale is in pixels to a unit.
pub data Camera { scale: F64 = 1.0, origin: Pixel = Pixel { x: 0.0, y: 0.0 } }

pub fn Camera.project(self, place: Place) -> Pixel {
  across = place.x * turn_cos - place.y * turn_sin
  down = (place.x * turn_sin + place.y * turn_cos) * tilt_sin - place.z * tilt_cos
  Pixel { x: @origin.x + across * @scale, y: @origin.y + down * @scale }
}

// A camera that shows these spots in a picture of this size, with headroom for the flag.
pub fn Camera.framing(spots: [Spot], width: F64, height: F64) -> Camera {
  extremes = base_corners(spots).map(corner => corner.raised(-0.3))
    + spots.map(spot => top_of(spot, F64(highest)).raised(1.15))
  var low = Pixel { x: F64.infinity(), y: F64.infinity() }
  var high = Pixel { x: -F64.infinity(), y: -F64.infinity() }
  for place in extremes {
    pixel = Camera {}.project(place)
    low = Pixel { x: min(low.x, pixel.x), y: min(low.y, pixel.y) }
    high = Pixel { x: max(high.x, pixel.x), y: max(high.y, pixel.y) }
  }

  scale = 0.97 * min(width / (high.x - low.x), height / (high.y - low.y))
  x = (width - scale * (low.x + high.x)) / 2.0
  y = (height - scale * (low.y + high.y)) / 2.0
  Camera { scale, origin: Pixel { x, y } }
}
