// Draws simple shapes, which are given as places in the toy's world.
import math { tau }
import ./camera { Camera, Pixel, Place }
import ./canvas { Canvas }
import ./paint { Paint }

pub data Brush { camera: Camera }

// A level outline that runs clockwise. `radius` says how far out it is at each angle.
pub fn outline(middle: Place, radius: fn(F64) -> F64, points: Int = 48) -> List<Place> {
  List.filled_by(points, i => {
    angle = tau * F64(i) / F64(points)
    middle.around(angle, radius(angle))
  })
}

pub fn circle(middle: Place, radius: F64) -> List<Place> {
  outline(middle, _ => radius, points: 32)
}

fn Brush.pixels(self, places: [Place]) -> List<Pixel> {
  places.map(place => @camera.project(place))
}

pub fn Brush.fill(self, places: [Place], color: Str) { Canvas.fill(@pixels(places), color) }

pub fn Brush.line(self, places: [Place], color: Str, width: F64, is_closed: Bool = false) {
  Canvas.line(@pixels(places), color, width * @camera.scale, is_closed)
}

pub fn Brush.dot(self, place: Place, radius: F64, color: Str) {
  Canvas.dot(@camera.project(place), radius * @camera.scale, color)
}

pub fn Brush.label(self, place: Place, text: Str, size: F64, color: Str) {
  Canvas.label(@camera.project(place), text, size * @camera.scale, color)
}

// A solid with this convex outline for its top, lit from the left.
pub fn Brush.solid(self, top: [Place], depth: F64, paint: Paint) {
  face = @pixels(top)
  across = face.map(pixel => pixel.x)
  (left, right) = (across.min() else return, across.max() else return)

  // Only the wall from the rightmost point round to the leftmost faces the camera.
  first = across.find(right) else return
  last = across.find(left) else return
  front = List.filled_by((last - first).floor_mod(top.size) + 1, i => top[(first + i) % top.size])
  foot = front.map(place => @camera.project(place.raised(-depth)))
  Canvas.shade([face[first]] + foot + [face[last]], left, right, paint)

  Canvas.fill(face, paint.css())
  Canvas.line(face, paint.css(lighter: 12.0), 0.012 * @camera.scale, true)
}
