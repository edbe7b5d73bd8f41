// The captions call a piston by its color's name, so its paint has to be what that name means.
test "each color is painted in the hue that it's named for" {
  (color, hue) = each(
    (Color.red, 0.0),
    (:orange, 30.0),
    (:yellow, 55.0),
    (:green, 125.0),
    (:cyan, 180.0),
    (:blue, 225.0),
    (:purple, 275.0),
    (:magenta, 315.0),
  )
  paint = paint_for(color)
  expect ((paint.hue - hue + 180.0).floor_mod(360.0) - 180.0).abs() <= 10.0
  expect paint.saturation >= 50.0 and stone.saturation <= 15.0
}
