// The toy's colors.
import ../rules/field { Color }

pub data Paint { hue: F64, saturation: F64, lightness: F64 }

pub const stone = Paint { hue: 228.0, saturation: 12.0, lightness: 62.0 }
pub const steel = Paint { hue: 222.0, saturation: 18.0, lightness: 68.0 }
pub const slate = Paint { hue: 236.0, saturation: 30.0, lightness: 24.0 }
pub const socket = Paint { hue: 236.0, saturation: 28.0, lightness: 50.0 }
pub const mint = Paint { hue: 160.0, saturation: 100.0, lightness: 76.0 }
pub const gold = Paint { hue: 44.0, saturation: 100.0, lightness: 66.0 }
pub const ink = "#171a33"

pub fn Paint.css(self, lighter: F64 = 0.0, opacity: F64 = 1.0) -> Text {
  "hsl({@hue} {@saturation}% {@lightness + lighter}% / {opacity})"
}

pub table paint_for(color: Color) -> Paint {
  :red     => Paint { hue: 356.0, saturation: 88.0, lightness: 62.0 }
  :orange  => Paint { hue: 25.0, saturation: 96.0, lightness: 58.0 }
  :yellow  => Paint { hue: 50.0, saturation: 94.0, lightness: 56.0 }
  :green   => Paint { hue: 132.0, saturation: 56.0, lightness: 52.0 }
  :cyan    => Paint { hue: 182.0, saturation: 74.0, lightness: 52.0 }
  :blue    => Paint { hue: 218.0, saturation: 94.0, lightness: 62.0 }
  :purple  => Paint { hue: 268.0, saturation: 82.0, lightness: 67.0 }
  :magenta => Paint { hue: 322.0, saturation: 88.0, lightness: 72.0 }
}

pub fn Paint.darker(self, by: F64) -> Paint { Paint { ..self, lightness: @lightness - by } }

// The colors go once round the wheel as `share` goes from 0 to 1.
pub fn rainbow(share: F64) -> Paint {
  Paint { hue: 360.0 * share, saturation: 100.0, lightness: 68.0 }
}
