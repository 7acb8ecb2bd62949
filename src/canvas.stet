// A picture in memory, with smooth lines. Whatever falls outside it isn't drawn.
import vectors { Vec2, vec2 }
import ./png

pub data Color { red: u8, green: u8, blue: u8 }

pub fn rgb(hex: u32) -> Color {
  Color { red: u8.wrap(hex >> 16), green: u8.wrap(hex >> 8), blue: u8.wrap(hex) }
}

pub const white = rgb(0xffffff)
pub const black = rgb(0x000000)

pub fn Color.mix(self, other: Color, share: F64) -> Color {
  Color {
    red: mix_channel(@red, other.red, share),
    green: mix_channel(@green, other.green, share),
    blue: mix_channel(@blue, other.blue, share),
  }
}

fn mix_channel(from: u8, to: u8, share: F64) -> u8 {
  u8((F64(from) + (F64(to) - F64(from)) * share).round().to_int_clamped(0, 255))
}

// Pixels from the top left corner. The first pixel's center is at (0.5, 0.5).
pub type Spot = Vec2<F64>

pub data Area { left: Int, top: Int, width: Int, height: Int }

pub type Canvas { width: Size, height: Size, pixels: List<Color> }

pub fn Canvas.new(width: Size, height: Size) -> Canvas {
  Canvas { width, height, pixels: List.filled(width * height, white) }
}

pub fn Canvas.at(self, x: Int, y: Int) -> Color {
  require 0 <= x < @width, 0 <= y < @height

  @pixels[y * @width + x]
}

// Colors each pixel of the area by its position within the area.
pub fn Canvas.paint(edit self, area: Area, color: fn(Int, Int) -> Color) {
  for y in max(area.top, 0)..min(area.top + area.height, @height) {
    for x in max(area.left, 0)..min(area.left + area.width, @width) {
      @pixels[y * @width + x] = color(x - area.left, y - area.top)
    }
  }
}

// The line has round ends.
pub fn Canvas.line(edit self, from: Spot, to: Spot, thickness: F64, color: Color) {
  reach = thickness / 2.0 + 0.5
  (left, right) = span(from.x, to.x, reach, @width)
  (top, bottom) = span(from.y, to.y, reach, @height)
  for y in top..bottom {
    for x in left..right {
      cover = reach - distance_to_line(vec2(F64(x) + 0.5, F64(y) + 0.5), from, to)
      edit pixel = @pixels[y * @width + x]
      if cover > 0.0 { pixel = pixel.mix(color, min(cover, 1.0)) }
    }
  }
}

pub fn Canvas.dot(edit self, center: Spot, diameter: F64, color: Color) {
  @line(center, center, diameter, color)
}

// The pixels along one axis that are within `reach` of the stretch from `a` to `b`.
fn span(a: F64, b: F64, reach: F64, size: Size) -> (Int, Int) {
  ((min(a, b) - reach).to_int_clamped(0, size), (max(a, b) + reach + 1.0).to_int_clamped(0, size))
}

fn distance_to_line(spot: Spot, from: Spot, to: Spot) -> F64 {
  along = to - from
  if along.length_squared() == 0.0 { return (spot - from).length() }
  share = ((spot - from).dot(along) / along.length_squared()).clamp(0.0, 1.0)
  (spot - from.mix(to, share)).length()
}

pub fn Canvas.to_png(self) -> List<u8> {
  var bytes = List<u8>()
  for pixel in @pixels { bytes.extend([pixel.red, pixel.green, pixel.blue]) }
  png.encode(@width, @height, bytes)
}
