// A picture in memory, with smooth lines. Whatever falls outside it isn't drawn.
import vectors { Vec2, vec2 }
import ./png

pub data Color { red: u8, green: u8, blue: u8 }

pub fn rgb(hex: u32) -> Color {
  Color { red: u8.wrap(hex >> 16), green: u8.wrap(hex >> 8), blue: u8.wrap(hex) }
}

pub const white = rgb(0xffffff)
pub const black = rgb(0x000000)

pub inline fn Color.mix(self, other: Color, share: F64) -> Color {
  Color {
    red: mix_channel(@red, other.red, share),
    green: mix_channel(@green, other.green, share),
    blue: mix_channel(@blue, other.blue, share),
  }
}

// Adding the float just below a half and then cutting off the fraction is how `round` rounds.
pub inline fn mix_channel(from: u8, to: u8, share: F64) -> u8 {
  u8((F64(from) + (F64(to) - F64(from)) * share + 0.49999999999999994).to_int_clamped(0, 255))
}

// Pixels from the top left corner. The first pixel's center is at (0.5, 0.5).
pub type Spot = Vec2<F64>

pub data Area { left: Int, top: Int, width: Int, height: Int }

// The pixels whose centers are between two corners.
pub fn Area.between(corner: Spot, end: Spot) -> Area {
  (left, top) = (corner.x.round().to_int_clamped(), corner.y.round().to_int_clamped())
  (right, bottom) = (end.x.round().to_int_clamped(), end.y.round().to_int_clamped())
  Area { left, top, width: right - left, height: bottom - top }
}

pub fn Area.overlaps(self, other: Area) -> Bool {
  max(@left, other.left) < min(@left + @width, other.left + other.width)
    and max(@top, other.top) < min(@top + @height, other.top + other.height)
}

// `rows` are laid out as a PNG file has them, so that they can be saved with no copy.
pub type Canvas { pub readonly width: Size, height: Size, rows: List<u8> }

pub fn Canvas.new(width: Size, height: Size) -> Canvas {
  var rows = List.filled(png.row_size(width) * height, u8(255))
  for y in 0..height { rows[y * png.row_size(width)] = 0 }
  Canvas { width, height, rows }
}

inline fn Canvas.offset_of(self, x: Int, y: Int) -> Int { y * png.row_size(@width) + 1 + 3 * x }

pub inline fn Canvas.at(self, x: Int, y: Int) -> Color {
  require 0 <= x < @width, 0 <= y < @height

  pixel = @rows[@offset_of(x, y)..][..3]
  Color { red: pixel[0], green: pixel[1], blue: pixel[2] }
}

inline fn Canvas.set(edit self, x: Int, y: Int, color: Color) {
  edit pixel = @rows[@offset_of(x, y)..][..3]
  (pixel[0], pixel[1], pixel[2]) = (color.red, color.green, color.blue)
}

// Colors each pixel of the area by its position within the area.
pub fn Canvas.paint(edit self, area: Area, color: fn(Int, Int) -> Color) {
  for y in max(area.top, 0)..min(area.top + area.height, @height) {
    for x in max(area.left, 0)..min(area.left + area.width, @width) {
      @set(x, y, color(x - area.left, y - area.top))
    }
  }
}

// Mixes a color into each pixel of the area, by the share that its position within the area gets.
pub fn Canvas.tint(edit self, area: Area, color: Color, share_at: fn(Int, Int) -> F64) {
  for y in max(area.top, 0)..min(area.top + area.height, @height) {
    for x in max(area.left, 0)..min(area.left + area.width, @width) {
      share = share_at(x - area.left, y - area.top)
      if share > 0.0 { @set(x, y, @at(x, y).mix(color, share)) }
    }
  }
}

// Colors the area's rows on all cores. `color_row` gets a row's position within the area, and the
// red, green and blue bytes of its pixels.
pub inline fn Canvas.paint_rows(edit self, area: Area, color_row: pure fn(Int, edit [u8])) {
  require area.left >= 0, area.left + area.width <= @width

  (size, start) = (png.row_size(@width), @offset_of(area.left, 0))
  @rows[area.top * size..][..area.height * size].parallel_chunks(size, (first, edit row) => {
    color_row(first / size, edit row[start..][..3 * area.width])
  })
}

// The line has round ends.
pub simd fn Canvas.line(edit self, from: Spot, to: Spot, thickness: F64, color: Color) {
  reach = thickness / 2.0 + 0.5
  (left, right) = span(from.x, to.x, reach, @width)
  (top, bottom) = span(from.y, to.y, reach, @height)

  // A wide, slanting line reaches only a part of each row of its box, around where it crosses.
  along = to - from
  is_slanting = right - left > run_width and along.y.abs() > 1.0
  (lean, half_width) = (along.x / along.y, reach * along.length() / along.y.abs())
  for y in top..bottom {
    crossing = from.x + (F64(y) + 0.5 - from.y) * lean
    (first, end) = if is_slanting {
      span(crossing, crossing, half_width, @width)
    } else {
      (left, right)
    }

    for x in max(first, left)..min(end, right) by run_width {
      @mix_run(x, y, color, covers_of_run(vec2(F64(x) + 0.5, F64(y) + 0.5), from, to, reach))
    }
  }
}

// How many pixels of a row are worked on side by side.
const run_width = 8

inline fn Canvas.mix_run(edit self, x: Int, y: Int, color: Color, shares: [F64; run_width]) {
  if x + run_width > @width {
    for k in 0..@width - x { @set(x + k, y, @at(x + k, y).mix(color, shares[k])) }
    return
  }

  edit run = @rows[@offset_of(x, y)..][..3 * run_width]
  for k in 0..run_width {
    run[3 * k] = mix_channel(run[3 * k], color.red, shares[k])
    run[3 * k + 1] = mix_channel(run[3 * k + 1], color.green, shares[k])
    run[3 * k + 2] = mix_channel(run[3 * k + 2], color.blue, shares[k])
  }
}

// How much of each pixel a line covers, from the one whose center is `first` on to the right.
inline fn covers_of_run(first: Spot, from: Spot, to: Spot, reach: F64) -> [F64; run_width] {
  along = to - from
  length_squared = if along.length_squared() == 0.0 {
    F64.infinity()
  } else {
    along.length_squared()
  }

  var covers = [0.0; run_width]
  for k in 0..run_width {
    x = first.x + F64(k)
    share = unit_part(((x - from.x) * along.x + (first.y - from.y) * along.y) / length_squared)
    (east, south) = (x - (from.x + along.x * share), first.y - (from.y + along.y * share))
    covers[k] = unit_part(reach - (east * east + south * south).sqrt())
  }

  covers
}

inline fn unit_part(x: F64) -> F64 {
  positive = if x > 0.0 { x } else { 0.0 }
  if positive < 1.0 { positive } else { 1.0 }
}

pub fn Canvas.dot(edit self, center: Spot, diameter: F64, color: Color) {
  @line(center, center, diameter, color)
}

// The pixels along one axis that are within `reach` of the stretch from `a` to `b`.
fn span(a: F64, b: F64, reach: F64, size: Size) -> (Int, Int) {
  ((min(a, b) - reach).to_int_clamped(0, size), (max(a, b) + reach + 1.0).to_int_clamped(0, size))
}

pub fn Canvas.to_png(self) -> List<u8> { png.encode(@width, @height, @rows) }
