// Finds labels on a drawn map by their pixels, knowing nothing of where they were put.
import vectors { vec2 }
import /src/canvas { Area, Canvas, Color, Spot, black }
import /src/frame { caption, spot }

fn lightness(color: Color) -> Int { max(color.red, max(color.green, color.blue)) }

// A label may be an eighth of a pixel from where it's looked for, which alters a pixel by this
// much.
const tolerance = 100

// Any further from a point than this isn't beside it.
const max_distance = 40.0

// The box of a label's capitals.
pub data Found { corner: Spot, end: Spot }

pub fn Found.distance_to(self, point: Spot) -> F64 {
  (point - point.max(@corner).min(@end)).length()
}

fn Found.overlaps(self, other: Found) -> Bool {
  @corner.x < other.end.x
    and other.corner.x < @end.x
    and @corner.y < other.end.y
    and other.corner.y < @end.y
}

pub type Reader { page: Canvas, dark: List<(Int, Int)>, found: List<Found> = [] }

// Reads only labels that are above `bottom`, so that the legend can be left out.
pub fn Reader.new(take page: Canvas, bottom: Int) -> Reader {
  var dark = List<(Int, Int)>()
  for y in 0..bottom {
    for x in 0..frame.page_width {
      if lightness(page.at(x, y)) <= lightness(frame.ink) + tolerance { dark.push((x, y)) }
    }
  }

  Reader { page, dark }
}

// Finds the text with all of its strokes and its white rim showing, and clear of all that have been
// found before. So a text has to be looked for before any that's a part of it.
pub fn Reader.find(edit self, text: Str, beside: Spot? = none) -> Found? {
  // It tries each quarter of a pixel, across and down. Most labels are found at one of the halves.
  steps = List.filled_by(4, i => spot(i % 2, i / 2))
  corners = steps.flat_map(quarter => {
    steps.map(half => spot(4, 4) + half.scale(0.5) + quarter.scale(0.25))
  })

  for corner in corners {
    pixels = pixels_of(text, corner)
    for (x, y) in @dark {
      (left, top) = (x - pixels[0].x, y - pixels[0].y)
      if not pixels.all(pixel => @shows(left + pixel.x, top + pixel.y, pixel.lightness)) {
        continue
      }

      start = spot(left, top) + corner
      found = Found { corner: start, end: start + vec2(caption.width_of(text), caption.size) }
      if @found.any(other => other.overlaps(found)) { continue }
      if beside is some(point) and found.distance_to(point) > max_distance { continue }

      @found.push(found)
      return found
    }
  }

  none
}

fn Reader.shows(self, x: Int, y: Int, expected: Int) -> Bool {
  0 <= x < frame.page_width and y >= 0 and (lightness(@page.at(x, y)) - expected).abs() <= tolerance
}

data Pixel { x: Int, y: Int, lightness: Int }

// Those that are the same on any ground. The first is the darkest.
fn pixels_of(text: Str, corner: Spot) -> List<Pixel> {
  area = Area { left: 0, top: 0, width: caption.width_of(text).to_int_clamped() + 10, height: 26 }
  var on_white = Canvas(area.width, area.height), on_black = Canvas(area.width, area.height)
  on_black.paint(area, (_, _) => black)
  caption.write_over(edit on_white, corner, text)
  caption.write_over(edit on_black, corner, text)

  var pixels = List<Pixel>()
  for x in 0..area.width {
    for y in 0..area.height {
      color = on_white.at(x, y)
      if color == on_black.at(x, y) { pixels.push(Pixel { x, y, lightness: lightness(color) }) }
    }
  }

  pixels.swap(0, pixels.find_min_by(pixel => pixel.lightness) else panic("a label has ink"))
  pixels
}
