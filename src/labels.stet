// Finds room on a map for the places' names and the antennas' numbers.
import vectors { vec2 }
import ./canvas { Area, Spot }
import ./frame { Frame, caption, dot_diameter, marker_rim, mast_diameter, place_diameter, spot }

// An antenna's line. If its beam's center lands on the map, `end` has a dot.
pub data Pointer { mast: Spot, end: Spot, facing: Spot, has_dot: Bool }

pub data Marker { center: Spot, name: Str, is_covered: Bool }

pub data Label { corner: Spot, text: Text }

// Every antenna has its number, but a name that has no room is left out.
pub data Labels { names: List<Label>, numbers: List<Label> }

// The labels go in the rows of pixels from `top` up to `end`.
pub fn arrange(view: Frame, top: Int, end: Int, pointers: [Pointer], markers: [Marker]) -> Labels {
  var sheet = Sheet(view, top, end, pointers, markers), names = List<Label?>()
  names.grow_to(markers.size, none)
  sheet.add_names(edit names, markers)
  numbers = List.filled_by(pointers.size, i => sheet.add_number("{i + 1}", pointers[i]))

  // A number has to go somewhere, so any name that's under one tries again.
  var has_lost_name = false
  for edit name in names {
    if name is some(label) and sheet.has_number_on(label) { (name, has_lost_name) = (none, true) }
  }

  if has_lost_name { sheet.add_names(edit names, markers) }
  Labels { names: names.filter_map(name => name), numbers }
}

// What a pixel has on it. The later it's listed, the worse it is to write over. A margin is the
// space at each end of a label, which keeps it from being read together with the next.
type Clutter = nothing | dot | margin | number | marker | covered_name | uncovered_name

const margin_width = 8

// `pixels` has the rows from `top` up to `end`. `places` has the centers of the places' markers
// from the top down, and `reds` has just the uncovered ones'.
type Sheet {
  top: Int,
  end: Int,
  pixels: List<Clutter>,
  places: List<Spot>,
  reds: List<Spot>,
  numbers_on_names: List<Area> = [],
}

fn Sheet.new(view: Frame, top: Int, end: Int, pointers: [Pointer], markers: [Marker]) -> Sheet {
  downward = markers.sorted_by(it => it.center.y)
  var sheet = Sheet {
    top,
    end,
    pixels: List.filled(frame.page_width * (end - top), Clutter.nothing),
    places: downward.map(it => it.center),
    reds: downward.filter(it => not it.is_covered).map(it => it.center),
  }

  sheet.mark(view.scale_area(), :marker, (_, _) => true)
  for pointer in pointers {
    if pointer.has_dot { sheet.mark_disc(pointer.end, dot_diameter / 2.0, :dot) }
    sheet.mark_disc(pointer.mast, mast_diameter / 2.0 + marker_rim, :marker)
  }

  for marker in markers { sheet.mark_disc(marker.center, place_radius, :marker) }
  sheet
}

const place_radius = place_diameter / 2.0 + marker_rim

// A label is tried at each of these gaps from the center of what it labels, the nearest first. The
// nearest keeps its white rim off the marker or the dot, and each next one is a few pixels on, to
// get past a neighbor. Even at a corner, the last is within the 40 pixels that NOTES.md allows.
const max_gap = 26.0
const name_gaps = [place_radius + 6.0, 21.0, max_gap]
const number_gaps = [dot_diameter / 2.0 + 3.5, 10.0, 14.0, 18.0, 22.0, max_gap]

// Before any of those, a number is tried with its middle this far beyond the end of its line.
const number_lead = 19.0

// A longer name is cut short, to a quarter of the widest map.
const max_name_width = F64(frame.content_width) / 4.0

// Gives a name to each place that lacks one and has room, beginning with the uncovered.
fn Sheet.add_names(edit self, edit names: [Label?], markers: [Marker]) {
  for is_covered in [false, true] {
    for i, marker in markers {
      if marker.is_covered == is_covered and names[i] is none { names[i] = @add_name(marker) }
    }
  }
}

fn Sheet.add_name(edit self, marker: Marker) -> Label? {
  state = if not marker.is_covered {
    " (not covered)"
  } else if any_within(@reds, 2.0 * place_radius, marker.center, marker.center) {
    " (covered)"
  } else {
    ""
  }

  text = caption.shortened(marker.name, max_name_width) + state
  size = caption.size_of(text)
  corners = name_gaps.flat_map(gap => {
    sides.map(side => @within(beside(marker.center, side, gap, size), size))
  })

  // A name is taken for that of the nearest marker, so that should be its own. If the name has no
  // state after it, that mustn't be a red one.
  (own, width) = (marker.center, size.x)
  best = @clearest(corners, size, :dot, it => is_nearest(own, @places, it, width))
    else @clearest(corners, size, :dot, it => state != "" or is_nearest(own, @reds, it, width))
  corner = try best

  @mark_label(corner, size, if marker.is_covered { :covered_name } else { :uncovered_name })
  Label { corner, text }
}

// A number is just beyond the end of its line if it can be, and otherwise as near to there.
fn Sheet.add_number(edit self, text: Str, pointer: Pointer) -> Label {
  size = caption.size_of(text)
  usual = @within(pointer.end + pointer.facing.scale(number_lead) - size.scale(0.5), size)
  forward = sides.sorted_by(side => -side.normalize_or_zero().dot(pointer.facing))
  corners = [usual] + number_gaps.flat_map(gap => {
    forward.map(side => @within(beside(pointer.end, side, gap, size), size))
  })

  corner = @clearest(corners, size, :marker, _ => true) else {
    on_name = @clearest(corners, size, :covered_name, _ => true) else usual
    @numbers_on_names.push(area_of(on_name, size))
    on_name
  }

  @mark_label(corner, size, :number)
  Label { corner, text }
}

fn Sheet.has_number_on(self, name: Label) -> Bool {
  area = area_of(name.corner, caption.size_of(name.text))
  @numbers_on_names.any(number => number.overlaps(area))
}

// The sides of a point, as places on a square around it. A name takes the first that has room.
const sides: List<Spot> = [
  (1.0, 0.0),
  (-1.0, 0.0),
  (0.0, -1.0),
  (0.0, 1.0),
  (1.0, -0.5),
  (1.0, 0.5),
  (-1.0, -0.5),
  (-1.0, 0.5),
  (0.6, -1.0),
  (0.6, 1.0),
  (-0.6, -1.0),
  (-0.6, 1.0),
  (1.0, -1.0),
  (1.0, 1.0),
  (-1.0, -1.0),
  (-1.0, 1.0),
].map(((x, y)) => vec2(x, y))

// The corner of a text that's `gap` from a point, on one of its sides.
fn beside(point: Spot, side: Spot, gap: F64, size: Spot) -> Spot {
  height = if side.y < 0.0 { size.y } else { caption.size }
  point + side.scale(gap) + (side - vec2(1.0, 1.0)).times(vec2(size.x, height)).scale(0.5)
}

// The pixels that a text may alter.
fn area_of(corner: Spot, size: Spot) -> Area {
  Area.between(corner - caption.reach(), corner + size + caption.reach())
}

// Moves a text's corner as little as keeps it on the sheet.
fn Sheet.within(self, corner: Spot, size: Spot) -> Spot {
  corner.min(spot(frame.page_width, @end) - size - caption.reach())
    .max(spot(0, @top) + caption.reach())
}

// The first of the suitable corners where a text has the least under it, if that's no worse than
// `worst`.
fn Sheet.clearest(
  self,
  corners: [Spot],
  size: Spot,
  worst: Clutter,
  is_suitable: fn(Spot) -> Bool,
) -> Spot? {
  var best: Spot? = none, to_beat = Int(worst) + 1
  for corner in corners {
    if to_beat == 0 { break }
    clutter = @clutter_in(area_of(corner, size), to_beat)
    if clutter < to_beat and is_suitable(corner) { (best, to_beat) = (corner, clutter) }
  }

  best
}

// The position of the worst clutter in an area. It stops looking once that reaches `enough`.
fn Sheet.clutter_in(self, area: Area, enough: Int) -> Int {
  var worst = 0
  for y in area.top..area.top + area.height {
    for pixel in @pixels[@offset_of(area.left, y)..][..area.width] {
      worst = max(worst, Int(pixel))
    }

    if worst >= enough { break }
  }

  worst
}

fn Sheet.offset_of(self, x: Int, y: Int) -> Int { (y - @top) * frame.page_width + x }

// Marks the pixels of an area that `covers` picks, unless they have something worse already.
fn Sheet.mark(edit self, area: Area, clutter: Clutter, covers: fn(Int, Int) -> Bool) {
  for y in max(area.top, @top)..min(area.top + area.height, @end) {
    for x in max(area.left, 0)..min(area.left + area.width, frame.page_width) {
      edit pixel = @pixels[@offset_of(x, y)]
      if Int(pixel) < Int(clutter) and covers(x, y) { pixel = clutter }
    }
  }
}

fn Sheet.mark_disc(edit self, center: Spot, radius: F64, clutter: Clutter) {
  reach = radius + 0.5
  @mark(Area.between(center - vec2(reach, reach), center + vec2(reach, reach)), clutter, (x, y) => {
    (spot(x, y) + vec2(0.5, 0.5) - center).length_squared() < reach * reach
  })
}

fn Sheet.mark_label(edit self, corner: Spot, size: Spot, clutter: Clutter) {
  area = area_of(corner, size)
  wider = Area { ..area, left: area.left - margin_width, width: area.width + 2 * margin_width }
  @mark(wider, :margin, (_, _) => true)
  @mark(area, clutter, (_, _) => true)
}

// Whether `own` is as near as any of `centers` to a line of text, leaving out what hangs below it.
fn is_nearest(own: Spot, centers: [Spot], corner: Spot, width: F64) -> Bool {
  end = corner + vec2(width, caption.size)
  not any_within(centers, distance(own, corner, end), corner, end)
}

// Whether any of `centers`, which go from the top down, is nearer than `reach` to a box.
fn any_within(centers: [Spot], reach: F64, corner: Spot, end: Spot) -> Bool {
  below = centers[centers.partition_point(it => it.y <= corner.y - reach)..]
  level = below[..below.partition_point(it => it.y < end.y + reach)]
  level.any(center => distance(center, corner, end) < reach)
}

// From a point to the box between two corners.
fn distance(point: Spot, corner: Spot, end: Spot) -> F64 {
  (point - point.max(corner).min(end)).length()
}
