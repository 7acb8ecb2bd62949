// Draws a slice of the ground along an antenna's azimuth, with the beam coming down onto it.
import vectors { vec2 }
import ./canvas { Area, Canvas, Color, Spot, rgb }
import ./footprint { Footprint }
import ./frame { caption, content_width, draw_marker, ink, margin, spot }
import ./report { meters_text }
import ./scene { Antenna }
import ./terrain { Point, Terrain }

const plot_height = 240
const title_height = 26
pub const height = title_height + plot_height

const sky_color = rgb(0xeef5fb)
const beam_color = rgb(0xfbd277)
const ground_color = rgb(0xc9cfb4)

// `first_m` and `last_m` are distances ahead of the mast, and the other two are altitudes.
data Plot { area: Area, first_m: F64, last_m: F64, bottom_m: F64, top_m: F64 }

fn Plot.spot_of(self, ahead_m: F64, altitude_m: F64) -> Spot {
  spot(@area.left, @area.top) + vec2(
    (ahead_m - @first_m) / (@last_m - @first_m) * F64(@area.width),
    (@top_m - altitude_m) / (@top_m - @bottom_m) * F64(@area.height),
  )
}

fn point_ahead(antenna: Antenna, meters: F64) -> Point {
  Point {
    east: antenna.position.east + meters * antenna.azimuth.to_radians().sin(),
    north: antenna.position.north + meters * antenna.azimuth.to_radians().cos(),
  }
}

// The value at the middle of a pixel, when `count` of them run from `first` to `last`.
fn at_pixel(pixel: Int, count: Int, first: F64, last: F64) -> F64 {
  first + (F64(pixel) + 0.5) / F64(count) * (last - first)
}

// Has room for the mast and every landing, and for more ground if the far edge leaves the map. It
// stops just past the map's edge.
fn Plot.fit(antenna: Antenna, lands: Footprint, terrain: Terrain, top: Int) -> Plot {
  landed = [lands.near, lands.center, lands.far].filter_map(landing => landing?.ahead_m)
  furthest = landed.max() else terrain.width_m().hypot(terrain.depth_m()) / 3.0
  var last_m = max(furthest * if lands.far is none { 3.0 } else { 1.15 }, terrain.cell_m)
  while last_m > terrain.cell_m and not terrain.has(point_ahead(antenna, 0.98 * last_m)) {
    last_m *= 0.98
  }

  first_m = 1.15 * min(landed.min() else 0.0, 0.0) - 0.03 * last_m

  var lowest = terrain.height_at(antenna.position), highest = antenna.altitude_m
  for x in 0..content_width {
    ground = terrain.height_at(point_ahead(antenna, at_pixel(x, content_width, first_m, last_m)))
    (lowest, highest) = (min(lowest, ground), max(highest, ground))
  }

  Plot {
    area: Area { left: margin, top, width: content_width, height: plot_height },
    first_m,
    last_m,
    bottom_m: lowest - 0.6 * (highest - lowest),  // The labels go here.
    top_m: highest + 0.15 * (highest - lowest),
  }
}

fn color_at(antenna: Antenna, terrain: Terrain, ahead_m: F64, altitude_m: F64) -> Color {
  point = point_ahead(antenna, ahead_m)
  if not terrain.has(point) { return canvas.white }
  if altitude_m <= terrain.height_at(point) { return ground_color }

  off_center = (antenna.altitude_m - altitude_m).atan2(ahead_m) - antenna.tilt.radians()
  is_in_beam = off_center.abs().to_degrees() <= antenna.model.vertical_width / 2.0
  if is_in_beam { beam_color } else { sky_color }
}

pub fn draw(edit page: Canvas, top: Int, antenna: Antenna, lands: Footprint, terrain: Terrain) {
  plot = Plot.fit(antenna, lands, terrain, top + title_height)
  page.paint(plot.area, (x, y) => {
    ahead_m = at_pixel(x, plot.area.width, plot.first_m, plot.last_m)
    color_at(antenna, terrain, ahead_m, at_pixel(y, plot.area.height, plot.top_m, plot.bottom_m))
  })

  unit = plot.spot_of(1.0, 0.0) - plot.spot_of(0.0, 1.0)
  stretch = (unit.y / unit.x).round_to(2)
  caption.write(
    edit page,
    spot(margin, top),
    "From the side, with heights drawn at {stretch} times the scale of distances",
  )

  head = plot.spot_of(0.0, antenna.altitude_m)
  page.line(head, plot.spot_of(0.0, terrain.height_at(antenna.position)), 4.0, ink)

  // Each label has a row of its own, since the landings may be close together.
  for row, (name, landing) in [
    ("Near edge", lands.near),
    ("Center", lands.center),
    ("Far edge", lands.far),
  ] {
    some(landed) = landing else continue
    end = plot.spot_of(landed.ahead_m, terrain.height_at(landed.point))
    label_top = F64(top + height - 66 + 21 * row)
    page.line(head, end, 1.2, ink)
    page.line(end, vec2(end.x, label_top + caption.size), 1.0, ink)
    draw_marker(edit page, end, frame.dot_diameter, ink)

    label = "{name}, {meters_text(landed.ahead_m)}"
    left = max(end.x - 8.0 - caption.width_of(label), F64(margin) + 4.0)
    caption.write(edit page, vec2(left, label_top), label)
  }

  draw_marker(edit page, head, frame.mast_diameter, ink)
}
