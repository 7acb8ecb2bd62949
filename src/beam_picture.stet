// Draws what one antenna's beam widths mean on the ground.
import ./beam { Beam }
import ./canvas { Canvas, Color, rgb }
import ./footprint { Footprint }
import ./frame { Frame, Window, caption, draw_key, draw_marker, heading, ink, margin, spot }
import ./report { landing_text, meters_text }
import ./scene { Antenna, Scene }
import ./side_view
import ./terrain { Point, Terrain }

const map_top = 100
const max_map_height = 600

pub fn draw(scene: Scene, antenna: Antenna) -> Canvas {
  lands = footprint.of(antenna, antenna.tilt, scene.terrain)
  source = Beam.of(antenna, scene.radio)
  pattern = source.pattern(antenna.tilt, scene.terrain)
  window = window_around(antenna, lands, pattern.is_in_beam, scene.terrain)
  view = Frame.fit(scene.terrain, window, map_top, max_map_height)
  side_top = view.bottom() + 116
  var page = Canvas(frame.page_width, side_top + side_view.height + margin)

  draw_heading(edit page, antenna, lands)
  least_dbm = scene.radio.least_usable_dbm()
  view.paint(edit page, at => band_color(band_of(F64(pattern.dbm[at]) - least_dbm)))
  view.outline(edit page, points => source.holds(antenna.tilt, scene.terrain, points))
  view.draw_scale(edit page)
  draw_marker(edit page, view.spot_of(antenna.position), frame.mast_diameter, ink)
  if lands.center is some(center) {
    draw_marker(edit page, view.spot_of(center.point), frame.dot_diameter, ink)
    page.line(view.spot_of(antenna.position), view.spot_of(center.point), 2.0, ink)
  }

  draw_legend(edit page, view.bottom() + 44, least_dbm)
  side_view.draw(edit page, side_top, antenna, lands, scene.terrain)
  page
}

fn draw_heading(edit page: Canvas, antenna: Antenna, lands: Footprint) {
  widths = "{antenna.model.horizontal_width}° by {antenna.model.vertical_width}°"
  title = "{heading.shortened(antenna.name, 500.0)}: a {widths} beam, tilted {antenna.tilt}"
  heading.write(edit page, spot(margin, 24), title)
  caption.write(
    edit page,
    spot(margin, 70),
    "Near edge: {landing_text(lands.near)}.   Center: {landing_text(lands.center)}.   "
      + "Far edge: {landing_text(lands.far)}.   Width: {meters_text(lands.width_m())}.",
  )
}

// The part of the map that has the mast and its beam, with some room around. A small beam may fall
// between locations, so this goes by its landings too.
fn window_around(
  antenna: Antenna,
  lands: Footprint,
  is_in_beam: [Bool],
  terrain: Terrain,
) -> Window {
  var points: List<Point> = [antenna.position]
  for landing in [lands.near, lands.center, lands.far, lands.left, lands.right] {
    if landing is some(landed) { points.push(landed.point) }
  }

  for location, is_inside in is_in_beam {
    if is_inside { points.push(terrain.center_of(location)) }
  }

  if points.size == 1 { return Window.whole(terrain) }

  var low = antenna.position, high = antenna.position
  for point in points {
    low = Point { east: min(low.east, point.east), north: min(low.north, point.north) }
    high = Point { east: max(high.east, point.east), north: max(high.north, point.north) }
  }

  aspect = F64(frame.content_width) / F64(max_map_height)
  depth = 1.3 * max(high.north - low.north, (high.east - low.east) / aspect) + 4.0 * terrain.cell_m
  (west, width_m) = centered_within((low.east + high.east) / 2.0, depth * aspect, terrain.width_m())
  (south, depth_m) = centered_within((low.north + high.north) / 2.0, depth, terrain.depth_m())
  Window { corner: Point { east: west, north: south }, width_m, depth_m }
}

// Returns the start and length of a stretch around `middle`, moved or cut to fit in `0..limit`.
fn centered_within(middle: F64, length: F64, limit: F64) -> (F64, F64) {
  fitted = min(length, limit)
  ((middle - fitted / 2.0).clamp(0.0, limit - fitted), fitted)
}

// The first is for a signal that's too weak, and each of the others is for the next 10 dB.
const band_colors = [0xdedcd8, 0xdcecf7, 0xb9e0e6, 0xbfe3b4, 0xeeeb9c, 0xfbd277, 0xf7a556, 0xea7448]
const band_db = 10.0

fn band_of(db_over_minimum: F64) -> Int {
  (db_over_minimum / band_db + 1.0).floor().to_int_clamped(0, band_colors.size - 1)
}

fn band_color(band: Int) -> Color { rgb(u32(band_colors[band])) }

fn draw_legend(edit page: Canvas, top: Int, least_dbm: F64) {
  var next = draw_key(edit page, spot(margin, top), band_color(0), "Too weak")
  for band in 1..band_colors.size {
    from_dbm = least_dbm + band_db * F64(band - 1)
    next = draw_key(edit page, next, band_color(band), "{from_dbm.round_to(1)} dBm")
  }

  caption.write(
    edit page,
    spot(margin, top + 26),
    "Each color starts at its signal strength. The outline is the ground inside the half-power beam.",
  )
}
