// The part of a picture that shows the ground from above, with north at the top.
import vectors { vec2 }
import ./canvas { Area, Canvas, Color, Spot, rgb, white }
import ./lettering { Pen }
import ./terrain { Neighbors, Point, Terrain }

pub const margin = 30
pub const content_width = 1200
pub const page_width = content_width + 2 * margin

pub const ink = rgb(0x1f2430)
pub const heading = Pen { size: 24.0, color: ink, thickness: 3.0 }
pub const caption = Pen { size: 13.0, color: ink }

pub fn spot(x: Int, y: Int) -> Spot { vec2(F64(x), F64(y)) }

// A rectangle of the map, from its south-west corner.
pub data Window { corner: Point, width_m: F64, depth_m: F64 }

pub fn Window.whole(terrain: Terrain) -> Window {
  Window {
    corner: Point { east: 0.0, north: 0.0 },
    width_m: terrain.width_m(),
    depth_m: terrain.depth_m(),
  }
}

pub data Frame { terrain: read Terrain, window: Window, area: Area, pixels_per_m: F64 }

// As large as fits the page's width and `max_height`, and centered.
pub fn Frame.fit(terrain: Terrain, window: Window, top: Int, max_height: Int) -> Frame {
  pixels_per_m = min(F64(content_width) / window.width_m, F64(max_height) / window.depth_m)
  width = (window.width_m * pixels_per_m).round().to_int_clamped(1, content_width)
  height = (window.depth_m * pixels_per_m).round().to_int_clamped(1, max_height)
  Frame {
    terrain,
    window,
    area: Area { left: (page_width - width) / 2, top, width, height },
    pixels_per_m,
  }
}

pub fn Frame.bottom(self) -> Int { @area.top + @area.height }

pub fn Frame.spot_of(self, point: Point) -> Spot {
  offset = vec2(point.east - @window.corner.east, @window.corner.north - point.north)
  spot(@area.left, @bottom()) + offset.scale(@pixels_per_m)
}

// x and y count pixels within the frame.
fn Frame.point_at(self, x: Int, y: Int) -> Point {
  Point {
    east: @window.corner.east + (F64(x) + 0.5) / F64(@area.width) * @window.width_m,
    north: @window.corner.north + (1.0 - (F64(y) + 0.5) / F64(@area.height)) * @window.depth_m,
  }
}

// The column of the grid that each column of pixels shows.
pub fn Frame.grid_columns(self) -> List<Size> {
  List.filled_by(@area.width, x => @terrain.column_at(@point_at(x, 0).east))
}

// The row of the grid that each row of pixels shows.
pub fn Frame.grid_rows(self) -> List<Size> {
  List.filled_by(@area.height, y => @terrain.row_at(@point_at(0, y).north))
}

// Gives each pixel its location's color, shaded as if the sun were in the north-west.
pub inline fn Frame.paint(self, edit page: Canvas, color_of: pure fn(Size) -> Color) {
  step = @terrain.cell_m
  (own_columns, own_rows) = (@grid_columns(), @grid_rows())
  columns = List.filled_by(@area.width, x => {
    east = @point_at(x, 0).east
    PixelColumn {
      own: own_columns[x],
      toward_sun: @terrain.columns_around(east - step),
      away: @terrain.columns_around(east + step),
    }
  })

  page.paint_rows(@area, (y, edit pixels) => {
    north = @point_at(0, y).north
    first = own_rows[y] * @terrain.heights.columns
    for x, column in columns {
      color = color_of(first + column.own)
      edit pixel = pixels[3 * x..][..3]
      (pixel[0], pixel[1], pixel[2]) = (color.red, color.green, color.blue)
    }

    shade(edit pixels, @terrain, north, columns)
  })
}

// The columns of the grid that a column of pixels takes its colors and its shading from.
data PixelColumn { own: Size, toward_sun: Neighbors, away: Neighbors }

simd fn shade(edit pixels: [u8], terrain: Terrain, north: F64, columns: [PixelColumn]) {
  require pixels.size == 3 * columns.size

  step = terrain.cell_m
  toward_sun = terrain.section(terrain.rows_around(north + step))
  away = terrain.section(terrain.rows_around(north - step))

  // Each pixel's light is stored for each of its bytes, so that the second loop is a simple one.
  var lights = List.filled(pixels.size, 0.0)
  for x, column in columns {
    rise = away.height(column.away) - toward_sun.height(column.toward_sun)
    lights[3 * x..][..3].fill(0.6 * rise / step)
  }

  for i, edit channel in pixels {
    strength = if lights[i].abs() < 0.3 { lights[i].abs() } else { 0.3 }
    channel = canvas.mix_channel(channel, if lights[i] > 0.0 { 255 } else { 0 }, strength)
  }
}

// Draws the border of a region, to the pixel. `holds` says which of some points are inside it.
pub fn Frame.outline(self, edit page: Canvas, holds: fn([Point]) -> List<Bool>) {
  var to_north = holds(@points_in_row(0))
  for y in 1..@area.height {
    here = holds(@points_in_row(y))
    for x in 1..@area.width {
      if here[x] != here[x - 1] or here[x] != to_north[x] {
        page.dot(spot(@area.left + x, @area.top + y), 2.0, ink)
      }
    }

    to_north = here
  }
}

// Draws the borders between regions, one pixel wide. `regions_along(easts, north)` numbers the
// region of each point of a line from west to east.
pub fn Frame.draw_borders(
  self,
  edit page: Canvas,
  color: Color,
  regions_along: fn([F64], F64) -> List<u32>,
) {
  easts = @points_in_row(0).map(point => point.east)
  var to_north = regions_along(easts, @point_at(0, 0).north)
  for y in 0..@area.height {
    here = regions_along(easts, @point_at(0, y).north)
    page.tint(Area { ..@area, top: @area.top + y, height: 1 }, color, (x, _) => {
      if here[x] != to_north[x] or (x > 0 and here[x] != here[x - 1]) { 1.0 } else { 0.0 }
    })

    to_north = here
  }
}

fn Frame.points_in_row(self, y: Int) -> List<Point> {
  List.filled_by(@area.width, x => @point_at(x, y))
}

// A bar of a round length, just below the frame, and the text beside it.
data Scale { left: Spot, right: Spot, text_corner: Spot, text: Text }

fn Frame.scale(self) -> Scale {
  meters = round_length(200.0 / @pixels_per_m)
  left = spot(@area.left, @bottom() + 16)
  right = left + vec2(meters * @pixels_per_m, 0.0)
  Scale { left, right, text_corner: right + vec2(10.0, -6.5), text: "{meters.round_to(3)} m" }
}

pub fn Frame.draw_scale(self, edit page: Canvas) {
  scale = @scale()
  page.line(scale.left, scale.right, 3.0, ink)
  caption.write(edit page, scale.text_corner, scale.text)
}

pub fn Frame.scale_area(self) -> Area {
  scale = @scale()
  end = scale.text_corner + caption.size_of(scale.text)
  Area.between(vec2(scale.left.x, scale.text_corner.y) - caption.reach(), end + caption.reach())
}

// The largest length up to `limit` that is 1, 2 or 5 times a power of ten.
fn round_length(limit: F64) -> F64 {
  power = F64(10).pow(limit.log10().floor())
  power * if limit >= 5.0 * power { 5.0 } else if limit >= 2.0 * power { 2.0 } else { 1.0 }
}

expect [1.0, 19.9, 200.0, 999.0].map(limit => round_length(limit)) == [1.0, 10.0, 200.0, 500.0]

// Every picture marks a mast, the spot where a beam lands and a required place at these sizes.
pub const mast_diameter = 12.0
pub const dot_diameter = 7.0
pub const place_diameter = 16.0

// The white around a marker is this wide.
pub const marker_rim = 2.0

pub fn draw_marker(edit page: Canvas, center: Spot, diameter: F64, color: Color) {
  page.dot(center, diameter + 2.0 * marker_rim, white)
  page.dot(center, diameter, color)
}

// Draws a legend's entry, and returns where the next one in its row begins.
pub fn draw_key(edit page: Canvas, corner: Spot, color: Color, text: Str) -> Spot {
  page.dot(corner + vec2(8.0, 6.5), 16.0, color)
  label_key(edit page, corner, text)
}

// The same, for an entry whose symbol has been drawn already.
pub fn label_key(edit page: Canvas, corner: Spot, text: Str) -> Spot {
  caption.write(edit page, corner + vec2(24.0, 0.0), text)
  corner + vec2(caption.width_of(text) + 52.0, 0.0)
}
