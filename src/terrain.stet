// The ground: where each location is, and how high. A location is the center of a grid cell, and is
// known by its index in the grid.
import ./grid { Grid }

// Meters from the map's south-west corner.
pub data Point { east: F64, north: F64 }

pub data Terrain { heights: Grid<F32>, cell_m: F64 }

pub fn Terrain.width_m(self) -> F64 { F64(@heights.columns) * @cell_m }
pub fn Terrain.depth_m(self) -> F64 { F64(@heights.rows) * @cell_m }

// Rounding can put a point that's on the edge of the map, or of a cell, a hair outside it.
const edge_slack_m = 1e-6

pub fn Terrain.has(self, point: Point) -> Bool {
  -edge_slack_m <= point.east <= @width_m() + edge_slack_m
    and -edge_slack_m <= point.north <= @depth_m() + edge_slack_m
}

pub fn Terrain.locations(self) -> List<Size> { List.filled_by(@heights.cells.size, i => i) }

pub fn Terrain.center_of(self, location: Size) -> Point {
  Point {
    east: @east_of(location % @heights.columns),
    north: @north_of(location / @heights.columns),
  }
}

pub fn Terrain.east_of(self, column: Size) -> F64 { (F64(column) + 0.5) * @cell_m }
pub fn Terrain.north_of(self, row: Size) -> F64 { (F64(@heights.rows - row) - 0.5) * @cell_m }

// A point on a border belongs to the cell to its north or east, if there is one.
pub fn Terrain.location_at(self, point: Point) -> Size {
  require @has(point)

  @row_at(point.north) * @heights.columns + @column_at(point.east)
}

pub fn Terrain.column_at(self, east: F64) -> Size { @cells_before(east, @heights.columns) }

pub fn Terrain.row_at(self, north: F64) -> Size {
  @heights.rows - 1 - @cells_before(north, @heights.rows)
}

fn Terrain.cells_before(self, meters: F64, count: Size) -> Size {
  ((meters + edge_slack_m) / @cell_m).to_int_clamped(0, count - 1)
}

// The ground slopes evenly between locations, and stays level beyond the outermost ones.
pub fn Terrain.height_at(self, point: Point) -> F64 {
  @section(@rows_around(point.north)).height(@columns_around(point.east))
}

// The two columns or rows whose centers are on either side of a point, and how far it is from the
// first to the second.
pub data Neighbors { first: Size, second: Size, share: F64 }

pub fn Terrain.columns_around(self, east: F64) -> Neighbors {
  neighbors(east / @cell_m, @heights.columns)
}

pub fn Terrain.rows_around(self, north: F64) -> Neighbors {
  neighbors((@depth_m() - north) / @cell_m, @heights.rows)
}

// The ground along a line from west to east.
pub type Section { upper: [F32], lower: [F32], share: F64 }

pub inline fn Terrain.section(self, rows: Neighbors) -> Section {
  Section { upper: @heights.row(rows.first), lower: @heights.row(rows.second), share: rows.share }
}

pub inline fn Section.height(self, columns: Neighbors) -> F64 {
  upper = mix(@upper[columns.first], @upper[columns.second], columns.share)
  lower = mix(@lower[columns.first], @lower[columns.second], columns.share)
  mix(upper, lower, @share)
}

// The ground is no higher than this in the rectangle that has these corners, apart from rounding.
pub fn Terrain.highest_between(self, a: Point, b: Point) -> F64 {
  (left, right) =
    (@columns_around(min(a.east, b.east)).first, @columns_around(max(a.east, b.east)).second)
  (top, bottom) =
    (@rows_around(max(a.north, b.north)).first, @rows_around(min(a.north, b.north)).second)
  var highest = @heights.at(left, top)
  for row in top..=bottom {
    for column in left..=right { highest = max(highest, @heights.at(column, row)) }
  }

  highest
}

// `position` is measured in cells.
fn neighbors(position: F64, count: Size) -> Neighbors {
  from_first_center = (position - 0.5).clamp(0.0, F64(count - 1))
  first = from_first_center.to_int_clamped(0, count - 1)
  Neighbors { first, second: min(first + 1, count - 1), share: from_first_center - F64(first) }
}

fn mix(from: F64, to: F64, share: F64) -> F64 { from + (to - from) * share }
