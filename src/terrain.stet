// The ground: where each location is, and how high. A location is the center of a grid cell, and is
// known by its index in the grid.
import ./grid { Grid }

// Meters from the map's south-west corner.
pub data Point { east: F64, north: F64 }

pub data Terrain { heights: Grid<F32>, cell_m: F64 }

pub fn Terrain.width_m(self) -> F64 { F64(@heights.columns) * @cell_m }
pub fn Terrain.depth_m(self) -> F64 { F64(@heights.rows) * @cell_m }

// Rounding can put a point that's on the edge a hair outside it.
const edge_slack_m = 1e-6

pub fn Terrain.has(self, point: Point) -> Bool {
  -edge_slack_m <= point.east <= @width_m() + edge_slack_m
    and -edge_slack_m <= point.north <= @depth_m() + edge_slack_m
}

pub fn Terrain.locations(self) -> List<Size> { List.filled_by(@heights.cells.size, i => i) }

pub fn Terrain.center_of(self, location: Size) -> Point {
  Point {
    east: @east_of(location % @heights.columns),
    north: @north_of(location / @heights.columns),
  }
}

pub fn Terrain.east_of(self, column: Size) -> F64 { (F64(column) + 0.5) * @cell_m }
pub fn Terrain.north_of(self, row: Size) -> F64 { (F64(@heights.rows - row) - 0.5) * @cell_m }

// A point on a border belongs to the cell to its north or east, if there is one.
pub fn Terrain.location_at(self, point: Point) -> Size {
  require @has(point)

  column = (point.east / @cell_m).to_int_clamped(0, @heights.columns - 1)
  rows_to_south = (point.north / @cell_m).to_int_clamped(0, @heights.rows - 1)
  (@heights.rows - 1 - rows_to_south) * @heights.columns + column
}

// The ground slopes evenly between locations, and stays level beyond the outermost ones.
pub fn Terrain.height_at(self, point: Point) -> F64 {
  (left, right, across) = neighbors(point.east / @cell_m, @heights.columns)
  (top, bottom, down) = neighbors((@depth_m() - point.north) / @cell_m, @heights.rows)
  upper = mix(@heights.at(left, top), @heights.at(right, top), across)
  lower = mix(@heights.at(left, bottom), @heights.at(right, bottom), across)
  mix(upper, lower, down)
}

// The ground is no higher than this in the rectangle that has these corners, apart from rounding.
pub fn Terrain.highest_between(self, a: Point, b: Point) -> F64 {
  (left, _, _) = neighbors(min(a.east, b.east) / @cell_m, @heights.columns)
  (_, right, _) = neighbors(max(a.east, b.east) / @cell_m, @heights.columns)
  (top, _, _) = neighbors((@depth_m() - max(a.north, b.north)) / @cell_m, @heights.rows)
  (_, bottom, _) = neighbors((@depth_m() - min(a.north, b.north)) / @cell_m, @heights.rows)

  var highest = @heights.at(left, top)
  for row in top..=bottom {
    for column in left..=right { highest = max(highest, @heights.at(column, row)) }
  }

  highest
}

// Returns the two cells whose centers are on either side of `position`, which is measured in cells,
// and how far it is from the first to the second.
fn neighbors(position: F64, count: Size) -> (Int, Int, F64) {
  from_first_center = (position - 0.5).clamp(0.0, F64(count - 1))
  first = from_first_center.to_int_clamped(0, count - 1)
  (first, min(first + 1, count - 1), from_first_center - F64(first))
}

fn mix(from: F64, to: F64, share: F64) -> F64 { from + (to - from) * share }
