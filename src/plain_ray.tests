// Finds where a ray meets the ground by solving for it over every cell of the map. It shares no
// code with src/footprint.stet, or with the way that src/terrain.stet finds a height.
import ./scene { Antenna }
import ./terrain { Terrain }

// A unit vector.
pub data Direction { east: F64, north: F64, up: F64 }

// `up` and `right` are degrees from the beam's center, in the antenna's own frame.
pub fn direction(antenna: Antenna, up: F64, right: F64) -> Direction {
  (level, above) = rotated(1.0, 0.0, up)
  (along, aside) = rotated(level, 0.0, right)
  (ahead, rise) = rotated(along, above, -F64(antenna.tilt.degrees.units) / 100.0)
  (north, east) = rotated(ahead, aside, antenna.azimuth)
  Direction { east, north, up: rise }
}

// Turns a vector from its first axis toward its second.
fn rotated(x: F64, y: F64, degrees: F64) -> (F64, F64) {
  (sin, cos) = (degrees.to_radians().sin(), degrees.to_radians().cos())
  (x * cos - y * sin, x * sin + y * cos)
}

// The ground is raised by `extra_m`, and so is each edge of the map moved out.
pub fn length_to_ground(
  antenna: Antenna,
  direction: Direction,
  terrain: Terrain,
  extra_m: F64,
) -> F64? {
  (columns, rows, cell_m) = (terrain.heights.columns, terrain.heights.rows, terrain.cell_m)
  x = Track { start: antenna.position.east / cell_m - 0.5, rate: direction.east / cell_m }
  y = Track { start: antenna.position.north / cell_m - 0.5, rate: direction.north / cell_m }
  rim = 0.5 + extra_m / cell_m

  // Each square has four locations at its corners, and (i, j) is the south-west one.
  var lengths = List<F64>()
  for i in -1..columns {
    (x_from, x_to) = x.within(max(F64(i), -rim), min(F64(i + 1), F64(columns - 1) + rim))
    for j in -1..rows {
      (y_from, y_to) = y.within(max(F64(j), -rim), min(F64(j + 1), F64(rows - 1) + rim))
      (from, to) = (max(max(x_from, y_from), 0.0), min(x_to, y_to))
      if from > to { continue }

      // The ground is base + per_a × a + per_b × b + twist × a × b, where a and b go from 0 to 1.
      base = height(terrain, i, j)
      (per_a, per_b) = (height(terrain, i + 1, j) - base, height(terrain, i, j + 1) - base)
      twist = height(terrain, i + 1, j + 1) - base - per_a - per_b
      (a, b) = (x.start + from * x.rate - F64(i), y.start + from * y.rate - F64(j))
      ground = base + per_a * a + per_b * b + twist * a * b + extra_m
      further = first_zero(
        antenna.altitude_m + from * direction.up - ground,
        direction.up - (per_a + twist * b) * x.rate - (per_b + twist * a) * y.rate,
        -twist * x.rate * y.rate,
      ) else continue
      if from + further <= to { lengths.push(from + further) }
    }
  }

  lengths.min()
}

// How a ray moves along one axis, in cells from the first location.
data Track { start: F64, rate: F64 }

// The lengths between which it's from `low` to `high`.
fn Track.within(self, low: F64, high: F64) -> (F64, F64) {
  if @rate == 0.0 {
    return (0.0, if low <= @start <= high { F64.infinity() } else { -1.0 })
  }

  (a, b) = ((low - @start) / @rate, (high - @start) / @rate)
  (min(a, b), max(a, b))
}

// Rows are counted from the south here, and the outermost heights go on beyond the grid.
fn height(terrain: Terrain, column: Int, row: Int) -> F64 {
  (columns, rows) = (terrain.heights.columns, terrain.heights.rows)
  terrain.heights.cells[
    (rows - 1 - row.clamp(0, rows - 1)) * columns + column.clamp(0, columns - 1)
  ]
}

// The least t from 0 on at which constant + linear × t + square × t² is 0 or less.
fn first_zero(constant: F64, linear: F64, square: F64) -> F64? {
  if constant <= 0.0 { return 0.0 }

  discriminant = linear * linear - 4.0 * square * constant
  if discriminant < 0.0 or discriminant.sqrt() <= linear { return none }
  2.0 * constant / (discriminant.sqrt() - linear)
}
