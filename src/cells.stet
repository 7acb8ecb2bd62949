// The masts' cells. A location is in a mast's cell if that mast is at most the overlap farther from
// it than the nearest mast is, so it may be in several.
import ./packed { Packed }
import ./scene { Scene }
import ./terrain { Point }

// Masts are known by their antennas, so one that has none isn't here.
pub type Cells {
  masts: List<Point>,  // Each antenna's.
  nearest: Packed,     // For each location, an antenna on its nearest mast.
  easts: List<F64>,    // Each column's.
  norths: List<F64>,   // Each row's.
  overlap_m: F64,
}

// Rounding can make two equal distances differ, but by less than this part of the map's size.
const rounding = 1e-14

pub fn Cells.of(scene: Scene, overlap_m: F64) -> Cells {
  terrain = scene.terrain
  masts = scene.antennas.map(antenna => antenna.position)
  easts = List.filled_by(terrain.heights.columns, column => terrain.east_of(column))
  norths = List.filled_by(terrain.heights.rows, row => terrain.north_of(row))

  var nearest = Packed(terrain.heights.cells.size, u32(masts.size - 1))
  is_wide = nearest.is_wide
  nearest.parallel_chunks(easts.size, (first, edit row) => {
    packed.put(edit row, is_wide, 0, nearest_along(masts, easts, norths[first / easts.size]))
  })

  slack_m = rounding * (terrain.width_m() + terrain.depth_m())
  Cells { masts, nearest, easts, norths, overlap_m: overlap_m + slack_m }
}

// Whether a location is in the cell of an antenna's mast.
pub fn Cells.has(self, antenna: Size, location: Size) -> Bool {
  (own, nearest) = (@masts[antenna], @masts[@nearest.at(location)])
  if own == nearest { return true }

  center = Point { east: @easts[location % @easts.size], north: @norths[location / @easts.size] }
  squared_distance(own, center).sqrt() - squared_distance(nearest, center).sqrt() <= @overlap_m
}

// For each point of a line from west to east, the position of the first of its nearest masts.
pub simd fn nearest_along(masts: [Point], easts: [F64], north: F64) -> List<u32> {
  var nearest = List.filled(easts.size, u32(0)), least = List.filled(easts.size, F64.infinity())
  for position, mast in masts {
    if position > 0 and mast == masts[position - 1] { continue }

    number = u32(position)
    for i, east in easts {
      squared = squared_distance(mast, Point { east, north })
      nearest[i] = if squared < least[i] { number } else { nearest[i] }
      least[i] = if squared < least[i] { squared } else { least[i] }
    }
  }

  nearest
}

inline fn squared_distance(a: Point, b: Point) -> F64 {
  (east, north) = (a.east - b.east, a.north - b.north)
  east * east + north * north
}
