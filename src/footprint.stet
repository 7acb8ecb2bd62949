// Where a beam's center and its half-power edges first meet the ground.
import ./grid
import ./scene { Antenna }
import ./terrain { Point, Terrain }
import ./tilts { Tilt }

// `ahead_m` is measured on the map along the azimuth, and is negative behind the mast. `aside_m` is
// at right angles to that, and is negative to the left.
pub data Landing { point: Point, ahead_m: F64, aside_m: F64 }

// Each is none if its ray leaves the map before it meets the ground.
pub data Footprint {
  near: Landing?,
  center: Landing?,
  far: Landing?,
  left: Landing?,
  right: Landing?,
}

pub fn of(antenna: Antenna, tilt: Tilt, terrain: Terrain) -> Footprint {
  half_height = (antenna.model.vertical_width / 2.0).to_radians()

  // A beam reaches furthest to the side at a right angle. Past that, its edges close in again.
  half_width = min(antenna.model.horizontal_width / 2.0, 90.0).to_radians()
  Footprint {
    near: landing(antenna, tilt.radians() + half_height, 0.0, terrain),
    center: center(antenna, tilt, terrain),
    far: landing(antenna, tilt.radians() - half_height, 0.0, terrain),
    left: landing(antenna, tilt.radians(), -half_width, terrain),
    right: landing(antenna, tilt.radians(), half_width, terrain),
  }
}

pub fn center(antenna: Antenna, tilt: Tilt, terrain: Terrain) -> Landing? {
  landing(antenna, tilt.radians(), 0.0, terrain)
}

pub fn Footprint.width_m(self) -> F64? {
  (left, right) = (try @left, try @right)
  right.aside_m - left.aside_m
}

// Follows the ray that's tilted `down` and then turned `right`, both in radians.
fn landing(antenna: Antenna, down: F64, right: F64, terrain: Terrain) -> Landing? {
  (ahead, aside) = (right.cos() * down.cos(), right.sin())
  azimuth = antenna.azimuth.to_radians()
  ray = Ray {
    start: antenna.position,
    altitude_m: antenna.altitude_m,
    east: ahead * azimuth.sin() + aside * azimuth.cos(),
    north: ahead * azimuth.cos() - aside * azimuth.sin(),
    up: -right.cos() * down.sin(),
  }

  length = try ray.length_to_ground(terrain)
  Landing { point: ray.point_at(length), ahead_m: length * ahead, aside_m: length * aside }
}

// `east`, `north` and `up` make a unit vector.
data Ray { start: Point, altitude_m: F64, east: F64, north: F64, up: F64 }

fn Ray.point_at(self, length: F64) -> Point {
  Point { east: @start.east + length * @east, north: @start.north + length * @north }
}

// How far the ray is above the ground.
fn Ray.clearance(self, length: F64, terrain: Terrain) -> F64 {
  @altitude_m + length * @up - terrain.height_at(@point_at(length))
}

// A step crosses a cell's width of the map. A ray that's nearly upright crosses none, so it's
// followed as if it leaned a little.
fn Ray.step(self, terrain: Terrain) -> F64 { terrain.cell_m / max(@east.hypot(@north), 0.001) }

fn Ray.may_land_after(self, length: F64, terrain: Terrain) -> Bool {
  terrain.has(@point_at(length)) and (@up <= 0.0 or length * @up < highest_climb_m)
}

fn Ray.length_to_ground(self, terrain: Terrain) -> F64? {
  step = @step(terrain)
  var from = 0.0
  while @may_land_after(from, terrain) {
    to = from + step
    lowest_m = @altitude_m + min(from * @up, to * @up)
    is_clear = lowest_m > terrain.highest_between(@point_at(from), @point_at(to)) + 1e-6
    if not is_clear and @contact_in_step(from, to, terrain) is some(length) {
      return if terrain.has(@point_at(length)) { length } else { none }
    }

    from = to
  }

  none
}

// The ground only has creases along a column or a row of locations, and a step passes at most one
// of each. Cutting it there finds a crest however thinly the ray cuts it.
fn Ray.contact_in_step(self, from: F64, to: F64, terrain: Terrain) -> F64? {
  column = crease_between(from, to, @start.east, @east, terrain.cell_m)
  row = crease_between(from, to, @start.north, @north, terrain.cell_m)
  cuts = [from, min(column, row), max(column, row), to]
  for i in 1..cuts.size {
    lowest = @lowest_between(cuts[i - 1], cuts[i], terrain)
    if @clearance(lowest, terrain) <= 0.0 { return @crossing(cuts[i - 1], lowest, terrain) }
  }

  none
}

// The length at which `start + length * rate` is in the middle of a cell, or else `to`.
fn crease_between(from: F64, to: F64, start: F64, rate: F64, cell_m: F64) -> F64 {
  first = ((start + from * rate) / cell_m - 0.5).floor()
  last = ((start + to * rate) / cell_m - 0.5).floor()
  if first == last { return to }
  (((max(first, last) + 0.5) * cell_m - start) / rate).clamp(from, to)
}

// Between creases the clearance is a parabola. If it doesn't dip, and is above 0 at `from`, only
// `to` can be underground.
fn Ray.lowest_between(self, from: F64, to: F64, terrain: Terrain) -> F64 {
  middle = (from + to) / 2.0
  (first, last) = (@clearance(from, terrain), @clearance(to, terrain))
  dip = first + last - 2.0 * @clearance(middle, terrain)
  if dip <= 0.0 { return to }
  (middle + (to - from) * (first - last) / (4.0 * dip)).clamp(from, to)
}

// No ground is this far above any antenna.
const highest_climb_m = grid.highest_m - grid.lowest_m

// Narrows down where the ray enters the ground, between a length above it and one below.
fn Ray.crossing(self, above: F64, below: F64, terrain: Terrain) -> F64 {
  var low = above, high = below
  for _ in 0..54 {
    middle = (low + high) / 2.0
    if @clearance(middle, terrain) <= 0.0 { high = middle } else { low = middle }
  }

  high
}
