// Where a beam's center and its half-power edges first meet the ground.
import ./grid
import ./scene { Antenna }
import ./terrain { Point, Terrain }
import ./tilts { Tilt }

// `ahead_m` is measured on the map along the azimuth, and is negative behind the mast.
pub data Landing { point: Point, ahead_m: F64 }

// Each is none if its ray leaves the map before it meets the ground.
pub data Footprint { near: Landing?, center: Landing?, far: Landing?, width_m: F64? }

pub fn of(antenna: Antenna, tilt: Tilt, terrain: Terrain) -> Footprint {
  half_height = (antenna.model.vertical_width / 2.0).to_radians()
  Footprint {
    near: landing(antenna, tilt.radians() + half_height, 0.0, terrain),
    center: center(antenna, tilt, terrain),
    far: landing(antenna, tilt.radians() - half_height, 0.0, terrain),
    width_m: width(antenna, tilt, terrain),
  }
}

pub fn center(antenna: Antenna, tilt: Tilt, terrain: Terrain) -> Landing? {
  landing(antenna, tilt.radians(), 0.0, terrain)
}

// The distance between the points where the beam's left and right edges land.
fn width(antenna: Antenna, tilt: Tilt, terrain: Terrain) -> F64? {
  half_width = (antenna.model.horizontal_width / 2.0).to_radians()
  left = try landing(antenna, tilt.radians(), -half_width, terrain)
  right = try landing(antenna, tilt.radians(), half_width, terrain)
  (right.point.east - left.point.east).hypot(right.point.north - left.point.north)
}

// Follows the ray that's tilted `down` and then turned `right`, both in radians.
fn landing(antenna: Antenna, down: F64, right: F64, terrain: Terrain) -> Landing? {
  (ahead, aside) = (right.cos() * down.cos(), right.sin())
  azimuth = antenna.azimuth.to_radians()
  ray = Ray {
    start: antenna.position,
    altitude_m: antenna.altitude_m,
    east: ahead * azimuth.sin() + aside * azimuth.cos(),
    north: ahead * azimuth.cos() - aside * azimuth.sin(),
    up: -right.cos() * down.sin(),
  }

  length = try ray.length_to_ground(terrain)
  Landing { point: ray.point_at(length), ahead_m: length * ahead }
}

// `east`, `north` and `up` make a unit vector.
data Ray { start: Point, altitude_m: F64, east: F64, north: F64, up: F64 }

fn Ray.point_at(self, length: F64) -> Point {
  Point { east: @start.east + length * @east, north: @start.north + length * @north }
}

fn Ray.is_underground(self, length: F64, terrain: Terrain) -> Bool {
  @altitude_m + length * @up <= terrain.height_at(@point_at(length))
}

// A ray can miss a crest that it cuts for less than one step.
const steps_per_cell = 16

// A ray that's nearly upright crosses no cell, so it's followed as if it leaned a little.
fn Ray.step(self, terrain: Terrain) -> F64 {
  terrain.cell_m / F64(steps_per_cell) / max(@east.hypot(@north), 0.001)
}

fn Ray.may_land_after(self, length: F64, terrain: Terrain) -> Bool {
  terrain.has(@point_at(length)) and (@up <= 0.0 or length * @up < highest_climb_m)
}

fn Ray.length_to_ground(self, terrain: Terrain) -> F64? {
  step = @step(terrain)
  var above = 0.0
  while @may_land_after(above, terrain) {
    // A cell's worth of steps are skipped if the ray is above all the ground nearby. They're still
    // added one by one, so that the later ones round as they would have.
    var further = copy above
    for _ in 0..steps_per_cell { further += step }

    lowest_m = @altitude_m + min(above * @up, further * @up)
    if lowest_m > terrain.highest_between(@point_at(above), @point_at(further)) + 1e-6 {
      above = further
      continue
    }

    for _ in 0..steps_per_cell {
      if not @may_land_after(above, terrain) { return none }
      if @is_underground(above + step, terrain) {
        length = @crossing(above, above + step, terrain)
        return if terrain.has(@point_at(length)) { length } else { none }
      }

      above += step
    }
  }

  none
}

// No ground is this far above any antenna.
const highest_climb_m = grid.highest_m - grid.lowest_m

// Narrows down where the ray enters the ground, between a length above it and one below.
fn Ray.crossing(self, above: F64, below: F64, terrain: Terrain) -> F64 {
  var low = above, high = below
  for _ in 0..50 {
    middle = (low + high) / 2.0
    if @is_underground(middle, terrain) { high = middle } else { low = middle }
  }

  high
}
