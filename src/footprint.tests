import random
import ./plain_ray
import ./samples { any_scene, panel, terrain_of, tilt_of }

fn plain() -> Terrain { terrain_of(10, 10, 400.0, (_, _) => 0) }

fn footprint_at(degrees: tilts.Angle, azimuth: F64, terrain: Terrain) -> Footprint {
  of(panel(2000.0, 2000.0, azimuth, tilt_of(degrees)), tilt_of(degrees), terrain)
}

fn distances(footprint: Footprint) -> List<Text> {
  [footprint.near, footprint.center, footprint.far].map(landing => {
    landing.map(it => it.ahead_m.to_fixed(1)) else "none"
  })
}

test "on a plain, a ray lands at the height divided by the tangent of its angle" {
  footprint = footprint_at(6, each(0.0, 45.0, 200.0, -90.0), plain())
  expect distances(footprint) == ["170.1", "285.4", "859.1"]

  // That's twice the center's slant distance, times the tangent of half of 65°.
  expect footprint.width_m()?.to_fixed(1) == "365.7"
}

test "an azimuth is clockwise from north" {
  some(center) = footprint_at(45, 120.0, plain()).center else panic("it lands")
  expect (center.point.east.to_fixed(1), center.point.north.to_fixed(1)) == ("2026.0", "1985.0")
}

test "a ray that's level, rises or lands past the edge leaves the map" {
  expect distances(footprint_at(4, 0.0, plain())) == ["213.5", "429.0", "none"]
  expect distances(footprint_at(-90, 0.0, plain())) == ["none", "none", "none"]

  // The center would land 2,010 m away, which is just past the edge.
  high = Antenna { ..panel(2000.0, 2000.0, 0.0, tilt_of(45)), altitude_m: 2010.0 }
  expect of(high, high.tilt, plain()).center is none
}

test "a beam that points straight down lands on both sides of the mast" {
  footprint = footprint_at(90, 0.0, plain())
  expect distances(footprint) == ["-2.1", "0.0", "2.1"]
  expect footprint.width_m()?.to_fixed(1) == "38.2"
}

test "a beam that goes all the way round reaches off both sides of a plain" {
  var antenna = panel(2000.0, 2000.0, 0.0, tilt_of(each(-6, 0, 6)))
  antenna.model.horizontal_width = 360.0
  expect of(antenna, antenna.tilt, plain()).width_m() is none
}

test "on a plain, a wider beam is never shown as narrower" (degrees: tilts.Angle, azimuth: u8) {
  tilt = tilt_of(degrees, tilts.Range { low: -90, high: 90, step: 0.01 })
  var antenna = panel(1500.0, 2200.0, F64(azimuth), tilt)
  widths = List.filled_by(72, i => {
    antenna.model.horizontal_width = 5.0 * F64(i + 1)
    of(antenna, tilt, plain()).width_m() else F64.infinity()
  })

  expect widths.is_sorted()
}

test "a ridge stops even a rising ray, on its near slope" {
  // The slope starts 600 m east of the mast, and climbs 1 m in 2.
  ridge = terrain_of(10, 10, 400.0, (column, _) => if column == 7 { 200 } else { 0 })
  expect distances(footprint_at(0, 90.0, ridge)) == ["429.0", "660.0", "767.3"]
}

test "a ray that only just cuts a crest lands there, and one that only just clears it doesn't" {
  // The crest is 1,000 m east of the first mast and 30 m high, and the ground is level behind it.
  ridge = terrain_of(10, 10, 400.0, (column, _) => if column == 7 { 30 } else { 0 })
  var antenna = panel(2000.0 + F64(each(0..25)), 2000.0, 90.0, tilt_of(0))
  antenna.altitude_m = 29.97
  expect center(antenna, antenna.tilt, ridge)?.point.east.to_fixed(1) == "2999.6"

  antenna.altitude_m = 30.03
  expect center(antenna, antenna.tilt, ridge) is none
}

test "a ray lands on the hump that it crosses between two hilltops" {
  // From the south-west center to the north-east one, the ground is 120 × s × (1 - s) high.
  saddle = terrain_of(2, 2, 1000.0, (column, row) => if column == row { 60 } else { 0 })
  antenna = Antenna { ..panel(510.0, 510.0, 45.0, tilt_of(0)), altitude_m: 29.997 }
  expect center(antenna, antenna.tilt, saddle)?.point.east.to_fixed(1) == "995.0"
}

test "a beam that runs along the map's edge stays on the map" {
  antenna = each(panel(2000.0, 0.0, 270.0, tilt_of(6)), panel(0.0, 2000.0, 360.0, tilt_of(6)))
  expect distances(of(antenna, antenna.tilt, plain())) == ["170.1", "285.4", "859.1"]
}

// `up` degrees above the beam's center and `right` degrees to its right, the landing has to be
// where solving for it says. A ray that passes within a hair of the ground may land there or not.
fn check_landing(found: Landing?, antenna: Antenna, up: F64, right: F64, terrain: Terrain) {
  direction = plain_ray.direction(antenna, up, right)
  soonest = plain_ray.length_to_ground(antenna, direction, terrain, 1e-5)
  latest = plain_ray.length_to_ground(antenna, direction, terrain, -1e-5)
  some(landed) = found else {
    expect latest is none
    return
  }

  (east, north) =
    (landed.point.east - antenna.position.east, landed.point.north - antenna.position.north)
  rise = terrain.height_at(landed.point) - antenna.altitude_m
  length = east.hypot(north).hypot(rise)
  expect soonest is some(least) and least - 1e-3 <= length <= (latest else F64.infinity()) + 1e-3
  expect (east - length * direction.east).hypot(north - length * direction.north) < 1e-3
  expect (rise - length * direction.up).abs() < 1e-3

  azimuth = antenna.azimuth.to_radians()
  expect (landed.ahead_m - east * azimuth.sin() - north * azimuth.cos()).abs() < 1e-3
}

test "on any ground, each edge and the center land where they first meet it" (seed: u32) {
  scene = any_scene(seed)
  for antenna in scene.antennas.first_items(6) {
    lands = of(antenna, antenna.tilt, scene.terrain)
    (half_height, half_width) =
      (antenna.model.vertical_width / 2.0, min(antenna.model.horizontal_width, 180.0) / 2.0)
    check_landing(lands.near, antenna, -half_height, 0.0, scene.terrain)
    check_landing(lands.center, antenna, 0.0, 0.0, scene.terrain)
    check_landing(lands.far, antenna, half_height, 0.0, scene.terrain)
    check_landing(lands.left, antenna, 0.0, -half_width, scene.terrain)
    check_landing(lands.right, antenna, 0.0, half_width, scene.terrain)
  }
}

test "on any ground, the width is how far the right edge lands to the right of the left one" (
  seed: u32,
) {
  scene = any_scene(seed)
  for antenna in scene.antennas {
    lands = of(antenna, antenna.tilt, scene.terrain)
    (some(left), some(right)) = (lands.left?.point, lands.right?.point) else {
      expect lands.width_m() is none
      continue
    }

    rightward = plain_ray.direction(antenna, 0.0, 90.0)
    across =
      (right.east - left.east) * rightward.east + (right.north - left.north) * rightward.north
    expect lands.width_m() is some(width) and (width - across).abs() < 1e-3
  }
}

// A hill can only stop an edge sooner, when it has spread less.
test "hills never make a beam wider than it is on the plain below them" (seed: u32) {
  var rng = random.new(u64(seed))
  tilt = tilt_of(tilts.Degrees.units(rng.between(200, 1500)), tilts.Range {
    low: 0,
    high: 15,
    step: 0.01,
  })

  var antenna = panel(2000.0, 2000.0, 360.0 * rng.float(), tilt)
  antenna.model.horizontal_width = 1.0 + 100.0 * rng.float()
  hills = terrain_of(40, 40, 100.0, (_, _) => if rng.chance(0.2) { rng.below(30) } else { 0 })

  some(on_plain) = of(antenna, tilt, plain()).width_m() else panic("both edges land")
  expect of(antenna, tilt, hills).width_m() is some(width) and 0.0 < width <= on_plain + 1e-6
}

// Takes every step.
fn Ray.plain_length_to_ground(self, terrain: Terrain) -> F64? {
  step = @step(terrain)
  var above = 0.0
  while @may_land_after(above, terrain) {
    if @contact_in_step(above, above + step, terrain) is some(length) {
      return if terrain.has(@point_at(length)) { length } else { none }
    }

    above += step
  }

  none
}

test "skipping steps above the ground doesn't move a landing" (seed: u32) {
  scene = samples.random_city(seed).scene
  var rng = random.new(u64(seed))
  for antenna in scene.antennas {
    (down, azimuth) = ((3.0 * rng.float() - 1.4).powi(3) / 2.7, antenna.azimuth.to_radians())
    ray = Ray {
      start: antenna.position,
      altitude_m: antenna.altitude_m,
      east: down.cos() * azimuth.sin(),
      north: down.cos() * azimuth.cos(),
      up: -down.sin(),
    }

    expect ray.length_to_ground(scene.terrain) == ray.plain_length_to_ground(scene.terrain)
  }
}
