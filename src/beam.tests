import ./footprint
import ./plain
import ./samples { panel, random_town, terrain_of, tilt_of }

test "the vector code is within 0.01 dB of the plain formulas" (seed: u32) {
  scene = random_town(seed).scene
  for antenna in scene.antennas {
    pattern = Beam.of(antenna, scene.radio).pattern(antenna.tilt, scene.terrain)
    expect pattern.dbm.size == scene.terrain.heights.cells.size
    for location, dbm in pattern.dbm {
      expect (F64(dbm) - plain.signal_dbm(scene, antenna, antenna.tilt, location)).abs() < 0.01
    }
  }
}

test "a signal that was worked out by hand" {
  // 43 dBm and 17 dBi, less 37.56 dB for the first meter and 30 dB for each tenfold distance.
  level = terrain_of(3, 1, 1000.0, (_, _) => 30)
  antenna = panel(1500.0, 500.0, 90.0, tilt_of(0))
  pattern = Beam.of(antenna, Radio {}).pattern(antenna.tilt, level)

  // These are behind the antenna, right at it, and in front of it.
  expect pattern.dbm.map(dbm => dbm.to_fixed(2)) == ["-92.56", "22.44", "-67.56"]
}

test "the beam holds just the locations between the landings of its near and far edges" {
  strip = terrain_of(100, 1, 10.0, (column, _) => column / 20)
  antenna = panel(0.0, 5.0, 90.0, tilt_of(each(6, 10, 30)))
  lands = footprint.of(antenna, antenna.tilt, strip)
  (some(near), some(far)) = (lands.near, lands.far) else panic("both edges land")

  expect Beam.of(antenna, Radio {}).pattern(antenna.tilt, strip).is_in_beam
    == strip.locations().map(at => near.ahead_m <= strip.center_of(at).east <= far.ahead_m)
}
