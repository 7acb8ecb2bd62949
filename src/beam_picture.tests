import ./samples { random_town }

test "the picture has the mast and all the ground in the beam, and nothing off the map" (
  seed: u32,
) {
  scene = random_town(seed).scene
  antenna = scene.antennas[0]
  is_in_beam = Beam.of(antenna, scene.radio).pattern(antenna.tilt, scene.terrain).is_in_beam
  lands = footprint.of(antenna, antenna.tilt, scene.terrain)
  window = window_around(antenna, lands, is_in_beam, scene.terrain)

  (east, north) = (window.corner.east + window.width_m, window.corner.north + window.depth_m)
  expect scene.terrain.has(window.corner) and scene.terrain.has(Point { east, north })

  inside =
    scene.terrain.locations().filter(at => is_in_beam[at]).map(at => scene.terrain.center_of(at))
  for point in inside + [antenna.position] {
    expect window.corner.east <= point.east <= east and window.corner.north <= point.north <= north
  }
}

test "the first color that isn't gray starts at the minimum signal" {
  expect [-50.0, -0.1, 0.0, 9.9, 10.0, 500.0].map(db => band_of(db)) == [0, 0, 1, 1, 2, 7]
}
