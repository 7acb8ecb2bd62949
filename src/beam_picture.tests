import ./canvas { Spot }
import ./samples { panel, random_town, terrain_of, tilt_of }
import ./scene_file { Radio }

// The picture of a scene's first antenna, and where its map is.
data Picture { page: Canvas, view: Frame }

fn Picture.of(scene: Scene) -> Picture {
  antenna = scene.antennas[0]
  is_in_beam = Beam.of(antenna, scene.radio).pattern(antenna.tilt, scene.terrain).is_in_beam
  lands = footprint.of(antenna, antenna.tilt, scene.terrain)
  window = window_around(antenna, lands, is_in_beam, scene.terrain)
  Picture {
    page: draw(scene, antenna),
    view: Frame.fit(scene.terrain, window, map_top, max_map_height),
  }
}

// No ground is this dark, however it's shaded.
fn Picture.has_ink_near(self, center: Spot) -> Bool {
  (x, y) = (center.x.to_int_clamped(), center.y.to_int_clamped())
  [-1, 0, 1].any(right => [-1, 0, 1].any(down => @page.at(x + right, y + down).red < 100))
}

test "on a coarse grid, the outline goes through the far edge and the two sides" {
  terrain = terrain_of(16, 16, each(100.0, 250.0), (_, _) => 0)
  antenna = panel(1000.0, 1000.0, 90.0, tilt_of(12))
  scene = Scene { terrain, radio: Radio {}, antennas: [antenna], required: [] }
  picture = Picture.of(scene)

  // The far edge lands 213 m ahead, and the sides are 184 m apart and 141 m ahead.
  for (east, north) in [(1213.5, 1000.0), (1141.1, 1091.9), (1141.1, 908.1)] {
    expect picture.has_ink_near(picture.view.spot_of(Point { east, north }))
  }
}

test "the picture has the mast and all the ground in the beam, and nothing off the map" (
  seed: u32,
) {
  scene = random_town(seed).scene
  antenna = scene.antennas[0]
  is_in_beam = Beam.of(antenna, scene.radio).pattern(antenna.tilt, scene.terrain).is_in_beam
  lands = footprint.of(antenna, antenna.tilt, scene.terrain)
  window = window_around(antenna, lands, is_in_beam, scene.terrain)

  (east, north) = (window.corner.east + window.width_m, window.corner.north + window.depth_m)
  expect scene.terrain.has(window.corner) and scene.terrain.has(Point { east, north })

  inside =
    scene.terrain.locations().filter(at => is_in_beam[at]).map(at => scene.terrain.center_of(at))
  for point in inside + [antenna.position] {
    expect window.corner.east <= point.east <= east and window.corner.north <= point.north <= north
  }
}

test "the first color that isn't gray starts at the minimum signal" {
  expect [-50.0, -0.1, 0.0, 9.9, 10.0, 500.0].map(db => band_of(db)) == [0, 0, 1, 1, 2, 7]
}
