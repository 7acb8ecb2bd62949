import random
import ./canvas { Spot }
import ./plain
import ./plain_ray
import ./samples { any_town, panel, random_city, random_town, terrain_of, tilt_of }
import ./scene_file { Radio }

fn window_of(scene: Scene, antenna: Antenna) -> Window {
  is_in_beam = Beam.of(antenna, scene.radio).pattern(antenna.tilt, scene.terrain).is_in_beam
  lands = footprint.of(antenna, antenna.tilt, scene.terrain)
  window_around(antenna, lands, is_in_beam, scene.terrain)
}

// The picture of a scene's first antenna, and where its map is. `pointer` is the line from the mast
// to where the beam's center lands.
data Picture { page: Canvas, view: Frame, pointer: (Spot, Spot) }

fn Picture.of(scene: Scene) -> Picture {
  antenna = scene.antennas[0]
  view = Frame.fit(scene.terrain, window_of(scene, antenna), map_top, max_map_height)
  center = footprint.center(antenna, antenna.tilt, scene.terrain)?.point else antenna.position
  pointer = (view.spot_of(antenna.position), view.spot_of(center))
  Picture { page: draw(scene, antenna), view, pointer }
}

// No ground is this dark, however it's shaded.
fn Picture.has_ink(self, x: Int, y: Int) -> Bool { @page.at(x, y).red < 100 }

fn Picture.has_ink_near(self, center: Spot) -> Bool {
  (x, y) = (center.x.to_int_clamped(), center.y.to_int_clamped())
  [-1, 0, 1].any(right => [-1, 0, 1].any(down => @has_ink(x + right, y + down)))
}

// Whether the pointer, or a marker at its end, may cover this pixel.
fn Picture.may_hide(self, x: Int, y: Int) -> Bool {
  (along, offset) = (@pointer.1 - @pointer.0, spot(x, y) - @pointer.0)
  share = (offset.dot(along) / max(along.length_squared(), 1e-9)).clamp(0.0, 1.0)
  (offset - along.scale(share)).length() < 10.0
}

// Returns none if the location is out of view, or a line may cover it.
fn Picture.color_of(self, location: Size) -> Color? {
  (center, area) = (@view.spot_of(@view.terrain.center_of(location)), @view.area)
  (x, y) = (center.x.to_int_clamped(), center.y.to_int_clamped())
  is_in_view = area.left <= x < area.left + area.width and area.top <= y < @view.bottom()
  if not is_in_view or @may_hide(x, y) or @has_ink_near(center) { none } else { @page.at(x, y) }
}

// Whether the ground at a pixel's center is in the beam, or none if that hangs on 0.02 dB.
fn Picture.is_in_beam(self, antenna: Antenna, x: Int, y: Int) -> Bool? {
  (window, area) = (@view.window, @view.area)
  point = Point {
    east: window.corner.east + (F64(x - area.left) + 0.5) / F64(area.width) * window.width_m,
    north: window.corner.north
      + (F64(@view.bottom() - y) - 0.5) / F64(area.height) * window.depth_m,
  }

  loss_db = plain.shape_loss_db(antenna, antenna.tilt, point, @view.terrain.height_at(point))
  if (loss_db - 3.0).abs() < 0.02 { none } else { loss_db < 3.0 }
}

test "on a coarse grid, the outline goes through the far edge and the two sides" {
  terrain = terrain_of(16, 16, each(100.0, 250.0), (_, _) => 0)
  antenna = panel(1000.0, 1000.0, 90.0, tilt_of(12))
  scene = Scene { terrain, radio: Radio {}, antennas: [antenna], required: [] }
  picture = Picture.of(scene)

  // The far edge lands 213 m ahead, and the sides are 184 m apart and 141 m ahead.
  for (east, north) in [(1213.5, 1000.0), (1141.1, 1091.9), (1141.1, 908.1)] {
    expect picture.has_ink_near(picture.view.spot_of(Point { east, north }))
  }
}

test "the outline is wherever the ground enters the beam, and nowhere else" (seed: u32) {
  scene = if seed % 2 == 0 { random_town(seed).scene } else { random_city(seed).scene }
  (picture, antenna) = (Picture.of(scene), scene.antennas[0])
  area = picture.view.area
  for y in area.top + 1..area.top + area.height - 1 by 20 {
    var last: Bool? = none, is_marked = false
    for x in area.left..area.left + area.width {
      is_marked |= picture.has_ink(x, y) or picture.may_hide(x, y)
      some(is_inside) = picture.is_in_beam(antenna, x, y) else continue
      expect is_marked or last != (not is_inside)
      (last, is_marked) = (is_inside, false)

      if picture.has_ink(x, y) and not picture.may_hide(x, y) {
        around = List.filled_by(25, i => picture.is_in_beam(antenna, x + i % 5 - 2, y + i / 5 - 2))
        expect around.any(other => other != is_inside)
      }
    }
  }
}

test "the picture has the mast, the beam's edges and the locations in it, and nothing off the map" (
  seed: u32,
) {
  scene = any_town(seed).scene
  (antenna, terrain) = (scene.antennas[0], scene.terrain)
  window = window_of(scene, antenna)
  (east, north) = (window.corner.east + window.width_m, window.corner.north + window.depth_m)
  expect terrain.has(window.corner) and terrain.has(Point { east, north })

  is_in_beam = Beam.of(antenna, scene.radio).pattern(antenna.tilt, terrain).is_in_beam
  inside = terrain.locations().filter(at => is_in_beam[at]).map(at => terrain.center_of(at))
  (up, right) =
    (antenna.model.vertical_width / 2.0, min(antenna.model.horizontal_width, 180.0) / 2.0)
  edges = [(-up, 0.0), (up, 0.0), (0.0, -right), (0.0, right)].filter_map(((above, aside)) => {
    direction = plain_ray.direction(antenna, above, aside)
    length = try plain_ray.length_to_ground(antenna, direction, terrain, -1e-5)
    Point {
      east: antenna.position.east + length * direction.east,
      north: antenna.position.north + length * direction.north,
    }
  })

  // A mast may be right on the map's edge, where the sums above can round either way.
  for point in inside + edges + [antenna.position] {
    expect window.corner.east <= point.east <= east + 1e-6
    expect window.corner.north <= point.north <= north + 1e-6
  }
}

// The signal is -86 dBm at 4 km, and -81 dBm at 2.8 km. It needs -84 dBm to be 20 dB over the
// noise.
test "ground whose signal is too close to the noise is too weak" {
  terrain = terrain_of(15, 3, 400.0, (_, _) => 0)
  antennas: List<Antenna> = [panel(200.0, 600.0, 90.0, tilt_of(2))]
  scene = Scene { terrain, radio: Radio { min_sinr_db: 20.0 }, antennas, required: [] }
  picture = Picture.of(scene)
  expect picture.color_of(25) == band_color(0)
  expect picture.color_of(22) == band_color(1)
}

// The ground is flat, since shading would change the colors.
test "ground is gray just where the antenna couldn't serve it by itself" (seed: u32) {
  var rng = random.new(u64(seed)), scene = random_town(seed).scene
  (columns, rows) = (scene.terrain.heights.columns, scene.terrain.heights.rows)
  scene.terrain = terrain_of(columns, rows, scene.terrain.cell_m, (_, _) => 0)
  scene.antennas.truncate(1)

  // Either limit may be the higher, and both are near the town's signals.
  antenna = scene.antennas[0]
  typical_dbm = plain.signal_dbm(scene, antenna, antenna.tilt, rng.below(columns * rows))
  scene.radio.min_signal_dbm = typical_dbm + 20.0 * rng.float() - 15.0
  scene.radio.noise_dbm = typical_dbm + 20.0 * rng.float() - 15.0 - scene.radio.min_sinr_db

  picture = Picture.of(scene)
  for location in scene.terrain.locations() {
    service = plain.service(scene, [antenna.tilt], location) else continue
    color = picture.color_of(location) else continue
    expect (color == band_color(0)) == (service is :weak)
  }
}

test "the first color that isn't gray starts at the minimum signal" {
  expect [-50.0, -0.1, 0.0, 9.9, 10.0, 500.0].map(db => band_of(db)) == [0, 0, 1, 1, 2, 7]
}
