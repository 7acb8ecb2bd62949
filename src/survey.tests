import random
import ./coverage { Service, service_of }
import ./plain
import ./samples {
  any_scene, any_town, on_the_brink, panel, random_city, random_region, random_town, terrain_of,
  tilt_of,
}
import ./scene_file { Radio }

fn surveyed(scene: Scene) -> List<Service> { of(scene, scene.starting_tilts()).list() }

// Returns how many locations were far enough from every threshold to be compared.
fn compare_with_plain(scene: Scene) -> Int {
  var compared = 0
  for location, service in surveyed(scene) {
    expected = plain.service(scene, scene.starting_tilts(), location) else continue
    expect service == expected
    compared += 1
  }

  compared
}

test "each location gets the service that the plain model gives it" (seed: u32) {
  _ = compare_with_plain(random_town(seed).scene)
}

fn exact_survey(scene: Scene) -> List<Service> {
  network = Network.of(scene, scene.starting_tilts())
  scene.terrain.locations().map(at => plain.exact_service(network, scene.terrain, at))
}

test "no shortcut changes a location's service" (seed: u32) {
  scene = any_town(seed).scene
  expect surveyed(scene) == exact_survey(scene)
}

test "no shortcut changes a location's service in a region" (seed: u32) {
  scene = random_region(seed).scene
  expect surveyed(scene) == exact_survey(scene)
}

// A tile of one location has the tightest bounds, so it's settled with the least to spare.
test "a location on the brink of service is settled rightly, or left in doubt" (seed: u32) {
  var rng = random.new(u64(seed)), scene = any_scene(seed)
  for _ in 0..30 {
    location = rng.below(scene.terrain.heights.cells.size)
    scene.radio = on_the_brink(scene, scene.starting_tilts(), location, edit rng)
    network = Network.of(scene, scene.starting_tilts())
    block = Block.of(scene.terrain, [location])

    var skyline = Skyline(network), antennas = List<u32>()
    skyline.look(network, Patch.around([block]))
    skyline.list_loudest(edit antennas)
    var tile = [Listening(network, network.receivers(block, antennas), u32.max_value())]
    settle_tile(network, edit skyline, edit antennas, edit tile)
    if tile[0].in_doubt == 0 {
      expect service_of(tile[0].codes[0]) == plain.exact_service(network, scene.terrain, location)
    }
  }
}

test "a region gets the services that the plain model gives it" {
  scene = random_region(u32(each(0..4))).scene
  expect compare_with_plain(scene) > scene.terrain.heights.cells.size * 9 / 10
}

test "a city of hundreds of antennas gets the same services too" {
  var scene = random_city(3).scene
  scene.terrain = terrain_of(18, 3, 700.0, (_, _) => 0)
  scene.antennas = List.filled_by(
    300,
    i => panel(F64(i) * 42.0, F64(i % 4) * 700.0, F64(i % 5) * 70.0, tilt_of(3)),
  )
  scene.radio = Radio { min_sinr_db: -6.0 }
  expect surveyed(scene) == exact_survey(scene)
  expect surveyed(scene).any(service => service is :served(antenna) and antenna > 255)
}

// Two masts that face each other from the ends of a flat strip.
fn facing(cell_m: F64, radio: Radio) -> Scene {
  Scene {
    terrain: terrain_of(5, 1, cell_m, (_, _) => 0),
    radio,
    antennas: [
      panel(0.0, cell_m / 2.0, 90.0, tilt_of(2)),
      panel(5.0 * cell_m, cell_m / 2.0, 270.0, tilt_of(2)),
    ],
    required: [],
  }
}

test "the middle of a strip is drowned, or too weak if the strip is long" {
  near = facing(1000.0, Radio {})
  expect surveyed(near) == [:served(0), :served(0), :drowned, :served(1), :served(1)]
  far = facing(8000.0, Radio {})
  expect surveyed(far) == [:served(0), :weak, :weak, :weak, :served(1)]
}

test "a tie goes to the antenna that's listed first" {
  var scene = facing(1000.0, Radio { min_sinr_db: -6.0 })
  scene.antennas[0] = copy scene.antennas[1]
  expect surveyed(scene) == List.filled(5, Service.served(0))
}

test "the extremes of every range agree with the plain model" {
  radio = Radio {
    frequency_mhz: each(1.0, 1_000_000.0),
    loss_exponent: each(1.0, 10.0),
    noise_dbm: each(-200.0, 100.0),
    min_signal_dbm: each(-200.0, 100.0),
    min_sinr_db: each(-60.0, 60.0),
  }

  var scene = facing(each(0.1, 100_000.0), radio)
  scene.antennas[0].power_dbm = each(-200.0, 100.0)
  expect compare_with_plain(scene) == 5
}
