// Builds scenes for the other tests.
import random
import ./grid { People }
import ./scene { Antenna, Required, Scene }
import ./scene_file { Model, Radio }
import ./terrain { Point, Terrain }
import ./tilts { Range, Tilt }

// Returns CSV whose cells are `cell(column, row)`.
pub fn csv_of(columns: Size, rows: Size, cell: fn(Int, Int) -> Int) -> Text {
  var text = ""
  for row in 0..rows {
    text.add(List.filled_by(columns, column => "{cell(column, row)}").join(",") + "\n")
  }

  text
}

pub fn terrain_of(columns: Size, rows: Size, cell_m: F64, height: fn(Int, Int) -> Int) -> Terrain {
  Terrain { heights: grid.read_heights(csv_of(columns, rows, height)), cell_m }
}

pub fn tilt_of(degrees: tilts.Angle, range: Range = Range { low: -90, high: 90, step: 1 }) -> Tilt {
  Tilt.at(range, degrees) else panic("the tilt isn't in its range")
}

// A 65° by 8° panel that's 30 m above sea level.
pub fn panel(east: F64, north: F64, azimuth: F64, tilt: Tilt) -> Antenna {
  Antenna {
    name: "panel",
    model: Model {
      horizontal_width: 65.0,
      vertical_width: 8.0,
      gain_dbi: 17.0,
      min_tilt: tilt.range.low,
      max_tilt: tilt.range.high,
      tilt_step: tilt.range.step,
    },
    position: Point { east, north },
    altitude_m: 30.0,
    azimuth,
    power_dbm: 43.0,
    tilt,
  }
}

pub data Town { scene: Scene, people: People }

// A small, bumpy town. Its size is seldom a whole number of blocks, and some of its antennas are
// twins, so that signals tie.
pub fn random_town(seed: u32) -> Town {
  var rng = random.new(u64(seed))
  (columns, rows) = (rng.between(1, 12), rng.between(1, 8))
  terrain =
    terrain_of(columns, rows, pick(edit rng, [20.0, 60.0, 150.0, 400.0]), (_, _) => rng.below(25))
  people = grid.read_people(csv_of(columns, rows, (_, _) => rng.below(3) * rng.below(50)))

  var antennas = List<Antenna>()
  for i in 0..rng.between(2, 5) {
    is_twin = i > 0 and rng.chance(0.15)
    antennas.push(if is_twin { copy antennas[i - 1] } else { random_antenna(edit rng, terrain) })
  }

  required = List.filled_by(pick(edit rng, [0, 0, 1, 2]), i => {
    Required { name: "place {i}", location: rng.below(columns * rows) }
  })

  radio = Radio {
    frequency_mhz: pick(edit rng, [700.0, 3500.0]),
    loss_exponent: pick(edit rng, [2.0, 3.0, 3.7]),
    min_signal_dbm: pick(edit rng, [-120.0, -95.0, -75.0]),
    min_sinr_db: pick(edit rng, [-6.0, 0.0, 3.0, 6.0, 10.0]),
  }

  Town { scene: Scene { terrain, radio, antennas, required }, people }
}

// A larger and smoother town, whose masts have several antennas and face any way. Most antennas are
// then far from most locations, which is where the fast code takes its shortcuts.
pub fn random_city(seed: u32) -> Town {
  var rng = random.new(u64(seed)), town = random_town(seed)
  (columns, rows) = (rng.between(20, 60), rng.between(5, 20))
  (bumps, density) = (pick(edit rng, [1, 3, 200]), pick(edit rng, [0.1, 0.5, 1.0]))
  crowd = pick(edit rng, [1, 1, 50, 4_000_000_000])
  town.scene.terrain = terrain_of(
    columns,
    rows,
    pick(edit rng, [0.5, 10.0, 40.0, 150.0]),
    (x, y) => { (x + y) / 5 + rng.below(bumps) },
  )
  town.people = grid.read_people(csv_of(columns, rows, (_, _) => {
    if rng.chance(density) { 1 + rng.below(crowd) } else { 0 }
  }))

  for edit place in town.scene.required { place.location = rng.below(columns * rows) }

  town.scene.antennas.clear()
  for _ in 0..rng.between(2, 5) {
    var antenna = random_antenna(edit rng, town.scene.terrain)
    for _ in 0..rng.between(1, 3) {
      antenna.azimuth = 360.0 * rng.float()
      town.scene.antennas.push(antenna)
    }
  }

  town
}

fn random_antenna(edit rng: random.Rng, terrain: Terrain) -> Antenna {
  range = pick(edit rng, [
    Range { low: 0, high: 12, step: 3 },
    Range { low: 0, high: 20, step: 4 },
    Range { low: -2.5, high: 6, step: 2.5 },
    Range { low: -80, high: 90, step: 40 },
    Range { low: 4, high: 4, step: 1 },
  ])
  tilt = pick(edit rng, tilt_of(range.low, range).choices())
  (east, north) = (rng.float() * terrain.width_m(), rng.float() * terrain.depth_m())

  // One that faced away would reach the town only by its side lobes, which no tilt changes.
  inward = (terrain.width_m() / 2.0 - east).atan2(terrain.depth_m() / 2.0 - north).to_degrees()
  var antenna = panel(east, north, inward + 120.0 * (rng.float() - 0.5), tilt)
  antenna.model.horizontal_width = pick(edit rng, [10.0, 65.0, 65.0, 120.0, 360.0])
  antenna.model.vertical_width = pick(edit rng, [2.0, 8.0, 30.0])
  antenna.altitude_m = terrain.height_at(antenna.position) + 5.0 + 40.0 * rng.float()
  antenna.power_dbm = pick(edit rng, [30.0, 43.0, 43.0])
  antenna
}

fn pick<T: Copy>(edit rng: random.Rng, items: [T]) -> T { items[rng.below(items.size)] }
