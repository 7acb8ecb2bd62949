// Builds scenes for the other tests.
import random
import ./grid { People }
import ./plain
import ./reception { Network }
import ./scene { Antenna, Required, Scene }
import ./scene_file { Model, Radio, SpillRules }
import ./survey
import ./terrain { Point, Terrain }
import ./tilts { Range, Tilt }

// Returns CSV whose cells are `cell(column, row)`.
pub fn csv_of(columns: Size, rows: Size, cell: fn(Int, Int) -> Int) -> Text {
  var text = ""
  for row in 0..rows {
    text.add(List.filled_by(columns, column => "{cell(column, row)}").join(",") + "\n")
  }

  text
}

pub fn terrain_of(columns: Size, rows: Size, cell_m: F64, height: fn(Int, Int) -> Int) -> Terrain {
  Terrain { heights: grid.read_heights(csv_of(columns, rows, height)), cell_m }
}

pub fn tilt_of(degrees: tilts.Angle, range: Range = Range { low: -90, high: 90, step: 1 }) -> Tilt {
  Tilt.at(range, degrees) else panic("the tilt isn't in its range")
}

// A 65° by 8° panel that's 30 m above sea level.
pub fn panel(east: F64, north: F64, azimuth: F64, tilt: Tilt) -> Antenna {
  Antenna {
    name: "panel",
    model: Model {
      horizontal_width: 65.0,
      vertical_width: 8.0,
      gain_dbi: 17.0,
      min_tilt: tilt.range.low,
      max_tilt: tilt.range.high,
      tilt_step: tilt.range.step,
    },
    position: Point { east, north },
    altitude_m: 30.0,
    azimuth,
    power_dbm: 43.0,
    tilt,
  }
}

pub data Town { scene: Scene, people: People }

// A small, bumpy town. Its size is seldom a whole number of blocks, and some of its antennas are
// twins, so that signals tie.
pub fn random_town(seed: u32) -> Town {
  var rng = random.new(u64(seed))
  (columns, rows) = (rng.between(1, 12), rng.between(1, 8))
  terrain =
    terrain_of(columns, rows, pick(edit rng, [20.0, 60.0, 150.0, 400.0]), (_, _) => rng.below(25))
  people = grid.read_people(csv_of(columns, rows, (_, _) => rng.below(3) * rng.below(50)))

  var antennas = List<Antenna>()
  for i in 0..rng.between(2, 5) {
    is_twin = i > 0 and rng.chance(0.15)
    antennas.push(if is_twin { copy antennas[i - 1] } else { random_antenna(edit rng, terrain) })
  }

  required = List.filled_by(pick(edit rng, [0, 0, 1, 2]), i => {
    Required { name: "place {i}", location: rng.below(columns * rows) }
  })

  radio = Radio {
    frequency_mhz: pick(edit rng, [700.0, 3500.0]),
    loss_exponent: pick(edit rng, [2.0, 3.0, 3.7]),
    min_signal_dbm: pick(edit rng, [-120.0, -95.0, -75.0]),
    min_sinr_db: pick(edit rng, [-6.0, 0.0, 3.0, 6.0, 10.0]),
  }

  Town { scene: Scene { terrain, radio, antennas, required }, people }
}

// A larger and smoother town, whose masts have several antennas and face any way. Most antennas are
// then far from most locations, which is where the fast code takes its shortcuts.
pub fn random_city(seed: u32) -> Town {
  var rng = random.new(u64(seed)), town = random_town(seed)
  (columns, rows) = (rng.between(20, 60), rng.between(5, 20))
  (bumps, density) = (pick(edit rng, [1, 3, 200]), pick(edit rng, [0.1, 0.5, 1.0]))
  crowd = pick(edit rng, [1, 1, 50, 4_000_000_000])
  town.scene.terrain = terrain_of(
    columns,
    rows,
    pick(edit rng, [0.5, 10.0, 40.0, 150.0]),
    (x, y) => { (x + y) / 5 + rng.below(bumps) },
  )
  town.people = grid.read_people(csv_of(columns, rows, (_, _) => {
    if rng.chance(density) { 1 + rng.below(crowd) } else { 0 }
  }))

  for edit place in town.scene.required { place.location = rng.below(columns * rows) }

  town.scene.antennas.clear()
  for _ in 0..rng.between(2, 5) {
    var antenna = random_antenna(edit rng, town.scene.terrain)
    for _ in 0..rng.between(1, 3) {
      antenna.azimuth = 360.0 * rng.float()
      town.scene.antennas.push(antenna)
    }
  }

  town
}

// A network as it's really built: 33 to 150 sectors with 15 to 30 tilts each, on a shaken lattice
// of masts. It has 2,000 to 6,000 locations, on rolling ground. `shrink` divides both numbers.
pub fn random_region(seed: u32, shrink: Int = 1) -> Town {
  var rng = random.new(u64(seed))
  (columns, mast_count) =
    (rng.between(40, 200) / shrink.isqrt(), max(rng.between(11, 50) / shrink, 2))
  rows = rng.between(2000, 6000).ceil_div(columns * shrink)
  (cell_m, hills) = (pick(edit rng, [10.0, 40.0, 150.0]), pick(edit rng, [0.0, 10.0, 60.0]))
  terrain = terrain_of(columns, rows, cell_m, (x, y) => {
    (hills * (F64(x) / 17.0).sin() * (F64(y) / 11.0).cos()).to_int_clamped()
  })

  (density, crowd) = (pick(edit rng, [0.3, 0.9, 1.0]), pick(edit rng, [1, 5, 1000]))
  people = grid.read_people(csv_of(columns, rows, (_, _) => {
    if rng.chance(density) { 1 + rng.below(crowd) } else { 0 }
  }))

  across = (mast_count * columns / rows).isqrt().clamp(1, mast_count)
  var antennas = List<Antenna>()
  for mast in 0..mast_count {
    east = (F64(mast % across) + rng.float()) / F64(across) * terrain.width_m()
    north =
      (F64(mast / across) + rng.float()) / F64(mast_count.ceil_div(across)) * terrain.depth_m()
    altitude_m = terrain.height_at(Point { east, north }) + 15.0 + 30.0 * rng.float()
    azimuth = 120.0 * rng.float()
    for sector in 0..3 {
      tilt = pick(edit rng, tilt_of(2, pick(edit rng, real_ranges)).choices())
      antennas.push(Antenna {
        ..panel(east, north, azimuth + 120.0 * F64(sector), tilt),
        altitude_m,
      })
    }
  }

  radio = Radio {
    loss_exponent: pick(edit rng, [2.6, 3.4, 4.0]),
    min_sinr_db: pick(edit rng, [-3.0, 0.0, 3.0]),
  }

  scene = Scene { terrain, radio, antennas, required: [] }
  Town { scene: requiring_served_places(scene, pick(edit rng, [0, 12, 70]), edit rng), people }
}

const real_ranges = [
  Range { low: 0, high: 14, step: 1 },
  Range { low: 0, high: 14, step: 0.5 },
  Range { low: -4, high: 18, step: 0.75 },
]

fn requiring_served_places(take scene: Scene, count: Size, edit rng: random.Rng) -> Scene {
  services = survey.of(scene, scene.starting_tilts())
  served = scene.terrain.locations().filter(location => services.at(location) is :served(_))
  scene.required = rng.sample(served, min(count, served.size))
    .map(location => Required { name: "place", location })
  scene
}

// Puts required places anywhere, so that some start uncovered and some share a location.
pub fn requiring_any_places(take town: Town, seed: u32) -> Town {
  var rng = random.new(u64(seed))
  town.scene.required = List.filled_by(pick(edit rng, [1, 2, 3, 5, 12, 70]), i => {
    Required { name: "place {i}", location: rng.below(town.people.cells.size) }
  })

  town
}

// Gives a town an overlap of up to a few locations, and no limits.
pub fn with_spill(take town: Town, seed: u32) -> Town {
  var rng = random.new(u64(seed))
  overlap_m = town.scene.terrain.cell_m * pick(edit rng, [0.0, 0.0, 0.5, 1.0, 3.0])
  town.scene.spill = SpillRules { overlap_m: min(overlap_m, 100_000.0) }
  town
}

// Gives a town limits too. They're all 0, or near the spill that it starts with, so some antennas
// start over theirs, some at them and some under. A low threshold lets two antennas hand people
// over directly.
pub fn with_limits(take town: Town, seed: u32) -> Town {
  var rng = random.new(u64(seed) + 1), limited = with_spill(town, seed)
  if rng.chance(0.3) {
    limited.scene.radio.min_sinr_db = pick(edit rng, [-10.0, -3.0, 0.0])
  }

  if rng.chance(0.4) {
    limited.scene.spill = SpillRules { max_spill: 0 }
    return limited
  }

  spills = plain.Ledger(limited, limited.scene.starting_tilts()).spills()
  typical = limited.people.cells.sum() / (10 * spills.size)
  for i, edit antenna in limited.scene.antennas {
    choices = [0, spills[i] / 2, spills[i], spills[i] + typical, spills[i] + 4 * typical]
    if i == 0 or rng.chance(0.8) { antenna.own_max_spill = pick(edit rng, choices) }
  }

  limited
}

// A town whose numbers come from all that a scene allows, and often from the very ends.
pub fn random_oddity(seed: u32) -> Town {
  var rng = random.new(u64(seed))
  (columns, rows) = (rng.between(1, 40), rng.between(1, 20))
  relief = pick(edit rng, [1, 20, 9501])
  terrain = terrain_of(columns, rows, scaled(edit rng, 0.1, 100_000.0), (_, _) => {
    rng.below(relief) - 500
  })

  crowd = pick(edit rng, [2, 300, 1 << 32])
  people = grid.read_people(csv_of(columns, rows, (_, _) => rng.below(crowd)))
  antennas = List.filled_by(pick(edit rng, [1, 2, 3, 6, 34]), _ => odd_antenna(edit rng, terrain))
  var scene = Scene { terrain, radio: Radio {}, antennas, required: [] }
  scene.radio.frequency_mhz = scaled(edit rng, 1.0, 1_000_000.0)
  scene.radio.loss_exponent = scaled(edit rng, 1.0, 10.0)
  scene.radio.min_sinr_db = within(edit rng, -1.0, 1.0) * pick(edit rng, [6.0, 60.0])

  // The thresholds only matter if they're near some signal.
  antenna = antennas[0]
  typical_dbm = plain.signal_dbm(scene, antenna, antenna.tilt, rng.below(columns * rows))
  scene.radio.noise_dbm = (typical_dbm + within(edit rng, -100.0, 10.0)).clamp(-200.0, 100.0)
  scene.radio.min_signal_dbm = (typical_dbm + within(edit rng, -20.0, 15.0)).clamp(-200.0, 100.0)
  Town { scene: requiring_served_places(scene, rng.below(3), edit rng), people }
}

fn odd_antenna(edit rng: random.Rng, terrain: Terrain) -> Antenna {
  range = pick(edit rng, [
    Range { low: -90, high: 90, step: 7.5 },
    Range { low: 0, high: 14, step: 0.5 },
    Range { low: 3, high: 3.2, step: 0.01 },
    Range { low: 76, high: 90, step: 1 },
    Range { low: -90, high: 90, step: 180 },
  ])

  position = if rng.chance(0.3) {
    terrain.center_of(rng.below(terrain.heights.cells.size))
  } else {
    Point {
      east: within(edit rng, 0.0, terrain.width_m()),
      north: within(edit rng, 0.0, terrain.depth_m()),
    }
  }

  tilt = pick(edit rng, tilt_of(range.low, range).choices())
  var antenna = panel(position.east, position.north, within(edit rng, -360.0, 360.0), tilt)

  // Each is ordinary half of the time, or few beams would meet the ground.
  if rng.chance(0.5) {
    antenna.model.horizontal_width = scaled(edit rng, 0.5, 360.0)
  }

  if rng.chance(0.5) { antenna.model.vertical_width = scaled(edit rng, 0.5, 180.0) }
  height_m = if rng.chance(0.5) { scaled(edit rng, 1.0, 100_000.0) } else { terrain.cell_m }
  antenna.altitude_m = terrain.height_at(position) + max(height_m, 1.0)
  if rng.chance(0.3) {
    antenna.model.gain_dbi = within(edit rng, -60.0, 60.0)
    antenna.power_dbm = within(edit rng, -200.0, 100.0)
  }

  antenna
}

// One in five is an end of the range.
fn within(edit rng: random.Rng, low: F64, high: F64) -> F64 {
  (low + (1.25 * rng.float() - 0.125) * (high - low)).clamp(low, high)
}

// Each tenfold is as likely as the next.
fn scaled(edit rng: random.Rng, low: F64, high: F64) -> F64 {
  (low * (high / low).pow(1.25 * rng.float() - 0.125)).clamp(low, high)
}

// Any of the kinds that are quick to work out in full.
pub fn any_town(seed: u32) -> Town {
  match seed % 3 {
    0 => random_town(seed)
    1 => random_city(seed)
    else => random_oddity(seed)
  }
}

// The same, or now and then a region.
pub fn any_scene(seed: u32) -> Scene {
  if seed % 8 == 0 { random_region(seed).scene } else { any_town(seed).scene }
}

// Moves a threshold to within a hair of what a location gets at these tilts. A bound that's only a
// little wrong changes no answer unless some location is that close.
pub fn on_the_brink(scene: Scene, chosen: [Tilt], location: Size, edit rng: random.Rng) -> Radio {
  reading = plain.reading(Network.of(scene, chosen), scene.terrain, location)
  hair_db = pick(edit rng, [-1.0, 1.0]) * scaled(edit rng, 1e-6, 0.3)
  var radio = Radio { ..scene.radio, min_sinr_db: -60.0, min_signal_dbm: -200.0 }
  if rng.chance(0.7) {
    radio.min_sinr_db = (reading.sinr_db + hair_db).clamp(-60.0, 60.0)
  } else {
    radio.min_signal_dbm = (reading.signal_dbm + hair_db).clamp(-200.0, 100.0)
  }

  radio
}

// A power that brings an antenna's signal at a location to within a hair of the strongest other.
pub fn rivaling_dbm(
  scene: Scene,
  chosen: [Tilt],
  antenna: Size,
  location: Size,
  edit rng: random.Rng,
) -> F64 {
  var signals = List.filled_by(chosen.size, i => {
    plain.signal_dbm(scene, scene.antennas[i], chosen[i], location)
  })

  own = signals.remove(antenna)
  hair_db = pick(edit rng, [-1.0, 1.0]) * scaled(edit rng, 1e-6, 0.3)
  (scene.antennas[antenna].power_dbm + (signals.max() else own) - own + hair_db).clamp(
    -200.0,
    100.0,
  )
}

fn random_antenna(edit rng: random.Rng, terrain: Terrain) -> Antenna {
  range = pick(edit rng, [
    Range { low: 0, high: 12, step: 3 },
    Range { low: 0, high: 20, step: 4 },
    Range { low: -2.5, high: 6, step: 2.5 },
    Range { low: -80, high: 90, step: 40 },
    Range { low: 4, high: 4, step: 1 },
  ])
  tilt = pick(edit rng, tilt_of(range.low, range).choices())
  (east, north) = (rng.float() * terrain.width_m(), rng.float() * terrain.depth_m())

  // One that faced away would reach the town only by its side lobes, which no tilt changes.
  inward = (terrain.width_m() / 2.0 - east).atan2(terrain.depth_m() / 2.0 - north).to_degrees()
  var antenna = panel(east, north, inward + 120.0 * (rng.float() - 0.5), tilt)
  antenna.model.horizontal_width = pick(edit rng, [10.0, 65.0, 65.0, 120.0, 360.0])
  antenna.model.vertical_width = pick(edit rng, [2.0, 8.0, 30.0])
  antenna.altitude_m = terrain.height_at(antenna.position) + 5.0 + 40.0 * rng.float()
  antenna.power_dbm = pick(edit rng, [30.0, 43.0, 43.0])
  antenna
}

fn pick<T: Copy>(edit rng: random.Rng, items: [T]) -> T { items[rng.below(items.size)] }
