import random
import ./plain
import ./samples {
  Town, any_scene, any_town, on_the_brink, csv_of, panel, random_city, random_region, random_town,
  requiring_any_places, rivaling_dbm, terrain_of, tilt_of, with_limits,
}
import ./scene { Antenna, Required }
import ./scene_file { Radio, SpillRules }
import ./tilts { Range }
import ./grid

// Scores every choice, with none ruled out by its ceiling.
fn Tally.scores_with(self, antenna: Size, choices: [Tilt]) -> List<Score> {
  (served, faults) = (@served_with(antenna, choices), @faults_with(antenna, choices))
  List.filled_by(choices.size, i => Score { people_served: served[i], faults: faults[i] })
}

// Turns a few antennas at random. Before each turn, it checks that antenna's scores and ceilings.
fn compare_with_plain(town: Town, seed: u32) {
  var rng = random.new(u64(seed)), ledger = plain.Ledger(town, town.scene.starting_tilts())
  var tally = Tally(town.scene, town.people.cells, cores: 1 + rng.below(3))
  for _ in 0..3 {
    antenna = rng.below(town.scene.antennas.size)
    choices = town.scene.antennas[antenna].tilt.choices()
    expected = ledger.scores_with(antenna, choices)
    expect tally.scores_with(antenna, choices) == expected

    // The fewer tilts are asked about, the fewer locations are in doubt.
    one = rng.below(choices.size)
    expect tally.count_alone(antenna, choices[one]) == expected[one]

    for i, ceiling in tally.ceilings(antenna, choices) {
      expect expected[i].people_served <= ceiling
    }

    tally.turn(antenna, choices[one])
    ledger.turn(antenna, choices[one])
    expect tally.score() == ledger.score()
  }
}

test "after any turns, every score is the plain one, and no ceiling is below it" (seed: u32) {
  compare_with_plain(any_town(seed), seed)
}

test "in a region, every score is the plain one, and no ceiling is below it" (seed: u32) {
  compare_with_plain(random_region(seed), seed)
}

test "with places all over the map, those that a tilt would lose are counted right" (seed: u32) {
  compare_with_plain(requiring_any_places(any_town(seed), seed), seed)
}

test "with limits on spill, the excess that a tilt would leave and raise is counted right" (
  seed: u32,
) {
  compare_with_plain(with_limits(any_town(seed), seed), seed)
}

test "no ceiling of any antenna is below its score" (seed: u32) {
  town = any_town(seed)
  tally = Tally(town.scene, town.people.cells)
  for antenna, tilt in town.scene.starting_tilts() {
    ceilings = tally.ceilings(antenna, tilt.choices())
    for i, served in tally.served_with(antenna, tilt.choices()) { expect served <= ceilings[i] }
  }
}

// The search's proofs suppose this of every list of tilts, and not only of an antenna's own.
test "what the proofs suppose holds for any tilts, in any order" (seed: u32) {
  var town = if seed % 2 == 0 { any_town(seed) } else { requiring_any_places(any_town(seed), seed) }
  if each(false, true) { town = with_limits(town, seed) }
  var rng = random.new(u64(seed))
  tally = Tally(town.scene, town.people.cells)
  antenna = rng.below(town.scene.antennas.size)
  tilts = tilt_of(0, Range { low: -90, high: 90, step: 0.25 }).choices()
  choices = List.filled_by(rng.below(6), _ => tilts[rng.below(tilts.size)])
  ceilings = tally.ceilings(antenna, choices)
  for i, score in tally.scores_with(antenna, choices) {
    expect tally.count_alone(antenna, choices[i]) == score and score.people_served <= ceilings[i]
  }
}

test "after turns, a tally is just like one that started at those tilts" (seed: u32) {
  var town = if seed % 8 == 0 { random_region(seed) } else { any_town(seed) }
  var tally = Tally(town.scene, town.people.cells)
  for i, edit antenna in town.scene.antennas {
    antenna.tilt = antenna.tilt.choices().last() else panic("a range has a tilt")
    tally.turn(i, antenna.tilt)
  }

  expect tally == Tally(town.scene, town.people.cells)
}

// The beam fades into its back lobe at about 94° to the side.
test "a turn reaches a person who's only just in front of the back lobe" {
  (terrain, people) = (terrain_of(1, 1, 600.0, (_, _) => 0), Packed.of([1]))
  for hundredths in 9000..9800 {
    antenna = panel(0.0, 300.0, 90.0 + F64(hundredths) / 100.0, tilt_of(0))
    var scene = Scene { terrain, radio: Radio {}, antennas: [antenna], required: [] }
    scene.antennas[0].model.vertical_width = 60.0
    var tally = Tally(scene, people)
    scene.antennas[0].tilt = tilt_of(1)
    tally.turn(0, tilt_of(1))
    expect tally == Tally(scene, people)
  }
}

test "turning an antenna and turning it back leaves no trace" (seed: u32) {
  town = any_town(seed)
  var tally = Tally(town.scene, town.people.cells)
  before = copy tally.people
  for i, antenna in town.scene.antennas { tally.turn(i, antenna.tilt.choices()[0]) }
  for i, antenna in town.scene.antennas { tally.turn(i, antenna.tilt) }
  expect tally.people == before
}

// This has enough homes for several districts, and enough required places for several groups.
test "a large city is counted right" {
  set_time_limit(120s)
  var town = random_city(1)
  town.scene.terrain = terrain_of(90, 50, 30.0, (column, row) => (column + row) / 9)
  town.people = grid.read_people(csv_of(90, 50, (column, row) => (column + row) % 20))
  town.scene.radio = Radio {}
  town.scene.required = List.filled_by(70, i => Required { name: "place", location: 64 * i })
  range = Range { low: 0, high: 8, step: 4 }
  town.scene.antennas = List.filled_by(4, i => {
    panel(F64(i) * 800.0, F64(i % 2) * 1400.0, 45.0 + F64(i) * 80.0, tilt_of(4, range))
  })

  start = town.scene.starting_tilts()
  choices = start[0].choices()
  var ledger = plain.Ledger(town, start)
  expected = ledger.scores_with(0, choices)
  var tally = Tally(town.scene, town.people.cells, cores: each(1, 4))
  expect tally.scores_with(0, choices) == expected and expected[0] != expected[2]

  tally.turn(0, choices[2])
  ledger.turn(0, choices[2])
  expect tally.score() == plain.score(town, [choices[2]] + start[1..])
  expect tally.scores_with(0, choices) == ledger.scores_with(0, choices)
}

// With only one person, whether a group is skipped hangs on a single location.
test "a lone person is counted right at every tilt" (seed: u32, home: u8) {
  var town = random_town(seed)
  (columns, rows) = (town.people.columns, town.people.rows)
  town.scene.required = []
  town.people = grid.read_people(csv_of(columns, rows, (column, row) => {
    Int(row * columns + column == Int(home) % (columns * rows))
  }))

  start = town.scene.starting_tilts()
  choices = start[0].choices()
  expect Tally(town.scene, town.people.cells).scores_with(0, choices)
    == choices.map(choice => plain.score(town, [choice] + start[1..]))
}

// A tile of one location has the tightest bounds, and no other person hides a low ceiling.
test "a lone person on the brink of service is counted right, and is under the ceiling" (
  seed: u32,
) {
  var rng = random.new(u64(seed)), scene = any_scene(seed)
  scene.required = []
  for _ in 0..30 {
    (home, antenna) = (rng.below(scene.terrain.heights.cells.size), rng.below(scene.antennas.size))
    var chosen = scene.starting_tilts()
    var people = List.filled(scene.terrain.heights.cells.size, u32(0))
    people[home] = 1
    choices = chosen[antenna].choices()
    tried = choices[rng.below(choices.size)]
    chosen[antenna] = tried
    scene.radio = on_the_brink(scene, chosen, home, edit rng)
    expected =
      Int(plain.exact_service(Network.of(scene, chosen), scene.terrain, home) is :served(_))

    var tally = Tally(scene, Packed.of(people))
    for others in [0, choices.size] {
      asked = [tried] + choices[..others]
      expect tally.served_with(antenna, asked)[0] == expected
      expect tally.ceilings(antenna, asked)[0] >= expected
    }

    tally.turn(antenna, tried)
    scene.antennas[antenna].tilt = tried
    expect tally.score().people_served == expected and tally == Tally(scene, Packed.of(people))
  }
}

// For each choice, what each antenna's spill would be.
fn Tally.spills_with(self, antenna: Size, choices: [Tilt]) -> List<List<Int>> {
  account = @account else panic("some antenna has a limit")
  account.spills_with(@people, @network, antenna, choices)
}

// Turns a few antennas at random. Before each turn, it checks the spills at that antenna's tilts.
fn compare_spills_with_plain(town: Town, seed: u32) {
  var rng = random.new(u64(seed)), ledger = plain.Ledger(town, town.scene.starting_tilts())
  var tally = Tally(town.scene, town.people.cells, cores: 1 + rng.below(3))
  for _ in 0..3 {
    antenna = rng.below(town.scene.antennas.size)
    choices =
      rng.sample(tally.tilts[antenna].choices(), min(4, tally.tilts[antenna].choices().size))
    expect tally.spills_with(antenna, choices) == ledger.spills_with(antenna, choices)

    tally.turn(antenna, choices[0])
    ledger.turn(antenna, choices[0])
    expect tally.spills() == ledger.spills()
  }
}

test "after any turns, every antenna's spill at any tilt is the plain one" (seed: u32) {
  compare_spills_with_plain(with_limits(any_town(seed), seed), seed)
}

test "in a region, every antenna's spill at any tilt is the plain one" {
  set_time_limit(120s)
  seed = u32(each(0..8))
  compare_spills_with_plain(with_limits(random_region(seed), seed), seed)
}

// The first and the last are twins in the west, so their signals tie whenever their tilts do.
test "when signals tie, the spill is that of the antenna that's listed first" {
  twin = panel(0.0, 50.0, 90.0, tilt_of(4))
  scene = Scene {
    terrain: terrain_of(4, 1, 100.0, (_, _) => 0),
    radio: Radio { min_sinr_db: -10.0 },
    antennas: [twin, Antenna { ..panel(400.0, 50.0, 90.0, tilt_of(0)), power_dbm: -50.0 }, twin],
    required: [],
    spill: SpillRules { max_spill: 0 },
  }

  var tally = Tally(scene, Packed.of([0, 0, 0, 7]))
  expect tally.spills_with(0, [tilt_of(3), tilt_of(4)]) == [[0, 0, 7], [7, 0, 0]]
  expect tally.spills_with(2, [tilt_of(4), tilt_of(5)]) == [[7, 0, 0], [0, 0, 7]]

  // Here the two that tie are both rivals of the one that turns.
  var louder = copy scene
  louder.antennas[1] = Antenna { ..panel(400.0, 50.0, 270.0, tilt_of(30)), power_dbm: 30.0 }
  tally = Tally(louder, Packed.of([0, 0, 0, 7]))
  expect tally.spills() == [0, 0, 0] and tally.spills_with(1, [tilt_of(0)]) == [[7, 0, 0]]
}

// With the threshold far below, the person is served throughout, and only the antenna changes.
test "a lone person on the brink of a handover is counted for the right antenna" (seed: u32) {
  var rng = random.new(u64(seed)), scene = any_scene(seed)
  scene.required = []
  scene.spill = SpillRules { max_spill: 0 }
  scene.radio = Radio { ..scene.radio, min_sinr_db: -60.0, min_signal_dbm: -200.0 }
  for _ in 0..10 {
    (home, antenna) = (rng.below(scene.terrain.heights.cells.size), rng.below(scene.antennas.size))
    var chosen = scene.starting_tilts()
    tried = rng.choice(chosen[antenna].choices()) else panic("a range has a tilt")
    chosen[antenna] = tried
    var near = copy scene
    near.antennas[antenna].power_dbm = rivaling_dbm(scene, chosen, antenna, home, edit rng)

    var expected = List.filled(chosen.size, 0)
    if plain.exact_service(Network.of(near, chosen), near.terrain, home) is :served(server) {
      expected[server] = Int(plain.outside_cells(near, home)[server])
    }

    people = Packed.of(near.terrain.locations().map(location => u32(location == home)))
    expect Tally(near, people).spills_with(antenna, [tried]) == [expected]
  }
}
