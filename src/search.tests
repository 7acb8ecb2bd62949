import ./grid
import ./plain
import ./samples {
  Town, any_town, csv_of, panel, random_city, random_oddity, random_region, random_town,
  requiring_any_places, terrain_of, tilt_of, with_limits,
}
import ./scene { Antenna, Required }
import ./scene_file { Radio, SpillRules }
import ./tilts { Range }

// Goes round the antennas until a whole round changes nothing, and scores every tilt everywhere.
fn plain_search(town: Town, needs_every_place: Bool) -> List<Change> {
  var chosen = town.scene.starting_tilts(), changes = List<Change>()
  var ledger = plain.Ledger(town, chosen)
  loop {
    count_before = changes.size
    for antenna in 0..chosen.size {
      from = chosen[antenna]
      choices = from.choices()
      (served_now, scores) = (ledger.score().people_served, ledger.scores_with(antenna, choices))
      trials = List.filled_by(choices.size, i => Change {
        antenna,
        from,
        to: choices[i],
        score: scores[i],
      })

      allowed = trials.filter(it => {
        places = if needs_every_place { it.score.faults.missed } else { it.score.faults.lost }
        it.score.people_served > served_now and places == 0 and it.score.faults.raised == 0
      })

      ranked = allowed.sorted_by(it => {
        (
          it.score.faults.missed,
          it.score.faults.excess,
          -it.score.people_served,
          (it.to.degrees.units - from.degrees.units).abs(),
          it.to.degrees.units,
        )
      })

      best = ranked.first() else continue
      chosen[antenna] = best.to
      ledger.turn(antenna, best.to)
      changes.push(best)
    }

    if changes.size == count_before { return changes }
  }
}

// If there's a plan that has every place covered after each change, that's the one.
fn plain_changes(town: Town) -> List<Change> {
  strict = plain_search(town, needs_every_place: true)
  if strict.is_empty() { plain_search(town, needs_every_place: false) } else { strict }
}

// Returns the number of changes.
fn compare_with_plain(town: Town) -> Size {
  found = plan(town.scene, town.people.cells)
  expect found.changes == plain_changes(town)
  expect found.first_score == plain.score(town, town.scene.starting_tilts())
  expect found.score == plain.score(town, found.tilts)
  found.changes.size
}

test "the search makes just the changes that a plain search makes" (seed: u32) {
  _ = compare_with_plain(if seed % 4 == 1 { random_city(seed) } else { random_town(seed) })
}

test "it does so too where the numbers are extreme" (seed: u32) {
  _ = compare_with_plain(random_oddity(seed))
}

test "it does so too where places start uncovered" (seed: u32) {
  _ = compare_with_plain(requiring_any_places(any_town(seed), seed))
}

test "it does so too in a whole region" {
  set_time_limit(300s)
  expect compare_with_plain(random_region(u32(each(0..4)))) >= 30
}

test "it does so too in a region where places start uncovered" {
  set_time_limit(120s)
  var town = random_region(2)
  town.scene.required =
    List.filled_by(40, i => Required { name: "place", location: i * town.people.cells.size / 40 })
  expect plain.score(town, town.scene.starting_tilts()).faults.missed >= 10
  expect compare_with_plain(town) >= 30
}

// Half of these have places that start uncovered too. A small town seldom has an excess to
// cut, so some are small regions.
fn limited_town(seed: u32) -> Town {
  town = if seed % 5 < 2 { random_region(seed, shrink: 12) } else { any_town(seed) }
  with_limits(if seed % 2 == 0 { town } else { requiring_any_places(town, seed) }, seed)
}

test "it does so too where spill is limited" (seed: u32) {
  set_time_limit(120s)
  _ = compare_with_plain(limited_town(seed))
}

test "it does so too in a region where spill is limited" {
  set_time_limit(300s)
  seed = u32(each(1, 2))
  expect compare_with_plain(with_limits(random_region(seed), seed)) >= 10
}

test "no change takes a spill over its limit, or raises one that's over already" (seed: u32) {
  town = limited_town(seed)
  var ledger = plain.Ledger(town, town.scene.starting_tilts())
  for change in plan(town.scene, town.people.cells).changes {
    before = ledger.spills()
    ledger.turn(change.antenna, change.to)
    for i, spill in ledger.spills() {
      limit = town.scene.spill_limits()[i] else continue
      expect spill <= limit or spill <= before[i]
    }
  }
}

test "the random limits often alter the plan, and their excess is often cut" {
  set_time_limit(120s)
  var altered = 0, cut = 0
  for seed in 0..100 {
    town = limited_town(u32(seed))
    found = plan(town.scene, town.people.cells)
    altered += Int(
      found.tilts != plan(Scene { ..town.scene, spill: none }, town.people.cells).tilts
    )
    cut += Int(found.score.faults.excess < found.first_score.faults.excess)
  }

  expect altered >= 10 and cut >= 10
}

test "no change loses a covered place, and each serves more people" (seed: u32) {
  town = requiring_any_places(any_town(seed), seed)
  var ledger = plain.Ledger(town, town.scene.starting_tilts())
  for change in plan(town.scene, town.people.cells).changes {
    covered = town.scene.required.filter(place => ledger.serves(place.location))
    served = ledger.score().people_served
    ledger.turn(change.antenna, change.to)
    expect covered.all(place => ledger.serves(place.location))
    expect ledger.score().people_served > served
  }
}

// A core needs 2,000 homes to get a district, so this has enough for seven.
test "the whole plan is the same on any number of cores" {
  set_time_limit(120s)
  var town = random_region(1)
  (columns, rows) = (2 * town.people.columns, 14_000.ceil_div(2 * town.people.columns) + 1)
  town.scene.terrain = terrain_of(columns, rows, town.scene.terrain.cell_m / 2.0, (_, _) => 0)
  town.people = grid.read_people(csv_of(columns, rows, (column, row) => 1 + column * row % 9))
  town.scene.required = []
  if each(false, true) { town = with_limits(town, 1) }

  alone = plan(town.scene, town.people.cells, cores: 1)
  expect alone.changes.size >= 30
  for cores in [2, 3, 7, 1000] { expect plan(town.scene, town.people.cells, cores) == alone }
}

// One mast at the west end of a strip of four cells, which starts level. It serves the first cell
// from 7° on, the second up to 12°, the third up to 8° and the last up to 5°.
fn strip(people: Str, required: [Size]) -> Town {
  Town {
    scene: Scene {
      terrain: terrain_of(4, 1, 200.0, (_, _) => 0),
      radio: Radio { min_signal_dbm: -41.8, loss_exponent: 2.2 },
      antennas: [panel(0.0, 100.0, 90.0, tilt_of(0, Range { low: 0, high: 20, step: 1 }))],
      required: required.map(location => Required { name: "place", location }),
    },
    people: grid.read_people(people),
  }
}

fn outcome(town: Town) -> Text {
  found = plan(town.scene, town.people.cells)
  "{found.tilts[0]} serves {found.score.people_served}, misses {found.score.faults.missed}"
}

test "the smallest turn that serves the most people is chosen" {
  expect outcome(strip("100,10,10,10", [])) == "7° serves 120, misses 0"
}

test "a turn that serves as many people, or fewer, isn't made" {
  expect outcome(strip("10,10,10,10", [])) == "0° serves 30, misses 0"
  expect outcome(strip("9,10,10,10", [])) == "0° serves 30, misses 0"
  expect outcome(strip("0,0,0,0", [])) == "0° serves 0, misses 0"
}

test "a required place isn't given up for any number of people, even if nobody lives there" {
  expect outcome(strip("1000000,10,10,0", [3])) == "0° serves 20, misses 0"
}

test "a place that starts uncovered is gained only with more people, and never by a trade" {
  expect outcome(strip("100,10,10,10", [0, 0])) == "7° serves 120, misses 0"

  // Covering it would serve nobody more, or would uncover the other one.
  expect outcome(strip("0,10,10,10", [0, 0])) == "0° serves 30, misses 2"
  expect outcome(strip("100,10,10,10", [0, 3])) == "0° serves 30, misses 1"
}

test "any number of required places may share a location" {
  expect outcome(strip("100,10,10,10", List.filled(513, 0))) == "7° serves 120, misses 0"
}

// Ceilings are rounded up from 2^24 people on, so here the highest isn't at the best tilt.
test "the best tilt is found even if another one's ceiling is higher" {
  var town = strip("16777216,0,0,16777215", [])
  town.scene.antennas[0].tilt = tilt_of(6, town.scene.antennas[0].tilt.range)
  found = plan(town.scene, town.people.cells)
  expect found.changes.map(change => "{change.to}") == ["7°"]
}

// A silent mast's cell has the last two locations, so the strip's own antenna spills there. From 6°
// it gives up the last, from 7° it gains the first, and from 9° it gives up the third.
fn limited_strip(people: Str, required: [Size], limit: Size) -> Town {
  var town = strip(people, required)
  still = tilt_of(0, Range { low: 0, high: 0, step: 1 })
  town.scene.antennas.push(Antenna { ..panel(800.0, 100.0, 90.0, still), power_dbm: -200.0 })
  town.scene.spill = SpillRules { max_spill: limit }
  town
}

test "the least excess is chosen before the most people, but no place is lost for it" {
  expect outcome(limited_strip("100,10,10,10", [], 10)) == "7° serves 120, misses 0"
  expect outcome(limited_strip("100,10,10,10", [], 9)) == "9° serves 110, misses 0"

  expect outcome(limited_strip("100,10,10,10", [2], 9)) == "7° serves 120, misses 0"
}

test "a tilt that cuts the excess but gains no people isn't taken" {
  expect outcome(limited_strip("20,10,10,10", [], 0)) == "7° serves 40, misses 0"
  expect outcome(limited_strip("10,10,10,10", [], 0)) == "0° serves 30, misses 0"
}

test "the random towns give the search something to do" {
  towns = List.filled_by(40, seed => random_town(u32(seed)))
  counts = towns.map(town => plan(town.scene, town.people.cells).changes.size)
  expect counts.count(n => n >= 1) >= 10

  oddities = List.filled_by(40, seed => random_oddity(u32(seed)))
  expect oddities.count(town => not plan(town.scene, town.people.cells).changes.is_empty()) >= 10
}

test "the random places are often missed to the end, and often gained" {
  set_time_limit(120s)
  towns = List.filled_by(100, seed => requiring_any_places(any_town(u32(seed)), u32(seed)))
  plans = towns.map(town => plan(town.scene, town.people.cells))
  expect plans.count(it => not it.changes.is_empty() and it.score.faults.missed > 0) >= 10
  expect plans.count(it => it.score.faults.missed < it.first_score.faults.missed) >= 10
}

// Small random towns settle in a change or two, so this one is made to need several rounds.
test "in a crowded town, the search comes back to antennas that it has turned" {
  level = tilt_of(0, Range { low: 0, high: 14, step: 2 })
  var antennas = List<Antenna>()
  for (east, north) in [(250.0, 280.0), (950.0, 330.0), (560.0, 790.0)] {
    for azimuth in [20.0, 140.0, 260.0] { antennas.push(panel(east, north, azimuth, level)) }
  }

  terrain = terrain_of(12, 10, 100.0, (column, row) => column * row % 7)
  town = Town {
    scene: Scene { terrain, radio: Radio { min_sinr_db: 6.0 }, antennas, required: [] },
    people: grid.read_people(csv_of(12, 10, (column, row) => (column * 7 + row * 13) % 40)),
  }

  changes = plan(town.scene, town.people.cells).changes
  expect Set.of(changes.map(change => change.antenna)).size < changes.size
  expect changes == plain_changes(town)
}

test "the most places are chosen before the least excess" {
  now = Score { people_served: 0, faults: Faults { missed: 2, excess: 9 } }
  scores = [
    Score { people_served: 9, faults: Faults { missed: 2, excess: 0 } },
    Score { people_served: 1, faults: Faults { missed: 1, excess: 8 } },
    Score { people_served: 5, faults: Faults { missed: 1, excess: 9 } },
    Score { people_served: 9, faults: Faults { missed: 0, excess: 1, raised: 1 } },
  ]

  expect best_choice(now, tilt_of(0), [tilt_of(1), tilt_of(2), tilt_of(3), tilt_of(4)], scores) == 1
}
