import random
import ./plain
import ./samples { any_town, panel, requiring_any_places, terrain_of, tilt_of }
import ./scene { Required }
import ./scene_file { Radio }
import ./tally { Faults }
import ./tilts { Tilt }

// The audit goes by nothing but the antenna and its new tilt.
fn turn_to(antenna: Size, to: Tilt) -> Change {
  Change { antenna, from: to, to, score: Score { people_served: 0, faults: Faults { missed: 0 } } }
}

fn strip(required: [Required]) -> Scene {
  Scene {
    terrain: terrain_of(4, 1, 200.0, (_, _) => 0),
    radio: Radio { min_signal_dbm: -41.8, loss_exponent: 2.2 },
    antennas: [panel(0.0, 100.0, 90.0, tilt_of(0))],
    required: copy required,
  }
}

// The mast serves the second cell up to 12°, and the last up to 5°.
test "a place that's lost for just one change is noticed, wherever it's listed" {
  var required = List.filled(70, Required { name: "near", location: 1 })
  required[each(0, 31, 32, 69)] = Required { name: "far", location: 3 }
  scene = strip(required)
  (high, low) = (turn_to(0, tilt_of(5)), turn_to(0, tilt_of(6)))
  expect keeps_places_covered(scene, [high, high])
  expect not keeps_places_covered(scene, [low, high])
  expect not keeps_places_covered(scene, [high, low])
}

// The first cell is served from 7° on, and the last up to 5°.
test "a place may stay uncovered, but not be traded, or lost after it was gained" {
  (first, last) = (Required { name: "first", location: 0 }, Required { name: "last", location: 3 })
  (high, low) = (turn_to(0, tilt_of(5)), turn_to(0, tilt_of(7)))
  expect keeps_places_covered(strip([first]), [high, low, low])
  expect not keeps_places_covered(strip([first]), [low, high])
  expect not keeps_places_covered(strip([first, last]), [low])
}

test "the audit agrees with the plain arithmetic about any changes" (seed: u32) {
  town = if seed % 2 == 0 { any_town(seed) } else { requiring_any_places(any_town(seed), seed) }
  var rng = random.new(u64(seed)), ledger = plain.Ledger(town, town.scene.starting_tilts())
  var changes = List<Change>(), were_kept = true
  for _ in 0..4 {
    antenna = rng.below(town.scene.antennas.size)
    to = rng.choice(town.scene.antennas[antenna].tilt.choices()) else panic("a range has a tilt")
    changes.push(turn_to(antenna, to))
    covered = town.scene.required.filter(place => ledger.serves(place.location))
    ledger.turn(antenna, to)
    were_kept &= covered.all(place => ledger.serves(place.location))
    expect keeps_places_covered(town.scene, changes) == were_kept
  }
}
