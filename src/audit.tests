import random
import ./plain
import ./samples { any_town, panel, terrain_of, tilt_of }
import ./scene { Required }
import ./scene_file { Radio }
import ./tally { Score }
import ./tilts { Tilt }

// The audit goes by nothing but the antenna and its new tilt.
fn turn_to(antenna: Size, to: Tilt) -> Change {
  Change { antenna, from: to, to, score: Score { people_served: 0, required_missed: 0 } }
}

// The mast serves the second cell up to 12°, and the last up to 5°.
test "a place that's lost for just one change is noticed, wherever it's listed" {
  var required = List.filled(70, Required { name: "near", location: 1 })
  required[each(0, 31, 32, 69)] = Required { name: "far", location: 3 }
  scene = Scene {
    terrain: terrain_of(4, 1, 200.0, (_, _) => 0),
    radio: Radio { min_signal_dbm: -41.8, loss_exponent: 2.2 },
    antennas: [panel(0.0, 100.0, 90.0, tilt_of(0))],
    required,
  }

  (high, low) = (turn_to(0, tilt_of(5)), turn_to(0, tilt_of(6)))
  expect keeps_places_covered(scene, [high, high])
  expect not keeps_places_covered(scene, [low, high])
  expect not keeps_places_covered(scene, [high, low])
}

test "the audit agrees with the plain arithmetic about any changes" (seed: u32) {
  town = any_town(seed)
  var rng = random.new(u64(seed)), ledger = plain.Ledger(town, town.scene.starting_tilts())
  var changes = List<Change>(), were_covered = true
  for _ in 0..4 {
    antenna = rng.below(town.scene.antennas.size)
    to = rng.choice(town.scene.antennas[antenna].tilt.choices()) else panic("a range has a tilt")
    changes.push(turn_to(antenna, to))
    ledger.turn(antenna, to)
    were_covered &= ledger.score().required_missed == 0
    expect keeps_places_covered(town.scene, changes) == were_covered
  }
}
