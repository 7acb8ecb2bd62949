import random
import ./plain
import ./samples { csv_of, random_town }

test "after any turns, every score is exactly a fresh survey's" (seed: u32) {
  town = random_town(seed)
  var rng = random.new(u64(seed)), chosen = town.scene.starting_tilts()
  var tally = Tally(town.scene, town.people.cells)
  for _ in 0..3 {
    antenna = rng.below(chosen.size)
    choices = chosen[antenna].choices()
    expected = choices.map(choice => {
      var trial = copy chosen
      trial[antenna] = choice
      plain.score(town, trial)
    })

    expect tally.scores_with(antenna, choices) == expected

    chosen[antenna] = choices[rng.below(choices.size)]
    tally.turn(antenna, chosen[antenna])
    expect tally.score == plain.score(town, chosen)
  }
}

test "turning an antenna and turning it back leaves no trace" (seed: u32) {
  town = random_town(seed)
  var tally = Tally(town.scene, town.people.cells)
  before = tally.groups.map(group => group.heard)
  for i, antenna in town.scene.antennas { tally.turn(i, antenna.tilt.choices()[0]) }
  for i, antenna in town.scene.antennas { tally.turn(i, antenna.tilt) }
  expect tally.groups.map(group => group.heard) == before
}

test "no tilt's signal is outside the bounds that groups are skipped by" (seed: u32) {
  town = random_town(seed)
  tally = Tally(town.scene, town.people.cells)
  for i, source in tally.network.beams {
    turns = town.scene.antennas[i].tilt.choices().map(tilt => Turn.of(tilt))
    for group in tally.groups {
      view = source.view(group.receivers.block)
      (low, high) = group.receivers.signal_bounds(source, view, Sweep.of(turns))
      for turn in turns {
        signal = group.receivers.signal(source, view, turn)
        for k in 0..lanes { expect low[k] <= signal[k] <= high[k] }
      }
    }
  }
}

// With only one person, whether a group is skipped hangs on a single location.
test "a lone person is counted right at every tilt" (seed: u32, home: u8) {
  var town = random_town(seed)
  (columns, rows) = (town.people.columns, town.people.rows)
  town.scene.required = []
  town.people = grid.read_people(csv_of(columns, rows, (column, row) => {
    Int(row * columns + column == Int(home) % (columns * rows))
  }))

  start = town.scene.starting_tilts()
  choices = start[0].choices()
  expect Tally(town.scene, town.people.cells).scores_with(0, choices)
    == choices.map(choice => plain.score(town, [choice] + start[1..]))
}
