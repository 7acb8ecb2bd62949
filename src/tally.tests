import random
import ./plain
import ./samples { random_town }

test "after any turns, every score is exactly a fresh survey's" (seed: u32) {
  town = random_town(seed)
  var rng = random.new(u64(seed)), chosen = town.scene.starting_tilts()
  var tally = Tally(town.scene, town.people.cells)
  for _ in 0..3 {
    antenna = rng.below(chosen.size)
    choices = chosen[antenna].choices()
    expected = choices.map(choice => {
      var trial = copy chosen
      trial[antenna] = choice
      plain.score(town, trial)
    })

    expect tally.scores_with(antenna, choices) == expected

    chosen[antenna] = choices[rng.below(choices.size)]
    tally.turn(antenna, chosen[antenna])
    expect tally.score() == plain.score(town, chosen)
  }
}

test "turning an antenna and turning it back leaves no trace" (seed: u32) {
  town = random_town(seed)
  var tally = Tally(town.scene, town.people.cells)
  before = tally.groups.map(group => group.heard)
  for i, antenna in town.scene.antennas { tally.turn(i, antenna.tilt.choices()[0]) }
  for i, antenna in town.scene.antennas { tally.turn(i, antenna.tilt) }
  expect tally.groups.map(group => group.heard) == before
}
