// Counts who would be served if one antenna were turned, without working out the others again.
import ./beam { Turn }
import ./crowd { Crowd }
import ./district { Home }
import ./packed { Packed }
import ./reception { Network }
import ./scene { Scene }
import ./tilts { Tilt }

pub data Score { people_served: Int, required_missed: Int }

// Only the locations that have people or are required can change a score, so no others are kept.
pub type Tally { network: Network, people: Crowd, required: Crowd, required_count: Size }

// Starts at the scene's own tilts.
pub fn Tally.new(scene: Scene, people: Packed, cores: Int = 1) -> Tally {
  require people.size == scene.terrain.heights.cells.size

  network = Network.of(scene, scene.starting_tilts())
  columns = scene.terrain.heights.columns
  Tally {
    people: Crowd(
      network,
      scene.terrain,
      cores,
      (top, end) => people.count_nonzero(top * columns, end * columns),
      (top, end) => inhabited(people, columns, top, end),
    ),
    required: Crowd(
      network,
      scene.terrain,
      cores,
      (top, end) => required_in(scene, top, end).size,
      (top, end) => required_in(scene, top, end),
    ),
    required_count: scene.required.size,
    network,
  }
}

fn inhabited(people: Packed, columns: Size, top: Size, end: Size) -> List<Home> {
  // Every location is stored, and overwritten if it's empty, since a branch couldn't be predicted.
  var homes = List<Home>(), count: Size = 0
  for column in 0..columns {
    homes.grow_to(count + end - top, Home { location: 0, people: 0 })
    for row in top..end {
      location = row * columns + column
      homes[count] = Home { location, people: people.at(location) }
      count += Int(people.at(location) > 0)
    }
  }

  homes.truncate(count)
  homes
}

// Each place counts as one person.
fn required_in(scene: Scene, top: Size, end: Size) -> List<Home> {
  columns = scene.terrain.heights.columns
  scene.required
    .filter_map(place => if top <= place.location / columns < end {
      Home { location: place.location, people: 1 }
    } else {
      none
    })
    .sorted_by(home => home.location % columns)
}

pub fn Tally.score(self) -> Score {
  Score { people_served: @people.served(), required_missed: @required_count - @required.served() }
}

// One of an antenna's choices, by its position, and the score that it would have.
pub data Trial { choice: Size, score: Score }

// Scores some of `choices`, in their order. Those that are left out miss a required place, or serve
// no more people than now, or fewer than one that's scored and misses none.
pub fn Tally.shortlist(self, antenna: Size, choices: [Tilt]) -> List<Trial> {
  turns = choices.map(tilt => Turn.of(tilt))
  ceilings = @people.most_served_with(@network, antenna, turns)
  var to_match = @people.served() + 1, hopes = List<Size>()
  for choice, ceiling in ceilings {
    if ceiling >= to_match and turns[choice] != @network.turns[antenna] { hopes.push(choice) }
  }

  if hopes.is_empty() { return [] }

  covered = @required.served_with(@network, antenna, hopes.map(choice => turns[choice]))
  hopes =
    List.filled_by(hopes.size, i => i).filter(i => covered[i] == @required_count).map(i => hopes[i])

  // The likeliest are scored first, since their scores usually rule the others out.
  var trials = List<Trial>()
  while hopes.map(choice => ceilings[choice]).max() is some(highest) {
    cutoff = if trials.is_empty() { highest - usual_excess } else { to_match }
    tried = hopes.filter(choice => ceilings[choice] >= cutoff)
    served = @people.served_with(@network, antenna, tried.map(choice => turns[choice]))
    for i, choice in tried {
      trials.push(Trial { choice, score: Score { people_served: served[i], required_missed: 0 } })
      to_match = max(to_match, served[i])
    }

    hopes.retain(choice => to_match <= ceilings[choice] < cutoff)
  }

  trials.sorted_by(trial => trial.choice)
}

// About how far a ceiling is above its score. Only speed depends on this.
const usual_excess = 3

pub fn Tally.turn(edit self, antenna: Size, tilt: Tilt) {
  from = @network.turns[antenna]
  @network.turn(antenna, Turn.of(tilt))
  @people.turn(@network, antenna, from)
  @required.turn(@network, antenna, from)
}
