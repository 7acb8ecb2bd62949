// Counts who would be served if one antenna were turned, without working out the others again.
import ./beam { Turn }
import ./crowd { Crowd }
import ./district { Home }
import ./reception { Network }
import ./scene { Scene }
import ./tilts { Tilt }

pub data Score { people_served: Int, required_missed: Int }

// Only the locations that have people or are required can change a score, so no others are kept.
pub type Tally { network: Network, people: Crowd, required: Crowd, required_count: Size }

// Starts at the scene's own tilts.
pub fn Tally.new(scene: Scene, people: [u32]) -> Tally {
  require people.size == scene.terrain.heights.cells.size

  network = Network.of(scene, scene.starting_tilts())
  columns = scene.terrain.heights.columns
  Tally {
    people: Crowd(
      network,
      scene.terrain,
      (top, end) => people[top * columns..end * columns].count(count => count > 0),
      (top, end) => inhabited(people, columns, top, end),
    ),
    required: Crowd(
      network,
      scene.terrain,
      (top, end) => required_in(scene, top, end).size,
      (top, end) => required_in(scene, top, end),
    ),
    required_count: scene.required.size,
    network,
  }
}

fn inhabited(people: [u32], columns: Size, top: Size, end: Size) -> List<Home> {
  // Every location is stored, and overwritten if it's empty, since a branch couldn't be predicted.
  var homes = List<Home>(), count: Size = 0
  for column in 0..columns {
    homes.grow_to(count + end - top, Home { location: 0, people: 0 })
    for row in top..end {
      location = row * columns + column
      homes[count] = Home { location, people: people[location] }
      count += Int(people[location] > 0)
    }
  }

  homes.truncate(count)
  homes
}

// Each place counts as one person.
fn required_in(scene: Scene, top: Size, end: Size) -> List<Home> {
  columns = scene.terrain.heights.columns
  scene.required
    .filter_map(place => if top <= place.location / columns < end {
      Home { location: place.location, people: 1 }
    } else {
      none
    })
    .sorted_by(home => home.location % columns)
}

pub fn Tally.score(self) -> Score {
  Score { people_served: @people.served(), required_missed: @required_count - @required.served() }
}

// Returns the score for each of `choices`, if that antenna had it and the others stayed as they
// are.
pub fn Tally.scores_with(self, antenna: Size, choices: [Tilt]) -> List<Score> {
  turns = choices.map(tilt => Turn.of(tilt))
  people = @people.served_with(@network, antenna, turns)
  covered = @required.served_with(@network, antenna, turns)
  List.filled_by(choices.size, i => {
    Score { people_served: people[i], required_missed: @required_count - covered[i] }
  })
}

pub fn Tally.turn(edit self, antenna: Size, tilt: Tilt) {
  from = @network.turns[antenna]
  @network.turn(antenna, Turn.of(tilt))
  @people.turn(@network, antenna, from)
  @required.turn(@network, antenna, from)
}
