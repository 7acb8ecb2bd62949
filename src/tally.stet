// Counts who would be served if one antenna were turned, without working out the others again.
import ./beam { Turn }
import ./cells { Cells }
import ./crowd { Crowd }
import ./district { Home }
import ./packed { Packed }
import ./reception { Network }
import ./scene { Scene }
import ./scene_file { Limit }
import ./spill { Excess, Spill, keeps_limits }
import ./survey
import ./tilts { Tilt }

pub data Score { people_served: Int, faults: Faults }

// How tilts fall short of the required places and the limits on spill. It's quicker to count than
// the people, so the search often knows this part of a score alone.
//
// A tilt that's being tried may miss required places that are covered now. Those are lost too.
// `excess` is all the antennas', and `raised` counts those that have more of it than now.
pub data Faults { missed: Int, lost: Int = 0, excess: Int = 0, raised: Int = 0 }

// The rule for a change.
pub spec fn Score.improves_on(self, before: Score) -> Bool {
  @people_served > before.people_served
    and @faults.lost == 0
    and @faults.raised == 0
    and @faults.missed <= before.faults.missed
}

// The rule for choosing between changes: the required places come first, then the excess, and then
// the people.
pub spec fn Score.outranks(self, other: Score) -> Bool {
  if @faults.missed != other.faults.missed { return @faults.missed < other.faults.missed }
  if @faults.excess != other.faults.excess { return @faults.excess < other.faults.excess }
  @people_served > other.people_served
}

// Each antenna's limit, and its spill at the tally's tilts.
pub data SpillAccount { cells: Cells, limits: List<Limit?>, spills: List<Int> }

fn SpillAccount.open(scene: Scene, people: Packed) -> SpillAccount? {
  rules = try scene.spill
  if not scene.has_spill_limit() { return none }

  cells = Cells.of(scene, rules.overlap_m)
  services = survey.of(scene, scene.starting_tilts())
  spills = Spill.of(cells, services, people, scene.antennas.size).by_antenna
  SpillAccount { cells, limits: scene.spill_limits(), spills }
}

// For each choice, what `spills` would be.
fn SpillAccount.spills_with(
  self,
  people: Crowd,
  network: Network,
  antenna: Size,
  choices: [Tilt],
) -> List<List<Int>> {
  people.spills_with(network, @cells, antenna, choices.map(tilt => Turn.of(tilt)), @spills)
}

// Only the locations that have people or are required can change a score, so no others are kept.
pub type Tally {
  pub readonly tilts: List<Tilt>,
  network: Network,
  people: Crowd,
  required: Crowd,
  required_count: Size,
  pub readonly account: SpillAccount?,  // There's none unless some antenna has a limit on spill.
}
  claim identical(@network.turns, @tilts.map(tilt => Turn.of(tilt)))

// Starts at the scene's own tilts.
pub fn Tally.new(scene: Scene, people: Packed, cores: Int = 1) -> Tally {
  require people.size == scene.terrain.heights.cells.size
  claim result.tilts == scene.starting_tilts()

  network = Network.of(scene, scene.starting_tilts())
  columns = scene.terrain.heights.columns
  account = SpillAccount.open(scene, people)
  Tally {
    tilts: scene.starting_tilts(),
    people: Crowd(
      network,
      scene.terrain,
      cores,
      counts_spill: account is not none,
      (top, end) => people.count_nonzero(top * columns, end * columns),
      (top, end) => inhabited(people, columns, top, end),
    ),
    required: Crowd(
      network,
      scene.terrain,
      cores,
      counts_spill: false,
      (top, end) => required_in(scene, top, end).size,
      (top, end) => required_in(scene, top, end),
    ),
    required_count: scene.required.size,
    network,
    account,
  }
}

fn inhabited(people: Packed, columns: Size, top: Size, end: Size) -> List<Home> {
  // Every location is stored, and overwritten if it's empty, since a branch couldn't be predicted.
  var homes = List<Home>(), count: Size = 0
  for column in 0..columns {
    homes.grow_to(count + end - top, Home { location: 0, people: 0 })
    for row in top..end {
      location = row * columns + column
      homes[count] = Home { location, people: people.at(location) }
      count += Int(people.at(location) > 0)
    }
  }

  homes.truncate(count)
  homes
}

// Each place counts as one person.
fn required_in(scene: Scene, top: Size, end: Size) -> List<Home> {
  columns = scene.terrain.heights.columns
  scene.required
    .filter_map(place => if top <= place.location / columns < end {
      Home { location: place.location, people: 1 }
    } else {
      none
    })
    .sorted_by(home => home.location % columns)
}

pub fn Tally.score(self) -> Score {
  Score {
    people_served: @people.served(),
    faults: Faults {
      missed: @required_count - @required.served(),
      excess: @account.map(it => Excess.of(it.limits, it.spills, it.spills).total) else 0,
    },
  }
}

// Each antenna's spill, if it's being counted.
pub fn Tally.spills(self) -> List<Int>? { @account?.spills }

// For each choice, how many people would be served if the other antennas stayed as they are.
pub fn Tally.served_with(self, antenna: Size, choices: [Tilt]) -> List<Int> {
  served = @people.served()
  @people.shifts(@network, antenna, choices.map(tilt => Turn.of(tilt)))
    .map(shift => served + shift.gained - shift.lost)
}

// For each choice, the rest of its score.
pub fn Tally.faults_with(self, antenna: Size, choices: [Tilt]) -> List<Faults> {
  claim match @account {
    some(account) => every i, spills in account.spills_with(@people, @network, antenna, choices) {
      if i < choices.size {
        (result[i].raised == 0) == keeps_limits(account.limits, account.spills, spills)
      }
    }
    none => every faults in result { faults.raised == 0 }
  }

  missed = @required_count - @required.served()
  shifts = @required.shifts(@network, antenna, choices.map(tilt => Turn.of(tilt)))
  excesses = match @account {
    some(account) => account.spills_with(@people, @network, antenna, choices)
      .map(spills => Excess.of(account.limits, account.spills, spills))
    none => List.filled(choices.size, Excess { total: 0, raised: 0 })
  }

  List.filled_by(choices.size, i => Faults {
    missed: missed - shifts[i].gained + shifts[i].lost,
    lost: shifts[i].lost,
    excess: excesses[i].total,
    raised: excesses[i].raised,
  })
}

// An upper bound for each of `served_with`.
pub fn Tally.ceilings(self, antenna: Size, choices: [Tilt]) -> List<Int> {
  @people.most_served_with(@network, antenna, choices.map(tilt => Turn.of(tilt)))
}

// The score that the tally gives a tilt when it's asked about that one alone.
pub spec fn Tally.score_with(self, antenna: Size, tilt: Tilt) -> Score {
  opaque
  @count_alone(antenna, tilt) else Score { people_served: 0, faults: Faults { missed: 0 } }
}

// To a proof, this is none if it panics.
fn Tally.count_alone(self, antenna: Size, tilt: Tilt) -> Score? {
  Score {
    people_served: @served_with(antenna, [tilt])[0],
    faults: @faults_with(antenna, [tilt])[0],
  }
}

// What the proofs suppose of the bounds and the estimates, and only tests check: a tilt's counts
// don't depend on which tilts are counted with it, and its ceiling isn't below its score.
pub spec fn Tally.is_sound_for(self, antenna: Size) -> Bool {
  every choices: List<Tilt> { @is_sound_with(antenna, choices) }
}

spec fn Tally.is_sound_with(self, antenna: Size, choices: [Tilt]) -> Bool {
  scores = choices.map(tilt => @score_with(antenna, tilt))
  counts_people = if @served_with(antenna, choices) returns counts {
    counts == scores.map(score => score.people_served)
  }

  counts_faults = if @faults_with(antenna, choices) returns counts {
    counts == scores.map(score => score.faults)
  }

  ceilings_hold = if @ceilings(antenna, choices) returns ceilings {
    ceilings.size == scores.size and every i, score in scores { score.people_served <= ceilings[i] }
  }

  counts_people and counts_faults and ceilings_hold
}

pub fn Tally.turn(edit self, antenna: Size, tilt: Tilt) {
  if edit @account is some(account) {
    account.spills = account.spills_with(@people, @network, antenna, [tilt])[0]
  }

  from = @network.turns[antenna]
  @tilts[antenna] = tilt
  @network.turn(antenna, Turn.of(tilt))
  @people.turn(@network, antenna, from)
  @required.turn(@network, antenna, from)
}

// Turns each antenna that isn't at its tilt in `chosen`.
pub fn Tally.turn_all(edit self, chosen: [Tilt]) {
  require chosen.size == @tilts.size
  claim @tilts == chosen

  for antenna, tilt in chosen {
    if @tilts[antenna] != tilt { @turn(antenna, tilt) }
  }
}
