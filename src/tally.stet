// Counts who would be served if one antenna were turned, without working out the others again.
import parallel
import ./beam { Block, Turn }
import ./lane_math { Row, greater, lanes }
import ./reception { Heard, Network, Receivers }
import ./scene { Scene }
import ./tilts { Tilt }

pub data Score { people_served: Int = 0, required_missed: Int = 0 }

fn Score.add(edit self, other: Score) {
  @people_served += other.people_served
  @required_missed += other.required_missed
}

// Only the locations that have people or are required can change a score, so no others are kept.
pub type Tally { network: Network, groups: List<Group> }

// `required` counts the required places in each location. Spare lanes have none, and no people.
data Group { receivers: Receivers, heard: Heard, people: [u32; lanes], required: [u32; lanes] }

// Starts at the scene's own tilts.
pub fn Tally.new(scene: Scene, people: [u32]) -> Tally {
  require people.size == scene.terrain.heights.cells.size

  var required = List.filled(people.size, u32(0))
  for place in scene.required { required[place.location] += 1 }

  network = Network.of(scene, scene.starting_tilts())
  counted = scene.terrain.locations().filter(at => people[at] > 0 or required[at] > 0)
  groups = parallel.filled_by(counted.size.ceil_div(lanes), index => {
    locations = counted[index * lanes..].first_items(lanes)
    new_group(
      network,
      Block.of(scene.terrain, locations),
      gather(people, locations),
      gather(required, locations),
    )
  })

  Tally { network, groups }
}

fn gather(counts: [u32], locations: [Size]) -> [u32; lanes] {
  var row = [u32(0); lanes]
  for k, location in locations { row[k] = counts[location] }
  row
}

simd fn new_group(
  network: Network,
  block: Block,
  people: [u32; lanes],
  required: [u32; lanes],
) -> Group {
  receivers = network.receivers(block)
  Group { receivers, heard: network.listen(receivers), people, required }
}

pub fn Tally.score(self) -> Score {
  var score = Score {}
  for group in @groups {
    score.add(group.score_with(@network, group.heard, [0.0; lanes]))
  }

  score
}

// Enough parts to keep every core busy, when some parts of the map take longer than others.
const parts = 64

// Returns the score for each of `choices`, if that antenna had it and the others stayed as they
// are.
pub fn Tally.scores_with(self, antenna: Size, choices: [Tilt]) -> List<Score> {
  turns = choices.map(tilt => Turn.of(tilt))
  parallel.fold(
    @groups.size,
    parts,
    List.filled(turns.size, Score {}),
    (edit scores, index) => @groups[index].try_turns(@network, antenna, turns, edit scores),
    (edit scores, take part) => {
      for i, score in part { scores[i].add(score) }
    },
  )
}

pub fn Tally.turn(edit self, antenna: Size, tilt: Tilt) {
  turn = Turn.of(tilt)
  @groups.parallel_each((_, edit group) => group.turn(@network, antenna, turn))
  @network.turns[antenna] = turn
}

simd fn Group.try_turns(
  self,
  network: Network,
  antenna: Size,
  turns: [Turn],
  edit scores: [Score],
) {
  source = network.beams[antenna]
  view = source.view(@receivers.block)
  others = @without(network, antenna, view)
  for i, turn in turns {
    scores[i].add(@score_with(network, others, @receivers.signal(source, view, turn)))
  }
}

simd fn Group.turn(edit self, network: Network, antenna: Size, turn: Turn) {
  source = network.beams[antenna]
  view = source.view(@receivers.block)
  @heard = @without(network, antenna, view)
  @heard.add(u32(antenna), @receivers.signal(source, view, turn))
}

// What the group hears from the other antennas. Where this one is the strongest, the next one isn't
// known, so the group listens again. That's a small part of the map for each antenna.
inline fn Group.without(self, network: Network, antenna: Size, view: beam.View) -> Heard {
  var is_strongest = false
  for k in 0..lanes { is_strongest |= @heard.antenna[k] == u32(antenna) }
  if is_strongest { return network.listen(@receivers, except: antenna) }

  signal = @receivers.signal(network.beams[antenna], view, network.turns[antenna])
  var others = @heard
  for k in 0..lanes { others.total[k] -= F64(signal[k]) }
  others
}

// The group's score if it hears `signal` as well as `others`.
inline fn Group.score_with(self, network: Network, others: Heard, signal: Row) -> Score {
  var people_served = 0, required_missed = 0
  for k in 0..lanes {
    strongest = greater(signal[k], others.strongest[k])
    total = others.total[k] + F64(signal[k])
    is_served = network.serves(strongest, total, @receivers.min_signal[k])
    people_served += if is_served { @people[k] } else { 0 }
    required_missed += if is_served { 0 } else { @required[k] }
  }

  Score { people_served, required_missed }
}
