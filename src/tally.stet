// Counts who would be served if one antenna were turned, without working out the others again.
import parallel
import ./beam { Block, Sweep, Turn, View }
import ./grid { Grid }
import ./lane_math { Row, greater, lanes }
import ./reception { Heard, Network, Receivers }
import ./scene { Scene }
import ./tilts { Tilt }

pub data Score { people_served: Int = 0, required_missed: Int = 0 }

fn Score.add(edit self, other: Score) {
  @people_served += other.people_served
  @required_missed += other.required_missed
}

fn Score.minus(self, other: Score) -> Score {
  Score {
    people_served: @people_served - other.people_served,
    required_missed: @required_missed - other.required_missed,
  }
}

// Only the locations that have people or are required can change a score, so no others are kept.
pub type Tally { network: Network, groups: List<Group>, pub readonly score: Score }

// `required` counts the required places in each location. Spare lanes have none, and no people.
data Group { receivers: Receivers, heard: Heard, people: [u32; lanes], required: [u32; lanes] }

// Starts at the scene's own tilts.
pub fn Tally.new(scene: Scene, people: [u32]) -> Tally {
  require people.size == scene.terrain.heights.cells.size

  var required = List.filled(people.size, u32(0))
  for place in scene.required { required[place.location] += 1 }

  network = Network.of(scene, scene.starting_tilts())
  counted = in_tiles(scene.terrain.heights).filter(at => people[at] > 0 or required[at] > 0)
  groups = parallel.filled_by(counted.size.ceil_div(lanes), index => {
    locations = counted[index * lanes..].first_items(lanes)
    new_group(
      network,
      Block.of(scene.terrain, locations),
      gather(people, locations),
      gather(required, locations),
    )
  })

  score = score_of(network, groups)
  Tally { network, groups, score }
}

// Lists the locations so that each group is a square and not a line. Fewer groups then lie across
// the edge of an antenna's area, where they can't be skipped.
fn in_tiles(heights: Grid<F32>) -> List<Size> {
  side = lanes.isqrt()
  var locations = List<Size>()
  for top in 0..heights.rows by side {
    for column in 0..heights.columns {
      for row in top..min(top + side, heights.rows) {
        locations.push(row * heights.columns + column)
      }
    }
  }

  locations
}

fn gather(counts: [u32], locations: [Size]) -> [u32; lanes] {
  var row = [u32(0); lanes]
  for k, location in locations { row[k] = counts[location] }
  row
}

simd fn new_group(
  network: Network,
  block: Block,
  people: [u32; lanes],
  required: [u32; lanes],
) -> Group {
  receivers = network.receivers(block, network.all)
  heard = network.listen(receivers, network.all, receivers.noise_alone())
  Group { receivers, heard, people, required }
}

// Enough parts to keep every core busy, when some parts of the map take longer than others.
const parts = 64

fn score_of(network: Network, groups: [Group]) -> Score {
  parallel.fold(
    groups.size,
    parts,
    Score {},
    (edit score, index) => score.add(groups[index].score(network)),
    (edit score, take part) => score.add(part),
  )
}

// Returns the score for each of `choices`, if that antenna had it and the others stayed as they
// are.
pub fn Tally.scores_with(self, antenna: Size, choices: [Tilt]) -> List<Score> {
  turns = choices.map(tilt => Turn.of(tilt))
  sweep = Sweep.of(turns + [@network.turns[antenna]])
  var scores = parallel.fold(
    @groups.size,
    parts,
    List.filled(turns.size, Score {}),
    (edit gains, index) => @groups[index].add_gains(@network, antenna, turns, sweep, edit gains),
    (edit gains, take part) => {
      for i, gain in part { gains[i].add(gain) }
    },
  )

  for edit score in scores { score.add(@score) }
  scores
}

pub fn Tally.turn(edit self, antenna: Size, tilt: Tilt) {
  turn = Turn.of(tilt)
  @groups.parallel_each((_, edit group) => group.turn(@network, antenna, turn))
  @network.turns[antenna] = turn
  @score = score_of(@network, @groups)
}

// Adds to `gains` how each of `turns` would change the group's score.
simd fn Group.add_gains(
  self,
  network: Network,
  antenna: Size,
  turns: [Turn],
  sweep: Sweep,
  edit gains: [Score],
) {
  source = network.beams[antenna]
  view = source.view(@receivers.block)
  (low, high) = @receivers.signal_bounds(source, view, sweep)
  if not @may_change(network, u32(antenna), low, high) { return }

  now = @score_with(network, @heard, silence)
  others = @without(network, antenna, view)
  for i, turn in turns {
    gains[i].add(@score_with(network, others, @receivers.signal(source, view, turn)).minus(now))
  }
}

// Whether a location could gain or lose its service, as the antenna's signal moves between `low`
// and `high`. On a large map, most are too far from the antenna or too well served by another.
inline fn Group.may_change(self, network: Network, antenna: u32, low: Row, high: Row) -> Bool {
  var in_doubt: u32 = 0
  for k in 0..lanes {
    swing = F64(high[k]) - F64(low[k])
    least = if @heard.antenna[k] == antenna { low[k] } else { @heard.strongest[k] }
    most = greater(high[k], @heard.strongest[k])
    at_worst = network.serves(least, @heard.total[k] + swing, @receivers.min_signal[k])
    at_best = network.serves(most, @heard.total[k] - swing, @receivers.min_signal[k])
    in_doubt |= if at_worst == at_best { 0 } else { 1 }
  }

  in_doubt != 0
}

simd fn Group.turn(edit self, network: Network, antenna: Size, turn: Turn) {
  source = network.beams[antenna]
  view = source.view(@receivers.block)
  @heard = @without(network, antenna, view)
  @heard.add(u32(antenna), @receivers.signal(source, view, turn))
}

// What the group hears from the other antennas. Where this one is the strongest, the next one isn't
// known, so the group listens again. That's a small part of the map for each antenna.
inline fn Group.without(self, network: Network, antenna: Size, view: View) -> Heard {
  number = u32(antenna)
  var strongest_at: u32 = 0
  for k in 0..lanes {
    strongest_at |= if @heard.antenna[k] == number { u32(1) << k } else { 0 }
  }

  if strongest_at != 0 {
    heard = network.listen(@receivers, network.all[..antenna], @receivers.noise_alone())
    return network.listen(@receivers, network.all[antenna + 1..], heard)
  }

  signal = @receivers.signal(network.beams[antenna], view, network.turns[antenna])
  var others = @heard
  for k in 0..lanes { others.total[k] -= F64(signal[k]) }
  others
}

const silence: Row = [0.0; lanes]

simd fn Group.score(self, network: Network) -> Score { @score_with(network, @heard, silence) }

// The group's score if it hears `signal` as well as `others`.
inline fn Group.score_with(self, network: Network, others: Heard, signal: Row) -> Score {
  var people_served = 0, required_missed = 0
  for k in 0..lanes {
    strongest = greater(signal[k], others.strongest[k])
    total = others.total[k] + F64(signal[k])
    is_served = network.serves(strongest, total, @receivers.min_signal[k])
    people_served += if is_served { @people[k] } else { 0 }
    required_missed += if is_served { 0 } else { @required[k] }
  }

  Score { people_served, required_missed }
}
