// A block of locations that count toward a score, and what they hear at the present tilts.
//
// Only spill depends on which antenna serves a location, so a group doesn't know. An antenna's
// signal is recognized by its value, which comes out the same each time that it's worked out.
import masks
import ./beam { Beam, Block, Turn }
import ./lane_math { Row, greater, lanes, lesser, log2_at_most, zeros }
import ./reception { Heard, Network, Receivers }

// `total` is the noise plus every signal. Spare lanes have no people.
pub data Group {
  receivers: Receivers = Receivers {},
  total: [F64; lanes] = [0.0; lanes],
  strongest: Row = zeros,
  runner_up: Row = zeros,
  people: [u32; lanes] = [0; lanes],
}

// `loudest` is as for `Network.receivers`.
pub simd fn Group.new(
  network: Network,
  block: Block,
  loudest: [u32],
  people: [u32; lanes],
) -> Group {
  receivers = network.receivers(block, loudest)
  heard = network.listen(receivers, network.all, network.noise_alone(receivers))
  Group {
    receivers,
    total: heard.total,
    strongest: heard.strongest,
    runner_up: heard.runner_up,
    people,
  }
}

// Asks for each of its cache lines.
pub inline fn Group.prefetch(self) {
  for k in 0..lanes by 16 {
    @receivers.block.east.prefetch(k)
    @receivers.block.north.prefetch(k)
    @receivers.block.height.prefetch(k)
    @receivers.octaves_at_0_dbm.prefetch(k)
    @receivers.min_signal.prefetch(k)
    @strongest.prefetch(k)
    @runner_up.prefetch(k)
  }

  for k in 0..lanes by 8 { @total.prefetch(k) }
}

pub inline fn Group.copy_lane(edit self, to: masks.Lane32, other: Group, from: masks.Lane32) {
  @receivers.block.east[to] = other.receivers.block.east[from]
  @receivers.block.north[to] = other.receivers.block.north[from]
  @receivers.block.height[to] = other.receivers.block.height[from]
  @receivers.octaves_at_0_dbm[to] = other.receivers.octaves_at_0_dbm[from]
  @receivers.min_signal[to] = other.receivers.min_signal[from]
  @total[to] = other.total[from]
  @strongest[to] = other.strongest[from]
  @runner_up[to] = other.runner_up[from]
  @people[to] = other.people[from]
}

// The people in the lanes whose bits are set.
pub inline fn Group.people_in(self, mask: u32) -> Int {
  var count = 0
  for k in 0..lanes {
    count += if (mask >> k) & 1 != 0 { @people[k] } else { 0 }
  }

  count
}

// The people who would gain service by a turn, and those who would lose it.
pub data Shift { gained: Int = 0, lost: Int = 0 }

// Adds to `shifts` what it would do to go from `now` to each of `turns`.
pub simd fn Group.add_shifts(
  self,
  served_now: u32,
  network: Network,
  source: Beam,
  now: Turn,
  turns: [Turn],
  edit shifts: [Shift],
) {
  view = source.view(@receivers.block)
  own = @receivers.signal(source, view, now)
  var rival = zeros, others = @total
  for k in 0..lanes {
    rival[k] = if own[k] == @strongest[k] { @runner_up[k] } else { @strongest[k] }
  }

  for k in 0..lanes { others[k] -= F64(own[k]) }

  for i, turn in turns {
    signal = @receivers.signal(source, view, turn)
    var total = copy others, strongest = zeros
    for k in 0..lanes { total[k] += F64(signal[k]) }
    for k in 0..lanes { strongest[k] = greater(signal[k], rival[k]) }

    served = network.serves(strongest, total, @receivers.min_signal)
    shifts[i].gained += @people_in(served & ~served_now)
    shifts[i].lost += @people_in(served_now & ~served)
  }
}

// What a turn did to the two strongest signals. If one of them has dropped below the other two,
// the third isn't known, and the group has to `rank` its signals again.
pub type Ranking = same | changed | unknown

pub inline fn Group.turn(edit self, source: Beam, from: Turn, to: Turn) -> Ranking {
  view = source.view(@receivers.block)
  before = @receivers.signal(source, view, from)
  after = @receivers.signal(source, view, to)
  for k in 0..lanes { @total[k] -= F64(before[k]) }
  for k in 0..lanes { @total[k] += F64(after[k]) }

  if masks.bitmask_x32(k => greater(before[k], after[k]) >= @runner_up[k]) == 0 { return :same }
  if masks.bitmask_x32(k => (before[k] >= @runner_up[k]) & (after[k] < @runner_up[k])) != 0 {
    return :unknown
  }

  for k in 0..lanes {
    rival = if before[k] == @strongest[k] { @runner_up[k] } else { @strongest[k] }
    @runner_up[k] = greater(@runner_up[k], lesser(rival, after[k]))
    @strongest[k] = greater(rival, after[k])
  }

  :changed
}

// `antennas` has to include the two strongest at each location.
pub simd fn Group.rank(edit self, network: Network, antennas: [u32]) {
  heard = network.listen(@receivers, antennas, Heard {})
  (@strongest, @runner_up) = (heard.strongest, heard.runner_up)
}

// A power in sixteenths of an octave above a milliwatt. Unlike a location's own units, levels can
// be compared from one location to another.
pub type Level = i16
pub type Levels = [Level; lanes]

// No power in any scene is 1,000 octaves from a milliwatt.
pub inline fn level_at_most(octaves: F32) -> Level {
  claim if -1000.0 <= octaves <= 1000.0 { F64(result) <= 16.0 * F64(octaves) }

  i16((16.0 * octaves - 1.01).to_int_clamped(-16_000, 16_000))
}

pub inline fn level_at_least(octaves: F32) -> Level {
  claim if -1000.0 <= octaves <= 1000.0 { F64(result) >= 16.0 * F64(octaves) }

  i16((16.0 * octaves + 1.01).to_int_clamped(-16_000, 16_000))
}

// `served` has a bit for each location. None gains or loses its service until one antenna's signal
// has moved by its `slack`. With `minds_handovers`, none passes to another antenna until then
// either.
pub data Margins { slack: Levels, served: u32 }

pub inline fn Group.margins(self, network: Network, minds_handovers: Bool) -> Margins {
  // An interfering signal counts `min_ratio` times.
  per_signal = 1.0 / max(network.min_ratio, 1.0)
  var strongest = [0.0; lanes], margin = zeros
  for k in 0..lanes { strongest[k] = F64(@strongest[k]) }
  for k in 0..lanes {
    margin[k] = F32((strongest[k] - network.min_ratio * (@total[k] - strongest[k])) * per_signal)
  }

  for k in 0..lanes {
    margin[k] = lesser(margin[k], @strongest[k] - @receivers.min_signal[k])
  }

  // Where the strongest signal needn't stand out, another can take over with no break in service.
  if minds_handovers {
    for k in 0..lanes { margin[k] = lesser(margin[k], @strongest[k] - @runner_up[k]) }
  }

  // Rounding can be worth a few units.
  var slack = [Level(0); lanes]
  for k in 0..lanes {
    units = greater(margin[k].abs() - 4.0, 1e-30)
    slack[k] = level_at_most(log2_at_most(units) - @receivers.octaves_at_0_dbm[k])
  }

  Margins { slack, served: masks.bitmask_x32(k => margin[k] >= 0.0) }
}

// A level that every location's strongest signal reaches.
pub inline fn Group.floor(self) -> Level {
  var least = i16.max_value()
  for k in 0..lanes {
    octaves = log2_at_most(@strongest[k]) - @receivers.octaves_at_0_dbm[k]
    least = min(least, if @strongest[k] > 0.0 { level_at_most(octaves) } else { i16.min_value() })
  }

  least
}
