// What a block of locations hears from all the antennas: the strongest signal against the rest.
//
// Every power here is a whole number, and a location's powers add up to less than 2^53, so an F64
// holds their sum exactly. The order of adding then makes no difference, and a signal can be taken
// out again without a trace. The search depends on that to agree with a fresh survey.
import masks
import ./beam { Beam, Block, Reach, Turn, View }
import ./bounds { Beams, Sweep }
import ./lane_math { Row, exp2, greater, lanes, lesser, zeros }
import ./scene { Scene }
import ./tilts { Tilt }

pub data Network {
  beams: List<Beam>,
  turns: List<Turn>,
  rows: List<Beams>,  // The same, with an antenna in each lane.
  all: List<u32>,     // The number of every antenna.
  sites: List<u32>,   // Antennas that follow each other and share a site have the same number here.
  noise_dbm: F32,
  min_signal_dbm: F32,
  min_ratio: F64,  // Of the strongest signal to the noise and all the others.
}

pub fn Network.of(scene: Scene, chosen: [Tilt]) -> Network {
  require chosen.size == scene.antennas.size

  beams = scene.antennas.map(antenna => Beam.of(antenna, scene.radio))
  var sites = List.filled(beams.size, u32(0))
  for i in 1..beams.size {
    sites[i] = if beams[i].site == beams[i - 1].site { sites[i - 1] } else { u32(i) }
  }

  turns = chosen.map(tilt => Turn.of(tilt))
  var rows = List.filled(beams.size.ceil_div(lanes), Beams.silent())
  for i, source in beams { rows[i / lanes].set(i % lanes, source, Sweep.of([turns[i]])) }

  Network {
    rows,
    all: List.filled_by(beams.size, i => u32(i)),
    beams,
    turns,
    sites,
    noise_dbm: F32(scene.radio.noise_dbm),
    min_signal_dbm: F32(scene.radio.min_signal_dbm),
    min_ratio: F64(10).pow(scene.radio.min_sinr_db / 10.0),
  }
}

pub fn Network.turn(edit self, antenna: Size, turn: Turn) {
  @turns[antenna] = turn
  @rows[antenna / lanes].set(antenna % lanes, @beams[antenna], Sweep.of([turn]))
}

// Calls `visit` for each run of `antennas` that share a site.
inline fn Network.for_each_site(self, block: Block, antennas: [u32], visit: fn(Reach, [u32])) {
  var start: Size = 0
  while start < antennas.size {
    site = @sites[antennas[start]]
    var end = start + 1
    while end < antennas.size and @sites[antennas[end]] == site { end += 1 }
    visit(@beams[site].site.reach(block), antennas[start..end])
    start = end
  }
}

pub const octaves_per_db: F32 = 0.33219281

// Each location counts power in a unit of its own, the smallest that keeps its sum exact at any
// tilts. That suits a spot under a mast as well as one that's 200 dB quieter.
pub data Receivers {
  block: Block = Block {},
  octaves_at_0_dbm: Row = zeros,  // The base-2 logarithm of the number of units in a milliwatt.
  min_signal: Row = zeros,
}

// `antennas` has to include the one with the highest peak at each location.
pub inline fn Network.receivers(self, block: Block, antennas: [u32]) -> Receivers {
  var loudest_dbm = [@noise_dbm; lanes]
  @for_each_site(block, antennas, (reach, _) => {
    for k in 0..lanes { loudest_dbm[k] = greater(loudest_dbm[k], reach.peak_dbm[k]) }
  })

  // There's room for every antenna and the noise to be that loud, with an octave to spare.
  loudest_octaves = F32(52 - (@beams.size + 1).bit_width())
  var scale = zeros, min_signal = zeros
  for k in 0..lanes {
    scale[k] = loudest_octaves - loudest_dbm[k] * octaves_per_db
    min_signal[k] = power_of(@min_signal_dbm, scale[k])
  }

  Receivers { block, octaves_at_0_dbm: scale, min_signal }
}

// The limits keep exp2 in its range. The low one rounds to 0, and no signal reaches the high one.
inline fn power_of(dbm: F32, octaves_at_0_dbm: F32) -> F32 {
  exp2(lesser(greater(dbm.mul_add(octaves_per_db, octaves_at_0_dbm), -2.0), 60.0)).floor()
}

pub inline fn Receivers.signal(self, source: Beam, view: View, turn: Turn) -> Row {
  @weakened(view.peak_dbm, source.shape_loss_db(view, turn))
}

pub inline fn Receivers.power_of(self, dbm: F32) -> Row { @weakened([dbm; lanes], [0.0; lanes]) }

inline fn Receivers.weakened(self, peak_dbm: Row, loss_db: Row) -> Row {
  var signal = zeros
  for k in 0..lanes {
    signal[k] = power_of(peak_dbm[k] - loss_db[k], @octaves_at_0_dbm[k])
  }

  signal
}

// `total` is the noise plus every signal, and `antenna` is the one that sends the strongest.
pub data Heard {
  total: [F64; lanes] = [0.0; lanes],
  strongest: Row = zeros,
  runner_up: Row = zeros,
  antenna: [u32; lanes] = [0; lanes],
}

// A tie goes to the antenna that's listed first, whichever was added first.
pub inline fn Heard.add(edit self, antenna: u32, signal: Row) {
  for k in 0..lanes {
    wins = (signal[k] > @strongest[k]) | ((signal[k] == @strongest[k]) & (antenna < @antenna[k]))
    @antenna[k] = if wins { antenna } else { @antenna[k] }
    @runner_up[k] = greater(lesser(signal[k], @strongest[k]), @runner_up[k])
    @strongest[k] = greater(signal[k], @strongest[k])
    @total[k] += F64(signal[k])
  }
}

pub inline fn Network.noise_alone(self, receivers: Receivers) -> Heard {
  noise = receivers.power_of(@noise_dbm)
  var total = [0.0; lanes]
  for k in 0..lanes { total[k] = F64(noise[k]) }
  Heard { total }
}

// Adds the signals of `antennas` to what has been heard already.
pub inline fn Network.listen(
  self,
  receivers: Receivers,
  antennas: [u32],
  take heard: Heard,
) -> Heard {
  @for_each_site(receivers.block, antennas, (reach, at_site) => {
    from_behind = receivers.weakened(reach.peak_dbm, [beam.max_shape_loss_db; lanes])
    for antenna in at_site {
      source = @beams[antenna]
      view = reach.facing(source.azimuth)
      if source.faces_away(view, @turns[antenna]) {
        heard.add(antenna, from_behind)
      } else {
        heard.add(antenna, receivers.signal(source, view, @turns[antenna]))
      }
    }
  })

  heard
}

// The rule for a location, with a bit for each that's served. `total` includes `strongest`.
pub inline fn Network.serves(self, strongest: Row, total: [F64; lanes], min_signal: Row) -> u32 {
  // Each conversion has a loop to itself. The compiler doesn't vectorize a difference of two.
  var wide = [0.0; lanes]
  for k in 0..lanes { wide[k] = F64(strongest[k]) }

  is_loud = masks.bitmask_x32(k => strongest[k] >= min_signal[k])
  is_loud & masks.bitmask_x32(k => wide[k] >= @min_ratio * (total[k] - wide[k]))
}
