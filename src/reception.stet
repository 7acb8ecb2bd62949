// What a block of locations hears from all the antennas: the strongest signal against the rest.
//
// Every power here is a whole number, and a location's powers add up to less than 2^53, so an F64
// holds their sum exactly. The order of adding then makes no difference, and a signal can be taken
// out again without a trace. The search depends on that to agree with a fresh survey.
import ./beam { Beam, Block, Reach, Sweep, Turn, View }
import ./bounds { Beams }
import ./lane_math { Row, exp2, greater, lanes, lesser }
import ./scene { Scene }
import ./tilts { Tilt }

pub data Network {
  beams: List<Beam>,
  turns: List<Turn>,
  rows: List<Beams>,  // The same, with an antenna in each lane. Spare lanes repeat the first.
  all: List<u32>,     // The number of every antenna.
  sites: List<u32>,   // Antennas that follow each other and share a site have the same number here.
  noise_dbm: F32,
  min_signal_dbm: F32,
  min_ratio: F64,  // Of the strongest signal to the noise and all the others.
}

pub fn Network.of(scene: Scene, chosen: [Tilt]) -> Network {
  require chosen.size == scene.antennas.size

  beams = scene.antennas.map(antenna => Beam.of(antenna, scene.radio))
  var sites = List.filled(beams.size, u32(0))
  for i in 1..beams.size {
    sites[i] = if beams[i].site == beams[i - 1].site { sites[i - 1] } else { u32(i) }
  }

  turns = chosen.map(tilt => Turn.of(tilt))
  var rows =
    List.filled(beams.size.ceil_div(lanes), Beams.filled(beams[0], bounds.Sweep.of([turns[0]])))
  for i, source in beams {
    rows[i / lanes].set(i % lanes, source, bounds.Sweep.of([turns[i]]))
  }

  Network {
    rows,
    all: List.filled_by(beams.size, i => u32(i)),
    beams,
    turns,
    sites,
    noise_dbm: F32(scene.radio.noise_dbm),
    min_signal_dbm: F32(scene.radio.min_signal_dbm),
    min_ratio: F64(10).pow(scene.radio.min_sinr_db / 10.0),
  }
}

// Calls `visit` for each run of `antennas` that share a site.
inline fn Network.for_each_site(self, block: Block, antennas: [u32], visit: fn(Reach, [u32])) {
  var start: Size = 0
  while start < antennas.size {
    site = @sites[antennas[start]]
    var end = start + 1
    while end < antennas.size and @sites[antennas[end]] == site { end += 1 }
    visit(@beams[site].site.reach(block), antennas[start..end])
    start = end
  }
}

pub const octaves_per_db: F32 = 0.33219281

// Each location counts power in a unit of its own, the smallest that keeps its sum exact at any
// tilts. That suits a spot under a mast as well as one that's 200 dB quieter.
pub data Receivers {
  block: Block,
  octaves_at_0_dbm: Row,  // The base-2 logarithm of the number of units in a milliwatt.
  noise: Row,
  min_signal: Row,
}

// `antennas` has to include the one with the highest peak at each location.
pub inline fn Network.receivers(self, block: Block, antennas: [u32]) -> Receivers {
  var loudest_dbm = [@noise_dbm; lanes]
  @for_each_site(block, antennas, (reach, _) => {
    for k in 0..lanes { loudest_dbm[k] = greater(loudest_dbm[k], reach.peak_dbm[k]) }
  })

  // There's room for every antenna and the noise to be that loud, with an octave to spare.
  loudest_octaves = F32(52 - (@beams.size + 1).bit_width())
  var scale = [F32(0); lanes], noise = [F32(0); lanes], min_signal = [F32(0); lanes]
  for k in 0..lanes {
    scale[k] = loudest_octaves - loudest_dbm[k] * octaves_per_db
    noise[k] = power_of(@noise_dbm, scale[k])
    min_signal[k] = power_of(@min_signal_dbm, scale[k])
  }

  Receivers { block, octaves_at_0_dbm: scale, noise, min_signal }
}

// The limits keep exp2 in its range. The low one rounds to 0, and no signal reaches the high one.
inline fn power_of(dbm: F32, octaves_at_0_dbm: F32) -> F32 {
  exp2(lesser(greater(dbm.mul_add(octaves_per_db, octaves_at_0_dbm), -2.0), 60.0)).floor()
}

pub inline fn Receivers.signal(self, source: Beam, view: View, turn: Turn) -> Row {
  @weakened(view.peak_dbm, source.shape_loss_db(view, turn))
}

pub inline fn Receivers.power_of(self, dbm: F32) -> Row { @weakened([dbm; lanes], [0.0; lanes]) }

inline fn Receivers.weakened(self, peak_dbm: Row, loss_db: Row) -> Row {
  var signal = [F32(0); lanes]
  for k in 0..lanes {
    signal[k] = power_of(peak_dbm[k] - loss_db[k], @octaves_at_0_dbm[k])
  }

  signal
}

// This is several times what rounding and the polynomials can be off by.
const slack_db: F32 = 0.01

// Every tilt in the sweep gives a signal between these two.
pub inline fn Receivers.signal_bounds(self, source: Beam, view: View, sweep: Sweep) -> (Row, Row) {
  least_loss = source.least_shape_loss_db(view, sweep)
  var low = [F32(0); lanes], high = [F32(0); lanes]
  for k in 0..lanes {
    low[k] = power_of(view.peak_dbm[k] - beam.max_shape_loss_db - slack_db, @octaves_at_0_dbm[k])
    high[k] = power_of(view.peak_dbm[k] - least_loss[k] + slack_db, @octaves_at_0_dbm[k])
  }

  (low, high)
}

// `total` is the noise plus every signal, and `antenna` is the one that sends the strongest.
pub data Heard { total: [F64; lanes], strongest: Row, antenna: [u32; lanes] }

// A tie goes to the antenna that's listed first, whichever was added first.
pub inline fn Heard.add(edit self, antenna: u32, signal: Row) {
  for k in 0..lanes {
    wins = (signal[k] > @strongest[k]) | ((signal[k] == @strongest[k]) & (antenna < @antenna[k]))
    @antenna[k] = if wins { antenna } else { @antenna[k] }
    @strongest[k] = greater(signal[k], @strongest[k])
    @total[k] += F64(signal[k])
  }
}

pub inline fn Receivers.noise_alone(self) -> Heard {
  var total = [0.0; lanes]
  for k in 0..lanes { total[k] = F64(@noise[k]) }
  Heard { total, strongest: [0.0; lanes], antenna: [0; lanes] }
}

// Adds the signals of `antennas` to what has been heard already.
pub inline fn Network.listen(
  self,
  receivers: Receivers,
  antennas: [u32],
  take heard: Heard,
) -> Heard {
  @for_each_site(receivers.block, antennas, (reach, at_site) => {
    from_behind = receivers.weakened(reach.peak_dbm, [beam.max_shape_loss_db; lanes])
    for antenna in at_site {
      source = @beams[antenna]
      view = reach.facing(source.azimuth)
      if source.faces_away(view, @turns[antenna]) {
        heard.add(antenna, from_behind)
      } else {
        heard.add(antenna, receivers.signal(source, view, @turns[antenna]))
      }
    }
  })

  heard
}

// The rule for one location. `total` includes `strongest`.
pub inline fn Network.serves(self, strongest: F32, total: F64, min_signal: F32) -> Bool {
  (strongest >= min_signal) & (F64(strongest) >= @min_ratio * (total - F64(strongest)))
}
