// What a block of locations hears from all the antennas: the strongest signal against the rest.
//
// Every power here is a whole number, and a location's powers add up to less than 2^53, so an F64
// holds their sum exactly. The order of adding then makes no difference, and a signal can be taken
// out again without a trace. The search depends on that to agree with a fresh survey.
import ./beam { Beam, Block, Sweep, Turn, View }
import ./lane_math { Row, exp2, greater, lanes, lesser }
import ./scene { Scene }
import ./tilts { Tilt }

pub data Network {
  beams: List<Beam>,
  turns: List<Turn>,
  noise_dbm: F32,
  min_signal_dbm: F32,
  min_ratio: F64,  // Of the strongest signal to the noise and all the others.
}

pub fn Network.of(scene: Scene, chosen: [Tilt]) -> Network {
  require chosen.size == scene.antennas.size

  Network {
    beams: scene.antennas.map(antenna => Beam.of(antenna, scene.radio)),
    turns: chosen.map(tilt => Turn.of(tilt)),
    noise_dbm: F32(scene.radio.noise_dbm),
    min_signal_dbm: F32(scene.radio.min_signal_dbm),
    min_ratio: F64(10).pow(scene.radio.min_sinr_db / 10.0),
  }
}

const octaves_per_db: F32 = 0.33219281

// Each location counts power in a unit of its own, the smallest that keeps its sum exact at any
// tilts. That suits a spot under a mast as well as one that's 200 dB quieter.
pub data Receivers {
  block: Block,
  octaves_at_0_dbm: Row,  // The base-2 logarithm of the number of units in a milliwatt.
  noise: Row,
  min_signal: Row,
}

pub inline fn Network.receivers(self, block: Block) -> Receivers {
  var loudest_dbm = [@noise_dbm; lanes]
  for source in @beams {
    view = source.view(block)
    for k in 0..lanes { loudest_dbm[k] = greater(loudest_dbm[k], view.peak_dbm[k]) }
  }

  // There's room for every antenna and the noise to be that loud, with an octave to spare.
  loudest_octaves = F32(52 - (@beams.size + 1).bit_width())
  var scale = [F32(0); lanes], noise = [F32(0); lanes], min_signal = [F32(0); lanes]
  for k in 0..lanes {
    scale[k] = loudest_octaves - loudest_dbm[k] * octaves_per_db
    noise[k] = power_of(@noise_dbm, scale[k])
    min_signal[k] = power_of(@min_signal_dbm, scale[k])
  }

  Receivers { block, octaves_at_0_dbm: scale, noise, min_signal }
}

// The limits keep exp2 in its range. The low one rounds to 0, and no signal reaches the high one.
inline fn power_of(dbm: F32, octaves_at_0_dbm: F32) -> F32 {
  exp2(lesser(greater(dbm.mul_add(octaves_per_db, octaves_at_0_dbm), -2.0), 60.0)).floor()
}

pub inline fn Receivers.signal(self, source: Beam, view: View, turn: Turn) -> Row {
  loss = source.shape_loss_db(view, turn)
  var signal = [F32(0); lanes]
  for k in 0..lanes {
    signal[k] = power_of(view.peak_dbm[k] - loss[k], @octaves_at_0_dbm[k])
  }

  signal
}

// This is several times what rounding and the polynomials can be off by.
const slack_db: F32 = 0.01

// Every tilt in the sweep gives a signal between these two.
pub inline fn Receivers.signal_bounds(self, source: Beam, view: View, sweep: Sweep) -> (Row, Row) {
  least_loss = source.least_shape_loss_db(view, sweep)
  var low = [F32(0); lanes], high = [F32(0); lanes]
  for k in 0..lanes {
    low[k] = power_of(view.peak_dbm[k] - beam.max_shape_loss_db - slack_db, @octaves_at_0_dbm[k])
    high[k] = power_of(view.peak_dbm[k] - least_loss[k] + slack_db, @octaves_at_0_dbm[k])
  }

  (low, high)
}

// `total` is the noise plus every signal, and `antenna` is the one that sends the strongest.
pub data Heard { total: [F64; lanes], strongest: Row, antenna: [u32; lanes] }

// A tie goes to the antenna that's listed first, whichever was added first.
pub inline fn Heard.add(edit self, antenna: u32, signal: Row) {
  for k in 0..lanes {
    wins = (signal[k] > @strongest[k]) | ((signal[k] == @strongest[k]) & (antenna < @antenna[k]))
    @antenna[k] = if wins { antenna } else { @antenna[k] }
    @strongest[k] = greater(signal[k], @strongest[k])
    @total[k] += F64(signal[k])
  }
}

pub inline fn Network.listen(self, receivers: Receivers, except: Int? = none) -> Heard {
  var heard = Heard { total: [0.0; lanes], strongest: [0.0; lanes], antenna: [0; lanes] }
  for k in 0..lanes { heard.total[k] = F64(receivers.noise[k]) }

  for antenna, source in @beams {
    if except == antenna { continue }
    view = source.view(receivers.block)
    heard.add(u32(antenna), receivers.signal(source, view, @turns[antenna]))
  }

  heard
}

// The rule for one location. `total` includes `strongest`.
pub inline fn Network.serves(self, strongest: F32, total: F64, min_signal: F32) -> Bool {
  (strongest >= min_signal) & (F64(strongest) >= @min_ratio * (total - F64(strongest)))
}
