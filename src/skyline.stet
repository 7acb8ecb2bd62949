// How loud every antenna can be on one patch of ground. That says which few have to be worked out
// at each location, and how much all the others can add up to.
import masks
import ./bounds { Between, Patch, Patches }
import ./lane_math { exp2, for_each_lane, greater, highest, lanes, lesser }
import ./reception { Network, octaves_per_db }

// It's kept from one patch to the next, for its lists. They have a row for every `lanes` antennas.
pub type Skyline {
  peaks_dbm: List<Between>,
  signals_dbm: List<Between>,
  shares: List<Shares>,
  waiting: List<u32>,  // A bit for each antenna that hasn't been called.

  // Every location has a signal above this.
  pub readonly floor_dbm: F32 = 0.0,
}

// Bounds on signals that are below the floor, which counts as `whole_share`.
data Shares { low: [i32; lanes], high: [i32; lanes] }

const whole_share = 1 << 24

pub fn Skyline.new(network: Network) -> Skyline {
  rows = network.rows.size
  Skyline {
    peaks_dbm: List.filled(rows, Between {}),
    signals_dbm: List.filled(rows, Between {}),
    shares: List.filled(rows, Shares { low: [0; lanes], high: [0; lanes] }),
    waiting: List.filled(rows, 0),
  }
}

pub simd fn Skyline.look(edit self, network: Network, patch: Patch) {
  patches = Patches.filled(patch)
  var floor_dbm = [F32.min_value(); lanes]
  for row, beams in network.rows {
    outlook = beams.outlook(patches)
    signals_dbm = outlook.peak_dbm.minus(beams.shape_loss_db(outlook))
    for k in 0..lanes { floor_dbm[k] = greater(floor_dbm[k], signals_dbm.low[k]) }

    @peaks_dbm[row] = outlook.peak_dbm
    @signals_dbm[row] = signals_dbm
    @waiting[row] = u32.max_value() >> max((row + 1) * lanes - network.beams.size, 0)
  }

  @floor_dbm = highest(floor_dbm)
}

// Every location has two signals above this, if there are two antennas.
pub simd fn Skyline.second_floor_dbm(self) -> F32 {
  var lows = [F32.min_value(); lanes]
  for signals in @signals_dbm {
    for k in 0..lanes {
      lows[k] = if signals.low[k] < @floor_dbm { greater(lows[k], signals.low[k]) } else { lows[k] }
    }
  }

  highest(lows)
}

// Lists the antennas that may have the highest peak at some location.
pub simd fn Skyline.list_loudest(self, edit antennas: List<u32>) {
  var lows = [F32.min_value(); lanes]
  for peaks in @peaks_dbm {
    for k in 0..lanes { lows[k] = greater(lows[k], peaks.low[k]) }
  }

  least = highest(lows)
  antennas.clear()
  for row, peaks in @peaks_dbm {
    may_be_loudest = masks.bitmask_x32(k => peaks.high[k] >= least)
    for_each_lane(may_be_loudest, k => antennas.push(u32(row * lanes + k)))
  }
}

// Lists the antennas that may reach `dbm`, apart from those that were called already.
pub simd fn Skyline.call_above(edit self, dbm: F32, edit antennas: List<u32>) {
  antennas.clear()
  for row, signals in @signals_dbm {
    called = masks.bitmask_x32(k => signals.high[k] >= dbm)
    call(called, row, edit @waiting[row], edit antennas)
  }
}

inline fn call(called: u32, row: Size, edit waiting: u32, edit antennas: List<u32>) {
  for_each_lane(called & waiting, k => antennas.push(u32(row * lanes + k)))
  waiting &= ~called
}

// Works out the shares that `call_vaguer_than` and `unheard` go by. Those are for the antennas
// that are left after `call_above(floor_dbm)`.
pub simd fn Skyline.weigh(edit self) {
  for row, signals in @signals_dbm {
    edit shares = @shares[row]
    for k in 0..lanes {
      shares.low[k] = share_of(signals.low[k] - @floor_dbm)
      shares.high[k] = share_of(signals.high[k] - @floor_dbm) + 1
    }
  }
}

inline fn share_of(db: F32) -> i32 {
  octaves = lesser(greater(db * octaves_per_db, -30.0), 0.0)
  i32((exp2(octaves) * F32(whole_share)).to_int_clamped(0, whole_share))
}

// Lists the waiting antennas whose bounds are further apart than this part of the floor.
pub simd fn Skyline.call_vaguer_than(edit self, part: F32, edit antennas: List<u32>) {
  limit = i32((part * F32(whole_share)).to_int_clamped(0, whole_share))
  antennas.clear()
  for row, shares in @shares {
    called = masks.bitmask_x32(k => shares.high[k] > shares.low[k] + limit)
    call(called, row, edit @waiting[row], edit antennas)
  }
}

// The signals of the antennas that haven't been called are each below `floor_dbm`, and add up to
// between `least` and `most` times that.
pub data Unheard { floor_dbm: F32, least: F64, most: F64 }

pub simd fn Skyline.unheard(self) -> Unheard {
  var low = 0, high = 0
  for row, shares in @shares {
    waiting = @waiting[row]
    for k in 0..lanes {
      is_waiting = (waiting >> k) & 1 != 0
      low += if is_waiting { shares.low[k] } else { 0 }
      high += if is_waiting { shares.high[k] } else { 0 }
    }
  }

  Unheard {
    floor_dbm: @floor_dbm,
    least: F64(low) / F64(whole_share),
    most: F64(high) / F64(whole_share),
  }
}
