// A quick upper bound on how many more people each of an antenna's tilts would serve. It's usually
// only a few people too high, which rules out all but a tilt or two.
//
// A location is unserved while the antenna's loss there lies in a gap: too great for the antenna to
// serve it, and too small for a rival to. Finding that gap once leaves only the loss for each tilt.
import ./beam { View, max_shape_loss_db }
import ./estimate { Estimate, Estimator }
import ./group { Group }
import ./lane_math { Row, greater, lanes, log2, zeros }
import ./reception { Network, octaves_per_db }

// `unserved` has a row of sums for each tilt, of the people who are certain to be in the gap.
pub type Ceilings { unserved: List<Row>, unserved_now: Int = 0, groups: Int = 0 }

pub fn Ceilings.new(tilt_count: Size) -> Ceilings {
  Ceilings { unserved: List.filled(tilt_count, zeros) }
}

pub simd fn Ceilings.add(
  edit self,
  group: Group,
  served: u32,
  network: Network,
  estimator: Estimator,
) {
  @unserved_now += group.people_in(~served)
  @groups += 1
  var people = zeros
  for k in 0..lanes { people[k] = F32(group.people[k]) }

  source = estimator.source
  view = source.view(group.receivers.block)
  gap = Gap.of(group, network, view, group.receivers.signal(source, view, estimator.now))
  estimate = estimator.at(view)
  if estimate.is_close() {
    rough_gap = gap.for_estimate(estimate)
    for i, edit unserved in @unserved {
      rough_gap.count(estimator.loss_db(estimate, estimator.steps[i]), people, edit unserved)
    }
  } else {
    for i, edit unserved in @unserved {
      gap.count(source.shape_loss_db(view, estimator.steps[i].turn), people, edit unserved)
    }
  }
}

pub simd fn Ceilings.gains(self) -> List<Int> {
  // An F32's sum is exact until it reaches 2^24. After that, each group may have rounded it up.
  kept = F32(max(1.0 - F64(@groups + 2) / F64(1 << 23), 0.0))
  var gains = List<Int>()
  for sums in @unserved {
    var unserved = 0
    for k in 0..lanes {
      unserved += (if sums[k] < F32(1 << 24) { sums[k] } else { sums[k] * kept }).to_int_clamped(
        0,
        1 << 56,
      )
    }

    gains.push(@unserved_now - unserved)
  }

  gains
}

// Losses that are certain to leave a location unserved. The ends don't belong to it.
data Gap { low_db: Row, high_db: Row }

// `own` is the signal that the antenna sends now.
inline fn Gap.of(group: Group, network: Network, view: View, own: Row) -> Gap {
  var rest = zeros
  for k in 0..lanes { rest[k] = F32(group.total[k] - F64(group.strongest[k])) }

  // The antenna serves if its signal reaches `needed`, and its rival does if that's below
  // `allowed`. Both are leaned a little, for the rounding here.
  (ratio, per_ratio) = (F32(network.min_ratio), F32(1.0 / network.min_ratio))
  var needed = zeros, allowed = zeros
  for k in 0..lanes {
    is_strongest = own[k] == group.strongest[k]
    rival = if is_strongest { group.runner_up[k] } else { group.strongest[k] }
    others = rest[k].mul_add(0.999999, -(if is_strongest { rival } else { own[k] }))
    needed[k] = greater(ratio * (rival + others), group.receivers.min_signal[k])
    room = (1.000001 * per_ratio).mul_add(rival, 1.0 - others)
    allowed[k] = if rival >= group.receivers.min_signal[k] { room } else { 0.0 }
  }

  var gap = Gap {
    low_db: loss_down_to(needed, group, view),
    high_db: loss_down_to(allowed, group, view),
  }

  for k in 0..lanes {
    slack_db = view.peak_dbm[k].abs().mul_add(2e-7, 2e-4)
    gap.low_db[k] += slack_db
    gap.high_db[k] -= slack_db
  }

  gap
}

// More than any loss.
const never_db: F32 = 1e30

// The loss that would leave the antenna's signal at `power`. Signals are rounded down to whole
// units, so no loss takes one below 0.5 or less.
inline fn loss_down_to(power: Row, group: Group, view: View) -> Row {
  var loss = zeros
  for k in 0..lanes { loss[k] = log2(greater(power[k], 0.5)) }
  for k in 0..lanes {
    peak = view.peak_dbm[k].mul_add(octaves_per_db, group.receivers.octaves_at_0_dbm[k])
    loss[k] = if power[k] > 0.5 { (peak - loss[k]) * (1.0 / octaves_per_db) } else { never_db }
  }

  loss
}

// The gap in terms of `Estimator.loss_db`, narrowed by its error. A real loss stops at
// `max_shape_loss_db`, and so never passes an end that's beyond that.
inline fn Gap.for_estimate(self, estimate: Estimate) -> Gap {
  var gap = Gap { low_db: zeros, high_db: zeros }
  for k in 0..lanes {
    low = if @low_db[k] < max_shape_loss_db { @low_db[k] } else { never_db }
    high = if @high_db[k] <= max_shape_loss_db { @high_db[k] } else { never_db }
    gap.low_db[k] = low - estimate.horizontal_db[k] + estimate.error_db[k]
    gap.high_db[k] = high - estimate.horizontal_db[k] - estimate.error_db[k]
  }

  gap
}

inline fn Gap.count(self, loss_db: Row, people: Row, edit unserved: Row) {
  for k in 0..lanes {
    is_inside = (@low_db[k] < loss_db[k]) & (loss_db[k] < @high_db[k])
    unserved[k] = if is_inside { unserved[k] + people[k] } else { unserved[k] }
  }
}
