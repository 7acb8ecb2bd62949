// What an antenna's tilts would do to every antenna's spill, by handing locations over.
//
// While one antenna turns, a location can be served only by that one or by its rival, which is the
// strongest of the others.
import masks
import ./beam { Turn }
import ./cells { Cells }
import ./group { Group }
import ./lane_math { Row, for_each_lane, greater, lanes, zeros }
import ./reception { Heard, Network }

// `shifts` has a list for each of `turns`, of what it adds to each antenna's spill.
pub type Handovers {
  network: read Network,
  cells: read Cells,
  antenna: Size,
  turns: [Turn],
  pub readonly shifts: List<List<Int>>,
}

pub fn Handovers.new(network: Network, cells: Cells, antenna: Size, turns: [Turn]) -> Handovers {
  shifts = List.filled(turns.size, List.filled(network.beams.size, 0))
  Handovers { network, cells, antenna, turns, shifts }
}

// Counts the locations whose bits are set in `in_doubt`. `rivals` has to include each one's rival,
// and not the antenna that turns.
pub simd fn Handovers.add(
  edit self,
  group: Group,
  locations: [Size; lanes],
  in_doubt: u32,
  rivals: [u32],
) {
  (network, antenna) = (@network, @antenna)
  rival = network.listen(group.receivers, rivals, Heard {})

  // Where each of the two would be serving outside its cell.
  var own_outside: u32 = 0, rival_outside: u32 = 0
  for_each_lane(in_doubt, k => {
    own_outside |= u32(not @cells.has(antenna, locations[k])) << k
    rival_outside |= u32(not @cells.has(rival.antenna[k], locations[k])) << k
  })

  source = network.beams[antenna]
  view = source.view(group.receivers.block)
  own = group.receivers.signal(source, view, network.turns[antenna])
  var others = group.total
  for k in 0..lanes { others[k] -= F64(own[k]) }

  contest = Contest { antenna: u32(antenna), rival, others, min_signal: group.receivers.min_signal }
  now = contest.shares(network, own)
  own_spill = group.people_in(now.own & own_outside)
  for i, turn in @turns {
    then = contest.shares(network, group.receivers.signal(source, view, turn))
    edit shifts = @shifts[i]
    shifts[antenna] += group.people_in(then.own & own_outside) - own_spill
    for_each_lane(then.rival & ~now.rival & rival_outside, k => {
      shifts[rival.antenna[k]] += group.people[k]
    })

    for_each_lane(now.rival & ~then.rival & rival_outside, k => {
      shifts[rival.antenna[k]] -= group.people[k]
    })
  }
}

// `others` is the noise plus every signal but `antenna`'s.
data Contest { antenna: u32, rival: Heard, others: [F64; lanes], min_signal: Row }

// A bit for each location that the antenna serves, and for each that its rival does.
data Shares { own: u32, rival: u32 }

// `signal` is the antenna's. A tie goes to the one that's listed first.
inline fn Contest.shares(self, network: Network, signal: Row) -> Shares {
  var total = copy @others, strongest = zeros
  for k in 0..lanes { total[k] += F64(signal[k]) }
  for k in 0..lanes { strongest[k] = greater(signal[k], @rival.strongest[k]) }

  served = network.serves(strongest, total, @min_signal)
  wins = masks.bitmask_x32(k => {
    is_tie = signal[k] == @rival.strongest[k]
    (signal[k] > @rival.strongest[k]) | (is_tie & (@antenna < @rival.antenna[k]))
  })

  Shares { own: served & wins, rival: served & ~wins }
}
