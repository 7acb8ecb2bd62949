// The people whom an antenna serves outside its mast's cell.
import ./cells { Cells }
import ./coverage { Coverage }
import ./packed { Packed }
import ./scene { Scene }
import ./scene_file { Limit }

// `is_spilled` has an item for each location, whether or not anyone lives there.
pub data Spill { is_spilled: List<Bool>, by_antenna: List<Int> }

// The people at the first `count` locations whom an antenna serves outside its cell.
spec fn spilled_by(
  antenna: Int,
  cells: Cells,
  services: Coverage,
  people: Packed,
  count: Int,
) -> Int {
  require count <= people.size, people.size == services.codes.size

  range_list(0, count).sum(at => {
    is_own = services.at(at) is :served(own) and own == antenna and not cells.has(own, at)
    if is_own { people.at(at) } else { 0 }
  })
}

pub fn Spill.of(cells: Cells, services: Coverage, people: Packed, antenna_count: Size) -> Spill {
  require people.size == services.codes.size

  // The ground that's marked, and the people who are counted, are those served from outside a cell.
  claim result.is_spilled.size == people.size,
    every at, is_marked in result.is_spilled {
      is_marked == (services.at(at) is :served(antenna) and not cells.has(antenna, at))
    }

  claim result.by_antenna.size == antenna_count,
    every antenna, count in result.by_antenna {
      count == spilled_by(antenna, cells, services, people, people.size)
    }

  var is_spilled = List.filled(people.size, false), by_antenna = List.filled(antenna_count, 0)
  for location in 0..people.size {
    invariant every at, is_marked in is_spilled {
      is_marked
        == (at < location and services.at(at) is :served(antenna) and not cells.has(antenna, at))
    }

    invariant every antenna, count in by_antenna {
      count == spilled_by(antenna, cells, services, people, location)
    }

    if services.at(location) is :served(antenna) and not cells.has(antenna, location) {
      is_spilled[location] = true
      by_antenna[Int(antenna)] += people.at(location)
    }
  }

  Spill { is_spilled, by_antenna }
}

pub fn Spill.total(self) -> Int { @by_antenna.sum() }

// The numbers of the antennas that spill over their limits.
pub fn Spill.over_limit(self, scene: Scene) -> List<Size> {
  // The exit code, its message and the legends' marks go by this.
  claim every antenna, limit in scene.spill_limits() {
    result.has(antenna) == (limit is some(most) and @by_antenna[antenna] > most)
  }

  var antennas = List<Size>()
  for antenna, limit in scene.spill_limits() {
    if excess_of(@by_antenna[antenna], limit) > 0 { antennas.push(antenna) }
  }

  antennas
}

// How far a spill is over its limit.
pub spec fn excess(spill: Int, limit: Limit?) -> Int {
  if limit is some(most) { max(spill - most, 0) } else { 0 }
}

pub fn excess_of(spill: Int, limit: Limit?) -> Int {
  claim result == excess(spill, limit)

  if limit is some(most) and spill > most { spill - most } else { 0 }
}

expect [4, 5, 6].map(spill => excess_of(spill, 5)) == [0, 0, 1] and excess_of(6, none) == 0

// No antenna's spill ends over its limit, unless it was over already and hasn't risen.
pub spec fn keeps_limits(limits: [Limit?], before: [Int], after: [Int]) -> Bool {
  before.size == limits.size and after.size == limits.size and every i, limit in limits {
    if limit is some(most) { after[i] <= most or after[i] <= before[i] }
  }
}

// All the antennas' excess after a change, and how many of them have more than before it.
pub data Excess { total: Int, raised: Int }

pub fn Excess.of(limits: [Limit?], before: [Int], after: [Int]) -> Excess {
  require before.size == limits.size, after.size == limits.size
  claim result.total == range_list(0, limits.size).sum(i => excess(after[i], limits[i]))
  claim (result.raised == 0) == keeps_limits(limits, before, after)

  var total = 0, raised = 0
  for i, limit in limits {
    total += excess_of(after[i], limit)
    raised += Int(excess_of(after[i], limit) > excess_of(before[i], limit))
  }

  Excess { total, raised }
}

// One antenna's excess can't be traded for another's, however much less there'd be in all.
expect Excess.of([0, 5, none], [100, 5, 0], [0, 6, 900]) == Excess { total: 1, raised: 1 }
