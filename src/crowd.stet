// People, or required places, shared out among districts so that all cores can count them.
import parallel
import ./beam { Turn }
import ./cells { Cells }
import ./district { District, Home, tile_size }
import ./estimate { Estimator }
import ./group { Group, Shift }
import ./lane_math { lanes }
import ./reception { Network }
import ./terrain { Terrain }

// An antenna makes most of its difference nearby. So that the cores share that work, the map is cut
// into thin bands of rows, and the districts take them in turn. There's one for each core, so
// that it stays in that core's cache. The counts are exact, and don't depend on how many there are.
//
// Each district has `room` places in `groups`. One large list is given huge pages, and goes back to
// the system when the search is over, which several smaller ones wouldn't.
pub type Crowd { districts: List<District>, groups: List<Group>, room: Size }

// A district with fewer homes isn't worth a core.
const min_district_size = 2000

// `homes_in(top, end)` lists the homes in those rows, from west to east, and `count_in` counts
// them.
pub fn Crowd.new(
  network: Network,
  terrain: Terrain,
  cores: Int,
  counts_spill: Bool,
  count_in: pure fn(Size, Size) -> Size,
  homes_in: pure fn(Size, Size) -> List<Home>,
) -> Crowd {
  rows = terrain.heights.rows
  home_count = count_in(0, rows)

  // At the mean density, this makes a tile square. Required places may share a location, so there
  // can be more than a tile of them in each.
  depth = max((tile_size * terrain.heights.cells.size / max(home_count, 1)).isqrt(), 1)
  district_count = (home_count / min_district_size).clamp(1, min(cores, rows.ceil_div(depth)))
  bands = deal_bands(rows, depth, district_count)
  sizes = bands.map(own => own.sum(((top, end)) => count_in(top, end).ceil_div(lanes)))
  room = sizes.max() else 0
  var districts = List.filled(district_count, District(counts_spill))
  var groups = List.filled(district_count * room, Group {})
  parallel.each_index(district_count, number => {
    edit own = groups.chunk(number, room)
    for (top, end) in bands[number] {
      districts[number].add(edit own, network, terrain, homes_in(top, end))
    }
  })

  Crowd { districts, groups, room }
}

// Lists each district's bands, as the rows from `top` up to `end`.
fn deal_bands(rows: Size, depth: Size, district_count: Size) -> List<List<(Size, Size)>> {
  require depth > 0, district_count > 0

  // However many cores there are, each row is counted once.
  claim result.size == district_count
  claim every row in 0..rows { times_dealt(result, row) == 1 }

  var bands = List.filled(district_count, List<(Size, Size)>())
  for top in 0..rows by depth {
    invariant every row in 0..rows { times_dealt(bands, row) == Int(row < top) }

    bands[top / depth % district_count].push((top, min(top + depth, rows)))
  }

  bands
}

spec fn times_dealt(bands: [List<(Size, Size)>], row: Int) -> Int {
  bands.sum(own => own.count(((top, end)) => top <= row < end))
}

pub fn Crowd.served(self) -> Int { @districts.sum(district => district.served) }

// The network has the antenna's new tilt already.
pub fn Crowd.turn(edit self, network: Network, antenna: Size, from: Turn) {
  edit districts = @districts[..]
  edit groups = @groups[..]
  room = @room
  parallel.each_index(districts.size, number => {
    districts[number].turn(edit groups.chunk(number, room), network, antenna, from)
  })
}

// Returns what each of `turns` would do, if the other antennas stayed as they are.
pub fn Crowd.shifts(self, network: Network, antenna: Size, turns: [Turn]) -> List<Shift> {
  var totals = List.filled(turns.size, Shift {})
  for shifts in @by_district(
    (district, groups) => district.shifts(groups, network, antenna, turns)
  ) {
    for i, shift in shifts {
      totals[i].gained += shift.gained
      totals[i].lost += shift.lost
    }
  }

  totals
}

// Returns each antenna's spill after each of `turns`, given its spill now.
pub fn Crowd.spills_with(
  self,
  network: Network,
  cells: Cells,
  antenna: Size,
  turns: [Turn],
  now: [Int],
) -> List<List<Int>> {
  by_district = @by_district((district, groups) => {
    district.spill_shifts(groups, network, cells, antenna, turns)
  })

  List.filled_by(turns.size, turn => {
    List.filled_by(now.size, i => now[i] + by_district.sum(shifts => shifts[turn][i]))
  })
}

// Returns an upper bound on how many each of `turns` would serve, in a fraction of the time.
pub fn Crowd.most_served_with(self, network: Network, antenna: Size, turns: [Turn]) -> List<Int> {
  estimator = Estimator(network.beams[antenna], network.turns[antenna], turns)
  ceilings = @by_district((district, groups) => {
    district.gain_ceilings(groups, network, antenna, turns, estimator)
  })

  var totals = List.filled(turns.size, @served())
  for gains in ceilings {
    for i, gain in gains { totals[i] += gain }
  }

  totals
}

fn Crowd.by_district<T>(self, count: pure fn(District, [Group]) -> List<T>) -> List<List<T>> {
  parallel.filled_by(@districts.size, number => {
    count(@districts[number], @groups[number * @room..][..@room])
  })
}
