// People, or required places, shared out among districts so that all cores can count them.
import parallel
import ./beam { Turn }
import ./district { District, Home, tile_size }
import ./estimate { Estimator }
import ./lane_math { lanes }
import ./reception { Network }
import ./terrain { Terrain }

// An antenna makes most of its difference nearby. So that the cores share that work, the map is cut
// into thin bands of rows, and the districts take them in turn. There's one for each core, so
// that it stays in that core's cache. The counts are exact, and don't depend on how many there are.
pub type Crowd { districts: List<District> }

// A district with fewer homes isn't worth a core.
const min_district_size = 2000

// `homes_in(top, end)` lists the homes in those rows, from west to east, and `count_in` counts
// them.
pub fn Crowd.new(
  network: Network,
  terrain: Terrain,
  cores: Int,
  count_in: pure fn(Size, Size) -> Size,
  homes_in: pure fn(Size, Size) -> List<Home>,
) -> Crowd {
  rows = terrain.heights.rows
  home_count = count_in(0, rows)

  // At the mean density, this makes a tile square.
  depth = (tile_size * terrain.heights.cells.size / max(home_count, 1)).isqrt()
  district_count = (home_count / min_district_size).clamp(1, min(cores, rows.ceil_div(depth)))
  Crowd {
    districts: parallel.filled_by(district_count, number => {
      tops = List
        .filled_by(rows.ceil_div(depth), band => band * depth)
        .filter(top => top / depth % district_count == number)
      var district =
        District(tops.sum(top => count_in(top, min(top + depth, rows)).ceil_div(lanes)))
      for top in tops {
        district.add(network, terrain, homes_in(top, min(top + depth, rows)))
      }

      district
    }),
  }
}

pub fn Crowd.served(self) -> Int { @districts.sum(district => district.served) }

// The network has the antenna's new tilt already.
pub fn Crowd.turn(edit self, network: Network, antenna: Size, from: Turn) {
  @districts.parallel_each((_, edit district) => district.turn(network, antenna, from))
}

// Returns how many each of `turns` would serve, if the other antennas stayed as they are.
pub fn Crowd.served_with(self, network: Network, antenna: Size, turns: [Turn]) -> List<Int> {
  @plus_gains(turns.size, district => district.gains(network, antenna, turns))
}

// Returns an upper bound for each of `served_with`, in a fraction of the time.
pub fn Crowd.most_served_with(self, network: Network, antenna: Size, turns: [Turn]) -> List<Int> {
  estimator = Estimator(network.beams[antenna], network.turns[antenna], turns)
  @plus_gains(turns.size, district => district.gain_ceilings(network, antenna, turns, estimator))
}

fn Crowd.plus_gains(self, count: Size, gains_in: pure fn(District) -> List<Int>) -> List<Int> {
  var totals = List.filled(count, @served())
  for gains in parallel.map(@districts, district => gains_in(district)) {
    for i, gain in gains { totals[i] += gain }
  }

  totals
}
