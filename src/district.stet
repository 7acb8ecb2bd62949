// The groups that one core works on. They're in tiles of a few neighbors, and bounds on a tile say
// which of its locations an antenna could make a difference to.
import masks
import ./beam { Block, Turn, max_shape_loss_db }
import ./bounds { Beams, Between, Patch, Patches, Sweep }
import ./ceiling { Ceilings }
import ./cells { Cells }
import ./estimate { Estimator }
import ./group { Group, Level, Levels, Margins, Shift, level_at_least }
import ./handover { Handovers }
import ./lane_math { Row, exp2, for_each_lane, greater, lanes, log2, zeros }
import ./reception { Network, octaves_per_db }
import ./skyline { Skyline }
import ./terrain { Terrain }

const groups_per_tile = 4
pub const tile_size = groups_per_tile * lanes

// A location that counts, and for how many.
pub data Home { location: Size, people: u32 }

// The groups from `first` up to `end`.
data Tile { first: Size, end: Size }

// A tile in each lane. Every location's strongest signal reaches its `floor`, and no location has
// less slack than `least_slack`.
data TileRow { patches: Patches, floor: Levels = [0; lanes], least_slack: Levels = [0; lanes] }

// Its groups are kept by the crowd, which passes them to each method. `margins` has an item for
// each, and so has `locations` if the district counts spill.
pub type District {
  counts_spill: Bool,
  locations: List<[Size; lanes]> = [],
  margins: List<Margins> = [],
  tiles: List<Tile> = [],
  rows: List<TileRow> = [],
  pub readonly served: Int = 0,
}

pub fn District.new(counts_spill: Bool) -> District { District { counts_spill } }

// Homes that follow each other should be near each other.
pub simd fn District.add(
  edit self,
  edit groups: [Group],
  network: Network,
  terrain: Terrain,
  homes: [Home],
) {
  var skyline = Skyline(network), loudest = List<u32>(), blocks = List<Block>(), gained = 0
  for in_tile in homes.chunks(tile_size) {
    blocks.clear()
    for in_group in in_tile.chunks(lanes) {
      blocks.push(Block.of(terrain, in_group.map(home => home.location)))
    }

    patch = Patch.around(blocks)
    skyline.look(network, patch)
    skyline.list_loudest(edit loudest)

    first = @margins.size
    for i, block in blocks {
      in_group = in_tile[i * lanes..].first_items(lanes)
      var people = [u32(0); lanes]
      for k, home in in_group { people[k] = home.people }

      if @counts_spill {
        var locations = [Size(0); lanes]
        for k, home in in_group { locations[k] = home.location }
        @locations.push(locations)
      }

      groups[first + i] = Group(network, block, loudest, people)
      @margins.push(Margins { slack: [0; lanes], served: 0 })
    }

    tile = Tile { first, end: @margins.size }
    least_slack = @renew_margins(groups, network, tile, edit gained)
    lane = @tiles.size % lanes
    if lane == 0 { @rows.push(TileRow { patches: Patches.filled(patch) }) }
    edit row = @rows[@tiles.size / lanes]
    row.patches.set(lane, patch)
    row.floor[lane] = floor_of(groups[first..tile.end])
    row.least_slack[lane] = least_slack
    @tiles.push(tile)
  }

  @served += gained
}

inline fn floor_of(groups: [Group]) -> Level {
  var least = i16.max_value()
  for group in groups { least = min(least, group.floor()) }
  least
}

// A bit for each tile in a row where some tilt is above the antenna's back lobe. In the others, its
// signal is the same at all of them.
inline fn District.in_front(self, row: Size, loss_db: Between) -> u32 {
  in_row = u32.max_value() >> max((row + 1) * lanes - @tiles.size, 0)
  masks.bitmask_x32(k => loss_db.low[k] < max_shape_loss_db) & in_row
}

// The network has the antenna's new tilt already.
pub simd fn District.turn(
  edit self,
  edit groups: [Group],
  network: Network,
  antenna: Size,
  from: Turn,
) {
  (source, to) = (network.beams[antenna], network.turns[antenna])
  beams = Beams.filled(source, Sweep.of([from, to]))
  var skyline = Skyline(network), leaders = List<u32>(), gained = 0
  for row in 0..@rows.size {
    in_front = @in_front(row, beams.shape_loss_db(beams.outlook(@rows[row].patches)))
    for_each_lane(in_front, k => {
      tile = @tiles[row * lanes + k]
      var has_new_ranks = false, knows_leaders = false
      for index in tile.first..tile.end {
        // The processor can't look past all the work on one group to ask for the next by itself.
        if groups.get(index + groups_per_tile) is some(next) { next.prefetch() }

        edit group = groups[index]
        ranking = group.turn(source, from, to)
        has_new_ranks |= ranking != :same
        if ranking != :unknown { continue }

        if not knows_leaders {
          skyline.look(network, @rows[row].patches.at(k))
          skyline.call_above(skyline.second_floor_dbm(), edit leaders)
          knows_leaders = true
        }

        group.rank(network, leaders)
      }

      least_slack = @renew_margins(groups, network, tile, edit gained)
      edit tiles = @rows[row]
      tiles.least_slack[k] = least_slack
      if has_new_ranks { tiles.floor[k] = floor_of(groups[tile.first..tile.end]) }
    })
  }

  // This is written only once, because it shares a cache line with another core's district.
  @served += gained
}

// Adds the change in the people served to `gained`, and returns the tile's least slack.
inline fn District.renew_margins(
  edit self,
  groups: [Group],
  network: Network,
  tile: Tile,
  edit gained: Int,
) -> Level {
  var lows = [i16.max_value(); lanes]
  for index in tile.first..tile.end {
    group = groups[index]
    (was_served, margins) = (@margins[index].served, group.margins(network, @counts_spill))
    @margins[index] = margins
    for k in 0..lanes { lows[k] = min(lows[k], margins.slack[k]) }

    if margins.served != was_served {
      gained += group.people_in(margins.served) - group.people_in(was_served)
    }
  }

  var least = i16.max_value()
  for k in 0..lanes { least = min(least, lows[k]) }
  least
}

// Returns what it would do to go from the antenna's own tilt to each of `turns`.
pub fn District.shifts(
  self,
  groups: [Group],
  network: Network,
  antenna: Size,
  turns: [Turn],
) -> List<Shift> {
  (source, now) = (network.beams[antenna], network.turns[antenna])
  var shifts = List.filled(turns.size, Shift {})
  @for_each_in_doubt(groups, network, antenna, turns, (group, served) => {
    group.add_shifts(served, network, source, now, turns, edit shifts)
  })

  shifts
}

// Returns what each of `turns` would add to each antenna's spill.
pub simd fn District.spill_shifts(
  self,
  groups: [Group],
  network: Network,
  cells: Cells,
  antenna: Size,
  turns: [Turn],
) -> List<List<Int>> {
  require @counts_spill

  var handovers = Handovers(network, cells, antenna, turns)
  var skyline = Skyline(network), rivals = List<u32>(), tile_end: Size = 0
  for doubt in @doubts(network, antenna, turns) {
    // The doubts come in the groups' order, so each tile's rivals are listed once.
    if doubt.group >= tile_end {
      tile = @tiles.partition_point(it => it.end <= doubt.group)
      skyline.look(network, @rows[tile / lanes].patches.at(tile % lanes))
      skyline.call_above(skyline.second_floor_dbm(), edit rivals)
      rivals.retain(rival => rival != antenna)
      tile_end = @tiles[tile].end
    }

    handovers.add(groups[doubt.group], @locations[doubt.group], doubt.mask, rivals)
  }

  handovers.shifts
}

// Returns an upper bound on how many more people each of `turns` would serve.
pub fn District.gain_ceilings(
  self,
  groups: [Group],
  network: Network,
  antenna: Size,
  turns: [Turn],
  estimator: Estimator,
) -> List<Int> {
  var ceilings = Ceilings(turns.size)
  @for_each_in_doubt(groups, network, antenna, turns, (group, served) => {
    ceilings.add(group, served, network, estimator)
  })

  ceilings.gains()
}

// A group with this many locations in doubt isn't worth picking them out of.
const most_of_a_group = 22

// Visits every location whose service one of `turns` could change, once, along with some others.
// `visit` also gets a bit for each location that's served now.
inline fn District.for_each_in_doubt(
  self,
  groups: [Group],
  network: Network,
  antenna: Size,
  turns: [Turn],
  visit: fn(Group, u32),
) {
  var picked = Group {}, picked_served: u32 = 0, count: Size = 0
  for doubt in @doubts(network, antenna, turns) {
    (group, served) = (groups[doubt.group], @margins[doubt.group].served)
    if doubt.mask.count_ones() >= most_of_a_group {
      visit(group, served)
      continue
    }

    for_each_lane(doubt.mask, k => {
      picked.copy_lane(count, group, k)
      picked_served |= ((served >> k) & 1) << count
      count += 1
      if count == lanes {
        visit(picked, picked_served)
        (picked_served, count) = (0, 0)
      }
    })
  }

  if count > 0 {
    picked.people[count..].fill(0)
    visit(picked, picked_served)
  }
}

// `mask` has a bit for each of a group's locations that's in doubt.
data Doubt { group: u32, mask: u32 }

simd fn District.doubts(self, network: Network, antenna: Size, turns: [Turn]) -> List<Doubt> {
  (source, now) = (network.beams[antenna], network.turns[antenna])
  as_it_is = Beams.filled(source, Sweep.of([now]))
  turning = Beams.filled(source, Sweep.of(turns + [now]))
  var doubts = List.filled(@margins.size, Doubt { group: 0, mask: 0 }), count: Size = 0
  for row, tiles in @rows {
    outlook = turning.outlook(tiles.patches)
    loss_db = turning.shape_loss_db(outlook)
    in_front = @in_front(row, loss_db)
    if in_front == 0 { continue }

    // An antenna that's never the strongest only takes service away as its signal rises, and only
    // gives it as it falls.
    swing = Swing.of(outlook.peak_dbm, as_it_is.shape_loss_db(outlook), loss_db)
    var either = [Level(0); lanes], to_lose = [Level(0); lanes], to_gain = [Level(0); lanes]
    for k in 0..lanes {
      either[k] = max(swing.rise[k], swing.fall[k])
      to_lose[k] = if swing.top[k] < tiles.floor[k] { swing.rise[k] } else { either[k] }
      to_gain[k] = if swing.top[k] < tiles.floor[k] { swing.fall[k] } else { either[k] }
    }

    for_each_lane(in_front & masks.bitmask_x32(k => tiles.least_slack[k] <= either[k]), k => {
      tile = @tiles[row * lanes + k]
      for index in tile.first..tile.end {
        margins = @margins[index]
        may_lose = masks.bitmask_x32(lane => margins.slack[lane] <= to_lose[k]) & margins.served
        may_gain = masks.bitmask_x32(lane => margins.slack[lane] <= to_gain[k]) & ~margins.served
        doubts[count] = Doubt { group: u32(index), mask: may_lose | may_gain }
        count += Int((may_lose | may_gain) != 0)
      }
    })
  }

  doubts.truncate(count)
  doubts
}

// For each tile, the highest that a signal gets as its antenna turns, and the furthest that it
// rises and falls.
data Swing { top: Levels, rise: Levels, fall: Levels }

inline fn Swing.of(peak_dbm: Between, loss_now_db: Between, any_loss_db: Between) -> Swing {
  var top = [Level(0); lanes]
  for k in 0..lanes {
    top[k] = level_at_least((peak_dbm.high[k] - any_loss_db.low[k]) * octaves_per_db)
  }

  Swing {
    top,
    rise: gap_between(peak_dbm.high, any_loss_db.low, loss_now_db.high),
    fall: gap_between(peak_dbm.high, loss_now_db.low, any_loss_db.high),
  }
}

// The difference between the signals that two losses leave of a peak.
inline fn gap_between(peak_dbm: Row, less_db: Row, more_db: Row) -> Levels {
  var share = zeros, gap = [Level(0); lanes]
  for k in 0..lanes {
    share[k] = 1.001 - exp2((less_db[k] - more_db[k]) * octaves_per_db)
  }

  for k in 0..lanes { share[k] = log2(greater(share[k], 0.001)) }
  for k in 0..lanes {
    gap[k] = level_at_least((peak_dbm[k] - less_db[k]).mul_add(octaves_per_db, share[k]))
  }

  gap
}
