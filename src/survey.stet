// Surveys the whole map at given tilts.
//
// A tile's near antennas are worked out at each location, and the rest are only bounded. Where that
// leaves a service in doubt, more antennas are worked out, and in the end all of them. So each
// answer is just what listening to every antenna would give.
import masks
import ./beam { Block }
import ./bounds { Patch }
import ./coverage { Coverage, drowned_code, first_antenna_code, weak_code }
import ./lane_math { for_each_lane, lanes }
import ./packed { Packed }
import ./reception { Heard, Network, Receivers }
import ./scene { Scene }
import ./skyline { Skyline, Unheard }
import ./terrain { Terrain }
import ./tilts { Tilt }

// In locations. A tile is a stack of blocks, and a band is a row of tiles.
const tile_width = 16
const block_depth = lanes / tile_width
const blocks_per_tile = 8
const band_depth = blocks_per_tile * block_depth

// Each round adds the antennas whose bounds are further apart than this part of the strongest.
const vagueness: [F32; 4] = [0.04, 0.01, 0.0025, 0.0006]

// With no more than this many in doubt, it's quicker for them to listen to every antenna.
const few_in_doubt = 2

pub fn of(scene: Scene, chosen: [Tilt]) -> Coverage {
  claim result.codes.size == scene.terrain.heights.cells.size

  network = Network.of(scene, chosen)
  last_code = first_antenna_code + u32(chosen.size - 1)
  var codes = Packed(scene.terrain.heights.cells.size, last_code)
  is_wide = codes.is_wide
  codes.parallel_chunks(band_depth * scene.terrain.heights.columns, (first, edit band) => {
    survey_band(network, scene.terrain, first, is_wide, edit band)
  })

  Coverage { codes }
}

// What a block has heard so far, and the services that this points to. `in_doubt` has a bit for
// each location whose service isn't certain.
data Listening {
  receivers: Receivers,
  heard: Heard,
  codes: [u32; lanes],
  on_map: u32,
  in_doubt: u32,
}

inline fn Listening.new(network: Network, receivers: Receivers, on_map: u32) -> Listening {
  Listening {
    receivers,
    heard: network.noise_alone(receivers),
    codes: [weak_code; lanes],
    on_map,
    in_doubt: on_map,
  }
}

simd fn survey_band(
  network: Network,
  terrain: Terrain,
  first: Size,
  is_wide: Bool,
  edit band: [u8],
) {
  columns = terrain.heights.columns
  top = first / columns
  depth = min(band_depth, terrain.heights.rows - top)
  var skyline = Skyline(network), antennas = List<u32>(), doubtful = List<Size>()
  var blocks = List<Block>(), tile = List<Listening>()
  for left in 0..columns by tile_width {
    width = min(tile_width, columns - left)
    blocks.clear()
    for row in top..top + depth by block_depth { blocks.push(block_at(terrain, left, row)) }

    skyline.look(network, Patch.around(blocks))
    skyline.list_loudest(edit antennas)
    tile.clear()
    for i, block in blocks {
      receivers = network.receivers(block, antennas)
      tile.push(Listening(network, receivers, lanes_within(width, depth - i * block_depth)))
    }

    settle_tile(network, edit skyline, edit antennas, edit tile)
    for row in 0..depth {
      block = tile[row / block_depth]
      lane = row % block_depth * tile_width
      packed.put(edit band, is_wide, row * columns + left, block.codes[lane..][..width])
      for_each_lane((block.in_doubt >> lane) & lanes_within(width, 1), k => {
        doubtful.push(first + row * columns + left + k)
      })
    }
  }

  for locations in doubtful.chunks(lanes) {
    var block = Listening(network, network.receivers(Block.of(terrain, locations), network.all), 0)
    block.hear(network, network.all, nothing_unheard)
    for k, location in locations {
      packed.put(edit band, is_wide, location - first, block.codes[k..k + 1])
    }
  }
}

const nothing_unheard = Unheard { floor_dbm: 0.0, least: 0.0, most: 0.0 }

// Hears more and more antennas, until few locations are in doubt. `antennas` is scratch space.
fn settle_tile(
  network: Network,
  edit skyline: Skyline,
  edit antennas: List<u32>,
  edit tile: [Listening],
) {
  skyline.call_above(skyline.floor_dbm, edit antennas)
  skyline.weigh()
  unheard = skyline.unheard()
  for edit block in tile { block.hear(network, antennas, unheard) }

  for part in vagueness {
    if tile.all(block => block.is_nearly_settled()) { return }

    skyline.call_vaguer_than(part, edit antennas)
    fewer_unheard = skyline.unheard()
    for edit block in tile {
      if not block.is_nearly_settled() { block.hear(network, antennas, fewer_unheard) }
    }
  }
}

inline fn Listening.is_nearly_settled(self) -> Bool { @in_doubt.count_ones() <= few_in_doubt }

// Lanes that are off the map repeat the last column or row.
inline fn block_at(terrain: Terrain, left: Size, top: Size) -> Block {
  (columns, rows) = (terrain.heights.columns, terrain.heights.rows)
  if left + tile_width > columns or top + block_depth > rows {
    return Block.of(terrain, List.filled_by(lanes, k => {
      min(top + k / tile_width, rows - 1) * columns + min(left + k % tile_width, columns - 1)
    }))
  }

  var block = Block {}
  for down in 0..block_depth {
    lane = down * tile_width
    for k in 0..tile_width { block.east[lane + k] = F32(terrain.east_of(left + k)) }
    block.north[lane..][..tile_width].fill(F32(terrain.north_of(top + down)))
    block.height[lane..][..tile_width].copy_from(
      terrain.heights.cells[(top + down) * columns + left..][..tile_width]
    )
  }

  block
}

// The lanes of a block that are in its first few columns and rows.
inline fn lanes_within(columns: Int, rows: Int) -> u32 {
  in_row = (u32(1) << columns) - 1
  if rows > 1 { in_row | (in_row << tile_width) } else { in_row }
}

// Adds `antennas`, and works out the services again.
simd fn Listening.hear(edit self, network: Network, antennas: [u32], unheard: Unheard) {
  heard = network.listen(@receivers, antennas, @heard)
  min_signal = @receivers.min_signal

  // Powers are rounded down, so each may have lost nearly a unit.
  floor = @receivers.power_of(unheard.floor_dbm)
  rounding = F64(network.beams.size)
  var most = [0.0; lanes], least = [0.0; lanes], alone = network.noise_alone(@receivers).total
  for k in 0..lanes {
    most[k] = (F64(floor[k]) + 1.0).mul_add(unheard.most, heard.total[k])
  }

  for k in 0..lanes {
    least[k] = F64(floor[k]).mul_add(unheard.least, heard.total[k] - rounding)
  }

  for k in 0..lanes { alone[k] += F64(heard.strongest[k]) }

  at_worst = network.serves(heard.strongest, most, min_signal)
  at_best = network.serves(heard.strongest, least, min_signal)
  by_itself = network.serves(heard.strongest, alone, min_signal)

  // An antenna that hasn't been heard may be rounded to the same power, and be listed earlier.
  may_tie = masks.bitmask_x32(k => heard.strongest[k] <= floor[k])

  @heard = heard
  @in_doubt = (at_best & (~at_worst | may_tie)) & @on_map
  for k in 0..lanes {
    unserved = if (by_itself >> k) & 1 != 0 { drowned_code } else { weak_code }
    @codes[k] = if (at_worst >> k) & 1 != 0 {
      heard.antenna[k] + first_antenna_code
    } else {
      unserved
    }
  }
}
