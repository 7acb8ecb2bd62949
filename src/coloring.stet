// Chooses the antennas' colors, so that neighbors on a map can be told apart.
import ./canvas { Area }
import ./coverage { Coverage }
import ./frame { Frame }

pub const color_count = 7

// Two antennas are neighbors if their ground is within this many pixels, both across and down.
const reach = 10

// Numbers each antenna's color. `maps` have the same frame, and neighbors on any of them count.
pub fn choose(view: Frame, maps: [read Coverage], antenna_count: Size) -> List<Size> {
  var grounds = maps.map(services => Ground(view, services, antenna_count))
  var colors = List<Size>()
  for antenna in 0..antenna_count {
    var taken: u8 = 0
    for ground in grounds { taken |= ground.colors_near(antenna) }

    color = first_free(antenna % color_count, taken)
    for edit ground in grounds { ground.spread(antenna, color) }
    colors.push(color)
  }

  colors
}

// Goes round from `own`, and comes back to it if `taken` has the bit of every color.
fn first_free(own: Size, taken: u8) -> Size {
  for step in 0..color_count {
    color = (own + step) % color_count
    if (taken >> color) & 1 == 0 { return color }
  }

  own
}

// One map's pixels. `patches` has each antenna's, and `near` has a bit for each color that has been
// given to ground within reach of a pixel.
type Ground { patches: List<List<Area>>, near: List<u8>, width: Int, height: Int }

fn Ground.new(view: Frame, services: Coverage, antenna_count: Size) -> Ground {
  var patches = List.filled(antenna_count, List<Area>()), top = 0
  columns = view.grid_columns()
  for band in view.grid_rows().chunks_by(row => row) {
    first = band[0] * view.terrain.heights.columns
    var left = 0
    for run in columns.chunks_by(column => services.codes.at(first + column)) {
      if services.at(first + run[0]) is :served(antenna) {
        patches[antenna].push(Area { left, top, width: run.size, height: band.size })
      }

      left += run.size
    }

    top += band.size
  }

  (width, height) = (view.area.width, view.area.height)
  Ground { patches, near: List.filled(width * height, 0), width, height }
}

simd fn Ground.colors_near(self, antenna: Size) -> u8 {
  var colors: u8 = 0
  for patch in @patches[antenna] {
    for y in patch.top..patch.top + patch.height {
      for bits in @near[y * @width + patch.left..][..patch.width] { colors |= bits }
    }
  }

  colors
}

simd fn Ground.spread(edit self, antenna: Size, color: Size) {
  (width, bit) = (@width, u8(1) << color)
  for patch in @patches[antenna] {
    (left, right) = (max(patch.left - reach, 0), min(patch.left + patch.width + reach, width))
    for y in max(patch.top - reach, 0)..min(patch.top + patch.height + reach, @height) {
      for edit bits in @near[y * width + left..y * width + right] { bits |= bit }
    }
  }
}
