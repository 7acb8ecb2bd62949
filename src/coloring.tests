// The colors are read back from drawn maps.
import random
import ./canvas { white }
import ./map_samples { empty_strip, nobody, outcome_of }
import ./scene { Scene }
import ./study { Outcome }
import ./terrain { Point }
import ./town_map { antenna_colors, choose_colors, draw, whole_view }

data ServedPixel { x: Int, y: Int, antenna: Int }

fn served_pixels(site: Scene, outcome: Outcome) -> List<ServedPixel> {
  (area, terrain) = (whole_view(site).area, site.terrain)
  var pixels = List<ServedPixel>()
  for y in 0..area.height {
    for x in 0..area.width {
      east = (F64(x) + 0.5) / F64(area.width) * terrain.width_m()
      north = (F64(area.height - y) - 0.5) / F64(area.height) * terrain.depth_m()
      if outcome.services.at(terrain.location_at(Point { east, north })) is :served(antenna) {
        pixels.push(ServedPixel { x: area.left + x, y: area.top + y, antenna })
      }
    }
  }

  pixels
}

// Reads each antenna's color from the legends, as a position in `antenna_colors`. It has to be the
// same in both, and on all of the antenna's ground.
fn colors_shown(site: Scene, before: Outcome, after: Outcome) -> List<Int> {
  colors = choose_colors(site, before, after)
  var legends = List<List<Int>>()
  for outcome in [before, after] {
    page = draw("Map", site, nobody(site), outcome, none, colors)
    legend = List.filled_by(site.antennas.size, i => {
      dot = page.at(38 + i % 4 * 300, whole_view(site).bottom() + 82 + i / 4 * 26)
      Int(antenna_colors.find(dot) else panic("a legend's dot has one of the colors"))
    })

    for pixel in served_pixels(site, outcome) {
      expect page.at(pixel.x, pixel.y) == white.mix(antenna_colors[legend[pixel.antenna]], 0.25)
    }

    legends.push(legend)
  }

  expect legends[0] == legends[1]
  legends[0]
}

// Tries every two pixels of each map.
fn plain_neighbors(site: Scene, outcomes: [Outcome]) -> Set<(Int, Int)> {
  var neighbors = Set<(Int, Int)>()
  for outcome in outcomes {
    pixels = served_pixels(site, outcome)
    for a in pixels {
      for b in pixels {
        if a.antenna < b.antenna and (a.x - b.x).abs() <= 10 and (a.y - b.y).abs() <= 10 {
          neighbors.add((a.antenna, b.antenna))
        }
      }
    }
  }

  neighbors
}

// The strips run either way, and have from half a pixel to 5 pixels for each cell.
test "an antenna has the first color from its own on that no earlier neighbor has" (seed: u32) {
  set_time_limit(120s)
  var rng = random.new(u64(seed))
  length = rng.between(240, 2400)
  (breadth, stretch) = (length / 40, length / rng.between(20, 80))
  (is_upright, is_at_far_end) = (rng.chance(0.5), rng.chance(0.5))
  (columns, rows) = if is_upright { (breadth, length) } else { (length, breadth) }
  site = empty_strip(columns, rows, rng.between(8, 24))
  outcomes = List.filled_by(2, _ => {
    var served = List<(Int, Int, Int)>()
    for _ in 0..rng.below(40) {
      (from_end, across, antenna) =
        (rng.below(stretch), rng.below(breadth), rng.below(site.antennas.size))
      for step in from_end..from_end + rng.between(1, 3) {
        along = if is_at_far_end { length - 1 - step } else { step }
        served.push(if is_upright { (across, along, antenna) } else { (along, across, antenna) })
      }
    }

    outcome_of(site, served)
  })

  (colors, neighbors) =
    (colors_shown(site, outcomes[0], outcomes[1]), plain_neighbors(site, outcomes))
  for antenna, color in colors {
    taken = neighbors.filter(pair => pair.1 == antenna).map(pair => colors[pair.0])
    in_turn = List.filled_by(7, step => (antenna + step) % 7)
    expect color == (in_turn.filter(it => not taken.has(it)).first() else antenna % 7)
  }
}

// Here and below, a cell is one pixel.
test "neighbors are within 10 pixels both across and down, on either map" {
  site = empty_strip(1200, 24, 8)
  (across, down) = (each(-11, -10, 0, 10, 11), each(-11, -10, 1, 10, 11))
  both = outcome_of(site, [(12, 12, 0), (12 + across, 12 + down, 7)])
  empty = outcome_of(site, [])
  colors = if each(true, false) {
    colors_shown(site, both, empty)
  } else {
    colors_shown(site, empty, both)
  }

  expect colors == [0, 1, 2, 3, 4, 5, 6, Int(across.abs() <= 10 and down.abs() <= 10)]
}

test "ground that passes from one antenna to another doesn't make them neighbors" {
  site = empty_strip(1200, 24, 8)
  expect colors_shown(site, outcome_of(site, [(0, 0, 0)]), outcome_of(site, [(0, 0, 7)]))[7] == 0
}

test "the colors go round, and an antenna keeps its own if its neighbors have all seven" {
  site = empty_strip(1200, 24, 14)
  crowded = outcome_of(site, List.filled_by(9, i => (i, 0, i)) + [(50, 0, 6), (51, 0, 13)])
  expect colors_shown(site, crowded, crowded) == [0, 1, 2, 3, 4, 5, 6, 0, 1, 2, 3, 4, 5, 0]
}
