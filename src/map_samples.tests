// Builds maps whose ground is known, for the tests of how they're drawn, colored and labeled.
import random
import ./canvas { Canvas, Spot }
import ./coverage { Census, Coverage, first_antenna_code }
import ./packed { Packed }
import ./samples { panel, terrain_of, tilt_of }
import ./scene { Required, Scene }
import ./scene_file { Radio }
import ./study { Outcome }
import ./tilts
import ./town_map { choose_colors, draw, whole_view }

// A flat strip with nobody on it. Its masts are in the middle, and hide nothing near its ends.
pub fn empty_strip(columns: Size, rows: Size, antenna_count: Size) -> Scene {
  mast = panel(5.0 * F64(columns), 5.0 * F64(rows), 0.0, tilt_of(0))
  Scene {
    terrain: terrain_of(columns, rows, 10.0, (_, _) => 0),
    radio: Radio {},
    antennas: List.filled(antenna_count, mast),
    required: [],
  }
}

pub fn nobody(site: Scene) -> Packed { Packed(site.terrain.heights.cells.size, 0) }

// `served` has the only cells that are served, each as a column, a row and an antenna.
pub fn outcome_of(site: Scene, served: [(Int, Int, Int)]) -> Outcome {
  var codes = List.filled(site.terrain.heights.cells.size, coverage.weak_code)
  for (column, row, antenna) in served {
    codes[row * site.terrain.heights.columns + column] = first_antenna_code + u32(antenna)
  }

  services = Coverage { codes: Packed.of(codes) }
  census = Census.of(services, nobody(site), site.antennas.size)
  Outcome { tilts: site.starting_tilts(), services, census, uncovered: [] }
}

// A flat map of 600 by 50 cells, each two pixels wide. Its masts and places are bunched around one
// point, which is often on an edge. About half of the places are covered.
pub fn bunched_scene(seed: u32) -> (Scene, Outcome) {
  var rng = random.new(u64(seed)), site = empty_strip(600, 50, 0)
  (column, row) = (rng.between(-60, 660), rng.between(-10, 60))
  spread = [0, 5, 20, 80][rng.below(4)]
  locations = List.filled_by(3 + [1, 2, 4, 12, 26][rng.below(5)], _ => {
    (row + rng.between(-spread, spread)).clamp(0, 49) * 600
      + (column + 2 * rng.between(-spread, spread)).clamp(0, 599)
  })

  site.antennas = List.filled_by(rng.between(1, 9), _ => {
    mast = site.terrain.center_of(locations[rng.below(3)])
    panel(
      mast.east,
      mast.north,
      360.0 * rng.float(),
      tilt_of(tilts.Degrees.units([0, 500, 1200, 4000][rng.below(4)])),
    )
  })

  site.required = List.filled_by(locations.size - 3, i => Required {
    name: "{Char(u8(65 + i))}py" + "ton".repeat(rng.below(4)),
    location: locations[3 + i],
  })

  served = site.required.filter(_ => rng.chance(0.5))
  (site, outcome_of(site, served.map(it => (it.location % 600, it.location / 600, 0))))
}

pub fn spot_of(site: Scene, place: Required) -> Spot {
  whole_view(site).spot_of(site.terrain.center_of(place.location))
}

pub fn red_markers(site: Scene, outcome: Outcome) -> List<Spot> {
  site.required
    .filter(place => outcome.services.at(place.location) is not :served(_))
    .map(place => spot_of(site, place))
}

pub fn map_of(site: Scene, outcome: Outcome) -> Canvas {
  draw("Map", site, nobody(site), outcome, none, choose_colors(site, outcome, outcome))
}
