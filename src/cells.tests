import ./plain
import ./samples { any_town, panel, terrain_of, tilt_of, with_spill }
import ./scene_file { Radio }

// One row of locations on rough ground, with a mast at each of `easts`.
fn row_of(columns: Size, cell_m: F64, easts: [F64]) -> Scene {
  Scene {
    terrain: terrain_of(columns, 1, cell_m, (column, _) => column % 2 * 900),
    radio: Radio {},
    antennas: easts.map(east => panel(east, cell_m / 2.0, 0.0, tilt_of(0))),
    required: [],
  }
}

// Has a # for each location that's in the antenna's cell.
fn cell_of(antenna: Size, scene: Scene, overlap_m: F64) -> Text {
  cells = Cells.of(scene, overlap_m)
  scene.terrain.locations().map(at => if cells.has(antenna, at) { "#" } else { "." }).join("")
}

test "a cell reaches as far as the overlap and no farther, whatever the heights" {
  scene = row_of(6, 100.0, [0.0, 600.0])
  expect [0.0, 99.999, 100.0, 300.0, 100_000.0].map(meters => cell_of(0, scene, meters))
    == ["###...", "###...", "####..", "#####.", "######"]
}

test "a location that's as far from two masts is in both cells, even if cells aren't whole meters" {
  (cell_m, east) = each((100.0, 300.0), (0.1, 0.3), (0.7, 2.1), (33_333.3, 99_999.9))
  scene = row_of(3, cell_m, [0.0, east])
  expect (cell_of(0, scene, 0.0), cell_of(1, scene, 0.0)) == ("##.", ".##")
}

test "antennas in one place share a cell, wherever they're listed" {
  expect cell_of(each(0, 1, 3), row_of(4, 100.0, [0.0, 0.0, 400.0, 0.0]), 0.0) == "##.."
}

test "hundreds of masts each have their own cell" {
  scene = row_of(300, 10.0, List.filled_by(300, i => 10.0 * F64(i) + 4.0))
  expect cell_of(298, scene, 0.0) == ".".repeat(298) + "#."
}

test "each location is in just the cells that the plain rule gives" (seed: u32) {
  scene = with_spill(any_town(seed), seed).scene
  some(rules) = scene.spill else panic("it was given one")
  cells = Cells.of(scene, rules.overlap_m)
  for location in scene.terrain.locations() {
    for antenna, is_outside in plain.outside_cells(scene, location) {
      expect cells.has(antenna, location) != is_outside
    }
  }
}
