import ./grid
import ./samples { panel, random_town, terrain_of, tilt_of }
import ./scene { Required }
import ./scene_file { Radio }
import ./study { Study }
import ./tilts { Range }

test "each location is drawn in its place, in the color of its service" {
  var town = random_town(each(0, 5, 7))
  town.scene.terrain.heights =
    grid.read_heights(samples.csv_of(town.people.columns, town.people.rows, (_, _) => 0))
  outcome = Study.of(town.scene, town.people.cells).after
  page = draw("After", town.scene, town.people.cells, outcome)
  view =
    Frame.fit(town.scene.terrain, frame.Window.whole(town.scene.terrain), map_top, max_map_height)

  // A line or a label may hide any one pixel, so this looks near two opposite corners of each cell.
  reach = 0.4 * town.scene.terrain.cell_m * view.pixels_per_m
  for location, service in outcome.services.list() {
    crowding = min(F64(town.people.cells.at(location)) / typical_crowd(town.people.cells), 1.0)
    center = view.spot_of(town.scene.terrain.center_of(location))
    expect [-reach, reach].any(offset => {
      page.at((center.x + offset).to_int_clamped(), (center.y + offset).to_int_clamped())
        == ground_color(service, crowding)
    })
  }
}

test "a required place has a green ring if it's covered, and a red one if it isn't" {
  site = Scene {
    terrain: terrain_of(2, 1, 8000.0, (_, _) => 0),
    radio: Radio {},
    antennas: [panel(0.0, 4000.0, 90.0, tilt_of(2, Range { low: 2, high: 2, step: 1 }))],
    required: [Required { name: "near", location: 0 }, Required { name: "far", location: 1 }],
  }

  people = Packed.of([1, 1])
  outcome = Study.of(site, people).after
  expect outcome.uncovered == ["far"]

  // The places are at x = 330 and 930, and y = 400.
  page = draw("After", site, people, outcome)
  expect (page.at(335, 400), page.at(935, 400)) == (required_color, drowned_color)
}

test "people who aren't served don't look like empty land, or like any antenna's people" {
  crowding = each(0.001, 1.0)
  var colors =
    [ground_color(:drowned, crowding), ground_color(:weak, crowding), unserved_land].map(c => c)
  for antenna in 0..antenna_colors.size {
    colors.push(ground_color(:served(u32(antenna)), crowding))
  }

  expect Set.of(colors).size == colors.size
}
