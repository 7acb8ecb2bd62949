import ./grid
import ./map_samples { bunched_scene, empty_strip, map_of, nobody, outcome_of, red_markers }
import ./plain
import ./samples { panel, random_region, random_town, terrain_of, tilt_of }
import ./scene { Required }
import ./scene_file { Radio, SpillRules }
import ./study { Study }
import ./tilts { Range }

test "each location is drawn in its place, in the color of its service" {
  var town = random_town(each(0, 5, 7))
  town.scene.terrain.heights =
    grid.read_heights(samples.csv_of(town.people.columns, town.people.rows, (_, _) => 0))
  outcome = Study.of(town.scene, town.people.cells).after
  colors = choose_colors(town.scene, outcome, outcome)
  page = draw("After", town.scene, town.people.cells, outcome, none, colors)
  view = whole_view(town.scene)

  // A line or a label may hide any one pixel, so this looks near two opposite corners of each cell.
  reach = 0.4 * town.scene.terrain.cell_m * view.pixels_per_m
  for location, service in outcome.services.list() {
    crowding = min(F64(town.people.cells.at(location)) / typical_crowd(town.people.cells), 1.0)
    center = view.spot_of(town.scene.terrain.center_of(location))
    expect [-reach, reach].any(offset => {
      page.at((center.x + offset).to_int_clamped(), (center.y + offset).to_int_clamped())
        == ground_color(service, crowding, antenna_colors)
    })
  }
}

test "a required place has a green ring if it's covered, and a red one if it isn't" {
  site = Scene {
    terrain: terrain_of(2, 1, 8000.0, (_, _) => 0),
    radio: Radio {},
    antennas: [panel(0.0, 4000.0, 90.0, tilt_of(2, Range { low: 2, high: 2, step: 1 }))],
    required: [Required { name: "near", location: 0 }, Required { name: "far", location: 1 }],
  }

  people = Packed.of([1, 1])
  outcome = Study.of(site, people).after
  expect outcome.uncovered == ["far"]

  // The places are at x = 330 and 930, and y = 400.
  page = draw("After", site, people, outcome, none, antenna_colors[..1])
  expect (page.at(335, 400), page.at(935, 400)) == (required_color, drowned_color)
}

test "people who aren't served don't look like empty land, or like any antenna's people" {
  crowding = each(0.001, 1.0)
  var colors = [Service.drowned, :weak].map(service => ground_color(service, crowding, []))
  colors.push(unserved_land)
  for antenna in 0..antenna_colors.size {
    colors.push(ground_color(:served(u32(antenna)), crowding, antenna_colors))
  }

  expect Set.of(colors).size == colors.size
}

// The first antenna on the mast that's nearest to a pixel of the map.
fn nearest_to_pixel(site: Scene, area: Area, x: Int, y: Int) -> Size? {
  east = (F64(x) + 0.5) / F64(area.width) * site.terrain.width_m()
  north = (F64(area.height - y) - 0.5) / F64(area.height) * site.terrain.depth_m()
  site.antennas.find_min_by(it => (it.position.east - east).hypot(it.position.north - north))
}

// The map is compared with the same one without spill, wherever that has nothing over the ground.
test "borders are where the nearest mast changes, and just the ground served by spill is hatched" {
  set_time_limit(120s)
  var town = random_region(u32(each(1, 2)), shrink: 8)
  (columns, rows) = (town.people.columns, town.people.rows)
  town.scene.terrain.heights = grid.read_heights(samples.csv_of(columns, rows, (_, _) => 0))
  town.scene.spill = SpillRules { overlap_m: each(0.0, town.scene.terrain.cell_m / 2.0) }
  (site, found) = (town.scene, Study.of(town.scene, town.people.cells))
  outcome = found.after
  colors = choose_colors(site, outcome, outcome)
  page = draw("After", site, nobody(site), outcome, found.spill?.after, colors)
  without = draw("After", site, nobody(site), outcome, none, colors)

  (area, ledger) = (whole_view(site).area, plain.Ledger(town, outcome.tilts))
  spillers = site.terrain.locations().map(location => ledger.spiller(location))
  var borders = 0, hatched = 0, bare = 0
  (grid_columns, grid_rows) = (whole_view(site).grid_columns(), whole_view(site).grid_rows())
  grounds = outcome.services.list().map(service => ground_color(service, 0.0, colors))
  for y in 1..area.height - 1 {
    for x in 1..area.width - 1 {
      // The very edge of a label is too faint to show on light ground, but its next pixel does.
      is_clear = [(x, y), (x - 1, y), (x + 1, y), (x, y - 1), (x, y + 1)].all(((a, b)) => {
        without.at(area.left + a, area.top + b) == grounds[grid_rows[b] * columns + grid_columns[a]]
      })

      if not is_clear { continue }

      location = grid_rows[y] * columns + grid_columns[x]
      ground = grounds[location]
      shown = page.at(area.left + x, area.top + y)
      nearest = nearest_to_pixel(site, area, x, y)
      if [(x - 1, y), (x, y - 1)].any(((a, b)) => nearest_to_pixel(site, area, a, b) != nearest) {
        expect shown == border_color
        borders += 1
      } else if spillers[location] is not none and (x + y) % 6 < 2 {
        expect shown == ground.mix(ink, 0.6)
        hatched += 1
      } else {
        expect shown == ground
        bare += 1
      }
    }
  }

  expect borders > 50 and hatched > 50 and bare > 50
}

// A map of three antennas whose spills are 1,200, 34 and 0.
fn map_with_limit(limit: Size?) -> Canvas {
  var site = empty_strip(1200, 100, 3)
  site.spill = SpillRules { max_spill: limit }
  site.antennas[1].name = "A name that is much too long for its place in the legend"
  spill = Spill { is_spilled: List.filled(1200 * 100, false), by_antenna: [1200, 34, 0] }
  draw("Map", site, nobody(site), outcome_of(site, []), spill, antenna_colors[..3])
}

test "the heading gives the people served by spill" {
  page = map_with_limit(none)
  var expected = Canvas(frame.page_width, 90)
  var next = draw_key(edit expected, spot(30, 70), drowned_color, "0 lost to interference")
  next = draw_key(edit expected, next, weak_color, "0 with too weak a signal")
  _ = draw_hatched_key(edit expected, next, "1,234 served by spill")
  for y in 60..90 {
    for x in 0..frame.page_width { expect page.at(x, y) == expected.at(x, y) }
  }
}

// The map ends at y = 200. The line below the key has a column of 300 pixels for each antenna.
test "the legend has the key's mark beside each antenna that's over its limit, and no other" {
  marks = [none, some(1200), some(34), some(33), some(0)].map(limit => {
    page = map_with_limit(limit.map(most => Size(most)))
    expect any x in 0..frame.page_width { page.at(x, 282) == drowned_color }
    List
      .filled_by(4, i => any x in 30..315 { page.at(x + 300 * i, 318) == drowned_color })
      .map(is_marked => if is_marked { "!" } else { "." })
      .join("")
  })

  expect marks == ["....", "....", "!...", "!!..", "!!.."]
}

test "nothing but red and white is ever drawn on a red marker" (seed: u32) {
  set_time_limit(120s)
  (site, outcome) = bunched_scene(seed)
  page = map_of(site, outcome)
  reds = red_markers(site, outcome)
  for center in reds {
    is_alone = reds.all(other => other == center or (other - center).length() > 20.0)
    for x in center.x.to_int_clamped() - 8..center.x.to_int_clamped() + 8 {
      for y in center.y.to_int_clamped() - 8..center.y.to_int_clamped() + 8 {
        from_center = (spot(x, y) + vec2(0.5, 0.5) - center).length()
        if from_center < 9.0 { expect page.at(x, y).red >= drowned_color.red }
        if is_alone and 4.0 < from_center < 7.0 { expect page.at(x, y) == drowned_color }
      }
    }
  }
}
