import random
import /test/map_reader { Reader }
import ./coverage { Coverage }
import ./grid
import ./plain
import ./samples { panel, random_region, random_town, terrain_of, tilt_of }
import ./scene { Required }
import ./scene_file { Radio, SpillRules }
import ./study { Study }
import ./terrain { Point }
import ./tilts { Range }

test "each location is drawn in its place, in the color of its service" {
  var town = random_town(each(0, 5, 7))
  town.scene.terrain.heights =
    grid.read_heights(samples.csv_of(town.people.columns, town.people.rows, (_, _) => 0))
  outcome = Study.of(town.scene, town.people.cells).after
  colors = choose_colors(town.scene, outcome, outcome)
  page = draw("After", town.scene, town.people.cells, outcome, none, colors)
  view = whole_view(town.scene)

  // A line or a label may hide any one pixel, so this looks near two opposite corners of each cell.
  reach = 0.4 * town.scene.terrain.cell_m * view.pixels_per_m
  for location, service in outcome.services.list() {
    crowding = min(F64(town.people.cells.at(location)) / typical_crowd(town.people.cells), 1.0)
    center = view.spot_of(town.scene.terrain.center_of(location))
    expect [-reach, reach].any(offset => {
      page.at((center.x + offset).to_int_clamped(), (center.y + offset).to_int_clamped())
        == ground_color(service, crowding, antenna_colors)
    })
  }
}

test "a required place has a green ring if it's covered, and a red one if it isn't" {
  site = Scene {
    terrain: terrain_of(2, 1, 8000.0, (_, _) => 0),
    radio: Radio {},
    antennas: [panel(0.0, 4000.0, 90.0, tilt_of(2, Range { low: 2, high: 2, step: 1 }))],
    required: [Required { name: "near", location: 0 }, Required { name: "far", location: 1 }],
  }

  people = Packed.of([1, 1])
  outcome = Study.of(site, people).after
  expect outcome.uncovered == ["far"]

  // The places are at x = 330 and 930, and y = 400.
  page = draw("After", site, people, outcome, none, antenna_colors[..1])
  expect (page.at(335, 400), page.at(935, 400)) == (required_color, drowned_color)
}

test "people who aren't served don't look like empty land, or like any antenna's people" {
  crowding = each(0.001, 1.0)
  var colors = [Service.drowned, :weak].map(service => ground_color(service, crowding, []))
  colors.push(unserved_land)
  for antenna in 0..antenna_colors.size {
    colors.push(ground_color(:served(u32(antenna)), crowding, antenna_colors))
  }

  expect Set.of(colors).size == colors.size
}

// A flat strip with nobody on it. Its masts are in the middle, and hide nothing near its ends.
fn empty_strip(columns: Size, rows: Size, antenna_count: Size) -> Scene {
  mast = panel(5.0 * F64(columns), 5.0 * F64(rows), 0.0, tilt_of(0))
  Scene {
    terrain: terrain_of(columns, rows, 10.0, (_, _) => 0),
    radio: Radio {},
    antennas: List.filled(antenna_count, mast),
    required: [],
  }
}

fn nobody(site: Scene) -> Packed { Packed(site.terrain.heights.cells.size, 0) }

// `served` has the only cells that are served, each as a column, a row and an antenna.
fn outcome_of(site: Scene, served: [(Int, Int, Int)]) -> Outcome {
  var codes = List.filled(site.terrain.heights.cells.size, coverage.weak_code)
  for (column, row, antenna) in served {
    codes[row * site.terrain.heights.columns + column] = first_antenna_code + u32(antenna)
  }

  services = Coverage { codes: Packed.of(codes) }
  census = Census.of(services, nobody(site), site.antennas.size)
  Outcome { tilts: site.starting_tilts(), services, census, uncovered: [] }
}

data ServedPixel { x: Int, y: Int, antenna: Int }

fn served_pixels(site: Scene, outcome: Outcome) -> List<ServedPixel> {
  (area, terrain) = (whole_view(site).area, site.terrain)
  var pixels = List<ServedPixel>()
  for y in 0..area.height {
    for x in 0..area.width {
      east = (F64(x) + 0.5) / F64(area.width) * terrain.width_m()
      north = (F64(area.height - y) - 0.5) / F64(area.height) * terrain.depth_m()
      if outcome.services.at(terrain.location_at(Point { east, north })) is :served(antenna) {
        pixels.push(ServedPixel { x: area.left + x, y: area.top + y, antenna })
      }
    }
  }

  pixels
}

// Reads each antenna's color from the legends, as a position in `antenna_colors`. It has to be the
// same in both, and on all of the antenna's ground.
fn colors_shown(site: Scene, before: Outcome, after: Outcome) -> List<Int> {
  colors = choose_colors(site, before, after)
  var legends = List<List<Int>>()
  for outcome in [before, after] {
    page = draw("Map", site, nobody(site), outcome, none, colors)
    legend = List.filled_by(site.antennas.size, i => {
      dot = page.at(38 + i % 4 * 300, whole_view(site).bottom() + 82 + i / 4 * 26)
      Int(antenna_colors.find(dot) else panic("a legend's dot has one of the colors"))
    })

    for pixel in served_pixels(site, outcome) {
      expect page.at(pixel.x, pixel.y) == white.mix(antenna_colors[legend[pixel.antenna]], 0.25)
    }

    legends.push(legend)
  }

  expect legends[0] == legends[1]
  legends[0]
}

// Tries every two pixels of each map.
fn plain_neighbors(site: Scene, outcomes: [Outcome]) -> Set<(Int, Int)> {
  var neighbors = Set<(Int, Int)>()
  for outcome in outcomes {
    pixels = served_pixels(site, outcome)
    for a in pixels {
      for b in pixels {
        if a.antenna < b.antenna and (a.x - b.x).abs() <= 10 and (a.y - b.y).abs() <= 10 {
          neighbors.add((a.antenna, b.antenna))
        }
      }
    }
  }

  neighbors
}

// The strips run either way, and have from half a pixel to 5 pixels for each cell.
test "an antenna has the first color from its own on that no earlier neighbor has" (seed: u32) {
  set_time_limit(120s)
  var rng = random.new(u64(seed))
  length = rng.between(240, 2400)
  (breadth, reach) = (length / 40, length / rng.between(20, 80))
  (is_upright, is_at_far_end) = (rng.chance(0.5), rng.chance(0.5))
  (columns, rows) = if is_upright { (breadth, length) } else { (length, breadth) }
  site = empty_strip(columns, rows, rng.between(8, 24))
  outcomes = List.filled_by(2, _ => {
    var served = List<(Int, Int, Int)>()
    for _ in 0..rng.below(40) {
      (from_end, across, antenna) =
        (rng.below(reach), rng.below(breadth), rng.below(site.antennas.size))
      for step in from_end..from_end + rng.between(1, 3) {
        along = if is_at_far_end { length - 1 - step } else { step }
        served.push(if is_upright { (across, along, antenna) } else { (along, across, antenna) })
      }
    }

    outcome_of(site, served)
  })

  (colors, neighbors) =
    (colors_shown(site, outcomes[0], outcomes[1]), plain_neighbors(site, outcomes))
  for antenna, color in colors {
    taken = neighbors.filter(pair => pair.1 == antenna).map(pair => colors[pair.0])
    in_turn = List.filled_by(7, step => (antenna + step) % 7)
    expect color == (in_turn.filter(it => not taken.has(it)).first() else antenna % 7)
  }
}

// Here and below, a cell is one pixel.
test "neighbors are within 10 pixels both across and down, on either map" {
  site = empty_strip(1200, 24, 8)
  (across, down) = (each(-11, -10, 0, 10, 11), each(-11, -10, 1, 10, 11))
  both = outcome_of(site, [(12, 12, 0), (12 + across, 12 + down, 7)])
  empty = outcome_of(site, [])
  colors = if each(true, false) {
    colors_shown(site, both, empty)
  } else {
    colors_shown(site, empty, both)
  }

  expect colors == [0, 1, 2, 3, 4, 5, 6, Int(across.abs() <= 10 and down.abs() <= 10)]
}

test "ground that passes from one antenna to another doesn't make them neighbors" {
  site = empty_strip(1200, 24, 8)
  expect colors_shown(site, outcome_of(site, [(0, 0, 0)]), outcome_of(site, [(0, 0, 7)]))[7] == 0
}

test "the colors go round, and an antenna keeps its own if its neighbors have all seven" {
  site = empty_strip(1200, 24, 14)
  crowded = outcome_of(site, List.filled_by(9, i => (i, 0, i)) + [(50, 0, 6), (51, 0, 13)])
  expect colors_shown(site, crowded, crowded) == [0, 1, 2, 3, 4, 5, 6, 0, 1, 2, 3, 4, 5, 0]
}

// The first antenna on the mast that's nearest to a pixel of the map.
fn nearest_to_pixel(site: Scene, area: Area, x: Int, y: Int) -> Size? {
  east = (F64(x) + 0.5) / F64(area.width) * site.terrain.width_m()
  north = (F64(area.height - y) - 0.5) / F64(area.height) * site.terrain.depth_m()
  site.antennas.find_min_by(it => (it.position.east - east).hypot(it.position.north - north))
}

// The map is compared with the same one without spill, wherever that has nothing over the ground.
test "borders are where the nearest mast changes, and just the ground served by spill is hatched" {
  set_time_limit(120s)
  var town = random_region(u32(each(1, 2)), shrink: 8)
  (columns, rows) = (town.people.columns, town.people.rows)
  town.scene.terrain.heights = grid.read_heights(samples.csv_of(columns, rows, (_, _) => 0))
  town.scene.spill = SpillRules { overlap_m: each(0.0, town.scene.terrain.cell_m / 2.0) }
  (site, found) = (town.scene, Study.of(town.scene, town.people.cells))
  outcome = found.after
  colors = choose_colors(site, outcome, outcome)
  page = draw("After", site, nobody(site), outcome, found.spill?.after, colors)
  without = draw("After", site, nobody(site), outcome, none, colors)

  (area, ledger) = (whole_view(site).area, plain.Ledger(town, outcome.tilts))
  spillers = site.terrain.locations().map(location => ledger.spiller(location))
  var borders = 0, hatched = 0, bare = 0
  (grid_columns, grid_rows) = (whole_view(site).grid_columns(), whole_view(site).grid_rows())
  grounds = outcome.services.list().map(service => ground_color(service, 0.0, colors))
  for y in 1..area.height - 1 {
    for x in 1..area.width - 1 {
      // The very edge of a label is too faint to show on light ground, but its next pixel does.
      is_clear = [(x, y), (x - 1, y), (x + 1, y), (x, y - 1), (x, y + 1)].all(((a, b)) => {
        without.at(area.left + a, area.top + b) == grounds[grid_rows[b] * columns + grid_columns[a]]
      })

      if not is_clear { continue }

      location = grid_rows[y] * columns + grid_columns[x]
      ground = grounds[location]
      shown = page.at(area.left + x, area.top + y)
      nearest = nearest_to_pixel(site, area, x, y)
      if [(x - 1, y), (x, y - 1)].any(((a, b)) => nearest_to_pixel(site, area, a, b) != nearest) {
        expect shown == border_color
        borders += 1
      } else if spillers[location] is not none and (x + y) % 6 < 2 {
        expect shown == ground.mix(ink, 0.6)
        hatched += 1
      } else {
        expect shown == ground
        bare += 1
      }
    }
  }

  expect borders > 50 and hatched > 50 and bare > 50
}

// A map of three antennas whose spills are 1,200, 34 and 0.
fn map_with_limit(limit: Size?) -> Canvas {
  var site = empty_strip(1200, 100, 3)
  site.spill = SpillRules { max_spill: limit }
  site.antennas[1].name = "A name that is much too long for its place in the legend"
  spill = Spill { is_spilled: List.filled(1200 * 100, false), by_antenna: [1200, 34, 0] }
  draw("Map", site, nobody(site), outcome_of(site, []), spill, antenna_colors[..3])
}

test "the heading gives the people served by spill" {
  page = map_with_limit(none)
  var expected = Canvas(frame.page_width, 90)
  var next = draw_key(edit expected, spot(30, 70), drowned_color, "0 lost to interference")
  next = draw_key(edit expected, next, weak_color, "0 with too weak a signal")
  _ = draw_hatched_key(edit expected, next, "1,234 served by spill")
  for y in 60..90 {
    for x in 0..frame.page_width { expect page.at(x, y) == expected.at(x, y) }
  }
}

// The map ends at y = 200. The line below the key has a column of 300 pixels for each antenna.
test "the legend has the key's mark beside each antenna that's over its limit, and no other" {
  marks = [none, some(1200), some(34), some(33), some(0)].map(limit => {
    page = map_with_limit(limit.map(most => Size(most)))
    expect any x in 0..frame.page_width { page.at(x, 282) == drowned_color }
    List
      .filled_by(4, i => any x in 30..315 { page.at(x + 300 * i, 318) == drowned_color })
      .map(is_marked => if is_marked { "!" } else { "." })
      .join("")
  })

  expect marks == ["....", "....", "!...", "!!..", "!!.."]
}

test "the tests' reader finds a label at any fraction of a pixel, unless a part is hidden" (
  right: u8,
  down: u8,
) {
  text = each("98", "Apyton (covered)")
  corner = vec2(10.0 + F64(right) / 256.0, 10.0 + F64(down) / 256.0)
  var page = Canvas(frame.page_width, 70)
  page.paint(Area { left: 0, top: 0, width: 200, height: 40 }, (_, _) => weak_color)
  caption.write_over(edit page, corner, text)
  var reader = Reader(page, 40)
  expect reader.find(text) is some(found) and (found.corner - corner).length() < 1.0

  page.dot(corner + vec2(3.0, 0.0), 3.0, white)
  reader = Reader(page, 40)
  expect reader.find(text) is none
}

// A flat map of 600 by 50 cells, each two pixels wide. Its masts and places are bunched around one
// point, which is often on an edge. About half of the places are covered.
fn bunched_scene(seed: u32) -> (Scene, Outcome) {
  var rng = random.new(u64(seed)), site = empty_strip(600, 50, 0)
  (column, row) = (rng.between(-60, 660), rng.between(-10, 60))
  spread = [0, 5, 20, 80][rng.below(4)]
  locations = List.filled_by(3 + [1, 2, 4, 12, 26][rng.below(5)], _ => {
    (row + rng.between(-spread, spread)).clamp(0, 49) * 600
      + (column + 2 * rng.between(-spread, spread)).clamp(0, 599)
  })

  site.antennas = List.filled_by(rng.between(1, 9), _ => {
    mast = site.terrain.center_of(locations[rng.below(3)])
    panel(
      mast.east,
      mast.north,
      360.0 * rng.float(),
      tilt_of(tilts.Degrees.units([0, 500, 1200, 4000][rng.below(4)])),
    )
  })

  site.required = List.filled_by(locations.size - 3, i => Required {
    name: "{Char(u8(65 + i))}py" + "ton".repeat(rng.below(4)),
    location: locations[3 + i],
  })

  served = site.required.filter(_ => rng.chance(0.5))
  (site, outcome_of(site, served.map(it => (it.location % 600, it.location / 600, 0))))
}

fn spot_of(site: Scene, place: Required) -> Spot {
  whole_view(site).spot_of(site.terrain.center_of(place.location))
}

fn red_markers(site: Scene, outcome: Outcome) -> List<Spot> {
  site.required
    .filter(place => outcome.services.at(place.location) is not :served(_))
    .map(place => spot_of(site, place))
}

fn map_of(site: Scene, outcome: Outcome) -> Canvas {
  draw("Map", site, nobody(site), outcome, none, choose_colors(site, outcome, outcome))
}

test "nothing but red and white is ever drawn on a red marker" (seed: u32) {
  set_time_limit(120s)
  (site, outcome) = bunched_scene(seed)
  page = map_of(site, outcome)
  reds = red_markers(site, outcome)
  for center in reds {
    is_alone = reds.all(other => other == center or (other - center).length() > 20.0)
    for x in center.x.to_int_clamped() - 8..center.x.to_int_clamped() + 8 {
      for y in center.y.to_int_clamped() - 8..center.y.to_int_clamped() + 8 {
        from_center = (spot(x, y) + vec2(0.5, 0.5) - center).length()
        if from_center < 9.0 { expect page.at(x, y).red >= drowned_color.red }
        if is_alone and 4.0 < from_center < 7.0 { expect page.at(x, y) == drowned_color }
      }
    }
  }
}

fn check_names(seed: u32) {
  (site, outcome) = bunched_scene(seed)
  (view, reds) = (whole_view(site), red_markers(site, outcome))
  var reader = Reader(map_of(site, outcome), view.bottom() + 90), left_out = 0
  for place in site.required {
    center = spot_of(site, place)
    state = if outcome.services.at(place.location) is not :served(_) {
      " (not covered)"
    } else if reds.any(red => (red - center).length() < 20.0) {
      " (covered)"
    } else {
      ""
    }

    if state == "" { expect reader.find("{place.name} (") is none }
    some(name) = reader.find(place.name + state, beside: center) else {
      expect reader.find(place.name) is none
      left_out += 1
      continue
    }

    expect name.corner.y > 88.0
    expect site.required.all(other => name.distance_to(spot_of(site, other)) > 10.0)
    expect site.antennas.all(it => name.distance_to(view.spot_of(it.position)) > 8.0)

    // A name that has no state after it would be taken for the nearest marker's.
    if state == "" {
      expect reds.all(red => name.distance_to(red) > name.distance_to(center) - 1.0)
    }
  }

  if left_out == 0 {
    expect reader.find("Left out") is none
  } else {
    count = left_out.with_noun("place's name", "places' names")
    expect reader.find("Left out for lack of room: {count}.") is not none
  }

  // With so little on the map, there's room for everything.
  if site.required.size <= 2 and site.antennas.size <= 3 {
    expect left_out == 0
    for i in 0..site.antennas.size {
      expect reader.find("{i + 1}") is some(number) and number.corner.y > 88.0
    }
  }
}

test "each name is whole, in the clear and beside its place, or else is counted as left out" (
  seed: u32,
) {
  set_time_limit(120s)
  check_names(seed)
}

test "a letter that hangs down doesn't let a name with no state stand nearer to a red marker" {
  check_names(255)
}

// Twelve covered places are listed first, and every marker overlaps every other.
test "uncovered places' names get room first" {
  var site = empty_strip(600, 50, 1)
  site.required = List.filled_by(14, i => {
    Required { name: "{Char(u8(65 + i))}pyton", location: 25 * 600 + 100 + i / 12 }
  })

  var reader = Reader(map_of(site, outcome_of(site, [(100, 25, 0)])), 290)
  expect reader.find("Mpyton (not covered)") is not none
  expect reader.find("Npyton (not covered)") is not none
  expect reader.find("Apyton (covered)") is not none
  expect reader.find("Lpyton") is none
}

// The beam's center lands at (180, 200), and five names in a column fill all the room around it.
test "a name makes way for a number that has nowhere else to go" {
  var site = empty_strip(600, 100, 1)
  site.antennas[0] = panel(2469.0, 500.0, 270.0, tilt_of(1))
  site.required = [26, 38, 62, 74, 50].map(row => Required {
    name: "{Char(u8(63 + row / 12))}pytontontontonton",
    location: row * 600 + 5,
  })

  var reader = Reader(map_of(site, outcome_of(site, [])), 390)
  expect site.required.map(place => reader.find("{place.name} (not covered)") is not none)
    == [true, true, true, true, false]
  expect reader.find("Cpyton") is none
  expect reader.find("Left out for lack of room: 1 place's name.") is not none
  expect reader.find("1", beside: spot(180, 200)) is not none
}
