// The names and numbers are read back from drawn maps.
import /test/map_reader { Reader }
import ./canvas { Canvas, rgb, white }
import ./map_samples { bunched_scene, empty_strip, map_of, outcome_of, red_markers, spot_of }
import ./samples { panel, tilt_of }
import ./scene { Required }
import ./town_map { whole_view }

test "the tests' reader finds a label at any fraction of a pixel, unless a part is hidden" (
  right: u8,
  down: u8,
) {
  text = each("98", "Apyton (covered)")
  corner = vec2(10.0 + F64(right) / 256.0, 10.0 + F64(down) / 256.0)
  var page = Canvas(frame.page_width, 70)
  page.paint(Area { left: 0, top: 0, width: 200, height: 40 }, (_, _) => rgb(0x3a3a3a))
  caption.write_over(edit page, corner, text)
  var reader = Reader(page, 40)
  expect reader.find(text) is some(found) and (found.corner - corner).length() < 1.0

  page.dot(corner + vec2(3.0, 0.0), 3.0, white)
  reader = Reader(page, 40)
  expect reader.find(text) is none
}

fn check_names(seed: u32) {
  (site, outcome) = bunched_scene(seed)
  (view, reds) = (whole_view(site), red_markers(site, outcome))
  var reader = Reader(map_of(site, outcome), view.bottom() + 90), left_out = 0
  for place in site.required {
    center = spot_of(site, place)
    state = if outcome.services.at(place.location) is not :served(_) {
      " (not covered)"
    } else if reds.any(red => (red - center).length() < 20.0) {
      " (covered)"
    } else {
      ""
    }

    if state == "" { expect reader.find("{place.name} (") is none }
    some(name) = reader.find(place.name + state, beside: center) else {
      expect reader.find(place.name) is none
      left_out += 1
      continue
    }

    expect name.corner.y > 88.0
    expect site.required.all(other => name.distance_to(spot_of(site, other)) > 10.0)
    expect site.antennas.all(it => name.distance_to(view.spot_of(it.position)) > 8.0)

    // A name that has no state after it would be taken for the nearest marker's.
    if state == "" {
      expect reds.all(red => name.distance_to(red) > name.distance_to(center) - 1.0)
    }
  }

  if left_out == 0 {
    expect reader.find("Left out") is none
  } else {
    count = left_out.with_noun("place's name", "places' names")
    expect reader.find("Left out for lack of room: {count}.") is not none
  }

  // With so little on the map, there's room for everything.
  if site.required.size <= 2 and site.antennas.size <= 3 {
    expect left_out == 0
    for i in 0..site.antennas.size {
      expect reader.find("{i + 1}") is some(number) and number.corner.y > 88.0
    }
  }
}

test "each name is whole, in the clear and beside its place, or else is counted as left out" (
  seed: u32,
) {
  set_time_limit(120s)
  check_names(seed)
}

test "a letter that hangs down doesn't let a name with no state stand nearer to a red marker" {
  check_names(255)
}

// Twelve covered places are listed first, and every marker overlaps every other.
test "uncovered places' names get room first" {
  var site = empty_strip(600, 50, 1)
  site.required = List.filled_by(14, i => {
    Required { name: "{Char(u8(65 + i))}pyton", location: 25 * 600 + 100 + i / 12 }
  })

  var reader = Reader(map_of(site, outcome_of(site, [(100, 25, 0)])), 290)
  expect reader.find("Mpyton (not covered)") is not none
  expect reader.find("Npyton (not covered)") is not none
  expect reader.find("Apyton (covered)") is not none
  expect reader.find("Lpyton") is none
}

// The beam's center lands at (180, 200), and five names in a column fill all the room around it.
test "a name makes way for a number that has nowhere else to go" {
  var site = empty_strip(600, 100, 1)
  site.antennas[0] = panel(2469.0, 500.0, 270.0, tilt_of(1))
  site.required = [26, 38, 62, 74, 50].map(row => Required {
    name: "{Char(u8(63 + row / 12))}pytontontontonton",
    location: row * 600 + 5,
  })

  var reader = Reader(map_of(site, outcome_of(site, [])), 390)
  expect site.required.map(place => reader.find("{place.name} (not covered)") is not none)
    == [true, true, true, true, false]
  expect reader.find("Cpyton") is none
  expect reader.find("Left out for lack of room: 1 place's name.") is not none
  expect reader.find("1", beside: spot(180, 200)) is not none
}
