// What `beams` prints.
import server/scenarios { CommandResult }
import ./inputs {
  Antenna, Mast, Model, Site, mast, hillside, hillside_heights, only_sector, write_site,
}
import /src/main { refused, run_beams, with_empty_disk, with_street }
import /src/samples { csv_of }

with scenarios

// A model that can be tilted by quarters of a degree.
fn model(horizontal_width: Int, vertical_width: Int) -> Model {
  Model { horizontal_width, vertical_width, min_tilt: 0, max_tilt: 14, tilt_step: 0.25 }
}

test "beams prints where each beam lands" {
  with_street(() => {
    expect run_beams() == CommandResult {
      stdout: """
        Antenna      Beam  Tilt  Near edge       Center     Far edge        Width
        West     65° x 8°    0°      429 m  off the map  off the map  off the map
        East     65° x 8°   12°      105 m        141 m        213 m        184 m

        """,
    }
  })
}

test "a hill that stops one edge early doesn't add the beam's length to its width" {
  with_empty_disk(() => {
    spot = mast("Spot", east_m: 50, north_m: 250, azimuth: 90, tilt: 1.25)
    site = Site { models: only_sector(model(10, 2)), masts: [spot] }
    write_site(site, csv_of(16, 5, (column, row) => if column == 5 and row < 2 { 60 } else { 0 }))
    expect run_beams() == CommandResult {
      stdout: """
        Antenna      Beam   Tilt  Near edge   Center     Far edge  Width
        Spot     10° x 2°  1.25°      764 m  1,375 m  off the map  162 m

        """,
    }

    write_site(site, csv_of(16, 5, (_, _) => 0))
    expect run_beams().stdout.ends_with(" 241 m\n")
  })
}

test "on a slope, a width is measured at right angles to the azimuth" {
  with_empty_disk(() => {
    antennas: List<Antenna> = [
      Antenna { name: "Along", azimuth: 0, tilt: 8 },
      Antenna { name: "Uphill", azimuth: 90, tilt: 8 },
      Antenna { name: "Slant", azimuth: 215, tilt: 9 },
      Antenna { name: "Away", azimuth: 180, tilt: 3 },
    ]

    sectors = Mast { east_m: 600, north_m: 600, height_m: 30, antennas }
    slope = csv_of(12, 12, (column, _) => 5 * column)
    write_site(Site { models: only_sector(model(65, 7)), masts: [sectors] }, slope)
    expect run_beams() == CommandResult {
      stdout: """
        Antenna      Beam  Tilt  Near edge  Center     Far edge        Width
        Along    65° x 7°    8°      147 m   213 m        381 m        290 m
        Uphill   65° x 7°    8°      118 m   157 m        233 m        203 m
        Slant    65° x 7°    9°      155 m   231 m        444 m        311 m
        Away     65° x 7°    3°      263 m   572 m  off the map  off the map

        """,
    }
  })
}

test "a beam that's wider than 180° is measured from one side of a valley to the other" {
  with_empty_disk(() => {
    antennas: List<Antenna> = [
      Antenna { name: "Wide", model: "wide", azimuth: 0, tilt: 10 },
      Antenna { name: "Sector", azimuth: 20, tilt: 10 },
    ]

    site = Site {
      models: Map.of_pairs([("sector", model(65, 7)), ("wide", model(240, 10))]),
      masts: [Mast { east_m: 430, north_m: 450, height_m: 20, antennas }],
    }

    write_site(site, "80,40,10,0,0,0,0,30,90\n".repeat(9))
    expect run_beams() == CommandResult {
      stdout: """
        Antenna        Beam  Tilt  Near edge  Center  Far edge  Width
        Wide     240° x 10°   10°       75 m   113 m     229 m  500 m
        Sector     65° x 7°   10°       83 m   113 m     176 m  147 m

        """,
    }
  })
}

test "a mark for missing data isn't taken for a height" {
  with_empty_disk(() => {
    rows = hillside_heights.lines()
    write_site(hillside(), "{rows[0].replace("24", "-9999")}\n{rows[1]}\n{rows[2]}\n")
    expect run_beams()
      == refused("heights: line 1, column 9: expected a height from -500 to 9000 meters")
  })
}
