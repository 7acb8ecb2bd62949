// The markers and names on the maps that `plan` writes.
import vectors { vec2 }
import server/scenarios { CommandResult, read_file_bytes }
import /test/map_reader { Reader }
import /test/png_reader
import /src/canvas { Canvas }
import ./inputs { Model, Place, Radio, Site, mast, only_sector, write_town }
import /src/main { run_plan, with_empty_disk }
import /src/samples { csv_of }

with scenarios

// A model that can't be turned.
fn fixed_at(tilt: F64) -> Model { Model { vertical_width: 7, min_tilt: tilt, max_tilt: tilt } }

fn read_map(name: Str) -> Canvas {
  png_reader.decode(name, read_file_bytes("maps/{name}.png") else panic("the map was written"))
}

test "an uncovered place isn't hidden by its covered neighbor, and each name has its own state" {
  with_empty_disk(() => {
    people = csv_of(120, 40, (column, row) => match (column, row) {
      (20, 19) => 70
      (59, 19) => 30
      (100, 19) => 50
      else => 0
    })

    site = Site {
      cell_m: 10,
      radio: Radio { loss_exponent: 3.5 },
      models: only_sector(fixed_at(6)),
      masts: [
        mast("West", east_m: 25, north_m: 205, height_m: 22, azimuth: 90, tilt: 6),
        mast("East", east_m: 1185, north_m: 205, height_m: 22, azimuth: 270, tilt: 6),
      ],
      required: [
        Place { name: "Bank", east_m: 565, north_m: 205 },
        Place { name: "Depot", east_m: 555, north_m: 205 },
      ],
    }

    write_town(site, people)
    expect run_plan() == CommandResult {
      exit_code: 1,
      stderr: "tilt: these required places aren't covered: Bank\n",
      stdout: """
        No change serves more people with every required location covered.

        Antenna      Beam  Tilt  Near edge  Center  Far edge  Width
        West     65° x 7°    6°      131 m   209 m     504 m  268 m
        East     65° x 7°    6°      131 m   209 m     504 m  268 m

                                    Before   After
        People served                  120     120
        Lost to interference            30      30
        Signal too weak                  0       0
        Required locations covered  1 of 2  1 of 2

        """,
    }

    // Bank is at (595, 295), and Depot is 10 pixels to its left.
    for page in ["before", "after"].map(name => read_map(name)) {
      expect page.at(589, 295) == canvas.rgb(0xe0201b) and page.at(600, 295) == page.at(589, 295)
      var reader = Reader(page, 500)
      expect reader.find("Bank (not covered)") is some(bank) and bank.corner.x > 595.0
      expect reader.find("Depot (covered)") is some(depot) and depot.end.x < 585.0
      expect reader.find("1") is not none and reader.find("2") is not none
    }
  })
}

test "two places in one cell can both be read" {
  with_empty_disk(() => {
    site = Site {
      cell_m: 1000,
      radio: Radio {},
      models: only_sector(fixed_at(2)),
      masts: [mast("Ridge", east_m: 100, north_m: 1500, height_m: 40, azimuth: 90, tilt: 2)],
      required: [
        Place { name: "Hospital", east_m: 1050, north_m: 1500 },
        Place { name: "School", east_m: 1950, north_m: 1500 },
      ],
    }

    write_town(site, "0,10,20,0\n5,200,40,10\n0,10,0,0\n")
    expect run_plan() == CommandResult {
      stdout: """
        No change serves more people with every required location covered.

        Antenna      Beam  Tilt  Near edge   Center     Far edge    Width
        Ridge    65° x 7°    2°      415 m  1,145 m  off the map  1,460 m

                                    Before   After
        People served                  295     295
        Lost to interference             0       0
        Signal too weak                  0       0
        Required locations covered  2 of 2  2 of 2

        """,
    }

    for page in ["before", "after"].map(name => read_map(name)) {
      var reader = Reader(page, 1000)
      for name in ["Hospital", "School"] {
        expect reader.find(name) is some(found) and found.distance_to(vec2(480.0, 550.0)) < 20.0
      }

      expect reader.find("1") is not none
    }
  })
}
