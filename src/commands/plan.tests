// What `plan` prints and writes, in a scene with no required places and no spill.
import server/scenarios { CommandResult, read_file, write_file }
import ./inputs {
  Antenna, Mast, Model, Radio, Site, along_middle, hillside, hillside_heights, lane, mast,
  only_sector, write_site, write_town,
}
import /src/main { refused, run_plan, with_empty_disk, with_street }

with scenarios

test "plan prints its changes, and writes the tilts and each location's antenna" {
  with_street(() => {
    expect run_plan() == CommandResult {
      stdout: """
        Change  From  To  People served
        West      0°  6°          1,320

        Antenna      Beam  Tilt  Near edge  Center  Far edge        Width
        West     65° x 8°    6°      170 m   285 m     859 m  off the map
        East     65° x 8°   12°      105 m   141 m     213 m        184 m

                                    Before   After
        People served                1,120   1,320
        Lost to interference           200       0
        Signal too weak                  0       0
        Required locations covered  0 of 0  0 of 0

        """,
    }

    expect read_file("maps/tilts.csv") == """
      number,antenna,tilt_before,tilt_after,served_before,served_after
      1,West,0.00,6.00,520,520
      2,East,12.00,12.00,600,800

      """
    expect read_file("maps/before.csv") == "1,1,1,1,1,1,1,1,0,2,2,2\n".repeat(2)
    expect read_file("maps/after.csv") == "1,1,1,1,1,1,1,1,2,2,2,2\n".repeat(2)
  })
}

test "plan goes by the scene's own radio, and by steps from the lowest tilt" {
  with_empty_disk(() => {
    write_site(hillside(), hillside_heights)
    people = """
      20,20,20,0,50,20,10,0,0,100,20,100
      0,0,0,0,0,0,0,0,100,0,50,0
      0,0,100,20,0,0,0,0,0,50,0,100
      """

    write_file("people", people.lines()[..2].join("\n"))
    expect run_plan() == refused("people: it's 12 by 2, but the heights are 12 by 3")
    expect read_file("maps/tilts.csv") is none

    write_file("people", people)
    expect run_plan() == CommandResult {
      stdout: """
        Change      From      To  People served
        Uphill     -3.5°  -1.25°            100
        Downhill  -1.25°    5.5°            240

        Antenna       Beam    Tilt  Near edge  Center     Far edge        Width
        Uphill    90° x 5°  -1.25°      371 m   536 m  off the map  off the map
        Downhill  90° x 5°    5.5°      178 m   260 m  off the map  off the map

                                    Before   After
        People served                    0     240
        Lost to interference             0       0
        Signal too weak                780     540
        Required locations covered  0 of 0  0 of 0

        """,
    }
  })
}

test "a narrow beam takes the smallest turn that serves the most people" {
  with_empty_disk(() => {
    site = Site {
      ..lane([mast("West", east_m: 0, azimuth: 90, power_dbm: 18, tilt: 8)]),
      models: only_sector(Model { vertical_width: 2, min_tilt: 2, max_tilt: 14, tilt_step: 3 }),
    }

    write_town(site, along_middle("0,50,0,50,0,50,0,0,0,0,0,0"))
    expect run_plan() == CommandResult {
      stdout: """
        Change  From  To  People served
        West      8°  5°             50

        Antenna      Beam  Tilt  Near edge  Center  Far edge        Width
        West     65° x 2°    5°      285 m   343 m     429 m  off the map

                                    Before   After
        People served                    0      50
        Lost to interference             0       0
        Signal too weak                150     100
        Required locations covered  0 of 0  0 of 0

        """,
    }
  })
}

test "a spreadsheet's grids are read, no name becomes a formula, and the first twin wins a tie" {
  with_empty_disk(() => {
    antennas: List<Antenna> =
      ["=A", "B"].map(name => { Antenna { name, azimuth: 90, power_dbm: 30, tilt: 5 } })

    site = Site {
      radio: Radio { loss_exponent: 3.5, min_sinr_db: -3 },
      models: only_sector(Model { vertical_width: 6, min_tilt: 5, max_tilt: 5, tilt_step: 3 }),
      masts: [Mast { east_m: 20, north_m: 150, height_m: 30, antennas }],
    }

    zeros = "0,0,0,0,0,0,0,0,0,0,0,0\r\n"
    write_site(site, "\u{feff}{zeros}\r\n{zeros}{zeros}")
    write_file("people", "\u{feff}{zeros}\r\n0,10,20,30,40,0,0,0,0,0,0,50\r\n{zeros}")
    expect run_plan() == CommandResult {
      stdout: """
        No change serves more people with every required location covered.

        Antenna      Beam  Tilt  Near edge  Center  Far edge        Width
        =A       65° x 6°    5°      213 m   343 m     859 m  off the map
        B        65° x 6°    5°      213 m   343 m     859 m  off the map

                                    Before   After
        People served                  100     100
        Lost to interference             0       0
        Signal too weak                 50      50
        Required locations covered  0 of 0  0 of 0

        """,
    }

    expect read_file("maps/tilts.csv") is some(tilts) and tilts.lines()[1].starts_with(`"1","'=A",`)
    expect read_file("maps/after.csv") is some(after) and after.has('1') and not after.has('2')
  })
}
