// What `plan --fold` prints.
import server/scenarios { CommandResult, read_file_bytes, run_command }
import ./inputs { Place, SpillRules, lane, mast, write_town }
import /src/main { output_names, run_plan, with_empty_disk, with_street }

with scenarios

// Plans the lane with `--fold`, which has to alter nothing but the table of changes.
fn plan_folded() -> CommandResult {
  unfolded = run_plan()
  folded = run_command("plan scene heights people --out folded --fold")
  expect folded.exit_code == unfolded.exit_code and folded.stderr == unfolded.stderr
  expect folded.stdout.cut_text("\n\n").1 == unfolded.stdout.cut_text("\n\n").1
  for name in output_names() {
    expect read_file_bytes("folded/{name}") is some(bytes)
      and read_file_bytes("maps/{name}") == bytes
  }

  folded
}

// The rows of the folded table, each with single spaces.
fn folded_rows() -> List<Text> {
  plan_folded().stdout.cut_text("\n\n").0.lines()[1..].map(line => line.words().list().join(" "))
}

test "--fold takes an antenna straight to its final tilt, and counts the people again" {
  with_empty_disk(() => {
    masts = [
      mast("West", east_m: 20, height_m: 20, azimuth: 90, power_dbm: 40, tilt: 2),
      mast("East", east_m: 1180, height_m: 20, azimuth: 270, power_dbm: 43, tilt: 14),
    ]

    write_town(lane(masts), """
      100,50,0,10,20,0,50,10,50,100,0,0
      0,10,0,0,100,0,10,0,0,20,10,100
      100,0,0,50,10,50,50,100,0,100,50,0
      """)

    expect run_plan() == CommandResult {
      stdout: """
        Change  From  To  People served
        West      2°  5°          1,100
        East     14°  2°          1,120
        West      5°  8°          1,150

        Antenna      Beam  Tilt  Near edge  Center     Far edge        Width
        West     65° x 6°    8°      103 m   142 m        229 m        183 m
        East     65° x 6°    2°      229 m   573 m  off the map  off the map

                                    Before   After
        People served                  950   1,150
        Lost to interference           200       0
        Signal too weak                  0       0
        Required locations covered  0 of 0  0 of 0

        """,
    }

    expect plan_folded() == CommandResult {
      stdout: """
        Change  From  To  People served
        West      2°  8°          1,040
        East     14°  2°          1,150

        Antenna      Beam  Tilt  Near edge  Center     Far edge        Width
        West     65° x 6°    8°      103 m   142 m        229 m        183 m
        East     65° x 6°    2°      229 m   573 m  off the map  off the map

                                    Before   After
        People served                  950   1,150
        Lost to interference           200       0
        Signal too weak                  0       0
        Required locations covered  0 of 0  0 of 0

        """,
    }
  })
}

test "--fold gives three antennas a row each" {
  with_empty_disk(() => {
    masts = [
      mast("West", east_m: 20, azimuth: 90, power_dbm: 37, tilt: 2),
      mast("East", east_m: 1180, azimuth: 270, power_dbm: 43, tilt: 2),
      mast("North", east_m: 620, north_m: 290, azimuth: 180, power_dbm: 37, tilt: 2),
    ]

    write_town(lane(masts), """
      100,50,20,0,0,0,0,10,10,0,100,0
      20,0,0,50,100,10,50,10,20,100,10,100
      0,10,0,0,0,50,20,50,0,20,20,0
      """)

    expect plan_folded() == CommandResult {
      stdout: """
        Change  From   To  People served
        West      2°   8°            760
        East      2°  14°            900
        North     2°  14°            930

        Antenna      Beam  Tilt  Near edge  Center  Far edge  Width
        West     65° x 6°    8°      154 m   213 m     343 m  275 m
        East     65° x 6°   14°       98 m   120 m     154 m  158 m
        North    65° x 6°   14°       98 m   120 m     154 m  158 m

                                    Before   After
        People served                  690     930
        Lost to interference           240       0
        Signal too weak                  0       0
        Required locations covered  0 of 0  0 of 0

        """,
    }
  })
}

test "folded rows are in the order of the antennas' first changes" {
  with_empty_disk(() => {
    masts = [
      mast("West", east_m: 20, height_m: 20, azimuth: 90, power_dbm: 37, tilt: 2),
      mast("East", east_m: 1180, azimuth: 270, power_dbm: 43, tilt: 14),
      mast("North", east_m: 420, north_m: 290, azimuth: 180, power_dbm: 43, tilt: 8),
    ]

    write_town(lane(masts), """
      0,0,10,0,0,0,20,0,100,10,0,0
      0,0,50,0,20,50,10,0,0,50,100,0
      50,10,0,0,0,0,100,0,10,50,10,20
      """)

    expect plan_folded() == CommandResult {
      stdout: """
        Change  From   To  People served
        West      2°  14°            610
        North     8°  14°            660
        East     14°  11°            670

        Antenna      Beam  Tilt  Near edge  Center  Far edge  Width
        West     65° x 6°   14°       65 m    80 m     103 m  105 m
        East     65° x 6°   11°      120 m   154 m     213 m  200 m
        North    65° x 6°   14°       98 m   120 m     154 m  158 m

                                    Before   After
        People served                  430     670
        Lost to interference           240       0
        Signal too weak                  0       0
        Required locations covered  0 of 0  0 of 0

        """,
    }
  })
}

test "an antenna that ends where it began has no folded row" {
  with_empty_disk(() => {
    masts = [
      mast("West", east_m: 20, azimuth: 90, power_dbm: 43, tilt: 5),
      mast("East", east_m: 1180, height_m: 20, azimuth: 270, power_dbm: 43, tilt: 2),
      mast("North", east_m: 620, north_m: 290, azimuth: 120, power_dbm: 43, tilt: 5),
    ]

    write_town(lane(masts), """
      20,0,100,0,50,0,20,20,0,100,0,0
      0,0,20,10,0,100,20,50,0,0,20,0
      100,0,20,0,100,20,50,0,10,0,0,100
      """)

    expect plan_folded() == CommandResult {
      stdout: """
        Change  From   To  People served
        East      2°  11°            810
        North     5°   8°            930

        Antenna      Beam  Tilt  Near edge  Center  Far edge        Width
        West     65° x 6°    5°      213 m   343 m     859 m  off the map
        East     65° x 6°   11°       80 m   103 m     142 m        134 m
        North    65° x 6°    8°      154 m   213 m     343 m  off the map

                                    Before   After
        People served                  510     930
        Lost to interference           420       0
        Signal too weak                  0       0
        Required locations covered  0 of 0  0 of 0

        """,
    }
  })
}

test "with no change, --fold prints the usual line" {
  with_empty_disk(() => {
    masts = [
      mast("West", east_m: 20, height_m: 40, azimuth: 90, power_dbm: 40, tilt: 14),
      mast("East", east_m: 1180, height_m: 20, azimuth: 270, power_dbm: 40, tilt: 5),
    ]

    write_town(lane(masts), """
      0,0,10,100,0,10,20,0,20,0,0,50
      0,10,0,0,100,100,10,0,100,100,0,0
      20,20,10,0,0,0,100,0,0,100,0,0
      """)

    expect plan_folded() == CommandResult {
      stdout: """
        No change serves more people with every required location covered.

        Antenna      Beam  Tilt  Near edge  Center  Far edge  Width
        West     65° x 6°   14°      131 m   160 m     206 m  211 m
        East     65° x 6°    5°      142 m   229 m     573 m  292 m

                                    Before   After
        People served                  780     780
        Lost to interference           100     100
        Signal too weak                  0       0
        Required locations covered  0 of 0  0 of 0

        """,
    }
  })
}

test "an antenna keeps two rows if its one would serve no more people" {
  with_empty_disk(() => {
    masts = [
      mast("West", east_m: 20, height_m: 20, azimuth: 90, power_dbm: 37, tilt: 5),
      mast("East", east_m: 1180, azimuth: 270, power_dbm: 40, tilt: 5),
      mast("North", east_m: 620, north_m: 290, azimuth: 180, power_dbm: 43, tilt: 11),
    ]

    write_town(lane(masts), """
      0,10,50,100,50,50,0,10,10,10,20,0
      20,10,0,100,0,0,0,10,10,0,100,0
      50,0,0,10,100,10,50,20,100,100,0,0
      """)

    expect folded_rows() == ["West 5° 11° 850", "East 5° 11° 900", "West 11° 2° 980"]
  })
}

test "an antenna keeps two rows if its one would lose a required place" {
  with_empty_disk(() => {
    masts = [
      mast("West", east_m: 20, height_m: 20, azimuth: 90, power_dbm: 37, tilt: 14),
      mast("East", east_m: 1180, azimuth: 270, power_dbm: 37, tilt: 2),
      mast("North", east_m: 780, north_m: 290, azimuth: 180, power_dbm: 37, tilt: 2),
    ]

    people = """
      20,20,10,10,100,100,10,0,20,50,0,0
      0,50,50,20,50,0,0,10,50,100,50,0
      50,0,10,100,0,50,0,20,50,0,50,50
      """

    write_town(lane(masts), people)
    expect folded_rows() == ["West 14° 5° 790", "East 2° 14° 1,040", "North 2° 8° 1,090"]

    places = [Place { name: "School", east_m: 550, north_m: 250 }]
    write_town(lane(masts, places), people)
    expect folded_rows()
      == ["West 14° 11° 800", "East 2° 14° 900", "West 11° 5° 1,040", "North 2° 8° 1,090"]
  })
}

test "one antenna's changes may be folded while another keeps two rows" {
  with_empty_disk(() => {
    masts = [
      mast("West", east_m: 20, height_m: 20, azimuth: 90, power_dbm: 40, tilt: 2),
      mast("East", east_m: 1180, azimuth: 270, power_dbm: 43, tilt: 2),
      mast("North", east_m: 420, north_m: 290, height_m: 20, azimuth: 180, power_dbm: 43, tilt: 8),
    ]

    places = [Place { name: "School", east_m: 250, north_m: 250 }]
    write_town(lane(masts, places), """
      50,100,0,0,0,50,20,0,0,0,0,0
      0,100,10,0,0,0,10,100,10,20,0,0
      20,0,0,10,0,0,100,0,50,0,0,10
      """)

    expect plan_folded() == CommandResult {
      stdout: """
        Change  From   To  People served
        West      2°   5°            480
        East      2°  11°            490
        West      5°  11°            660

        Antenna      Beam  Tilt  Near edge  Center  Far edge  Width
        West     65° x 6°   11°       80 m   103 m     142 m  134 m
        East     65° x 6°   11°      120 m   154 m     213 m  200 m
        North    65° x 6°    8°      103 m   142 m     229 m  183 m

                                    Before   After
        People served                  470     660
        Lost to interference           190       0
        Signal too weak                  0       0
        Required locations covered  1 of 1  1 of 1

        """,
    }
  })
}

test "an antenna keeps two rows if its one would raise an excess" {
  with_empty_disk(() => {
    masts = [
      mast("West", east_m: 20, height_m: 20, azimuth: 90, power_dbm: 40, tilt: 5),
      mast("East", east_m: 1180, height_m: 20, azimuth: 270, power_dbm: 43, tilt: 14),
      mast("North", east_m: 420, north_m: 290, height_m: 20, azimuth: 180, power_dbm: 43, tilt: 14),
    ]

    people = """
      100,20,50,100,100,50,0,50,100,0,0,100
      0,100,0,0,20,20,10,0,0,0,0,100
      0,0,20,50,50,100,10,50,50,10,0,50
      """

    write_town(lane(masts, spill: SpillRules {}), people)
    expect folded_rows() == ["West 5° 14° 1,090", "East 14° 5° 1,180", "North 14° 11° 1,290"]

    write_town(lane(masts, spill: SpillRules { max_spill: 100 }), people)
    expect folded_rows()
      == ["West 5° 14° 1,090", "East 14° 11° 1,240", "North 14° 11° 1,260", "East 11° 5° 1,290"]
  })
}

test "--fold leaves the spill, the messages and the exit code as they are" {
  with_empty_disk(() => {
    masts = [
      mast("West", east_m: 20, azimuth: 90, power_dbm: 37, tilt: 5),
      mast("East", east_m: 1180, height_m: 20, azimuth: 270, power_dbm: 37, tilt: 8),
      mast("North", east_m: 780, north_m: 290, azimuth: 180, power_dbm: 43, tilt: 2),
    ]

    places = [Place { name: "School", east_m: 1150, north_m: 50 }]
    write_town(lane(masts, places, spill: SpillRules {}), """
      50,0,50,10,20,0,100,0,20,50,20,50
      50,0,0,0,100,50,10,10,10,0,0,0
      50,0,100,20,20,100,0,0,0,10,0,0
      """)

    expect plan_folded() == CommandResult {
      exit_code: 1,
      stderr: "tilt: these required places aren't covered: School\n",
      stdout: """
        Change  From   To  People served
        West      5°  14°            850
        East      8°  14°            890

        Antenna      Beam  Tilt    Near edge       Center     Far edge        Width
        West     65° x 6°   14°         98 m        120 m        154 m        158 m
        East     65° x 6°   14°         65 m         80 m        103 m        105 m
        North    65° x 6°    2°  off the map  off the map  off the map  off the map

                                    Before   After
        People served                  820     890
        Lost to interference            80      10
        Signal too weak                  0       0
        Required locations covered  0 of 1  0 of 1
        Served by spill                190      30

        Spill  Limit  Before  After
        West    none     140      0
        East    none      50      0
        North   none       0     30

        """,
    }
  })
}

test "only plan has --fold, and its help describes it" {
  with_street(() => {
    expect run_command("plan --help").stdout.contains("--fold        list fewer changes")

    command = each("beams scene heights", "draw scene heights East --out beam.png")
    unknown = run_command("{command} --other")
    expect unknown.exit_code == 2 and unknown.stderr.contains("--other")
    expect run_command("{command} --fold")
      == CommandResult { exit_code: 2, stderr: unknown.stderr.replace("--other", "--fold") }
  })
}
