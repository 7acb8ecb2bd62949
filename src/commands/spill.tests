// How `plan` shows spill, and holds it to its limits.
import server/scenarios { CommandResult, read_file, read_file_bytes, run_command, write_file }
import ./inputs { Mast, Place, SpillRules, along_middle, lane, mast, write_town }
import /src/main {
  output_names, refused, run_beams, run_plan, street, with_empty_disk, with_street,
}

with scenarios

test "with no limit, spill is shown and stops no change" {
  with_empty_disk(() => {
    masts = [
      mast("West", east_m: 0, azimuth: 90, power_dbm: 40, tilt: 8),
      mast("East", east_m: 1200, azimuth: 270, power_dbm: 20, tilt: 5),
    ]

    people = along_middle("100,300,50,100,50,100,300,100,0,10,300,0")
    write_town(lane(masts, spill: SpillRules {}), people)
    expect run_plan() == CommandResult {
      stdout: """
        Change  From  To  People served
        West      8°  2°          1,400
        East      5°  2°          1,410

        Antenna      Beam  Tilt  Near edge  Center     Far edge        Width
        West     65° x 6°    2°      343 m   859 m  off the map  off the map
        East     65° x 6°    2°      343 m   859 m  off the map  off the map

                                    Before   After
        People served                1,310   1,410
        Lost to interference           100       0
        Signal too weak                  0       0
        Required locations covered  0 of 0  0 of 0
        Served by spill                300     710

        Spill  Limit  Before  After
        West    none     300    710
        East    none       0      0

        """,
    }

    expect read_file("maps/tilts.csv") == """
      number,antenna,tilt_before,tilt_after,served_before,served_after,max_spill,spill_before,spill_after
      1,West,8.00,2.00,1000,1410,,300,710
      2,East,5.00,2.00,310,0,,0,0

      """
  })
}

test "cells overlap, and a mast without antennas has none" {
  with_empty_disk(() => {
    masts = [
      mast("West", east_m: 0, azimuth: 90, power_dbm: 40, tilt: 8),
      mast("East", east_m: 1200, azimuth: 270, power_dbm: 30, tilt: 5),
      Mast { east_m: 500, north_m: 150, height_m: 30, antennas: [] },
    ]

    people = along_middle("0,50,100,50,50,50,100,10,10,10,100,0")
    write_town(lane(masts, spill: SpillRules { overlap_m: 100, max_spill: 0 }), people)
    expect run_plan() == CommandResult {
      stdout: """
        Change  From  To  People served
        West      8°  5°            520

        Antenna      Beam  Tilt  Near edge  Center  Far edge        Width
        West     65° x 6°    5°      213 m   343 m     859 m  off the map
        East     65° x 6°    5°      213 m   343 m     859 m  off the map

                                    Before   After
        People served                  430     520
        Lost to interference           100      10
        Signal too weak                  0       0
        Required locations covered  0 of 0  0 of 0
        Served by spill                  0       0

        Spill  Limit  Before  After
        West       0       0      0
        East       0       0      0

        """,
    }
  })
}

test "an antenna may spill right up to its limit" {
  with_empty_disk(() => {
    masts = [
      mast("West", east_m: 0, azimuth: 90, power_dbm: 40, tilt: 8),
      mast("East", east_m: 1200, azimuth: 270, power_dbm: 30, tilt: 5),
    ]

    people = along_middle("0,50,100,50,300,100,300,100,10,100,0,300")
    write_town(lane(masts, spill: SpillRules { max_spill: 300 }), people)
    expect run_plan() == CommandResult {
      stdout: """
        Change  From  To  People served
        West      8°  5°          1,310

        Antenna      Beam  Tilt  Near edge  Center  Far edge        Width
        West     65° x 6°    5°      213 m   343 m     859 m  off the map
        East     65° x 6°    5°      213 m   343 m     859 m  off the map

                                    Before   After
        People served                1,110   1,310
        Lost to interference           300     100
        Signal too weak                  0       0
        Required locations covered  0 of 0  0 of 0
        Served by spill                  0     300

        Spill  Limit  Before  After
        West     300       0    300
        East     300       0      0

        """,
    }
  })
}

test "a turn that would spill too much may be made after another antenna's" {
  with_empty_disk(() => {
    masts = [
      mast("West", east_m: 0, azimuth: 90, power_dbm: 40, tilt: 11),
      mast("East", east_m: 1200, azimuth: 270, power_dbm: 30, tilt: 11),
    ]

    people = along_middle("10,300,10,10,50,300,10,100,0,50,10,100")
    write_town(lane(masts, spill: SpillRules { max_spill: 100 }), people)
    expect run_plan() == CommandResult {
      stdout: """
        Change  From  To  People served
        East     11°  8°            650
        West     11°  8°            850
        East      8°  5°            940

        Antenna      Beam  Tilt  Near edge  Center  Far edge        Width
        West     65° x 6°    8°      154 m   213 m     343 m        275 m
        East     65° x 6°    5°      213 m   343 m     859 m  off the map

                                    Before   After
        People served                  540     940
        Lost to interference             0      10
        Signal too weak                410       0
        Required locations covered  0 of 0  0 of 0
        Served by spill                  0       0

        Spill  Limit  Before  After
        West     100       0      0
        East     100       0      0

        """,
    }
  })
}

test "an antenna may start over its limit, and another's turn may cut its excess" {
  with_empty_disk(() => {
    masts = [
      mast("West", east_m: 0, azimuth: 90, power_dbm: 40, tilt: 8),
      mast("East", east_m: 1200, azimuth: 270, power_dbm: 20, tilt: 14),
    ]

    people = along_middle("100,0,100,10,50,0,300,50,0,100,100,300")
    write_town(lane(masts, spill: SpillRules { max_spill: 0 }), people)
    expect run_plan() == CommandResult {
      exit_code: 1,
      stderr: "tilt: these antennas spill over their limits: West\n",
      stdout: """
        Change  From  To  People served
        East     14°  5°          1,060

        Antenna      Beam  Tilt  Near edge  Center  Far edge        Width
        West     65° x 6°    8°      154 m   213 m     343 m        275 m
        East     65° x 6°    5°      213 m   343 m     859 m  off the map

                                    Before   After
        People served                1,010   1,060
        Lost to interference             0      50
        Signal too weak                100       0
        Required locations covered  0 of 0  0 of 0
        Served by spill                350     300

        Spill  Limit  Before  After
        West       0     350    300
        East       0       0      0

        """,
    }
  })
}

test "an antenna's own limit counts, and any excess that's left exits with 1" {
  with_empty_disk(() => {
    masts = [
      mast("West", east_m: 0, azimuth: 90, power_dbm: 40, tilt: 5, max_spill: 0),
      mast("East", east_m: 1200, azimuth: 270, power_dbm: 30, tilt: 5),
    ]

    people = along_middle("100,300,0,50,300,100,10,10,0,300,10,100")
    write_town(lane(masts, spill: SpillRules { max_spill: 1000 }), people)
    expect run_plan() == CommandResult {
      exit_code: 1,
      stderr: "tilt: these antennas spill over their limits: West\n",
      stdout: """
        No change serves more people without losing a required location or spilling too much.

        Antenna      Beam  Tilt  Near edge  Center  Far edge        Width
        West     65° x 6°    5°      213 m   343 m     859 m  off the map
        East     65° x 6°    5°      213 m   343 m     859 m  off the map

                                    Before   After
        People served                1,270   1,270
        Lost to interference            10      10
        Signal too weak                  0       0
        Required locations covered  0 of 0  0 of 0
        Served by spill                 10      10

        Spill  Limit  Before  After
        West       0      10     10
        East   1,000       0      0

        """,
    }

    expect read_file("maps/tilts.csv") is some(csv)
      and csv.contains(",0,10,10\n")
      and csv.ends_with(",1000,0,0\n")
    expect output_names().all(name => read_file_bytes("maps/{name}") is not none)
  })
}

test "a required place is gained while an antenna stays over its limit" {
  with_empty_disk(() => {
    masts = [
      mast("West", east_m: 0, height_m: 20, azimuth: 90, power_dbm: 30, tilt: 2),
      mast("East", east_m: 600, azimuth: 270, power_dbm: 40, tilt: 8),
    ]

    places = [
      Place { name: "Clinic", east_m: 1050 },
      Place { name: "School", east_m: 50, north_m: 50 },
    ]

    people = along_middle("0,100,10,100,10,50,50,0,50,10,100,0")
    write_town(lane(masts, places, spill: SpillRules { max_spill: 0 }), people)
    expect run_plan() == CommandResult {
      exit_code: 1,
      stderr: """
        tilt: these required places aren't covered: Clinic
        tilt: these antennas spill over their limits: East

        """,
      stdout: """
        Change  From   To  People served
        West      2°  14°            280
        East      8°  11°            380

        Antenna      Beam  Tilt  Near edge  Center  Far edge  Width
        West     65° x 6°   14°       65 m    80 m     103 m  105 m
        East     65° x 6°   11°      120 m   154 m     213 m  200 m

                                    Before   After
        People served                  270     380
        Lost to interference           110       0
        Signal too weak                100     100
        Required locations covered  0 of 2  1 of 2
        Served by spill                 10      10

        Spill  Limit  Before  After
        West       0       0      0
        East       0      10     10

        """,
    }
  })
}

// Each antenna's beam passes over its own cell and lands in the other's. Nothing reaches the
// clinic.
test "uncovered places get a line, and then the antennas that are over their limits" {
  with_empty_disk(() => {
    masts = [
      mast("Zoo", east_m: 0, azimuth: 90, power_dbm: 20, tilt: 11),
      mast("Ark", east_m: 200, azimuth: 270, power_dbm: 20, tilt: 11),
    ]

    places = [Place { name: "Clinic", east_m: 1150 }]
    people = along_middle("1234,2,0,0,0,0,0,0,0,0,0,0")
    write_town(lane(masts, places, spill: SpillRules { max_spill: 1 }), people)
    result = run_plan()
    expect result.exit_code == 1
    expect result.stderr == """
      tilt: these required places aren't covered: Clinic
      tilt: these antennas spill over their limits: Zoo, Ark

      """
    expect result.stdout.starts_with(
      "No change serves more people without losing a required location or spilling too much.\n"
    )
    expect result.stdout.ends_with("""
      Served by spill              1,236   1,236

      Spill  Limit  Before  After
      Zoo        1       2      2
      Ark        1   1,234  1,234

      """)
  })
}

test "an antenna's limit is refused in a scene without spill" {
  with_empty_disk(() => {
    masts = [
      mast("West", east_m: 0, azimuth: 90, power_dbm: 40, tilt: 5, max_spill: 0),
      mast("East", east_m: 1200, azimuth: 270, power_dbm: 30, tilt: 5),
    ]

    people = along_middle("100,300,0,50,300,100,10,10,0,300,10,100")
    write_town(lane(masts), people)
    result = run_plan()
    expect result == refused("scene: West has a max_spill, but the scene has no spill")
    expect run_beams() == result
    expect run_command("draw scene heights West --out beam.png") == result
  })
}

test "beams and draw show the same with spill as without" {
  with_street(() => {
    write_file("limited", street.replace(`"required": []`, `"spill": {"max_spill": 0}`))
    expect run_command("beams limited heights") == run_beams()
    expect run_command("draw limited heights East --out limited.png") == CommandResult {}
    expect run_command("draw scene heights East --out plain.png") == CommandResult {}
    expect read_file_bytes("limited.png") == read_file_bytes("plain.png")
  })
}
