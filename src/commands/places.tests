// How the required places steer `plan`.
import server/scenarios { CommandResult, read_file, write_file }
import ./inputs { Place, along_middle, lane, mast, write_town }
import /src/main { run_plan, street, with_empty_disk, with_street }

with scenarios

test "a required place that can't be covered stops no change, but exits with 1" {
  with_street(() => {
    place = `"required": [{"name": "Clinic", "east_m": 650, "north_m": 50}]`
    write_file(
      "scene",
      street.replace(`"required": []`, `"radio": {"min_signal_dbm": -50}, ` + place),
    )
    result = run_plan()
    expect result.exit_code == 1
    expect result.stderr == "tilt: these required places aren't covered: Clinic\n"
    expect result.stdout.lines()[1] == "West      0°  6°            220"
    expect read_file("maps/before.csv") is some(before)
      and read_file("maps/after.csv") is some(after)
      and after != before
  })
}

test "the antennas go on taking turns past a place that stays uncovered" {
  with_empty_disk(() => {
    masts = [
      mast("West", east_m: 0, azimuth: 90, power_dbm: 15, tilt: 14),
      mast("East", east_m: 1200, azimuth: 270, power_dbm: 20, tilt: 2),
    ]

    places = [Place { name: "Clinic", east_m: 450 }]
    people = along_middle("100,0,300,50,0,50,0,20,10,50,10,50")
    write_town(lane(masts, places), people)
    expect run_plan() == CommandResult {
      exit_code: 1,
      stderr: "tilt: these required places aren't covered: Clinic\n",
      stdout: """
        Change  From  To  People served
        West     14°  5°            580
        East      2°  5°            590

        Antenna      Beam  Tilt  Near edge  Center  Far edge        Width
        West     65° x 6°    5°      213 m   343 m     859 m  off the map
        East     65° x 6°    5°      213 m   343 m     859 m  off the map

                                    Before   After
        People served                  230     590
        Lost to interference             0       0
        Signal too weak                410      50
        Required locations covered  0 of 1  0 of 1

        """,
    }
  })
}

test "a covered place isn't traded for another, even for many more people" {
  with_empty_disk(() => {
    masts = [mast("West", east_m: 0, azimuth: 90, power_dbm: 15, tilt: 11)]
    places = [Place { name: "Clinic", east_m: 150 }, Place { name: "School", east_m: 350 }]
    people = along_middle("20,10,10,300,50,0,20,50,300,10,20,20")
    write_town(lane(masts, places), people)
    expect run_plan() == CommandResult {
      exit_code: 1,
      stderr: "tilt: these required places aren't covered: School\n",
      stdout: """
        Change  From  To  People served
        West     11°  8°             40

        Antenna      Beam  Tilt  Near edge  Center  Far edge  Width
        West     65° x 6°    8°      154 m   213 m     343 m  275 m

                                    Before   After
        People served                   30      40
        Lost to interference             0       0
        Signal too weak                780     770
        Required locations covered  1 of 2  1 of 2

        """,
    }
  })
}

test "a tilt that covers more places is taken before one that serves more people" {
  with_empty_disk(() => {
    masts = [mast("West", east_m: 0, azimuth: 90, power_dbm: 15, tilt: 2)]
    places = [Place { name: "Clinic", east_m: 150 }, Place { name: "School", east_m: 650 }]
    people = along_middle("10,0,20,100,0,0,300,50,0,10,50,0")
    write_town(lane(masts, places), people)
    expect run_plan() == CommandResult {
      exit_code: 1,
      stderr: "tilt: these required places aren't covered: School\n",
      stdout: """
        Change  From  To  People served
        West      2°  8°             30

        Antenna      Beam  Tilt  Near edge  Center  Far edge  Width
        West     65° x 6°    8°      154 m   213 m     343 m  275 m

                                    Before   After
        People served                   10      30
        Lost to interference             0       0
        Signal too weak                530     510
        Required locations covered  0 of 2  1 of 2

        """,
    }
  })
}

test "a place that an earlier change gained is kept" {
  with_empty_disk(() => {
    masts = [
      mast("West", east_m: 0, azimuth: 90, power_dbm: 15, tilt: 2),
      mast("East", east_m: 1200, azimuth: 270, power_dbm: 30, tilt: 8),
    ]

    places = [Place { name: "Clinic", east_m: 150 }, Place { name: "School", east_m: 350 }]
    people = along_middle("50,0,20,20,50,0,0,20,300,20,300,10")
    write_town(lane(masts, places), people)
    expect run_plan() == CommandResult {
      exit_code: 1,
      stderr: "tilt: these required places aren't covered: Clinic\n",
      stdout: """
        Change  From  To  People served
        West      2°  5°            740

        Antenna      Beam  Tilt  Near edge  Center  Far edge        Width
        West     65° x 6°    5°      213 m   343 m     859 m  off the map
        East     65° x 6°    8°      154 m   213 m     343 m        275 m

                                    Before   After
        People served                  700     740
        Lost to interference             0       0
        Signal too weak                 90      50
        Required locations covered  0 of 2  1 of 2

        """,
    }
  })
}

test "two changes may cover the places between them" {
  with_empty_disk(() => {
    masts = [
      mast("West", east_m: 0, azimuth: 90, power_dbm: 20, tilt: 11),
      mast("East", east_m: 1200, azimuth: 270, power_dbm: 20, tilt: 14),
    ]

    places = [Place { name: "Clinic", east_m: 450 }, Place { name: "School", east_m: 850 }]
    people = along_middle("10,0,0,300,300,10,0,0,50,100,0,0")
    write_town(lane(masts, places), people)
    expect run_plan() == CommandResult {
      stdout: """
        Change  From  To  People served
        West     11°  5°            610
        East     14°  8°            760

        Antenna      Beam  Tilt  Near edge  Center  Far edge        Width
        West     65° x 6°    5°      213 m   343 m     859 m  off the map
        East     65° x 6°    8°      154 m   213 m     343 m        275 m

                                    Before   After
        People served                   10     760
        Lost to interference             0       0
        Signal too weak                760      10
        Required locations covered  0 of 2  2 of 2

        """,
    }
  })
}

test "an antenna that can cover every place at once goes first" {
  with_empty_disk(() => {
    masts = [
      mast("West", east_m: 0, azimuth: 90, power_dbm: 15, tilt: 2),
      mast("East", east_m: 1200, azimuth: 270, power_dbm: 30, tilt: 14),
    ]

    places = [Place { name: "Clinic", east_m: 450 }]
    people = along_middle("300,10,300,50,10,10,0,0,10,10,50,0")
    write_town(lane(masts, places), people)
    expect run_plan() == CommandResult {
      stdout: """
        Change  From  To  People served
        East     14°  2°            440
        West      2°  8°            750

        Antenna      Beam  Tilt  Near edge  Center     Far edge        Width
        West     65° x 6°    8°      154 m   213 m        343 m        275 m
        East     65° x 6°    2°      343 m   859 m  off the map  off the map

                                    Before   After
        People served                  360     750
        Lost to interference             0       0
        Signal too weak                390       0
        Required locations covered  0 of 1  1 of 1

        """,
    }
  })
}

test "a tilt that gains a place but no people isn't taken" {
  with_empty_disk(() => {
    masts = [mast("West", east_m: 0, azimuth: 90, power_dbm: 20, tilt: 8)]
    places = [Place { name: "Clinic", east_m: 450 }]
    people = along_middle("300,10,20,0,0,10,300,20,0,0,20,0")
    write_town(lane(masts, places), people)
    expect run_plan() == CommandResult {
      exit_code: 1,
      stderr: "tilt: these required places aren't covered: Clinic\n",
      stdout: """
        No change serves more people with every required location covered.

        Antenna      Beam  Tilt  Near edge  Center  Far edge  Width
        West     65° x 6°    8°      154 m   213 m     343 m  275 m

                                    Before   After
        People served                  330     330
        Lost to interference             0       0
        Signal too weak                350     350
        Required locations covered  0 of 1  0 of 1

        """,
    }
  })
}

test "places in one cell are each counted, and are named as given, in the scene's order" {
  with_empty_disk(() => {
    // At 5° the antenna covers 100 people at 350 m, and at 8° only 10 at 150 m.
    masts = [mast("West", east_m: 0, azimuth: 90, power_dbm: 15, tilt: 2)]
    places = [
      Place { name: "Zoo", east_m: 1150 },
      Place { name: "St Mary’s", east_m: 350 },
      Place { name: "School", east_m: 150 },
      Place { name: "Łódź", east_m: 1150 },
      Place { name: "Gym", east_m: 160 },
    ]

    people = along_middle("0,10,0,100,0,0,0,0,0,0,0,0")
    write_town(lane(masts, places), people)
    result = run_plan()
    expect result.stderr == "tilt: these required places aren't covered: Zoo, St Mary’s, Łódź\n"
    expect result.stdout.ends_with("0 of 5  2 of 5\n")
  })
}
