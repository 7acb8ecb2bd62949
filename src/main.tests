// These tests run the real main on a simulated machine.
import vectors { vec2 }
import server/scenarios { CommandResult, read_file, read_file_bytes, run_command, write_file }
import /test/map_reader { Reader }
import ./inputs {
  Antenna, Mast, Model, Place, Radio, Site, SpillRules, along_middle, lane, mast, only_sector,
  write_site, write_town,
}
import ./samples { csv_of }

// Two masts that face each other along a flat street, which is 1,200 m by 200 m.
const street: Str = embed "../test/data/street.json"

fn with_street(scene: fn()) {
  heights = csv_of(12, 2, (_, _) => 0)
  people = csv_of(12, 2, (column, _) => if column < 6 { 10 } else { 100 })
  scenarios.run(
    main,
    autostart: false,
    files: [("scene", street), ("heights", heights), ("people", people)],
    scene,
  )
}

fn with_empty_disk(scene: fn()) { scenarios.run(main, autostart: false, scene) }

fn run_beams() -> CommandResult { run_command("beams scene heights") }

fn run_plan() -> CommandResult { run_command("plan scene heights people --out maps") }

fn refused(message: Str) -> CommandResult {
  CommandResult { exit_code: 2, stderr: "tilt: {message}\n" }
}

test "beams prints where each beam lands" with scenarios {
  with_street(() => {
    expect run_beams() == CommandResult {
      stdout: """
        Antenna      Beam  Tilt  Near edge       Center     Far edge        Width
        West     65° x 8°    0°      429 m  off the map  off the map  off the map
        East     65° x 8°   12°      105 m        141 m        213 m        184 m

        """,
    }
  })
}

// A model that can be tilted by quarters of a degree.
fn model(horizontal_width: Int, vertical_width: Int) -> Model {
  Model { horizontal_width, vertical_width, min_tilt: 0, max_tilt: 14, tilt_step: 0.25 }
}

test "a hill that stops one edge early doesn't add the beam's length to its width" with scenarios {
  with_empty_disk(() => {
    spot = mast("Spot", east_m: 50, north_m: 250, azimuth: 90, tilt: 1.25)
    site = Site { models: only_sector(model(10, 2)), masts: [spot] }
    write_site(site, csv_of(16, 5, (column, row) => if column == 5 and row < 2 { 60 } else { 0 }))
    expect run_beams() == CommandResult {
      stdout: """
        Antenna      Beam   Tilt  Near edge   Center     Far edge  Width
        Spot     10° x 2°  1.25°      764 m  1,375 m  off the map  162 m

        """,
    }

    write_site(site, csv_of(16, 5, (_, _) => 0))
    expect run_beams().stdout.ends_with(" 241 m\n")
  })
}

test "on a slope, a width is measured at right angles to the azimuth" with scenarios {
  with_empty_disk(() => {
    antennas: List<Antenna> = [
      Antenna { name: "Along", azimuth: 0, tilt: 8 },
      Antenna { name: "Uphill", azimuth: 90, tilt: 8 },
      Antenna { name: "Slant", azimuth: 215, tilt: 9 },
      Antenna { name: "Away", azimuth: 180, tilt: 3 },
    ]

    sectors = Mast { east_m: 600, north_m: 600, height_m: 30, antennas }
    slope = csv_of(12, 12, (column, _) => 5 * column)
    write_site(Site { models: only_sector(model(65, 7)), masts: [sectors] }, slope)
    expect run_beams() == CommandResult {
      stdout: """
        Antenna      Beam  Tilt  Near edge  Center     Far edge        Width
        Along    65° x 7°    8°      147 m   213 m        381 m        290 m
        Uphill   65° x 7°    8°      118 m   157 m        233 m        203 m
        Slant    65° x 7°    9°      155 m   231 m        444 m        311 m
        Away     65° x 7°    3°      263 m   572 m  off the map  off the map

        """,
    }
  })
}

test "a beam that's wider than 180° is measured from one side of a valley to the other"
    with scenarios {
  with_empty_disk(() => {
    antennas: List<Antenna> = [
      Antenna { name: "Wide", model: "wide", azimuth: 0, tilt: 10 },
      Antenna { name: "Sector", azimuth: 20, tilt: 10 },
    ]

    site = Site {
      models: Map.of_pairs([("sector", model(65, 7)), ("wide", model(240, 10))]),
      masts: [Mast { east_m: 430, north_m: 450, height_m: 20, antennas }],
    }

    write_site(site, "80,40,10,0,0,0,0,30,90\n".repeat(9))
    expect run_beams() == CommandResult {
      stdout: """
        Antenna        Beam  Tilt  Near edge  Center  Far edge  Width
        Wide     240° x 10°   10°       75 m   113 m     229 m  500 m
        Sector     65° x 7°   10°       83 m   113 m     176 m  147 m

        """,
    }
  })
}

test "a bad input is reported with its file's name" with scenarios {
  with_street(() => {
    write_file("holes", "1,-9999")
    write_file("small", "1,1")
    expect run_command("beams nothing heights") == refused("nothing: no such file or folder")
    expect run_command("beams scene holes")
      == refused("holes: line 1, column 2: expected a height from -500 to 9000 meters")
    expect run_command("beams scene small")
      == refused("scene: East is off the map, which is 200 m by 100 m")
    expect run_command("beams scene").exit_code == 2
  })
}

test "plan prints its changes, and writes the tilts and each location's antenna" with scenarios {
  with_street(() => {
    expect run_plan() == CommandResult {
      stdout: """
        Change  From  To  People served
        West      0°  6°          1,320

        Antenna      Beam  Tilt  Near edge  Center  Far edge        Width
        West     65° x 8°    6°      170 m   285 m     859 m  off the map
        East     65° x 8°   12°      105 m   141 m     213 m        184 m

                                    Before   After
        People served                1,120   1,320
        Lost to interference           200       0
        Signal too weak                  0       0
        Required locations covered  0 of 0  0 of 0

        """,
    }

    expect read_file("maps/tilts.csv") == """
      number,antenna,tilt_before,tilt_after,served_before,served_after
      1,West,0.00,6.00,520,520
      2,East,12.00,12.00,600,800

      """
    expect read_file("maps/before.csv") == "1,1,1,1,1,1,1,1,0,2,2,2\n".repeat(2)
    expect read_file("maps/after.csv") == "1,1,1,1,1,1,1,1,2,2,2,2\n".repeat(2)
  })
}

test "a required place that can't be covered stops no change, but exits with 1" with scenarios {
  with_street(() => {
    place = `"required": [{"name": "Clinic", "east_m": 650, "north_m": 50}]`
    write_file(
      "scene",
      street.replace(`"required": []`, `"radio": {"min_signal_dbm": -50}, ` + place),
    )
    result = run_plan()
    expect result.exit_code == 1
    expect result.stderr == "tilt: these required places aren't covered: Clinic\n"
    expect result.stdout.lines()[1] == "West      0°  6°            220"
    expect read_file("maps/before.csv") is some(before)
      and read_file("maps/after.csv") is some(after)
      and after != before
  })
}

test "plan refuses grids that differ, and outputs that it can't or mustn't write" with scenarios {
  with_street(() => {
    write_file("turned", csv_of(2, 12, (_, _) => 1))
    expect run_command("plan scene heights turned --out maps")
      == refused("turned: it's 2 by 12, but the heights are 12 by 2")

    write_file("after.csv", csv_of(12, 2, (_, _) => 1))
    expect run_command("plan scene heights after.csv --out .")
      == refused("after.csv: the output would overwrite it")
    expect read_file("before.csv") is none

    expect run_command("plan scene heights people --out scene").exit_code == 3
  })
}

test "draw takes an antenna's name, and any tilt that the antenna allows" with scenarios {
  with_street(() => {
    expect run_command("draw scene heights East --out own.png") == CommandResult {}
    expect run_command("draw scene heights East --tilt 4 --out other.png") == CommandResult {}
    expect read_file_bytes("own.png") is some(own)
      and read_file_bytes("other.png") is some(other)
      and own != other

    expect run_command("draw scene heights East --tilt 5 --out x.png")
      == refused("scene: East: the tilt must be 0° to 12° in steps of 2°")
    expect run_command("draw scene heights North --out x.png")
      == refused("scene: there's no antenna named North")
    expect run_command("draw scene heights East --out heights")
      == refused("heights: the output would overwrite it")
  })
}

test "the antennas go on taking turns past a place that stays uncovered" with scenarios {
  with_empty_disk(() => {
    masts = [
      mast("West", east_m: 0, azimuth: 90, power_dbm: 15, tilt: 14),
      mast("East", east_m: 1200, azimuth: 270, power_dbm: 20, tilt: 2),
    ]

    places = [Place { name: "Clinic", east_m: 450 }]
    people = along_middle("100,0,300,50,0,50,0,20,10,50,10,50")
    write_town(lane(masts, places), people)
    expect run_plan() == CommandResult {
      exit_code: 1,
      stderr: "tilt: these required places aren't covered: Clinic\n",
      stdout: """
        Change  From  To  People served
        West     14°  5°            580
        East      2°  5°            590

        Antenna      Beam  Tilt  Near edge  Center  Far edge        Width
        West     65° x 6°    5°      213 m   343 m     859 m  off the map
        East     65° x 6°    5°      213 m   343 m     859 m  off the map

                                    Before   After
        People served                  230     590
        Lost to interference             0       0
        Signal too weak                410      50
        Required locations covered  0 of 1  0 of 1

        """,
    }
  })
}

test "a covered place isn't traded for another, even for many more people" with scenarios {
  with_empty_disk(() => {
    masts = [mast("West", east_m: 0, azimuth: 90, power_dbm: 15, tilt: 11)]
    places = [Place { name: "Clinic", east_m: 150 }, Place { name: "School", east_m: 350 }]
    people = along_middle("20,10,10,300,50,0,20,50,300,10,20,20")
    write_town(lane(masts, places), people)
    expect run_plan() == CommandResult {
      exit_code: 1,
      stderr: "tilt: these required places aren't covered: School\n",
      stdout: """
        Change  From  To  People served
        West     11°  8°             40

        Antenna      Beam  Tilt  Near edge  Center  Far edge  Width
        West     65° x 6°    8°      154 m   213 m     343 m  275 m

                                    Before   After
        People served                   30      40
        Lost to interference             0       0
        Signal too weak                780     770
        Required locations covered  1 of 2  1 of 2

        """,
    }
  })
}

test "a tilt that covers more places is taken before one that serves more people" with scenarios {
  with_empty_disk(() => {
    masts = [mast("West", east_m: 0, azimuth: 90, power_dbm: 15, tilt: 2)]
    places = [Place { name: "Clinic", east_m: 150 }, Place { name: "School", east_m: 650 }]
    people = along_middle("10,0,20,100,0,0,300,50,0,10,50,0")
    write_town(lane(masts, places), people)
    expect run_plan() == CommandResult {
      exit_code: 1,
      stderr: "tilt: these required places aren't covered: School\n",
      stdout: """
        Change  From  To  People served
        West      2°  8°             30

        Antenna      Beam  Tilt  Near edge  Center  Far edge  Width
        West     65° x 6°    8°      154 m   213 m     343 m  275 m

                                    Before   After
        People served                   10      30
        Lost to interference             0       0
        Signal too weak                530     510
        Required locations covered  0 of 2  1 of 2

        """,
    }
  })
}

test "a place that an earlier change gained is kept" with scenarios {
  with_empty_disk(() => {
    masts = [
      mast("West", east_m: 0, azimuth: 90, power_dbm: 15, tilt: 2),
      mast("East", east_m: 1200, azimuth: 270, power_dbm: 30, tilt: 8),
    ]

    places = [Place { name: "Clinic", east_m: 150 }, Place { name: "School", east_m: 350 }]
    people = along_middle("50,0,20,20,50,0,0,20,300,20,300,10")
    write_town(lane(masts, places), people)
    expect run_plan() == CommandResult {
      exit_code: 1,
      stderr: "tilt: these required places aren't covered: Clinic\n",
      stdout: """
        Change  From  To  People served
        West      2°  5°            740

        Antenna      Beam  Tilt  Near edge  Center  Far edge        Width
        West     65° x 6°    5°      213 m   343 m     859 m  off the map
        East     65° x 6°    8°      154 m   213 m     343 m        275 m

                                    Before   After
        People served                  700     740
        Lost to interference             0       0
        Signal too weak                 90      50
        Required locations covered  0 of 2  1 of 2

        """,
    }
  })
}

test "two changes may cover the places between them" with scenarios {
  with_empty_disk(() => {
    masts = [
      mast("West", east_m: 0, azimuth: 90, power_dbm: 20, tilt: 11),
      mast("East", east_m: 1200, azimuth: 270, power_dbm: 20, tilt: 14),
    ]

    places = [Place { name: "Clinic", east_m: 450 }, Place { name: "School", east_m: 850 }]
    people = along_middle("10,0,0,300,300,10,0,0,50,100,0,0")
    write_town(lane(masts, places), people)
    expect run_plan() == CommandResult {
      stdout: """
        Change  From  To  People served
        West     11°  5°            610
        East     14°  8°            760

        Antenna      Beam  Tilt  Near edge  Center  Far edge        Width
        West     65° x 6°    5°      213 m   343 m     859 m  off the map
        East     65° x 6°    8°      154 m   213 m     343 m        275 m

                                    Before   After
        People served                   10     760
        Lost to interference             0       0
        Signal too weak                760      10
        Required locations covered  0 of 2  2 of 2

        """,
    }
  })
}

test "an antenna that can cover every place at once goes first" with scenarios {
  with_empty_disk(() => {
    masts = [
      mast("West", east_m: 0, azimuth: 90, power_dbm: 15, tilt: 2),
      mast("East", east_m: 1200, azimuth: 270, power_dbm: 30, tilt: 14),
    ]

    places = [Place { name: "Clinic", east_m: 450 }]
    people = along_middle("300,10,300,50,10,10,0,0,10,10,50,0")
    write_town(lane(masts, places), people)
    expect run_plan() == CommandResult {
      stdout: """
        Change  From  To  People served
        East     14°  2°            440
        West      2°  8°            750

        Antenna      Beam  Tilt  Near edge  Center     Far edge        Width
        West     65° x 6°    8°      154 m   213 m        343 m        275 m
        East     65° x 6°    2°      343 m   859 m  off the map  off the map

                                    Before   After
        People served                  360     750
        Lost to interference             0       0
        Signal too weak                390       0
        Required locations covered  0 of 1  1 of 1

        """,
    }
  })
}

test "a tilt that gains a place but no people isn't taken" with scenarios {
  with_empty_disk(() => {
    masts = [mast("West", east_m: 0, azimuth: 90, power_dbm: 20, tilt: 8)]
    places = [Place { name: "Clinic", east_m: 450 }]
    people = along_middle("300,10,20,0,0,10,300,20,0,0,20,0")
    write_town(lane(masts, places), people)
    expect run_plan() == CommandResult {
      exit_code: 1,
      stderr: "tilt: these required places aren't covered: Clinic\n",
      stdout: """
        No change serves more people with every required location covered.

        Antenna      Beam  Tilt  Near edge  Center  Far edge  Width
        West     65° x 6°    8°      154 m   213 m     343 m  275 m

                                    Before   After
        People served                  330     330
        Lost to interference             0       0
        Signal too weak                350     350
        Required locations covered  0 of 1  0 of 1

        """,
    }
  })
}

test "the report and tilts.csv keep names as they were given" with scenarios {
  with_empty_disk(() => {
    masts = [
      mast("Bjørnstraße", east_m: 0, azimuth: 90, power_dbm: 30, tilt: 5),
      mast("Łódź – Œuvre", east_m: 1200, azimuth: 270, power_dbm: 10, tilt: 5),
    ]

    places = [Place { name: "St Mary’s", east_m: 150 }]
    people = along_middle("50,10,100,10,300,100,300,100,100,50,0,300")
    write_town(lane(masts, places), people)
    expect run_plan() == CommandResult {
      stdout: """
        Change        From  To  People served
        Bjørnstraße     5°  2°          1,370
        Łódź – Œuvre    5°  2°          1,420

        Antenna           Beam  Tilt  Near edge  Center     Far edge        Width
        Bjørnstraße   65° x 6°    2°      343 m   859 m  off the map  off the map
        Łódź – Œuvre  65° x 6°    2°      343 m   859 m  off the map  off the map

                                    Before   After
        People served                1,270   1,420
        Lost to interference             0       0
        Signal too weak                150       0
        Required locations covered  1 of 1  1 of 1

        """,
    }

    expect read_file("maps/tilts.csv") is some(csv)
      and csv.contains("\n1,Bjørnstraße,")
      and csv.contains("\n2,Łódź – Œuvre,")
  })
}

const byte_order_mark = "\u{feff}"

test "tilts.csv is marked as UTF-8, so that Excel reads Zürich properly" with scenarios {
  with_empty_disk(() => {
    masts = [
      mast("Zürich", east_m: 20, height_m: 20, azimuth: 90, power_dbm: 40, tilt: 2),
      mast("East", east_m: 1180, height_m: 20, azimuth: 270, power_dbm: 43, tilt: 14),
    ]

    write_town(lane(masts), """
      100,50,0,10,20,0,50,10,50,100,0,0
      0,10,0,0,100,0,10,0,0,20,10,100
      100,0,0,50,10,50,50,100,0,100,50,0
      """)

    write_file("heights", csv_of(12, 3, (_, row) => if row == 0 { 6 } else { 0 }))
    expect run_plan() == CommandResult {
      stdout: """
        Change  From   To  People served
        Zürich    2°   5°          1,100
        East     14°   2°          1,120
        Zürich    5°  11°          1,150

        Antenna      Beam  Tilt  Near edge  Center     Far edge        Width
        Zürich   65° x 6°   11°       80 m   103 m        142 m        122 m
        East     65° x 6°    2°      229 m   573 m  off the map  off the map

                                    Before   After
        People served                  950   1,150
        Lost to interference           200       0
        Signal too weak                  0       0
        Required locations covered  0 of 0  0 of 0

        """,
    }

    expect read_file_bytes("maps/tilts.csv") is some(csv)
      and csv.starts_with("{byte_order_mark}number,antenna,")
      and csv.contains("\n1,Zürich,2.00,11.00,")
  })
}

test "just a file with a character outside ASCII begins with a byte order mark" with scenarios {
  with_empty_disk(() => {
    // One name ends in the character: either antenna's, or the place's, which is in no file.
    (owner, last) = (each(0..3), each("~", "¡", "ü", "u\u{308}", "’", "東", "📡"))
    names = List.filled_by(3, i => if i == owner { "N{i}{last}" } else { "N{i}" })
    masts = [
      mast(names[0], east_m: 0, azimuth: 90, power_dbm: 30, tilt: 5),
      mast(names[1], east_m: 1200, azimuth: 270, power_dbm: 10, tilt: 5),
    ]

    places = [Place { name: names[2], east_m: 150 }]
    people = along_middle("50,10,100,10,300,100,300,100,100,50,0,300")
    write_town(lane(masts, places), people)
    result = run_plan()
    expect result.exit_code == 0 and not result.stdout.contains(byte_order_mark)

    for output in Output.all {
      file = read_file_bytes("maps/{output.file_name}") else panic("every file is written")
      rest = file.strip_prefix(byte_order_mark) else file[..]
      needs_mark = output.file_name.ends_with(".csv") and not rest.is_ascii()
      expect file.starts_with(byte_order_mark) == needs_mark
      expect needs_mark == (output == :tilts and owner < 2 and last != "~")
    }
  })
}

test "places in one cell are each counted, and are named as given, in the scene's order"
    with scenarios {
  with_empty_disk(() => {
    // At 5° the antenna covers 100 people at 350 m, and at 8° only 10 at 150 m.
    masts = [mast("West", east_m: 0, azimuth: 90, power_dbm: 15, tilt: 2)]
    places = [
      Place { name: "Zoo", east_m: 1150 },
      Place { name: "St Mary’s", east_m: 350 },
      Place { name: "School", east_m: 150 },
      Place { name: "Łódź", east_m: 1150 },
      Place { name: "Gym", east_m: 160 },
    ]

    people = along_middle("0,10,0,100,0,0,0,0,0,0,0,0")
    write_town(lane(masts, places), people)
    result = run_plan()
    expect result.stderr == "tilt: these required places aren't covered: Zoo, St Mary’s, Łódź\n"
    expect result.stdout.ends_with("0 of 5  2 of 5\n")
  })
}

test "with no limit, spill is shown and stops no change" with scenarios {
  with_empty_disk(() => {
    masts = [
      mast("West", east_m: 0, azimuth: 90, power_dbm: 40, tilt: 8),
      mast("East", east_m: 1200, azimuth: 270, power_dbm: 20, tilt: 5),
    ]

    people = along_middle("100,300,50,100,50,100,300,100,0,10,300,0")
    write_town(lane(masts, spill: SpillRules {}), people)
    expect run_plan() == CommandResult {
      stdout: """
        Change  From  To  People served
        West      8°  2°          1,400
        East      5°  2°          1,410

        Antenna      Beam  Tilt  Near edge  Center     Far edge        Width
        West     65° x 6°    2°      343 m   859 m  off the map  off the map
        East     65° x 6°    2°      343 m   859 m  off the map  off the map

                                    Before   After
        People served                1,310   1,410
        Lost to interference           100       0
        Signal too weak                  0       0
        Required locations covered  0 of 0  0 of 0
        Served by spill                300     710

        Spill  Limit  Before  After
        West    none     300    710
        East    none       0      0

        """,
    }

    expect read_file("maps/tilts.csv") == """
      number,antenna,tilt_before,tilt_after,served_before,served_after,max_spill,spill_before,spill_after
      1,West,8.00,2.00,1000,1410,,300,710
      2,East,5.00,2.00,310,0,,0,0

      """
  })
}

test "an antenna's limit is refused in a scene without spill" with scenarios {
  with_empty_disk(() => {
    masts = [
      mast("West", east_m: 0, azimuth: 90, power_dbm: 40, tilt: 5, max_spill: 0),
      mast("East", east_m: 1200, azimuth: 270, power_dbm: 30, tilt: 5),
    ]

    people = along_middle("100,300,0,50,300,100,10,10,0,300,10,100")
    write_town(lane(masts), people)
    result = run_plan()
    expect result == refused("scene: West has a max_spill, but the scene has no spill")
    expect run_beams() == result
    expect run_command("draw scene heights West --out beam.png") == result
  })
}

test "beams and draw show the same with spill as without" with scenarios {
  with_street(() => {
    write_file("limited", street.replace(`"required": []`, `"spill": {"max_spill": 0}`))
    expect run_command("beams limited heights") == run_beams()
    expect run_command("draw limited heights East --out limited.png") == CommandResult {}
    expect run_command("draw scene heights East --out plain.png") == CommandResult {}
    expect read_file_bytes("limited.png") == read_file_bytes("plain.png")
  })
}

// Each antenna's beam passes over its own cell and lands in the other's. Nothing reaches the
// clinic.
test "uncovered places get a line, and then the antennas that are over their limits"
    with scenarios {
  with_empty_disk(() => {
    masts = [
      mast("Zoo", east_m: 0, azimuth: 90, power_dbm: 20, tilt: 11),
      mast("Ark", east_m: 200, azimuth: 270, power_dbm: 20, tilt: 11),
    ]

    places = [Place { name: "Clinic", east_m: 1150 }]
    people = along_middle("1234,2,0,0,0,0,0,0,0,0,0,0")
    write_town(lane(masts, places, spill: SpillRules { max_spill: 1 }), people)
    result = run_plan()
    expect result.exit_code == 1
    expect result.stderr == """
      tilt: these required places aren't covered: Clinic
      tilt: these antennas spill over their limits: Zoo, Ark

      """
    expect result.stdout.starts_with(
      "No change serves more people without losing a required location or spilling too much.\n"
    )
    expect result.stdout.ends_with("""
      Served by spill              1,236   1,236

      Spill  Limit  Before  After
      Zoo        1       2      2
      Ark        1   1,234  1,234

      """)
  })
}

test "an antenna may spill right up to its limit" with scenarios {
  with_empty_disk(() => {
    masts = [
      mast("West", east_m: 0, azimuth: 90, power_dbm: 40, tilt: 8),
      mast("East", east_m: 1200, azimuth: 270, power_dbm: 30, tilt: 5),
    ]

    people = along_middle("0,50,100,50,300,100,300,100,10,100,0,300")
    write_town(lane(masts, spill: SpillRules { max_spill: 300 }), people)
    expect run_plan() == CommandResult {
      stdout: """
        Change  From  To  People served
        West      8°  5°          1,310

        Antenna      Beam  Tilt  Near edge  Center  Far edge        Width
        West     65° x 6°    5°      213 m   343 m     859 m  off the map
        East     65° x 6°    5°      213 m   343 m     859 m  off the map

                                    Before   After
        People served                1,110   1,310
        Lost to interference           300     100
        Signal too weak                  0       0
        Required locations covered  0 of 0  0 of 0
        Served by spill                  0     300

        Spill  Limit  Before  After
        West     300       0    300
        East     300       0      0

        """,
    }
  })
}

test "a turn that would spill too much may be made after another antenna's" with scenarios {
  with_empty_disk(() => {
    masts = [
      mast("West", east_m: 0, azimuth: 90, power_dbm: 40, tilt: 11),
      mast("East", east_m: 1200, azimuth: 270, power_dbm: 30, tilt: 11),
    ]

    people = along_middle("10,300,10,10,50,300,10,100,0,50,10,100")
    write_town(lane(masts, spill: SpillRules { max_spill: 100 }), people)
    expect run_plan() == CommandResult {
      stdout: """
        Change  From  To  People served
        East     11°  8°            650
        West     11°  8°            850
        East      8°  5°            940

        Antenna      Beam  Tilt  Near edge  Center  Far edge        Width
        West     65° x 6°    8°      154 m   213 m     343 m        275 m
        East     65° x 6°    5°      213 m   343 m     859 m  off the map

                                    Before   After
        People served                  540     940
        Lost to interference             0      10
        Signal too weak                410       0
        Required locations covered  0 of 0  0 of 0
        Served by spill                  0       0

        Spill  Limit  Before  After
        West     100       0      0
        East     100       0      0

        """,
    }
  })
}

test "cells overlap, and a mast without antennas has none" with scenarios {
  with_empty_disk(() => {
    masts = [
      mast("West", east_m: 0, azimuth: 90, power_dbm: 40, tilt: 8),
      mast("East", east_m: 1200, azimuth: 270, power_dbm: 30, tilt: 5),
      Mast { east_m: 500, north_m: 150, height_m: 30, antennas: [] },
    ]

    people = along_middle("0,50,100,50,50,50,100,10,10,10,100,0")
    write_town(lane(masts, spill: SpillRules { overlap_m: 100, max_spill: 0 }), people)
    expect run_plan() == CommandResult {
      stdout: """
        Change  From  To  People served
        West      8°  5°            520

        Antenna      Beam  Tilt  Near edge  Center  Far edge        Width
        West     65° x 6°    5°      213 m   343 m     859 m  off the map
        East     65° x 6°    5°      213 m   343 m     859 m  off the map

                                    Before   After
        People served                  430     520
        Lost to interference           100      10
        Signal too weak                  0       0
        Required locations covered  0 of 0  0 of 0
        Served by spill                  0       0

        Spill  Limit  Before  After
        West       0       0      0
        East       0       0      0

        """,
    }
  })
}

test "an antenna may start over its limit, and another's turn may cut its excess" with scenarios {
  with_empty_disk(() => {
    masts = [
      mast("West", east_m: 0, azimuth: 90, power_dbm: 40, tilt: 8),
      mast("East", east_m: 1200, azimuth: 270, power_dbm: 20, tilt: 14),
    ]

    people = along_middle("100,0,100,10,50,0,300,50,0,100,100,300")
    write_town(lane(masts, spill: SpillRules { max_spill: 0 }), people)
    expect run_plan() == CommandResult {
      exit_code: 1,
      stderr: "tilt: these antennas spill over their limits: West\n",
      stdout: """
        Change  From  To  People served
        East     14°  5°          1,060

        Antenna      Beam  Tilt  Near edge  Center  Far edge        Width
        West     65° x 6°    8°      154 m   213 m     343 m        275 m
        East     65° x 6°    5°      213 m   343 m     859 m  off the map

                                    Before   After
        People served                1,010   1,060
        Lost to interference             0      50
        Signal too weak                100       0
        Required locations covered  0 of 0  0 of 0
        Served by spill                350     300

        Spill  Limit  Before  After
        West       0     350    300
        East       0       0      0

        """,
    }
  })
}

test "an antenna's own limit counts, and any excess that's left exits with 1" with scenarios {
  with_empty_disk(() => {
    masts = [
      mast("West", east_m: 0, azimuth: 90, power_dbm: 40, tilt: 5, max_spill: 0),
      mast("East", east_m: 1200, azimuth: 270, power_dbm: 30, tilt: 5),
    ]

    people = along_middle("100,300,0,50,300,100,10,10,0,300,10,100")
    write_town(lane(masts, spill: SpillRules { max_spill: 1000 }), people)
    expect run_plan() == CommandResult {
      exit_code: 1,
      stderr: "tilt: these antennas spill over their limits: West\n",
      stdout: """
        No change serves more people without losing a required location or spilling too much.

        Antenna      Beam  Tilt  Near edge  Center  Far edge        Width
        West     65° x 6°    5°      213 m   343 m     859 m  off the map
        East     65° x 6°    5°      213 m   343 m     859 m  off the map

                                    Before   After
        People served                1,270   1,270
        Lost to interference            10      10
        Signal too weak                  0       0
        Required locations covered  0 of 0  0 of 0
        Served by spill                 10      10

        Spill  Limit  Before  After
        West       0      10     10
        East   1,000       0      0

        """,
    }

    expect read_file("maps/tilts.csv") is some(csv)
      and csv.contains(",0,10,10\n")
      and csv.ends_with(",1000,0,0\n")
    expect Output.all.all(output => read_file_bytes("maps/{output.file_name}") is not none)
  })
}

test "a required place is gained while an antenna stays over its limit" with scenarios {
  with_empty_disk(() => {
    masts = [
      mast("West", east_m: 0, height_m: 20, azimuth: 90, power_dbm: 30, tilt: 2),
      mast("East", east_m: 600, azimuth: 270, power_dbm: 40, tilt: 8),
    ]

    places = [
      Place { name: "Clinic", east_m: 1050 },
      Place { name: "School", east_m: 50, north_m: 50 },
    ]

    people = along_middle("0,100,10,100,10,50,50,0,50,10,100,0")
    write_town(lane(masts, places, spill: SpillRules { max_spill: 0 }), people)
    expect run_plan() == CommandResult {
      exit_code: 1,
      stderr: """
        tilt: these required places aren't covered: Clinic
        tilt: these antennas spill over their limits: East

        """,
      stdout: """
        Change  From   To  People served
        West      2°  14°            280
        East      8°  11°            380

        Antenna      Beam  Tilt  Near edge  Center  Far edge  Width
        West     65° x 6°   14°       65 m    80 m     103 m  105 m
        East     65° x 6°   11°      120 m   154 m     213 m  200 m

                                    Before   After
        People served                  270     380
        Lost to interference           110       0
        Signal too weak                100     100
        Required locations covered  0 of 2  1 of 2
        Served by spill                 10      10

        Spill  Limit  Before  After
        West       0       0      0
        East       0      10     10

        """,
    }
  })
}

// Plans the lane with `--fold`, which has to alter nothing but the table of changes.
fn plan_folded() -> CommandResult {
  unfolded = run_plan()
  folded = run_command("plan scene heights people --out folded --fold")
  expect folded.exit_code == unfolded.exit_code and folded.stderr == unfolded.stderr
  expect folded.stdout.cut_text("\n\n").1 == unfolded.stdout.cut_text("\n\n").1
  for output in Output.all {
    expect read_file_bytes("folded/{output.file_name}") is some(bytes)
      and read_file_bytes("maps/{output.file_name}") == bytes
  }

  folded
}

test "--fold takes an antenna straight to its final tilt, and counts the people again"
    with scenarios {
  with_empty_disk(() => {
    masts = [
      mast("West", east_m: 20, height_m: 20, azimuth: 90, power_dbm: 40, tilt: 2),
      mast("East", east_m: 1180, height_m: 20, azimuth: 270, power_dbm: 43, tilt: 14),
    ]

    write_town(lane(masts), """
      100,50,0,10,20,0,50,10,50,100,0,0
      0,10,0,0,100,0,10,0,0,20,10,100
      100,0,0,50,10,50,50,100,0,100,50,0
      """)

    expect run_plan() == CommandResult {
      stdout: """
        Change  From  To  People served
        West      2°  5°          1,100
        East     14°  2°          1,120
        West      5°  8°          1,150

        Antenna      Beam  Tilt  Near edge  Center     Far edge        Width
        West     65° x 6°    8°      103 m   142 m        229 m        183 m
        East     65° x 6°    2°      229 m   573 m  off the map  off the map

                                    Before   After
        People served                  950   1,150
        Lost to interference           200       0
        Signal too weak                  0       0
        Required locations covered  0 of 0  0 of 0

        """,
    }

    expect plan_folded() == CommandResult {
      stdout: """
        Change  From  To  People served
        West      2°  8°          1,040
        East     14°  2°          1,150

        Antenna      Beam  Tilt  Near edge  Center     Far edge        Width
        West     65° x 6°    8°      103 m   142 m        229 m        183 m
        East     65° x 6°    2°      229 m   573 m  off the map  off the map

                                    Before   After
        People served                  950   1,150
        Lost to interference           200       0
        Signal too weak                  0       0
        Required locations covered  0 of 0  0 of 0

        """,
    }
  })
}

test "--fold gives three antennas a row each" with scenarios {
  with_empty_disk(() => {
    masts = [
      mast("West", east_m: 20, azimuth: 90, power_dbm: 37, tilt: 2),
      mast("East", east_m: 1180, azimuth: 270, power_dbm: 43, tilt: 2),
      mast("North", east_m: 620, north_m: 290, azimuth: 180, power_dbm: 37, tilt: 2),
    ]

    write_town(lane(masts), """
      100,50,20,0,0,0,0,10,10,0,100,0
      20,0,0,50,100,10,50,10,20,100,10,100
      0,10,0,0,0,50,20,50,0,20,20,0
      """)

    expect plan_folded() == CommandResult {
      stdout: """
        Change  From   To  People served
        West      2°   8°            760
        East      2°  14°            900
        North     2°  14°            930

        Antenna      Beam  Tilt  Near edge  Center  Far edge  Width
        West     65° x 6°    8°      154 m   213 m     343 m  275 m
        East     65° x 6°   14°       98 m   120 m     154 m  158 m
        North    65° x 6°   14°       98 m   120 m     154 m  158 m

                                    Before   After
        People served                  690     930
        Lost to interference           240       0
        Signal too weak                  0       0
        Required locations covered  0 of 0  0 of 0

        """,
    }
  })
}

test "folded rows are in the order of the antennas' first changes" with scenarios {
  with_empty_disk(() => {
    masts = [
      mast("West", east_m: 20, height_m: 20, azimuth: 90, power_dbm: 37, tilt: 2),
      mast("East", east_m: 1180, azimuth: 270, power_dbm: 43, tilt: 14),
      mast("North", east_m: 420, north_m: 290, azimuth: 180, power_dbm: 43, tilt: 8),
    ]

    write_town(lane(masts), """
      0,0,10,0,0,0,20,0,100,10,0,0
      0,0,50,0,20,50,10,0,0,50,100,0
      50,10,0,0,0,0,100,0,10,50,10,20
      """)

    expect plan_folded() == CommandResult {
      stdout: """
        Change  From   To  People served
        West      2°  14°            610
        North     8°  14°            660
        East     14°  11°            670

        Antenna      Beam  Tilt  Near edge  Center  Far edge  Width
        West     65° x 6°   14°       65 m    80 m     103 m  105 m
        East     65° x 6°   11°      120 m   154 m     213 m  200 m
        North    65° x 6°   14°       98 m   120 m     154 m  158 m

                                    Before   After
        People served                  430     670
        Lost to interference           240       0
        Signal too weak                  0       0
        Required locations covered  0 of 0  0 of 0

        """,
    }
  })
}

test "an antenna that ends where it began has no folded row" with scenarios {
  with_empty_disk(() => {
    masts = [
      mast("West", east_m: 20, azimuth: 90, power_dbm: 43, tilt: 5),
      mast("East", east_m: 1180, height_m: 20, azimuth: 270, power_dbm: 43, tilt: 2),
      mast("North", east_m: 620, north_m: 290, azimuth: 120, power_dbm: 43, tilt: 5),
    ]

    write_town(lane(masts), """
      20,0,100,0,50,0,20,20,0,100,0,0
      0,0,20,10,0,100,20,50,0,0,20,0
      100,0,20,0,100,20,50,0,10,0,0,100
      """)

    expect plan_folded() == CommandResult {
      stdout: """
        Change  From   To  People served
        East      2°  11°            810
        North     5°   8°            930

        Antenna      Beam  Tilt  Near edge  Center  Far edge        Width
        West     65° x 6°    5°      213 m   343 m     859 m  off the map
        East     65° x 6°   11°       80 m   103 m     142 m        134 m
        North    65° x 6°    8°      154 m   213 m     343 m  off the map

                                    Before   After
        People served                  510     930
        Lost to interference           420       0
        Signal too weak                  0       0
        Required locations covered  0 of 0  0 of 0

        """,
    }
  })
}

test "with no change, --fold prints the usual line" with scenarios {
  with_empty_disk(() => {
    masts = [
      mast("West", east_m: 20, height_m: 40, azimuth: 90, power_dbm: 40, tilt: 14),
      mast("East", east_m: 1180, height_m: 20, azimuth: 270, power_dbm: 40, tilt: 5),
    ]

    write_town(lane(masts), """
      0,0,10,100,0,10,20,0,20,0,0,50
      0,10,0,0,100,100,10,0,100,100,0,0
      20,20,10,0,0,0,100,0,0,100,0,0
      """)

    expect plan_folded() == CommandResult {
      stdout: """
        No change serves more people with every required location covered.

        Antenna      Beam  Tilt  Near edge  Center  Far edge  Width
        West     65° x 6°   14°      131 m   160 m     206 m  211 m
        East     65° x 6°    5°      142 m   229 m     573 m  292 m

                                    Before   After
        People served                  780     780
        Lost to interference           100     100
        Signal too weak                  0       0
        Required locations covered  0 of 0  0 of 0

        """,
    }
  })
}

test "--fold leaves the spill, the messages and the exit code as they are" with scenarios {
  with_empty_disk(() => {
    masts = [
      mast("West", east_m: 20, azimuth: 90, power_dbm: 37, tilt: 5),
      mast("East", east_m: 1180, height_m: 20, azimuth: 270, power_dbm: 37, tilt: 8),
      mast("North", east_m: 780, north_m: 290, azimuth: 180, power_dbm: 43, tilt: 2),
    ]

    places = [Place { name: "School", east_m: 1150, north_m: 50 }]
    write_town(lane(masts, places, spill: SpillRules {}), """
      50,0,50,10,20,0,100,0,20,50,20,50
      50,0,0,0,100,50,10,10,10,0,0,0
      50,0,100,20,20,100,0,0,0,10,0,0
      """)

    expect plan_folded() == CommandResult {
      exit_code: 1,
      stderr: "tilt: these required places aren't covered: School\n",
      stdout: """
        Change  From   To  People served
        West      5°  14°            850
        East      8°  14°            890

        Antenna      Beam  Tilt    Near edge       Center     Far edge        Width
        West     65° x 6°   14°         98 m        120 m        154 m        158 m
        East     65° x 6°   14°         65 m         80 m        103 m        105 m
        North    65° x 6°    2°  off the map  off the map  off the map  off the map

                                    Before   After
        People served                  820     890
        Lost to interference            80      10
        Signal too weak                  0       0
        Required locations covered  0 of 1  0 of 1
        Served by spill                190      30

        Spill  Limit  Before  After
        West    none     140      0
        East    none      50      0
        North   none       0     30

        """,
    }
  })
}

test "only plan has --fold, and its help describes it" with scenarios {
  with_street(() => {
    expect run_command("plan --help").stdout.contains("--fold        list fewer changes")

    command = each("beams scene heights", "draw scene heights East --out beam.png")
    unknown = run_command("{command} --other")
    expect unknown.exit_code == 2 and unknown.stderr.contains("--other")
    expect run_command("{command} --fold")
      == CommandResult { exit_code: 2, stderr: unknown.stderr.replace("--other", "--fold") }
  })
}

// The rows of the folded table, each with single spaces.
fn folded_rows() -> List<Text> {
  plan_folded().stdout.cut_text("\n\n").0.lines()[1..].map(line => line.words().list().join(" "))
}

test "an antenna keeps two rows if its one would serve no more people" with scenarios {
  with_empty_disk(() => {
    masts = [
      mast("West", east_m: 20, height_m: 20, azimuth: 90, power_dbm: 37, tilt: 5),
      mast("East", east_m: 1180, azimuth: 270, power_dbm: 40, tilt: 5),
      mast("North", east_m: 620, north_m: 290, azimuth: 180, power_dbm: 43, tilt: 11),
    ]

    write_town(lane(masts), """
      0,10,50,100,50,50,0,10,10,10,20,0
      20,10,0,100,0,0,0,10,10,0,100,0
      50,0,0,10,100,10,50,20,100,100,0,0
      """)

    expect folded_rows() == ["West 5° 11° 850", "East 5° 11° 900", "West 11° 2° 980"]
  })
}

test "an antenna keeps two rows if its one would lose a required place" with scenarios {
  with_empty_disk(() => {
    masts = [
      mast("West", east_m: 20, height_m: 20, azimuth: 90, power_dbm: 37, tilt: 14),
      mast("East", east_m: 1180, azimuth: 270, power_dbm: 37, tilt: 2),
      mast("North", east_m: 780, north_m: 290, azimuth: 180, power_dbm: 37, tilt: 2),
    ]

    people = """
      20,20,10,10,100,100,10,0,20,50,0,0
      0,50,50,20,50,0,0,10,50,100,50,0
      50,0,10,100,0,50,0,20,50,0,50,50
      """

    write_town(lane(masts), people)
    expect folded_rows() == ["West 14° 5° 790", "East 2° 14° 1,040", "North 2° 8° 1,090"]

    places = [Place { name: "School", east_m: 550, north_m: 250 }]
    write_town(lane(masts, places), people)
    expect folded_rows()
      == ["West 14° 11° 800", "East 2° 14° 900", "West 11° 5° 1,040", "North 2° 8° 1,090"]
  })
}

test "an antenna keeps two rows if its one would raise an excess" with scenarios {
  with_empty_disk(() => {
    masts = [
      mast("West", east_m: 20, height_m: 20, azimuth: 90, power_dbm: 40, tilt: 5),
      mast("East", east_m: 1180, height_m: 20, azimuth: 270, power_dbm: 43, tilt: 14),
      mast("North", east_m: 420, north_m: 290, height_m: 20, azimuth: 180, power_dbm: 43, tilt: 14),
    ]

    people = """
      100,20,50,100,100,50,0,50,100,0,0,100
      0,100,0,0,20,20,10,0,0,0,0,100
      0,0,20,50,50,100,10,50,50,10,0,50
      """

    write_town(lane(masts, spill: SpillRules {}), people)
    expect folded_rows() == ["West 5° 14° 1,090", "East 14° 5° 1,180", "North 14° 11° 1,290"]

    write_town(lane(masts, spill: SpillRules { max_spill: 100 }), people)
    expect folded_rows()
      == ["West 5° 14° 1,090", "East 14° 11° 1,240", "North 14° 11° 1,260", "East 11° 5° 1,290"]
  })
}

// A model that can't be turned.
fn fixed_at(tilt: F64) -> Model { Model { vertical_width: 7, min_tilt: tilt, max_tilt: tilt } }

fn read_map(name: Str) -> Canvas {
  map_reader.decode(read_file_bytes("maps/{name}.png") else panic("the map was written"))
}

test "an uncovered place isn't hidden by its covered neighbor, and each name has its own state"
    with scenarios {
  with_empty_disk(() => {
    people = csv_of(120, 40, (column, row) => match (column, row) {
      (20, 19) => 70
      (59, 19) => 30
      (100, 19) => 50
      else => 0
    })

    site = Site {
      cell_m: 10,
      radio: Radio { loss_exponent: 3.5 },
      models: only_sector(fixed_at(6)),
      masts: [
        mast("West", east_m: 25, north_m: 205, height_m: 22, azimuth: 90, tilt: 6),
        mast("East", east_m: 1185, north_m: 205, height_m: 22, azimuth: 270, tilt: 6),
      ],
      required: [
        Place { name: "Bank", east_m: 565, north_m: 205 },
        Place { name: "Depot", east_m: 555, north_m: 205 },
      ],
    }

    write_town(site, people)
    expect run_plan() == CommandResult {
      exit_code: 1,
      stderr: "tilt: these required places aren't covered: Bank\n",
      stdout: """
        No change serves more people with every required location covered.

        Antenna      Beam  Tilt  Near edge  Center  Far edge  Width
        West     65° x 7°    6°      131 m   209 m     504 m  268 m
        East     65° x 7°    6°      131 m   209 m     504 m  268 m

                                    Before   After
        People served                  120     120
        Lost to interference            30      30
        Signal too weak                  0       0
        Required locations covered  1 of 2  1 of 2

        """,
    }

    // Bank is at (595, 295), and Depot is 10 pixels to its left.
    for page in ["before", "after"].map(name => read_map(name)) {
      expect page.at(589, 295) == canvas.rgb(0xe0201b) and page.at(600, 295) == page.at(589, 295)
      var reader = Reader(page, 500)
      expect reader.find("Bank (not covered)") is some(bank) and bank.corner.x > 595.0
      expect reader.find("Depot (covered)") is some(depot) and depot.end.x < 585.0
      expect reader.find("1") is not none and reader.find("2") is not none
    }
  })
}

test "two places in one cell can both be read" with scenarios {
  with_empty_disk(() => {
    site = Site {
      cell_m: 1000,
      radio: Radio {},
      models: only_sector(fixed_at(2)),
      masts: [mast("Ridge", east_m: 100, north_m: 1500, height_m: 40, azimuth: 90, tilt: 2)],
      required: [
        Place { name: "Hospital", east_m: 1050, north_m: 1500 },
        Place { name: "School", east_m: 1950, north_m: 1500 },
      ],
    }

    write_town(site, "0,10,20,0\n5,200,40,10\n0,10,0,0\n")
    expect run_plan() == CommandResult {
      stdout: """
        No change serves more people with every required location covered.

        Antenna      Beam  Tilt  Near edge   Center     Far edge    Width
        Ridge    65° x 7°    2°      415 m  1,145 m  off the map  1,460 m

                                    Before   After
        People served                  295     295
        Lost to interference             0       0
        Signal too weak                  0       0
        Required locations covered  2 of 2  2 of 2

        """,
    }

    for page in ["before", "after"].map(name => read_map(name)) {
      var reader = Reader(page, 1000)
      for name in ["Hospital", "School"] {
        expect reader.find(name) is some(found) and found.distance_to(vec2(480.0, 550.0)) < 20.0
      }

      expect reader.find("1") is not none
    }
  })
}
