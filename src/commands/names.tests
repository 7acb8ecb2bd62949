// How names get into `plan`'s report and files.
import server/scenarios { CommandResult, read_file, read_file_bytes, write_file }
import ./inputs { Place, along_middle, lane, mast, write_town }
import /src/main { output_names, run_plan, with_empty_disk }
import /src/samples { csv_of }

with scenarios

const byte_order_mark = "\u{feff}"

test "the report and tilts.csv keep names as they were given" {
  with_empty_disk(() => {
    masts = [
      mast("Bjørnstraße", east_m: 0, azimuth: 90, power_dbm: 30, tilt: 5),
      mast("Łódź – Œuvre", east_m: 1200, azimuth: 270, power_dbm: 10, tilt: 5),
    ]

    places = [Place { name: "St Mary’s", east_m: 150 }]
    people = along_middle("50,10,100,10,300,100,300,100,100,50,0,300")
    write_town(lane(masts, places), people)
    expect run_plan() == CommandResult {
      stdout: """
        Change        From  To  People served
        Bjørnstraße     5°  2°          1,370
        Łódź – Œuvre    5°  2°          1,420

        Antenna           Beam  Tilt  Near edge  Center     Far edge        Width
        Bjørnstraße   65° x 6°    2°      343 m   859 m  off the map  off the map
        Łódź – Œuvre  65° x 6°    2°      343 m   859 m  off the map  off the map

                                    Before   After
        People served                1,270   1,420
        Lost to interference             0       0
        Signal too weak                150       0
        Required locations covered  1 of 1  1 of 1

        """,
    }

    expect read_file("maps/tilts.csv") is some(csv)
      and csv.contains("\n1,Bjørnstraße,")
      and csv.contains("\n2,Łódź – Œuvre,")
  })
}

test "tilts.csv is marked as UTF-8, so that Excel reads Zürich properly" {
  with_empty_disk(() => {
    masts = [
      mast("Zürich", east_m: 20, height_m: 20, azimuth: 90, power_dbm: 40, tilt: 2),
      mast("East", east_m: 1180, height_m: 20, azimuth: 270, power_dbm: 43, tilt: 14),
    ]

    write_town(lane(masts), """
      100,50,0,10,20,0,50,10,50,100,0,0
      0,10,0,0,100,0,10,0,0,20,10,100
      100,0,0,50,10,50,50,100,0,100,50,0
      """)

    write_file("heights", csv_of(12, 3, (_, row) => if row == 0 { 6 } else { 0 }))
    expect run_plan() == CommandResult {
      stdout: """
        Change  From   To  People served
        Zürich    2°   5°          1,100
        East     14°   2°          1,120
        Zürich    5°  11°          1,150

        Antenna      Beam  Tilt  Near edge  Center     Far edge        Width
        Zürich   65° x 6°   11°       80 m   103 m        142 m        122 m
        East     65° x 6°    2°      229 m   573 m  off the map  off the map

                                    Before   After
        People served                  950   1,150
        Lost to interference           200       0
        Signal too weak                  0       0
        Required locations covered  0 of 0  0 of 0

        """,
    }

    expect read_file_bytes("maps/tilts.csv") is some(csv)
      and csv.starts_with("{byte_order_mark}number,antenna,")
      and csv.contains("\n1,Zürich,2.00,11.00,")
  })
}

test "just a file with a character outside ASCII begins with a byte order mark" {
  with_empty_disk(() => {
    // One name ends in the character: either antenna's, or the place's, which is in no file.
    (owner, last) = (each(0..3), each("~", "¡", "ü", "u\u{308}", "’", "東", "📡"))
    names = List.filled_by(3, i => if i == owner { "N{i}{last}" } else { "N{i}" })
    masts = [
      mast(names[0], east_m: 0, azimuth: 90, power_dbm: 30, tilt: 5),
      mast(names[1], east_m: 1200, azimuth: 270, power_dbm: 10, tilt: 5),
    ]

    places = [Place { name: names[2], east_m: 150 }]
    people = along_middle("50,10,100,10,300,100,300,100,100,50,0,300")
    write_town(lane(masts, places), people)
    result = run_plan()
    expect result.exit_code == 0 and not result.stdout.contains(byte_order_mark)

    for name in output_names() {
      file = read_file_bytes("maps/{name}") else panic("every file is written")
      rest = file.strip_prefix(byte_order_mark) else file[..]
      needs_mark = name.ends_with(".csv") and not rest.is_ascii()
      expect file.starts_with(byte_order_mark) == needs_mark
      expect needs_mark == (name == "tilts.csv" and owner < 2 and last != "~")
    }
  })
}
