// These tests run the real main on a simulated machine.
import server/scenarios { CommandResult, read_file, read_file_bytes, run_command, write_file }
import ./samples { csv_of }

// Two masts that face each other along a flat street, which is 1,200 m by 200 m.
const street: Str = embed "../test/data/street.json"

fn with_street(scene: fn()) {
  heights = csv_of(12, 2, (_, _) => 0)
  people = csv_of(12, 2, (column, _) => if column < 6 { 10 } else { 100 })
  scenarios.run(
    main,
    autostart: false,
    files: [("scene", street), ("heights", heights), ("people", people)],
    scene,
  )
}

fn refused(message: Str) -> CommandResult {
  CommandResult { exit_code: 2, stderr: "tilt: {message}\n" }
}

test "beams prints where each beam lands" with scenarios {
  with_street(() => {
    expect run_command("beams scene heights") == CommandResult {
      stdout: """
        Antenna      Beam  Tilt  Near edge       Center     Far edge        Width
        West     65° x 8°    0°      429 m  off the map  off the map  off the map
        East     65° x 8°   12°      105 m        141 m        213 m        184 m

        """,
    }
  })
}

test "a bad input is reported with its file's name" with scenarios {
  with_street(() => {
    write_file("holes", "1,-9999")
    write_file("small", "1,1")
    expect run_command("beams nothing heights") == refused("nothing: no such file or folder")
    expect run_command("beams scene holes")
      == refused("holes: line 1, column 2: expected a height from -500 to 9000 meters")
    expect run_command("beams scene small")
      == refused("scene: East is off the map, which is 200 m by 100 m")
    expect run_command("beams scene").exit_code == 2
  })
}

test "plan prints its changes, and writes the tilts and each location's antenna" with scenarios {
  with_street(() => {
    expect run_command("plan scene heights people --out maps") == CommandResult {
      stdout: """
        Change  From  To  People served
        West      0°  6°          1,320

        Antenna      Beam  Tilt  Near edge  Center  Far edge        Width
        West     65° x 8°    6°      170 m   285 m     859 m  off the map
        East     65° x 8°   12°      105 m   141 m     213 m        184 m

                                    Before   After
        People served                1,120   1,320
        Lost to interference           200       0
        Signal too weak                  0       0
        Required locations covered  0 of 0  0 of 0

        """,
    }

    expect read_file("maps/tilts.csv") == """
      number,antenna,tilt_before,tilt_after,served_before,served_after
      1,West,0.00,6.00,520,520
      2,East,12.00,12.00,600,800

      """
    expect read_file("maps/before.csv") == "1,1,1,1,1,1,1,1,0,2,2,2\n".repeat(2)
    expect read_file("maps/after.csv") == "1,1,1,1,1,1,1,1,2,2,2,2\n".repeat(2)
  })
}

test "a required place that can't be covered stops no change, but exits with 1" with scenarios {
  with_street(() => {
    place = `"required": [{"name": "Clinic", "east_m": 650, "north_m": 50}]`
    write_file(
      "scene",
      street.replace(`"required": []`, `"radio": {"min_signal_dbm": -50}, ` + place),
    )
    result = run_command("plan scene heights people --out maps")
    expect result.exit_code == 1
    expect result.stderr == "tilt: these required places aren't covered: Clinic\n"
    expect result.stdout.lines()[1] == "West      0°  6°            220"
    expect read_file("maps/before.csv") is some(before)
      and read_file("maps/after.csv") is some(after)
      and after != before
  })
}

test "plan refuses grids that differ, and outputs that it can't or mustn't write" with scenarios {
  with_street(() => {
    write_file("turned", csv_of(2, 12, (_, _) => 1))
    expect run_command("plan scene heights turned --out maps")
      == refused("turned: it's 2 by 12, but the heights are 12 by 2")

    write_file("after.csv", csv_of(12, 2, (_, _) => 1))
    expect run_command("plan scene heights after.csv --out .")
      == refused("after.csv: the output would overwrite it")
    expect read_file("before.csv") is none

    expect run_command("plan scene heights people --out scene").exit_code == 3
  })
}

test "draw takes an antenna's name, and any tilt that the antenna allows" with scenarios {
  with_street(() => {
    expect run_command("draw scene heights East --out own.png") == CommandResult {}
    expect run_command("draw scene heights East --tilt 4 --out other.png") == CommandResult {}
    expect read_file_bytes("own.png") is some(own)
      and read_file_bytes("other.png") is some(other)
      and own != other

    expect run_command("draw scene heights East --tilt 5 --out x.png")
      == refused("scene: East: the tilt must be 0° to 12° in steps of 2°")
    expect run_command("draw scene heights North --out x.png")
      == refused("scene: there's no antenna named North")
    expect run_command("draw scene heights East --out heights")
      == refused("heights: the output would overwrite it")
  })
}
