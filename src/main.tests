// These tests run the real main on a simulated machine.
import server/scenarios { CommandResult, run_command, write_file }
import ./samples { csv_of }

// Two masts that face each other along a flat street, which is 1,200 m by 200 m.
const street: Str = embed "../test/data/street.json"

fn with_street(scene: fn()) {
  heights = csv_of(12, 2, (_, _) => 0)
  scenarios.run(main, autostart: false, files: [("scene", street), ("heights", heights)], scene)
}

fn refused(message: Str) -> CommandResult {
  CommandResult { exit_code: 2, stderr: "tilt: {message}\n" }
}

test "beams prints where each beam lands" with scenarios {
  with_street(() => {
    expect run_command("beams scene heights") == CommandResult {
      stdout: """
        Antenna      Beam  Tilt  Near edge       Center     Far edge        Width
        West     65° x 8°    0°      429 m  off the map  off the map  off the map
        East     65° x 8°   12°      105 m        141 m        213 m        184 m

        """,
    }
  })
}

test "a bad input is reported with its file's name" with scenarios {
  with_street(() => {
    write_file("holes", "1,-9999")
    write_file("small", "1,1")
    expect run_command("beams nothing heights") == refused("nothing: no such file or folder")
    expect run_command("beams scene holes")
      == refused("holes: line 1, column 2: expected a height from -500 to 9000 meters")
    expect run_command("beams scene small")
      == refused("scene: East is off the map, which is 200 m by 100 m")
    expect run_command("beams scene").exit_code == 2
  })
}
