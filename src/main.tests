// These tests run the real main on a simulated machine. This file has the ways to run it, and the
// tests of bad input and output. Those of each other subject are in commands/.
import server/scenarios { CommandResult, read_file, run_command, write_file }
import ./samples { csv_of }

with scenarios

// Two masts that face each other along a flat street, which is 1,200 m by 200 m.
pub const street: Str = embed "../test/data/street.json"

pub fn with_street(scene: fn()) {
  heights = csv_of(12, 2, (_, _) => 0)
  people = csv_of(12, 2, (column, _) => if column < 6 { 10 } else { 100 })
  scenarios.run(
    main,
    autostart: false,
    files: [("scene", street), ("heights", heights), ("people", people)],
    scene,
  )
}

pub fn with_empty_disk(scene: fn()) { scenarios.run(main, autostart: false, scene) }

pub fn run_beams() -> CommandResult { run_command("beams scene heights") }

pub fn run_plan() -> CommandResult { run_command("plan scene heights people --out maps") }

pub fn refused(message: Str) -> CommandResult {
  CommandResult { exit_code: 2, stderr: "tilt: {message}\n" }
}

pub fn output_names() -> List<Text> { Output.all.map(output => Text(output.file_name)) }

test "a bad input is reported with its file's name" {
  with_street(() => {
    write_file("holes", "1,-9999")
    write_file("small", "1,1")
    expect run_command("beams nothing heights") == refused("nothing: no such file or folder")
    expect run_command("beams scene holes")
      == refused("holes: line 1, column 2: expected a height from -500 to 9000 meters")
    expect run_command("beams scene small")
      == refused("scene: East is off the map, which is 200 m by 100 m")
    expect run_command("beams scene").exit_code == 2
  })
}

test "plan refuses grids that differ, and outputs that it can't or mustn't write" {
  with_street(() => {
    write_file("turned", csv_of(2, 12, (_, _) => 1))
    expect run_command("plan scene heights turned --out maps")
      == refused("turned: it's 2 by 12, but the heights are 12 by 2")

    write_file("after.csv", csv_of(12, 2, (_, _) => 1))
    expect run_command("plan scene heights after.csv --out .")
      == refused("after.csv: the output would overwrite it")
    expect read_file("before.csv") is none

    expect run_command("plan scene heights people --out scene").exit_code == 3
  })
}
