// The command line and the files. No other module reaches outside the program.
import cli
import io
import system
import ./grid
import ./report
import ./scene { Scene }

// Shows where antennas' beams meet the ground, and chooses tilts that serve the most people.
type Command =
  | beams(scene: cli.File, heights: cli.File)  // print where each beam meets the ground

Command is cli.Cli

table Failure  | exit_code: u8 {
  bad_input    | 2
  cannot_write | 3
}

data Stop { failure: Failure, message: Text }

fn bad_file(file: cli.File, problem: Str) -> Stop {
  Stop { failure: :bad_input, message: "{file.text()}: {problem}" }
}

fn read_text(file: cli.File) -> Text {
  io.read_text(file.path()) catch e { fail Stop { failure: :bad_input, message: "{e.unquoted()}" } }
}

fn read_scene(scene_path: cli.File, heights_path: cli.File) -> Scene {
  source = read_text(scene_path)
  heights = grid.read_heights(read_text(heights_path)) catch grid.BadGrid(e) {
    fail bad_file(heights_path, e.message)
  }

  scene.read(source, heights) catch e { fail bad_file(scene_path, e.message) }
}

fn print(text: Str) {
  io.with_stdout(add => add(text)) catch e { fail Stop { failure: :cannot_write, message: "{e}" } }
}

fn show_beams(site: Scene) -> u8 {
  print(report.beams_table(site, site.starting_tilts()))
  0
}

fn run(command: Command) -> u8 {
  match command {
    :beams(scene_path, heights_path) => show_beams(read_scene(scene_path, heights_path))
  }
}

fn main() -> u8 {
  command = cli.read<Command>("tilt") catch e { return cli.report(e) }
  run(command) catch stop {
    io.report(stop.failure.exit_code, "tilt: {system.unquoted_line(stop.message)}")
  }
}
