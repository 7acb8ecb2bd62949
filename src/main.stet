// The command line and the files. No other module reaches outside the program.
import cli
import cores
import io
import parallel
import system
import ./beam_picture
import ./canvas { Canvas }
import ./grid { Grid, People }
import ./report
import ./scene { Scene }
import ./study { Study }
import ./tilts
import ./town_map

// Shows where antennas' beams meet the ground, and chooses tilts that serve the most people.
type Command =
  | beams(scene: cli.File, heights: cli.File)  // print where each beam meets the ground
  | draw(scene: cli.File, heights: cli.File, antenna: Text, Draw)  // draw one antenna's beam
  // choose tilts, and write maps
  | plan(scene: cli.File, heights: cli.File, people: cli.File, Plan)

data Draw {
  out: cli.File,       // the PNG file to write
  tilt: tilts.Angle?,  // the tilt to draw, in place of the scene's
}

data Plan {
  out: cli.File,  // the folder to write to
  fold: Bool,  // list fewer changes to the same tilts, one for each antenna where that does no harm
}

Command is cli.Cli
Draw is cli.Cli { out as "--out FILE", tilt as "--tilt DEGREES" }
Plan is cli.Cli { out as "--out FOLDER", fold as "--fold" }

table Failure  | exit_code: u8 {
  falls_short  | 1
  bad_input    | 2
  cannot_write | 3
}

// `more` has any messages that follow the first, each on a line of its own.
data Stop { failure: Failure, message: Text, more: List<Text> = [] }

fn bad_file(file: cli.File, problem: Str) -> Stop {
  Stop { failure: :bad_input, message: "{file.text()}: {problem}" }
}

fn read_text(file: cli.File) -> Text {
  io.read_text(file.path()) catch e { fail Stop { failure: :bad_input, message: "{e.unquoted()}" } }
}

fn read_scene(scene_path: cli.File, heights_path: cli.File) -> Scene {
  source = read_text(scene_path)
  heights = grid.read_heights(read_text(heights_path)) catch grid.BadGrid(e) {
    fail bad_file(heights_path, e.message)
  }

  scene.read(source, heights) catch e { fail bad_file(scene_path, e.message) }
}

fn read_people(path: cli.File, heights: Grid<F32>) -> People {
  people = grid.read_people(read_text(path)) catch grid.BadGrid(e) {
    fail bad_file(path, e.message)
  }

  if people.columns != heights.columns or people.rows != heights.rows {
    fail bad_file(
      path,
      "it's {people.columns} by {people.rows}, but the heights are {heights.columns} by {heights.rows}",
    )
  }

  people
}

fn cannot_write(e: io.Error) -> Stop { Stop { failure: :cannot_write, message: "{e.unquoted()}" } }

fn print(text: Str) {
  io.with_stdout(add => add(text)) catch e { fail cannot_write(e) }
}

fn refuse_to_overwrite(output: Path, inputs: [cli.File]) {
  for input in inputs {
    is_same = io.is_same_file(output, input.path()) catch e { fail cannot_write(e) }
    if is_same { fail bad_file(input, "the output would overwrite it") }
  }
}

fn show_beams(scene_path: cli.File, heights_path: cli.File) {
  site = read_scene(scene_path, heights_path)
  print(report.beams_table(site, site.starting_tilts()))
}

fn draw(scene_path: cli.File, heights_path: cli.File, name: Str, options: Draw) {
  site = read_scene(scene_path, heights_path)
  antenna = site.antenna_at(name, options.tilt) catch e { fail bad_file(scene_path, e.message) }
  refuse_to_overwrite(options.out.path(), [scene_path, heights_path])
  io.save(options.out.path(), beam_picture.draw(site, antenna).to_png()) catch e {
    fail cannot_write(e)
  }
}

table Output  | file_name: Str {
  before_map  | "before.png"
  after_map   | "after.png"
  before_grid | "before.csv"
  after_grid  | "after.csv"
  tilts       | "tilts.csv"
}

// All that `plan` shows.
data Results {
  found: Study,
  columns: Size,
  before_map: Canvas,
  after_map: Canvas,
  tilts_csv: Text,
  text: Text,
  shortfalls: List<Text>,
}

// This takes the grids, so that their memory is free by the time that the maps are compressed.
fn Results.of(take site: Scene, take people: People, folds: Bool) -> Results {
  found = Study.of(site, people.cells, cores.count(), folds)
  colors = town_map.choose_colors(site, found.before, found.after)
  (text, (before_map, after_map)) = parallel.both_complete(
    () => report.study_text(site, found),
    () => parallel.both_complete(
      () => town_map.draw("Before", site, people.cells, found.before, found.spill?.before, colors),
      () => town_map.draw("After", site, people.cells, found.after, found.spill?.after, colors),
    ),
  )

  tilts_csv = report.tilts_csv(site, found)
  shortfalls = report.shortfalls(site, found)
  Results { found, columns: people.columns, before_map, after_map, tilts_csv, text, shortfalls }
}

fn Results.save(self, output: Output, folder: Path) {
  path: Path = "{folder}/{output.file_name}"
  match output {
    :before_map => io.save(path, @before_map.to_png())
    :after_map => io.save(path, @after_map.to_png())
    :before_grid =>
      io.save_with(path, add => report.write_assignments(@found.before, @columns, add))
    :after_grid => io.save_with(path, add => report.write_assignments(@found.after, @columns, add))
    :tilts => io.save(path, @tilts_csv)
  }
}

fn plan(scene_path: cli.File, heights_path: cli.File, people_path: cli.File, options: Plan) {
  folder = options.out.path()
  site = read_scene(scene_path, heights_path)
  people = read_people(people_path, site.terrain.heights)
  io.make_folders(folder) catch e { fail cannot_write(e) }
  for output in Output.all {
    refuse_to_overwrite("{folder}/{output.file_name}", [scene_path, heights_path, people_path])
  }

  results = Results.of(site, people, options.fold)
  _ = cores.map(Output.all, output => results.save(output, folder)) catch e { fail cannot_write(e) }
  print(results.text)
  if results.shortfalls.first() is some(message) {
    fail Stop { failure: :falls_short, message, more: copy results.shortfalls[1..] }
  }
}

fn run(command: Command) {
  match command {
    :beams(site, heights) => show_beams(site, heights)
    :draw(site, heights, antenna, options) => draw(site, heights, antenna, options)
    :plan(site, heights, people, options) => plan(site, heights, people, options)
  }
}

fn main() -> u8 {
  command = cli.read<Command>("tilt") catch e { return cli.report(e) }
  run(command) catch stop {
    for message in [stop.message] + stop.more { Log.line("tilt: {system.unquoted_line(message)}") }
    return stop.failure.exit_code
  }

  0
}
