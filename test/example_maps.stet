// Plans the example town and city with the built program, $PROGRAM, and reads every name and number
// back from their maps. It looks at the town's legends, and at a picture of one of its beams, too.
import error
import exec
import io
import /src/canvas { Canvas }
import ./map_reader { Reader }
import ./png_reader { check }

const make_city: Str = embed "../examples/make-city.sh"
const make_town: Str = embed "../examples/make-town.sh"
const town: Str = embed "../examples/town.json"

// Both places' maps end at y = 1,000, and a label may be a little below that.
const labels_end = 1040

fn read_picture(file: Str) -> Canvas { png_reader.decode(file, io.read("./{file}")) }

fn check_map(file: Str, names: [Text], antenna_count: Size) {
  var reader = Reader(read_picture(file), labels_end)
  labels =
    names.sorted_by(name => -name.size) + List.filled_by(antenna_count, i => "{antenna_count - i}")
  hidden = labels.filter(label => reader.find(label) is none)
  check(hidden.is_empty(), "{file} hides {hidden.join(", ")}")
}

fn main() {
  program = Env.get("PROGRAM") else fail error.other("PROGRAM isn't set")
  io.save("make-city.sh", make_city)
  io.save("make-town.sh", make_town)
  io.save("town.json", town)
  plan: exec.Command = "{program} plan scene.json heights.csv people.csv --out ."

  _ = exec.output("sh make-town.sh .", timeout: 5m)
  _ = exec.output(plan, timeout: 5m)
  for file in ["before.png", "after.png"] {
    check_map(file, ["Hospital", "School", "Hill farm"], 16)

    // These are the legend's dots for Station W and Beacon, whose ground meets.
    page = read_picture(file)
    check(page.at(38, 1134) != page.at(938, 1160), "Station W and Beacon share a color in {file}")
  }

  check(io.read("before.png") != io.read("after.png"), "the two maps are the same")

  _ = exec.output(
    "{program} draw scene.json heights.csv {exec.any_argument("Market SE")} --tilt 6 --out beam.png",
    timeout: 5m,
  )
  _ = read_picture("beam.png")

  _ = exec.output("sh make-city.sh .", timeout: 5m)
  _ = exec.output(plan, timeout: 5m)
  clinics = List.filled_by(12, i => "Clinic {i + 1}")
  for file in ["before.png", "after.png"] { check_map(file, clinics, 147) }

  neighbors = """
    "required": [\{"name": "Bank", "east_m": 7225, "north_m": 1995},
    \{"name": "Depot", "east_m": 7235, "north_m": 1995},
    """
  io.save("scene.json", io.read_text("scene.json").replace(`"required": [`, neighbors))
  _ = exec.run(plan, timeout: 5m)
  check_map("before.png", clinics + ["Bank (not covered)", "Depot (not covered)"], 147)
  check_map("after.png", clinics + ["Bank (not covered)", "Depot (covered)"], 147)
}
