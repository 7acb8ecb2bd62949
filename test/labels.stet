// Plans the example town and city with the built program, $PROGRAM, and reads every name and number
// back from their maps.
import error
import exec
import io
import ./map_reader { Reader }

const make_city: Str = embed "../examples/make-city.sh"
const make_town: Str = embed "../examples/make-town.sh"
const town: Str = embed "../examples/town.json"

// Both places' maps end at y = 1,000, and a label may be a little below that.
const labels_end = 1040

fn check_map(file: Str, names: [Text], antenna_count: Size) {
  var reader = Reader(map_reader.decode(io.read("./{file}")), labels_end)
  labels =
    names.sorted_by(name => -name.size) + List.filled_by(antenna_count, i => "{antenna_count - i}")
  hidden = labels.filter(label => reader.find(label) is none)
  if not hidden.is_empty() { fail error.other("{file} hides {hidden.join(", ")}") }
}

fn main() {
  program = Env.get("PROGRAM") else fail error.other("PROGRAM isn't set")
  io.save("make-city.sh", make_city)
  io.save("make-town.sh", make_town)
  io.save("town.json", town)
  plan: exec.Command = "{program} plan scene.json heights.csv people.csv --out ."

  _ = exec.output("sh make-town.sh .", timeout: 5m)
  _ = exec.output(plan, timeout: 5m)
  for file in ["before.png", "after.png"] {
    check_map(file, ["Hospital", "School", "Hill farm"], 16)
  }

  _ = exec.output("sh make-city.sh .", timeout: 5m)
  _ = exec.output(plan, timeout: 5m)
  clinics = List.filled_by(12, i => "Clinic {i + 1}")
  for file in ["before.png", "after.png"] { check_map(file, clinics, 147) }

  neighbors = """
    "required": [\{"name": "Bank", "east_m": 7225, "north_m": 1995},
    \{"name": "Depot", "east_m": 7235, "north_m": 1995},
    """
  io.save("scene.json", io.read_text("scene.json").replace(`"required": [`, neighbors))
  _ = exec.run(plan, timeout: 5m)
  check_map("before.png", clinics + ["Bank (not covered)", "Depot (not covered)"], 147)
  check_map("after.png", clinics + ["Bank (not covered)", "Depot (covered)"], 147)
}
