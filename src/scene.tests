import ./grid

const sample = """
  \{
    "cell_m": 100,
    "models": \{
      "panel": \{
        "horizontal_width": 65, "vertical_width": 8, "gain_dbi": 17,
        "min_tilt": 0, "max_tilt": 10, "tilt_step": 0.5
      }
    },
    "masts": [\{
      "east_m": 100, "north_m": 150, "height_m": 30,
      "antennas": [
        \{"name": "A", "model": "panel", "azimuth": 90, "power_dbm": 43, "tilt": 2.5},
        \{"name": "B", "model": "panel", "azimuth": 270, "power_dbm": 40, "tilt": 4}
      ]
    }],
    "required": [\{"name": "Clinic", "east_m": 210, "north_m": 20}]
  }
  """

fn read_sample(source: Str) -> Scene { read(source, grid.read_heights("10,20,30\n0,0,60")) }

// Returns why the sample is refused once `right` has been replaced in it.
fn refusal(right: Str, wrong: Str) -> Text {
  _ = read_sample(sample.replace(right, wrong)) catch BadScene(e) { return e.message }
  "accepted"
}

test "masts stand on the ground, and required places are found in the grid" {
  scene = read_sample(sample)
  expect scene.antennas.map(a => "{a.name} {a.altitude_m} {a.tilt}") == ["A 45 2.5°", "B 45 4°"]
  expect scene.required == [Required { name: "Clinic", location: 5 }]
}

test "each antenna has the beam and the range of the model that it names" {
  dish = `"dish": {"horizontal_width": 5, "vertical_width": 4, "gain_dbi": 30, "min_tilt": 1, "max_tilt": 7}`
  source = sample
    .replace(`"panel": {`, dish + `, "panel": {`)
    .replace(`"B", "model": "panel"`, `"B", "model": "dish"`)
  expect read_sample(source).antennas.map(a => "{a.model.horizontal_width}°, {a.tilt.range}")
    == ["65°, 0° to 10° in steps of 0.5°", "5°, 1° to 7° in steps of 1°"]
}

test "a starting tilt has to be a whole step within the range" {
  expect refusal("2.5", each("2.25", "10.5", "-0.5"))
    == "A: the tilt must be 0° to 10° in steps of 0.5°"
}

test "parts that don't fit together are refused" {
  expect refusal(`"B"`, `"A"`) == "two antennas are named A"
  expect refusal(`"panel":`, `"dish":`) == "A: there's no model named panel"
  expect refusal("150", "201") == "A is off the map, which is 300 m by 200 m"
  expect refusal("210", "-1") == "Clinic is off the map, which is 300 m by 200 m"
  expect read_sample(`{"cell_m": 1, "models": {}, "masts": []}`) fails BadScene {
    message: "there are no antennas",
  }
}

test "a bad field is refused by its name" {
  expect refusal("65", "0") == `"models.*.horizontal_width, line 5": must be 0.5 to 360`
  expect refusal("0.5", "0").contains("tilt_step")
  expect refusal(`"min_tilt": 0`, `"min_tilt": 11`).contains("min_tilt is above max_tilt")
  expect refusal("required", "requried").contains("requried")
  expect refusal("Clinic", each(" ", `a\nb`)).contains("can't be blank or have control characters")
}

test "a required place on a border is in the cell to its north-east, if cells aren't whole meters" {
  source = sample
    .replace(`"cell_m": 100`, `"cell_m": 3.2`)
    .replace(`"east_m": 100, "north_m": 150`, `"east_m": 1, "north_m": 1`)
    .replace(`"east_m": 210, "north_m": 20`, `"east_m": 9.6, "north_m": 9.6`)
  expect read(source, grid.read_heights("0,0,0,0\n".repeat(4))).required[0].location == 3
}

// The sample with this `spill`, and these fields added to antenna B.
fn with_spill(spill: Str, fields: Str = "") -> Text {
  sample.replace(`"cell_m"`, `"spill": ` + spill + `, "cell_m"`).replace(`"B"`, `"B"` + fields)
}

test "an antenna's own limit on spill takes the place of the scene's" {
  own = `, "max_spill": 7`
  expect read_sample(with_spill(`{"max_spill": 0}`, own)).spill_limits() == [0, 7]
  expect read_sample(with_spill(`{"max_spill": 200}`, own)).spill_limits() == [200, 7]
  expect read_sample(with_spill(`{}`, own)).spill_limits() == [none, 7]
  expect read_sample(sample).spill_limits() == [none, none]
}

test "the overlap is 0 to 100,000, and 0 if it's left out" {
  expect read_sample(sample).spill is none
  expect read_sample(with_spill(`{}`)).spill?.overlap_m == 0.0
  meters = each(0.0, 12.5, 100_000.0)
  expect read_sample(with_spill("\{\"overlap_m\": {meters}}")).spill?.overlap_m == meters
}

test "any other value for spill is refused by its field's name" {
  expect refusal(sample, with_spill(each("null", "200", "[]", "true"))).contains("spill")
  expect refusal(sample, with_spill(`{"overlap": 1}`)).contains("overlap")

  overlap = each("-0.1", "100000.1", "null", `"5"`)
  expect refusal(sample, with_spill(`{"overlap_m": ` + overlap + "}")).contains("overlap_m")

  limit = `"max_spill": ` + each("-1", "1.5", "null", `"5"`)
  expect refusal(sample, with_spill("\{{limit}}")).contains("max_spill")
  expect refusal(sample, with_spill(`{}`, ", {limit}")).contains("max_spill")
}

test "an antenna's limit is refused in a scene without spill" {
  expect refusal(`"B"`, `"B", "max_spill": 0`) == "B has a max_spill, but the scene has no spill"
}
