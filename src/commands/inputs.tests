// Writes the input files for the tests that run main.
//
// These records spell out the scene's fields for themselves, so that a slip in src/scene_file.stet
// can't hide. A field that's none is left out of the file.
import json { Json }
import server/scenarios { write_file }
import /src/samples { csv_of }

pub data Site is Json {
  cell_m: Int = 100,
  radio: Radio? = none,
  models: Map<Text, Model>,
  masts: List<Mast>,
  required: List<Place>? = none,
  spill: SpillRules? = none,
}

pub data Radio {
  frequency_mhz: Int? = none,
  loss_exponent: F64? = none,
  noise_dbm: Int? = none,
  min_signal_dbm: Int? = none,
  min_sinr_db: Int? = none,
}

pub data Model {
  horizontal_width: Int = 65,
  vertical_width: Int,
  gain_dbi: Int = 17,
  min_tilt: F64,
  max_tilt: F64,
  tilt_step: F64? = none,
}

pub data Mast { east_m: Int, north_m: Int, height_m: Int, antennas: List<Antenna> }

pub data Antenna {
  name: Text,
  model: Text = "sector",
  azimuth: Int,
  power_dbm: Int = 43,
  tilt: F64,
  max_spill: Int? = none,
}

pub data Place { name: Text, east_m: Int, north_m: Int = lane_middle }

pub data SpillRules { overlap_m: Int? = none, max_spill: Int? = none }

// Most tests use a lane of 12 by 3 locations, which is 1,200 m by 300 m.
const lane_middle = 150

pub fn lane(masts: [Mast], required: [Place] = [], spill: SpillRules? = none) -> Site {
  sector = Model { vertical_width: 6, min_tilt: 2, max_tilt: 14, tilt_step: 3 }
  Site {
    radio: Radio { loss_exponent: 3.5 },
    models: only_sector(sector),
    masts: copy masts,
    required: copy required,
    spill,
  }
}

pub fn only_sector(model: Model) -> Map<Text, Model> { Map.of_pairs([("sector", model)]) }

// A mast with one sector antenna. Pass the numbers by their labels.
pub fn mast(
  name: Str,
  east_m: Int,
  north_m: Int = lane_middle,
  height_m: Int = 30,
  azimuth: Int,
  power_dbm: Int = 43,
  tilt: F64,
  max_spill: Int? = none,
) -> Mast {
  antenna = Antenna { name, azimuth, power_dbm, tilt, max_spill }
  Mast { east_m, north_m, height_m, antennas: [antenna] }
}

// A lane whose east end climbs a hill. It sets every radio field, and has steps of 2.25°.
pub fn hillside() -> Site {
  wide = Model {
    horizontal_width: 90,
    vertical_width: 5,
    gain_dbi: 15,
    min_tilt: -3.5,
    max_tilt: 9,
    tilt_step: 2.25,
  }

  antennas: List<Antenna> = [
    Antenna { name: "Uphill", model: "wide", azimuth: 90, power_dbm: 30, tilt: -3.5 },
    Antenna { name: "Downhill", model: "wide", azimuth: -90, power_dbm: 27, tilt: -1.25 },
  ]

  Site {
    radio: Radio {
      frequency_mhz: 3500,
      loss_exponent: 3.2,
      noise_dbm: -92,
      min_signal_dbm: -100,
      min_sinr_db: 8,
    },
    models: Map.of_pairs([("wide", wide)]),
    masts: [Mast { east_m: 420, north_m: 160, height_m: 25, antennas }],
  }
}

pub const hillside_heights = "0,0,0,0,0,0,0,12,24,36,48,60\n".repeat(3)

// The lane's people, if they all live in its middle row.
pub fn along_middle(row: Str) -> Text {
  empty_row = csv_of(12, 1, (_, _) => 0)
  "{empty_row}{row}\n{empty_row}"
}

// Writes the files "scene" and "heights".
pub fn write_site(site: Site, heights: Str) {
  write_file("scene", json.encode(site))
  write_file("heights", heights)
}

// Writes those for flat ground, and the file "people".
pub fn write_town(site: Site, people: Str) {
  lines = people.lines()
  write_site(site, csv_of(lines[0].count(",") + 1, lines.size, (_, _) => 0))
  write_file("people", people)
}
