// The scene's JSON file, as its author writes it. Each number's range is checked as it's read.
import json { Json }
import ./tilts

pub data SceneFile {
  cell_m: CellSize,
  radio: Radio = Radio {},
  models: Map<Text, Model>,
  masts: List<Mast>,
  required: List<Place> = [],
  spill: SpillRules? = none,
}

// `max_spill` is the limit of each antenna that has none of its own.
pub data SpillRules { overlap_m: Overlap = 0.0, max_spill: Limit? = none }

pub data Radio {
  frequency_mhz: Frequency = 1800.0,
  loss_exponent: Exponent = 3.0,
  noise_dbm: Dbm = -104.0,
  min_signal_dbm: Dbm = -95.0,
  min_sinr_db: Db = 3.0,
}

// The weakest signal that serves a location where no other antenna interferes.
pub fn Radio.least_usable_dbm(self) -> F64 { max(@min_signal_dbm, @noise_dbm + @min_sinr_db) }

// A kind of antenna. Its widths are the angles within which it sends at least half of its peak.
pub data Model {
  horizontal_width: HorizontalWidth,
  vertical_width: VerticalWidth,
  gain_dbi: Db,
  min_tilt: tilts.Angle,
  max_tilt: tilts.Angle,
  tilt_step: tilts.Step = 1,
} where min_tilt <= max_tilt, "min_tilt is above max_tilt"

pub data Mast { east_m: F64, north_m: F64, height_m: MastHeight, antennas: List<Mounted> }

pub data Mounted {
  name: Name,
  model: Text,
  azimuth: Azimuth,
  power_dbm: Dbm,
  tilt: tilts.Angle,
  max_spill: Limit? = none,
}

pub data Place { name: Name, east_m: F64, north_m: F64 }

pub SceneFile is Json { null_is_none = false }
pub SpillRules is Json { null_is_none = false }
pub Mounted is Json { null_is_none = false }

pub type Overlap = F64 where 0.0 <= it <= 100_000.0, "must be 0 to 100000"
pub type Limit = Int where it >= 0, "must be 0 or more"

// These ranges are wider than any real equipment's, and keep the arithmetic within an F32's.
pub type CellSize = F64 where 0.1 <= it <= 100_000.0, "must be 0.1 to 100000"
pub type Frequency = F64 where 1.0 <= it <= 1_000_000.0, "must be 1 to 1000000"
pub type Exponent = F64 where 1.0 <= it <= 10.0, "must be 1 to 10"
pub type Dbm = F64 where -200.0 <= it <= 100.0, "must be -200 to 100"
pub type Db = F64 where -60.0 <= it <= 60.0, "must be -60 to 60"
pub type HorizontalWidth = F64 where 0.5 <= it <= 360.0, "must be 0.5 to 360"
pub type VerticalWidth = F64 where 0.5 <= it <= 180.0, "must be 0.5 to 180"
pub type MastHeight = F64 where 1.0 <= it <= 100_000.0, "must be 1 to 100000"
pub type Azimuth = F64 where -360.0 <= it <= 360.0, "must be -360 to 360"

pub type Name = Text where is_name(it), "can't be blank or have control characters"

fn is_name(text: Str) -> Bool {
  not text.is_blank() and not text.chars.any(c => c < ' ' or c.is_unsafe_to_print())
}
