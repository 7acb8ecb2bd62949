// Builds scenes for the other tests.
import ./grid { Grid }
import ./scene { Antenna }
import ./scene_file { Model }
import ./terrain { Point, Terrain }
import ./tilts { Range, Tilt }

// Returns CSV whose cells are `cell(column, row)`.
pub fn csv_of(columns: Size, rows: Size, cell: fn(Int, Int) -> Int) -> Text {
  var text = ""
  for row in 0..rows {
    text.add(List.filled_by(columns, column => "{cell(column, row)}").join(",") + "\n")
  }

  text
}

pub fn terrain_of(columns: Size, rows: Size, cell_m: F64, height: fn(Int, Int) -> Int) -> Terrain {
  Terrain { heights: grid.read_heights(csv_of(columns, rows, height)), cell_m }
}

pub fn tilt_of(degrees: tilts.Angle, range: Range = Range { low: -90, high: 90, step: 1 }) -> Tilt {
  Tilt.at(range, degrees) else panic("the tilt isn't in its range")
}

// A 65° by 8° panel that's 30 m above sea level.
pub fn panel(east: F64, north: F64, azimuth: F64, tilt: Tilt) -> Antenna {
  Antenna {
    name: "panel",
    model: Model {
      horizontal_width: 65.0,
      vertical_width: 8.0,
      gain_dbi: 17.0,
      min_tilt: tilt.range.low,
      max_tilt: tilt.range.high,
      tilt_step: tilt.range.step,
    },
    position: Point { east, north },
    altitude_m: 30.0,
    azimuth,
    power_dbm: 43.0,
    tilt,
  }
}
