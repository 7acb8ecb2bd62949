// The text that the commands print.
import unicode
import ./footprint { Landing }
import ./scene { Scene }
import ./tilts { Tilt }

// Lists where each antenna's beam lands, given a tilt for each.
pub fn beams_table(scene: Scene, chosen: [Tilt]) -> Text {
  var rows: List<List<Text>> = [
    ["Antenna", "Beam", "Tilt", "Near edge", "Center", "Far edge", "Width"],
  ]
  for i, antenna in scene.antennas {
    lands = footprint.of(antenna, chosen[i], scene.terrain)
    rows.push([
      antenna.name,
      "{antenna.model.horizontal_width}° x {antenna.model.vertical_width}°",
      "{chosen[i]}",
      landing_text(lands.near),
      landing_text(lands.center),
      landing_text(lands.far),
      meters_text(lands.width_m),
    ])
  }

  unicode.format_table(rows, [:left, :right, :right, :right, :right, :right, :right])
}

pub fn landing_text(landing: Landing?) -> Text { meters_text(landing?.ahead_m) }

pub fn meters_text(meters: F64?) -> Text {
  some(known) = meters else return "off the map"
  whole = known.round().to_int() else panic("a distance on the map is finite")
  "{whole.with_commas()} m"
}
