// The slow and obvious version of the radio model, in F64 and with the library's math. It shares no
// arithmetic with the vector code.
import math { pi }
import ./scene { Antenna, Scene }
import ./tilts { Tilt }

pub fn signal_dbm(scene: Scene, antenna: Antenna, tilt: Tilt, location: Size) -> F64 {
  point = scene.terrain.center_of(location)
  (east, north) = (point.east - antenna.position.east, point.north - antenna.position.north)
  rise = F64(scene.terrain.heights.cells[location]) - antenna.altitude_m

  // These are formulas 7.1-18 and 7.1-19 of 3GPP TR 38.901, which work on angles and not vectors.
  bearing = east.atan2(north) - antenna.azimuth.to_radians()
  zenith = east.hypot(north).atan2(rise)
  down = tilt.radians()
  own_zenith = (bearing.cos() * zenith.sin() * down.sin() + zenith.cos() * down.cos()).acos()
  own_bearing = (bearing.sin() * zenith.sin()).atan2(
    bearing.cos() * zenith.sin() * down.cos() - zenith.cos() * down.sin()
  )

  horizontal = 12.0 * (own_bearing.to_degrees() / antenna.model.horizontal_width).powi(2)
  vertical = 12.0 * ((own_zenith.to_degrees() - 90.0) / antenna.model.vertical_width).powi(2)
  shape_loss = min(horizontal + min(vertical, 20.0), 25.0)

  wavelength = 299.792458 / scene.radio.frequency_mhz
  distance = max(east.hypot(north).hypot(rise), 1.0)
  distance_loss =
    20.0 * (4.0 * pi / wavelength).log10() + 10.0 * scene.radio.loss_exponent * distance.log10()

  antenna.power_dbm + antenna.model.gain_dbi - shape_loss - distance_loss
}
