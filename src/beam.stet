// What one antenna sends to a block of locations, one location in each lane.
//
// The beam has the shape of 3GPP TR 36.814, and is tilted mechanically: the whole antenna turns
// about its level axis. The functions on rows are meant to be inlined into a `simd fn`.
import masks
import math { pi }
import ./lane_math { Row, angle_from_axis, angle_of_sine, greater, lanes, lesser, log2, zeros }
import ./scene { Antenna }
import ./scene_file { Radio }
import ./terrain { Point, Terrain }
import ./tilts { Tilt }

// Side lobes keep the signal within these of the peak.
pub const max_vertical_loss_db: F32 = 20.0
pub const max_shape_loss_db: F32 = 25.0

// The loss at the beam's edge, which is half of its width from the center.
pub const edge_loss_db: F32 = 3.0

pub data Block { east: Row = zeros, north: Row = zeros, height: Row = zeros }

// Spare lanes repeat the last location, so that they hold nothing unusual.
pub fn Block.of(terrain: Terrain, locations: [Size]) -> Block {
  require 1 <= locations.size <= lanes

  var block = Block {}
  for k in 0..lanes {
    location = locations[min(k, locations.size - 1)]
    center = terrain.center_of(location)
    block.east[k] = F32(center.east)
    block.north[k] = F32(center.north)
    block.height[k] = terrain.heights.cells[location]
  }

  block
}

// The same for any points of the ground, which may lie between locations.
fn Block.at(terrain: Terrain, points: [Point]) -> Block {
  require 1 <= points.size <= lanes

  var block = Block {}
  for k in 0..lanes {
    point = points[min(k, points.size - 1)]
    block.east[k] = F32(point.east)
    block.north[k] = F32(point.north)
    block.height[k] = F32(terrain.height_at(point))
  }

  block
}

pub data Turn { sin: F32, cos: F32 }

fn Turn.by(radians: F64) -> Turn { Turn { sin: F32(radians.sin()), cos: F32(radians.cos()) } }
pub fn Turn.of(tilt: Tilt) -> Turn { Turn.by(tilt.radians()) }

// Where an antenna is and how loud. The antennas of a mast usually have the same one.
pub data Site {
  east: F32,
  north: F32,
  altitude: F32,
  dbm_at_1m: F32,
  db_per_octave: F32,  // The loss each time that the square of the distance doubles.
}

// An antenna, apart from its tilt, in the form that the loops need.
pub data Beam {
  site: Site,
  azimuth: Turn,
  horizontal_db: F32,  // The loss at one radian from the center, which grows with the square.
  vertical_db: F32,
  back_edge: Turn,  // Further to the side than this, the loss is always `max_shape_loss_db`.
}

pub fn Beam.of(antenna: Antenna, radio: Radio) -> Beam {
  free_space_db_at_1m = 20.0 * radio.frequency_mhz.log10() - 27.55
  horizontal_db = loss_at_one_radian(antenna.model.horizontal_width)
  Beam {
    site: Site {
      east: F32(antenna.position.east),
      north: F32(antenna.position.north),
      altitude: F32(antenna.altitude_m),
      dbm_at_1m: F32(antenna.power_dbm + antenna.model.gain_dbi - free_space_db_at_1m),
      db_per_octave: F32(5.0 * radio.loss_exponent * F64(2).log10()),
    },
    azimuth: Turn.by(antenna.azimuth.to_radians()),
    horizontal_db,
    vertical_db: loss_at_one_radian(antenna.model.vertical_width),
    back_edge: Turn.by(min(F64(max_shape_loss_db / horizontal_db).sqrt(), pi)),
  }
}

fn loss_at_one_radian(width_degrees: F64) -> F32 {
  F32(F64(edge_loss_db) / (width_degrees / 2.0).to_radians().powi(2))
}

// All that doesn't depend on where an antenna points. `east` and `north` are in meters, and
// `to_unit` scales them as `up` has been, to a unit vector.
pub data Reach { east: Row, north: Row, to_unit: Row, up: Row, peak_dbm: Row }

pub inline fn Site.reach(self, block: Block) -> Reach {
  var east = zeros, north = zeros, to_unit = zeros
  var up = zeros, peak_dbm = zeros
  for k in 0..lanes {
    east[k] = block.east[k] - @east
    north[k] = block.north[k] - @north
    rise = block.height[k] - @altitude
    squared = east[k].mul_add(east[k], north[k].mul_add(north[k], rise * rise))
    to_unit[k] = 1.0 / greater(squared, 1e-20).sqrt()
    up[k] = rise * to_unit[k]

    // The law of distance loss starts at 1 m.
    peak_dbm[k] = @dbm_at_1m - @db_per_octave * log2(greater(squared, 1.0))
  }

  Reach { east, north, to_unit, up, peak_dbm }
}

// All that doesn't depend on the tilt: the direction of each location as a unit vector, and the
// signal that it would get at the center of the beam.
pub data View { ahead: Row, aside: Row, up: Row, peak_dbm: Row }

pub inline fn Reach.facing(self, azimuth: Turn) -> View {
  var ahead = zeros, aside = zeros
  for k in 0..lanes {
    ahead[k] = (@east[k] * azimuth.sin + @north[k] * azimuth.cos) * @to_unit[k]
    aside[k] = (@east[k] * azimuth.cos - @north[k] * azimuth.sin) * @to_unit[k]
  }

  View { ahead, aside, up: @up, peak_dbm: @peak_dbm }
}

pub inline fn Beam.view(self, block: Block) -> View { @site.reach(block).facing(@azimuth) }

// Whether every location is past the back edge, by more than the polynomials can be off by.
pub inline fn Beam.faces_away(self, view: View, tilt: Turn) -> Bool {
  in_front = masks.bitmask_x32(k => {
    along_beam = view.ahead[k].mul_add(tilt.cos, -view.up[k] * tilt.sin)
    along_beam.mul_add(@back_edge.sin, 1e-4) > view.aside[k].abs() * @back_edge.cos
  })

  in_front == 0
}

// Rotates each location by the tilt, and returns how far below the peak the beam's shape leaves it.
pub inline fn Beam.shape_loss_db(self, view: View, tilt: Turn) -> Row {
  var loss = zeros
  for k in 0..lanes {
    along_beam = view.ahead[k].mul_add(tilt.cos, -view.up[k] * tilt.sin)
    above_beam = view.ahead[k].mul_add(tilt.sin, view.up[k] * tilt.cos)
    horizontal = angle_from_axis(along_beam, view.aside[k])
    vertical = angle_of_sine(above_beam)
    vertical_loss = lesser(@vertical_db * vertical * vertical, max_vertical_loss_db)
    loss[k] =
      lesser((@horizontal_db * horizontal).mul_add(horizontal, vertical_loss), max_shape_loss_db)
  }

  loss
}

// One antenna's signal at every location of the map.
pub data Pattern { dbm: List<F32>, is_in_beam: List<Bool> }

pub simd fn Beam.pattern(self, tilt: Tilt, terrain: Terrain) -> Pattern {
  locations = terrain.locations()
  turn = Turn.of(tilt)
  var pattern = Pattern { dbm: [], is_in_beam: [] }
  for chunk in locations.chunks(lanes) {
    view = @view(Block.of(terrain, chunk))
    loss = @shape_loss_db(view, turn)
    for k in 0..chunk.size {
      pattern.dbm.push(view.peak_dbm[k] - loss[k])
      pattern.is_in_beam.push(loss[k] <= edge_loss_db)
    }
  }

  pattern
}

// Whether the ground at each point is inside the half-power beam.
pub simd fn Beam.holds(self, tilt: Tilt, terrain: Terrain, points: [Point]) -> List<Bool> {
  turn = Turn.of(tilt)
  var is_in_beam = List<Bool>()
  for chunk in points.chunks(lanes) {
    loss = @shape_loss_db(@view(Block.at(terrain, chunk)), turn)
    for k in 0..chunk.size { is_in_beam.push(loss[k] <= edge_loss_db) }
  }

  is_in_beam
}
