// Bounds on what an antenna sends to a whole patch of ground, which let the loops skip work that
// can't change an answer. They hold for the numbers that src/beam.stet gives, with its rounding.
//
// Each lane has one antenna and one patch. The survey puts many antennas beside the same patch, and
// the search puts many patches beside the same antenna.
import ./beam { Beam, Block, Turn, max_shape_loss_db, max_vertical_loss_db }
import ./lane_math { Row, angle_from_axis, greater, highest, lanes, lesser, log2, lowest, zeros }

// These are several times what rounding and the polynomials can be off by.
const slack_db: F32 = 0.005
const slack_of_angle: F32 = 5e-5
const slack_of_direction: F32 = 5e-6

// All the numbers that are within `radius` of `middle`.
data Span { middle: F32, radius: F32 }

inline fn Span.between(low: F32, high: F32) -> Span {
  middle = 0.5 * (low + high)
  Span { middle, radius: greater(high - middle, middle - low) }
}

inline fn Span.low(self) -> F32 { @middle - @radius }
inline fn Span.high(self) -> F32 { @middle + @radius }
inline fn Span.least_size(self) -> F32 { greater(@middle.abs() - @radius, 0.0) }
inline fn Span.greatest_size(self) -> F32 { @middle.abs() + @radius }

inline fn Span.times(self, other: Span) -> Span {
  Span {
    middle: @middle * other.middle,
    radius: @greatest_size().mul_add(other.radius, @radius * other.middle.abs()),
  }
}

data Spans { middle: Row = zeros, radius: Row = zeros }

inline fn Spans.filled(span: Span) -> Spans {
  Spans { middle: [span.middle; lanes], radius: [span.radius; lanes] }
}

inline fn Spans.at(self, k: Int) -> Span { Span { middle: @middle[k], radius: @radius[k] } }

inline fn Spans.set(edit self, k: Int, span: Span) {
  (@middle[k], @radius[k]) = (span.middle, span.radius)
}

// A set of tilts.
pub type Sweep { sin: Span, cos: Span }

pub fn Sweep.of(turns: [Turn]) -> Sweep {
  require not turns.is_empty()

  var low = turns[0], high = turns[0]
  for turn in turns {
    low = Turn { sin: lesser(low.sin, turn.sin), cos: lesser(low.cos, turn.cos) }
    high = Turn { sin: greater(high.sin, turn.sin), cos: greater(high.cos, turn.cos) }
  }

  Sweep { sin: Span.between(low.sin, high.sin), cos: Span.between(low.cos, high.cos) }
}

// An upright cylinder around some locations.
pub type Patch { east: F32, north: F32, radius: F32, height: Span }

pub inline fn Patch.around(blocks: [Block]) -> Patch {
  require not blocks.is_empty()

  var low = blocks[0], high = blocks[0]
  for block in blocks[1..] {
    for k in 0..lanes {
      low.east[k] = lesser(low.east[k], block.east[k])
      low.north[k] = lesser(low.north[k], block.north[k])
      low.height[k] = lesser(low.height[k], block.height[k])
      high.east[k] = greater(high.east[k], block.east[k])
      high.north[k] = greater(high.north[k], block.north[k])
      high.height[k] = greater(high.height[k], block.height[k])
    }
  }

  east = Span.between(lowest(low.east), highest(high.east))
  north = Span.between(lowest(low.north), highest(high.north))
  height = Span.between(lowest(low.height), highest(high.height))

  // The extra millimeter gives every direction to a location that's right at an antenna.
  Patch {
    east: east.middle,
    north: north.middle,
    radius: 1.00001 * (east.radius * east.radius + north.radius * north.radius).sqrt() + 0.001,
    height: Span { middle: height.middle, radius: 1.00001 * height.radius + 0.001 },
  }
}

pub type Patches { east: Row, north: Row, radius: Row, height: Spans }

pub inline fn Patches.filled(patch: Patch) -> Patches {
  Patches {
    east: [patch.east; lanes],
    north: [patch.north; lanes],
    radius: [patch.radius; lanes],
    height: Spans.filled(patch.height),
  }
}

pub inline fn Patches.at(self, k: Int) -> Patch {
  Patch { east: @east[k], north: @north[k], radius: @radius[k], height: @height.at(k) }
}

pub fn Patches.set(edit self, k: Int, patch: Patch) {
  (@east[k], @north[k], @radius[k]) = (patch.east, patch.north, patch.radius)
  @height.set(k, patch.height)
}

// Antennas at their tilts.
pub type Beams {
  east: Row = zeros,
  north: Row = zeros,
  altitude: Row = zeros,
  dbm_at_1m: Row = zeros,
  db_per_octave: Row = zeros,
  azimuth_sin: Row = zeros,
  azimuth_cos: Row = zeros,
  horizontal_db: Row = zeros,
  vertical_db: Row = zeros,
  tilt_sin: Spans = Spans {},
  tilt_cos: Spans = Spans {},
}

// Fills the spare lanes of a network's last row. These are far quieter than any antenna can be.
pub fn Beams.silent() -> Beams { Beams { dbm_at_1m: [-10_000.0; lanes] } }

pub inline fn Beams.filled(source: Beam, sweep: Sweep) -> Beams {
  Beams {
    east: [source.site.east; lanes],
    north: [source.site.north; lanes],
    altitude: [source.site.altitude; lanes],
    dbm_at_1m: [source.site.dbm_at_1m; lanes],
    db_per_octave: [source.site.db_per_octave; lanes],
    azimuth_sin: [source.azimuth.sin; lanes],
    azimuth_cos: [source.azimuth.cos; lanes],
    horizontal_db: [source.horizontal_db; lanes],
    vertical_db: [source.vertical_db; lanes],
    tilt_sin: Spans.filled(sweep.sin),
    tilt_cos: Spans.filled(sweep.cos),
  }
}

pub fn Beams.set(edit self, k: Int, source: Beam, sweep: Sweep) {
  @east[k] = source.site.east
  @north[k] = source.site.north
  @altitude[k] = source.site.altitude
  @dbm_at_1m[k] = source.site.dbm_at_1m
  @db_per_octave[k] = source.site.db_per_octave
  @azimuth_sin[k] = source.azimuth.sin
  @azimuth_cos[k] = source.azimuth.cos
  @horizontal_db[k] = source.horizontal_db
  @vertical_db[k] = source.vertical_db
  @tilt_sin.set(k, sweep.sin)
  @tilt_cos.set(k, sweep.cos)
}

// Bounds in dB or dBm.
pub data Between { low: Row = zeros, high: Row = zeros }

// Bounds on each part of a `beam.View`.
pub type Outlook { ahead: Spans, aside: Spans, up: Spans, pub readonly peak_dbm: Between }

pub inline fn Beams.outlook(self, patches: Patches) -> Outlook {
  // The sine and cosine of the bearing from the azimuth, and the distance on the map.
  var ahead = Spans {}, aside = Spans {}, distance = Spans {}, stray = zeros
  for k in 0..lanes {
    (east, north) = (patches.east[k] - @east[k], patches.north[k] - @north[k])
    distance.middle[k] = greater(sum_of_squares(east, north).sqrt(), 1e-6)
    distance.radius[k] = distance.middle[k].mul_add(slack_of_direction, patches.radius[k])
    to_unit = 1.0 / distance.middle[k]
    ahead.middle[k] = east.mul_add(@azimuth_sin[k], north * @azimuth_cos[k]) * to_unit
    aside.middle[k] = east.mul_add(@azimuth_cos[k], -north * @azimuth_sin[k]) * to_unit
    stray[k] = distance.radius[k] * to_unit
  }

  // `stray` is the sine of the furthest that a bearing strays, unless the mast is in the patch.
  for k in 0..lanes {
    (cos, sin) = (ahead.middle[k].abs(), aside.middle[k].abs())
    ahead.radius[k] = if stray[k] < 1.0 { stray[k] * stray[k].mul_add(cos, sin) } else { 2.0 }
    aside.radius[k] = if stray[k] < 1.0 { stray[k] * stray[k].mul_add(sin, cos) } else { 2.0 }
  }

  var rise = patches.height, least = zeros, greatest = zeros
  for k in 0..lanes {
    rise.middle[k] -= @altitude[k]
    least[k] = sum_of_squares(distance.at(k).least_size(), rise.at(k).least_size())
    greatest[k] = sum_of_squares(distance.at(k).greatest_size(), rise.at(k).greatest_size())
  }

  peak_dbm = Between { low: @peak_dbm(greatest, -slack_db), high: @peak_dbm(least, slack_db) }

  var up = Spans {}
  for k in 0..lanes {
    (by_nearest, by_furthest) = (1.0 / greater(least[k], 1e-20).sqrt(), 1.0 / greatest[k].sqrt())
    (bottom, top) = (rise.middle[k] - rise.radius[k], rise.middle[k] + rise.radius[k])
    low = greater(lesser(bottom * by_nearest, bottom * by_furthest), -1.0)
    high = lesser(greater(top * by_nearest, top * by_furthest), 1.0)
    (up.middle[k], up.radius[k]) = (0.5 * (high + low), 0.5 * (high - low))
  }

  // What's left of a unit vector for the map's two directions is from 1 - up² to 1.
  for k in 0..lanes {
    steepest = up.at(k).greatest_size()
    half_lost = 0.5 * steepest * steepest
    level = Span { middle: 1.0 - half_lost, radius: half_lost }
    ahead.set(k, ahead.at(k).times(level))
    aside.set(k, aside.at(k).times(level))
  }

  Outlook { ahead, aside, up, peak_dbm }
}

inline fn Beams.peak_dbm(self, squared_distance: Row, extra_db: F32) -> Row {
  var dbm = zeros
  for k in 0..lanes {
    dbm[k] = @dbm_at_1m[k] - @db_per_octave[k] * log2(greater(squared_distance[k], 1.0)) + extra_db
  }

  dbm
}

inline fn sum_of_squares(a: F32, b: F32) -> F32 { a.mul_add(a, b * b) }

// Bounds `Beam.shape_loss_db`. If the low one is `max_shape_loss_db`, the loss is exactly that.
pub inline fn Beams.shape_loss_db(self, outlook: Outlook) -> Between {
  var loss = Between {}
  for k in 0..lanes {
    from_ahead = outlook.ahead.at(k).times(@tilt_sin.at(k))
    from_up = outlook.up.at(k).times(@tilt_cos.at(k))
    above = Span {
      middle: from_ahead.middle + from_up.middle,
      radius: from_ahead.radius + from_up.radius + slack_of_direction,
    }

    // The square of an angle is y + y²/3 + …, where y is the square of its sine. The series'
    // other coefficients are positive, and add up to less than 1.14.
    least = above.least_size() * above.least_size()
    greatest = above.greatest_size() * above.greatest_size()
    low = least * least.mul_add(1.0 / 3.0, 1.0)
    high = greatest * greatest.mul_add(greatest.mul_add(1.14, 1.0 / 3.0), 1.0)
    loss.low[k] = lesser(@vertical_db[k] * low, max_vertical_loss_db) - slack_db
    loss.high[k] = lesser(@vertical_db[k] * high, max_vertical_loss_db) + slack_db
  }

  for k in 0..lanes {
    from_ahead = outlook.ahead.at(k).times(@tilt_cos.at(k))
    from_up = outlook.up.at(k).times(@tilt_sin.at(k))
    along = Span {
      middle: from_ahead.middle - from_up.middle,
      radius: from_ahead.radius + from_up.radius + slack_of_direction,
    }

    aside = Span { ..outlook.aside.at(k), radius: outlook.aside.radius[k] + slack_of_direction }
    (nearest, furthest) = (aside.least_size(), aside.greatest_size())
    least = angle_from_axis(along.high(), if along.high() > 0.0 { nearest } else { furthest })
    greatest = angle_from_axis(along.low(), if along.low() > 0.0 { furthest } else { nearest })
    (low, high) = (greater(least - slack_of_angle, 0.0), greatest + slack_of_angle)
    loss.low[k] = lesser((@horizontal_db[k] * low).mul_add(low, loss.low[k]), max_shape_loss_db)
    loss.high[k] = lesser((@horizontal_db[k] * high).mul_add(high, loss.high[k]), max_shape_loss_db)
  }

  loss
}

// Bounds what's left of this after a loss.
pub inline fn Between.minus(self, loss_db: Between) -> Between {
  var left = Between {}
  for k in 0..lanes {
    (left.low[k], left.high[k]) = (@low[k] - loss_db.high[k], @high[k] - loss_db.low[k])
  }

  left
}
