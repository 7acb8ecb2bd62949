// Estimates a beam's loss at many tilts, in a third of the steps that `Beam.shape_loss_db` takes,
// and says how far off that can be.
//
// The vertical loss is a quadratic in the square of the sine that's above the beam. The horizontal
// loss moves little with the tilt, so it's a Taylor series about the present one, in how much
// further along the beam a location comes to be.
import masks
import math { pi }
import ./beam { Beam, Turn, View, max_vertical_loss_db }
import ./lane_math { Row, angle_from_axis, greater, lanes, lesser, zeros }

// A tilt, and how its sine and cosine differ from the present one's.
pub data Step { turn: Turn, more_sin: F32, more_cos: F32 }

// What's the same at every location.
pub type Estimator {
  pub readonly source: Beam,
  pub readonly now: Turn,
  pub readonly steps: List<Step>,
  furthest_sin: F32,
  furthest_cos: F32,
  vertical_curve_db: F32,
  vertical_error_db: F32,
}

pub fn Estimator.new(source: Beam, now: Turn, turns: [Turn]) -> Estimator {
  steps =
    turns.map(turn => Step { turn, more_sin: turn.sin - now.sin, more_cos: turn.cos - now.cos })

  // If y is the square of its sine, an angle's square is y + y²/3 + 8y³/45 + …, where every term is
  // positive. A quadratic that's exact at 0 and where the loss stops growing is too high between.
  vertical_db = F64(source.vertical_db)
  last_angle = min((F64(max_vertical_loss_db) / vertical_db).sqrt(), pi / 2.0)
  last = last_angle.sin().powi(2)
  curve = (last_angle.powi(2) - last) / last.powi(2)
  (excess, cubic) = (curve - 1.0 / 3.0, 8.0 / 45.0)
  worst = min(last, 2.0 * excess / (3.0 * cubic))
  misfit_db = vertical_db * worst.powi(2) * (excess - cubic * worst)

  Estimator {
    source,
    now,
    furthest_sin: steps.map(step => step.more_sin.abs()).max() else 0.0,
    furthest_cos: steps.map(step => step.more_cos.abs()).max() else 0.0,
    steps,
    vertical_curve_db: F32(vertical_db * curve),
    vertical_error_db: F32(misfit_db + 2.0 * vertical_db * last_angle * 1e-6 + 2e-5),
  }
}

// `horizontal_db` is the loss at the present tilt. It's left out of `loss_db`, so that the caller
// can take it from a threshold once, in place of adding it for each tilt.
pub type Estimate {
  ahead: Row,
  up: Row,
  slope_db: Row,
  curve_db: Row,
  pub readonly horizontal_db: Row,
  pub readonly error_db: Row,
}

pub inline fn Estimator.at(self, view: View) -> Estimate {
  var along = zeros, angle = zeros
  for k in 0..lanes {
    along[k] = view.ahead[k].mul_add(@now.cos, -view.up[k] * @now.sin)
    angle[k] = angle_from_axis(along[k], view.aside[k])
  }

  // A location is `radius` from the antenna's upright axis.
  var radius_squared = zeros, horizontal_db = zeros, slope_db = zeros, curve_db = zeros
  for k in 0..lanes {
    radius_squared[k] = greater(along[k].mul_add(along[k], view.aside[k] * view.aside[k]), 1e-12)
    per_square = 1.0 / radius_squared[k]
    falls_by = view.aside[k].abs() * per_square
    bends_by = 2.0 * falls_by * along[k] * per_square
    horizontal_db[k] = @source.horizontal_db * angle[k] * angle[k]
    slope_db[k] = -2.0 * @source.horizontal_db * angle[k] * falls_by
    curve_db[k] = @source.horizontal_db * angle[k].mul_add(bends_by, falls_by * falls_by)
  }

  // The angle's nth derivative is at most (n - 1)! over the nth power of the radius, which bounds
  // the series' remainder. The rest of the error is from rounding, and from `angle_from_axis`.
  var error_db = zeros
  for k in 0..lanes {
    furthest = view.ahead[k].abs().mul_add(@furthest_cos, view.up[k].abs() * @furthest_sin)
    per_radius = 1.0 / greater(radius_squared[k].sqrt() - furthest, 1e-6)
    drift = furthest * per_radius
    widest = angle[k] + drift + 1e-4
    remainder = drift * drift * drift * widest.mul_add(0.67, 1.0)
    rounding = widest * per_radius.mul_add(2e-6, 6e-5)
    error_db[k] = @source.horizontal_db.mul_add(remainder + rounding, @vertical_error_db)
  }

  Estimate { ahead: view.ahead, up: view.up, slope_db, curve_db, horizontal_db, error_db }
}

// An estimate is too rough to use right under the mast, for a tall beam or over a wide range of
// tilts. Only speed depends on where that line is drawn.
pub inline fn Estimate.is_close(self) -> Bool {
  masks.bitmask_x32(k => @error_db[k] > @horizontal_db[k].mul_add(0.002, 0.03)) == 0
}

// The loss, less `horizontal_db`. It isn't limited to `max_shape_loss_db`.
pub inline fn Estimator.loss_db(self, estimate: Estimate, step: Step) -> Row {
  var loss = zeros
  for k in 0..lanes {
    above = estimate.ahead[k].mul_add(step.turn.sin, estimate.up[k] * step.turn.cos)
    squared = above * above
    vertical = squared * squared.mul_add(@vertical_curve_db, @source.vertical_db)
    further = estimate.ahead[k].mul_add(step.more_cos, estimate.up[k] * -step.more_sin)
    slope = further.mul_add(estimate.curve_db[k], estimate.slope_db[k])
    loss[k] = further.mul_add(slope, lesser(vertical, max_vertical_loss_db))
  }

  loss
}
