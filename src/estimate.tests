import random
import ./beam { Block, max_shape_loss_db }
import ./samples { any_scene, panel, terrain_of, tilt_of }
import ./scene_file { Radio }
import ./tilts { Range, Tilt }

// Returns whether the estimate is a close one.
fn check_estimate(source: Beam, tilt: Tilt, block: Block) -> Bool {
  estimator = Estimator(source, Turn.of(tilt), tilt.choices().map(choice => Turn.of(choice)))
  view = source.view(block)
  estimate = estimator.at(view)
  for step in estimator.steps {
    (exact, rough) = (source.shape_loss_db(view, step.turn), estimator.loss_db(estimate, step))
    for k in 0..lanes {
      whole = min(estimate.horizontal_db[k] + rough[k], max_shape_loss_db)
      expect (whole - exact[k]).abs() <= estimate.error_db[k]
    }
  }

  estimate.is_close()
}

test "an estimate is never off by more than it says" (seed: u32) {
  scene = any_scene(seed)
  var rng = random.new(u64(seed))
  for antenna in scene.antennas {
    var other = copy antenna
    other.model.horizontal_width = 0.5 * F64(720).pow(0.999 * rng.float())
    other.model.vertical_width = 0.5 * F64(360).pow(0.999 * rng.float())
    locations: List<Size> = List.filled_by(lanes, _ => rng.below(scene.terrain.heights.cells.size))
    for it in [copy antenna, other] {
      _ = check_estimate(Beam.of(it, scene.radio), it.tilt, Block.of(scene.terrain, locations))
    }
  }
}

test "a sector's estimate is close, except straight below it" {
  height = each(0, 30)
  terrain = terrain_of(lanes, 2, 200.0, (_, _) => height)
  tilt = tilt_of(each(0, 7, 14), Range { low: 0, high: 14, step: 0.5 })
  source = Beam.of(panel(3100.0, 300.0, each(0.0, 100.0), tilt), Radio {})
  locations = terrain.locations()

  // At a height of 30 m, that location is right at the antenna, where no tilt makes a difference.
  expect check_estimate(source, tilt, Block.of(terrain, locations[..lanes])) == (height == 30)
  expect check_estimate(source, tilt, Block.of(terrain, locations[lanes..]))
}
