import random
import ./plain
import ./samples { any_scene, panel, terrain_of, tilt_of }
import ./scene_file { Radio }
import ./terrain { Terrain }

fn check_bounds(source: Beam, turns: [Turn], terrain: Terrain, locations: [Size]) {
  beams = Beams.filled(source, Sweep.of(turns))
  outlook = beams.outlook(Patches.filled(Patch.around([Block.of(terrain, locations)])))
  loss = beams.shape_loss_db(outlook)
  for location in locations {
    for turn in turns {
      signal = plain.exact_signal(source, turn, terrain, location)
      expect outlook.peak_dbm.low[0] < signal.peak_dbm < outlook.peak_dbm.high[0]
      expect loss.low[0] <= signal.loss_db <= loss.high[0]
    }
  }
}

test "no signal in a patch is outside its bounds, at one tilt or at several" (seed: u32) {
  scene = any_scene(seed)
  var rng = random.new(u64(seed))
  (columns, count) = (scene.terrain.heights.columns, scene.terrain.heights.cells.size)
  for antenna in scene.antennas {
    turns = antenna.tilt.choices().map(tilt => Turn.of(tilt))
    for side in [1, 2, 5] {
      // A patch of one location has the tightest bounds, and one at the mast has every bearing.
      corner = if rng.chance(0.2) {
        scene.terrain.location_at(antenna.position)
      } else {
        rng.below(count)
      }

      locations: List<Size> =
        List.filled_by(side * side, i => (corner + i / side * columns + i % side) % count)
      first = rng.below(turns.size)
      for some_turns in [turns[first..], turns[first..first + 1]] {
        check_bounds(Beam.of(antenna, scene.radio), some_turns, scene.terrain, locations)
      }
    }
  }
}

test "the bounds hold right at an antenna, straight below it and at the extremes of every range" {
  cell_m = each(0.1, 100_000.0)
  terrain = terrain_of(3, 1, cell_m, (column, _) => [30, -500, 9000][column])
  var antenna = panel(each(0.5, 1.5) * cell_m, 0.5 * cell_m, 90.0, tilt_of(0))
  (antenna.model.horizontal_width, antenna.model.vertical_width) = each((0.5, 0.5), (360.0, 180.0))
  source = Beam.of(antenna, Radio { loss_exponent: 10.0 })
  for tilt in [tilt_of(-90), tilt_of(0), tilt_of(90)] {
    for location in 0..3 { check_bounds(source, [Turn.of(tilt)], terrain, [location]) }
  }
}
