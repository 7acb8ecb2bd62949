import ./samples { panel, random_town, terrain_of, tilt_of }

test "the beam is colored from its near edge to its far edge" {
  plain = terrain_of(10, 1, 100.0, (_, _) => 0)
  antenna = panel(0.0, 50.0, 90.0, tilt_of(6))  // Its edges land at 170 m and 859 m.
  expect [165.0, 175.0, 850.0, 865.0, 1001.0].map(ahead => color_at(antenna, plain, ahead, 0.01))
    == [sky_color, beam_color, beam_color, sky_color, canvas.white]
  expect color_at(antenna, plain, 300.0, -0.01) == ground_color
}

test "the plot has the antenna and every landing" (seed: u32) {
  scene = random_town(seed).scene
  antenna = scene.antennas[0]
  lands = footprint.of(antenna, antenna.tilt, scene.terrain)
  plot = Plot.fit(antenna, lands, scene.terrain, 0)

  var spots: List<Spot> = [plot.spot_of(0.0, antenna.altitude_m)]
  for landing in [lands.near, lands.center, lands.far] {
    if landing is some(it) {
      spots.push(plot.spot_of(it.ahead_m, scene.terrain.height_at(it.point)))
    }
  }

  for it in spots {
    expect F64(margin) <= it.x <= F64(margin + content_width) and 0.0 <= it.y <= F64(plot_height)
  }
}
