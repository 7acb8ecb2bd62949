import ./canvas { black }
import ./samples { random_city }

test "each pixel has its location's color, shaded by the slope there" (seed: u32) {
  terrain = random_city(seed).scene.terrain
  view = Frame.fit(terrain, Window.whole(terrain), 2, 12)
  var page = Canvas(page_width, 15)
  view.paint(edit page, at => rgb(u32(at) * 9001))

  step = terrain.cell_m
  for y in 0..view.area.height {
    for x in 0..view.area.width {
      point = view.point_at(x, y)
      toward_sun = terrain.height_at(Point { east: point.east - step, north: point.north + step })
      away = terrain.height_at(Point { east: point.east + step, north: point.north - step })
      light = (0.6 * (away - toward_sun) / step).clamp(-0.3, 0.3)
      expect page.at(view.area.left + x, 2 + y) == rgb(u32(terrain.location_at(point)) * 9001)
        .mix(if light > 0.0 { white } else { black }, light.abs())
    }
  }
}
