fn sketch(canvas: Canvas) -> List<Text> {
  canvas.pixels.chunks(canvas.width).map(row => {
    row.map(pixel => if pixel == white { "." } else if pixel == black { "#" } else { "+" }).join("")
  })
}

test "a line fills the pixels that it covers, and shades those that it half covers" {
  var canvas = Canvas(5, 4)
  canvas.line(vec2(1.5, 0.5), vec2(3.5, 0.5), 1.0, black)
  canvas.line(vec2(0.5, 3.0), vec2(1.5, 3.0), 1.0, black)
  expect sketch(canvas) == [".###.", ".....", "++...", "++..."]
}

test "what's outside the picture is left out" {
  var canvas = Canvas(3, 3)
  canvas.paint(Area { left: -1, top: 2, width: 9, height: 9 }, (x, _) => if x == 1 {
    black
  } else {
    white
  })

  canvas.line(vec2(-1e9, 0.5), vec2(1e9, 0.5), 1.0, black)
  canvas.dot(vec2(50.0, -50.0), 8.0, black)
  expect sketch(canvas) == ["###", "...", "#.."]
}
