fn sketch(canvas: Canvas) -> List<Text> {
  List.filled_by(canvas.height, y => {
    row = List.filled_by(canvas.width, x => canvas.at(x, y))
    row.map(pixel => if pixel == white { "." } else if pixel == black { "#" } else { "+" }).join("")
  })
}

test "a line fills the pixels that it covers, and shades those that it half covers" {
  var canvas = Canvas(5, 4)
  canvas.line(vec2(1.5, 0.5), vec2(3.5, 0.5), 1.0, black)
  canvas.line(vec2(0.5, 3.0), vec2(1.5, 3.0), 1.0, black)
  expect sketch(canvas) == [".###.", ".....", "++...", "++..."]
}

test "what's outside the picture is left out" {
  var canvas = Canvas(3, 3)
  canvas.paint(Area { left: -1, top: 2, width: 9, height: 9 }, (x, _) => if x == 1 {
    black
  } else {
    white
  })

  canvas.line(vec2(-1e9, 0.5), vec2(1e9, 0.5), 1.0, black)
  canvas.dot(vec2(50.0, -50.0), 8.0, black)
  expect sketch(canvas) == ["###", "...", "#.."]
}

fn distance_to_line(spot: Spot, from: Spot, to: Spot) -> F64 {
  along = to - from
  if along.length_squared() == 0.0 { return (spot - from).length() }
  share = ((spot - from).dot(along) / along.length_squared()).clamp(0.0, 1.0)
  (spot - from.mix(to, share)).length()
}

test "a line is just what looking at every pixel would draw" (ends: [u8; 4], thickness: u8) {
  at = ends.map(end => F64(end) / 7.0 - 8.0)
  (from, to, width) = (vec2(at[0], at[1]), vec2(at[2], at[3]), F64(thickness) / 40.0)
  var canvas = Canvas(20, 20)
  canvas.line(from, to, width, black)
  for y in 0..20 {
    for x in 0..20 {
      cover = width / 2.0 + 0.5 - distance_to_line(vec2(F64(x) + 0.5, F64(y) + 0.5), from, to)
      expect canvas.at(x, y) == white.mix(black, cover.clamp(0.0, 1.0))
    }
  }
}

test "a mixed channel is rounded to the nearest, and up from a half" (from: u8, to: u8, share: u8) {
  part = each(F64(share) / 255.0, 0.5, 0.49999999999999994)
  expect F64(mix_channel(from, to, part)) == (F64(from) + (F64(to) - F64(from)) * part).round()
}
