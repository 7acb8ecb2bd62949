fn drawn(text: Str) -> List<u8> {
  var page = Canvas(300, 20)
  Pen { size: 10.0, color: canvas.black }.write(edit page, vec2(2.0, 2.0), text)
  page.to_png()
}

test "every glyph is made of whole strokes" {
  for code in 32..127 {
    for word in strokes(Char(u8(code))).words() {
      expect word.size >= 4 and word.size % 2 == 0 and word.bytes.all(b => b.is_digit())
    }
  }
}

test "accents are left off, and other scripts become boxes" {
  expect drawn("Zürich") == drawn("Zurich") and drawn("Zurich") != drawn("Zarich")
  expect drawn("東") == drawn("京") and drawn("東") != drawn("")
}

test "an ordinary name is drawn with no boxes" {
  expect drawn("St Mary’s – Bjørnstraße, Łódź") == drawn("St Mary's - Bjornstrasse, Lodz")
}

// A zero and a capital O are the same.
test "every printable ASCII character has a shape of its own, which isn't the box" {
  var owners = Map.of_pairs([(drawn("東"), '東')])
  for code in 32..127 {
    c = Char(u8(code))
    if c != '0' { expect owners.get_or_insert(drawn("{c}"), c) == c }
  }
}

test "curly quotes and dashes are drawn as plain ones" {
  expect drawn("‘a’ “b” c–d—e") == drawn(`'a' "b" c-d-e`)
}

test "a letter with no accent to leave off is spelled out, in either case and with any accent" {
  i = each(0..9)
  letter = ["ø", "æ", "œ", "ß", "ł", "đ", "ð", "þ", "ı"][i]
  spelling = ["o", "ae", "oe", "ss", "l", "d", "d", "th", "i"][i]
  capital = if letter == "ß" { "ẞ" } else { unicode.upper(letter) }
  for accent in ["", "\u{301}", "\u{304}"] {
    expect drawn(unicode.nfc("a{letter}{accent}z")) == drawn("a{spelling}z")
    expect drawn(unicode.nfc("a{capital}{accent}z")) == drawn("a{spelling.upper_ascii()}z")
  }
}

test "a text's width counts the gaps between its letters" {
  pen = Pen { size: 14.0, color: canvas.black }
  expect ["", "H", "HH"].map(text => pen.width_of(text).to_fixed(1)) == ["0.0", "8.0", "19.6"]
}

test "a text that's too wide is shortened" {
  pen = Pen { size: 7.0, color: canvas.black }
  expect [30.0, 20.0, 0.0].map(width => pen.shortened("HHHHH", width)) == ["HHHHH", "HH...", "..."]
}

// Tests read a picture's numbers by drawing them again, so this is what says that a 3 looks like
// one.
test "each digit looks like itself" {
  var page = Canvas(90, 12)
  pen = Pen { size: 10.5, color: canvas.black, thickness: 1.4 }
  for digit in 0..10 {
    pen.write(edit page, vec2(0.5 + 9.0 * F64(digit), 0.5), "{digit}")
  }

  lines = List.filled_by(12, y => {
    List.filled_by(88, x => if page.at(x, y).red < 128 { "#" } else { "." }).join("")
  })

  expect lines.join("\n") == """
    .#####.....##......#####....#####.......##...#######...#####...#######...#####....#####.
    ##...##....##.....##...##..##...##......##...#........##............##..##...##..##...##
    #.....#...###.....#.....#..#.....#.....###...#........#.............#...#.....#..#.....#
    #.....#..#..#..........##.......##....####...#........#............##...##...##..#.....#
    #.....#.....#..........##.....####....#.##...######...######.......##...#######..#.....#
    #.....#.....#.........##......####...##.##...#######..#######......#....#######..##....#
    #.....#.....#........##.........##...#..##........##..#....##.....##....##...##...######
    #.....#.....#.......##...........#..#######........#..#.....#.....#.....#.....#........#
    #.....#.....#.......#............#..#######........#..#.....#....##.....#.....#........#
    ##...##.....#......##......#....##......##...#....##..##...##....#......##...##.......##
    #######.....#.....#######...######......##....######..#######...##......#######....#####
    .#####......#.....#######...#####.............#####....#####.............#####.....####.
    """
}
