fn drawn(text: Str) -> List<u8> {
  var page = Canvas(60, 20)
  Pen { size: 10.0, color: canvas.black }.write(edit page, vec2(2.0, 2.0), text)
  page.to_png()
}

test "every glyph is made of whole strokes" {
  for code in 32..127 {
    for word in strokes(Char(u8(code))).words() {
      expect word.size >= 4 and word.size % 2 == 0 and word.bytes.all(b => b.is_digit())
    }
  }
}

test "accents are left off, and other scripts become boxes" {
  expect drawn("Zürich") == drawn("Zurich") and drawn("Zurich") != drawn("Zarich")
  expect drawn("東") == drawn("京") and drawn("東") != drawn("")
}

test "a text's width counts the gaps between its letters" {
  pen = Pen { size: 14.0, color: canvas.black }
  expect ["", "H", "HH"].map(text => pen.width_of(text).to_fixed(1)) == ["0.0", "8.0", "19.6"]
}

test "a text that's too wide is shortened" {
  pen = Pen { size: 7.0, color: canvas.black }
  expect [30.0, 20.0, 0.0].map(width => pen.shortened("HHHHH", width)) == ["HHHHH", "HH...", "..."]
}
