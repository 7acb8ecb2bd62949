// Writes text on a canvas, in a small font of straight strokes.
import unicode
import vectors { vec2 }
import ./canvas { Canvas, Color, Spot }

// Each word is a stroke, and each pair of digits in it is a point's x and y. Capitals run from y =
// 0 down to 7, and small letters from 2. A character that has no glyph is drawn as a box.
table strokes(c: Char) -> Str {
  ' '  => ""
  'A'  => "072047 1535"
  'B'  => "00304142334446370700 0333"
  'C'  => "4130100106173746"
  'D'  => "003041463707 0007"
  'E'  => "40000747 0333"
  'F'  => "400007 0333"
  'G'  => "41301001061737464424"
  'H'  => "0007 4047 0343"
  'I'  => "0020 1017 0727"
  'J'  => "4046371706"
  'K'  => "0007 4004 1347"
  'L'  => "000747"
  'M'  => "0700346067"
  'N'  => "07004740"
  'O'  => "103041463717060110"
  'P'  => "07003041433404"
  'Q'  => "103041463717060110 2548"
  'R'  => "07003041433404 2447"
  'S'  => "413010010213334446371706"
  'T'  => "0040 2027"
  'U'  => "000617374640"
  'V'  => "002740"
  'W'  => "0017325760"
  'X'  => "0047 4007"
  'Y'  => "002440 2427"
  'Z'  => "00400747"
  'a'  => "12324347 441405061737 3746"
  'b'  => "0007 0312324346371706"
  'c'  => "4332120306173746"
  'd'  => "4047 4332120306173746"
  'e'  => "04444332120306173746"
  'f'  => "30201117 0232"
  'g'  => "4248391908 4332120305163645"
  'h'  => "0007 0312324347"
  'i'  => "0207 0000"
  'j'  => "121809 1010"
  'k'  => "0007 3205 1437"
  'l'  => "000617"
  'm'  => "0207 0312223337 3342526367"
  'n'  => "0207 0312324347"
  'o'  => "123243463717060312"
  'p'  => "0209 0312324346371706"
  'q'  => "4249 4332120306173746"
  'r'  => "0207 042232"
  's'  => "43321203143546371706"
  't'  => "10162737 0232"
  'u'  => "0206173746 4247"
  'v'  => "022742"
  'w'  => "0217335762"
  'x'  => "0247 4207"
  'y'  => "0227 421909"
  'z'  => "02420747"
  '0'  => "103041463717060110"
  '1'  => "022027"
  '2'  => "01103041420747"
  '3'  => "01103041423323 334446371706"
  '4'  => "37300545"
  '5'  => "400003334446371706"
  '6'  => "30100106173746443303"
  '7'  => "004017"
  '8'  => "103041423313020110 1304061737464433"
  '9'  => "17374641301001031444"
  '.'  => "0707"
  ','  => "1609"
  ':'  => "0303 0707"
  ';'  => "1313 1609"
  '!'  => "0004 0707"
  '?'  => "011030414224 2727"
  '\'' => "0002"
  '"'  => "0002 2022"
  '-'  => "0434"
  '+'  => "0444 2226"
  '='  => "0343 0545"
  '_'  => "0848"
  '/'  => "0830"
  '('  => "20020628"
  ')'  => "00222608"
  '&'  => "47121120313205061727 2744"
  '#'  => "1017 3037 0242 0545"
  '%'  => "0750 0010110100 4656574746"
  '$'  => "423111020314344546371706 2028"
  '*'  => "2125 0244 0442"
  '<'  => "420446"
  '>'  => "024406"
  '@'  => "5818070211516265564543 433324253645"
  '['  => "20000828"
  ']'  => "00202808"
  '{'  => "302011130415172838"
  '}'  => "001021233425271808"
  '\\' => "0038"
  '|'  => "0009"
  '^'  => "032043"
  '`'  => "0011"
  '~'  => "041323354554"
  '°'  => "102031322313020110"
  else => "0040470700"
}

// What's drawn in place of a character that has no glyph, if there's anything like it.
table stand_in(c: Char) -> Str? {
  '\u{300}'..='\u{36f}' => ""  // An accent is left off, so that "Zürich" is still legible.
  '‘' or '’'            => "'"
  '“' or '”'            => "\""
  '–' or '—'            => "-"
  'ø'                   => "o"
  'Ø'                   => "O"
  'æ'                   => "ae"
  'Æ'                   => "AE"
  'œ'                   => "oe"
  'Œ'                   => "OE"
  'ß'                   => "ss"
  'ẞ'                   => "SS"
  'ł'                   => "l"
  'Ł'                   => "L"
  'đ' or 'ð'            => "d"
  'Đ' or 'Ð'            => "D"
  'þ'                   => "th"
  'Þ'                   => "TH"
  'ı'                   => "i"
  else                  => none
}

// Accents are taken apart from their letters first, since ǿ is an ø with one.
fn spelled_plainly(text: Str) -> Text {
  var plain = ""
  for c in unicode.nfkd(text).chars {
    if stand_in(c) is some(spelling) { plain.add(spelling) } else { plain.push_char(c) }
  }

  plain
}

// Calls `stroke` for each straight piece of the text, in the font's units, and returns its width.
fn trace_text(text: Str, stroke: fn(Spot, Spot)) -> F64 {
  var left = 0.0
  for c in spelled_plainly(text).chars {
    var width = if c == ' ' { 1.5 } else { 0.0 }
    for word in strokes(c).words() {
      points = word.bytes.chunks(2).map(xy => vec2(left + F64(xy[0] - '0'), F64(xy[1] - '0')))
      for i in 1..points.size { stroke(points[i - 1], points[i]) }
      for point in points { width = max(width, point.x - left) }
    }

    left += width + gap
  }

  max(left - gap, 0.0)
}

const gap = 1.8
const capital_height = 7.0

// `size` is the height of a capital, in pixels.
pub data Pen { size: F64, color: Color, thickness: F64 = 1.5 }

pub fn Pen.width_of(self, text: Str) -> F64 {
  trace_text(text, (_, _) => {}) * @size / capital_height
}

// The text's width and height. It's as high as a capital, or more if some letter hangs below.
pub fn Pen.size_of(self, text: Str) -> Spot {
  var height = capital_height
  width = trace_text(text, (from, to) => { height = max(height, max(from.y, to.y)) })
  vec2(width * @size / capital_height, height * @size / capital_height)
}

// Returns the text, or as much of it as fits in `width` with dots after it.
pub fn Pen.shortened(self, text: Str, width: F64) -> Text {
  if @width_of(text) <= width { return text }

  var kept = ""
  for c in text.chars {
    if @width_of("{kept}{c}...") > width { break }
    kept.push_char(c)
  }

  kept + "..."
}

// `corner` is the top left corner of a first capital.
pub fn Pen.write(self, edit page: Canvas, corner: Spot, text: Str) {
  scale = @size / capital_height
  _ = trace_text(text, (from, to) => {
    page.line(corner + from.scale(scale), corner + to.scale(scale), @thickness, @color)
  })
}

const rim_thickness = 3.5

// How far `write_over` reaches beyond a text's size, on every side.
pub fn Pen.reach(self) -> Spot {
  reach = (@thickness + rim_thickness) / 2.0 + 0.5
  vec2(reach, reach)
}

// Writes with a white rim, which keeps text legible on a map.
pub fn Pen.write_over(self, edit page: Canvas, corner: Spot, text: Str) {
  Pen { ..self, color: canvas.white, thickness: @thickness + rim_thickness }.write(
    edit page,
    corner,
    text,
  )
  @write(edit page, corner, text)
}
