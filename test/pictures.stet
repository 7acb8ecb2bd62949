// Plans a small, flat town with the built program, $PROGRAM, and reads its pictures back. What they
// show has to agree with the people's grid, and with the CSV files and the text of the same run.
import error
import exec
import io
import /src/canvas { Canvas, Color, rgb, white }
import /src/frame { caption, draw_key, heading, ink, spot }
import ./png_reader { check }

// The map is 1,200 pixels wide, so a cell is 40.
const columns = 30
const rows = 12
const cell_m = 100.0
const cell_pixels = 40
const map_left = 30
const map_top = 100

// Each mast is 30 m high, and faces due east or west.
data Mast { name: Str, east_m: F64, north_m: F64, facing: F64, color: Color }

const masts = [
  Mast { name: "West", east_m: 100.0, north_m: 900.0, facing: 1.0, color: rgb(0x2f7ed8) },
  Mast { name: "East", east_m: 2100.0, north_m: 700.0, facing: -1.0, color: rgb(0x3aa655) },
  Mast { name: "South", east_m: 700.0, north_m: 200.0, facing: 1.0, color: rgb(0xd9b310) },
]

const drowned_color = rgb(0xe0201b)
const weak_color = rgb(0x3a3a3a)
const empty_land = rgb(0xdedcd8)

fn people_at(location: Int) -> Int { location * 7 % 11 * (1 + location % columns) }

fn grid_of(cell: fn(Int) -> Int) -> Text {
  List
    .filled_by(rows, row => {
      List.filled_by(columns, column => "{cell(row * columns + column)}").join(",") + "\n"
    })
    .join("")
}

fn scene() -> Text {
  listed = masts.map(mast => """
    \{"east_m": {mast.east_m}, "north_m": {mast.north_m}, "height_m": 30, "antennas": [
      \{"name": "{mast.name}", "model": "panel", "azimuth": {90.0 * mast.facing}, "power_dbm": 43, "tilt": 9}]}
    """)

  """
    \{"cell_m": {cell_m}, "radio": \{"min_signal_dbm": -82, "min_sinr_db": 6},
    "models": \{"panel": \{"horizontal_width": 65, "vertical_width": 8, "gain_dbi": 17, "min_tilt": 2, "max_tilt": 12}},
    "masts": [{listed.join(",")}]}
    """
}

data Picture { name: Text, page: Canvas }

fn Picture.read(name: Str) -> Picture {
  Picture { name, page: png_reader.decode(name, io.read("./{name}")) }
}

// A strip across the whole picture has to be what `write` makes of a blank one, to the last pixel.
fn Picture.check_strip(self, what: Str, top: Int, height: Size, write: fn(edit Canvas)) {
  var strip = Canvas(@page.width, height)
  write(edit strip)
  for y in 0..height {
    for x in 0..@page.width {
      check(@page.at(x, top + y) == strip.at(x, y), "{@name} has the wrong {what}")
    }
  }
}

// Lines and labels hide only a part of a cell, so its commonest color is the ground's.
fn Picture.ground_at(self, location: Int) -> Color {
  (left, top) =
    (map_left + location % columns * cell_pixels, map_top + location / columns * cell_pixels)
  var counts = Map<Color, Int>()
  for y in 0..cell_pixels {
    for x in 0..cell_pixels { counts.increment(@page.at(left + x, top + y)) }
  }

  counts.entry_list().max_by(entry => entry.value)?.key else panic("a cell has pixels")
}

fn is_blend(color: Color, from: Color, to: Color) -> Bool {
  any percent in 20..=100 { is_near(color, from.mix(to, F64(percent) / 100.0)) }
}

fn is_near(a: Color, b: Color) -> Bool {
  [(a.red, b.red), (a.green, b.green), (a.blue, b.blue)].all(((x, y)) => max(x, y) - min(x, y) <= 2)
}

// There's a dot at the mast, and one where its beam's center lands. The picture has the whole map.
fn Picture.check_dots(self, mast: Mast, degrees: F64) {
  y = map_top + ((F64(rows) - mast.north_m / cell_m) * F64(cell_pixels)).to_int_clamped()
  for ahead_m in [0.0, 30.0 / degrees.to_radians().tan()] {
    x = map_left
      + ((mast.east_m + mast.facing * ahead_m) / cell_m * F64(cell_pixels)).to_int_clamped()

    // The line between the dots is too thin to reach these.
    is_dot = @page.at(x, y - 3) == ink and @page.at(x, y + 2) == ink
    check(is_dot, "{@name} has no dot {ahead_m} m ahead of {mast.name}")
  }
}

// The people whom a map shows with each service.
data Shown { by_antenna: List<Int>, drowned: Int = 0, weak: Int = 0 }

// `numbers` has each location's antenna, or 0.
fn Picture.count_people(self, numbers: [Int]) -> Shown {
  var shown = Shown { by_antenna: List.filled(masts.size, 0) }
  for location, number in numbers {
    (color, people) = (@ground_at(location), people_at(location))
    complaint = "{@name} has the wrong color at location {location}"
    if number > 0 {
      check(is_blend(color, white, masts[number - 1].color), complaint)
      shown.by_antenna[number - 1] += people
    } else if is_blend(color, empty_land, drowned_color) {
      shown.drowned += people
    } else if is_blend(color, empty_land, weak_color) {
      shown.weak += people
    } else {
      check(color == empty_land and people == 0, complaint)
    }
  }

  shown
}

fn read_csv(name: Str) -> List<List<Text>> {
  io.read_text("./{name}").lines().map(line => line.split(',').map(cell => Text(cell)))
}

// `side` is 0 for before and 1 for after, which is the order of the columns in the report and in
// tilts.csv.
fn check_map(title: Str, side: Size, report: Str) -> Shown {
  picture = Picture.read("{title.lower_ascii()}.png")
  numbers =
    read_csv("{title.lower_ascii()}.csv").flat_map(row => row.filter_map(cell => cell.to_int()))
  check(numbers.size == columns * rows, "{title}: the grid isn't whole")

  shown = picture.count_people(numbers)
  served = shown.by_antenna.sum()
  for (label, count) in [
    ("People served", served),
    ("Lost to interference", shown.drowned),
    ("Signal too weak", shown.weak),
  ] {
    printed = report.lines().filter_map(line => line.strip_prefix(label)?.words().get(side))
    check(
      count > 0 and printed == [count.with_commas()],
      "{picture.name} shows {count} for {label}",
    )
  }

  everyone = List.filled_by(numbers.size, location => people_at(location)).sum()
  picture.check_strip("heading", 0, map_top, (edit strip) => {
    heading.write(
      edit strip,
      spot(30, 24),
      "{title}: {served.with_commas()} of {everyone.with_commas()} people served",
    )
    next = draw_key(
      edit strip,
      spot(30, 70),
      drowned_color,
      "{shown.drowned.with_commas()} lost to interference",
    )
    _ = draw_key(edit strip, next, weak_color, "{shown.weak.with_commas()} with too weak a signal")
  })

  tilts = read_csv("tilts.csv")[1..].filter_map(row => row[2 + side].to_float())
  picture.check_strip("legend", map_top + rows * cell_pixels + 66, 40, (edit strip) => {
    for i, mast in masts {
      entry = "{i + 1}. {mast.name} at {tilts[i]}°: {shown.by_antenna[i].with_commas()}"
      _ = draw_key(edit strip, spot(30 + 300 * i, 10), mast.color, entry)
    }
  })

  for i, mast in masts { picture.check_dots(mast, tilts[i]) }
  shown
}

// At 3°, this beam reaches every side of the map, so the picture has all of it.
fn check_beam() {
  picture = Picture.read("beam.png")
  picture.check_strip("heading", 0, map_top, (edit strip) => {
    heading.write(edit strip, spot(30, 24), "West: a 65° by 8° beam, tilted 3°")
    caption.write(
      edit strip,
      spot(30, 70),
      "Near edge: 244 m.   Center: 572 m.   Far edge: off the map.   Width: off the map.",
    )
  })

  picture.check_dots(masts[0], 3.0)
}

fn main() {
  program = Env.get("PROGRAM") else fail error.other("PROGRAM isn't set")
  io.save("scene.json", scene())
  io.save("heights.csv", grid_of(_ => 0))
  io.save("people.csv", grid_of(people_at))

  report = exec.output("{program} plan scene.json heights.csv people.csv --out .", timeout: 5m)
  (before, after) = (check_map("Before", 0, report), check_map("After", 1, report))
  check(
    before.drowned != after.drowned and before.weak != after.weak,
    "the maps are too alike to tell apart",
  )

  _ = exec.output("{program} draw scene.json heights.csv West --tilt 3 --out beam.png", timeout: 5m)
  check_beam()
}
