// Draws who is served by which antenna, at one set of tilts.
import vectors { vec2 }
import ./canvas { Area, Canvas, Color, Spot, black, rgb, white }
import ./cells
import ./coloring
import ./coverage { Census, Service, first_antenna_code, service_of }
import ./footprint
import ./frame { Frame, caption, draw_key, draw_marker, heading, ink, label_key, margin, spot }
import ./labels { Labels, Marker, Pointer }
import ./packed { Packed }
import ./scene { Scene }
import ./spill { Spill }
import ./study { Outcome }

// None is red or gray, which are kept for people who aren't served.
pub const antenna_colors: [Color; coloring.color_count] = [
  rgb(0x2f7ed8),
  rgb(0x3aa655),
  rgb(0xd9b310),
  rgb(0x8a5cd0),
  rgb(0x12a5a5),
  rgb(0x8fb820),
  rgb(0x3d4fb5),
]

const drowned_color = rgb(0xe0201b)
const weak_color = rgb(0x3a3a3a)
const unserved_land = rgb(0xdedcd8)
const required_color = rgb(0x0b6b2d)
const border_color = black
const hatched_key_color = rgb(0xb8c4d6)

const heading_keys_top = 70
const map_top = 100
const max_map_height = 900
const notes_gap = 40
const legend_columns = 4
const line_height = 26

// Labels may use the blank strips between the map and the lines of text above and below it. A line
// inks the rows from 2 above its top to 18 below, and labels leave one more row blank on each side.
const clear_above_line = 3
const clear_below_line = 19

const explanation =
  "Deeper colors have more people. The dot at the end of a line is where a beam's center lands."

// Where the map is on its page.
pub fn whole_view(scene: Scene) -> Frame {
  Frame.fit(scene.terrain, frame.Window.whole(scene.terrain), map_top, max_map_height)
}

// Each antenna's color, for both maps.
pub fn choose_colors(scene: Scene, before: Outcome, after: Outcome) -> List<Color> {
  coloring.choose(whole_view(scene), [before.services, after.services], scene.antennas.size)
    .map(number => antenna_colors[number])
}

// `spill` is that of the outcome's tilts, if the scene asks for it.
pub fn draw(
  title: Str,
  scene: Scene,
  people: Packed,
  outcome: Outcome,
  spill: read Spill?,
  colors: [Color],
) -> Canvas {
  require colors.size == scene.antennas.size

  view = whole_view(scene)
  (pointers, markers) = (pointers_of(view, scene, outcome), markers_of(view, scene, outcome))
  notes_top = view.bottom() + notes_gap
  (top, end) = (heading_keys_top + clear_below_line, notes_top - clear_above_line)
  texts = labels.arrange(view, top, end, pointers, markers)
  notes = notes_of(markers.size - texts.names.size)
  key_top = notes_top + notes.size * line_height + 10
  legend_top = if spill is none { key_top } else { key_top + line_height + 10 }
  legend_lines = scene.antennas.size.ceil_div(legend_columns)
  var page = Canvas(frame.page_width, legend_top + legend_lines * line_height + margin)

  draw_heading(edit page, title, outcome.census, spill)
  palette = Palette(typical_crowd(people), colors)
  view.paint(edit page, at => palette.color(outcome.services.codes.at(at), people.at(at)))
  if spill is some(shown) {
    draw_spill(edit page, view, scene, shown)
    explain_spill(edit page, key_top)
  }

  view.draw_scale(edit page)
  draw_overlay(edit page, pointers, markers, texts)
  for i, note in notes {
    caption.write(edit page, spot(margin, notes_top + i * line_height), note)
  }

  over_limit = Set.of(spill?.over_limit(scene) else [])
  draw_legend(edit page, legend_top, scene, outcome, over_limit, colors)
  page
}

// The lines of text under the map.
fn notes_of(names_left_out: Int) -> List<Text> {
  if names_left_out == 0 { return [explanation] }
  count = names_left_out.with_noun("place's name", "places' names")
  [explanation, "Left out for lack of room: {count}."]
}

fn draw_heading(edit page: Canvas, title: Str, census: Census, spill: read Spill?) {
  everyone = census.served + census.drowned + census.weak
  summary = "{title}: {census.served.with_commas()} of {everyone.with_commas()} people served"
  heading.write(edit page, spot(margin, 24), summary)

  var next = spot(margin, heading_keys_top)
  next =
    draw_key(edit page, next, drowned_color, "{census.drowned.with_commas()} lost to interference")
  next = draw_key(edit page, next, weak_color, "{census.weak.with_commas()} with too weak a signal")
  if spill is some(shown) {
    _ = draw_hatched_key(edit page, next, "{shown.total().with_commas()} served by spill")
  }
}

// The number of people that gets the deepest color: twice the mean of the places that have any.
fn typical_crowd(people: Packed) -> F64 {
  inhabited = people.count_nonzero(0, people.size)
  if inhabited == 0 { 1.0 } else { 2.0 * F64(people.sum()) / F64(inhabited) }
}

// Has the ground's colors ready for each service's code, where there are only a few people.
type Palette { crowd: F64, by_antenna: [Color], colors: List<[Color; few_people]> }

const few_people = 16

fn Palette.new(crowd: F64, by_antenna: [Color]) -> Palette {
  colors = List.filled_by(first_antenna_code + by_antenna.size, code => {
    var row = [white; few_people]
    for people in 0..few_people {
      row[people] = color_for(u32(code), u32(people), crowd, by_antenna)
    }

    row
  })

  Palette { crowd, by_antenna, colors }
}

inline fn Palette.color(self, code: u32, people: u32) -> Color {
  if people < few_people {
    @colors[code][people]
  } else {
    color_for(code, people, @crowd, @by_antenna)
  }
}

fn color_for(code: u32, people: u32, crowd: F64, by_antenna: [Color]) -> Color {
  ground_color(service_of(code), min(F64(people) / crowd, 1.0), by_antenna)
}

// `crowding` is from 0 to 1.
fn ground_color(service: Service, crowding: F64, by_antenna: [Color]) -> Color {
  depth = if crowding > 0.0 { 0.35 + 0.65 * crowding } else { 0.0 }
  match service {
    :served(antenna) => white.mix(by_antenna[antenna], 0.25 + 0.75 * depth)
    :drowned => unserved_land.mix(drowned_color, depth)
    :weak => unserved_land.mix(weak_color, depth)
  }
}

fn draw_spill(edit page: Canvas, view: Frame, scene: Scene, spill: Spill) {
  (columns, rows) = (view.grid_columns(), view.grid_rows())
  page.tint(view.area, ink, (x, y) => {
    is_spilled = spill.is_spilled[rows[y] * scene.terrain.heights.columns + columns[x]]
    if is_spilled { hatching(x, y) } else { 0.0 }
  })

  masts = scene.antennas.map(antenna => antenna.position)
  view.draw_borders(edit page, border_color, (easts, north) => {
    cells.nearest_along(masts, easts, north)
  })
}

// How much ink a hatched pixel gets. Most get none, so that the antenna's color shows.
fn hatching(x: Int, y: Int) -> F64 {
  if (x + y) % 6 < 2 { 0.6 } else { 0.0 }
}

fn explain_spill(edit page: Canvas, top: Int) {
  var next = spot(margin, top)
  page.line(next + vec2(0.0, 6.5), next + vec2(16.0, 6.5), 1.0, border_color)
  next = label_key(edit page, next, "Thin line: the nearest mast changes")
  next = draw_hatched_key(edit page, next, "Hatched: served from outside its mast's cell")
  draw_warning(edit page, next)
  _ = label_key(edit page, next, "Spills over its limit")
}

fn draw_hatched_key(edit page: Canvas, corner: Spot, text: Str) -> Spot {
  (left, top) = (corner.x.to_int_clamped(), corner.y.to_int_clamped() - 1)
  swatch = Area { left, top, width: 16, height: 16 }
  page.paint(swatch, (x, y) => hatched_key_color.mix(ink, hatching(x, y)))
  label_key(edit page, corner, text)
}

// The mark of an antenna that's over its limit. It's the size of a key's dot.
fn draw_warning(edit page: Canvas, corner: Spot) {
  center = corner + vec2(8.0, 6.5)
  page.dot(center, 16.0, drowned_color)
  page.line(center - vec2(0.0, 4.0), center + vec2(0.0, 0.5), 2.0, white)
  page.dot(center + vec2(0.0, 4.0), 2.4, white)
}

// A beam whose center leaves the map gets a thin stub, to show which way it faces.
fn pointers_of(view: Frame, scene: Scene, outcome: Outcome) -> List<Pointer> {
  List.filled_by(scene.antennas.size, i => {
    antenna = scene.antennas[i]
    mast = view.spot_of(antenna.position)
    facing = vec2(antenna.azimuth.to_radians().sin(), -antenna.azimuth.to_radians().cos())
    center = footprint.center(antenna, outcome.tilts[i], scene.terrain)
    end = center.map(it => view.spot_of(it.point)) else (mast + facing.scale(18.0))
    Pointer { mast, end, facing, has_dot: center is not none }
  })
}

fn markers_of(view: Frame, scene: Scene, outcome: Outcome) -> List<Marker> {
  scene.required.map(place => Marker {
    center: view.spot_of(scene.terrain.center_of(place.location)),
    name: place.name,
    is_covered: outcome.services.at(place.location) is :served(_),
  })
}

// What matters more is drawn later, so nothing can hide a red marker.
fn draw_overlay(edit page: Canvas, pointers: [Pointer], markers: [Marker], texts: Labels) {
  for pointer in pointers {
    if pointer.has_dot { draw_marker(edit page, pointer.end, frame.dot_diameter, ink) }

    page.line(pointer.mast, pointer.end, if pointer.has_dot { 2.0 } else { 1.0 }, ink)
  }

  for label in texts.names + texts.numbers {
    caption.write_over(edit page, label.corner, label.text)
  }

  for pointer in pointers {
    draw_marker(edit page, pointer.mast, frame.mast_diameter, ink)
  }

  for marker in markers.sorted_by(it => not it.is_covered) {
    color = if marker.is_covered { required_color } else { drowned_color }
    draw_marker(edit page, marker.center, frame.place_diameter, color)
    page.dot(marker.center, 6.0, white)
  }
}

fn draw_legend(
  edit page: Canvas,
  top: Int,
  scene: Scene,
  outcome: Outcome,
  over_limit: Set<Size>,
  colors: [Color],
) {
  column_width = frame.content_width / legend_columns
  for i, antenna in scene.antennas {
    corner =
      spot(margin + i % legend_columns * column_width, top + i / legend_columns * line_height)
    figures = " at {outcome.tilts[i]}: {outcome.census.by_antenna[i].with_commas()}"
    room = column_width - if over_limit.has(i) { 60 } else { 40 }
    name = caption.shortened("{i + 1}. {antenna.name}", F64(room) - caption.width_of(figures))
    next = draw_key(edit page, corner, colors[i], name + figures)
    if over_limit.has(i) { draw_warning(edit page, next - vec2(23.0, 0.0)) }
  }
}
