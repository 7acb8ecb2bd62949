// Draws who is served by which antenna, at one set of tilts.
import vectors { vec2 }
import ./canvas { Canvas, Color, rgb, white }
import ./coloring
import ./coverage { Service, first_antenna_code, service_of }
import ./footprint
import ./frame { Frame, caption, draw_key, draw_marker, heading, ink, margin, spot }
import ./packed { Packed }
import ./scene { Scene }
import ./study { Outcome }

// None is red or gray, which are kept for people who aren't served.
const antenna_colors: [Color; coloring.color_count] = [
  rgb(0x2f7ed8),
  rgb(0x3aa655),
  rgb(0xd9b310),
  rgb(0x8a5cd0),
  rgb(0x12a5a5),
  rgb(0x8fb820),
  rgb(0x3d4fb5),
]

const drowned_color = rgb(0xe0201b)
const weak_color = rgb(0x3a3a3a)
const unserved_land = rgb(0xdedcd8)
const required_color = rgb(0x0b6b2d)

const map_top = 100
const max_map_height = 900
const legend_columns = 4
const line_height = 26

const explanation =
  "Deeper colors have more people. The dot at the end of a line is where a beam's center lands."

fn whole_view(scene: Scene) -> Frame {
  Frame.fit(scene.terrain, frame.Window.whole(scene.terrain), map_top, max_map_height)
}

// Each antenna's color, for both maps.
pub fn choose_colors(scene: Scene, before: Outcome, after: Outcome) -> List<Color> {
  coloring.choose(whole_view(scene), [before.services, after.services], scene.antennas.size)
    .map(number => antenna_colors[number])
}

pub fn draw(title: Str, scene: Scene, people: Packed, outcome: Outcome, colors: [Color]) -> Canvas {
  require colors.size == scene.antennas.size

  view = whole_view(scene)
  legend_top = view.bottom() + 76
  legend_lines = scene.antennas.size.ceil_div(legend_columns)
  var page = Canvas(frame.page_width, legend_top + legend_lines * line_height + margin)

  draw_heading(edit page, title, outcome)
  palette = Palette(typical_crowd(people), colors)
  view.paint(edit page, at => palette.color(outcome.services.codes.at(at), people.at(at)))
  view.draw_scale(edit page)
  draw_beams(edit page, view, scene, outcome)
  draw_required(edit page, view, scene, outcome)
  caption.write(edit page, spot(margin, view.bottom() + 40), explanation)
  draw_legend(edit page, legend_top, scene, outcome, colors)
  page
}

fn draw_heading(edit page: Canvas, title: Str, outcome: Outcome) {
  census = outcome.census
  everyone = census.served + census.drowned + census.weak
  summary = "{title}: {census.served.with_commas()} of {everyone.with_commas()} people served"
  heading.write(edit page, spot(margin, 24), summary)

  var next = spot(margin, 70)
  next =
    draw_key(edit page, next, drowned_color, "{census.drowned.with_commas()} lost to interference")
  _ = draw_key(edit page, next, weak_color, "{census.weak.with_commas()} with too weak a signal")
}

// The number of people that gets the deepest color: twice the mean of the places that have any.
fn typical_crowd(people: Packed) -> F64 {
  inhabited = people.count_nonzero(0, people.size)
  if inhabited == 0 { 1.0 } else { 2.0 * F64(people.sum()) / F64(inhabited) }
}

// Has the ground's colors ready for each service's code, where there are only a few people.
type Palette { crowd: F64, by_antenna: [Color], colors: List<[Color; few_people]> }

const few_people = 16

fn Palette.new(crowd: F64, by_antenna: [Color]) -> Palette {
  colors = List.filled_by(first_antenna_code + by_antenna.size, code => {
    var row = [white; few_people]
    for people in 0..few_people {
      row[people] = color_for(u32(code), u32(people), crowd, by_antenna)
    }

    row
  })

  Palette { crowd, by_antenna, colors }
}

inline fn Palette.color(self, code: u32, people: u32) -> Color {
  if people < few_people {
    @colors[code][people]
  } else {
    color_for(code, people, @crowd, @by_antenna)
  }
}

fn color_for(code: u32, people: u32, crowd: F64, by_antenna: [Color]) -> Color {
  ground_color(service_of(code), min(F64(people) / crowd, 1.0), by_antenna)
}

// `crowding` is from 0 to 1.
fn ground_color(service: Service, crowding: F64, by_antenna: [Color]) -> Color {
  depth = if crowding > 0.0 { 0.35 + 0.65 * crowding } else { 0.0 }
  match service {
    :served(antenna) => white.mix(by_antenna[antenna], 0.25 + 0.75 * depth)
    :drowned => unserved_land.mix(drowned_color, depth)
    :weak => unserved_land.mix(weak_color, depth)
  }
}

// A beam whose center leaves the map gets a thin stub, to show which way it faces.
fn draw_beams(edit page: Canvas, view: Frame, scene: Scene, outcome: Outcome) {
  for i, antenna in scene.antennas {
    mast = view.spot_of(antenna.position)
    facing = vec2(antenna.azimuth.to_radians().sin(), -antenna.azimuth.to_radians().cos())
    var end = mast + facing.scale(18.0)
    if footprint.center(antenna, outcome.tilts[i], scene.terrain) is some(center) {
      end = view.spot_of(center.point)
      draw_marker(edit page, end, 7.0, ink)
      page.line(mast, end, 2.0, ink)
    } else {
      page.line(mast, end, 1.0, ink)
    }

    number = "{i + 1}"
    half_size = vec2(caption.width_of(number), caption.size).scale(0.5)
    caption.write_over(edit page, end + facing.scale(19.0) - half_size, number)
  }

  for antenna in scene.antennas {
    draw_marker(edit page, view.spot_of(antenna.position), 12.0, ink)
  }
}

fn draw_required(edit page: Canvas, view: Frame, scene: Scene, outcome: Outcome) {
  for place in scene.required {
    center = view.spot_of(scene.terrain.center_of(place.location))
    is_covered = outcome.services.at(place.location) is :served(_)
    draw_marker(edit page, center, 16.0, if is_covered { required_color } else { drowned_color })
    page.dot(center, 6.0, white)

    label = caption.shortened(place.name, 300.0) + if is_covered { "" } else { " (not covered)" }
    width = caption.width_of(label)
    fits_on_right = center.x + 16.0 + width < F64(frame.page_width)
    caption.write_over(
      edit page,
      center + vec2(if fits_on_right { 16.0 } else { -16.0 - width }, -6.5),
      label,
    )
  }
}

fn draw_legend(edit page: Canvas, top: Int, scene: Scene, outcome: Outcome, colors: [Color]) {
  column_width = frame.content_width / legend_columns
  for i, antenna in scene.antennas {
    corner =
      spot(margin + i % legend_columns * column_width, top + i / legend_columns * line_height)
    figures = " at {outcome.tilts[i]}: {outcome.census.by_antenna[i].with_commas()}"
    name = caption.shortened(
      "{i + 1}. {antenna.name}",
      F64(column_width - 40) - caption.width_of(figures),
    )
    _ = draw_key(edit page, corner, colors[i], name + figures)
  }
}
