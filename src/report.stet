// The text that the commands print, and the CSV files that they write.
import csv
import unicode
import ./coverage { first_antenna_code, service_of }
import ./footprint { Landing }
import ./scene { Scene }
import ./study { Outcome, Spills, Study }
import ./tilts { Tilt }

// Lists where each antenna's beam lands, given a tilt for each.
pub fn beams_table(scene: Scene, chosen: [Tilt]) -> Text {
  var rows: List<List<Text>> = [
    ["Antenna", "Beam", "Tilt", "Near edge", "Center", "Far edge", "Width"],
  ]
  for i, antenna in scene.antennas {
    lands = footprint.of(antenna, chosen[i], scene.terrain)
    rows.push([
      antenna.name,
      "{antenna.model.horizontal_width}° x {antenna.model.vertical_width}°",
      "{chosen[i]}",
      landing_text(lands.near),
      landing_text(lands.center),
      landing_text(lands.far),
      meters_text(lands.width_m()),
    ])
  }

  unicode.format_table(rows, [:left, :right, :right, :right, :right, :right, :right])
}

pub fn landing_text(landing: Landing?) -> Text { meters_text(landing?.ahead_m) }

pub fn meters_text(meters: F64?) -> Text {
  some(known) = meters else return "off the map"
  whole = known.round().to_int() else panic("a distance on the map is finite")
  "{whole.with_commas()} m"
}

pub fn study_text(scene: Scene, study: Study) -> Text {
  var totals = totals_rows(scene, study), more_tables = List<Text>()
  if study.spill is some(spill) {
    (before, after) = (spill.before.total(), spill.after.total())
    totals.push(["Served by spill", before.with_commas(), after.with_commas()])
    more_tables.push(spill_table(scene, spill))
  }

  tables: List<Text> = [
    changes_table(scene, study),
    beams_table(scene, study.after.tilts),
    unicode.format_table(totals, [:left, :right, :right]),
  ]

  (tables + more_tables).join("\n")
}

fn changes_table(scene: Scene, study: Study) -> Text {
  if study.changes.is_empty() {
    return if study.spill is none {
      "No change serves more people with every required location covered.\n"
    } else {
      "No change serves more people without losing a required location or spilling too much.\n"
    }
  }

  var rows: List<List<Text>> = [["Change", "From", "To", "People served"]]
  for change in study.changes {
    name = scene.antennas[change.antenna].name
    rows.push([name, "{change.from}", "{change.to}", change.score.people_served.with_commas()])
  }

  unicode.format_table(rows, [:left, :right, :right, :right])
}

fn totals_rows(scene: Scene, study: Study) -> List<List<Text>> {
  (before, after) = (study.before.census, study.after.census)
  covered_before = scene.required.size - study.before.uncovered.size
  covered_after = scene.required.size - study.after.uncovered.size
  [
    ["", "Before", "After"],
    ["People served", before.served.with_commas(), after.served.with_commas()],
    ["Lost to interference", before.drowned.with_commas(), after.drowned.with_commas()],
    ["Signal too weak", before.weak.with_commas(), after.weak.with_commas()],
    [
      "Required locations covered",
      "{covered_before} of {scene.required.size}",
      "{covered_after} of {scene.required.size}",
    ],
  ]
}

fn spill_table(scene: Scene, spill: Spills) -> Text {
  var rows: List<List<Text>> = [["Spill", "Limit", "Before", "After"]]
  for i, limit in scene.spill_limits() {
    rows.push([
      scene.antennas[i].name,
      limit?.with_commas() else "none",
      spill.before.by_antenna[i].with_commas(),
      spill.after.by_antenna[i].with_commas(),
    ])
  }

  unicode.format_table(rows, [:left, :right, :right, :right])
}

// A message for each way that the final tilts fall short of what the scene asks.
pub fn shortfalls(scene: Scene, study: Study) -> List<Text> {
  var messages = List<Text>()
  if not study.after.uncovered.is_empty() {
    messages.push("these required places aren't covered: {study.after.uncovered.join(", ")}")
  }

  some(spill) = study.spill else return messages
  names = spill.after.over_limit(scene).map(antenna => scene.antennas[antenna].name)
  if not names.is_empty() {
    messages.push("these antennas spill over their limits: {names.join(", ")}")
  }

  messages
}

// One of tilts.csv's, with a value for each antenna.
data Column { title: Text, values: List<Text> }

fn column<T: Shown>(title: Str, values: [T]) -> Column {
  Column { title, values: values.map(value => "{value}") }
}

pub fn tilts_csv(scene: Scene, study: Study) -> Text {
  var columns: List<Column> = [
    column("number", List.filled_by(scene.antennas.size, i => i + 1)),
    column("antenna", scene.antennas.map(antenna => antenna.name)),
    column("tilt_before", study.before.tilts.map(tilt => tilt.degrees)),
    column("tilt_after", study.after.tilts.map(tilt => tilt.degrees)),
    column("served_before", study.before.census.by_antenna),
    column("served_after", study.after.census.by_antenna),
  ]

  if study.spill is some(spill) {
    columns.append([
      column("max_spill", scene.spill_limits().map(limit => limit.map(most => "{most}") else "")),
      column("spill_before", spill.before.by_antenna),
      column("spill_after", spill.after.by_antenna),
    ])
  }

  var out = csv.Writer.for_people(',', line_ending: :lf)
  out.write_row(columns.map(it => it.title))
  for i in 0..scene.antennas.size { out.write_row(columns.map(it => it.values[i])) }

  // Excel takes a file for UTF-8 only if it begins with a byte order mark.
  text = out.take_text()
  if text.bytes.is_ascii() { text } else { "\u{feff}{text}" }
}

// Writes a grid like the inputs, with the number of each location's antenna, or 0 for none.
pub fn write_assignments<E>(outcome: Outcome, columns: Size, add: fn([u8]) fails E) {
  cells = List.filled_by(first_antenna_code + outcome.tilts.size, code => {
    Cell.of(if service_of(u32(code)) is :served(antenna) { antenna + 1 } else { 0 })
  })

  codes = outcome.services.codes
  var line = List.filled(columns * cell_room, u8(0))
  for first in 0..codes.size by columns {
    var size: Size = 0
    for location in first..first + columns {
      cell = cells[codes.at(location)]
      line[size..][..cell_room].copy_from(cell.bytes)
      size += cell.size
    }

    line[size - 1] = '\n'
    add(line[..size])
  }
}

// A number and a comma. They're padded to one vector, which is copied in a single step.
data Cell { bytes: [u8; cell_room], size: u8 }

const cell_room = 16

fn Cell.of(number: u32) -> Cell {
  text = "{number},"
  var bytes = [u8(0); cell_room]
  bytes[..text.size].copy_from(text)
  Cell { bytes, size: u8(text.size) }
}
