import sim

test "a grid is read row by row, as a spreadsheet saves it" {
  heights = read_heights("\u{feff}1.5, -2,3\r\n4,\"5\",6\r\n\r\n")
  expect (heights.columns, heights.rows) == (3, 2)
  expect heights.cells == [1.5, -2.0, 3.0, 4.0, 5.0, 6.0]
  expect heights.at(0, 1) == 4.0
  expect read_people("0,4294967295").cells.list() == [0, 4294967295]
}

test "people are read as they were written" (large: List<u32>, small: List<u8>, is_quoted: Bool) {
  for numbers in [large + [7], small.map(n => u32(n)) + [each(255, 256)]] {
    row = numbers.map(n => if is_quoted { "\"{n}\"" } else { "{n}" }).join(",")
    people = read_people("{row}\n{row}\n")
    expect (people.columns, people.rows) == (numbers.size, 2)
    expect people.cells.list() == numbers + numbers
  }
}

test "a bad cell is refused, with its place" {
  expect read_heights("1,2\n3,{each("", "x", "-9999", "9001", "NaN", "1e999")}") fails BadGrid {
    message: "line 2, column 2: expected a height from -500 to 9000 meters",
  }

  expect read_people("1,{each("", "-1", "2.5", "4294967296")}") fails BadGrid {
    message: "line 1, column 2: expected a whole number of people",
  }
}

test "a grid has to be a rectangle" {
  expect read_people("1,2\n3") fails BadGrid { message: "line 2: expected 2 columns, but found 1" }
  expect read_people(each("", "\n")) fails BadGrid { message: "the grid is empty" }
}

test "any text is refused, or read as a whole grid" (text: Text) {
  heights = read_heights(text) catch _ { return }
  expect heights.cells.size == heights.columns * heights.rows and heights.cells.size > 0
}

fn any_cell() -> Text {
  match Sim.below(12) {
    0 => sim.one_of([
      "", " 7", "7 ", "\t7", "+7", "7.", ".7", "-.7", "-", ".", "7e1", "\"7\"", "7\r", "é",
    ])
    1 => sim.one_of([
      "-0", "-0.0", "-500", "-500.01", "9000", "9000.01", "4294967295", "4294967296",
    ])
    2 => "{"0".repeat(Sim.below(20))}{Sim.below(300)}"
    3 | 4 => "{Sim.below(900) - 400}.{Sim.below(1_000_000_000)}{"3".repeat(Sim.below(12))}"
    else => "{Sim.below(300)}"
  }
}

fn any_grid() -> Text {
  columns = 1 + Sim.below(3)
  var text: Text = sim.one_of(["", "", "", "\u{feff}", "\u{feff}\u{feff}", "\n"])
  for _ in 0..Sim.below(4) {
    text.add(
      List.filled_by(if Sim.below(12) == 0 { 2 } else { columns }, _ => any_cell()).join(",")
    )
    text.add(sim.one_of(["\n", "\n", "\n", "\r\n", "\r\n", "\n\n", "\n \n", "\r", ",\n", ""]))
  }

  text
}

// Shows each height by its bits, so that 0 and -0 differ.
fn heights_text(found: Grid<F32>) -> Text {
  "{found.columns} by {found.rows}: {found.cells.map(cell => cell.bits())}"
}

fn people_text(found: People) -> Text { "{found.columns} by {found.rows}: {found.cells.list()}" }

fn outcome(read: fn() -> Text fails BadGrid) -> Text {
  read() catch e { e.message }
}

test "the quick reader gives what the plain one does" (_round: u16) {
  for _ in 0..20 {
    text = any_grid()
    trace(text)
    expect outcome(() => heights_text(read_heights(text)))
      == outcome(() => heights_text(read_any_heights(text)))
    expect outcome(() => people_text(read_people(text)))
      == outcome(() => people_text(People.of(read_any_people(text))))
  }
}

test "only one byte-order mark is skipped" {
  expect read_heights("\u{feff}\u{feff}0") fails BadGrid { .. }
}

test "bare numbers are read by the quick reader" {
  text = "\u{feff}1.5,-2, 3e1\r\n\r\n4,0.1234567890123456789,6\n"
  expect read_simple_grid(text, F32(0), (line, edit at) => next_height(line, edit at))
    == read_any_heights(text)
}
