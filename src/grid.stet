// Grids of heights and people, read from CSV. The first row is the northern edge.
import csv
import parallel
import ./packed { Packed }

pub type Grid<T> {
  pub readonly columns: Size,
  pub readonly rows: Size,
  pub readonly cells: List<T>,
}

pub data BadGrid { message: Text }

// Earth's dry land lies between these, and the marks for missing data, such as -9999, don't.
pub const lowest_m = -500.0
pub const highest_m = 9000.0

pub fn read_heights(text: Str) -> Grid<F32> {
  read_simple_grid(text, F32(0), (line, edit at) => next_height(line, edit at))
    else read_any_heights(text)
}

// A grid of the number of people in each location.
pub data People { columns: Size, rows: Size, cells: Packed }

pub fn read_people(text: Str) -> People {
  small = read_simple_grid(text, u8(0), (line, edit at) => u8.of(try next_count(line, edit at)))
  if take small is some(few) {
    return People { columns: few.columns, rows: few.rows, cells: Packed.of_bytes(few.cells) }
  }

  People.of(
    read_simple_grid(text, u32(0), (line, edit at) => next_count(line, edit at))
      else read_any_people(text)
  )
}

fn People.of(counts: Grid<u32>) -> People {
  People { columns: counts.columns, rows: counts.rows, cells: Packed.of(counts.cells) }
}

fn read_any_heights(text: Str) -> Grid<F32> {
  read_grid(
    text,
    "a height from {lowest_m} to {highest_m} meters",
    cell => height_of(try cell.to_float()),
  )
}

fn read_any_people(text: Str) -> Grid<u32> {
  read_grid(text, "a whole number of people", cell => u32.of(try cell.parse_digits(10)))
}

inline fn height_of(meters: F64) -> F32? {
  if lowest_m <= meters <= highest_m { F32(meters) } else { none }
}

fn read_grid<T: Plain>(text: Str, expected: Str, parse: fn(Str) -> T?) -> Grid<T> {
  var reader = csv.reader(text, ','), cells = List<T>(), columns: Size = 0, rows: Size = 0
  while reader.next() catch e { fail BadGrid { message: "{e}" } } {
    if rows == 0 { columns = reader.row.size }
    if reader.row.size != columns {
      fail BadGrid {
        message: "line {reader.line}: expected {columns} columns, but found {reader.row.size}",
      }
    }

    for column, cell in reader.row {
      value = parse(cell.trim()) else fail BadGrid {
        message: "line {reader.line}, column {column + 1}: expected {expected}",
      }

      cells.push(value)
    }

    rows += 1
  }

  if rows == 0 { fail BadGrid { message: "the grid is empty" } }
  Grid { columns, rows, cells }
}

// Reads rows of bare numbers on all cores. For anything else, such as quotes or a mistake, it
// returns none and leaves the text to `read_grid`. `next` reads the number at a position, and moves
// past it.
inline fn read_simple_grid<T: Plain>(
  text: Str,
  blank: T,
  next: pure fn([u8], edit Size) -> T?,
) -> Grid<T>? {
  lines = text.lines().filter(line => not line.is_empty())
  columns = (try lines.first()).count(",") + 1

  // Each cell takes up a byte at least, so a long first line can't ask for too much memory.
  if columns > text.size / lines.size or text.ends_with("\r") { return none }

  var cells = List.filled(columns * lines.size, blank), is_read = List.filled(lines.size, false)
  parallel.each_index(lines.size, row => {
    edit in_row = cells.chunk(row, columns)
    is_read[row] = read_row(lines[row], edit in_row, next)
  })

  if is_read.has(false) { none } else { Grid { columns, rows: lines.size, cells } }
}

inline fn read_row<T: Plain>(
  line: [u8],
  edit cells: [T],
  next: pure fn([u8], edit Size) -> T?,
) -> Bool {
  var at: Size = 0
  for column, edit cell in cells {
    if column > 0 {
      if line.get(at) != ',' { return false }
      at += 1
    }

    cell = next(line, edit at) else return false
  }

  at == line.size
}

// A whole number of this many digits is exact as an F64, and so is ten to this power. Dividing one
// by the other then gives just what `to_float` does.
const max_digits = 15
const powers_of_ten: List<F64> = List.filled_by(max_digits + 1, n => F64(Int(10).pow(n)))

inline fn next_height(line: [u8], edit at: Size) -> F32? {
  start = at
  is_negative = line.get(at) == '-'
  if is_negative { at += 1 }

  var digits = 0, places = 0
  whole_digits = add_digits(line, edit at, max_digits, edit digits)
  if line.get(at) == '.' {
    at += 1
    places = add_digits(line, edit at, max_digits - whole_digits, edit digits)
  }

  if whole_digits == 0 or (at < line.size and line[at] != ',') {
    at = start + line[start..].find_or_end(',')
    return height_of(try line[start..at].trim_chars(" ").to_float())
  }

  meters = F64(digits) / powers_of_ten[places]
  height_of(if is_negative { -meters } else { meters })
}

inline fn next_count(line: [u8], edit at: Size) -> u32? {
  var count = 0
  if add_digits(line, edit at, max_digits, edit count) == 0 { none } else { u32.of(count) }
}

// Appends at most `limit` digits to `number`, and returns how many there were.
inline fn add_digits(line: [u8], edit at: Size, limit: Int, edit number: Int) -> Int {
  (start, end) = (at, min(at + limit, line.size))
  while at < end and line[at].is_digit() {
    number = 10 * number + Int(line[at] - '0')
    at += 1
  }

  at - start
}

pub fn Grid.at<T: Plain>(self, column: Int, row: Int) -> T {
  require 0 <= column < @columns, 0 <= row < @rows

  @cells[row * @columns + column]
}

pub inline fn Grid.row<T: Plain>(self, row: Size) -> [T] { @cells[row * @columns..][..@columns] }
