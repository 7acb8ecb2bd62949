// Grids of heights and people, read from CSV. The first row is the northern edge.
import csv

pub type Grid<T> {
  pub readonly columns: Size,
  pub readonly rows: Size,
  pub readonly cells: List<T>,
}

pub data BadGrid { message: Text }

// Earth's dry land lies between these, and the marks for missing data, such as -9999, don't.
pub const lowest_m = -500.0
pub const highest_m = 9000.0

pub fn read_heights(text: Str) -> Grid<F32> {
  read_grid(text, "a height from {lowest_m} to {highest_m} meters", cell => {
    meters = try cell.to_float()
    if lowest_m <= meters <= highest_m { F32(meters) } else { none }
  })
}

pub fn read_people(text: Str) -> Grid<u32> {
  read_grid(text, "a whole number of people", cell => u32.of(try cell.parse_digits(10)))
}

fn read_grid<T: Plain>(text: Str, expected: Str, parse: fn(Str) -> T?) -> Grid<T> {
  var reader = csv.reader(text, ','), cells = List<T>(), columns: Size = 0, rows: Size = 0
  while reader.next() catch e { fail BadGrid { message: "{e}" } } {
    if rows == 0 { columns = reader.row.size }
    if reader.row.size != columns {
      fail BadGrid {
        message: "line {reader.line}: expected {columns} columns, but found {reader.row.size}",
      }
    }

    for column, cell in reader.row {
      value = parse(cell.trim()) else fail BadGrid {
        message: "line {reader.line}, column {column + 1}: expected {expected}",
      }

      cells.push(value)
    }

    rows += 1
  }

  if rows == 0 { fail BadGrid { message: "the grid is empty" } }
  Grid { columns, rows, cells }
}

pub fn Grid.at<T: Plain>(self, column: Int, row: Int) -> T {
  require 0 <= column < @columns, 0 <= row < @rows

  @cells[row * @columns + column]
}
