test "a grid is read row by row, as a spreadsheet saves it" {
  heights = read_heights("\u{feff}1.5, -2,3\r\n4,\"5\",6\r\n\r\n")
  expect (heights.columns, heights.rows) == (3, 2)
  expect heights.cells == [1.5, -2.0, 3.0, 4.0, 5.0, 6.0]
  expect heights.at(0, 1) == 4.0
  expect read_people("0,4294967295").cells == [0, 4294967295]
}

test "a bad cell is refused, with its place" {
  expect read_heights("1,2\n3,{each("", "x", "-9999", "9001", "NaN", "1e999")}") fails BadGrid {
    message: "line 2, column 2: expected a height from -500 to 9000 meters",
  }

  expect read_people("1,{each("", "-1", "2.5", "4294967296")}") fails BadGrid {
    message: "line 1, column 2: expected a whole number of people",
  }
}

test "a grid has to be a rectangle" {
  expect read_people("1,2\n3") fails BadGrid { message: "line 2: expected 2 columns, but found 1" }
  expect read_people(each("", "\n")) fails BadGrid { message: "the grid is empty" }
}

test "any text is refused, or read as a whole grid" (text: Text) {
  heights = read_heights(text) catch _ { return }
  expect heights.cells.size == heights.columns * heights.rows and heights.cells.size > 0
}
