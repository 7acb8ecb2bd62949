import ./grid

fn hill() -> Terrain {
  Terrain { heights: grid.read_heights("10,20,30\n0,0,60"), cell_m: 100.0 }
}

test "the first row is the northern one" {
  expect hill().center_of(0) == Point { east: 50.0, north: 150.0 }
  expect hill().center_of(5) == Point { east: 250.0, north: 50.0 }
}

test "each location is found at its center, at its own height" {
  terrain = hill()
  location = each(0..6)
  expect terrain.location_at(terrain.center_of(location)) == location
  expect terrain.height_at(terrain.center_of(location)) == F64(terrain.heights.cells[location])
}

test "borders and corners belong to one cell" {
  expect hill().location_at(Point { east: 0.0, north: 0.0 }) == 3
  expect hill().location_at(Point { east: 100.0, north: 100.0 }) == 1
  expect hill().location_at(Point { east: 300.0, north: 200.0 }) == 2
  expect not hill().has(Point { east: 300.5, north: 0.0 })
}

test "the ground slopes between locations, and is level beyond them" {
  expect hill().height_at(Point { east: 175.0, north: 50.0 }) == 15.0
  expect hill().height_at(Point { east: 200.0, north: 100.0 }) == 27.5
  expect hill().height_at(Point { east: 300.0, north: 0.0 }) == 60.0
}

type Millimeters = Int where 100 <= it <= 100_000_000
type Border = Int where 1 <= it < 3000

// Rounds as reading the decimal number from a scene does.
fn meters(millimeters: Int) -> F64 { F64(millimeters) / 1000.0 }

test "at any size of cell, a cell starts right on its border" (cell: Millimeters, border: Border) {
  row = Terrain { heights: grid.read_heights("0,".repeat(2999) + "0"), cell_m: meters(cell) }
  column = Terrain { heights: grid.read_heights("0\n".repeat(3000)), cell_m: meters(cell) }
  for (millimeters, cells_before) in [(border * cell, border), (border * cell - 1, border - 1)] {
    expect row.location_at(Point { east: meters(millimeters), north: 0.0 }) == cells_before
    expect column.location_at(Point { east: 0.0, north: meters(millimeters) })
      == 2999 - cells_before
  }
}
