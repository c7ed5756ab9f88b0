// Runs every call on grids of a million cells, and checks each answer against the plain cells.
import gridtree { Area, Grid, Range }
import /bench/weather { height, width }
import /tests/helpers/confirming { confirm }
import /tests/helpers/files { with_forged_tile }
import /tests/helpers/scanning { points_where }

const globe = Area { x: 0, y: 0, width, height }
const europe = Area { x: 650, y: 130, width: 211, height: 203 }

fn at(cells: [i32?], x: Int, y: Int) -> i32? { cells[y * width + x] }

fn check_field(cells: [i32?], rerun: [i32?], max_bits_a_cell: Int) {
  grid = Grid.from_bytes(Grid.new(width, height, cells).to_bytes())
  confirm(8 * grid.packed_size() <= max_bits_a_cell * cells.size, "the packed size")
  confirm(grid.cells() == cells, "all the cells")
  for i, cell in cells { confirm(grid.get(i % width, i / width) == cell, "one cell") }

  in_europe = points_where(europe, (_, _) => true).map(point => at(cells, point.x, point.y))
  values = in_europe.filter_map(cell => cell)
  extremes = grid.extremes(europe)
  confirm(grid.cells(europe) == in_europe, "a window")
  confirm(extremes?.low == values.min() and extremes?.high == values.max(), "its extremes")

  for threshold in [i32(-100), 0, 250] {
    above = points_where(globe, (x, y) => at(cells, x, y) is some(value) and value > threshold)
    confirm(grid.find(Range.above(threshold)).points() == above, "a search")
    count = values.count(value => value > threshold)
    confirm(grid.count(Range.above(threshold), europe) == count, "a count")
    confirm(grid.has_match(Range.above(threshold), europe) == (count > 0), "whether any matches")
  }

  other = Grid.new(width, height, rerun)
  lost = points_where(globe, (x, y) => at(cells, x, y) is not none and at(rerun, x, y) is none)
  gained = points_where(globe, (x, y) => at(cells, x, y) is none and at(rerun, x, y) is not none)
  for tolerance in [u32(0), 49, 50] {
    differing = points_where(globe, (x, y) => {
      at(cells, x, y) is some(a) and at(rerun, x, y) is some(b) and (a - b).abs() > tolerance
    })

    found = grid.compare(other, tolerance)
    confirm(found.differing.points() == differing, "the differing cells")
    confirm(
      found.lost.points() == lost and found.gained.points() == gained,
      "lost and gained cells",
    )
  }
}

// The last two reaches leave out one column and none.
fn check_around(cells: [i32?]) {
  (grid, mild) = (Grid.new(width, height, cells), Range.above(100))
  for (x, y, columns, rows) in [
    (0, 300, 8, 8),
    (1400, 30, 300, 400),
    (5, 360, 719, 360),
    (5, 0, 720, 999),
  ] {
    expected = points_where(globe, (column, row) => {
      apart = (column - x).abs()
      is_near = min(apart, width - apart) <= columns and (row - y).abs() <= rows
      is_near and at(cells, column, row) is some(value) and value > 100
    })

    confirm(grid.find_around(mild, x, y, columns, rows).points() == expected, "a search around")
    confirm(grid.count_around(mild, x, y, columns, rows) == expected.size, "a count around")
  }
}

fn is_refused(bytes: [u8]) -> Bool {
  _ = Grid.from_bytes(bytes) catch e { return e is :inconsistent }
  false
}

// A file of this size is checked on several threads. This forges one tile of each block in turn.
fn check_forgeries(cells: [i32?]) {
  grid = Grid.new(width, height, cells)
  bytes = grid.to_bytes()
  for y in 0..height by 128 {
    for x in 0..width by 128 {
      forged = with_forged_tile(bytes, grid.cells(Area { x, y, width: 8, height: 8 }))
      confirm(is_refused(forged), "a forged tile")
    }
  }
}

fn main() {
  air = weather.temperature(1, 10.0)
  sea = weather.sea_temperature(2)
  rain = weather.rain(3)
  check_field(air, sea, 7)
  check_field(sea, air, 5)
  check_field(rain, weather.with_storm(rain), 2)

  // These two differ in enough places for several threads to write the answer.
  check_field(sea, weather.other_member(sea, 4), 5)

  check_around(air)
  check_around(sea)
  check_forgeries(air)
}
