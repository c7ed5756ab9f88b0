import gridtree { Area, DifferentSizes, Grid, Outside, Point }
import ./samples { Plain, Recipe, points_where, some_tolerance }

fn expect_comparison_matches_scan(before: Plain, after: Plain, tolerance: u32, window: Area) {
  differing = points_where(window, (x, y) => {
    before.at(x, y) is some(a) and after.at(x, y) is some(b) and (Int(a) - b).abs() > tolerance
  })

  lost = points_where(window, (x, y) => before.at(x, y) is not none and after.at(x, y) is none)
  gained = points_where(window, (x, y) => before.at(x, y) is none and after.at(x, y) is not none)

  found = before.packed().compare(after.packed(), tolerance, window)
  expect found.differing.points() == differing and found.differing.size == differing.size
  expect found.lost.points() == lost
  expect found.gained.points() == gained
  expect found.is_empty() == (differing + lost + gained).is_empty()
}

test "a comparison lists just what a scan of both runs does" (recipe: Recipe, seed: u16) {
  before = recipe.plain()
  expect_comparison_matches_scan(
    before,
    before.rerun(seed),
    some_tolerance(seed),
    before.window(seed),
  )
}

test "every pair of rows of three cells, of four kinds, is compared correctly" {
  choices: [i32?; 4] = [none, 0, 1, 3]
  tolerance = each(u32(0), u32(1), u32(2))
  rows = List.filled_by(64, code => {
    Plain { width: 3, height: 1, cells: List.filled_by(3, i => choices[(code >> (2 * i)) & 3]) }
  })

  for before in rows {
    for after in rows {
      expect_comparison_matches_scan(before, after, tolerance, Area {
        x: 0,
        y: 0,
        width: 3,
        height: 1,
      })
    }
  }
}

// A swap often leaves every square's bounds and size as they were.
test "two neighbors that trade places are noticed, wherever they are" {
  before = Plain { width: 12, height: 10, cells: List.filled_by(120, i => some(i32((i * i) % 23))) }
  for at in 0..119 {
    var after = copy before
    after.cells.swap(at, at + 1)
    expect_comparison_matches_scan(before, after, 0, Area { x: 0, y: 0, width: 12, height: 10 })
  }
}

test "a difference of exactly the tolerance isn't listed" {
  found = Grid.new(4, 1, [10, 10, 10, 10]).compare(Grid.new(4, 1, [13, 14, 7, 6]), 3)
  expect found.differing.points() == [Point { x: 1, y: 0 }, Point { x: 3, y: 0 }]
}

test "the largest difference doesn't overflow" {
  lowest = Grid.new(1, 1, [i32.min_value()])
  highest = Grid.new(1, 1, [i32.max_value()])
  expect lowest.compare(highest, 0xffff_fffe).differing.size == 1
  expect highest.compare(lowest, 0xffff_ffff).is_empty()
}

test "a run that lost its data has no differing cells, but doesn't pass for the same" {
  found = Grid.new(2, 1, [0, 500]).compare(Grid.new(2, 1, [none, none]), 10)
  expect found.differing.is_empty() and found.lost.size == 2 and not found.is_empty()
}

test "grids of different shapes, and a window that sticks out, are refused" {
  row = Grid.new(2, 1, [1, 2])
  expect row.compare(Grid.new(1, 2, [1, 2]), 0) fails DifferentSizes { .. }
  expect row.compare(row, 0, Area { x: 0, y: 1, width: 1, height: 1 }) fails Outside { .. }
}
