import gridtree { Area, DifferentSizes, Grid, Point }
import random
import ./helpers/files { header_size }
import ./helpers/samples { Plain, Recipe, some_tolerance }
import ./helpers/scanning { points_where }

fn expect_comparison_matches_scan(before: Plain, after: Plain, tolerance: u32, window: Area) {
  differing = points_where(window, (x, y) => {
    before.at(x, y) is some(a) and after.at(x, y) is some(b) and (Int(a) - b).abs() > tolerance
  })

  lost = points_where(window, (x, y) => before.at(x, y) is not none and after.at(x, y) is none)
  gained = points_where(window, (x, y) => before.at(x, y) is none and after.at(x, y) is not none)

  found = before.packed().compare(after.packed(), tolerance, window)
  expect found.differing.points() == differing and found.differing.size == differing.size
  expect found.lost.points() == lost
  expect found.gained.points() == gained
  expect found.is_empty() == (differing + lost + gained).is_empty()
}

test "a comparison lists just what a scan of both runs does" (recipe: Recipe, seed: u16) {
  before = recipe.plain()
  expect_comparison_matches_scan(
    before,
    before.rerun(seed),
    some_tolerance(seed),
    before.window(seed),
  )
}

test "every pair of rows of three cells, of four kinds, is compared correctly" {
  choices: [i32?; 4] = [none, 0, 1, 3]
  tolerance = each(u32(0), u32(1), u32(2))
  rows = List.filled_by(64, code => {
    Plain { width: 3, height: 1, cells: List.filled_by(3, i => choices[(code >> (2 * i)) & 3]) }
  })

  for before in rows {
    for after in rows {
      expect_comparison_matches_scan(before, after, tolerance, Area {
        x: 0,
        y: 0,
        width: 3,
        height: 1,
      })
    }
  }
}

// A swap often leaves every square's bounds and size as they were.
test "two neighbors that trade places are noticed, wherever they are" {
  before = Plain { width: 12, height: 10, cells: List.filled_by(120, i => some(i32((i * i) % 23))) }
  for at in 0..119 {
    var after = copy before
    after.cells.swap(at, at + 1)
    expect_comparison_matches_scan(before, after, 0, Area { x: 0, y: 0, width: 12, height: 10 })
  }
}

// A change of 1 in noise seldom moves any bounds, so only a few bits show it. The wider the noise,
// the further those can be from the start of the square's bytes. Tiles with gaps, or that aren't
// among a square's parts, are compared by other code.
test "a change of 1 to any one cell of noise is noticed" {
  side = each(8, 32)
  (limit, has_gaps) = each((100, false), (100_000, false), (100_000, true), (1 << 31, false))
  var rng = random.new(limit)
  cells = List.filled_by(side * side, i => {
    if has_gaps and i % 7 == 0 { none } else { some(i32(rng.below(limit))) }
  })

  before = Grid.new(side, side, cells)
  for at, cell in cells {
    var changed = copy cells
    changed[at] = (cell else continue) ^ 1
    found = before.compare(Grid.new(side, side, changed), 0)
    expect found.differing.points() == [Point { x: at % side, y: at / side }]
    expect found.lost.is_empty() and found.gained.is_empty()
  }
}

// The last bits of a tile are the highest of its last part's field for an inner value.
test "a change to just the last byte of a tile is noticed" {
  side = each(8, 32)
  var rng = random.new(1)
  var cells = List.filled_by(side * side, _ => some(i32(rng.below(1 << 20))))
  (above, last) = (side * (side - 1) - 1, side * side - 1)
  (cells[above - 1], cells[above]) = (0, 0)
  (cells[last - 1], cells[last]) = (1 << 19, (1 << 20) - 1)
  before = Grid.new(side, side, cells)
  cells[last - 1] = 0
  after = Grid.new(side, side, cells)

  shared = header_size + before.packed_size() - 1
  expect before.to_bytes()[..shared] == after.to_bytes()[..shared]
  expect before.compare(after, 0).differing.points() == [Point { x: side - 2, y: side - 1 }]
}

test "a difference of exactly the tolerance isn't listed" {
  found = Grid.new(4, 1, [10, 10, 10, 10]).compare(Grid.new(4, 1, [13, 14, 7, 6]), 3)
  expect found.differing.points() == [Point { x: 1, y: 0 }, Point { x: 3, y: 0 }]
}

test "the largest difference doesn't overflow" {
  lowest = Grid.new(1, 1, [i32.min_value()])
  highest = Grid.new(1, 1, [i32.max_value()])
  expect lowest.compare(highest, 0xffff_fffe).differing.size == 1
  expect highest.compare(lowest, 0xffff_ffff).is_empty()
}

test "a run that lost its data has no differing cells, but doesn't pass for the same" {
  found = Grid.new(2, 1, [0, 500]).compare(Grid.new(2, 1, [none, none]), 10)
  expect found.differing.is_empty() and found.lost.size == 2 and not found.is_empty()
}

test "a block or more that's lost, gained or shifted is listed whole" {
  (side, height) = each((128, 128), (256, 3), (512, 3), (2048, 1))
  left = Area { x: 0, y: 0, width: side, height }
  whole = Grid.build(2 * side, height, (x, y) => i32((x + y) % 5))
  holed = Grid.build(2 * side, height, (x, y) => if x < side { none } else { i32((x + y) % 5) })
  shifted = Grid.build(2 * side, height, (x, y) => i32((x + y) % 5 + 100 * Int(x < side)))

  expect listed_areas(whole, holed) == ([], [left], [])
  expect listed_areas(holed, whole) == ([], [], [left])
  expect listed_areas(whole, shifted) == ([left], [], [])
}

fn listed_areas(before: Grid, after: Grid) -> (List<Area>, List<Area>, List<Area>) {
  found = before.compare(after, 0)
  (found.differing.areas, found.lost.areas, found.gained.areas)
}

test "grids of different shapes can't be compared" {
  expect Grid.new(2, 1, [1, 2]).compare(Grid.new(1, 2, [1, 2]), 0) fails DifferentSizes { .. }
}

test "two grids that have no cells compare as three empty regions" {
  expect listed_areas(Grid.new(0, 5, []), Grid.new(0, 5, [])) == ([], [], [])
}
