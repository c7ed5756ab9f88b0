// These tests count the squares that a question opens. The expected counts are worked out from the
// plain cells, by looking at every square that the grid could be divided into.
import ./tests/samples { Plain, Recipe, some_tolerance }

// What a square's cells add up to. The low and high are none if it has no values.
data Summary { low: i32?, high: i32?, has_gaps: Bool }

fn summarize(plain: Plain, square: Area) -> Summary {
  values = plain.values_in(square)
  Summary { low: values.min(), high: values.max(), has_gaps: plain.cells_in(square).has(none) }
}

// A square's side, and its cells that are in the grid.
data Cut { side: Int, area: Area }

fn cut_at(plain: Plain, x: Int, y: Int, side: Int) -> Cut {
  (left, top) = (x - x % side, y - y % side)
  (width, height) = (min(side, plain.width - left), min(side, plain.height - top))
  Cut { side, area: Area { x: left, y: top, width, height } }
}

// Lists the squares of more than one cell that have a cell in the window.
fn squares_meeting(plain: Plain, window: Area) -> List<Cut> {
  var squares = List<Cut>(), side = 2
  while side <= side_with_bytes(max(plain.width, plain.height)) {
    for row in 0..plain.height.ceil_div(side) {
      for column in 0..plain.width.ceil_div(side) {
        (x, y) = (column * side, row * side)
        shares_columns = max(x, window.x) < min(x + side, window.x + window.width)
        shares_rows = max(y, window.y) < min(y + side, window.y + window.height)
        if shares_columns and shares_rows { squares.push(cut_at(plain, x, y, side)) }
      }
    }

    side *= 2
  }

  squares
}

// The squares that have bytes of their own, as the root does, are 8 cells across, or 32, 128 and so
// on.
fn side_with_bytes(at_least: Int) -> Int {
  var side = 8
  while side < at_least { side *= 4 }
  side
}

fn is_mixed(summary: Summary) -> Bool {
  summary.low != summary.high or (summary.has_gaps and summary.low is not none)
}

fn leaves_search_open(summary: Summary, range: Range) -> Bool {
  low = summary.low else return false
  high = summary.high else return false
  could_match = range.low <= range.high and range.low <= high and low <= range.high
  could_miss = summary.has_gaps or low < range.low or high > range.high
  could_match and could_miss
}

test "a search opens exactly the squares whose bounds leave it open" (recipe: Recipe, seed: u16) {
  plain = recipe.plain()
  grid = plain.packed()
  window = plain.window(seed)
  range = plain.range(seed)
  unsettled = squares_meeting(plain, window)
    .count(square => leaves_search_open(summarize(plain, square.area), range))

  var detecting = grid.query(window)
  _ = detecting.has_match(range)
  expect search.find(grid.tree, range, window).1 == unsettled
  expect search.count(grid.tree, range, window).1 == unsettled
  expect detecting.opened <= unsettled
}

test "the tree stops at uniform squares" (recipe: Recipe, seed: u16) {
  plain = recipe.plain()
  grid = plain.packed()
  window = plain.window(seed)
  var query = grid.query(window)
  _ = query.cells()
  expect query.opened
    == squares_meeting(plain, window).count(square => is_mixed(summarize(plain, square.area)))
}

test "a whole grid's extremes, and whether it passes a threshold, need no square opened" (
  recipe: Recipe,
  threshold: i32,
) {
  grid = recipe.plain().packed()
  var query = grid.query(none)
  _ = query.extremes()
  _ = query.has_match(Range.above(threshold))
  _ = query.has_match(Range.at_most(threshold))
  expect query.opened == 0
}

test "a window that's one square is answered from that square's bounds" {
  grid = Grid.build(32, 32, (x, y) => i32(x * y))
  var query = grid.query(Area { x: 8, y: 16, width: 8, height: 8 })
  expect query.extremes() == (8 * 16, 15 * 23)
  expect query.opened == 2  // These are the root and its bottom left quarter.
  expect query.has_match(Range.at_least(15 * 23))
  expect query.opened == 4
}

test "one spike is found by opening one square on each level" {
  grid = Grid.build(64, 50, (x, y) => i32(if x == 37 and y == 21 { 900 } else { (x * y) % 100 }))
  (found, opened) = search.find(grid.tree, Range.above(100), grid.tree.area)
  expect found.points() == [Point { x: 37, y: 21 }]
  expect opened == 7  // The root is 128 cells across.
}

// Whether a square's own bounds leave anything open, beside those of the other run's square.
fn leaves_comparison_open(own: Summary, other: Summary, tolerance: u32) -> Bool {
  if not is_mixed(own) { return false }
  if own.has_gaps { return true }

  // The differences that the bounds allow run from the least to the greatest.
  least = Int(own.low else return false) - (other.high else return false)
  greatest = Int(own.high else return false) - (other.low else return false)
  limit = Int(tolerance)
  all_within = -limit <= least and greatest <= limit
  all_beyond = least > limit or greatest < -limit
  not all_within and not all_beyond
}

fn opened_comparing(before: Grid, after: Grid, tolerance: u32, window: Area? = none) -> Int {
  comparison.compare(before.tree, after.tree, tolerance, before.checked(window)).1
}

test "a comparison opens exactly the unsettled squares that aren't the same in both runs" (
  recipe: Recipe,
  seed: u16,
) {
  before = recipe.plain()
  after = before.rerun(seed)
  window = before.window(seed)
  tolerance = some_tolerance(seed)
  unsettled = squares_meeting(before, window).sum(square => {
    holder = cut_at(before, square.area.x, square.area.y, side_with_bytes(square.side)).area
    if holder.overlap(window) == holder and before.cells_in(holder) == after.cells_in(holder) {
      return 0
    }

    (a, b) = (summarize(before, square.area), summarize(after, square.area))
    Int(leaves_comparison_open(a, b, tolerance)) + Int(leaves_comparison_open(b, a, tolerance))
  })

  expect opened_comparing(before.packed(), after.packed(), tolerance, window) == unsettled
}

test "runs that are far apart, or well within the tolerance, are compared without opening" {
  before = Grid.build(30, 20, (x, y) => i32(x + y))
  after = Grid.build(30, 20, (x, y) => i32(1000 + x - y))
  expect opened_comparing(before, after, each(u32(100), u32(2000))) == 0
}

test "a hole in one run doesn't open the other run's squares" {
  before = Grid.build(32, 32, (x, y) => i32(x + y))
  after = Grid.build(32, 32, (x, y) => if x == 9 and y == 30 { none } else { i32(x + y) })
  expect opened_comparing(before, after, 100) == 5
}

test "runs that are the same but for one cell open only the records on the way to it" {
  before = Grid.build(32, 32, (x, y) => i32((x * y) % 19))
  after = Grid.build(32, 32, (x, y) => i32((x * y) % 19 + Int(x == 9 and y == 30)))
  expect opened_comparing(before, before, 0) == 0

  // These are the root and its quarters, and then just one tile, with its quarters and parts.
  expect opened_comparing(before, after, 0) == 2 * (1 + 4 + 1 + 4 + 16)
}
