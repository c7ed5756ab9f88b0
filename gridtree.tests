// These tests count the squares that a question opens. The expected counts are worked out from the
// plain cells, by looking at every square that the grid could be divided into.
import ./tests/helpers/columns
import ./tests/helpers/samples { Patchwork, Plain, PlainStack, Recipe, some_tolerance }
import ./tests/helpers/scanning { is_match }

// What a square's cells add up to. The low and high are none if it has no values.
data Summary { low: i32?, high: i32?, has_gaps: Bool }

fn summarize(plain: Plain, square: Area) -> Summary {
  values = plain.values_in(square)
  Summary { low: values.min(), high: values.max(), has_gaps: plain.cells_in(square).has(none) }
}

// A square's side, and its cells that are in the grid.
data Cut { side: Int, area: Area }

fn cut_at(plain: Plain, x: Int, y: Int, side: Int) -> Cut {
  (left, top) = (x - x % side, y - y % side)
  (width, height) = (min(side, plain.width - left), min(side, plain.height - top))
  Cut { side, area: Area { x: left, y: top, width, height } }
}

// Lists the squares of more than one cell that have a cell in the window.
fn squares_meeting(plain: Plain, window: Area) -> List<Cut> {
  var squares = List<Cut>(), side = 2
  while side <= side_with_bytes(max(plain.width, plain.height)) {
    for row in 0..plain.height.ceil_div(side) {
      for column in 0..plain.width.ceil_div(side) {
        (x, y) = (column * side, row * side)
        shares_columns = max(x, window.x) < min(x + side, window.x + window.width)
        shares_rows = max(y, window.y) < min(y + side, window.y + window.height)
        if shares_columns and shares_rows { squares.push(cut_at(plain, x, y, side)) }
      }
    }

    side *= 2
  }

  squares
}

// The squares that have bytes of their own, as the root does, are 8 cells across, or 32, 128 and so
// on.
fn side_with_bytes(at_least: Int) -> Int {
  var side = 8
  while side < at_least { side *= 4 }
  side
}

fn is_mixed(summary: Summary) -> Bool {
  summary.low != summary.high or (summary.has_gaps and summary.low is not none)
}

fn leaves_search_open(summary: Summary, range: Range) -> Bool {
  low = summary.low else return false
  high = summary.high else return false
  could_match = range.low <= range.high and range.low <= high and low <= range.high
  could_miss = summary.has_gaps or low < range.low or high > range.high
  could_match and could_miss
}

fn expect_search_opens_the_unsettled(plain: Plain, range: Range, window: Area) {
  grid = plain.packed()
  unsettled = squares_meeting(plain, window)
    .count(square => leaves_search_open(summarize(plain, square.area), range))

  var detecting = grid.query(window)
  _ = detecting.has_match(range)
  expect search.find(grid.tree, range, window).squares_opened == unsettled
  expect search.count(grid.tree, range, window).squares_opened == unsettled
  expect detecting.squares_opened <= unsettled
}

test "a search opens exactly the squares whose bounds leave it open" (
  recipe: Recipe,
  sample: Patchwork,
  seed: u16,
) {
  for plain in [recipe.plain(), sample.plain()] {
    expect_search_opens_the_unsettled(plain, plain.range(seed), plain.window(seed))
  }
}

test "the tree stops at uniform squares" (recipe: Recipe, sample: Patchwork, seed: u16) {
  for plain in [recipe.plain(), sample.plain()] {
    grid = plain.packed()
    window = plain.window(seed)
    var query = grid.query(window)
    _ = query.cells()
    expect query.squares_opened
      == squares_meeting(plain, window).count(square => is_mixed(summarize(plain, square.area)))
  }
}

// What `extremes` and `has_match` leave closed depends on what they've found so far. This follows
// them on the plain cells. With no range, it's looking for the extremes.
type Hunt {
  plain: read Plain,
  window: Area,
  range: Range?,
  seen: List<i32> = [],
  squares_opened: Int = 0,
}

fn Hunt.opens(self, square: Cut) -> Bool {
  summary = summarize(@plain, square.area)
  is_whole = square.area.trimmed_to(@window) == square.area
  low = summary.low else return false
  high = summary.high else return false
  if @range is some(range) {
    is_found = @seen.any(value => is_match(value, range))
    ends_match = is_match(low, range) or is_match(high, range)
    return not is_found and leaves_search_open(summary, range) and not (is_whole and ends_match)
  }

  is_known = @seen.any(value => value <= low) and @seen.any(value => value >= high)
  is_mixed(summary) and not is_whole and not is_known
}

fn Hunt.quarters(self, square: Cut) -> List<Cut> {
  half = square.side / 2
  [(0, 0), (half, 0), (0, half), (half, half)]
    .map(((right, down)) => (square.area.x + right, square.area.y + down))
    .filter(((x, y)) => @plain.area().has(x, y))
    .map(((x, y)) => cut_at(@plain, x, y, half))
    .filter(quarter => not quarter.area.trimmed_to(@window).is_empty())
}

// Returns the quarters of those squares that have to be opened, and the squares that don't.
fn Hunt.open(edit self, squares: [Cut]) -> (List<Cut>, List<Cut>) {
  open = squares.filter(square => @opens(square))
  @squares_opened += open.size
  (open.flat_map(square => @quarters(square)), squares.filter(square => not @opens(square)))
}

// The squares of one record are judged side by side, before any of them adds to what's been found.
fn Hunt.visit(edit self, square: Cut) {
  (quarters, _) = @open([square])
  (parts, closed) = @open(quarters)
  if square.side == 8 { _ = @open(parts) }
  (waiting, done) = if square.side == 8 {
    (List<Cut>(), parts)
  } else {
    (parts.filter(part => @opens(part)), parts.filter(part => not @opens(part)))
  }

  for each_square in closed + done {
    in_window = each_square.area.trimmed_to(@window)
    @seen.extend(@plain.values_in(in_window))
  }

  for part in waiting { @visit(part) }
}

fn opened_hunting(plain: Plain, window: Area, range: Range?) -> Int {
  if window.is_empty() { return 0 }

  var hunt = Hunt { plain, window, range }
  hunt.visit(cut_at(plain, 0, 0, side_with_bytes(max(plain.width, plain.height))))
  hunt.squares_opened
}

fn expect_hunts_open_the_unsettled(plain: Plain, range: Range, window: Area) {
  grid = plain.packed()
  var widening = grid.query(window), detecting = grid.query(window)
  _ = widening.extremes()
  _ = detecting.has_match(range)
  expect widening.squares_opened == opened_hunting(plain, window, none)
  expect detecting.squares_opened == opened_hunting(plain, window, range)
}

test "extremes and has_match open exactly the squares that could change what they've found" (
  recipe: Recipe,
  sample: Patchwork,
  seed: u16,
) {
  for plain in [recipe.plain(), sample.plain()] {
    expect_hunts_open_the_unsettled(plain, plain.range(seed), plain.window(seed))
  }
}

test "searches and extremes open exactly the unsettled squares, with blocks both across and down" {
  seed = each(u16(1), 2, 3)
  plain = samples.patchwork(140, 132, seed)
  window = Area { x: 3 * Int(seed), y: 5, width: 130, height: 126 }
  expect_search_opens_the_unsettled(plain, plain.range(seed), window)
  expect_hunts_open_the_unsettled(plain, plain.range(seed), window)
}

test "once a window's extremes or a match are found, its edges aren't opened" {
  grid = Grid.build(512, 2, (x, y) => i32(if x == 200 { 1000 * y - 500 } else { (x + y) % 9 }))
  var query = grid.query(Area { x: 1, y: 0, width: 510, height: 2 })
  expect query.extremes() == (-500, 500)

  // These are the root and two quarters. The spikes' block is whole.
  expect query.squares_opened == 3
  expect query.has_match(Range.between(3, 500))
  expect query.squares_opened == 6
}

test "a whole grid's extremes, and whether it passes a threshold, need no square opened" (
  recipe: Recipe,
  threshold: i32,
) {
  grid = recipe.plain().packed()
  var query = grid.query(none)
  _ = query.extremes()
  _ = query.has_match(Range.above(threshold))
  _ = query.has_match(Range.at_most(threshold))
  expect query.squares_opened == 0
}

test "a window that's one square is answered from that square's bounds" {
  grid = Grid.build(32, 32, (x, y) => i32(x * y))
  var query = grid.query(Area { x: 8, y: 16, width: 8, height: 8 })
  expect query.extremes() == (8 * 16, 15 * 23)
  expect query.squares_opened == 2  // These are the root and its bottom left quarter.
  expect query.has_match(Range.at_least(15 * 23))
  expect query.squares_opened == 4
}

test "one spike is found by opening one square on each level" {
  grid = Grid.build(64, 50, (x, y) => i32(if x == 37 and y == 21 { 900 } else { (x * y) % 100 }))
  found = search.find(grid.tree, Range.above(100), grid.tree.area)
  expect found.answer.points() == [Point { x: 37, y: 21 }]
  expect found.squares_opened == 7  // The root is 128 cells across.
}

// Whether a square's own bounds leave anything open, beside those of the other run's square.
fn leaves_comparison_open(own: Summary, other: Summary, tolerance: u32) -> Bool {
  if not is_mixed(own) { return false }
  if own.has_gaps { return true }

  // The differences that the bounds allow run from the least to the greatest.
  least = Int(own.low else return false) - (other.high else return false)
  greatest = Int(own.high else return false) - (other.low else return false)
  limit = Int(tolerance)
  all_within = -limit <= least and greatest <= limit
  all_beyond = least > limit or greatest < -limit
  not all_within and not all_beyond
}

fn opened_comparing(before: Grid, after: Grid, tolerance: u32, window: Area? = none) -> Int {
  comparison.compare(before.tree, after.tree, tolerance, before.checked(window)).squares_opened
}

fn expect_comparison_opens_the_unsettled(
  before: Plain,
  after: Plain,
  tolerance: u32,
  window: Area,
) {
  unsettled = squares_meeting(before, window).sum(square => {
    holder = cut_at(before, square.area.x, square.area.y, side_with_bytes(square.side)).area
    if holder.trimmed_to(window) == holder and before.cells_in(holder) == after.cells_in(holder) {
      return 0
    }

    (a, b) = (summarize(before, square.area), summarize(after, square.area))
    Int(leaves_comparison_open(a, b, tolerance)) + Int(leaves_comparison_open(b, a, tolerance))
  })

  expect opened_comparing(before.packed(), after.packed(), tolerance, window) == unsettled
}

test "a comparison opens exactly the unsettled squares that aren't the same in both runs" (
  recipe: Recipe,
  seed: u16,
) {
  before = recipe.plain()
  after = before.rerun(seed)
  expect_comparison_opens_the_unsettled(before, after, some_tolerance(seed), before.window(seed))
}

test "a comparison of several blocks opens exactly the unsettled squares that aren't the same" (
  sample: Patchwork,
  seed: u16,
) {
  before = sample.plain()
  after = before.patched(seed)
  expect_comparison_opens_the_unsettled(before, after, some_tolerance(seed), before.window(seed))
}

test "runs that are far apart, or well within the tolerance, are compared without opening" {
  before = Grid.build(30, 20, (x, y) => i32(x + y))
  after = Grid.build(30, 20, (x, y) => i32(1000 + x - y))
  expect opened_comparing(before, after, each(u32(100), u32(2000))) == 0
}

test "a hole in one run doesn't open the other run's squares" {
  before = Grid.build(32, 32, (x, y) => i32(x + y))
  after = Grid.build(32, 32, (x, y) => if x == 9 and y == 30 { none } else { i32(x + y) })
  expect opened_comparing(before, after, 100) == 5
}

test "runs that are the same but for one cell open only the records on the way to it" {
  before = Grid.build(32, 32, (x, y) => i32((x * y) % 19))
  after = Grid.build(32, 32, (x, y) => i32((x * y) % 19 + Int(x == 9 and y == 30)))
  expect opened_comparing(before, before, 0) == 0

  // These are the root and its quarters, and then just one tile, with its quarters and parts.
  expect opened_comparing(before, after, 0) == 2 * (1 + 4 + 1 + 4 + 16)
}

// Returns a cell of each kind that a square's bounds allow: in the range, outside it, and missing.
fn allowed_cells(summary: Summary, range: Range) -> List<i32?> {
  var cells: List<i32?> = if summary.has_gaps { [none] } else { [] }
  low = summary.low else return cells
  high = summary.high else return cells
  inner = max(Int(low), range.low)
  if inner <= min(Int(high), range.high) { cells.push(i32(inner)) }
  if [low, high].first_where(end => not is_match(end, range)) is some(end) { cells.push(end) }

  cells
}

// Returns how many grids have to open a square, given the cells that each one's bounds allow.
fn grids_to_open(choices: [List<i32?>], question: Question, range: Range) -> Int {
  possible = columns.possible_answers(choices, column => match question {
    :agreement(k) => columns.agreement(column, range, k).map(verdict => i32(Int(verdict)))
    :tally => columns.tally(column, range)
    :onset => columns.onset(column, range)
    :longest_spell => columns.longest_spell(column, range)
  })

  if possible.size == 1 { return 0 }
  if question is not :onset { return choices.count(cells => cells.size > 1) }

  sure = choices.find_where(cells => cells.all(cell => is_match(cell, range)))
  choices[..sure else choices.size].count(cells => cells.any(cell => is_match(cell, range)))
}

fn Stack.squares_opened(self, question: Question, range: Range, window: Area? = none) -> Int {
  if question is :agreement(k) {
    agreement.find(@trees(), range, k, @checked(window)).squares_opened
  } else {
    walk.answer(@trees(), question, range, @checked(window), :exact).squares_opened
  }
}

fn expect_stack_opens_the_unsettled(plain: PlainStack, seed: u16) {
  (range, window) = (plain.grids[0].range(seed), plain.grids[0].window(seed))
  squares = squares_meeting(plain.grids[0], window).map(square => {
    plain.grids.map(grid => allowed_cells(summarize(grid, square.area), range))
  })

  stack = plain.packed()
  agreements = List.filled_by(plain.grids.size + 1, i => Question.agreement(i + 1))
  for question in agreements + [:tally, :onset, :longest_spell] {
    expect stack.squares_opened(question, range, window)
      == squares.sum(choices => grids_to_open(choices, question, range))
  }
}

test "a stack opens exactly the squares that all its bounds together leave open" (
  recipe: Recipe,
  seed: u16,
) {
  expect_stack_opens_the_unsettled(recipe.plain().stacked(seed), seed)
}

test "a stack of several blocks opens exactly the squares that its bounds leave open" (
  sample: Patchwork,
  seed: u16,
) {
  expect_stack_opens_the_unsettled(sample.plain().stacked(seed), seed)
}

fn all_hot() -> Grid { Grid.build(256, 256, (_, _) => 400) }

fn partly_hot() -> Grid { Grid.build(256, 256, (x, y) => i32(295 + (x + y) % 11)) }

test "an onset opens nothing after a grid that matches all over" {
  stack = Stack.new([all_hot(), all_hot(), partly_hot()])
  hot = Range.above(300)
  expect stack.onset(hot).count(Range.between(0, 0)) == 65_536
  expect stack.squares_opened(:onset, hot) == 0

  // The first grid has to be opened, just as it would be for a search.
  expect Stack.new([partly_hot(), all_hot(), partly_hot()]).squares_opened(:onset, hot)
    == search.count(partly_hot().tree, hot, partly_hot().tree.area).squares_opened
}

test "a spell that can't be the longest isn't opened" {
  cold = Grid.build(256, 256, (_, _) => 0)
  stack = Stack.new([all_hot(), all_hot(), cold, partly_hot(), partly_hot()])
  expect stack.longest_spell(Range.above(300)).count(Range.between(2, 2)) == 65_536
  expect stack.squares_opened(:longest_spell, Range.above(300)) == 0
}

test "an agreement that enough grids settle opens none of the others" {
  hot = Range.above(300)
  stack =
    Stack.new(each([all_hot(), all_hot(), partly_hot()], [partly_hot(), all_hot(), all_hot()]))

  expect stack.agreement(hot, 2).met.size == 65_536
  expect stack.squares_opened(:agreement(2), hot) == 0
}

test "a coast isn't opened if every grid is needed and none can match" {
  sea = Grid.build(256, 256, (x, y) => if (x * y) % 7 == 0 { none } else { i32(x) })
  stack = Stack.new([sea, sea])
  expect stack.squares_opened(:agreement(2), Range.above(300)) == 0
  expect stack.squares_opened(:agreement(1), Range.above(300)) > 0
}
