// Keeps a grid of whole numbers in a compact tree, and answers questions without expanding it.
//
// The grid is divided into quarters again and again, until a square's cells are all the same. Each
// square's low and high are stored as differences from its parent's. This is known as a k²-raster.
//
// A cell holds an i32, or none if it's missing. x counts columns and y counts rows, both from 0. A
// call that takes a window covers the whole grid if that's left out.

pub module

import ./tree/around { Reach, Windows }
import ./tree/building
import ./tree/comparison
import ./tree/geometry { covers }
import ./tree/query { Query }
import ./tree/range as ranges
import ./tree/region
import ./tree/saved
import ./tree/search
import ./tree/stack/agreement
import ./tree/stack/questions { Question }
import ./tree/stack/walk
import ./tree/tree { Tree }

// A rectangle of cells: `Area { x, y, width, height }`. Use `trimmed_to` to fit one to a grid.
pub type Area = geometry.Area

// A cell's position: `Point { x, y }`.
pub type Point = geometry.Point

// The values to search for. Make one with `Range.above`, `at_least`, `below`, `at_most` or
// `between`.
pub type Range = ranges.Range

// A set of cells. It has their number as `size`, and lists them as `areas` or by `points()`.
pub type Region = region.Region

// How two runs compare, as three Regions: `differing`, `lost` and `gained`.
pub type Comparison = comparison.Comparison

// The most columns or rows that a grid can have.
pub const max_side = 1 << geometry.max_level

// A grid never changes once it's built, so its copies share their squares.
pub type Grid { tree: Frozen<Tree> }

fn Grid.of(take built: Tree) -> Grid { Grid { tree: Frozen.of(built) } }

// Grids of one size in order, such as an ensemble's members or a forecast's steps. Positions count
// from 0.
pub type Stack { grids: List<Grid> } where grids.size > 0

// The lowest and highest values among some cells.
pub data Extremes { low: i32, high: i32 }

// Two Regions: `met` has the cells that match in at least k of a stack's grids, and `undecided` has
// those that match in fewer, but would reach k if all their missing values matched. A cell that's
// missing in every grid is in neither.
pub type Agreement = agreement.Agreement

// A grid's width or height was negative, or over `max_side`.
pub data BadSize { width: Int, height: Int }

pub data WrongCellCount { expected: Int, given: Int }

// A cell or a window that was asked for isn't all inside the grid.
pub data Outside { asked: Area, grid: Area }

// One of the reaches of a search around a cell was negative.
pub data BadReach { column_reach: Int, row_reach: Int }

// Two grids can be compared only if they have the same width and height.
pub data DifferentSizes { first: Area, second: Area }

pub data EmptyStack {}

// The grid at this position is the first whose width or height isn't that of the stack's first.
pub data MismatchedGrid { position: Int, found: Area, expected: Area }

// An agreement's k was below 1.
pub data BadQuorum { k: Int }

// Why `Grid.from_bytes` refused its input.
pub type Damaged = saved.Damaged

BadSize is Shown {
  fn text(self) -> Text {
    "a grid can't be {@width} by {@height}, since each side has to be from 0 to {max_side}"
  }
}

WrongCellCount is Shown {
  fn text(self) -> Text { "the grid has {@expected} cells, but {@given} were given" }
}

Outside is Shown {
  fn text(self) -> Text {
    asked = "the {@asked.width} by {@asked.height} window at ({@asked.x}, {@asked.y})"
    "{asked} isn't inside the {@grid.width} by {@grid.height} grid"
  }
}

BadReach is Shown {
  fn text(self) -> Text {
    "the reaches can't be {@column_reach} and {@row_reach}, since each has to be at least 0"
  }
}

DifferentSizes is Shown {
  fn text(self) -> Text {
    first = "a {@first.width} by {@first.height} grid"
    "{first} can't be compared with one that's {@second.width} by {@second.height}"
  }
}

EmptyStack is Shown {
  fn text(self) -> Text { "a stack needs at least one grid" }
}

MismatchedGrid is Shown {
  fn text(self) -> Text {
    found = "the grid at position {@position} is {@found.width} by {@found.height}"
    "{found}, but the stack's first is {@expected.width} by {@expected.height}"
  }
}

BadQuorum is Shown {
  fn text(self) -> Text { "an agreement needs a k of at least 1, and not {@k}" }
}

// Builds a grid from its cells, which are given a row at a time. It can use several threads, which
// `build` can't.
pub fn Grid.new(width: Int, height: Int, cells: [i32?]) -> Grid fails BadSize | WrongCellCount {
  check_size(width, height)
  if cells.size != width * height {
    fail WrongCellCount { expected: width * height, given: cells.size }
  }

  Grid.of(building.from_list(Area { x: 0, y: 0, width, height }, cells))
}

// Builds a grid by calling `cell_at(x, y)` once for each cell, in no set order. Use it to scale
// floats or to turn a fill value into none, without making a second list. It stops at the first
// call that fails.
pub fn Grid.build<E>(width: Int, height: Int, cell_at: fn(Int, Int) -> i32? fails E) -> Grid
    fails BadSize | E {
  check_size(width, height)
  Grid.of(building.from_function(Area { x: 0, y: 0, width, height }, cell_at))
}

fn check_size(width: Int, height: Int) {
  if not (0 <= width <= max_side and 0 <= height <= max_side) { fail BadSize { width, height } }
}

// Returns bytes to save, which are the packed squares and 34 more.
pub fn Grid.to_bytes(self) -> List<u8> { saved.encode(@tree) }

// Reads what `to_bytes` returned, in this version or the first. It checks every square, but doesn't
// expand the grid. A few bytes can stand for a huge uniform grid, so look at the size of a
// stranger's before you list its cells.
pub fn Grid.from_bytes(bytes: [u8]) -> Grid fails Damaged { Grid.of(saved.decode(bytes)) }

// Loads a grid many times as fast as `from_bytes`, by relying on its checksum. That catches damage,
// but a forged file could make a query panic or answer wrongly, so use this only on your own. A
// file in the first version of the format loads no faster, until it's saved again.
pub fn Grid.from_trusted_bytes(bytes: [u8]) -> Grid fails Damaged {
  Grid.of(saved.decode_trusted(bytes))
}

pub fn Grid.width(self) -> Int { @tree.area.width }

pub fn Grid.height(self) -> Int { @tree.area.height }

// Returns how many bytes of memory the squares take. A Grid has about 160 more of its own.
pub fn Grid.packed_size(self) -> Size { @tree.root.end }

// Returns a cell's value, or none if it's missing.
pub fn Grid.get(self, x: Int, y: Int) -> i32? fails Outside {
  @check_cell(x, y)
  @tree.cell(x, y)
}

inline fn Grid.check_cell(self, x: Int, y: Int) {
  if not @tree.area.has(x, y) {
    fail Outside { asked: Area { x, y, width: 1, height: 1 }, grid: @tree.area }
  }
}

// Returns a window's cells, a row at a time. This is the only call that expands them.
pub fn Grid.cells(self, window: Area? = none) -> List<i32?> fails Outside { @query(window).cells() }

// Returns the lowest and highest values in a window, or none if it has no values.
pub fn Grid.extremes(self, window: Area? = none) -> Extremes? fails Outside {
  (low, high) = try @query(window).extremes()
  Extremes { low, high }
}

// Returns the cells whose values are in a range. A missing cell is in no range.
pub fn Grid.find(self, range: Range, window: Area? = none) -> Region fails Outside {
  search.find(@tree, range, @checked(window)).answer
}

// Returns how many cells `find` would, without listing them.
pub fn Grid.count(self, range: Range, window: Area? = none) -> Int fails Outside {
  search.count(@tree, range, @checked(window)).answer
}

// Whether `find` would return any cell. Once a square's bounds show one, it goes no further than
// the squares that are stored with that one.
pub fn Grid.has_match(self, range: Range, window: Area? = none) -> Bool fails Outside {
  @query(window).has_match(range)
}

// Returns the cells in a range that are at most `column_reach` columns and `row_reach` rows from
// the cell at (x, y). The first and last columns are neighbors, but rows don't wrap. A cell is
// listed once, even if the reach goes all the way around.
pub fn Grid.find_around(
  self,
  range: Range,
  x: Int,
  y: Int,
  column_reach: Int,
  row_reach: Int,
) -> Region fails Outside | BadReach {
  Windows { first, second } = @windows_around(x, y, column_reach, row_reach)
  found = @find(range, first)
  if second is some(window) { region.merged(found, @find(range, window)) } else { found }
}

// Returns how many cells `find_around` would, without listing them.
pub fn Grid.count_around(
  self,
  range: Range,
  x: Int,
  y: Int,
  column_reach: Int,
  row_reach: Int,
) -> Int fails Outside | BadReach {
  Windows { first, second } = @windows_around(x, y, column_reach, row_reach)
  matches = @count(range, first)
  if second is some(window) { matches + @count(range, window) } else { matches }
}

fn Grid.windows_around(self, x: Int, y: Int, column_reach: Int, row_reach: Int) -> Windows {
  claim fails == (not @tree.area.has(x, y) or column_reach < 0 or row_reach < 0)

  @check_cell(x, y)
  if column_reach < 0 or row_reach < 0 { fail BadReach { column_reach, row_reach } }

  reach = Reach { columns: column_reach, rows: row_reach }
  around.windows(@width(), @height(), Point { x, y }, reach)
}

// Finds the cells that differ from another run's by more than the tolerance. A cell that's missing
// in just one run has no difference, and is listed apart, as lost or gained by the other run.
pub fn Grid.compare(self, other: Grid, tolerance: u32, window: Area? = none) -> Comparison
    fails DifferentSizes | Outside {
  if @tree.area != other.tree.area {
    fail DifferentSizes { first: @tree.area, second: other.tree.area }
  }

  comparison.compare(@tree, other.tree, tolerance, @checked(window)).answer
}

fn Grid.query(self, window: Area?) -> Query { Query.new(@tree, @checked(window)) }

// A window that sticks out is refused and not trimmed. One that was meant to wrap around the globe
// would otherwise lose part of its answer, with no sign of it.
fn Grid.checked(self, window: Area?) -> Area {
  // A call looks at just the window that it's given, or at the whole grid if there's none.
  claim fails == (window is some(given) and not given.fits_in(@width(), @height()))
  claim if succeeds { result == (window else @tree.area) }

  grid = @tree.area
  asked = window else return grid
  if not asked.fits_in(grid.width, grid.height) { fail Outside { asked, grid } }
  asked
}

// Any window that's trimmed to a grid is accepted, and a call then looks at exactly the cells that
// are in both, even if there are none.
pub proof fn trimming_is_safe(grid: Grid, window: Area, x: Int, y: Int) {
  require grid.width() >= 0, grid.height() >= 0

  spec whole = Area { x: 0, y: 0, width: grid.width(), height: grid.height() }

  claim grid.checked(window.trimmed_to(whole)) returns looked_at
    and covers(looked_at, x, y) == (covers(window, x, y) and covers(whole, x, y))
}

// Stacks some grids, without copying their squares. A grid that's given twice counts twice.
pub fn Stack.new(take grids: List<Grid>) -> Stack fails EmptyStack | MismatchedGrid {
  if grids.is_empty() { fail EmptyStack {} }

  expected = grids[0].tree.area
  if grids.find_where(grid => grid.tree.area != expected) is some(position) {
    fail MismatchedGrid { position, found: grids[position].tree.area, expected }
  }

  Stack { grids }
}

// Finds the cells that match in at least k grids, and those that could if their missing values
// matched. A k above the number of grids finds nothing, and so does a range that has no values.
pub fn Stack.agreement(self, range: Range, k: Int, window: Area? = none) -> Agreement
    fails BadQuorum | Outside {
  if k < 1 { fail BadQuorum { k } }

  agreement.find(@trees(), range, k, @checked(window)).answer
}

// Gives each cell the number of grids in which it matches. It's missing if it's outside the window,
// or missing in every grid.
pub fn Stack.tally(self, range: Range, window: Area? = none) -> Grid fails Outside {
  @ask(:tally, range, window)
}

// Gives each cell the position of the first grid in which it matches. It's missing if it's outside
// the window, or never matches.
pub fn Stack.onset(self, range: Range, window: Area? = none) -> Grid fails Outside {
  @ask(:onset, range, window)
}

// Gives each cell the most grids in a row in which it matches. A missing value ends a spell. A cell
// is missing if it's outside the window, or missing in every grid.
pub fn Stack.longest_spell(self, range: Range, window: Area? = none) -> Grid fails Outside {
  @ask(:longest_spell, range, window)
}

fn Stack.ask(self, question: Question, range: Range, window: Area?) -> Grid {
  Grid.of(walk.answer(@trees(), question, range, @checked(window), :exact).answer)
}

fn Stack.trees(self) -> List<Frozen<Tree>> { @grids.map(grid => grid.tree) }

fn Stack.checked(self, window: Area?) -> Area { @grids[0].checked(window) }
