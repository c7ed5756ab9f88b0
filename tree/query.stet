// Questions about a window of one grid. Each is a walk that opens only the squares that it must.
import ./bounds { Bounds, nothing }
import ./geometry { Area, Place }
import ./version1/packing { Reader, Square }
import ./range { Range, has_match_at_an_end, judge }
import ./region { Region }
import ./version1/tree { Tree }

// The window has to be inside the grid. The tests use `opened` to see how much work was done.
pub type Query { tree: read Tree, window: Area, pub readonly opened: Int = 0 }

pub fn Query.new(tree: Tree, window: Area) -> Query { Query { tree, window } }

// What to do with a square that a walk has reached.
type Step = open | leave

// A square that a walk has reached. `part` is its cells that are in the window, and isn't empty.
data Visit { bounds: Bounds, place: Place, part: Area }

// Visits the root, and then the quarters of each square that `visit` says to open, leaving out
// those that are outside the window. A uniform square has no quarters, so it can't be opened.
inline fn Query.walk(edit self, visit: fn(Visit) -> Step) {
  place = @tree.root_place()
  part = place.area().overlap(@window) else return
  if visit(Visit { bounds: @tree.root.bounds, place, part }) is :leave { return }
  if place.level == 1 {
    @walk_cells(@tree.root, place, visit)
  } else {
    @walk_quarters(@tree.root, place, visit)
  }
}

fn Query.walk_quarters(edit self, square: Square, place: Place, visit: fn(Visit) -> Step) {
  require place.level >= 2
  decreases place.level

  @opened += 1
  quarters = Reader.new(@tree.bytes).open(square, place.level)
  for i in 0..4 {
    inner = place.quarter(i)
    part = inner.area().overlap(@window) else continue
    if visit(Visit { bounds: quarters[i].bounds, place: inner, part }) is :leave { continue }
    if inner.level == 1 {
      @walk_cells(quarters[i], inner, visit)
    } else {
      @walk_quarters(quarters[i], inner, visit)
    }
  }
}

// Most squares are single cells, and here `visit` is compiled for just that case.
inline fn Query.walk_cells(edit self, square: Square, place: Place, visit: fn(Visit) -> Step) {
  @opened += 1
  cells = Reader.new(@tree.bytes).open_cells(square)
  for i in 0..4 {
    inner = place.cell(i)
    if @window.has(inner.x, inner.y) {
      _ = visit(Visit { bounds: Bounds.of_cell(cells.get(i)), place: inner, part: inner.area() })
    }
  }
}

// Whether the window has all the cells that the square's bounds describe.
inline fn Visit.is_whole(self, grid: Area) -> Bool { @place.area().overlap(grid) == @part }

// Returns the window's cells, a row at a time.
pub fn Query.cells(edit self) -> List<i32?> {
  window = @window
  var cells = List<i32?>.filled(window.size(), none)
  @walk(square => {
    if not square.bounds.is_uniform() { return :open }

    part = square.part
    for y in part.y..part.y + part.height {
      first = (y - window.y) * window.width + (part.x - window.x)
      cells[first..first + part.width].fill(square.bounds.cell())
    }

    :leave
  })

  cells
}

// Returns the lowest and highest values in the window, or none if it has no values.
pub fn Query.extremes(edit self) -> (i32, i32)? {
  grid = @tree.area
  var found = nothing
  @walk(square => {
    bounds = square.bounds
    if found.low <= bounds.low and bounds.high <= found.high { return :leave }
    if not bounds.is_uniform() and not square.is_whole(grid) { return :open }
    found = found.join(bounds)
    :leave
  })

  if found.has_values() { (found.low, found.high) } else { none }
}

// Calls `found` with each area whose cells are all in the range.
inline fn Query.each_match(edit self, range: Range, found: fn(Area)) {
  @walk(square => {
    verdict = judge(square.bounds, range)
    if verdict is :all_match { found(square.part) }
    if verdict is :unsettled { :open } else { :leave }
  })
}

pub fn Query.find(edit self, range: Range) -> Region {
  var region = Region.new()
  @each_match(range, area => region.add(area))
  region
}

pub fn Query.count(edit self, range: Range) -> Int {
  var count = 0
  @each_match(range, area => { count += area.size() })
  count
}

pub fn Query.has_match(edit self, range: Range) -> Bool {
  grid = @tree.area
  var is_found = false
  @walk(square => {
    if is_found { return :leave }

    verdict = judge(square.bounds, range)
    is_found =
      verdict is :all_match or (has_match_at_an_end(square.bounds, range) and square.is_whole(grid))
    if verdict is :unsettled and not is_found { :open } else { :leave }
  })

  is_found
}
