// Questions about a window of one grid. Each is a walk that opens only the squares that it must.
import ../bounds { Bounds }
import ../geometry { Area, Place }
import ./packing { Reader, Square }
import ../range { Range, judge }
import ../region { Region }
import ./tree { Tree }

// The window has to be inside the grid. The tests use `opened` to see how much work was done.
pub type Query { tree: read Tree, window: Area, pub readonly opened: Int = 0 }

pub fn Query.new(tree: Tree, window: Area) -> Query { Query { tree, window } }

// What to do with a square that a walk has reached.
type Step = open | leave

// A square that a walk has reached. `part` is its cells that are in the window, and isn't empty.
data Visit { bounds: Bounds, place: Place, part: Area }

// Visits the root, and then the quarters of each square that `visit` says to open, leaving out
// those that are outside the window. A uniform square has no quarters, so it can't be opened.
inline fn Query.walk(edit self, visit: fn(Visit) -> Step) {
  place = @tree.root_place()
  part = place.area().overlap(@window) else return
  if visit(Visit { bounds: @tree.root.bounds, place, part }) is :leave { return }
  if place.level == 1 {
    @walk_cells(@tree.root, place, visit)
  } else {
    @walk_quarters(@tree.root, place, visit)
  }
}

fn Query.walk_quarters(edit self, square: Square, place: Place, visit: fn(Visit) -> Step) {
  require place.level >= 2
  decreases place.level

  @opened += 1
  quarters = Reader.new(@tree.bytes).open(square, place.level)
  for i in 0..4 {
    inner = place.quarter(i)
    part = inner.area().overlap(@window) else continue
    if visit(Visit { bounds: quarters[i].bounds, place: inner, part }) is :leave { continue }
    if inner.level == 1 {
      @walk_cells(quarters[i], inner, visit)
    } else {
      @walk_quarters(quarters[i], inner, visit)
    }
  }
}

// Most squares are single cells, and here `visit` is compiled for just that case.
inline fn Query.walk_cells(edit self, square: Square, place: Place, visit: fn(Visit) -> Step) {
  @opened += 1
  cells = Reader.new(@tree.bytes).open_cells(square)
  for i in 0..4 {
    inner = place.cell(i)
    if @window.has(inner.x, inner.y) {
      _ = visit(Visit { bounds: Bounds.of_cell(cells.get(i)), place: inner, part: inner.area() })
    }
  }
}

// Calls `found` with each area whose cells are all in the range.
inline fn Query.each_match(edit self, range: Range, found: fn(Area)) {
  @walk(square => {
    verdict = judge(square.bounds, range)
    if verdict is :all_match { found(square.part) }
    if verdict is :unsettled { :open } else { :leave }
  })
}

pub fn Query.find(edit self, range: Range) -> Region {
  var region = Region.new()
  @each_match(range, area => region.add(area))
  region
}

pub fn Query.count(edit self, range: Range) -> Int {
  var count = 0
  @each_match(range, area => { count += area.size() })
  count
}
