// Compares two runs by walking both trees together.
import ./change { Change, cell_change, must_open, settled_change }
import ./geometry { Area, Place }
import ./version1/packing { FourCells, Reader, Square }
import ./region { Region }
import ./version1/tree { Tree }

pub data Comparison {
  // The cells that have a value in both runs, where those are more than the tolerance apart.
  differing: Region,

  // The cells that have a value in the first run, and are missing in the second.
  lost: Region,

  // The cells that are missing in the first run, and have a value in the second.
  gained: Region,
}

// Whether no cell differs, was lost or was gained.
pub fn Comparison.is_empty(self) -> Bool {
  @differing.is_empty() and @lost.is_empty() and @gained.is_empty()
}

type Walk {
  before: Reader,
  after: Reader,
  tolerance: u32,
  grid: Area,
  window: Area,
  found: Comparison,
  opened: Int = 0,
}

// Returns the comparison, and how many squares were opened in the two trees together. The window
// has to be inside the grids.
pub fn compare(before: Tree, after: Tree, tolerance: u32, window: Area) -> (Comparison, Int) {
  require before.area == after.area

  var walk = Walk {
    before: Reader.new(before.bytes),
    after: Reader.new(after.bytes),
    tolerance,
    grid: before.area,
    window,
    found: Comparison { differing: Region.new(), lost: Region.new(), gained: Region.new() },
  }

  place = before.root_place()
  if not walk.settle(before.root, after.root, place) {
    if place.level == 1 {
      walk.compare_cells(before.root, after.root, place)
    } else {
      walk.compare_quarters(before.root, after.root, place)
    }
  }

  (take walk.found, walk.opened)
}

// Records how a square's cells changed, if that's known without opening it, or else returns false.
inline fn Walk.settle(edit self, before: Square, after: Square, place: Place) -> Bool {
  part = place.area().overlap(@window) else return true
  opens_before = must_open(before.bounds, after.bounds, @tolerance)
  opens_after = must_open(after.bounds, before.bounds, @tolerance)
  if not opens_before and not opens_after {
    @record(settled_change(before.bounds, after.bounds, @tolerance), part)
    return true
  }

  // Two runs are often the same in most places, which bounds alone can't show. The bits are
  // compared only if the window has the whole square, so that a small window stays cheap.
  opens_before
    and opens_after
    and place.area().overlap(@grid) == part
    and @before.is_same(before, @after, after)
}

inline fn Walk.record(edit self, change: Change, area: Area) {
  match change {
    :unchanged => {}
    :differing => @found.differing.add(area)
    :lost => @found.lost.add(area)
    :gained => @found.gained.add(area)
  }
}

// Often only one of the two squares has to be opened. The other's bounds hold for its quarters too.
fn Walk.compare_quarters(edit self, before: Square, after: Square, place: Place) {
  require place.level >= 2
  decreases place.level

  (opens_before, opens_after) = @choose(before, after)
  befores = if opens_before { @before.open(before, place.level) } else { [before; 4] }
  afters = if opens_after { @after.open(after, place.level) } else { [after; 4] }
  for i in 0..4 {
    inner = place.quarter(i)
    if @settle(befores[i], afters[i], inner) { continue }
    if inner.level == 1 {
      @compare_cells(befores[i], afters[i], inner)
    } else {
      @compare_quarters(befores[i], afters[i], inner)
    }
  }
}

// Any cell that a closed square could hold gives the same answer, so one stands in for all four.
inline fn Walk.compare_cells(edit self, before: Square, after: Square, place: Place) {
  (opens_before, opens_after) = @choose(before, after)
  befores = if opens_before {
    @before.open_cells(before)
  } else {
    FourCells.filled(before.bounds.cell())
  }

  afters = if opens_after {
    @after.open_cells(after)
  } else {
    FourCells.filled(after.bounds.cell())
  }

  for i in 0..4 {
    change = cell_change(befores.get(i), afters.get(i), @tolerance)
    inner = place.cell(i)
    if change is not :unchanged and @window.has(inner.x, inner.y) { @record(change, inner.area()) }
  }
}

// Says which of two squares to open, and counts them.
inline fn Walk.choose(edit self, before: Square, after: Square) -> (Bool, Bool) {
  opens_before = must_open(before.bounds, after.bounds, @tolerance)
  opens_after = must_open(after.bounds, before.bounds, @tolerance)
  @opened += Int(opens_before) + Int(opens_after)
  (opens_before, opens_after)
}
