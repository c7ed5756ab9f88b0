// Compares two runs by walking both trees together.
import ./change { must_open, settled_change }
import ./geometry { Area, Place }
import ./packing { Reader, Square }
import ./region { Region }
import ./tree { Tree }

pub data Comparison {
  // The cells that have a value in both runs, where those are more than the tolerance apart.
  differing: Region,

  // The cells that have a value in the first run, and are missing in the second.
  lost: Region,

  // The cells that are missing in the first run, and have a value in the second.
  gained: Region,
}

// Whether no cell differs, was lost or was gained.
pub fn Comparison.is_empty(self) -> Bool {
  @differing.is_empty() and @lost.is_empty() and @gained.is_empty()
}

type Walk {
  before: Reader,
  after: Reader,
  tolerance: u32,
  window: Area,
  found: Comparison,
  opened: Int = 0,
}

// Returns the comparison, and how many squares were opened in the two trees together. The window
// has to be inside the grids.
pub fn compare(before: Tree, after: Tree, tolerance: u32, window: Area) -> (Comparison, Int) {
  require before.area == after.area

  var walk = Walk {
    before: Reader.new(before.bytes),
    after: Reader.new(after.bytes),
    tolerance,
    window,
    found: Comparison { differing: Region.new(), lost: Region.new(), gained: Region.new() },
  }

  place = before.root_place()
  if not walk.settle(before.root, after.root, place) {
    walk.descend(before.root, after.root, place)
  }

  (take walk.found, walk.opened)
}

// Records how a square's cells changed, if its two sets of bounds can tell, or else returns false.
inline fn Walk.settle(edit self, before: Square, after: Square, place: Place) -> Bool {
  part = place.area().overlap(@window) else return true
  if must_open(before.bounds, after.bounds, @tolerance) { return false }
  if must_open(after.bounds, before.bounds, @tolerance) { return false }

  match settled_change(before.bounds, after.bounds, @tolerance) {
    :unchanged => {}
    :differing => @found.differing.add(part)
    :lost => @found.lost.add(part)
    :gained => @found.gained.add(part)
  }

  true
}

// Often only one of the two squares has to be opened. The other's bounds hold for its quarters too.
fn Walk.descend(edit self, before: Square, after: Square, place: Place) {
  require place.level > 0
  decreases place.level

  opens_before = must_open(before.bounds, after.bounds, @tolerance)
  opens_after = must_open(after.bounds, before.bounds, @tolerance)
  @opened += Int(opens_before) + Int(opens_after)
  befores = if opens_before { @before.open(before, place.level) } else { [before; 4] }
  afters = if opens_after { @after.open(after, place.level) } else { [after; 4] }
  for i in 0..4 {
    inner = place.quarter(i)
    if not @settle(befores[i], afters[i], inner) { @descend(befores[i], afters[i], inner) }
  }
}
