// How a cell can change between two runs, and what two squares' bounds say about it.
import ./bounds { Bounds }
import ./fields { difference }

pub type Change = unchanged | differing | lost | gained

// This is what a comparison means. A cell that's missing in either run has no difference.
pub spec fn change_of(before: i32?, after: i32?, tolerance: u32) -> Change {
  match (before, after) {
    (some(a), some(b)) => if a - b > tolerance or b - a > tolerance {
      :differing
    } else {
      :unchanged
    }
    (some(_), none) => :lost
    (none, some(_)) => :gained
    (none, none) => :unchanged
  }
}

// What follows is worked out in lanes, so it keeps to 32 bits, and uses `&` and `|`, which don't
// branch.
pub inline fn values_differ(before: i32, after: i32, tolerance: u32) -> Bool {
  claim result == (change_of(before, after, tolerance) is :differing)

  difference(min(before, after), max(before, after)) > tolerance
}

// Returns how far one value is above another, or 0 if it isn't.
inline fn excess(value: i32, other: i32) -> u32 {
  claim Int(result) == max(Int(value) - other, 0)

  difference(other, max(value, other))
}

// For two squares that have values, whether every pair of those is more than the tolerance apart.
pub inline fn are_apart(before: Bounds, after: Bounds, tolerance: u32) -> Bool {
  excess(max(before.low, after.low), min(before.high, after.high)) > tolerance
}

// For two squares that have values, whether some of them could be apart and some not.
inline fn values_are_unsettled(before: Bounds, after: Bounds, tolerance: u32) -> Bool {
  farthest = max(excess(before.high, after.low), excess(after.high, before.low))
  (farthest > tolerance) & (not are_apart(before, after, tolerance))
}

// Whether a square has to be opened to compare it with the same square of the other run.
pub inline fn must_open(own: Bounds, other: Bounds, tolerance: u32) -> Bool {
  claim if own.is_uniform() { not result }

  (not own.is_uniform())
    & (own.has_gaps | (other.has_values() & values_are_unsettled(own, other, tolerance)))
}

// Does what `must_open` does, for two squares in which no cell is missing.
pub inline fn must_open_without_gaps(own: Bounds, other: Bounds, tolerance: u32) -> Bool {
  claim if not own.has_gaps and other.has_values() { result == must_open(own, other, tolerance) }

  (own.low < own.high) & values_are_unsettled(own, other, tolerance)
}

// Returns how all the cells changed, for two squares of which neither has to be opened.
pub inline fn settled_change(before: Bounds, after: Bounds, tolerance: u32) -> Change {
  claim if not must_open(before, after, tolerance) and not must_open(after, before, tolerance) {
    every a: i32?, b: i32? {
      if before.allows(a) and after.allows(b) { change_of(a, b, tolerance) == result }
    }
  }

  // A missing cell is never compared as if it had a value.
  claim if result is :differing { before.has_values() and after.has_values() }

  match (before.has_values(), after.has_values()) {
    (true, true) => if are_apart(before, after, tolerance) { :differing } else { :unchanged }
    (true, false) => :lost
    (false, true) => :gained
    (false, false) => :unchanged
  }
}

// Two squares are opened only if their bounds allow cells that changed in different ways. The cells
// that show this are at the bounds' ends, or missing, or as close as two values can be.
pub proof fn opens_only_if_unsettled(own: Bounds, other: Bounds, tolerance: u32, change: Change) {
  require must_open(own, other, tolerance), other.has_values() or other.has_gaps

  claim any a: i32?, b: i32? {
    own.allows(a) and other.allows(b) and change_of(a, b, tolerance) != change
  }

  near: i32? = min(max(other.low, own.low), own.high)
  far: i32? = if other.has_values() { min(max(own.low, other.low), other.high) } else { none }
  prove own.allows(near) and other.allows(far)
  if own.has_gaps {
    prove own.allows(none) and change_of(none, far, tolerance) != change_of(near, far, tolerance)
  } else {
    prove own.allows(some(own.low)) and own.allows(some(own.high))
    prove other.allows(some(other.low)) and other.allows(some(other.high))
    prove change_of(near, far, tolerance) is :unchanged
    prove change_of(own.low, other.high, tolerance) is :differing
      or change_of(own.high, other.low, tolerance) is :differing
  }
}

// A square that's left closed stands in for each of its quarters. This says that it then stays
// closed against every part of the other square, so it's never opened at the wrong level.
pub proof fn closed_stays_closed(own: Bounds, other: Bounds, part: Bounds, tolerance: u32) {
  require not must_open(own, other, tolerance), other.join(part) == other

  claim not must_open(own, part, tolerance)
}
