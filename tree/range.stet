// The range of values that a search looks for, and what a square's bounds say about it.
import ./bounds { Bounds }

// Both ends are included, and may be any Ints. If low is above high, nothing is in the range.
pub data Range { low: Int, high: Int }

pub fn Range.between(low: i32, high: i32) -> Range {
  claim every value: i32 { result.matches(value) == (low <= value <= high) }

  Range { low, high }
}

pub fn Range.at_least(threshold: i32) -> Range {
  claim every value: i32 { result.matches(value) == (value >= threshold) }

  Range { low: threshold, high: i32.max_value() }
}

pub fn Range.above(threshold: i32) -> Range {
  claim every value: i32 { result.matches(value) == (value > threshold) }

  Range { low: Int(threshold) + 1, high: i32.max_value() }
}

pub fn Range.at_most(threshold: i32) -> Range {
  claim every value: i32 { result.matches(value) == (value <= threshold) }

  Range { low: i32.min_value(), high: threshold }
}

pub fn Range.below(threshold: i32) -> Range {
  claim every value: i32 { result.matches(value) == (value < threshold) }

  Range { low: i32.min_value(), high: Int(threshold) - 1 }
}

pub spec fn Range.matches(self, cell: i32?) -> Bool {
  cell is some(value) and @low <= value <= @high
}

pub type Verdict = all_match | none_match | unsettled

// Says which of a square's cells are in the range, as far as its bounds can tell.
pub inline fn judge(bounds: Bounds, range: Range) -> Verdict {
  claim never panics

  // A verdict is right for every cell that the square could hold.
  claim every cell: i32? {
    if bounds.allows(cell) and result is not :unsettled {
      range.matches(cell) == (result is :all_match)
    }
  }

  // It's unsettled only if the square could hold both a cell that matches and one that doesn't.
  claim if result is :unsettled {
    (any value: i32 { bounds.allows(value) and range.matches(value) })
      and (any cell: i32? { bounds.allows(cell) and not range.matches(cell) })
  }

  // A missing cell is never swept up with the cells around it.
  claim if bounds.has_gaps { result is not :all_match }

  // A search never tries to open a square that has no quarters.
  claim if bounds.is_uniform() { result is not :unsettled }

  if max(Int(bounds.low), range.low) > min(Int(bounds.high), range.high) { return :none_match }
  if range.low <= bounds.low and bounds.high <= range.high and not bounds.has_gaps {
    return :all_match
  }

  // The cell that doesn't match is a missing one, or the low or the high.
  spec outsider: i32? = if bounds.has_gaps {
    none
  } else if bounds.low < range.low {
    bounds.low
  } else {
    bounds.high
  }

  prove bounds.allows(outsider) and not range.matches(outsider)

  :unsettled
}

// A range whose ends are as wide as a cell, so that it can be tested in lanes.
pub data Limits { low: i32, high: i32 }

pub fn Limits.of(range: Range) -> Limits {
  claim never panics
  claim every value: i32 { result.has(value) == range.matches(value) }

  low = i32.of(max(range.low, i32.min_value())) else return Limits { low: 1, high: 0 }
  high = i32.of(min(range.high, i32.max_value())) else return Limits { low: 1, high: 0 }
  Limits { low, high }
}

pub spec fn Limits.range(self) -> Range { Range { low: @low, high: @high } }

pub inline fn Limits.has(self, value: i32) -> Bool {
  claim result == @range().matches(value)

  (@low <= value) & (value <= @high)
}

pub inline fn Limits.could_match(self, bounds: Bounds) -> Bool {
  claim result == (judge(bounds, @range()) is not :none_match)

  max(bounds.low, @low) <= min(bounds.high, @high)
}

pub inline fn Limits.is_unsettled(self, bounds: Bounds) -> Bool {
  claim result == (judge(bounds, @range()) is :unsettled)

  @could_match(bounds) & ((bounds.low < @low) | (bounds.high > @high) | bounds.has_gaps)
}

// Whether the square is sure to have a match somewhere, as its low and high are real cells' values.
pub inline fn Limits.has_match_at_an_end(self, bounds: Bounds) -> Bool {
  claim result
    == (bounds.has_values() and (@range().matches(bounds.low) or @range().matches(bounds.high)))

  bounds.has_values() & (@has(bounds.low) | @has(bounds.high))
}
