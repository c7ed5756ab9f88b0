// The range of values that a search looks for, and what a square's bounds say about it.
import ./bounds { Bounds }

// Both ends are included. If low is above high, nothing is in the range.
pub data Range { low: Int, high: Int }

pub fn Range.between(low: i32, high: i32) -> Range {
  claim every value: i32 { result.matches(value) == (low <= value <= high) }

  Range { low, high }
}

pub fn Range.at_least(threshold: i32) -> Range {
  claim every value: i32 { result.matches(value) == (value >= threshold) }

  Range { low: threshold, high: i32.max_value() }
}

pub fn Range.above(threshold: i32) -> Range {
  claim every value: i32 { result.matches(value) == (value > threshold) }

  Range { low: Int(threshold) + 1, high: i32.max_value() }
}

pub fn Range.at_most(threshold: i32) -> Range {
  claim every value: i32 { result.matches(value) == (value <= threshold) }

  Range { low: i32.min_value(), high: threshold }
}

pub fn Range.below(threshold: i32) -> Range {
  claim every value: i32 { result.matches(value) == (value < threshold) }

  Range { low: i32.min_value(), high: Int(threshold) - 1 }
}

pub spec fn Range.matches(self, cell: i32?) -> Bool {
  cell is some(value) and @low <= value <= @high
}

pub type Verdict = all_match | none_match | unsettled

// Says which of a square's cells are in the range, as far as its bounds can tell.
pub inline fn judge(bounds: Bounds, range: Range) -> Verdict {
  // A verdict is right for every cell that the square could hold.
  claim every cell: i32? {
    if bounds.allows(cell) and result is not :unsettled {
      range.matches(cell) == (result is :all_match)
    }
  }

  // It's unsettled only if the square could hold both a cell that matches and one that doesn't.
  claim if result is :unsettled {
    (any value: i32 { bounds.allows(value) and range.matches(value) })
      and (any cell: i32? { bounds.allows(cell) and not range.matches(cell) })
  }

  // A missing cell is never swept up with the cells around it.
  claim if bounds.has_gaps { result is not :all_match }

  // A search never tries to open a square that has no quarters.
  claim if bounds.is_uniform() { result is not :unsettled }

  if max(Int(bounds.low), range.low) > min(Int(bounds.high), range.high) { return :none_match }
  if range.low <= bounds.low and bounds.high <= range.high and not bounds.has_gaps {
    return :all_match
  }

  // The cell that doesn't match is a missing one, or the low or the high.
  spec outsider: i32? = if bounds.has_gaps {
    none
  } else if bounds.low < range.low {
    bounds.low
  } else {
    bounds.high
  }

  prove bounds.allows(outsider) and not range.matches(outsider)

  :unsettled
}

// Whether the square is sure to have a match somewhere, as its low and high are real cells' values.
pub inline fn has_match_at_an_end(bounds: Bounds, range: Range) -> Bool {
  claim result
    == (bounds.has_values() and (range.matches(bounds.low) or range.matches(bounds.high)))

  bounds.has_values()
    and (range.low <= bounds.low <= range.high or range.low <= bounds.high <= range.high)
}
