// What's known about a square without opening it.

// The lowest and highest values in a square, and whether any of its cells is missing. A square with
// no values has a low that's above its high, so missing cells have no effect on either.
pub data Bounds { low: i32, high: i32, has_gaps: Bool }

// The bounds of no cells at all. Joining them to others changes nothing.
pub const nothing = Bounds { low: i32.max_value(), high: i32.min_value(), has_gaps: false }

pub const all_missing = Bounds { ..nothing, has_gaps: true }

pub inline fn Bounds.of_cell(cell: i32?) -> Bounds {
  claim every other: i32? { result.allows(other) == (other == cell) }

  if cell is some(value) {
    Bounds { low: value, high: value, has_gaps: false }
  } else {
    all_missing
  }
}

// Returns the bounds of two squares together.
pub inline fn Bounds.join(self, other: Bounds) -> Bounds {
  claim every cell: i32? {
    if @allows(cell) or other.allows(cell) { result.allows(cell) }
  }

  // They're no wider than they have to be.
  claim result.low == @low or result.low == other.low
  claim result.high == @high or result.high == other.high
  claim result.has_gaps == (@has_gaps or other.has_gaps)

  Bounds {
    low: min(@low, other.low),
    high: max(@high, other.high),
    has_gaps: @has_gaps | other.has_gaps,
  }
}

pub inline fn Bounds.has_values(self) -> Bool { @low <= @high }

// Whether all the square's cells are the same, which is where the tree stops.
pub inline fn Bounds.is_uniform(self) -> Bool {
  claim if result {
    every cell: i32? {
      if @allows(cell) { cell == @cell() }
    }
  }

  claim if not result { @allows(some(@low)) and (@allows(none) or @low < @high) }

  // `&` and `|` don't branch, so this can be worked out in lanes.
  (@low > @high) | ((@low == @high) & (not @has_gaps))
}

// Returns what each cell of a uniform square holds.
pub inline fn Bounds.cell(self) -> i32? {
  if @has_values() { @low } else { none }
}

// Whether a square with these bounds could hold this cell.
pub spec fn Bounds.allows(self, cell: i32?) -> Bool {
  if cell is some(value) { @low <= value <= @high } else { @has_gaps }
}

// Whether these could be the bounds of a square that has cells.
pub spec fn Bounds.is_possible(self) -> Bool { @has_values() or @has_gaps }

// Whether a square has values, and they're all between another's low and high.
pub spec fn Bounds.is_within(self, outer: Bounds) -> Bool {
  outer.low <= @low <= @high <= outer.high
}
