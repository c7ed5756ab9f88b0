// What a grid's bounds say about a range, in sixteen lanes. To a stack there are three kinds of
// cell: one that matches, one that *fails*, which has a value outside the range, and a missing one.
import ../lanes { Lane, Mask, Squares, has }
import ../range { Limits, Range }

pub type Kind = matching | failing | missing

pub spec fn kind_of(cell: i32?, range: Range) -> Kind {
  if cell is none { :missing } else if range.matches(cell) { :matching } else { :failing }
}

// Each mask has the lanes that could hold that kind of cell. Every lane is in at least one.
pub data Outlook { matching: Mask, failing: Mask, missing: Mask }

pub spec fn Outlook.allows(self, lane: Lane, kind: Kind) -> Bool {
  match kind {
    :matching => has(@matching, lane)
    :failing => has(@failing, lane)
    :missing => has(@missing, lane)
  }
}

// Returns the first of three kinds that a lane allows.
pub spec fn Outlook.first_of(self, lane: Lane, first: Kind, second: Kind, third: Kind) -> Kind {
  if @allows(lane, first) { first } else if @allows(lane, second) { second } else { third }
}

pub inline fn Outlook.of(squares: Squares, limits: Limits) -> Outlook {
  // It allows every cell that the bounds do.
  claim every lane: Lane, cell: i32? {
    if squares.at(lane).allows(cell) { result.allows(lane, kind_of(cell, limits.range())) }
  }

  // It allows no other kind.
  claim every lane: Lane, kind: Kind {
    if result.allows(lane, kind) {
      any cell: i32? {
        squares.at(lane).allows(cell) and kind_of(cell, limits.range()) == kind
      }
    }
  } by {
    bounds = squares.at(lane)
    inner: i32? = max(bounds.low, limits.low)
    outer: i32? = if bounds.low < limits.low { bounds.low } else { bounds.high }
    cell: i32? = match kind {
      :matching => inner
      :failing => outer
      :missing => none
    }

    prove if result.allows(lane, kind) {
      bounds.allows(cell) and kind_of(cell, limits.range()) == kind
    }
  }

  // A stack never tries to open a square that has no quarters.
  claim every lane: Lane {
    if squares.at(lane).is_uniform() { not has(result.varied(), lane) }
  }

  Outlook {
    matching: squares.passing(bounds => limits.could_match(bounds)),
    failing: squares.passing(bounds => {
      bounds.has_values() & ((bounds.low < limits.low) | (bounds.high > limits.high))
    }),
    missing: squares.gaps,
  }
}

pub inline fn Outlook.of_cells(matching: Mask, missing: Mask) -> Outlook {
  Outlook { matching, failing: ~(matching | missing), missing }
}

// Returns one lane's outlook in every lane. It holds for all that's inside that lane's square.
pub inline fn Outlook.repeating(self, lane: Lane) -> Outlook {
  claim every other: Lane, kind: Kind { result.allows(other, kind) == @allows(lane, kind) }

  Outlook {
    matching: lanes.all_if(has(@matching, lane)),
    failing: lanes.all_if(has(@failing, lane)),
    missing: lanes.all_if(has(@missing, lane)),
  }
}

// Returns the lanes in which every cell matches.
pub inline fn Outlook.sure(self) -> Mask { ~(@failing | @missing) }

// Returns the lanes that could hold more than one kind of cell.
pub inline fn Outlook.varied(self) -> Mask {
  (@matching & @failing) | (@missing & (@matching | @failing))
}
