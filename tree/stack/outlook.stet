// What a grid's bounds say about a range, in sixteen lanes. To a stack there are three kinds of
// cell: one that matches, one that *fails*, which has a value outside the range, and a missing one.
import ../lanes { Lane, Mask, Squares, has }
import ../range { Limits }

// Each mask has the lanes that could hold that kind of cell. Every lane is in at least one.
pub data Outlook { matching: Mask, failing: Mask, missing: Mask }

pub inline fn Outlook.of(squares: Squares, limits: Limits) -> Outlook {
  Outlook {
    matching: squares.passing(bounds => limits.could_match(bounds)),
    failing: squares.passing(bounds => {
      bounds.has_values() & ((bounds.low < limits.low) | (bounds.high > limits.high))
    }),
    missing: squares.gaps,
  }
}

pub inline fn Outlook.of_cells(matching: Mask, missing: Mask) -> Outlook {
  Outlook { matching, failing: ~(matching | missing), missing }
}

// Returns one lane's outlook in every lane. It holds for all that's inside that lane's square.
pub inline fn Outlook.repeating(self, lane: Lane) -> Outlook {
  Outlook {
    matching: lanes.all_if(has(@matching, lane)),
    failing: lanes.all_if(has(@failing, lane)),
    missing: lanes.all_if(has(@missing, lane)),
  }
}

// Returns the lanes in which every cell matches.
pub inline fn Outlook.sure(self) -> Mask { ~(@failing | @missing) }

// Returns the lanes that could hold more than one kind of cell.
pub inline fn Outlook.varied(self) -> Mask {
  (@matching & @failing) | (@missing & (@matching | @failing))
}
