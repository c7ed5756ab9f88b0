// What a grid's bounds say about a range, in sixteen lanes. To a stack there are three kinds of
// cell: one that matches, one that *fails*, which has a value outside the range, and a missing one.
import ../lanes { Mask, Squares }
import ../range { Limits }

// Each mask has the lanes that could hold that kind of cell. Every lane is in at least one.
pub data Outlook { matching: Mask, failing: Mask, missing: Mask }

pub inline fn Outlook.of(squares: Squares, limits: Limits) -> Outlook {
  Outlook {
    matching: squares.passing(bounds => limits.could_match(bounds)),
    failing: squares.passing(bounds => {
      bounds.has_values() & ((bounds.low < limits.low) | (bounds.high > limits.high))
    }),
    missing: squares.gaps,
  }
}

// Returns the lanes in which every cell matches.
pub inline fn Outlook.sure(self) -> Mask { ~(@failing | @missing) }

// Returns the lanes that could hold more than one kind of cell.
pub inline fn Outlook.varied(self) -> Mask {
  (@matching & @failing) | (@missing & (@matching | @failing))
}
