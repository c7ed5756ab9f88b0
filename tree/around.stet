// The cells around a place, on a grid whose first and last columns are neighbors.
import ./geometry { Area, Point, covers, max_level }

// How far to look on each side of a cell.
pub data Reach { columns: Int, rows: Int }

// One window of the grid, or two that the grid's edge has cut apart. The second is further right.
pub data Windows { first: Area, second: Area? = none }

// Returns how many of the windows have a cell.
pub spec fn Windows.visits(self, x: Int, y: Int) -> Int {
  Int(covers(@first, x, y)) + Int(@second is some(second) and covers(second, x, y))
}

// Whether a cell is in the grid and within reach, going either way around it.
pub spec fn is_near(width: Int, height: Int, center: Point, reach: Reach, x: Int, y: Int) -> Bool {
  apart = (x - center.x).abs()
  0 <= x < width
    and 0 <= y < height
    and min(apart, width - apart) <= reach.columns
    and (y - center.y).abs() <= reach.rows
}

// Returns the cells that are within reach of a center, on a grid of this size.
pub fn windows(width: Int, height: Int, center: Point, reach: Reach) -> Windows {
  require 0 <= center.x < width <= 1 << max_level, 0 <= center.y < height <= 1 << max_level
  require reach.columns >= 0, reach.rows >= 0

  claim never panics

  // Each cell within reach is looked at once, and no other.
  claim every x: Int, y: Int {
    result.visits(x, y) == Int(is_near(width, height, center, reach, x, y))
  }

  // A search won't refuse either window.
  claim result.first.fits_in(width, height)
  claim if result.second is some(second) { second.fits_in(width, height) }

  (above, below) = (min(reach.rows, center.y), min(reach.rows, height - 1 - center.y))
  rows = Area { x: 0, y: center.y - above, width, height: above + 1 + below }

  // No column is more than half the width away.
  if reach.columns >= width / 2 { return Windows { first: rows } }

  (left, right) = (center.x - reach.columns, center.x + reach.columns + 1)
  if 0 <= left and right <= width {
    return Windows { first: Area { ..rows, x: left, width: right - left } }
  }

  (start, end) = if left < 0 { (left + width, right) } else { (left, right - width) }
  Windows {
    first: Area { ..rows, width: end },
    second: Area { ..rows, x: start, width: width - start },
  }
}

// Returns a column's number in a grid that begins at the column `start` instead.
spec fn renumbered(x: Int, start: Int, width: Int) -> Int {
  if x >= start { x - start } else { x - start + width }
}

// The same cells are looked at, whatever longitude the grid begins at.
pub proof fn first_column_is_arbitrary(
  width: Int,
  height: Int,
  center: Point,
  moved: Point,
  reach: Reach,
  start: Int,
  cell: Point,
) {
  require 0 <= center.x < width <= 1 << max_level, 0 <= center.y < height <= 1 << max_level
  require reach.columns >= 0, reach.rows >= 0, 0 <= start < width, 0 <= cell.x < width
  require moved.x == renumbered(center.x, start, width), moved.y == center.y

  claim windows(width, height, center, reach).visits(cell.x, cell.y)
    == windows(width, height, moved, reach).visits(renumbered(cell.x, start, width), cell.y)
}
