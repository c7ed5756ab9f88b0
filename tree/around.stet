// The cells around a place, on a grid whose first and last columns are neighbors.
import ./geometry { Area, Point, max_level }

// How far to look on each side of a cell.
pub data Reach { columns: Int, rows: Int }

// One window of the grid, or two that the grid's edge has cut apart. The second is further right.
pub data Windows { first: Area, second: Area? = none }

// Returns the cells that are within reach of a center, on a grid of this size.
pub fn windows(width: Int, height: Int, center: Point, reach: Reach) -> Windows {
  require 0 <= center.x < width <= 1 << max_level, 0 <= center.y < height <= 1 << max_level
  require reach.columns >= 0, reach.rows >= 0

  (above, below) = (min(reach.rows, center.y), min(reach.rows, height - 1 - center.y))
  rows = Area { x: 0, y: center.y - above, width, height: above + 1 + below }

  // No column is more than half the width away.
  if reach.columns >= width / 2 { return Windows { first: rows } }

  (left, right) = (center.x - reach.columns, center.x + reach.columns + 1)
  if 0 <= left and right <= width {
    return Windows { first: Area { ..rows, x: left, width: right - left } }
  }

  (start, end) = if left < 0 { (left + width, right) } else { (left, right - width) }
  Windows {
    first: Area { ..rows, width: end },
    second: Area { ..rows, x: start, width: width - start },
  }
}
