// The answer to a search: a set of cells, kept as rectangles so that a large one can stay small.
import ./geometry { Area, Point }

// The areas don't overlap, and none is empty. They're in the tree's order, quarter by quarter.
// `size` is the number of cells.
pub type Region { pub readonly areas: List<Area> = [], pub readonly size: Int = 0 }

internal fn Region.new() -> Region { Region {} }

internal inline fn Region.add(edit self, area: Area) {
  @areas.push(area)
  @size += area.size()
}

pub fn Region.is_empty(self) -> Bool { @size == 0 }

// Lists the cells one by one, a row at a time. It relies on the tree's order, which has each row's
// cells from left to right.
pub fn Region.points(self) -> List<Point> {
  if @is_empty() { return [] }

  var top = Int.max_value(), bottom = 0
  for area in @areas {
    (top, bottom) = (min(top, area.y), max(bottom, area.y + area.height))
  }

  // A few cells can be billions of rows apart.
  if bottom - top > 8 * @size { @sorted_points() } else { @points_by_row(top, bottom) }
}

// Counts each row's cells, and then puts each point straight in its place.
fn Region.points_by_row(self, top: Int, bottom: Int) -> List<Point> {
  // At first, each row has how many more cells it has than the row above.
  var next = List.filled(bottom - top + 1, 0)
  for area in @areas {
    next[area.y - top] += area.width
    next[area.y - top + area.height] -= area.width
  }

  var row_size = 0, start = 0
  for edit entry in next {
    row_size += entry
    entry = start
    start += row_size
  }

  var points = List.filled(@size, Point { x: 0, y: 0 })
  for area in @areas {
    for y in area.y..area.y + area.height {
      first = next[y - top]
      next[y - top] = first + area.width
      for i, edit point in points[first..first + area.width] { point = Point { x: area.x + i, y } }
    }
  }

  points
}

fn Region.sorted_points(self) -> List<Point> {
  var points = List<Point>()
  points.reserve(@size)
  for area in @areas {
    for y in area.y..area.y + area.height {
      for x in area.x..area.x + area.width { points.push(Point { x, y }) }
    }
  }

  points.sort_by_int(point => point.y)
  points
}
