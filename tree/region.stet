// The answer to a search: a set of cells, kept as rectangles so that a large one can stay small.
import ./geometry { Area, Point }

// The areas don't overlap, and none is empty. They're in the tree's order, quarter by quarter.
// `size` is the number of cells.
pub type Region { pub readonly areas: List<Area> = [], pub readonly size: Int = 0 }

internal fn Region.new() -> Region { Region {} }

internal inline fn Region.add(edit self, area: Area) {
  @areas.push(area)
  @size += area.size()
}

pub fn Region.is_empty(self) -> Bool { @size == 0 }

// Lists the cells one by one, a row at a time.
pub fn Region.points(self) -> List<Point> {
  var points = List<Point>()
  points.reserve(@size)
  for area in @areas {
    for y in area.y..area.y + area.height {
      for x in area.x..area.x + area.width { points.push(Point { x, y }) }
    }
  }

  // The tree's order has each row's cells from left to right, and the sort is stable.
  points.sort_by_int(point => point.y)
  points
}
