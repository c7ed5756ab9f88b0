// Finding cells by looking at each in turn, which uses nothing of the package's tree.
import gridtree { Area, Point, Range }

pub inline fn is_match(cell: i32?, range: Range) -> Bool {
  cell is some(value) and range.low <= value <= range.high
}

// Returns the points of an area that pass a test, a row at a time.
pub fn points_where(area: Area, passes: fn(Int, Int) -> Bool) -> List<Point> {
  var points = List<Point>()
  for y in area.y..area.y + area.height {
    for x in area.x..area.x + area.width {
      if passes(x, y) { points.push(Point { x, y }) }
    }
  }

  points
}
