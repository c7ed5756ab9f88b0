// The answer to a search: a set of cells, kept as rectangles so that a large one can stay small.
import parallel
import cpu/simd512
import ./geometry { Area, Point }
import ./marks { Marks }
import ./sharing

// The areas don't overlap, and none is empty. They're in the tree's order, quarter by quarter.
// `size` is the number of cells.
pub type Region { pub readonly areas: List<Area> = [], pub readonly size: Int = 0 }

// Some of a Region's areas: a single one, or those of a block.
internal type Piece = area(Area) | block(Marks)

fn Piece.area_count(self) -> Size {
  match self {
    :area(_) => 1
    :block(marks) => marks.area_count
  }
}

fn Piece.size(self) -> Int {
  match self {
    :area(area) => area.size()
    :block(marks) => marks.size
  }
}

// The pieces have to be in the tree's order.
internal fn Region.of(pieces: [Piece]) -> Region {
  count = pieces.sum(piece => piece.area_count())
  areas = if sharing.helps_to_list(count) {
    areas_shared(pieces)
  } else {
    areas_in_turn(pieces, count)
  }

  Region { areas, size: pieces.sum(piece => piece.size()) }
}

simd fn areas_in_turn(pieces: [Piece], count: Int) -> List<Area> {
  simd512.enable()
  var areas = List<Area>()
  areas.reserve_exact(count)
  for piece in pieces {
    match piece {
      :area(area) => areas.push(area)
      :block(marks) => marks.each_area((_, area) => areas.push(area))
    }
  }

  areas
}

fn areas_shared(pieces: [Piece]) -> List<Area> {
  var starts: List<Int> = [0]
  for i, piece in pieces { starts.push(starts[i] + piece.area_count()) }
  var areas = List.filled(starts[pieces.size], Area { x: 0, y: 0, width: 0, height: 0 })
  parallel.parts(edit areas, starts, (i, edit part) => pieces[i].copy_to(edit part))
  areas
}

simd fn Piece.copy_to(self, edit areas: [Area]) {
  require areas.size == @area_count()

  simd512.enable()
  match self {
    :area(area) => areas[0] = area
    :block(marks) => marks.each_area((i, area) => { areas[i] = area })
  }
}

// Joins the answers of one search in two windows that share no cell, keeping the tree's order.
pub fn merged(a: Region, b: Region) -> Region {
  var areas = List<Area>(), next = 0
  areas.reserve_exact(a.areas.size + b.areas.size)
  for area in a.areas {
    while next < b.areas.size and comes_before(b.areas[next], area) {
      areas.push(b.areas[next])
      next += 1
    }

    areas.push(area)
  }

  areas.extend(b.areas[next..])
  Region { areas, size: a.size + b.size }
}

// The highest bit in which two cells differ says where the tree parts them into different quarters.
// There, an upper quarter comes before a lower one, and otherwise the left one comes first.
fn comes_before(a: Area, b: Area) -> Bool {
  if (a.y ^ b.y).bit_width() >= (a.x ^ b.x).bit_width() { a.y < b.y } else { a.x < b.x }
}

pub fn Region.is_empty(self) -> Bool { @size == 0 }

// Lists the cells one by one, a row at a time. It relies on the tree's order, which has each row's
// cells from left to right.
pub fn Region.points(self) -> List<Point> {
  if @is_empty() { return [] }

  var top = Int.max_value(), bottom = 0
  for area in @areas {
    (top, bottom) = (min(top, area.y), max(bottom, area.y + area.height))
  }

  // A few cells can be billions of rows apart.
  if bottom - top > 8 * @size { @sorted_points() } else { @points_by_row(top, bottom) }
}

// Counts each row's cells, and then puts each point straight in its place.
fn Region.points_by_row(self, top: Int, bottom: Int) -> List<Point> {
  // At first, each row has how many more cells it has than the row above.
  var next = List.filled(bottom - top + 1, 0)
  for area in @areas {
    next[area.y - top] += area.width
    next[area.y - top + area.height] -= area.width
  }

  var row_size = 0, start = 0
  for edit entry in next {
    row_size += entry
    entry = start
    start += row_size
  }

  var points = List.filled(@size, Point { x: 0, y: 0 })
  for area in @areas {
    // Most areas are 1 or 2 cells across, at random. Writing their corners doesn't branch on which.
    if max(area.width, area.height) <= 2 {
      (right, last) = (area.width - 1, area.y + area.height - 1)
      (upper, lower) = (next[area.y - top], next[last - top])
      next[area.y - top] = upper + area.width
      next[last - top] = lower + area.width
      points[upper] = Point { x: area.x, y: area.y }
      points[upper + right] = Point { x: area.x + right, y: area.y }
      points[lower] = Point { x: area.x, y: last }
      points[lower + right] = Point { x: area.x + right, y: last }
      continue
    }

    for y in area.y..area.y + area.height {
      first = next[y - top]
      next[y - top] = first + area.width
      for i, edit point in points[first..first + area.width] { point = Point { x: area.x + i, y } }
    }
  }

  points
}

fn Region.sorted_points(self) -> List<Point> {
  var points = List<Point>()
  points.reserve(@size)
  for area in @areas {
    for y in area.y..area.y + area.height {
      for x in area.x..area.x + area.width { points.push(Point { x, y }) }
    }
  }

  points.sort_by_int(point => point.y)
  points
}
