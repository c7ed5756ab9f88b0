// Cells, rectangles of cells, and the squares that a grid is divided into.

// A square of this level has 2^62 cells. A larger one's count of cells wouldn't fit in an Int.
pub const max_level = 31

// A *block* is a square of 128 by 128 cells. It's the unit of work that one thread is given.
pub const block_level = 7

pub type Level = Int where 0 <= it <= max_level

// Quarters go in reading order: top left, top right, bottom left, bottom right.
pub type Quarter = Int where 0 <= it < 4

// A cell's column and row, both counted from 0.
pub data Point { x: Int, y: Int }

// A rectangle of cells, whose first cell is at (x, y). Its numbers may be anything that a caller
// gave, so its far edges needn't fit in an Int.
pub data Area { x: Int, y: Int, width: Int, height: Int }

// Returns how many cells it has. It panics if that's more than an Int holds, which no grid has.
pub fn Area.size(self) -> Int {
  claim result >= 0 and (result == 0) == @is_empty()
  claim if not @is_empty() { result == @width * @height }

  if @is_empty() { 0 } else { @width * @height }
}

pub fn Area.is_empty(self) -> Bool {
  // An area that has any cell has its first.
  claim result == not covers(self, @x, @y)

  @width <= 0 or @height <= 0
}

inline fn Area.right(self) -> i128 { i128(@x) + @width }

inline fn Area.bottom(self) -> i128 { i128(@y) + @height }

pub inline fn Area.has(self, x: Int, y: Int) -> Bool {
  claim never panics
  claim result == covers(self, x, y)

  @x <= x < @right() and @y <= y < @bottom()
}

// Whether this is a window of a grid of that size.
pub fn Area.fits_in(self, width: Int, height: Int) -> Bool {
  claim never panics
  claim result == (0 <= @x <= @x + @width <= width and 0 <= @y <= @y + @height <= height)

  0 <= @x <= width
    and 0 <= @width <= width - @x
    and 0 <= @y <= height
    and 0 <= @height <= height - @y
}

// Returns the cells that are in both areas. If they share no cell, that's the empty area of 0 by 0
// at (0, 0), which is a window of every grid.
pub fn Area.trimmed_to(self, other: Area) -> Area {
  claim never panics
  claim every x: Int, y: Int {
    covers(result, x, y) == (covers(self, x, y) and covers(other, x, y))
  }

  claim if result.is_empty() { result.fits_in(0, 0) }

  @overlap(other) else Area { x: 0, y: 0, width: 0, height: 0 }
}

// Returns the cells that are in both areas, or none if they share no cell. The package's users
// call `trimmed_to` instead, since a window of none would mean the whole grid.
internal inline fn Area.overlap(self, other: Area) -> Area? {
  claim never panics
  claim every x: Int, y: Int {
    (result is some(both) and covers(both, x, y)) == (covers(self, x, y) and covers(other, x, y))
  }

  claim if result is some(both) { covers(both, both.x, both.y) }

  left = max(@x, other.x)
  top = max(@y, other.y)
  right = min(@right(), other.right())
  bottom = min(@bottom(), other.bottom())
  if left >= right or top >= bottom { return none }
  Area { x: left, y: top, width: Int(right - left), height: Int(bottom - top) }
}

// Where a square is. Its side is 2^level, so a square of level 0 is one cell.
pub data Place { x: Int, y: Int, level: Level }

// Returns the smallest square that covers a grid. It may reach past the right and bottom edges.
pub fn Place.covering(width: Int, height: Int) -> Place {
  require 0 <= width <= 1 << max_level, 0 <= height <= 1 << max_level

  claim result.x == 0 and result.y == 0
  claim width <= 1 << result.level and height <= 1 << result.level

  Place { x: 0, y: 0, level: (max(max(width, height), 1) - 1).bit_width() }
}

pub inline fn Place.area(self) -> Area {
  Area { x: @x, y: @y, width: 1 << @level, height: 1 << @level }
}

pub inline fn Place.quarter(self, quarter: Quarter) -> Place {
  require @level > 0

  level = @level - 1
  half = 1 << level
  Place { x: @x + (quarter % 2) * half, y: @y + (quarter / 2) * half, level }
}

// Whether a square is one of those that a grid is divided into.
pub spec fn Place.is_aligned(self) -> Bool {
  0 <= @x < 1 << max_level
    and 0 <= @y < 1 << max_level
    and @x % (1 << @level) == 0
    and @y % (1 << @level) == 0
}

pub spec fn covers(area: Area, x: Int, y: Int) -> Bool {
  area.x <= x < area.x + area.width and area.y <= y < area.y + area.height
}

// Each cell of a square is in exactly one of its quarters, and no other cell is in any.
pub proof fn quarters_tile_their_square(place: Place, x: Int, y: Int) {
  require place.level > 0

  claim Int(covers(place.area(), x, y))
    == Int(covers(place.quarter(0).area(), x, y))
      + Int(covers(place.quarter(1).area(), x, y))
      + Int(covers(place.quarter(2).area(), x, y))
      + Int(covers(place.quarter(3).area(), x, y))
}
