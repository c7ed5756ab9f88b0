// Questions about a window of one grid, whose answers don't depend on the order of the squares.
// Each is a walk that opens only the squares that it must.
import masks
import cpu/simd512
import ./bounds { Bounds, nothing }
import ./geometry { Area, Place }
import ./lanes { CellMask, Cells, Mask, Squares, each_lane, part_of, tile_level }
import ./range { Limits, Range, judge }
import ./records { Record, Square }
import ./tree { Tree }
import ./window { Window }

// Gathers one question's answer from the squares that the walk gives it.
trait Collector {
  // Whether to open a square that meets the window. `is_whole` says that the window has all of it.
  opens(self, bounds: Bounds, is_whole: Bool) -> Bool

  // Takes a square that wasn't opened. `part` is its cells that are in the window.
  add_square(edit self, bounds: Bounds, part: Area)

  add_tile(edit self, tile: Tile)
}

// A tile that was opened. `closed` has its parts that meet the window and weren't, and `wanted`
// has its cells that are in the window.
data Tile { place: Place, parts: Squares, closed: Mask, cells: Cells, wanted: CellMask }

// The window has to be inside the grid. `squares_opened` is for the tests, as a Measured's is.
pub type Query { tree: read Tree, window: Window, pub readonly squares_opened: Int = 0 }

pub fn Query.new(tree: Tree, window: Area) -> Query {
  Query { tree, window: Window.new(window, tree.area) }
}

inline fn Query.collect<C: Collector>(edit self, edit collector: C) {
  place = tree.root_place(@tree.area)
  part = place.area().overlap(@window.area) else return
  if collector.opens(@tree.root.bounds, part == @tree.area) {
    @walk(edit collector, @tree.root, place)
  } else {
    collector.add_square(@tree.root.bounds, part)
  }
}

simd fn Query.walk<C: Collector>(edit self, edit collector: C, square: Square, place: Place) {
  decreases place.level

  simd512.enable()
  meeting = lanes.parts_meeting(place, @window.area)
  whole = lanes.parts_inside(place, @window.extended)
  record = Record.open(@tree.bytes, square, place.level)
  quarters = record.quarters(place.level)
  open_quarters =
    to_open(collector, quarters, lanes.all_of_quarter(whole)) & lanes.any_of_quarter(meeting)
  parts = record.parts(place.level, quarters, open_quarters)
  open_parts = to_open(collector, parts, whole) & open_quarters & meeting
  @squares_opened += 1 + open_quarters.count_ones() / 4

  if place.level == tile_level {
    @squares_opened += open_parts.count_ones()
    collector.add_tile(Tile {
      place,
      parts,
      closed: meeting & ~open_parts,
      cells: record.cells(parts, open_parts),
      wanted: lanes.cells_inside(place, @window.area),
    })

    return
  }

  each_lane(meeting & ~open_parts, lane => {
    collector.add_square(parts.at(lane), @window.cut(part_of(place, lane)))
  })

  // What's been found since may have settled a part.
  each_lane(open_parts, lane => {
    if collector.opens(parts.at(lane), lanes.has(whole, lane)) {
      @walk(edit collector, record.offsets().square(lane, parts.at(lane)), part_of(place, lane))
    }
  })
}

inline fn to_open<C: Collector>(collector: C, squares: Squares, whole: Mask) -> Mask {
  lanes.mask_of(lane => collector.opens(squares.at(lane), lanes.has(whole, lane)))
}

// Returns the window's cells, a row at a time.
pub fn Query.cells(edit self) -> List<i32?> {
  var reading = Reading { window: @window.area, cells: List.filled(@window.area.size(), none) }
  @collect(edit reading)
  take reading.cells
}

type Reading { window: Area, cells: List<i32?> }

inline fn Reading.index(self, x: Int, y: Int) -> Int {
  (y - @window.y) * @window.width + (x - @window.x)
}

Reading is Collector {
  inline fn opens(self, bounds: Bounds, _is_whole: Bool) -> Bool { not bounds.is_uniform() }

  fn add_square(edit self, bounds: Bounds, part: Area) {
    if not bounds.has_values() { return }
    for y in part.y..part.y + part.height {
      first = @index(part.x, y)
      @cells[first..first + part.width].fill(bounds.low)
    }
  }

  // A closed part is uniform, so it stands in for its cells exactly.
  inline fn add_tile(edit self, tile: Tile) {
    values = tile.cells.values
    corner = @index(tile.place.x, tile.place.y)
    var present = tile.wanted & ~tile.cells.missing
    if present == lanes.every_cell {
      for y in 0..8 {
        first = corner + y * @window.width
        edit row = @cells[first..first + 8]
        for x in 0..8 {
          row[x] = values[x % 2 + 2 * (y % 2)][lanes.lane_at(x / 2, y / 2)]
        }
      }

      return
    }

    while present != 0 {
      bit = masks.first_set_bit(present)
      (cell, lane) = (bit / 16, bit % 16)
      (x, y) = (2 * lanes.column_of(lane) + cell % 2, 2 * lanes.row_of(lane) + cell / 2)
      @cells[corner + y * @window.width + x] = values[cell][lane]
      present = masks.clear_first_set_bit(present)
    }
  }
}

// Returns the lowest and highest values in the window, or none if it has no values.
pub fn Query.extremes(edit self) -> (i32, i32)? {
  var widening = Widening { found: nothing }
  @collect(edit widening)
  if widening.found.has_values() { (widening.found.low, widening.found.high) } else { none }
}

type Widening { found: Bounds }

Widening is Collector {
  inline fn opens(self, bounds: Bounds, is_whole: Bool) -> Bool {
    // It's opened only if it could hold a value beyond those found, and its bounds don't say
    // whether the window has that value.
    claim if result {
      not bounds.is_within(@found) and not is_whole and not bounds.is_uniform()
    }

    claim if not result and not is_whole {
      every value: i32 {
        if bounds.allows(value) { @found.allows(value) or bounds.cell() == value }
      }
    }

    ((bounds.low < @found.low) | (bounds.high > @found.high))
      & (not is_whole)
      & (not bounds.is_uniform())
  }

  inline fn add_square(edit self, bounds: Bounds, _part: Area) { @found = @found.join(bounds) }

  inline fn add_tile(edit self, tile: Tile) {
    from_cells = Cells { values: tile.cells.values, missing: tile.cells.missing | ~tile.wanted }
    @found = @found
      .join(tile.parts.emptied(~tile.closed).quarters().whole())
      .join(from_cells.parts().quarters().whole())
  }
}

pub fn Query.has_match(edit self, range: Range) -> Bool {
  var detecting = Detecting { limits: Limits.of(range) }
  @collect(edit detecting)
  detecting.is_found
}

type Detecting { limits: Limits, is_found: Bool = false }

// A square that's left closed has a match if it could have one, since its bounds are real values.
Detecting is Collector {
  inline fn opens(self, bounds: Bounds, is_whole: Bool) -> Bool {
    spec range = @limits.range()
    spec verdict = judge(bounds, range)
    spec has_matching_end = range.matches(bounds.low) or range.matches(bounds.high)

    claim result
      == (not @is_found and verdict is :unsettled and not (is_whole and has_matching_end))

    (not @is_found)
      & @limits.is_unsettled(bounds)
      & (not (is_whole & @limits.has_match_at_an_end(bounds)))
  }

  inline fn add_square(edit self, bounds: Bounds, _part: Area) {
    @is_found = @is_found | @limits.could_match(bounds)
  }

  inline fn add_tile(edit self, tile: Tile) {
    in_parts = tile.parts.passing(bounds => @limits.could_match(bounds)) & tile.closed
    in_cells = tile.cells.passing(value => @limits.has(value)) & tile.wanted
    @is_found = @is_found | (in_parts != 0) | (in_cells != 0)
  }
}
