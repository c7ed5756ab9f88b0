// A grid's tree of squares, and reading a cell from it.
import ./geometry { Area, Place }
import ./lanes { tile_level }
import ./records { Record, Square }

// The bytes are the root's, and then `fields.padding`.
pub data Tree { area: Area, root: Square, bytes: List<u8> }

// Returns the smallest square that covers a grid and is of a level that has records.
pub inline fn root_place(grid: Area) -> Place {
  Place { x: 0, y: 0, level: max(Place.covering(grid.width, grid.height).level | 1, tile_level) }
}

pub simd fn Tree.cell(self, x: Int, y: Int) -> i32? {
  require @area.has(x, y)

  var square = @root, level = root_place(@area).level
  while not square.bounds.is_uniform() {
    decreases level

    lane = lanes.lane_at(x >> (level - 2), y >> (level - 2))
    if level == tile_level {
      return Record.open(@bytes, square, tile_level).cell(lane, (x & 1) + 2 * (y & 1))
    }

    // Parts are of much the same size, so this one's bytes can be on their way while the record's
    // are.
    guess = square.start + (square.end - square.start) / 17 * (lane + 1)
    @bytes.prefetch(guess)
    @bytes.prefetch(guess + 64)

    record = Record.open(@bytes, square, level)
    square = record.offsets().square(lane, record.part(level, lane))
    level -= 2
  }

  square.bounds.cell()
}
