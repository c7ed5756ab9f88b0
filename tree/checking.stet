// Checks a tree that came from outside. Queries trust that each square can be opened all the way
// down and has exactly the bounds of its cells, and a checksum only shows that the bytes are what
// someone wrote. Each square that this opens has bytes of its own, so the time depends on the
// input's size and not on the grid's.
import cpu/simd512
import ./bounds { Bounds, nothing }
import ./geometry { Area, Place, block_level }
import ./lanes { CellMask, has, part_of, tile_level }
import ./records { Record, Square }
import ./sharing
import ./tree { Tree }

type Checker { bytes: [u8], grid: Area }

pub fn is_sound(source: Tree) -> Bool {
  if source.area.is_empty() { return source.root == Square { bounds: nothing } }

  checker = Checker { bytes: source.bytes, grid: source.area }
  var blocks = List<(Square, Place)>()
  checker.is_sound_above_blocks(source.root, tree.root_place(source.area), edit blocks)
    and sharing
      .map(blocks, source.root.end, ((square, place)) => checker.is_sound(square, place))
      .all(is_sound => is_sound)
}

// Lists the blocks, and checks the rest.
simd fn Checker.is_sound_above_blocks(
  self,
  square: Square,
  place: Place,
  edit blocks: List<(Square, Place)>,
) -> Bool {
  decreases place.level

  simd512.enable()
  if square.bounds.is_uniform() { return is_sound_uniform(square) }
  if place.level <= block_level {
    blocks.push((square, place))
    return true
  }

  @has_sound_parts(square, place, (part, inner) => @is_sound_above_blocks(part, inner, edit blocks))
}

simd fn Checker.is_sound(self, square: Square, place: Place) -> Bool {
  decreases place.level

  simd512.enable()
  if place.level == tile_level {
    return @is_sound_tile(square, lanes.cells_inside(place, @grid))
  }

  if square.bounds.is_uniform() { return is_sound_uniform(square) }
  @has_sound_parts(square, place, (part, inner) => @is_sound(part, inner))
}

inline fn is_sound_uniform(square: Square) -> Bool {
  square.start == square.end and square.bounds == Bounds.of_cell(square.bounds.cell())
}

// Checks the record of a square that's larger than a tile, and its plain tiles. Each other part in
// the grid is given to `is_sound_part`.
inline fn Checker.has_sound_parts(
  self,
  square: Square,
  place: Place,
  is_sound_part: fn(Square, Place) -> Bool,
) -> Bool {
  record = Record.open_checked(@bytes, square, place.level) else return false
  quarters = record.quarters(place.level)
  parts = record.parts(place.level, quarters, record.mixed_lanes())
  in_grid = lanes.parts_meeting(place, @grid)
  if not record.describes(place.level, quarters, parts, parts.padded(in_grid)) { return false }

  plain_tiles = parts.plain_tiles(place, lanes.parts_inside(place, @grid))
  offsets = record.offsets()
  var start = offsets.at(0)
  for lane in 0..16 {
    end = offsets.at(lane + 1)
    if start > end or end > square.end { return false }

    if has(plain_tiles, lane) {
      tile = Square.plain_tile(parts, lane, start, end)
      if not @is_sound_tile(tile, lanes.every_cell) { return false }
    } else if has(in_grid, lane) {
      part = Square { bounds: parts.at(lane), start, end }
      if not is_sound_part(part, part_of(place, lane)) { return false }
    }

    start = end
  }

  true
}

inline fn Checker.is_sound_tile(self, square: Square, in_grid: CellMask) -> Bool {
  if square.bounds.is_uniform() { return is_sound_uniform(square) }

  record = Record.open_checked(@bytes, square, tile_level) else return false
  quarters = record.quarters(tile_level)
  parts = record.parts(tile_level, quarters, record.mixed_lanes())
  cells = record.cells(parts, record.mixed_lanes())
  actual = if in_grid == lanes.every_cell { cells.parts() } else { cells.padded(in_grid).parts() }
  record.describes(tile_level, quarters, parts, actual)
}
