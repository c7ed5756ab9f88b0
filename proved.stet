// Round trips through the code that writes and reads a square's bytes. Nothing calls these
// functions. Each returns whether what it read is what it wrote, and is proved to return true.
//
// Building copies a square's bytes into the tree, so they're read from any `tree` that has them at
// `at`, whatever is around them.
import ./tree/geometry { Level, Quarter }
import ./tree/lanes { Cells, Lane, Mask, Squares, has, tile_level }
import ./tree/records { Record, Square }

// Each of a tile's cells reads back exactly, and a missing one as missing. A question may leave any
// other quarters and parts closed.
pub fn cell_reads_back(
  edit out: [u8],
  start: Size,
  cells: Cells,
  tree: [u8],
  at: Size,
  lane: Lane,
  cell: Quarter,
  open_quarters: Mask,
  open_parts: Mask,
) -> Bool {
  proved require start <= out.size

  claim result

  written: i32? = if has(lanes.lanes_of(cells.missing, cell), lane) {
    none
  } else {
    cells.values[cell][lane]
  }

  (bounds, end) = records.put_tile(edit out, start, cells)
  spec parts = cells.parts()
  proof records.cell_follows_tile(cells, parts, lane, cell)
  if bounds.is_uniform() { return bounds.cell() == written }

  size = end - start
  if at + size > tree.size or tree[at..at + size] != out[start..end] { return true }

  square = Square { bounds, start: at, end: at + size }
  record = Record.open(tree, square, tile_level)
  proof records.copied_tile(out, start, tree, at, size, cells, parts)
  proof records.opened_tile_has_cells(record, square, cells, parts)
  proof records.stored_cell_is_right(record, cells, parts, lane, cell)
  proof records.stored_bounds_are_right(record, tile_level, parts, lane)

  // This is how `get` reads it.
  if record.cell(lane, cell) != written { return false }

  // The other questions read all the cells at once. One that needs this cell opens its quarter and
  // its part, unless they're uniform.
  quarters = record.quarters(tile_level)
  if has(open_quarters, lane) == quarters.at(lane).is_uniform() { return true }
  read_parts = record.parts(tile_level, quarters, open_quarters)
  prove read_parts.at(lane) == parts.at(lane)
  if has(open_parts, lane) == read_parts.at(lane).is_uniform() { return true }
  unpacked = record.cells(read_parts, open_parts)
  if has(lanes.lanes_of(unpacked.missing, cell), lane) {
    written is none
  } else {
    written == unpacked.values[cell][lane]
  }
}

// Each part of a square that's larger than a tile has the bounds and the bytes that it was given.
pub fn part_reads_back(
  edit out: [u8],
  parts: Squares,
  offsets: [Size; 17],
  tree: [u8],
  at: Size,
  level: Level,
  lane: Lane,
) -> Bool {
  proved require parts.have_cells(), level > tile_level
  proved require every offset in offsets { offset <= offsets[16] }

  claim result

  (bounds, size) = records.put_record(edit out, parts, offsets)
  if bounds.is_uniform() { return bounds == parts.at(lane) }
  if at + size > tree.size or tree[at..at + size] != out[..size] { return true }

  square = Square { bounds, start: at, end: at + size + offsets[16] }
  record = Record.open(tree, square, level)
  proof records.copied_record(out, 0, tree, at, size, parts, offsets)
  proof records.opened_record_has_parts(record, square, level, at + size, parts, offsets)
  proof records.stored_bounds_are_right(record, level, parts, lane)
  proof records.part_follows_quarter(parts, lane)

  // `get` reads one part, and the other questions read all sixteen.
  in_lanes = record.parts(level, record.quarters(level), record.mixed_lanes())
  in_lanes.at(lane) == parts.at(lane)
    and record.offsets().square(lane, record.part(level, lane)) == Square {
      bounds: parts.at(lane),
      start: at + size + offsets[lane],
      end: at + size + offsets[lane + 1],
    }
}
