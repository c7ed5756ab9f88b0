// Round trips through the code that writes and reads a square's bytes. Nothing calls these
// functions. Each returns whether what it read is what it wrote, and is proved to return true.
//
// Building copies a square's bytes into the tree, so they're read from any `tree` that has them at
// `at`, whatever is around them.
import ./tree/geometry { Level }
import ./tree/lanes { Lane, Squares, tile_level }
import ./tree/records { Record, Square }

// Each part of a square that's larger than a tile has the bounds and the bytes that it was given.
pub fn part_reads_back(
  edit out: [u8],
  parts: Squares,
  offsets: [Size; 17],
  tree: [u8],
  at: Size,
  level: Level,
  lane: Lane,
) -> Bool {
  proved require parts.have_cells(), level > tile_level
  proved require every offset in offsets { offset <= offsets[16] }

  claim result

  (bounds, size) = records.put_record(edit out, parts, offsets)
  if bounds.is_uniform() { return bounds == parts.at(lane) }
  if at + size > tree.size or tree[at..at + size] != out[..size] { return true }

  square = Square { bounds, start: at, end: at + size + offsets[16] }
  record = Record.open(tree, square, level)
  proof records.copied_record(out, 0, tree, at, size, parts, offsets)
  proof records.opened_record_has_parts(record, square, level, at + size, parts, offsets)
  proof records.stored_bounds_are_right(record, level, parts, lane)
  proof records.part_follows_quarter(parts, lane)

  // `get` reads one part, and the other questions read all sixteen.
  in_lanes = record.parts(level, record.quarters(level), record.mixed_lanes())
  in_lanes.at(lane) == parts.at(lane)
    and record.offsets().square(lane, record.part(level, lane)) == Square {
      bounds: parts.at(lane),
      start: at + size + offsets[lane],
      end: at + size + offsets[lane + 1],
    }
}
