// What it means for bytes to hold a tile's cells.
part of records

// Returns one of a part's cells. `others` has the other diagonal's lower value and its higher, and
// `starts` and `ends` are the first two bits of its order and the last two.
spec fn chosen(part: Bounds, others: (i32, i32), starts: Int, ends: Int, cell: Quarter) -> i32 {
  is_second = cell == 1 or cell == 2
  low = if (ends % 2 == 1) == is_second { part.low } else { others.0 }
  high = if (ends / 2 == 1) == is_second { others.1 } else { part.high }
  starts_higher = if is_second { starts / 2 == 1 } else { starts % 2 == 1 }
  if starts_higher == (cell < 2) { high } else { low }
}

// Whether an order and the other diagonals, along with the parts' bounds, give every cell's value.
spec fn is_arrangement(cells: Cells, parts: Squares, order: [Nibble; 16], others: Squares) -> Bool {
  every lane in 0..16 {
    (part, ends) = (parts.at(lane), (others.low[lane], others.high[lane]))
    if part.has_values() {
      part.low <= ends.0 <= part.high and part.low <= ends.1 <= part.high and every cell in 0..4 {
        cells.at(lane, cell) is none
          or cells.values[cell][lane]
            == chosen(part, ends, order[lane] & 3, (order[lane] >> 2) & 3, cell)
      }
    }
  }
}

// Returns a cell's value, as the bytes from the tile's order on have it. Its quarter is mixed.
spec fn value_at(
  bytes: [u8],
  start: Int,
  width: Int,
  mixed: QuarterSet,
  part: Bounds,
  lane: Lane,
  cell: Quarter,
) -> i32 {
  index = pair_index(mixed, lane)
  chosen(
    part,
    ends_at(bytes, start + size_of(mixed, order_width), width, index, part),
    stored(bytes, start, order_width, 2 * index),
    stored(bytes, start, order_width, 2 * index + 1),
    cell,
  )
}

spec fn has_values(
  bytes: [u8],
  start: Int,
  width: Int,
  mixed: QuarterSet,
  cells: Cells,
  parts: Squares,
) -> Bool {
  every lane in 0..16, cell in 0..4 {
    if is_in(mixed, lane / 4) and cells.at(lane, cell) is not none {
      cells.values[cell][lane] == value_at(bytes, start, width, mixed, parts.at(lane), lane, cell)
    }
  }
}

// Whether these bytes are a tile with these cells, which make these parts.
pub spec fn is_tile(bytes: [u8], start: Int, end: Int, cells: Cells, parts: Squares) -> Bool {
  bounds = parts.joined()
  quarters_at = start + if bounds.has_gaps { 9 } else { 1 }
  if not (starts_record(bytes, start, quarters_at, parts) and quarters_at <= end <= bytes.size) {
    return false
  }

  header = Int(bytes[start])
  (mixed, width) = (header % 16, difference_width(bounds) - header / 64)
  order_at = quarters_at + levels_size(header, bounds)
  cells.make(parts)
    and width >= 0
    and end == order_at + size_of(mixed, order_width) + size_of(mixed, width)
    and has_values(bytes, order_at, width, mixed, cells, parts)
    and if bounds.has_gaps { bytes.load_le64(start + 1) == cells.missing }
}

// Whether these are the cells that a record was written from.
pub spec fn Record.has_cells(self, cells: Cells, parts: Squares) -> Bool {
  cells.make(parts)
    and @has_parts(tile_level, parts)
    and @gaps == cells.missing
    and has_values(@bytes, @rest_at, @cell_width, @mixed, cells, parts)
}

// Returns one of a tile's cells, as the bytes have it.
pub spec fn Record.stored_cell(self, lane: Lane, cell: Quarter) -> i32? {
  if lanes.has_cell(@gaps, lane, cell) { return none }

  part = @stored_part(tile_level, @stored_quarter(tile_level, lane), lane)
  if not is_in(@mixed, lane / 4) { return chosen(part, (part.low, part.high), 0, 0, cell) }
  value_at(@bytes, @rest_at, @cell_width, @mixed, part, lane, cell)
}

proof fn parts_follow_cells(cells: Cells, parts: Squares) {
  require cells.make(parts)

  claim parts.have_cells()
  claim every lane in 0..16 {
    has(lanes.any_of_part(cells.missing), lane) == has(parts.gaps, lane)
      and has(lanes.all_of_part(cells.missing), lane) == not parts.at(lane).has_values()
  }

  claim lanes.any_of_part(cells.missing) == parts.gaps
  claim parts.joined().has_gaps == (cells.missing != 0)

  part_follows_quarter(parts, 0)
}

// A cell is one that the bounds of its part, its quarter and its tile allow.
pub proof fn cell_follows_tile(cells: Cells, parts: Squares, lane: Lane, cell: Quarter) {
  require cells.make(parts)

  claim parts.at(lane).allows(cells.at(lane, cell))
  claim parts.quarter_at(lane).allows(cells.at(lane, cell))
  claim parts.joined().allows(cells.at(lane, cell))
  claim if parts.quarter_at(lane).is_uniform() { parts.at(lane) == parts.quarter_at(lane) }

  part_follows_quarter(parts, lane)
}

// Whether these are the differences between the parts' bounds and their other diagonals.
spec fn are_between(differences: Differences, parts: Squares, others: Squares) -> Bool {
  every lane in 0..16 {
    if parts.at(lane).has_values() {
      differences.rise[lane] == others.low[lane] - parts.low[lane]
        and differences.fall[lane] == parts.high[lane] - others.high[lane]
    } else {
      differences.rise[lane] == 0 and differences.fall[lane] == 0
    }
  }
}

proof fn others_fit(
  cells: Cells,
  parts: Squares,
  order: [Nibble; 16],
  others: Squares,
  differences: Differences,
) {
  require is_arrangement(cells, parts, order, others), are_between(differences, parts, others)

  claim differences.fit(difference_width(parts.joined()))
}

proof fn copied_gaps(from: [u8], start: Int, to: [u8], at: Int) {
  require has_copy(from, start, to, at, 8)

  claim to.load_le64(at) == from.load_le64(start)
}

proof fn values_are_stored(
  bytes: [u8],
  start: Int,
  width: Int,
  mixed: QuarterSet,
  cells: Cells,
  parts: Squares,
  order: [Nibble; 16],
  others: Squares,
  differences: Differences,
) {
  require cells.make(parts), is_arrangement(cells, parts, order, others)
  require fields.as_pairs(order).are_stored(bytes, start, order_width, mixed)
  require differences.are_stored(bytes, start + size_of(mixed, order_width), width, mixed)
  require are_between(differences, parts, others)

  claim has_values(bytes, start, width, mixed, cells, parts)

  prove every lane in 0..16 {
    if is_in(mixed, lane / 4) and parts.at(lane).has_values() {
      ends_at(
        bytes,
        start + size_of(mixed, order_width),
        width,
        pair_index(mixed, lane),
        parts.at(lane),
      ) == (others.low[lane], others.high[lane])
    }
  }

  prove every lane in 0..16, cell in 0..4 { parts.at(lane).allows(cells.at(lane, cell)) }
}

pub proof fn copied_tile(
  from: [u8],
  start: Int,
  to: [u8],
  at: Int,
  size: Int,
  cells: Cells,
  parts: Squares,
) {
  require is_tile(from, start, start + size, cells, parts), has_copy(from, start, to, at, size)

  claim is_tile(to, at, at + size, cells, parts)

  (header, bounds) = (Int(from[start]), parts.joined())
  (mixed, width) = (header % 16, difference_width(bounds) - header / 64)
  before_levels = if bounds.has_gaps { 9 } else { 1 }
  before_order = before_levels + levels_size(header, bounds)
  before_cells = before_order + size_of(mixed, order_width)
  prove before_levels <= before_order <= before_cells <= size and to[at] == header
  copied_levels(from, start + before_levels, to, at + before_levels, header, parts)
  fields.copied_pairs(from, start + before_order, to, at + before_order, order_width, mixed)
  fields.copied_pairs(from, start + before_cells, to, at + before_cells, width, mixed)
  prove has_values(to, at + before_order, width, mixed, cells, parts)
  if bounds.has_gaps { copied_gaps(from, start + 1, to, at + 1) }
}

pub proof fn opened_tile_has_cells(record: Record, square: Square, cells: Cells, parts: Squares) {
  require record.is_opened_from(record.bytes, square, tile_level)
  require is_tile(record.bytes, square.start, square.end, cells, parts)
  require square.bounds == parts.joined(), not square.bounds.is_uniform()

  claim record.has_cells(cells, parts)

  parts_follow_cells(cells, parts)
  prove record.gaps == cells.missing
  prove record.has_parts(tile_level, parts)
}

pub proof fn stored_cell_is_right(
  record: Record,
  cells: Cells,
  parts: Squares,
  lane: Lane,
  cell: Quarter,
) {
  require record.has_cells(cells, parts)

  claim record.stored_cell(lane, cell) == cells.at(lane, cell)

  stored_bounds_are_right(record, tile_level, parts, lane)
  cell_follows_tile(cells, parts, lane, cell)
}
