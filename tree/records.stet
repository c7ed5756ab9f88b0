// How squares are laid out as bytes.
//
// A *record* has two levels of the tree: a square's four quarters, and their sixteen parts. So the
// squares of levels 3, 5, 7 and so on have one, unless they're uniform, and then they take no
// bytes. `width` is that of the square's high minus its low, which is known before it's opened.
//
//   header     1 byte. Four bits say which quarters are *mixed*, that is, not uniform. Two say how
//              much narrower than `width` the parts' fields are, and two the same for a tile's cells.
//   gaps       Only if the square has missing cells. For a tile, it's a CellMask of them. Otherwise
//              it's a Mask of the parts that have any, and then one of those that have no values.
//   quarters   For each, its low minus the square's low, and the square's high minus its high.
//   parts      The same for each part of a mixed quarter, from that quarter's. With no values, zeros.
//
// A tile's part has its low in one cell and its high in another, so only two values are left:
//
//   order      Four bits for each part of a mixed quarter. Think of it as two diagonals, one from
//              its first cell and one from its second. The bits say whether each diagonal begins
//              with its higher cell, whether the second has the low, and whether the first has the
//              high.
//   cells      For each part of a mixed quarter, the other diagonal's lower cell minus the low, and
//              the high minus the other's higher cell. A missing cell is written as the low.
//
// Any larger square goes on with its parts' own bytes:
//
//   offsets    1 byte with their width, and then 17 fields, padded to a byte. They say where each
//              part begins and the last one ends, counted from the end of these fields.
//   the rest   Each part's record, and all that follows from it.
//
// Numbers are little-endian. What's outside the grid is filled in as the `padded` functions in
// lanes.stet say.
part proofs/records, proofs/tiles

import ./bounds { Bounds, all_missing }
import ./fields {
  Differences, Nibble, QuarterSet, Width, add, difference, difference_width, field, has_copy, is_in,
  pair_index, size_of, stored, subtract,
}
import ./geometry { Level, Quarter }
import ./lanes {
  CellMask, Cells, Lane, Mask, Squares, Values, Words, choose, has, patch_level, tile_level,
}

// The most that a record can take, with room for the stores that reach past it.
pub const max_record_size = 1 + 8 + 32 + 128 + 8 + 128 + 8

const order_width = 2
const offset_count = 17

// A square's bounds, and where its bytes are. The default is for a uniform square.
pub data Square { bounds: Bounds, start: Size = 0, end: Size = 0 }

// Returns one of the parts in `Squares.plain_tiles`. The compiler can see that it has no gaps, and
// leaves out the code for them. Opening a tile doesn't need its end, so only a check gives that.
pub inline fn Square.plain_tile(parts: Squares, lane: Lane, start: Size, end: Size = 0) -> Square {
  Square { bounds: Bounds { ..parts.at(lane), has_gaps: false }, start, end }
}

// A record that's being read. The positions are those of its quarters, its parts and what follows.
pub type Record {
  bytes: [u8],
  bounds: Bounds,
  gaps: u64,
  mixed: QuarterSet,
  width: Width,
  part_width: Width,
  cell_width: Width,
  quarters_at: Size,
  parts_at: Size,
  rest_at: Size,
}

inline fn gaps_size(level: Level) -> Int {
  if level == tile_level { 8 } else { 4 }
}

// Opens a square that isn't uniform. The bytes have to end with `fields.padding`.
pub inline fn Record.open(bytes: [u8], square: Square, level: Level) -> Record {
  claim result.is_opened_from(bytes, square, level)

  bounds = square.bounds
  width = u64(difference(bounds.low, bounds.high)).bit_width()
  header = Int(bytes[square.start])
  mixed = header & 15
  part_width = width - header / 16 % 4
  quarters_at = square.start + 1 + if bounds.has_gaps { gaps_size(level) } else { 0 }
  Record {
    bytes,
    bounds,
    gaps: if bounds.has_gaps { bytes.load_le64(square.start + 1) } else { 0 },
    mixed,
    width,
    part_width,
    cell_width: width - header / 64,
    quarters_at,
    parts_at: quarters_at + width,
    rest_at: quarters_at + width + mixed.count_ones() * part_width,
  }
}

// Opens a square, or else returns a record in which it stands in for all that's inside it. A square
// with gaps can be left closed only if it has no values.
pub inline fn Record.open_if(opens: Bool, bytes: [u8], square: Square, level: Level) -> Record {
  if opens { return Record.open(bytes, square, level) }

  bounds = square.bounds
  Record {
    bytes,
    bounds,
    gaps: if bounds.has_gaps { lanes.every_cell } else { 0 },
    mixed: 0,
    width: 0,
    part_width: 0,
    cell_width: 0,
    quarters_at: 0,
    parts_at: 0,
    rest_at: 0,
  }
}

// Opens a square that isn't uniform, unless its record doesn't fit its bytes. Those have to be
// among the tree's. The offsets of a larger square's parts may still be wrong.
pub inline fn Record.open_checked(bytes: [u8], square: Square, level: Level) -> Record? {
  if square.start == square.end { return none }

  header = Int(bytes[square.start])
  if max(header / 16 % 4, header / 64) > difference_width(square.bounds) { return none }

  record = Record.open(bytes, square, level)
  if level == tile_level {
    size = record.mixed.count_ones() * (order_width + record.cell_width)
    return if record.rest_at + size == square.end { record } else { none }
  }

  if record.rest_at >= square.end or bytes[record.rest_at] >= fields.max_field { return none }
  if record.offsets().first <= square.end { record } else { none }
}

// Whether the quarters and parts that were read from a record, and all else that it says about
// them, are what its square's actual parts make them.
pub inline fn Record.describes(
  self,
  level: Level,
  quarters: Squares,
  parts: Squares,
  actual: Squares,
) -> Bool {
  claim if result {
    @bounds == actual.joined() and every lane in 0..16 {
      parts.at(lane) == actual.at(lane) and quarters.at(lane) == actual.quarter_at(lane)
    }
  }

  joined = actual.quarters()
  (gaps, empty) = @part_gaps(level)
  wrong = parts.differences(actual)
    | quarters.differences(joined)
    | (gaps ^ actual.gaps)
    | (empty ^ actual.empty())
  (wrong == 0) & (mixed_quarters(joined) == @mixed) & (joined.whole() == @bounds)
}

// The lanes of each set of quarters.
const lanes_of_quarters =
  List.filled_by(16, set => lanes.mask_of(lane => (set >> (lane / 4)) & 1 != 0))

pub inline fn Record.mixed_lanes(self) -> Mask {
  claim every lane in 0..16 { has(result, lane) == is_in(@mixed, lane / 4) }

  lanes_of_quarters[@mixed]
}

// Only the squares in `to_open` take their differences. Any other stands in for its own quarters,
// so whatever its bounds settled stays settled, and what's stored for it has no effect.
inline fn narrowed(squares: Squares, by: Differences, to_open: Mask) -> Squares {
  claim result.gaps == squares.gaps
  claim every lane in 0..16 {
    (low, high) = (squares.low[lane], squares.high[lane])
    (result.low[lane], result.high[lane])
      == if has(to_open, lane) {
        (add(low, by.rise[lane]), subtract(high, by.fall[lane]))
      } else {
        (low, high)
      }
  }

  Squares { low, high, gaps } = squares
  Squares {
    low: choose(to_open, lanes.values(lane => add(low[lane], by.rise[lane])), low),
    high: choose(to_open, lanes.values(lane => subtract(high[lane], by.fall[lane])), high),
    gaps,
  }
}

// Returns the parts that have missing cells, and those that have no values.
inline fn Record.part_gaps(self, level: Level) -> (Mask, Mask) {
  if level == tile_level {
    (lanes.any_of_part(@gaps), lanes.all_of_part(@gaps))
  } else {
    (u16.wrap(@gaps), u16.wrap(@gaps >> 16))
  }
}

pub inline fn Record.quarters(self, level: Level) -> Squares {
  claim every lane in 0..16 { result.at(lane) == @stored_quarter(level, lane) }
  claim every written: Squares, lane: Lane {
    if @has_parts(level, written) { result.at(lane) == written.quarter_at(lane) }
  } by {
    stored_bounds_are_right(self, level, written, lane)
  }

  by = fields.differences(@bytes, @quarters_at, @width, fields.of_quarters)
  low = lanes.values(lane => add(@bounds.low, by.rise[lane]))
  high = lanes.values(lane => subtract(@bounds.high, by.fall[lane]))

  if not @bounds.has_gaps { return Squares { low, high, gaps: 0 } }

  (gaps, empty) = @part_gaps(level)
  Squares { low, high, gaps: lanes.any_of_quarter(gaps) }.emptied(lanes.all_of_quarter(empty))
}

// Opens some of the mixed quarters.
pub inline fn Record.parts(self, level: Level, quarters: Squares, to_open: Mask) -> Squares {
  claim every lane in 0..16 {
    if has(to_open, lane) and is_in(@mixed, lane / 4) {
      result.at(lane) == @stored_part(level, quarters.at(lane), lane)
    }
  }

  claim every lane in 0..16 {
    if not has(to_open, lane) and (@bounds.has_gaps or not has(quarters.gaps, lane)) {
      result.at(lane) == quarters.at(lane)
    }
  }

  // An opened quarter has the parts that were written, and a closed one stands in for them.
  claim every written: Squares, lane: Lane {
    quarter = quarters.at(lane)
    if @has_parts(level, written) and quarter == written.quarter_at(lane) {
      if has(to_open, lane) {
        quarter.is_uniform() or result.at(lane) == written.at(lane)
      } else {
        result.at(lane) == quarter
      }
    }
  } by {
    stored_bounds_are_right(self, level, written, lane)
  }

  parts = narrowed(quarters, fields.differences(@bytes, @parts_at, @part_width, @mixed), to_open)

  if not @bounds.has_gaps { return Squares { ..parts, gaps: 0 } }

  (gaps, empty) = @part_gaps(level)
  Squares { ..parts, gaps: (gaps & to_open) | (quarters.gaps & ~to_open) }.emptied(empty & to_open)
}

inline fn Record.cells_at(self) -> Size { @rest_at + order_width * @mixed.count_ones() }

// Opens some of a tile's parts. Each of the others has only its low and high for cells.
pub inline fn Record.cells(self, parts: Squares, to_open: Mask) -> Cells {
  claim result.missing == @gaps
  claim every lane in 0..16, cell in 0..4 {
    (part, value) = (parts.at(lane), result.values[cell][lane])
    if not has(to_open, lane) {
      value == part.low or value == part.high
    } else if is_in(@mixed, lane / 4) {
      value == value_at(@bytes, @rest_at, @cell_width, @mixed, part, lane, cell)
    }
  }

  by = fields.differences(@bytes, @cells_at(), @cell_width, @mixed)
  others = narrowed(parts, by, to_open)
  order = fields.nibbles(@bytes, @rest_at, @mixed)
  (low_1, low_2) = swapped(order, 2, parts.low, others.low)
  (high_1, high_2) = swapped(order, 3, others.high, parts.high)
  (a, d) = swapped(order, 0, low_1, high_1)
  (b, c) = swapped(order, 1, low_2, high_2)
  prove every lane in 0..16, cell in 0..4 {
    [a, b, c, d][cell][lane] == chosen(
      parts.at(lane),
      (others.low[lane], others.high[lane]),
      order[lane] & 3,
      (order[lane] >> 2) & 3,
      cell,
    )
  }

  Cells { values: [a, b, c, d], missing: @gaps }
}

// Swaps two values in the lanes whose order has this bit.
inline fn swapped(order: Words, bit: Int, first: Values, second: Values) -> (Values, Values) {
  claim every lane in 0..16 {
    (result.0[lane], result.1[lane])
      == if order[lane] & (1 << bit) != 0 {
        (second[lane], first[lane])
      } else {
        (first[lane], second[lane])
      }
  }

  (
    lanes.values(lane => if order[lane] & (1 << bit) != 0 { second[lane] } else { first[lane] }),
    lanes.values(lane => if order[lane] & (1 << bit) != 0 { first[lane] } else { second[lane] }),
  )
}

// Where the parts of a square that's larger than a tile are.
pub type Offsets { bytes: [u8], start: Size, width: fields.FieldWidth, first: Size }

pub inline fn Record.offsets(self) -> Offsets {
  width = Int(@bytes[@rest_at])
  start = @rest_at + 1
  Offsets { bytes: @bytes, start, width, first: start + (offset_count * width + 7) / 8 }
}

// Goes with `open_if`. The parts of a square that wasn't opened have no bytes.
pub inline fn Record.offsets_if(self, is_open: Bool) -> Offsets {
  if is_open { @offsets() } else { Offsets { bytes: @bytes, start: 0, width: 0, first: 0 } }
}

// Returns where a part begins, or for 16, where the last one ends.
pub inline fn Offsets.at(self, index: Int) -> Int {
  require 0 <= index < offset_count

  claim result == @first + stored(@bytes, @start, @width, index)

  @first + Int(field(@bytes, @start, @width, index))
}

pub inline fn Offsets.size_of(self, lane: Lane) -> Int { @at(lane + 1) - @at(lane) }

pub inline fn Offsets.square(self, lane: Lane, bounds: Bounds) -> Square {
  Square { bounds, start: @at(lane), end: @at(lane + 1) }
}

inline fn Record.pair(self, start: Size, width: Width, lane: Lane) -> (u32, u32) {
  claim if is_in(@mixed, lane / 4) {
    result.0 == stored(@bytes, start, width, 2 * pair_index(@mixed, lane))
      and result.1 == stored(@bytes, start, width, 2 * pair_index(@mixed, lane) + 1)
  } else {
    result == (0, 0)
  }

  if (@mixed >> (lane / 4)) & 1 == 0 { return (0, 0) }
  fields.pair(@bytes, start, width, 4 * fields.rank(@mixed, lane / 4) + lane % 4)
}

// Returns one part's bounds, and reads only what that takes.
pub inline fn Record.part(self, level: Level, lane: Lane) -> Bounds {
  claim if has(@gap_masks(level).1, lane) {
    result == all_missing
  } else {
    result == @stored_part(level, @stored_quarter(level, lane), lane)
  }

  claim every written: Squares {
    if @has_parts(level, written) { result == written.at(lane) }
  } by {
    stored_bounds_are_right(self, level, written, lane)
  }

  (quarter_rise, quarter_fall) = fields.pair(@bytes, @quarters_at, @width, lane / 4)
  (rise, fall) = @pair(@parts_at, @part_width, lane)
  low = add(add(@bounds.low, quarter_rise), rise)
  high = subtract(subtract(@bounds.high, quarter_fall), fall)
  prove ends_at(@bytes, @quarters_at, @width, lane / 4, @bounds)
    == (add(@bounds.low, quarter_rise), subtract(@bounds.high, quarter_fall))
  prove if has(lanes.all_of_quarter(@gap_masks(level).1), lane) { has(@gap_masks(level).1, lane) }
  if not @bounds.has_gaps { return Bounds { low, high, has_gaps: false } }

  (gaps, empty) = @part_gaps(level)
  if has(empty, lane) { all_missing } else { Bounds { low, high, has_gaps: has(gaps, lane) } }
}

// Returns one of a tile's cells.
pub inline fn Record.cell(self, lane: Lane, cell: Quarter) -> i32? {
  claim result == @stored_cell(lane, cell)

  if has(lanes.lanes_of(@gaps, cell), lane) { return none }

  part = @part(tile_level, lane)
  (rise, fall) = @pair(@cells_at(), @cell_width, lane)
  (starts, ends) = @pair(@rest_at, order_width, lane)
  diagonal = (cell ^ (cell >> 1)) & 1
  is_higher = Int((starts >> diagonal) & 1) ^ (cell >> 1)
  is_inner = Int((ends >> is_higher) & 1) ^ diagonal ^ is_higher
  choices = [part.low, add(part.low, rise), part.high, subtract(part.high, fall)]
  prove choices[2 * is_higher + is_inner]
      == chosen(part, (add(part.low, rise), subtract(part.high, fall)), starts, ends, cell) by {
    cases cell
  }

  choices[2 * is_higher + is_inner]
}

// Returns how far some squares' bounds are inside others'. Those with no values have zeros.
inline fn differences_from(outer: Squares, inner: Squares, empty: Mask) -> Differences {
  claim every lane in 0..16 {
    if has(empty, lane) {
      result.rise[lane] == 0 and result.fall[lane] == 0
    } else if outer.low[lane] <= inner.low[lane] and inner.high[lane] <= outer.high[lane] {
      result.rise[lane] == inner.low[lane] - outer.low[lane]
        and result.fall[lane] == outer.high[lane] - inner.high[lane]
    }
  }

  Differences {
    rise: lanes.words(lane => {
      if has(empty, lane) { 0 } else { difference(outer.low[lane], inner.low[lane]) }
    }),
    fall: lanes.words(lane => {
      if has(empty, lane) { 0 } else { difference(inner.high[lane], outer.high[lane]) }
    }),
  }
}

// Returns the width to store differences at, which is as narrow as the record can say.
inline fn stored_width(differences: Differences, bounds: Bounds) -> Width {
  claim differences.fit(result)

  // The header has two bits to say how much narrower it is.
  claim if differences.fit(difference_width(bounds)) { 0 <= difference_width(bounds) - result <= 3 }

  max(differences.width(), difference_width(bounds) - 3)
}

inline fn mixed_quarters(quarters: Squares) -> QuarterSet {
  claim every quarter in 0..4 {
    is_in(result, quarter) == not quarters.at(4 * quarter).is_uniform()
  }

  firsts = quarters.passing(quarter => not quarter.is_uniform()) & lanes.first_lanes

  // The product has bits 0, 4, 8 and 12 side by side, at the top.
  Int((firsts *% 0x1248) >> 12)
}

// Writes the quarters and the parts, and returns the header so far and where they end.
inline fn put_levels(
  edit out: [u8],
  start: Size,
  bounds: Bounds,
  quarters: Squares,
  parts: Squares,
  empty: Mask,
) -> (Int, Size) {
  proved require start <= out.size, bounds == parts.joined()
  proved require every lane in 0..16 {
    quarters.at(lane) == parts.quarter_at(lane)
      and has(empty, lane) == not parts.at(lane).has_values()
  }

  claim 0 <= result.0 < 64 and result.0 / 16 <= difference_width(bounds)
  claim result.1 == start + levels_size(result.0, bounds)
  claim if parts.have_cells() { has_levels_by(result.0, out, start, parts) }
  claim start <= result.1 <= out.size and fields.is_kept(old out, out, start)

  whole = Squares { low: [bounds.low; 16], high: [bounds.high; 16], gaps: 0 }
  width = difference_width(bounds)
  outer = differences_from(whole, quarters, lanes.all_of_quarter(empty))
  parts_at = outer.put(edit out, start, width, fields.of_quarters)
  differences = differences_from(quarters, parts, empty)
  part_width = stored_width(differences, bounds)
  mixed = mixed_quarters(quarters)
  prove differences.fit(width)
  spec before = out
  end = differences.put(edit out, parts_at, part_width, mixed)
  proof fields.copied_pairs(before, start, out, start, width, fields.of_quarters)
  proof if parts.have_cells() {
    quarters_are_stored(out, start, width, parts, whole, quarters, outer)
    parts_are_stored(out, parts_at, part_width, mixed, parts, quarters, differences)
    prove has_levels(out, start, width, part_width, mixed, parts)
  }

  (mixed + 16 * (width - part_width), end)
}

// Writes a tile, and returns its bounds and where it ends.
pub inline fn put_tile(edit out: [u8], start: Size, cells: Cells) -> (Bounds, Size) {
  proved require start <= out.size

  claim result.0 == cells.parts().joined()
  claim if result.0.is_uniform() {
    result.1 == start
  } else {
    is_tile(out, start, result.1, cells, cells.parts())
  }

  claim start <= result.1 <= out.size and fields.is_kept(old out, out, start)
  claim result.1 + 8 <= start + max_record_size

  parts = cells.parts()
  quarters = parts.quarters()
  bounds = quarters.whole()
  if bounds.is_uniform() { return (bounds, start) }

  proof parts_follow_cells(cells, parts)
  out.store_le64(start + 1, cells.missing)
  spec with_gaps = out
  quarters_at = start + 1 + if bounds.has_gaps { gaps_size(tile_level) } else { 0 }
  empty = lanes.all_of_part(cells.missing)
  (header, order_at) = put_levels(edit out, quarters_at, bounds, quarters, parts, empty)
  spec with_levels = out

  (order, other_diagonals) = arranged(cells, parts)
  cells_at = fields.put_nibbles(edit out, order_at, order, header & 15)
  spec with_order = out

  others = differences_from(parts, other_diagonals, empty)
  cell_width = stored_width(others, bounds)
  proof others_fit(cells, parts, order, other_diagonals, others)
  spec whole_header = header + 64 * (difference_width(bounds) - cell_width)
  out[start] = u8(header + 64 * (difference_width(bounds) - cell_width))
  end = others.put(edit out, cells_at, cell_width, header & 15)

  prove out[start] == whole_header
    and whole_header % 16 == header & 15
    and whole_header / 16 % 4 == header / 16
  prove levels_size(whole_header, bounds) == levels_size(header, bounds)
  prove has_levels_by(whole_header, with_levels, quarters_at, parts)
  proof copied_levels(with_levels, quarters_at, out, quarters_at, whole_header, parts)
  proof fields.copied_pairs(with_order, order_at, out, order_at, order_width, header & 15)
  proof values_are_stored(
    out,
    order_at,
    cell_width,
    header & 15,
    cells,
    parts,
    order,
    other_diagonals,
    others,
  )
  proof if bounds.has_gaps { copied_gaps(with_gaps, start + 1, out, start + 1) }
  (bounds, end)
}

// Returns the order of each part's cells, and the two values that its bounds don't give.
inline fn arranged(cells: Cells, parts: Squares) -> ([Nibble; 16], Squares) {
  proved require cells.make(parts)

  claim is_arrangement(cells, parts, result.0, result.1)

  filled = cells.filled_with(parts.low)
  (low_1, high_1) = sorted(filled[0], filled[3])
  (low_2, high_2) = sorted(filled[1], filled[2])
  (_, other_low) = sorted(low_1, low_2)
  (other_high, _) = sorted(high_1, high_2)
  var order: [Nibble; 16] = [0; 16]
  for lane in 0..16 {
    order[lane] = u32(filled[0][lane] > filled[3][lane])
      | (u32(filled[1][lane] > filled[2][lane]) << 1)
      | (u32(low_1[lane] > low_2[lane]) << 2)
      | (u32(high_1[lane] > high_2[lane]) << 3)
  }

  prove every lane in 0..16 {
    if parts.at(lane).has_values() {
      min(low_1[lane], low_2[lane]) == parts.low[lane]
        and max(high_1[lane], high_2[lane]) == parts.high[lane]
    }
  }

  (order, Squares { low: other_low, high: other_high, gaps: 0 })
}

// Returns each lane's lower value and its higher.
inline fn sorted(first: Values, second: Values) -> (Values, Values) {
  claim every lane in 0..16 {
    result.0[lane] == min(first[lane], second[lane])
      and result.1[lane] == max(first[lane], second[lane])
  }

  (
    lanes.values(lane => min(first[lane], second[lane])),
    lanes.values(lane => max(first[lane], second[lane])),
  )
}

// Writes the record of a larger square, whose parts' bytes will follow it. `offsets` says where
// those begin and end. It returns the square's bounds and the record's size.
pub inline fn put_record(edit out: [u8], parts: Squares, offsets: [Size; 17]) -> (Bounds, Size) {
  // The offsets' width is worked out from the last of them.
  proved require every offset in offsets { offset <= offsets[16] }

  claim result.0 == parts.joined()
  claim if result.0.is_uniform() {
    result.1 == 0
  } else if parts.have_cells() {
    is_record(out, 0, result.1, parts, offsets)
  }

  quarters = parts.quarters()
  bounds = quarters.whole()
  if bounds.is_uniform() { return (bounds, 0) }

  empty = parts.empty()
  out.store_le32(1, u32(parts.gaps) | (u32(empty) << 16))
  quarters_at = 1 + if bounds.has_gaps { gaps_size(patch_level) } else { 0 }
  (header, offsets_at) = put_levels(edit out, quarters_at, bounds, quarters, parts, empty)
  spec levels = out
  out[0] = u8(header)

  width = offsets[16].bit_width()
  out[offsets_at] = u8(width)
  end = fields.put_fields(edit out, offsets_at + 1, width, offset_count, i => u64(offsets[i]))
  proof if parts.have_cells() {
    copied_levels(levels, quarters_at, out, quarters_at, header, parts)
    prove out[0] == header and out[offsets_at] == width
    prove starts_record(out, 0, quarters_at, parts) and has_offsets(out, offsets_at, end, offsets)
    prove if bounds.has_gaps { out.load_le32(1) == u32(parts.gaps) | (u32(empty) << 16) }
  }

  (bounds, end)
}
