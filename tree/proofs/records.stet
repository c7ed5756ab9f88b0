// What it means for bytes to hold a square. The writers claim it, and the readers rely on it.
part of records

// Returns the low and high that a pair of fields gives, as differences from a larger square's.
spec fn ends_at(bytes: [u8], start: Int, width: Int, index: Int, outer: Bounds) -> (i32, i32) {
  (
    add(outer.low, u32.wrap(stored(bytes, start, width, 2 * index))),
    subtract(outer.high, u32.wrap(stored(bytes, start, width, 2 * index + 1))),
  )
}

// Whether a square's bounds are in a pair of fields.
spec fn has_bounds(
  bytes: [u8],
  start: Int,
  width: Int,
  index: Int,
  outer: Bounds,
  inner: Bounds,
) -> Bool {
  if inner.has_values() {
    ends_at(bytes, start, width, index, outer) == (inner.low, inner.high)
  }
}

// Whether the fields from `start` on have the quarters that these parts make, and then the parts.
spec fn has_levels(
  bytes: [u8],
  start: Int,
  width: Int,
  part_width: Int,
  mixed: QuarterSet,
  parts: Squares,
) -> Bool {
  every lane in 0..16 {
    quarter = parts.quarter_at(lane)
    is_in(mixed, lane / 4) == (not quarter.is_uniform())
      and has_bounds(bytes, start, width, lane / 4, parts.joined(), quarter)
      and if is_in(mixed, lane / 4) {
        has_bounds(
          bytes,
          start + width,
          part_width,
          pair_index(mixed, lane),
          quarter,
          parts.at(lane),
        )
      }
  }
}

// Whether these are the parts that a record was written from.
pub spec fn Record.has_parts(self, level: Level, parts: Squares) -> Bool {
  parts.have_cells()
    and @bounds == parts.joined()
    and @parts_at == @quarters_at + @width
    and @gap_masks(level).0 == parts.gaps
    and (every lane in 0..16 {
      has(@gap_masks(level).1, lane) == not parts.at(lane).has_values()
    })
    and has_levels(@bytes, @quarters_at, @width, @part_width, @mixed, parts)
}

// Returns the bounds that a square's ends and its two flags stand for.
spec fn flagged(ends: (i32, i32), has_gaps: Bool, is_empty: Bool) -> Bounds {
  if is_empty {
    Bounds { ..all_missing, has_gaps }
  } else {
    Bounds { low: ends.0, high: ends.1, has_gaps }
  }
}

spec fn Record.gap_masks(self, level: Level) -> (Mask, Mask) {
  if @bounds.has_gaps { @part_gaps(level) } else { (0, 0) }
}

// Returns the quarter that a lane is in, as the bytes have it.
spec fn Record.stored_quarter(self, level: Level, lane: Lane) -> Bounds {
  (gaps, empty) = @gap_masks(level)
  flagged(
    ends_at(@bytes, @quarters_at, @width, lane / 4, @bounds),
    has(lanes.any_of_quarter(gaps), lane),
    has(lanes.all_of_quarter(empty), lane),
  )
}

// Returns a part of a quarter that has these bounds, as the bytes have it.
spec fn Record.stored_part(self, level: Level, quarter: Bounds, lane: Lane) -> Bounds {
  (gaps, empty) = @gap_masks(level)
  ends = if is_in(@mixed, lane / 4) {
    ends_at(@bytes, @parts_at, @part_width, pair_index(@mixed, lane), quarter)
  } else {
    (quarter.low, quarter.high)
  }

  flagged(ends, has(gaps, lane), has(empty, lane))
}

pub proof fn stored_bounds_are_right(record: Record, level: Level, parts: Squares, lane: Lane) {
  claim if record.has_parts(level, parts) {
    quarter = parts.quarter_at(lane)
    record.stored_quarter(level, lane) == quarter
      and record.stored_part(level, quarter, lane) == parts.at(lane)
      and is_in(record.mixed, lane / 4) == (not quarter.is_uniform())
      and (record.bounds.has_gaps or not quarter.has_gaps)
  }

  if record.has_parts(level, parts) {
    (gaps, empty) = record.gap_masks(level)
    part_follows_quarter(parts, lane)
    prove has(lanes.any_of_quarter(gaps), lane) == parts.quarter_at(lane).has_gaps
    prove has(lanes.all_of_quarter(empty), lane) == not parts.quarter_at(lane).has_values()
  }
}

// A part is like the other three in a uniform quarter, and any square has gaps if a part has.
pub proof fn part_follows_quarter(parts: Squares, lane: Lane) {
  require parts.have_cells()

  claim if parts.quarter_at(lane).is_uniform() { parts.at(lane) == parts.quarter_at(lane) }
  claim if parts.at(lane).has_values() { parts.at(lane).is_within(parts.quarter_at(lane)) }
  claim parts.quarter_at(lane).has_values() or parts.quarter_at(lane) == all_missing
  claim if parts.quarter_at(lane).has_values() {
    any other in lane - lane % 4..lane - lane % 4 + 4 { parts.at(other).has_values() }
  }

  claim parts.joined().has_gaps == (parts.gaps != 0)
}

// Whether these say how far the squares that have values are inside others.
spec fn are_differences(differences: Differences, outer: Squares, inner: Squares) -> Bool {
  every lane in 0..16 {
    if inner.at(lane).has_values() {
      differences.rise[lane] == inner.low[lane] - outer.low[lane]
        and differences.fall[lane] == outer.high[lane] - inner.high[lane]
    }
  }
}

proof fn quarters_are_stored(
  bytes: [u8],
  start: Int,
  width: Int,
  parts: Squares,
  whole: Squares,
  quarters: Squares,
  differences: Differences,
) {
  require differences.are_stored(bytes, start, width, fields.of_quarters)
  require are_differences(differences, whole, quarters)
  require every lane in 0..16 {
    whole.low[lane] == parts.joined().low and whole.high[lane] == parts.joined().high
  }

  claim every lane in 0..16 {
    has_bounds(bytes, start, width, lane / 4, parts.joined(), quarters.at(lane))
  }
}

proof fn parts_are_stored(
  bytes: [u8],
  start: Int,
  width: Int,
  mixed: QuarterSet,
  parts: Squares,
  quarters: Squares,
  differences: Differences,
) {
  require differences.are_stored(bytes, start, width, mixed),
    are_differences(differences, quarters, parts)

  claim every lane in 0..16 {
    if is_in(mixed, lane / 4) {
      has_bounds(bytes, start, width, pair_index(mixed, lane), quarters.at(lane), parts.at(lane))
    }
  }
}

// Returns the width of the parts' fields in a record with this header.
spec fn part_width_by(header: Int, bounds: Bounds) -> Width {
  max(difference_width(bounds) - (header / 16).floor_mod(4), 0)
}

spec fn levels_size(header: Int, bounds: Bounds) -> Int {
  difference_width(bounds) + size_of(header.floor_mod(16), part_width_by(header, bounds))
}

spec fn has_levels_by(header: Int, bytes: [u8], start: Int, parts: Squares) -> Bool {
  bounds = parts.joined()
  width = difference_width(bounds)
  header / 16 % 4 <= width
    and has_levels(bytes, start, width, part_width_by(header, bounds), header.floor_mod(16), parts)
}

proof fn copied_levels(from: [u8], start: Int, to: [u8], at: Int, header: Int, parts: Squares) {
  require has_levels_by(header, from, start, parts)
  require has_copy(from, start, to, at, levels_size(header, parts.joined()))

  claim has_levels_by(header, to, at, parts)

  (width, part_width) = (difference_width(parts.joined()), part_width_by(header, parts.joined()))
  mixed = header.floor_mod(16)
  prove size_of(mixed, part_width) >= 0
  fields.copied_pairs(from, start, to, at, width, fields.of_quarters)
  fields.copied_pairs(from, start + width, to, at + width, part_width, mixed)
  prove every lane in 0..16 {
    ends_at(to, at, width, lane / 4, parts.joined())
      == ends_at(from, start, width, lane / 4, parts.joined())
  } by {
    prove pair_index(fields.of_quarters, lane) == lane / 4
  }
}

// Whether a record begins with its header, and has its quarters and parts further on.
spec fn starts_record(bytes: [u8], start: Int, quarters_at: Int, parts: Squares) -> Bool {
  0 <= start < bytes.size
    and parts.have_cells()
    and has_levels_by(bytes[start], bytes, quarters_at, parts)
}

spec fn has_offsets(bytes: [u8], start: Int, end: Int, offsets: [Size; 17]) -> Bool {
  if not (0 <= start < bytes.size) { return false }

  width = Int(bytes[start])
  end == start + 1 + (offset_count * width + 7) / 8
    and every i in 0..offset_count { stored(bytes, start + 1, width, i) == offsets[i] }
}

// Whether these bytes are the record of a square that's larger than a tile.
pub spec fn is_record(
  bytes: [u8],
  start: Int,
  end: Int,
  parts: Squares,
  offsets: [Size; 17],
) -> Bool {
  bounds = parts.joined()
  quarters_at = start + if bounds.has_gaps { 5 } else { 1 }
  if not (starts_record(bytes, start, quarters_at, parts) and end <= bytes.size) { return false }

  offsets_at = quarters_at + levels_size(bytes[start], bounds)
  quarters_at <= offsets_at
    and has_offsets(bytes, offsets_at, end, offsets)
    and if bounds.has_gaps {
      bytes.load_le32(start + 1) == u32(parts.gaps) | (u32(parts.empty()) << 16)
    }
}

pub spec fn Record.is_opened_from(self, bytes: [u8], square: Square, level: Level) -> Bool {
  if square.start >= bytes.size { return false }

  (header, has_gaps) = (Int(bytes[square.start]), square.bounds.has_gaps)
  @bytes == bytes
    and @bounds == square.bounds
    and @mixed == header % 16
    and @quarters_at == square.start + 1 + (if has_gaps { gaps_size(level) } else { 0 })
    and (if has_gaps {
      square.start + 9 <= bytes.size and @gaps == bytes.load_le64(square.start + 1)
    } else {
      @gaps == 0
    })
    and if square.bounds.has_values() {
      @width == difference_width(square.bounds)
        and @part_width == part_width_by(header, square.bounds)
        and @cell_width == @width - header / 64
        and @parts_at == @quarters_at + @width
        and @rest_at == @quarters_at + levels_size(header, square.bounds)
    }
}

pub spec fn Record.has_offsets(self, end: Int, offsets: [Size; 17]) -> Bool {
  has_offsets(@bytes, @rest_at, end, offsets)
}

pub proof fn opened_record_has_parts(
  record: Record,
  square: Square,
  level: Level,
  end: Int,
  parts: Squares,
  offsets: [Size; 17],
) {
  require record.is_opened_from(record.bytes, square, level), level != tile_level
  require is_record(record.bytes, square.start, end, parts, offsets)
  require square.bounds == parts.joined(), not square.bounds.is_uniform()

  claim record.has_parts(level, parts) and record.has_offsets(end, offsets)

  part_follows_quarter(parts, 0)
  if square.bounds.has_gaps {
    prove u32.wrap(record.gaps) == record.bytes.load_le32(square.start + 1)
  }
}

pub proof fn copied_record(
  from: [u8],
  start: Int,
  to: [u8],
  at: Int,
  size: Int,
  parts: Squares,
  offsets: [Size; 17],
) {
  require is_record(from, start, start + size, parts, offsets), has_copy(from, start, to, at, size)

  claim is_record(to, at, at + size, parts, offsets)

  header = Int(from[start])
  before_levels = if parts.joined().has_gaps { 5 } else { 1 }
  before_offsets = before_levels + levels_size(header, parts.joined())
  width = Int(from[start + before_offsets])
  prove to[at] == header and to[at + before_offsets] == width
  copied_levels(from, start + before_levels, to, at + before_levels, header, parts)
  fields.copied_fields(
    from,
    start + before_offsets + 1,
    to,
    at + before_offsets + 1,
    width,
    size - before_offsets - 1,
  )
  prove has_offsets(to, at + before_offsets, at + size, offsets)
}
