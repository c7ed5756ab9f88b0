// How squares were laid out as bits in version 1 of the format, which is now only read.
//
// A uniform square takes no bits, since its bounds say everything. Any other square of four cells
// has its low in one cell and its high in another, so only two values are left to store:
//
//   flags    Only if the square has missing cells. Four bits say which they are.
//   ends     Only if the low and high differ. Two bits for each say which cell has it.
//   others   The other two cells, each minus the low. A missing one has zero.
//
// A larger square is its four quarters, and then a record that describes them:
//
//   flags    Only if the square has missing cells. Four bits say which quarters have missing cells,
//            and four say which have no values.
//   bounds   For each quarter, its low minus the square's low, and the square's high minus its
//            high. A quarter with no values has zeros.
//   offsets  From level 3 up, where each of the first three quarters ends, counted from the
//            square's start. At level 2, a quarter's size follows from its bounds.
//
// No field's width is stored. A difference is as wide as the square's high minus its low, and an
// offset is as wide as the square's size in bits. Both are known before the square is opened.
import cursor/low_bits
import ../bounds { Bounds, all_missing }
import ../fields { Width, add, difference_width, max_field, subtract }
import ../geometry { Level, Quarter }

// A square's bounds, and the positions of its bits. The default is for a uniform square.
pub data Square { bounds: Bounds, start: Int = 0, end: Int = 0 }

// The cells of a square of level 1. `missing` has a bit for each, and hides its value.
pub type FourCells { values: [i32; 4], missing: u64 }

pub inline fn FourCells.get(self, quarter: Quarter) -> i32? {
  if (@missing >> quarter) & 1 == 0 { @values[quarter] } else { none }
}

// Returns the size of a square of four cells, which is 0 if it's uniform.
inline fn four_cells_size(bounds: Bounds) -> Int {
  4 * Int(bounds.has_gaps & bounds.has_values()) + ends_size(bounds) + 2 * difference_width(bounds)
}

inline fn ends_size(bounds: Bounds) -> Int { 4 * Int(bounds.low < bounds.high) }

// Returns the two cells of a square of four that aren't these two.
pub inline fn other_cells(a: Quarter, b: Quarter) -> (Quarter, Quarter) {
  claim if a != b {
    (1 << a) | (1 << b) | (1 << result.0) | (1 << result.1) == 0b1111
  }

  flip = if a ^ b == 1 { 2 } else { 1 }
  (a ^ flip, b ^ flip)
}

inline fn flags_size(bounds: Bounds) -> Int {
  if bounds.has_gaps { 8 } else { 0 }
}

inline fn offset_width(square: Square, level: Level) -> Int {
  if level > 2 { (square.end - square.start).bit_width() } else { 0 }
}

// Returns where the record begins, in a square above level 1 that isn't uniform.
inline fn record_start(square: Square, level: Level) -> Int {
  bounds = square.bounds
  square.end - flags_size(bounds) - 8 * difference_width(bounds) - 3 * offset_width(square, level)
}

// Whether a square that isn't uniform has the bits that opening it would read.
pub inline fn Square.can_open(self, level: Level) -> Bool {
  if level == 1 {
    @end - @start == four_cells_size(@bounds)
  } else {
    record_start(self, level) >= @start
  }
}

pub type Reader { bytes: [u8] }

pub inline fn Reader.new(bytes: [u8]) -> Reader { Reader { bytes } }

// Returns the four quarters of a square above level 1 that isn't uniform.
pub inline fn Reader.open(self, square: Square, level: Level) -> [Square; 4] {
  require level >= 2

  record = @record(square, level)
  a = @quarter_bounds(record, 0)
  b = @quarter_bounds(record, 1)
  c = @quarter_bounds(record, 2)
  d = @quarter_bounds(record, 3)
  (end_a, end_b, end_c) = if level == 2 {
    first = square.start + four_cells_size(a)
    second = first + four_cells_size(b)
    (first, second, second + four_cells_size(c))
  } else {
    (@quarter_end(square, level, 0), @quarter_end(square, level, 1), @quarter_end(square, level, 2))
  }

  [
    Square { bounds: a, start: square.start, end: end_a },
    Square { bounds: b, start: end_a, end: end_b },
    Square { bounds: c, start: end_b, end: end_c },
    Square { bounds: d, start: end_c, end: record_start(square, level) },
  ]
}

// Returns the cells of a square of level 1 that isn't uniform.
pub inline fn Reader.open_cells(self, square: Square) -> FourCells {
  bounds = square.bounds
  width = difference_width(bounds)
  others = square.end - 2 * width
  ends = Int(@field(others - ends_size(bounds), ends_size(bounds)))
  (lowest, highest) = (ends & 3, (ends >> 2) & 3)
  (third, fourth) = other_cells(lowest, highest)
  rises = @two_differences(others, width)

  var values = [bounds.low; 4]
  values[highest] = bounds.high
  values[third] = add(bounds.low, rises.0)
  values[fourth] = add(bounds.low, rises.1)

  FourCells { values, missing: if bounds.has_gaps { @field(square.start, 4) } else { 0 } }
}

// What it takes to read any quarter's bounds. `first` is the position of the first difference.
data Record { parent: Bounds, flags: u64, first: Int, width: Width }

inline fn Reader.record(self, square: Square, level: Level) -> Record {
  parent = square.bounds
  start = record_start(square, level)
  flags = if parent.has_gaps { @field(start, 8) } else { 0 }
  Record { parent, flags, first: start + flags_size(parent), width: difference_width(parent) }
}

inline fn Reader.quarter_bounds(self, record: Record, quarter: Quarter) -> Bounds {
  flags = record.flags >> quarter
  if flags & 0x10 != 0 { return all_missing }

  (rise, fall) = @two_differences(record.first + 2 * quarter * record.width, record.width)
  Bounds {
    low: add(record.parent.low, rise),
    high: subtract(record.parent.high, fall),
    has_gaps: flags & 1 != 0,
  }
}

// One load has both, unless they're unusually wide.
inline fn Reader.two_differences(self, position: Int, width: Width) -> (u32, u32) {
  word = low_bits.peek_at(@bytes, position)
  rest = if 2 * width <= max_field {
    word >> width
  } else {
    low_bits.peek_at(@bytes, position + width)
  }

  mask = (u64(1) << width) - 1
  (u32(word & mask), u32(rest & mask))
}

// Returns where one of the first three quarters ends.
inline fn Reader.quarter_end(self, square: Square, level: Level, quarter: Quarter) -> Int {
  width = offset_width(square, level)
  square.start + Int(@field(square.end - (3 - quarter) * width, width))
}

inline fn Reader.field(self, position: Int, width: Int) -> u64 {
  require 0 <= width <= max_field

  low_bits.peek_at(@bytes, position) & ((u64(1) << width) - 1)
}
