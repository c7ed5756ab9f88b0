// Differences between values, and packing them as fields of a few bits, lowest bit first.
import hint
import ./bounds { Bounds }
import ./lanes { Lane, Words }

const row_size = 64

// A load may reach this far past the record that it's for.
pub const padding = row_size + 8

// One load is sure to have this many bits, wherever in a byte they start.
pub const max_field = 57

pub type Width = Int where 0 <= it <= 32

// Returns high - low, for any two values in that order. It wraps as an i32, but fits in a u32.
pub inline fn difference(low: i32, high: i32) -> u32 {
  claim if low <= high { Int(result) == Int(high) - Int(low) }
  claim add(low, result) == high and subtract(high, result) == low

  u32.wrap(high -% low)
}

pub inline fn add(low: i32, rise: u32) -> i32 { low +% i32.wrap(rise) }

pub inline fn subtract(high: i32, fall: u32) -> i32 { high -% i32.wrap(fall) }

pub inline fn difference_width(bounds: Bounds) -> Width {
  // There's room for the difference between any two of the square's values.
  claim Int(bounds.high) - Int(bounds.low) < 1 << result

  if bounds.has_values() { u64(difference(bounds.low, bounds.high)).bit_width() } else { 0 }
}

// Returns one of a run of fields that begins at byte `start`.
pub inline fn field(bytes: [u8], start: Size, width: Int, index: Int) -> u64 {
  require 0 <= width <= max_field, 0 <= index < 64

  position = index * width
  (bytes.load_le64(start + position / 8) >> (position % 8)) & ((u64(1) << width) - 1)
}

// Returns one of a run of pairs of fields. One load has both, unless they're unusually wide.
pub inline fn pair(bytes: [u8], start: Size, width: Width, index: Lane) -> (u32, u32) {
  if 2 * width > max_field {
    hint.cold_path()
    return (
      u32(field(bytes, start, width, 2 * index)),
      u32(field(bytes, start, width, 2 * index + 1)),
    )
  }

  both = field(bytes, start, 2 * width, index)
  (u32.wrap(both & ((u64(1) << width) - 1)), u32.wrap(both >> width))
}

// Writes a run of fields, and returns where it ends.
pub inline fn put_fields(
  edit out: [u8],
  start: Size,
  width: Int,
  count: Int,
  field_at: fn(Int) -> u64,
) -> Size {
  require 0 <= width < max_field

  var at = start, waiting: u64 = 0, waiting_width = 0
  for index in 0..count {
    waiting |= field_at(index) <<% waiting_width
    waiting_width += width
    out.store_le64(at, waiting)
    at += waiting_width / 8
    waiting >>= waiting_width & 56
    waiting_width &= 7
  }

  at + Int(waiting_width > 0)
}

// For each lane, how far one value is above a low, and how far another is below a high. They're
// stored as pairs of fields, so four pairs take as many bytes as a field has bits.
pub data Differences { rise: Words, fall: Words }

// Returns the width that's needed for them all.
pub inline fn Differences.width(self) -> Width {
  var all: u32 = 0
  for lane in 0..16 { all |= @rise[lane] | @fall[lane] }
  u64(all).bit_width()
}

// Whether there's a pair for each lane, or one for each quarter's four.
pub table Pairs | lanes_each: Int {
  by_part       | 1
  by_quarter    | 4
}

// A pair of this width fits in a lane.
const max_lane_width = 16

// For one width, which word each lane's pair begins in, and how many bits of it come before and
// after its first.
data Unpacking { word: Words, before: Words, after: Words, mask: u32, width: u32 }

fn unpackings(pairs: Pairs) -> List<Unpacking> {
  List.filled_by(max_lane_width + 1, width => {
    positions = lanes.words(lane => u32(2 * width * (lane / pairs.lanes_each)))
    Unpacking {
      word: lanes.words(lane => positions[lane] / 32),
      before: lanes.words(lane => positions[lane] % 32),
      after: lanes.words(lane => 31 - positions[lane] % 32),
      mask: (u32(1) << width) - 1,
      width: u32(width),
    }
  })
}

const part_unpackings = unpackings(:by_part)
const quarter_unpackings = unpackings(:by_quarter)

pub inline fn differences(bytes: [u8], start: Size, width: Width, pairs: Pairs) -> Differences {
  if width > max_lane_width {
    hint.cold_path()
    return wide_differences(bytes, start, width, pairs)
  }

  plan = if pairs is :by_part { part_unpackings[width] } else { quarter_unpackings[width] }
  source = bytes[start..start + row_size]
  words = lanes.words(lane => source.load_le32(4 * lane))
  next = lanes.words(lane => words[(lane + 1) & 15] <<% 1)
  both = lanes.words(lane => {
    word = Int(plan.word[lane] & 15)
    (words[word] >> Int(plan.before[lane] & 31)) | (next[word] <<% Int(plan.after[lane] & 31))
  })

  Differences {
    rise: lanes.words(lane => both[lane] & plan.mask),
    fall: lanes.words(lane => (both[lane] >> Int(plan.width & 31)) & plan.mask),
  }
}

fn wide_differences(bytes: [u8], start: Size, width: Width, pairs: Pairs) -> Differences {
  hint.no_inline()
  shift = pairs.lanes_each.trailing_zeros()
  Differences {
    rise: lanes.words(lane => u32(field(bytes, start, width, 2 * (lane >> shift)))),
    fall: lanes.words(lane => u32(field(bytes, start, width, 2 * (lane >> shift) + 1))),
  }
}

// Writes differences that fit the width, and returns where they end.
pub inline fn Differences.put(
  self,
  edit out: [u8],
  start: Size,
  width: Width,
  pairs: Pairs,
) -> Size {
  if width > 8 { return @put_wide(edit out, start, width, pairs) }

  // Four pairs fit in one store.
  step = pairs.lanes_each
  one = lanes.words(lane => @rise[lane] | (@fall[lane] <<% width))
  two = lanes.words(lane => one[lane] | (one[lane ^ step] <<% (2 * width)))
  for group in 0..4 / step {
    first = 4 * step * group
    four = u64(two[first]) | (u64(two[first + 2 * step]) <<% (4 * width))
    out.store_le64(start + group * width, four)
  }

  start + 4 / step * width
}

fn Differences.put_wide(self, edit out: [u8], start: Size, width: Width, pairs: Pairs) -> Size {
  hint.no_inline()
  step = pairs.lanes_each
  if 2 * width < max_field {
    put_fields(edit out, start, 2 * width, 16 / step, index => {
      u64(@rise[index * step]) | (u64(@fall[index * step]) <<% width)
    })
  } else {
    put_fields(edit out, start, width, 32 / step, index => {
      if index % 2 == 0 { @rise[index / 2 * step] } else { @fall[index / 2 * step] }
    })
  }
}
