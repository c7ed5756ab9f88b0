// Differences between values, and packing them as fields of a few bits, lowest bit first.
import arrays
import hint
import cpu/simd512
import ./bounds { Bounds }
import ./lanes { Lane, Words }

// A load may reach this far past the record that it's for.
pub const padding = 64

// One load is sure to have this many bits, wherever in a byte they start.
pub const max_field = 57

pub type FieldWidth = Int where 0 <= it <= max_field

// The width of a difference.
pub type Width = Int where 0 <= it <= 32

// Returns high - low, for any two values in that order. It wraps as an i32, but fits in a u32.
pub inline fn difference(low: i32, high: i32) -> u32 {
  claim if low <= high { Int(result) == Int(high) - Int(low) }
  claim add(low, result) == high and subtract(high, result) == low

  u32.wrap(high -% low)
}

pub inline fn add(low: i32, rise: u32) -> i32 { low +% i32.wrap(rise) }

pub inline fn subtract(high: i32, fall: u32) -> i32 { high -% i32.wrap(fall) }

pub inline fn difference_width(bounds: Bounds) -> Width {
  // There's room for the difference between any two of the square's values.
  claim Int(bounds.high) - Int(bounds.low) < 1 << result

  if bounds.has_values() { u64(difference(bounds.low, bounds.high)).bit_width() } else { 0 }
}

// Returns one of a run of fields that begins at byte `start`.
pub inline fn field(bytes: [u8], start: Size, width: FieldWidth, index: Int) -> u64 {
  require 0 <= index < 64

  position = index * width
  (bytes.load_le64(start + position / 8) >> (position % 8)) & ((u64(1) << width) - 1)
}

// Returns one of a run of pairs of fields. One load has both, unless they're unusually wide.
pub inline fn pair(bytes: [u8], start: Size, width: Width, index: Lane) -> (u32, u32) {
  if 2 * width > max_field {
    hint.cold_path()
    return (
      u32(field(bytes, start, width, 2 * index)),
      u32(field(bytes, start, width, 2 * index + 1)),
    )
  }

  both = field(bytes, start, 2 * width, index)
  (u32.wrap(both & ((u64(1) << width) - 1)), u32.wrap(both >> width))
}

// Writes a run of fields, and returns where it ends.
pub inline fn put_fields(
  edit out: [u8],
  start: Size,
  width: Int,
  count: Int,
  field_at: fn(Int) -> u64,
) -> Size {
  require 0 <= width < max_field

  var at = start, waiting: u64 = 0, waiting_width = 0
  for index in 0..count {
    waiting |= field_at(index) << waiting_width
    waiting_width += width
    out.store_le64(at, waiting)
    at += waiting_width / 8
    waiting >>= waiting_width & 56
    waiting_width &= 7
  }

  at + Int(waiting_width > 0)
}

// For each lane, how far one value is above a low, and how far another is below a high. They're
// stored as pairs of fields, so four pairs take as many bytes as a field has bits.
pub data Differences { rise: Words, fall: Words }

// Returns the width that's needed for them all.
pub inline fn Differences.width(self) -> Width {
  var all: u32 = 0
  for lane in 0..16 { all |= @rise[lane] | @fall[lane] }
  u64(all).bit_width()
}

// A bit for each of a square's quarters.
pub type QuarterSet = Int where 0 <= it < 16

// Returns how many of the set's quarters come before this one.
pub inline fn rank(set: QuarterSet, quarter: Int) -> Int {
  require 0 <= quarter <= 4

  u64(set & ((1 << quarter) - 1)).count_ones()
}

// Which pairs are stored. A QuarterSet means one for each part of those quarters.
pub type Pairs = Int where 0 <= it <= of_quarters

// There's one pair for each quarter, which all its four lanes take.
pub const of_quarters = 16

// Returns which of the stored pairs a lane takes, or 0 if there's none for it.
inline fn pair_index(pairs: Pairs, lane: Lane) -> Lane {
  if pairs == of_quarters { return lane / 4 }
  if (pairs >> (lane / 4)) & 1 != 0 { 4 * rank(pairs, lane / 4) + lane % 4 } else { 0 }
}

// Most fields are this narrow. A pair of them is then all inside one of sixteen 32-bit *windows*,
// of which eight begin at multiples of four bytes, and eight are two bytes after those.
const max_narrow_width = 8

type Window = u32 where it < 16
type Shift = u32 where it < 32

// For each lane, the window that its pair is in, and how far along it each field is.
data Unpacking { window: [Window; 16], rise_shift: [Shift; 16], fall_shift: [Shift; 16] }

fn unpacking(pairs: Pairs, width: Int) -> Unpacking {
  var plan = Unpacking { window: [0; 16], rise_shift: [0; 16], fall_shift: [0; 16] }
  for lane in 0..16 {
    position = 2 * width * pair_index(pairs, lane)
    plan.window[lane] = u32(position / 32 + 8 * (position / 16 % 2))
    plan.rise_shift[lane] = u32(position % 16)
    plan.fall_shift[lane] = u32(position % 16 + width)
  }

  plan
}

const unpackings: [[Unpacking; 9]; 17] =
  arrays.filled_by(pairs => arrays.filled_by(width => unpacking(pairs, width)))

const field_masks: [u32; 9] = arrays.filled_by(width => (u32(1) << width) - 1)

inline fn windows_for(plan: Unpacking, bytes: [u8], start: Size) -> Words {
  source = bytes[start..start + padding]
  var windows = [u32(0); 16]
  for i in 0..8 { windows[i] = source.load_le32(4 * i) }
  for i in 0..8 { windows[8 + i] = source.load_le32(2 + 4 * i) }
  lanes.words(lane => windows[Int(plan.window[lane])])
}

// Reads differences. The lanes of a quarter whose parts aren't stored mean nothing.
pub inline fn differences(bytes: [u8], start: Size, width: Width, pairs: Pairs) -> Differences {
  if width > max_narrow_width {
    hint.cold_path()
    return wide_differences(bytes, start, width, pairs)
  }

  plan = unpackings[pairs][width]
  windows = windows_for(plan, bytes, start)
  mask = field_masks[width]
  Differences {
    rise: lanes.words(lane => (windows[lane] >> Int(plan.rise_shift[lane])) & mask),
    fall: lanes.words(lane => (windows[lane] >> Int(plan.fall_shift[lane])) & mask),
  }
}

const pair_indexes: [Words; 17] =
  arrays.filled_by(pairs => lanes.words(lane => u32(pair_index(pairs, lane))))

simd fn wide_differences(bytes: [u8], start: Size, width: Width, pairs: Pairs) -> Differences {
  hint.no_inline()
  simd512.enable()
  indexes = pair_indexes[pairs]
  if width > 16 {
    var found = Differences { rise: [0; 16], fall: [0; 16] }
    for lane in 0..16 {
      (found.rise[lane], found.fall[lane]) = pair(bytes, start, width, Int(indexes[lane]))
    }

    return found
  }

  // A pair still fits in a lane, and is in two words at most.
  source = bytes[start..start + padding]
  words = lanes.words(lane => source.load_le32(4 * lane))
  next = lanes.words(lane => words[(lane + 1) & 15] <<% 1)
  both = lanes.words(lane => {
    position = indexes[lane] * u32(2 * width)
    (word, before) = (Int((position >> 5) & 15), Int(position & 31))
    (words[word] >> before) | (next[word] <<% (31 - before))
  })

  mask = (u32(1) << width) - 1
  Differences {
    rise: lanes.words(lane => both[lane] & mask),
    fall: lanes.words(lane => (both[lane] >> width) & mask),
  }
}

// Writes differences that fit the width, and returns where they end.
pub inline fn Differences.put(
  self,
  edit out: [u8],
  start: Size,
  width: Width,
  pairs: Pairs,
) -> Size {
  if pairs == of_quarters { return @put_groups(edit out, start, width, 4, 1) }
  @put_groups(edit out, start, width, 1, pairs)
}

// Takes the pair from every `step`th lane, and writes those groups of four that are in the set.
inline fn Differences.put_groups(
  self,
  edit out: [u8],
  start: Size,
  width: Width,
  step: Int,
  set: QuarterSet,
) -> Size {
  if width > max_narrow_width { return @put_wide_groups(edit out, start, width, step, set) }

  // A group fits in one store. One that isn't wanted is overwritten.
  var one = [u16(0); 16]
  for lane in 0..16 {
    one[lane] = u16(u32(u8(@rise[lane])) | (u32(u8(@fall[lane])) << width))
  }

  two = lanes.words(lane => u32(one[lane]) | (u32(one[lane ^ step]) << (2 * width)))
  var groups = [u64(0); 4], at = start
  for group in 0..4 / step {
    first = 4 * step * group
    groups[group] = u64(two[first]) | (u64(two[first + 2 * step]) << (4 * width))
  }

  for group in 0..4 / step {
    out.store_le64(at, groups[group])
    at += width * ((set >> group) & 1)
  }

  at
}

fn Differences.put_wide_groups(
  self,
  edit out: [u8],
  start: Size,
  width: Width,
  step: Int,
  set: QuarterSet,
) -> Size {
  hint.no_inline()
  var at = start
  for group in 0..4 {
    if (set >> group) & 1 == 0 { continue }
    at = put_fields(edit out, at, width, 8, index => {
      lane = (4 * group + index / 2) * step
      if index % 2 == 0 { @rise[lane] } else { @fall[lane] }
    })
  }

  at
}

pub type Nibble = u32 where it < 16

// Reads four bits for each part of some quarters. They're the low bits of each lane.
pub inline fn nibbles(bytes: [u8], start: Size, set: QuarterSet) -> Words {
  plan = unpackings[set][2]
  windows = windows_for(plan, bytes, start)
  lanes.words(lane => windows[lane] >> Int(plan.rise_shift[lane]))
}

// Writes what `nibbles` reads, and returns where they end.
pub inline fn put_nibbles(edit out: [u8], start: Size, row: [Nibble; 16], set: QuarterSet) -> Size {
  one = lanes.words(lane => row[lane] << (4 * (lane % 4)))
  two = lanes.words(lane => one[lane] | one[lane ^ 1])
  var groups = [u16(0); 16], at = start
  for lane in 0..16 { groups[lane] = u16(two[lane] | two[lane ^ 2]) }
  for group in 0..4 {
    out.store_le16(at, groups[4 * group])
    at += 2 * ((set >> group) & 1)
  }

  at
}
