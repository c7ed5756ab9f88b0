// Differences between values, and packing them as fields of a few bits, lowest bit first.
import hint
import ./bounds { Bounds }
import ./lanes { Lane, Words }

// A load may reach this far past the record that it's for.
pub const padding = 64

// One load is sure to have this many bits, wherever in a byte they start.
pub const max_field = 57

pub type Width = Int where 0 <= it <= 32

// Returns high - low, for any two values in that order. It wraps as an i32, but fits in a u32.
pub inline fn difference(low: i32, high: i32) -> u32 {
  claim if low <= high { Int(result) == Int(high) - Int(low) }
  claim add(low, result) == high and subtract(high, result) == low

  u32.wrap(high -% low)
}

pub inline fn add(low: i32, rise: u32) -> i32 { low +% i32.wrap(rise) }

pub inline fn subtract(high: i32, fall: u32) -> i32 { high -% i32.wrap(fall) }

pub inline fn difference_width(bounds: Bounds) -> Width {
  // There's room for the difference between any two of the square's values.
  claim Int(bounds.high) - Int(bounds.low) < 1 << result

  if bounds.has_values() { u64(difference(bounds.low, bounds.high)).bit_width() } else { 0 }
}

// Returns one of a run of fields that begins at byte `start`.
pub inline fn field(bytes: [u8], start: Size, width: Int, index: Int) -> u64 {
  require 0 <= width <= max_field, 0 <= index < 64

  position = index * width
  (bytes.load_le64(start + position / 8) >> (position % 8)) & ((u64(1) << width) - 1)
}

// Returns one of a run of pairs of fields. One load has both, unless they're unusually wide.
pub inline fn pair(bytes: [u8], start: Size, width: Width, index: Lane) -> (u32, u32) {
  if 2 * width > max_field {
    hint.cold_path()
    return (
      u32(field(bytes, start, width, 2 * index)),
      u32(field(bytes, start, width, 2 * index + 1)),
    )
  }

  both = field(bytes, start, 2 * width, index)
  (u32.wrap(both & ((u64(1) << width) - 1)), u32.wrap(both >> width))
}

// Writes a run of fields, and returns where it ends.
pub inline fn put_fields(
  edit out: [u8],
  start: Size,
  width: Int,
  count: Int,
  field_at: fn(Int) -> u64,
) -> Size {
  require 0 <= width < max_field

  var at = start, waiting: u64 = 0, waiting_width = 0
  for index in 0..count {
    waiting |= field_at(index) <<% waiting_width
    waiting_width += width
    out.store_le64(at, waiting)
    at += waiting_width / 8
    waiting >>= waiting_width & 56
    waiting_width &= 7
  }

  at + Int(waiting_width > 0)
}

// For each lane, how far one value is above a low, and how far another is below a high. They're
// stored as pairs of fields, so four pairs take as many bytes as a field has bits.
pub data Differences { rise: Words, fall: Words }

// Returns the width that's needed for them all.
pub inline fn Differences.width(self) -> Width {
  var all: u32 = 0
  for lane in 0..16 { all |= @rise[lane] | @fall[lane] }
  u64(all).bit_width()
}

// A bit for each of a square's quarters.
pub type QuarterSet = Int where 0 <= it < 16

// Returns how many of the set's quarters come before this one.
pub inline fn rank(set: QuarterSet, quarter: Int) -> Int {
  require 0 <= quarter <= 4

  u64(set & ((1 << quarter) - 1)).count_ones()
}

// Which pairs are stored: one for each quarter's four lanes, or one for each lane of some quarters.
pub type Pairs = of_quarters | of_parts(QuarterSet)

// A pair of this width fits in a lane.
const max_lane_width = 16

// For one width, which word each lane's pair begins in, and how many bits of it come before and
// after its first.
data Unpacking { word: Words, before: Words, after: Words, mask: u32, width: u32 }

fn unpackings(lanes_each: Int) -> List<Unpacking> {
  List.filled_by(max_lane_width + 1, width => {
    positions = lanes.words(lane => u32(2 * width * (lane / lanes_each)))
    Unpacking {
      word: lanes.words(lane => positions[lane] / 32),
      before: lanes.words(lane => positions[lane] % 32),
      after: lanes.words(lane => 31 - positions[lane] % 32),
      mask: (u32(1) << width) - 1,
      width: u32(width),
    }
  })
}

const part_unpackings = unpackings(1)
const quarter_unpackings = unpackings(4)

// For each set of quarters, which of the stored pairs each lane takes.
const spreads =
  List.filled_by(16, set => lanes.words(lane => u32(4 * rank(set, lane / 4) + lane % 4)))

// Reads differences. The lanes of a quarter whose parts aren't stored mean nothing.
pub inline fn differences(bytes: [u8], start: Size, width: Width, pairs: Pairs) -> Differences {
  if width > max_lane_width {
    hint.cold_path()
    return wide_differences(bytes, start, width, pairs)
  }

  plan = if pairs is :of_parts(_) { part_unpackings[width] } else { quarter_unpackings[width] }
  source = bytes[start..start + padding]
  words = lanes.words(lane => source.load_le32(4 * lane))
  next = lanes.words(lane => words[(lane + 1) & 15] <<% 1)
  stored = lanes.words(lane => {
    word = Int(plan.word[lane] & 15)
    (words[word] >> Int(plan.before[lane] & 31)) | (next[word] <<% Int(plan.after[lane] & 31))
  })

  both = match pairs {
    :of_quarters => stored
    :of_parts(set) => lanes.words(lane => stored[Int(spreads[set][lane] & 15)])
  }

  Differences {
    rise: lanes.words(lane => both[lane] & plan.mask),
    fall: lanes.words(lane => (both[lane] >> Int(plan.width & 31)) & plan.mask),
  }
}

fn wide_differences(bytes: [u8], start: Size, width: Width, pairs: Pairs) -> Differences {
  hint.no_inline()
  var found = Differences { rise: [0; 16], fall: [0; 16] }
  for lane in 0..16 {
    index = match pairs {
      :of_quarters => lane / 4
      :of_parts(set) => if (set >> (lane / 4)) & 1 != 0 {
        Int(spreads[set][lane])
      } else {
        continue
      }
    }

    (found.rise[lane], found.fall[lane]) = pair(bytes, start, width, index)
  }

  found
}

// Writes differences that fit the width, and returns where they end.
pub inline fn Differences.put(
  self,
  edit out: [u8],
  start: Size,
  width: Width,
  pairs: Pairs,
) -> Size {
  match pairs {
    :of_quarters => @put_groups(edit out, start, width, 4, 1)
    :of_parts(set) => @put_groups(edit out, start, width, 1, set)
  }
}

// Takes the pair from every `step`th lane, and writes those groups of four that are in the set.
inline fn Differences.put_groups(
  self,
  edit out: [u8],
  start: Size,
  width: Width,
  step: Int,
  set: QuarterSet,
) -> Size {
  if width > 8 { return @put_wide_groups(edit out, start, width, step, set) }

  // A group fits in one store. One that isn't wanted is overwritten.
  one = lanes.words(lane => @rise[lane] | (@fall[lane] <<% width))
  two = lanes.words(lane => one[lane] | (one[lane ^ step] <<% (2 * width)))
  var at = start
  for group in 0..4 / step {
    first = 4 * step * group
    out.store_le64(at, u64(two[first]) | (u64(two[first + 2 * step]) <<% (4 * width)))
    at += width * ((set >> group) & 1)
  }

  at
}

fn Differences.put_wide_groups(
  self,
  edit out: [u8],
  start: Size,
  width: Width,
  step: Int,
  set: QuarterSet,
) -> Size {
  hint.no_inline()
  var at = start
  for group in 0..4 {
    if (set >> group) & 1 == 0 { continue }
    at = put_fields(edit out, at, width, 8, index => {
      lane = (4 * group + index / 2) * step
      if index % 2 == 0 { @rise[lane] } else { @fall[lane] }
    })
  }

  at
}

// Reads four bits for each part of some quarters. They're the low bits of each lane.
pub inline fn nibbles(bytes: [u8], start: Size, set: QuarterSet) -> Words {
  source = bytes[start..start + padding]
  groups = lanes.words(lane => u32(source.load_le16(2 * lane)))
  lanes.words(lane => groups[Int(spreads[set][lane] >> 2) & 15] >> (4 * (lane % 4)))
}

// Writes what `nibbles` reads, and returns where they end.
pub inline fn put_nibbles(edit out: [u8], start: Size, row: Words, set: QuarterSet) -> Size {
  one = lanes.words(lane => row[lane] <<% (4 * (lane % 4)))
  two = lanes.words(lane => one[lane] | one[lane ^ 1])
  var at = start
  for group in 0..4 {
    out.store_le16(at, u16.wrap(two[4 * group] | two[4 * group + 2]))
    at += 2 * ((set >> group) & 1)
  }

  at
}
