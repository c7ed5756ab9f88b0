// Differences between values, and packing them as fields of a few bits, lowest bit first.
part proofs/fields

import arrays
import hint
import cpu/simd512
import cursor/low_bits { bit_at, number_at }
import ./bounds { Bounds }
import ./geometry { Quarter }
import ./lanes { Lane, Words }

// A load may reach this far past the record that it's for.
pub const padding = 64

// One load is sure to have this many bits, wherever in a byte they start.
pub const max_field = 57

pub type FieldWidth = Int where 0 <= it <= max_field

// The width of a difference.
pub type Width = Int where 0 <= it <= 32

// Returns high - low, for any two values in that order. It wraps as an i32, but fits in a u32.
pub inline fn difference(low: i32, high: i32) -> u32 {
  claim if low <= high { Int(result) == Int(high) - Int(low) }
  claim add(low, result) == high and subtract(high, result) == low

  u32.wrap(high -% low)
}

pub inline fn add(low: i32, rise: u32) -> i32 { low +% i32.wrap(rise) }

pub inline fn subtract(high: i32, fall: u32) -> i32 { high -% i32.wrap(fall) }

pub inline fn difference_width(bounds: Bounds) -> Width {
  // There's room for the difference between any two of the square's values.
  claim Int(bounds.high) - Int(bounds.low) < 1 << result

  if bounds.has_values() { u64(difference(bounds.low, bounds.high)).bit_width() } else { 0 }
}

// This is what it means for a run of fields that begins at byte `start` to have a number in it.
pub spec fn stored(bytes: [u8], start: Int, width: Int, index: Int) -> Int {
  number_at(bytes, 8 * start + index * width, width)
}

// Whether some bytes of one list are also in another.
pub spec fn has_copy(from: [u8], start: Int, to: [u8], at: Int, size: Int) -> Bool {
  0 <= start <= from.size - size
    and 0 <= at <= to.size - size
    and every i in start..start + size { to[at - start + i] == from[i] }
}

// Whether a write has left alone all that's before this position.
pub spec fn is_kept(before: [u8], after: [u8], end: Int) -> Bool {
  after.size == before.size and every i in 0..min(end, after.size) { after[i] == before[i] }
}

// Returns one of a run of fields.
pub inline fn field(bytes: [u8], start: Size, width: FieldWidth, index: Int) -> u64 {
  require 0 <= index < 64

  claim result == stored(bytes, start, width, index)

  position = index * width
  word = bytes.load_le64(start + position / 8)
  proof field_of_load(bytes, start + position / 8, position % 8, width)
  (word >> (position % 8)) & ((u64(1) << width) - 1)
}

// Returns one of a run of pairs of fields. One load has both, unless they're unusually wide.
pub inline fn pair(bytes: [u8], start: Size, width: Width, index: Lane) -> (u32, u32) {
  claim result.0 == stored(bytes, start, width, 2 * index)
  claim result.1 == stored(bytes, start, width, 2 * index + 1)

  if 2 * width > max_field {
    hint.cold_path()
    return (
      u32(field(bytes, start, width, 2 * index)),
      u32(field(bytes, start, width, 2 * index + 1)),
    )
  }

  both = field(bytes, start, 2 * width, index)
  proof halves(bytes, 8 * start + 2 * index * width, width, both)
  (u32.wrap(both & ((u64(1) << width) - 1)), u32.wrap(both >> width))
}

// Writes a run of fields, and returns where it ends.
pub inline fn put_fields(
  edit out: [u8],
  start: Size,
  width: Int,
  count: Int,
  field_at: fn(Int) -> u64,
) -> Size {
  require 0 <= width < max_field

  proved require count >= 0, every index in 0..count { field_at(index) < 1 << width }

  claim every index in 0..count { stored(out, start, width, index) == field_at(index) }
  claim result == start + (count * width + 7) / 8
  claim is_kept(old out, out, start)
  claim if count > 0 { result <= out.size }

  var at = start, waiting: u64 = 0, waiting_width = 0
  for index in 0..count {
    invariant 0 <= waiting_width < 8 and 8 * at + waiting_width == 8 * start + index * width
    invariant start <= at and waiting == number_at(out, 8 * at, waiting_width)
    invariant is_kept(old out, out, start) and (index == 0 or at < out.size)
    invariant every done in 0..index { stored(out, start, width, done) == field_at(done) }

    spec before = out
    spec (waited, waited_width) = (waiting, waiting_width)
    waiting |= field_at(index) << waiting_width
    waiting_width += width
    out.store_le64(at, waiting)
    proof store_appends(before, out, at, waited, waited_width, field_at(index), width)
    proof same_bits_keep_fields(before, out, start, width, index)
    at += waiting_width / 8
    waiting >>= waiting_width & 56
    waiting_width &= 7
  }

  at + Int(waiting_width > 0)
}

// For each lane, how far one value is above a low, and how far another is below a high. They're
// stored as pairs of fields, so four pairs take as many bytes as a field has bits.
pub data Differences { rise: Words, fall: Words }

pub spec fn Differences.fit(self, width: Int) -> Bool {
  0 <= width and every lane in 0..16 { @rise[lane] < 1 << width and @fall[lane] < 1 << width }
}

// Whether each quarter's four lanes are the same.
pub spec fn Differences.are_of_quarters(self) -> Bool {
  every lane in 0..16 {
    @rise[lane] == @rise[lane - lane % 4] and @fall[lane] == @fall[lane - lane % 4]
  }
}

// Returns the width that's needed for them all.
pub inline fn Differences.width(self) -> Width {
  claim @fit(result)
  claim every width in 0..33 {
    if @fit(width) { result <= width }
  }

  var all: u32 = 0
  for lane in 0..16 { all |= @rise[lane] | @fall[lane] }
  u64(all).bit_width()
}

// A bit for each of a square's quarters.
pub type QuarterSet = Int where 0 <= it < 16

pub spec fn is_in(set: Int, quarter: Quarter) -> Bool { (set >> quarter) & 1 != 0 }

// Returns how many of the set's quarters come before this one.
pub inline fn rank(set: QuarterSet, quarter: Int) -> Int {
  require 0 <= quarter <= 4

  u64(set & ((1 << quarter) - 1)).count_ones()
}

// Which pairs are stored. A QuarterSet means one for each part of those quarters.
pub type Pairs = Int where 0 <= it <= of_quarters

// There's one pair for each quarter, which all its four lanes take.
pub const of_quarters = 16

// Returns which of the stored pairs a lane takes, or 0 if there's none for it.
pub inline fn pair_index(pairs: Pairs, lane: Lane) -> Lane {
  if pairs == of_quarters { return lane / 4 }
  if (pairs >> (lane / 4)) & 1 != 0 { 4 * rank(pairs, lane / 4) + lane % 4 } else { 0 }
}

pub spec fn has_pair(pairs: Pairs, lane: Lane) -> Bool {
  pairs == of_quarters or is_in(pairs, lane / 4)
}

// Returns how many bytes the pairs take.
pub spec fn size_of(pairs: Pairs, width: Width) -> Int {
  width * if pairs == of_quarters { 1 } else { rank(pairs, 4) }
}

// Whether each lane that has a pair stored has its own differences there.
pub spec fn Differences.are_stored(
  self,
  bytes: [u8],
  start: Int,
  width: Int,
  pairs: Pairs,
) -> Bool {
  every lane in 0..16 {
    if has_pair(pairs, lane) {
      @rise[lane] == stored(bytes, start, width, 2 * pair_index(pairs, lane))
        and @fall[lane] == stored(bytes, start, width, 2 * pair_index(pairs, lane) + 1)
    }
  }
}

// Most fields are this narrow. A pair of them is then all inside one of sixteen 32-bit words,
// of which eight begin at multiples of four bytes, and eight are two bytes after those.
const max_narrow_width = 8

type WordIndex = u32 where it < 16
type Shift = u32 where it < 32

// For each lane, the word that its pair is in, and how far along it each field is.
data Unpacking { word: [WordIndex; 16], rise_shift: [Shift; 16], fall_shift: [Shift; 16] }

fn unpacking(pairs: Pairs, width: Int) -> Unpacking {
  var plan = Unpacking { word: [0; 16], rise_shift: [0; 16], fall_shift: [0; 16] }
  for lane in 0..16 {
    position = 2 * width * pair_index(pairs, lane)
    plan.word[lane] = u32(position / 32 + 8 * (position / 16 % 2))
    plan.rise_shift[lane] = u32(position % 16)
    plan.fall_shift[lane] = u32(position % 16 + width)
  }

  plan
}

const unpackings: [[Unpacking; 9]; 17] =
  arrays.filled_by(pairs => arrays.filled_by(width => unpacking(pairs, width)))

const field_masks: [u32; 9] = arrays.filled_by(width => (u32(1) << width) - 1)

spec fn word_start(word: WordIndex) -> Int { 4 * Int(word % 8) + 2 * Int(word / 8) }

inline fn words_for(plan: Unpacking, bytes: [u8], start: Size) -> Words {
  claim start + padding <= bytes.size
  claim every lane in 0..16 {
    result[lane] == bytes.load_le32(start + word_start(plan.word[lane]))
  }

  source = bytes[start..start + padding]
  var words = [u32(0); 16]
  for i in 0..8 { words[i] = source.load_le32(4 * i) }
  for i in 0..8 { words[8 + i] = source.load_le32(2 + 4 * i) }
  lanes.words(lane => words[Int(plan.word[lane])])
}

// Reads differences. The lanes of a quarter whose parts aren't stored mean nothing.
pub inline fn differences(bytes: [u8], start: Size, width: Width, pairs: Pairs) -> Differences {
  claim result.are_stored(bytes, start, width, pairs)

  if width > max_narrow_width {
    hint.cold_path()
    return wide_differences(bytes, start, width, pairs)
  }

  plan = unpackings[pairs][width]
  words = words_for(plan, bytes, start)
  mask = field_masks[width]
  proof words_have_pairs(bytes, start, width, pairs, words)
  prove mask == (1 << width) - 1
  Differences {
    rise: lanes.words(lane => (words[lane] >> Int(plan.rise_shift[lane])) & mask),
    fall: lanes.words(lane => (words[lane] >> Int(plan.fall_shift[lane])) & mask),
  }
}

const pair_indexes: [Words; 17] =
  arrays.filled_by(pairs => lanes.words(lane => u32(pair_index(pairs, lane))))

simd fn wide_differences(bytes: [u8], start: Size, width: Width, pairs: Pairs) -> Differences {
  claim result.are_stored(bytes, start, width, pairs)

  hint.no_inline()
  simd512.enable()
  indexes = pair_indexes[pairs]
  proof tables_are_right(pairs, 0)
  if width > 16 {
    var found = Differences { rise: [0; 16], fall: [0; 16] }
    for lane in 0..16 {
      (found.rise[lane], found.fall[lane]) = pair(bytes, start, width, Int(indexes[lane]))
    }

    return found
  }

  // A pair still fits in a lane, and is in two words at most.
  source = bytes[start..start + padding]
  words = lanes.words(lane => source.load_le32(4 * lane))
  next = lanes.words(lane => words[(lane + 1) & 15] <<% 1)
  both = lanes.words(lane => {
    position = indexes[lane] * u32(2 * width)
    (word, before) = (Int((position >> 5) & 15), Int(position & 31))
    (words[word] >> before) | (next[word] <<% (31 - before))
  })

  prove every lane in 0..16 {
    has_pair_at(both[lane], 0, bytes, start, width, pair_index(pairs, lane))
  } by {
    pair_of_two_words(bytes, start, width, pair_index(pairs, lane), both[lane])
  }

  mask = (u32(1) << width) - 1
  Differences {
    rise: lanes.words(lane => both[lane] & mask),
    fall: lanes.words(lane => (both[lane] >> width) & mask),
  }
}

// Writes differences that fit the width, and returns where they end.
pub inline fn Differences.put(
  self,
  edit out: [u8],
  start: Size,
  width: Width,
  pairs: Pairs,
) -> Size {
  proved require @fit(width), start <= out.size

  claim if pairs != of_quarters or @are_of_quarters() { @are_stored(out, start, width, pairs) }
  claim result == start + size_of(pairs, width) and result <= out.size
  claim is_kept(old out, out, start)

  if pairs == of_quarters { return @put_groups(edit out, start, width, 4, 1) }
  @put_groups(edit out, start, width, 1, pairs)
}

// Takes the pair from every `step`th lane, and writes those groups of four that are in the set.
inline fn Differences.put_groups(
  self,
  edit out: [u8],
  start: Size,
  width: Width,
  step: Int,
  set: QuarterSet,
) -> Size {
  proved require @fit(width), start <= out.size, step == 1 or (step == 4 and set == 1)

  claim @has_groups(out, start, width, step, set, 4)
  claim result == start + width * rank(set, 4) and result <= out.size
  claim is_kept(old out, out, start)

  if width > max_narrow_width { return @put_wide_groups(edit out, start, width, step, set) }

  // A group fits in one store. One that isn't wanted is overwritten.
  groups = @narrow_groups(width, step)
  var at = start
  for group in 0..4 / step {
    invariant at == start + width * rank(set, group)
      and at <= out.size
      and is_kept(old out, out, start)

    // Each store may run past its own group, but never touches an earlier one.
    invariant @has_groups(out, start, width, step, set, group)

    spec before = out
    out.store_le64(at, groups[group])
    proof fields_of_word(out, at, width)
    proof @add_group(before, out, start, width, step, set, group)
    at += width * ((set >> group) & 1)
  }

  at
}

inline fn Differences.narrow_groups(self, width: Width, step: Int) -> [u64; 4] {
  proved require @fit(width), width <= max_narrow_width, step == 1 or step == 4

  claim every group in 0..4 / step, index in 0..8 {
    bits_of(result[group], index * width, width) == @nth(step, group, index)
  }

  var one = [u16(0); 16]
  for lane in 0..16 {
    one[lane] = u16(u32(u8(@rise[lane])) | (u32(u8(@fall[lane])) << width))
  }

  two = lanes.words(lane => u32(one[lane]) | (u32(one[lane ^ step]) << (2 * width)))
  var groups = [u64(0); 4]
  for group in 0..4 / step {
    invariant every done in 0..group, index in 0..8 {
      bits_of(groups[done], index * width, width) == @nth(step, done, index)
    }

    first = 4 * step * group
    groups[group] = u64(two[first]) | (u64(two[first + 2 * step]) << (4 * width))
    spec (a, b, c, d) = (first, first + step, first + 2 * step, first + 3 * step)
    prove a ^ step == b and c ^ step == d
    proof eight_fields(
      [@rise[a], @fall[a], @rise[b], @fall[b], @rise[c], @fall[c], @rise[d], @fall[d]],
      width,
      groups[group],
    )
  }

  groups
}

fn Differences.put_wide_groups(
  self,
  edit out: [u8],
  start: Size,
  width: Width,
  step: Int,
  set: QuarterSet,
) -> Size {
  proved require @fit(width), start <= out.size, step == 1 or (step == 4 and set == 1)

  claim @has_groups(out, start, width, step, set, 4)
  claim result == start + width * rank(set, 4) and result <= out.size
  claim is_kept(old out, out, start)

  hint.no_inline()
  var at = start
  for group in 0..4 {
    invariant at == start + width * rank(set, group)
      and at <= out.size
      and is_kept(old out, out, start)

    // Each store may run past its own group, but never touches an earlier one.
    invariant @has_groups(out, start, width, step, set, group)

    spec before = out
    if (set >> group) & 1 == 0 { continue }
    at = put_fields(edit out, at, width, 8, index => {
      lane = (4 * group + index / 2) * step
      if index % 2 == 0 { @rise[lane] } else { @fall[lane] }
    })

    proof @add_group(before, out, start, width, step, set, group)
  }

  at
}

pub type Nibble = u32 where it < 16

// A nibble is stored as a pair of fields of two bits.
pub spec fn as_pairs(row: Words) -> Differences {
  claim every lane in 0..16 {
    result.rise[lane] == row[lane] & 3 and result.fall[lane] == (row[lane] >> 2) & 3
  }

  Differences {
    rise: lanes.words(lane => row[lane] & 3),
    fall: lanes.words(lane => (row[lane] >> 2) & 3),
  }
}

// Reads four bits for each part of some quarters. They're the low bits of each lane.
pub inline fn nibbles(bytes: [u8], start: Size, set: QuarterSet) -> Words {
  claim as_pairs(result).are_stored(bytes, start, 2, set)

  plan = unpackings[set][2]
  words = words_for(plan, bytes, start)
  proof words_have_pairs(bytes, start, 2, set, words)
  lanes.words(lane => words[lane] >> Int(plan.rise_shift[lane]))
}

// Writes what `nibbles` reads, and returns where they end.
pub inline fn put_nibbles(edit out: [u8], start: Size, row: [Nibble; 16], set: QuarterSet) -> Size {
  proved require start <= out.size

  claim as_pairs(row).are_stored(out, start, 2, set)
  claim result == start + size_of(set, 2) and result <= out.size
  claim is_kept(old out, out, start)

  one = lanes.words(lane => row[lane] << (4 * (lane % 4)))
  two = lanes.words(lane => one[lane] | one[lane ^ 1])
  var groups = [u16(0); 16], at = start
  for lane in 0..16 { groups[lane] = u16(two[lane] | two[lane ^ 2]) }
  for group in 0..4 {
    spec before = out
    spec first = 4 * group
    prove groups[first]
      == row[first] | (row[first + 1] << 4) | (row[first + 2] << 8) | (row[first + 3] << 12)
    out.store_le16(at, groups[4 * group])
    proof four_nibbles(out, at, row, group)
    proof as_pairs(row).add_group(before, out, start, 2, 1, set, group)
    at += 2 * ((set >> group) & 1)
  }

  at
}
