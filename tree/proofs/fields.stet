// How loads and stores of whole words relate to the fields that are in them.
part of fields

// A shift and a mask take a field out of a word that was loaded.
proof fn field_of_load(bytes: [u8], at: Int, shift: Int, width: Int) {
  require 0 <= at, at + 8 <= bytes.size, 0 <= shift < 64, 0 <= width < 64, shift + width <= 64

  claim number_at(bytes, 8 * at + shift, width) == bits_of(bytes.load_le64(at), shift, width)

  low_bits.load_matches(bytes, at)
  low_bits.field_is_number(bytes.load_le64(at), bytes, 8 * at, shift, width)
}

spec fn bits_of(word: u64, shift: Int, width: Int) -> u64 {
  require 0 <= shift < 64, 0 <= width < 64

  (word >> shift) & ((u64(1) <<% width) -% 1)
}

// A field that's twice as wide has a pair.
proof fn halves(bytes: [u8], position: Int, width: Int, both: u64) {
  require 0 <= width <= 32, both == number_at(bytes, position, 2 * width)

  claim number_at(bytes, position, width) == bits_of(both, 0, width)
  claim number_at(bytes, position + width, width) == both >> width

  low_bits.number_splits(bytes, position, width, width)
  (low, high) = (number_at(bytes, position, width), number_at(bytes, position + width, width))
  prove both == low + (1 << width) * high
  prove both / (1 << width) == high and both % (1 << width) == low
}

// A store keeps the bits that come before the new ones, and puts a field after them.
proof fn store_appends(
  before: [u8],
  after: [u8],
  at: Int,
  waiting: u64,
  count: Int,
  value: u64,
  width: Int,
) {
  require 0 <= at, at + 8 <= after.size, after.size == before.size, after[..at] == before[..at]
  require 0 <= count < 8, 0 <= width < max_field, value < 1 << width
  require waiting == number_at(before, 8 * at, count)
  require after.load_le64(at) == waiting | (value <<% count)

  claim every position in 0..8 * at + count { bit_at(after, position) == bit_at(before, position) }
  claim number_at(after, 8 * at + count, width) == value
  claim number_at(after, 8 * at + ((count + width) & 56), (count + width) & 7)
    == after.load_le64(at) >> ((count + width) & 56)

  word = after.load_le64(at)
  total = count + width
  prove waiting < 1 << count
  prove bits_of(word, 0, count) == waiting
  prove bits_of(word, count, width) == value
  prove bits_of(word, total & 56, total & 7) == word >> (total & 56)
  field_of_load(after, at, 0, count)
  field_of_load(after, at, count, width)
  field_of_load(after, at, total & 56, total & 7)
  same_number_has_same_bits(after, before, 8 * at, count)
}

proof fn same_number_has_same_bits(a: [u8], b: [u8], position: Int, width: Int) {
  require number_at(a, position, width) == number_at(b, position, width)
  decreases width

  claim every i in position..position + width { bit_at(a, i) == bit_at(b, i) }

  if width > 0 { same_number_has_same_bits(a, b, position + 1, width - 1) }
}

// Fields that are copied read as they did. Eight of them take as many bytes as one has bits.
pub proof fn copied_fields(from: [u8], start: Int, to: [u8], at: Int, width: Int, size: Int) {
  require 0 <= width, has_copy(from, start, to, at, size)

  claim every index in 0..128 {
    if (index + 1) * width <= 8 * size {
      stored(to, at, width, index) == stored(from, start, width, index)
    }
  }

  prove every i in 0..8 * size { bit_at(to, 8 * at + i) == bit_at(from, 8 * start + i) }
  prove every index in 0..128 {
    if (index + 1) * width <= 8 * size {
      stored(to, at, width, index) == stored(from, start, width, index)
    }
  } by {
    if (index + 1) * width <= 8 * size {
      prove 0 <= index * width
      low_bits.same_bits_give_same_number(
        to,
        8 * at + index * width,
        from,
        8 * start + index * width,
        width,
      )
    }
  }
}

// Returns one of the eight fields of a group, whose pairs are from every `step`th lane.
spec fn Differences.nth(self, step: Int, group: Int, index: Int) -> u32 {
  lane = ((4 * group + index / 2) * step).floor_mod(16)
  if index % 2 == 0 { @rise[lane] } else { @fall[lane] }
}

// Whether those of the first few groups that are in the set are stored one after another.
spec fn Differences.has_groups(
  self,
  bytes: [u8],
  start: Int,
  width: Int,
  step: Int,
  set: QuarterSet,
  count: Int,
) -> Bool {
  every group in 0..min(count, 4), index in 0..8 {
    if is_in(set, group) {
      stored(bytes, start, width, 8 * rank(set, group) + index) == @nth(step, group, index)
    }
  }
}

// Writing a group, or rubbish in place of one that isn't wanted, keeps those before it.
proof fn Differences.add_group(
  self,
  before: [u8],
  after: [u8],
  start: Int,
  width: Width,
  step: Int,
  set: QuarterSet,
  group: Int,
) {
  require 0 <= group < 4, @has_groups(before, start, width, step, set, group)
  require has_copy(before, start, after, start, width * rank(set, group))
  require if is_in(set, group) {
    every index in 0..8 {
      stored(after, start + width * rank(set, group), width, index) == @nth(step, group, index)
    }
  }

  claim @has_groups(after, start, width, step, set, group + 1)

  count = rank(set, group)
  copied_fields(before, start, after, start, width, width * count)
  prove every index in 0..8 * count {
    stored(after, start, width, index) == stored(before, start, width, index)
  } by {
    prove (index + 1) * width <= 8 * (width * count)
  }

  prove every done in 0..group {
    if is_in(set, done) { rank(set, done) < count }
  }

  prove every index in 0..8 {
    stored(after, start + width * count, width, index)
      == stored(after, start, width, 8 * count + index)
  }
}

// The first eight fields are all in the first word, if they're narrow.
proof fn fields_of_word(bytes: [u8], at: Int, width: Int) {
  require 0 <= at, at + 8 <= bytes.size, 0 <= width <= max_narrow_width

  claim every index in 0..8 {
    stored(bytes, at, width, index) == bits_of(bytes.load_le64(at), index * width, width)
  } by {
    field_of_load(bytes, at, index * width, width)
  }
}

// Joining fields in twos, three times over, puts each in its place.
proof fn eight_fields(values: [u32; 8], width: Int, word: u64) {
  require 0 <= width <= max_narrow_width, every value in values { value < 1 << width }
  require word == joined(
    joined(joined(values[0], values[1], width), joined(values[2], values[3], width), 2 * width),
    joined(joined(values[4], values[5], width), joined(values[6], values[7], width), 2 * width),
    4 * width,
  )

  claim every index in 0..8 { bits_of(word, index * width, width) == values[index] } by {
    cases index
  }
}

spec fn joined(low: u64, high: u64, width: Int) -> u64 {
  require 0 <= width < 64

  low | (high <<% width)
}

// The same holds for a load of fewer bytes.
proof fn field_of_word(word: u64, size: Int, bytes: [u8], at: Int, shift: Int, width: Int) {
  require 0 <= at,
    at + size <= bytes.size,
    size <= 8,
    every k in 0..size { byte_of(word, k) == bytes[at + k] }
  require 0 <= shift < 64, 0 <= width < 64, shift + width <= 8 * size

  claim number_at(bytes, 8 * at + shift, width) == bits_of(word, shift, width)

  prove every i in shift..shift + width { Int(has_bit(word, i)) == bit_at(bytes, 8 * at + i) } by {
    prove (word >> i) & 1 == (byte_of(word, i / 8) >> (i % 8)) & 1 by bits
  }

  low_bits.field_is_number(word, bytes, 8 * at, shift, width)
}

proof fn four_nibbles(bytes: [u8], at: Int, row: [Nibble; 16], group: Int) {
  require 0 <= at, at + 2 <= bytes.size, 0 <= group < 4
  require bytes.load_le16(at)
    == row[4 * group]
      | (row[4 * group + 1] << 4)
      | (row[4 * group + 2] << 8)
      | (row[4 * group + 3] << 12)

  claim every index in 0..8 {
    stored(bytes, at, 2, index) == as_pairs(row).nth(1, group, index)
  } by {
    field_of_word(bytes.load_le16(at), 2, bytes, at, 2 * index, 2)
    cases index
  }
}
