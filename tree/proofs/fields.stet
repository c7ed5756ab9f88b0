// How loads and stores of whole words relate to the fields that are in them.
part of fields

// A shift and a mask take a field out of a word that was loaded.
proof fn field_of_load(bytes: [u8], at: Int, shift: Int, width: Int) {
  require 0 <= at, at + 8 <= bytes.size, 0 <= shift < 64, 0 <= width < 64, shift + width <= 64

  claim number_at(bytes, 8 * at + shift, width) == bits_of(bytes.load_le64(at), shift, width)

  low_bits.field_is_number(bytes.load_le64(at), bytes, 8 * at, shift, width)
}

// This says what `field_of_load` does, for a load of any size up to eight bytes.
proof fn field_of_word(word: u64, size: Int, bytes: [u8], at: Int, shift: Int, width: Int) {
  require 0 <= at,
    at + size <= bytes.size,
    size <= 8,
    every k in 0..size { byte_of(word, k) == bytes[at + k] }
  require 0 <= shift < 64, 0 <= width < 64, shift + width <= 8 * size

  claim number_at(bytes, 8 * at + shift, width) == bits_of(word, shift, width)

  low_bits.field_is_number(word, bytes, 8 * at, shift, width)
}

spec fn bits_of(word: u64, shift: Int, width: Int) -> u64 {
  require 0 <= shift < 64, 0 <= width < 64

  (word >> shift) & ((u64(1) <<% width) -% 1)
}

// A field that's twice as wide has a pair.
proof fn halves(bytes: [u8], position: Int, width: Int, both: u64) {
  require 0 <= width <= 32, both == number_at(bytes, position, 2 * width)

  claim number_at(bytes, position, width) == bits_of(both, 0, width)
  claim number_at(bytes, position + width, width) == both >> width

  low_bits.number_splits(bytes, position, width, width)
  (low, high) = (number_at(bytes, position, width), number_at(bytes, position + width, width))
  prove both == low + (1 << width) * high
  prove both / (1 << width) == high and both % (1 << width) == low
}

// A store keeps the bits that come before the new ones, and puts a field after them.
proof fn store_appends(
  before: [u8],
  after: [u8],
  at: Int,
  waiting: u64,
  count: Int,
  value: u64,
  width: Int,
) {
  require 0 <= at, at + 8 <= after.size, after.size == before.size, after[..at] == before[..at]
  require 0 <= count < 8, 0 <= width < max_field, value < 1 << width
  require waiting == number_at(before, 8 * at, count)
  require after.load_le64(at) == waiting | (value <<% count)

  claim every position in 0..8 * at + count { bit_at(after, position) == bit_at(before, position) }
  claim number_at(after, 8 * at + count, width) == value
  claim number_at(after, 8 * at + ((count + width) & 56), (count + width) & 7)
    == after.load_le64(at) >> ((count + width) & 56)

  word = after.load_le64(at)
  total = count + width
  prove waiting < 1 << count
  prove bits_of(word, 0, count) == waiting
  prove bits_of(word, count, width) == value
  field_of_load(after, at, 0, count)
  field_of_load(after, at, count, width)
  field_of_load(after, at, total & 56, total & 7)
  same_number_has_same_bits(after, before, 8 * at, count)
}

proof fn same_bits_keep_fields(before: [u8], after: [u8], start: Int, width: Int, count: Int) {
  require 0 <= start, 0 <= width
  require every i in 0..8 * start + count * width { bit_at(after, i) == bit_at(before, i) }

  claim every index in 0..count {
    stored(after, start, width, index) == stored(before, start, width, index)
  }
}

proof fn same_number_has_same_bits(a: [u8], b: [u8], position: Int, width: Int) {
  require number_at(a, position, width) == number_at(b, position, width)
  decreases width

  claim every i in position..position + width { bit_at(a, i) == bit_at(b, i) }

  if width > 0 { same_number_has_same_bits(a, b, position + 1, width - 1) }
}

// Fields that are copied read as they did. Eight of them take as many bytes as one has bits.
pub proof fn copied_fields(from: [u8], start: Int, to: [u8], at: Int, width: Int, size: Int) {
  require 0 <= width, has_copy(from, start, to, at, size)

  claim every index in 0..128 {
    if (index + 1) * width <= 8 * size {
      stored(to, at, width, index) == stored(from, start, width, index)
    }
  }

  prove every index in 0..128 {
    if (index + 1) * width <= 8 * size {
      stored(to, at, width, index) == stored(from, start, width, index)
    }
  } by {
    if (index + 1) * width <= 8 * size {
      low_bits.same_bits_give_same_number(
        to,
        8 * at + index * width,
        from,
        8 * start + index * width,
        width,
      )
    }
  }
}

pub proof fn copied_pairs(from: [u8], start: Int, to: [u8], at: Int, width: Width, pairs: Pairs) {
  require has_copy(from, start, to, at, size_of(pairs, width))

  claim every lane in 0..16 {
    index = 2 * pair_index(pairs, lane)
    if has_pair(pairs, lane) {
      stored(to, at, width, index) == stored(from, start, width, index)
        and stored(to, at, width, index + 1) == stored(from, start, width, index + 1)
    }
  } by {
    index = 2 * pair_index(pairs, lane)
    copied_fields(from, start, to, at, width, size_of(pairs, width))
    if has_pair(pairs, lane) and pairs != of_quarters { prove index + 2 <= 8 * rank(pairs, 4) }
  }
}

// Returns one of the eight fields of a group, whose pairs are from every `step`th lane.
spec fn Differences.nth(self, step: Int, group: Int, index: Int) -> u32 {
  lane = ((4 * group + index / 2) * step).floor_mod(16)
  if index % 2 == 0 { @rise[lane] } else { @fall[lane] }
}

// Whether those of the first few groups that are in the set are stored one after another.
spec fn Differences.has_groups(
  self,
  bytes: [u8],
  start: Int,
  width: Int,
  step: Int,
  set: QuarterSet,
  count: Int,
) -> Bool {
  every group in 0..min(count, 4), index in 0..8 {
    if is_in(set, group) {
      stored(bytes, start, width, 8 * rank(set, group) + index) == @nth(step, group, index)
    }
  }
}

// Writing a group, or rubbish in place of one that isn't wanted, keeps those before it.
proof fn Differences.add_group(
  self,
  before: [u8],
  after: [u8],
  start: Int,
  width: Width,
  step: Int,
  set: QuarterSet,
  group: Int,
) {
  require 0 <= group < 4, @has_groups(before, start, width, step, set, group)
  require has_copy(before, start, after, start, width * rank(set, group))
  require if is_in(set, group) {
    every index in 0..8 {
      stored(after, start + width * rank(set, group), width, index) == @nth(step, group, index)
    }
  }

  claim @has_groups(after, start, width, step, set, group + 1)

  count = rank(set, group)
  copied_fields(before, start, after, start, width, width * count)
}

// The first eight fields are all in the first word, if they're narrow.
proof fn fields_of_word(bytes: [u8], at: Int, width: Int) {
  require 0 <= at, at + 8 <= bytes.size, 0 <= width <= max_narrow_width

  claim every index in 0..8 {
    stored(bytes, at, width, index) == bits_of(bytes.load_le64(at), index * width, width)
  } by {
    field_of_load(bytes, at, index * width, width)
  }
}

// Joining fields in twos, three times over, puts each in its place.
proof fn eight_fields(values: [u32; 8], width: Int, word: u64) {
  require 0 <= width <= max_narrow_width, every value in values { value < 1 << width }
  require word == joined(
    joined(joined(values[0], values[1], width), joined(values[2], values[3], width), 2 * width),
    joined(joined(values[4], values[5], width), joined(values[6], values[7], width), 2 * width),
    4 * width,
  )

  claim every index in 0..8 { bits_of(word, index * width, width) == values[index] } by {
    cases index
  }
}

spec fn joined(low: u64, high: u64, width: Int) -> u64 {
  require 0 <= width < 64

  low | (high <<% width)
}

proof fn four_nibbles(bytes: [u8], at: Int, row: [Nibble; 16], group: Int) {
  require 0 <= at, at + 2 <= bytes.size, 0 <= group < 4
  require bytes.load_le16(at)
    == row[4 * group]
      | (row[4 * group + 1] << 4)
      | (row[4 * group + 2] << 8)
      | (row[4 * group + 3] << 12)

  claim every index in 0..8 {
    stored(bytes, at, 2, index) == as_pairs(row).nth(1, group, index)
  }
}

// Whether a lane's entries in the tables say where its pair is.
fn has_right_entries(pairs: Pairs, width: Int, lane: Lane) -> Bool {
  require 0 <= width <= max_narrow_width

  plan = unpackings[pairs][width]
  word = Int(plan.word[lane])
  shift = Int(plan.rise_shift[lane])
  pair_indexes[pairs][lane] == pair_index(pairs, lane)
    and 32 * (word % 8) + 16 * (word / 8) + shift == 2 * pair_index(pairs, lane) * width
    and shift < 16
    and plan.fall_shift[lane] == shift + width
}

fn has_right_tables() -> Bool {
  claim if result {
    every pairs in 0..17, width in 0..9, lane in 0..16 { has_right_entries(pairs, width, lane) }
  }

  for pairs in 0..17 {
    for width in 0..9 {
      for lane in 0..16 {
        if not has_right_entries(pairs, width, lane) { return false }
      }
    }
  }

  true
}

// The build works this out, since a proof can't follow the loops that fill the tables.
const are_tables_right: Bool = has_right_tables()

proof fn tables_are_right(pairs: Pairs, width: Int) {
  require 0 <= width <= max_narrow_width

  claim every lane in 0..16 { has_right_entries(pairs, width, lane) }

  prove are_tables_right
}

// Whether a word has one of the stored pairs, this far along it.
spec fn has_pair_at(
  word: u32,
  shift: Int,
  bytes: [u8],
  start: Int,
  width: Int,
  index: Int,
) -> Bool {
  0 <= shift
    and 0 <= width
    and shift + 2 * width <= 32
    and bits_of(word, shift, width) == stored(bytes, start, width, 2 * index)
    and bits_of(word, shift + width, width) == stored(bytes, start, width, 2 * index + 1)
}

proof fn pair_of_one_word(bytes: [u8], start: Int, width: Int, index: Int, at: Int, shift: Int) {
  require 0 <= at, at + 4 <= bytes.size, 0 <= shift, 0 <= width, shift + 2 * width <= 32
  require 8 * at + shift == 8 * start + 2 * index * width

  claim has_pair_at(bytes.load_le32(at), shift, bytes, start, width, index)

  field_of_word(bytes.load_le32(at), 4, bytes, at, shift, width)
  field_of_word(bytes.load_le32(at), 4, bytes, at, shift + width, width)
}

proof fn words_have_pairs(bytes: [u8], start: Size, width: Int, pairs: Pairs, words: Words) {
  require 0 <= width <= max_narrow_width, start + padding <= bytes.size
  require every lane in 0..16 {
    words[lane] == bytes.load_le32(start + word_start(unpackings[pairs][width].word[lane]))
  }

  claim every lane in 0..16 {
    plan = unpackings[pairs][width]
    plan.fall_shift[lane] == plan.rise_shift[lane] + width
      and has_pair_at(
        words[lane],
        plan.rise_shift[lane],
        bytes,
        start,
        width,
        pair_index(pairs, lane),
      )
  } by {
    plan = unpackings[pairs][width]
    at = start + word_start(plan.word[lane])
    tables_are_right(pairs, width)
    pair_of_one_word(bytes, start, width, pair_index(pairs, lane), at, plan.rise_shift[lane])
  }
}

// A pair that begins in one word ends in that one or the next. After the last comes the first, but
// a pair that begins in the last word ends there.
proof fn pair_of_two_words(bytes: [u8], start: Size, width: Int, index: Lane, both: u32) {
  spec position = 2 * index * width
  spec (word, before) = (position / 32, position % 32)

  require 0 <= width <= 16, start + padding <= bytes.size, 0 <= position <= 480
  require both
    == (bytes.load_le32(start + 4 * word) >> before)
      | ((bytes.load_le32(start + 4 * ((word + 1) % 16)) <<% 1) <<% (31 - before))

  claim has_pair_at(both, 0, bytes, start, width, index)

  at = start + 4 * word
  if before == 0 {
    pair_of_one_word(bytes, start, width, index, at, 0)
  } else {
    two = bytes.load_le64(at)
    prove two == u64(bytes.load_le32(at)) | (u64(bytes.load_le32(at + 4)) << 32)
    prove both == u32.wrap(two >> before)
    prove bits_of(both, 0, width) == bits_of(two, before, width)
    prove bits_of(both, width, width) == bits_of(two, before + width, width)
    field_of_load(bytes, at, before, width)
    field_of_load(bytes, at, before + width, width)
  }
}
