import random

test "a field of any width reads back" {
  for width in 1..max_field {
    value = (u64(1) << (width - 1)) | 1
    var bytes = List.filled(17 * 8 + padding, u8(0xff))
    expect put_fields(edit bytes, 3, width, 17, index => value - u64(index % 2))
      == 3 + (17 * width).ceil_div(8)
    for index in 0..17 {
      expect field(bytes, 3, width, index) == value - u64(index % 2)
    }
  }
}

fn expect_read_back(rng_seed: u8, width: Width, pairs: Pairs, stored_lanes: [Lane]) {
  var rng = random.new(rng_seed)
  written = Differences {
    rise: lanes.words(_ => u32(rng.below(1 << width))),
    fall: lanes.words(_ => u32(rng.below(1 << width))),
  }

  var bytes = List.filled(1 + 4 * width + padding, u8(0xff))
  expect written.put(edit bytes, 1, width, pairs) == 1 + stored_lanes.size / 4 * width
  unpacked = differences(bytes, 1, width, pairs)
  for index, lane in stored_lanes {
    expected = (written.rise[lane], written.fall[lane])
    expect (unpacked.rise[lane], unpacked.fall[lane]) == expected
    expect pair(bytes, 1, width, index) == expected
  }
}

test "differences of every width read back, in lanes and one at a time" (
  seed: u8,
  set: QuarterSet,
) {
  stored_lanes = List<Lane>.filled_by(16, lane => lane).filter(lane => (set >> (lane / 4)) & 1 != 0)
  for width in 0..=32 {
    expect_read_back(seed, width, of_quarters, [0, 4, 8, 12])
    expect_read_back(seed, width, set, stored_lanes)
  }
}
