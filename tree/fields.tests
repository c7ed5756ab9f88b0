import random

test "a field of any width reads back" {
  for width in 1..max_field {
    value = (u64(1) << (width - 1)) | 1
    var bytes = List.filled(17 * 8 + padding, u8(0xff))
    expect put_fields(edit bytes, 3, width, 17, index => value - u64(index % 2))
      == 3 + (17 * width).ceil_div(8)
    for index in 0..17 {
      expect field(bytes, 3, width, index) == value - u64(index % 2)
    }
  }
}

test "differences of every width read back, in lanes and one at a time" (seed: u8) {
  var rng = random.new(seed)
  pairs = each(Pairs.all)
  step = pairs.lanes_each
  for width in 0..=32 {
    numbers = List.filled_by(32 / step, _ => u32(rng.below(1 << width)))
    written = Differences {
      rise: lanes.words(lane => numbers[2 * (lane / step)]),
      fall: lanes.words(lane => numbers[2 * (lane / step) + 1]),
    }

    var bytes = List.filled(1 + 4 * width + padding, u8(0xff))
    expect written.put(edit bytes, 1, width, pairs) == 1 + 4 / step * width
    expect differences(bytes, 1, width, pairs) == written
    for index, number in numbers { expect field(bytes, 1, width, index) == number }
  }
}
