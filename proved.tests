// The round trips are proved for calls that return, and only say something when `tree` has the
// bytes. These tests show that it can, and that they do return then.
import random
import ./tree/fields { Width, padding }
import ./tree/records { max_record_size }

// Returns a tile whose parts each have one value on their first diagonal, and one on their second.
fn crossed_tile(seed: u16, width: Width) -> Cells {
  var rng = random.new(seed)
  row = lanes.values(_ => i32(i32.min_value() + rng.below(1 << width)))
  other = lanes.values(_ => i32(i32.min_value() + rng.below(1 << width)))
  Cells {
    values: [row, other, other, row],
    missing: if seed % 2 == 0 { 0 } else { u64(seed) << 9 },
  }
}

fn in_a_tree(bytes: [u8]) -> List<u8> { concat([[1, 2, 3], bytes, [u8(0xff); padding]]) }

test "a tile is read from a copy of its bytes" (
  seed: u16,
  width: Width,
  lane: Lane,
  cell: Quarter,
) {
  cells = crossed_tile(seed, width)
  var out = List.filled(max_record_size, u8(0))
  (_, end) = records.put_tile(edit out, 0, cells)
  parts = cells.parts()
  open_quarters = parts.quarters().passing(quarter => not quarter.is_uniform())
  open_parts = parts.passing(part => not part.is_uniform())
  tree = in_a_tree(out[..end])
  expect cell_reads_back(edit out, 0, cells, tree, 3, lane, cell, open_quarters, open_parts)
}

test "a larger square's record is read from a copy of its bytes" (
  seed: u16,
  width: Width,
  lane: Lane,
) {
  parts = crossed_tile(seed, width).parts()
  var out = List.filled(max_record_size, u8(0)), offsets: [Size; 17] = [0; 17]
  for i in 0..17 { offsets[i] = i * Int(seed) }
  (_, size) = records.put_record(edit out, parts, offsets)
  tree = in_a_tree(out[..size])
  expect part_reads_back(edit out, parts, offsets, tree, 3, 5, lane)
}
