import random

// Returns cells whose values are within 2^width of each other, and have few or many gaps.
fn noisy_tile(seed: u16, width: Width) -> Cells {
  var rng = random.new(seed), values = [[i32(0); 16]; 4], missing: CellMask = 0
  gap_share = [0.0, 0.0, 0.1, 0.9][rng.below(4)]
  flat_quarter = rng.below(8)
  for cell in 0..4 {
    for lane in 0..16 {
      rise = if lane / 4 == flat_quarter { 0 } else { rng.below(1 << width) }
      values[cell][lane] = i32(i32.min_value() + rise)
      missing |= u64(rng.chance(gap_share)) << (16 * cell + lane)
    }
  }

  Cells { values, missing }
}

fn cell_of(cells: Cells, lane: Lane, cell: Quarter) -> i32? {
  if has(lanes.lanes_of(cells.missing, cell), lane) { none } else { cells.values[cell][lane] }
}

fn mixed(squares: Squares) -> Mask { squares.passing(bounds => not bounds.is_uniform()) }

test "a tile reads back, in lanes and a cell at a time" (seed: u16, width: Width) {
  cells = noisy_tile(seed, width)
  var bytes = List.filled(max_record_size + fields.padding, u8(0xff))
  (bounds, end) = put_tile(edit bytes, 0, cells)
  expect (end == 0) == bounds.is_uniform()
  if bounds.is_uniform() { return }

  record = Record.open(bytes[..end + fields.padding], Square { bounds, end }, tile_level)
  quarters = record.quarters(tile_level)
  parts = record.parts(tile_level, quarters, mixed(quarters))
  expect parts == cells.parts() and quarters == parts.quarters()

  unpacked = record.cells(parts, mixed(parts))
  for lane in 0..16 {
    expect record.part(tile_level, lane) == parts.at(lane)
    for cell in 0..4 {
      expect cell_of(unpacked, lane, cell) == cell_of(cells, lane, cell)
      expect record.cell(lane, cell) == cell_of(cells, lane, cell)
    }
  }
}

test "a larger square's parts read back" (seed: u16, width: Width, sizes: [u32; 16]) {
  parts = noisy_tile(seed, width).parts()
  var offsets: [Size; 17] = [0; 17], bytes = List.filled(max_record_size + fields.padding, u8(0xff))
  for lane, size in sizes { offsets[lane + 1] = offsets[lane] + size }
  (bounds, end) = put_record(edit bytes, parts, offsets)
  if bounds.is_uniform() { return }

  record = Record.open(bytes, Square { bounds, end }, 5)
  expect record.parts(5, record.quarters(5), mixed(parts.quarters())) == parts
  for lane in 0..16 {
    expect record.offsets().square(lane, record.part(5, lane))
      == Square { bounds: parts.at(lane), start: end + offsets[lane], end: end + offsets[lane + 1] }
  }
}

test "what's stored for a square that's left closed has no effect" (seed: u16, width: Width) {
  var bytes = List.filled(max_record_size + fields.padding, u8(0))
  (bounds, end) = put_tile(edit bytes, 0, Cells { ..noisy_tile(seed, width), missing: 0 })
  if bounds.is_uniform() { return }

  record = Record.open(bytes, Square { bounds, end }, tile_level)
  quarters = record.quarters(tile_level)
  expect record.parts(tile_level, quarters, 0) == quarters
  for row in record.cells(quarters, 0).values {
    for lane, value in row {
      expect value == quarters.low[lane] or value == quarters.high[lane]
    }
  }
}
