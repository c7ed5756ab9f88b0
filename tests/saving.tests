import crc
import gridtree { Area, Grid, Range }
import random
import ./samples { Plain, Recipe }

fn with_checksum(contents: [u8]) -> List<u8> {
  concat([contents, crc.crc32(0, contents).le_bytes()])
}

// Returns a file that follows the description in saved.stet, whatever it's given.
fn file(
  width: u32,
  height: u32,
  low: i32,
  high: i32,
  gaps: u8,
  bits: u64,
  squares: [u8],
) -> List<u8> {
  var out = concat(["K2RG", [1], width.le_bytes(), height.le_bytes()])
  out.put_le32(u32.wrap(low))
  out.put_le32(u32.wrap(high))
  out.push(gaps)
  out.put_le64(bits)
  with_checksum(concat([out, squares]))
}

// Packs runs of fields, each a width and some values, one bit at a time.
fn packed_fields(runs: [(Int, List<Int>)]) -> List<u8> {
  bits = runs.flat_map(((width, values)) => {
    values.flat_map(value => List.filled_by(width, i => (value >> i) & 1))
  })

  var bytes = List.filled(bits.size.ceil_div(8), u8(0))
  for i, bit in bits { bytes[i / 8] |= u8(bit << (i % 8)) }
  bytes
}

// If this fails, grids that people have saved will no longer load.
test "the format, worked by hand" {
  grid = Grid.new(5, 2, [11, 17, 12, 12, 20, 10, 13, 12, 12, none])

  squares = packed_fields([
    // The first four cells: the low is in cell 2 and the high in 1, and then come cells 3 and 0.
    (2, [2, 1]),
    (3, [3, 1]),

    // The left square of level 2 goes from 10 to 17. So does its first quarter, the second is all
    // 12, and two are fillers.
    (3, [0, 0, 2, 5, 0, 7, 0, 7]),

    // The last column has one value, so it needs only flags, at level 1 and again at level 2.
    (4, [0b0100, 0b0001, 0b0000]),

    // The root goes from 10 to 20. These are its flags, its quarters' bounds, and their ends.
    (4, [0b0010, 0b0000]),
    (4, [0, 3, 10, 0, 0, 10, 0, 10]),
    (7, [34, 46, 46]),
  ])

  bytes = file(5, 2, 10, 20, 1, 107, squares)
  expect grid.to_bytes() == bytes
  expect Grid.from_bytes(bytes).cells() == grid.cells()
}

test "a saved grid loads as it was" (recipe: Recipe) {
  plain = recipe.plain()
  bytes = plain.packed().to_bytes()
  loaded = Grid.from_bytes(bytes)
  expect Plain { width: loaded.width(), height: loaded.height(), cells: loaded.cells() } == plain
  expect loaded.to_bytes() == bytes and bytes.size == loaded.packed_size() + 34
  expect Grid.from_trusted_bytes(bytes).cells() == plain.cells
}

fn sample_file() -> List<u8> {
  Grid.build(11, 9, (x, y) => if x + y == 6 { none } else { i32(x * y / 4 - 3) }).to_bytes()
}

test "a file that's cut short, extended or has any bit flipped is refused" {
  bytes = sample_file()
  expect Grid.from_bytes(bytes) succeeds
  expect Grid.from_bytes(concat([bytes, [0]])) fails :bad_checksum
  for size in 4..bytes.size { expect Grid.from_bytes(bytes[..size]) fails :truncated }
  for bit in 0..8 * bytes.size {
    var damaged = copy bytes
    damaged[bit / 8] ^= u8(1) << (bit % 8)
    expect Grid.from_bytes(damaged) fails _
    expect Grid.from_trusted_bytes(damaged) fails _
  }
}

test "a refusal says what's wrong" {
  expect Grid.from_bytes("") fails :not_a_grid
  expect Grid.from_bytes("GRIB and more") fails :not_a_grid
  expect Grid.from_bytes(concat(["K2RG", [2]])) fails :unknown_version(2)
  expect Grid.from_bytes(file(1, 1, 5, 5, 0, u64.max_value(), [])) fails :truncated
}

test "a header that describes no grid is refused, even with the right checksum" {
  bytes = each(
    file(0x8000_0001, 1, 5, 5, 0, 0, []),  // It's too wide.
    file(1, 1, 5, 6, 0, 0, []),            // One cell has two values.
    file(4, 4, 5, 6, 0, 0, []),            // It needs quarters, and has none.
    file(4, 4, 6, 5, 0, 0, []),            // Its cells are neither present nor missing.
    file(0, 4, 5, 5, 0, 0, []),            // It has a value, but no cells.
    file(4, 4, 5, 5, 2, 0, []),
    file(4, 4, 5, 5, 0, 8, [0]),
    file(4, 4, 5, 5, 0, 0, [0]),
  )

  expect Grid.from_bytes(bytes) fails :inconsistent
}

// Some changes just make another grid. The danger is one whose bounds hide cells from a search.
fn expect_refused_or_truthful(forged: [u8]) {
  grid = Grid.from_bytes(forged) catch _ { return }
  window = Area { x: 0, y: 0, width: min(grid.width(), 32), height: min(grid.height(), 32) }
  cells = grid.cells(window)
  values = cells.filter_map(cell => cell)
  expect grid.extremes(window)?.low == values.min() and grid.extremes(window)?.high == values.max()
  expect grid.count(Range.at_least(i32.min_value()), window) == values.size
  if values.get(values.size / 2) is some(middle) {
    expect grid.count(Range.above(middle), window) == values.count(value => value > middle)
  }
}

test "a flipped bit under a mended checksum can't make a grid that lies" {
  bytes = sample_file()
  for bit in 0..8 * (bytes.size - 4) {
    var contents = copy bytes[..bytes.size - 4]
    contents[bit / 8] ^= u8(1) << (bit % 8)
    expect_refused_or_truthful(with_checksum(contents))
  }
}

test "nor can random bytes under a mended checksum" (recipe: Recipe, seed: u16) {
  bytes = recipe.plain().packed().to_bytes()
  var rng = random.new(seed)
  for _ in 0..10 {
    var contents = copy bytes[..bytes.size - 4]
    for _ in 0..=rng.below(3) { contents[rng.below(contents.size)] = u8(rng.below(256)) }
    expect_refused_or_truthful(with_checksum(contents))
  }
}

test "the largest grid is queried without being expanded" {
  side = gridtree.max_side
  grid = Grid.from_bytes(file(u32(side), u32(side), 5, 5, 0, 0, []))
  other = Grid.from_bytes(file(u32(side), u32(side), 9, 9, 0, 0, []))
  expect grid.get(side - 1, side - 1) == 5
  expect grid.count(Range.above(4)) == 1 << 62
  expect grid.cells(Area { x: side - 2, y: side - 1, width: 2, height: 1 }) == [5, 5]
  expect grid.compare(other, 3).differing.areas == [Area { x: 0, y: 0, width: side, height: side }]
}
