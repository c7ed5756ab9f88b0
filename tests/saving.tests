import gridtree { Area, Grid, Range }
import random
import ./helpers/files {
  checksum_size, contents_of, header_size, with_checksum, with_forged_bit, with_forged_tile,
}
import ./helpers/samples { Large, Patchwork, Plain, Recipe, Texture }
import ./helpers/scanning { points_where }
import ./helpers/version1_writer

type Version = u8 where 1 <= it <= 2

// Returns a file that follows the description in saved.stet, whatever it's given.
fn file(
  version: Version,
  width: u32,
  height: u32,
  low: i32,
  high: i32,
  gaps: u8,
  bits: u64,
  squares: [u8],
) -> List<u8> {
  var out = concat(["K2RG", [version], width.le_bytes(), height.le_bytes()])
  out.put_le32(u32.wrap(low))
  out.put_le32(u32.wrap(high))
  out.push(gaps)
  out.put_le64(bits)
  with_checksum(concat([out, squares]))
}

fn saved_as(version: Version, plain: Plain) -> List<u8> {
  if version == 2 { return plain.packed().to_bytes() }

  (root, squares) = version1_writer.build(plain.width, plain.height, (x, y) => plain.at(x, y))
  (low, high, gaps) = (root.bounds.low, root.bounds.high, u8(root.bounds.has_gaps))
  file(1, u32(plain.width), u32(plain.height), low, high, gaps, u64(root.end), squares)
}

// Packs runs of fields, each a width and some values, one bit at a time.
fn packed_fields(runs: [(Int, List<Int>)]) -> List<u8> {
  bits = runs.flat_map(((width, values)) => {
    values.flat_map(value => List.filled_by(width, i => (value >> i) & 1))
  })

  var bytes = List.filled(bits.size.ceil_div(8), u8(0))
  for i, bit in bits { bytes[i / 8] |= u8(bit << (i % 8)) }
  bytes
}

// If this test or the next fails, grids that people have saved will no longer load.
test "a file is saved in version 2 of the format, as worked by hand" {
  grid = Grid.new(9, 2, [11, 17, 12, 12, 12, 12, 12, 12, 20, 10, 13, 12, 12, 12, 12, 12, 12, none])

  squares = packed_fields([
    // The root goes from 10 to 20. Its first quarter has two tiles, and the rest are copies. These
    // are its header, its gaps, its quarters, its parts and their offsets.
    (8, [0b00_00_1111]),
    (16, [0x2222, 0]),
    (4, [0, 0].repeat(4)),
    (4, [0, 3, 10, 0, 0, 3, 0, 3].repeat(4)),
    (8, [5]),
    (5, [0, 12].list() + [23].repeat(15)),
    (3, [0]),

    // The first tile goes from 10 to 17. Its second quarter is all 12, and the two outside are all
    // 11. The first part's diagonals are 11, 13 and 17, 10, and the last two parts are copies of
    // it. These are its header, quarters, parts, order and cells.
    (8, [0b00_00_0001]),
    (3, [0, 0, 2, 5, 1, 6, 1, 6]),
    (3, [0, 0, 2, 5, 0, 0, 0, 0]),
    (4, [0b0110, 0, 0b0110, 0b0110]),
    (3, [1, 4, 0, 0, 1, 4, 1, 4]),

    // The second tile has one value, so it needs only its header, its gaps and its order.
    (8, [0b00_00_0001]),
    (16, [0, 0, 0b1111, 0]),
    (4, [0, 0, 0, 0]),
  ])

  bytes = file(2, 9, 2, 10, 20, 1, 8 * (37 + 12 + 11), squares)
  expect grid.to_bytes() == bytes
  expect Grid.from_bytes(bytes).cells() == grid.cells()
}

test "a file in version 1 of the format loads as worked by hand" {
  plain = Plain { width: 5, height: 2, cells: [11, 17, 12, 12, 20, 10, 13, 12, 12, none] }

  squares = packed_fields([
    // The first four cells: the low is in cell 2 and the high in 1, and then come cells 3 and 0.
    (2, [2, 1]),
    (3, [3, 1]),

    // The left square of level 2 goes from 10 to 17. So does its first quarter, the second is all
    // 12, and two are fillers.
    (3, [0, 0, 2, 5, 0, 7, 0, 7]),

    // The last column has one value, so it needs only flags, at level 1 and again at level 2.
    (4, [0b0100, 0b0001, 0b0000]),

    // The root goes from 10 to 20. These are its flags, its quarters' bounds, and their ends.
    (4, [0b0010, 0b0000]),
    (4, [0, 3, 10, 0, 0, 10, 0, 10]),
    (7, [34, 46, 46]),
  ])

  bytes = file(1, 5, 2, 10, 20, 1, 107, squares)
  expect saved_as(1, plain) == bytes
  expect Grid.from_bytes(bytes).cells() == plain.cells
}

test "a file in either version loads as the grid that its cells build" (
  recipe: Recipe,
  sample: Large,
  patchwork: Patchwork,
  version: Version,
) {
  for plain in [recipe.plain(), sample.plain(), patchwork.plain()] {
    bytes = saved_as(version, plain)
    expect Grid.from_bytes(bytes).to_bytes() == plain.packed().to_bytes()
    expect Grid.from_trusted_bytes(bytes).to_bytes() == plain.packed().to_bytes()
  }
}

// It has parts in every quarter of its root, and enough bytes to be converted on several threads.
test "a version 1 file with blocks both across and down loads as the grid that its cells build" {
  var rng = random.new(1)
  cells = List.filled_by(260 * 260, i => if i % 97 == 0 { none } else { i32(rng.below(1 << 16)) })
  plain = Plain { width: 260, height: 260, cells }
  bytes = saved_as(1, plain)
  expect bytes.size > 100_000
  expect Grid.from_bytes(bytes).to_bytes() == plain.packed().to_bytes()
}

test "a saved grid loads as it was" (recipe: Recipe) {
  plain = recipe.plain()
  bytes = plain.packed().to_bytes()
  loaded = Grid.from_bytes(bytes)
  expect Plain { width: loaded.width(), height: loaded.height(), cells: loaded.cells() } == plain
  expect loaded.to_bytes() == bytes
  expect bytes.size == header_size + loaded.packed_size() + checksum_size
  expect Grid.from_trusted_bytes(bytes).cells() == plain.cells
}

fn sample_file() -> List<u8> {
  cells = List.filled_by(11 * 9, i => {
    (x, y) = (i % 11, i / 11)
    if x + y == 6 { none } else { some(i32(x * y / 4 - 3)) }
  })

  saved_as(each(u8(1), 2), Plain { width: 11, height: 9, cells })
}

test "a file that's cut short, extended or has any bit flipped is refused" {
  bytes = sample_file()
  expect Grid.from_bytes(bytes) succeeds
  expect Grid.from_bytes(concat([bytes, [0]])) fails :bad_checksum
  for size in 4..bytes.size { expect Grid.from_bytes(bytes[..size]) fails :truncated }
  for bit in 0..8 * bytes.size {
    var damaged = copy bytes
    damaged[bit / 8] ^= u8(1) << (bit % 8)
    expect Grid.from_bytes(damaged) fails _
    expect Grid.from_trusted_bytes(damaged) fails _
  }
}

test "the refusal of a file says what's wrong with it" {
  expect Grid.from_bytes("") fails :not_a_grid
  expect Grid.from_bytes("GRIB and more") fails :not_a_grid
  expect Grid.from_bytes(concat(["K2RG", [3]])) fails :unknown_version(3)
  expect Grid.from_bytes(concat(["K2RG", [0]])) fails :unknown_version(0)
  expect Grid.from_bytes(file(2, 1, 1, 5, 5, 0, u64.max_value(), [])) fails :truncated
}

test "a header that describes no grid is refused, even with the right checksum" {
  version = each(u8(1), 2)
  bytes = each(
    file(version, 0x8000_0001, 1, 5, 5, 0, 0, []),  // It's too wide.
    file(version, 1, 1, 5, 6, 0, 0, []),            // One cell has two values.
    file(version, 4, 4, 5, 6, 0, 0, []),            // It needs quarters, and has none.
    file(version, 4, 4, 6, 5, 0, 0, []),            // Its cells are neither present nor missing.
    file(version, 0, 4, 5, 5, 0, 0, []),            // It has a value, but no cells.
    file(version, 4, 4, 5, 5, 2, 0, []),
    file(version, 4, 4, 5, 5, 0, 8, [0]),
    file(version, 4, 4, 5, 5, 0, 0, [0]),
    file(version, 600, 600, 5, 6, 0, 0, []),  // The checks above the blocks are other code.
    file(version, 600, 600, 6, 5, 0, 0, []),
    file(version, 600, 600, 5, 5, 0, 8, [0]),
  )

  expect Grid.from_bytes(bytes) fails :inconsistent
}

// Some changes just make another grid. The danger is one whose bounds hide cells from a search.
fn expect_refused_or_truthful(forged: [u8]) {
  grid = Grid.from_bytes(forged) catch _ { return }

  // A forged header can make a grid that's too large to look at all over.
  side = if grid.width() * grid.height() <= 2000 { gridtree.max_side } else { 40 }
  window = Area { x: 0, y: 0, width: min(grid.width(), side), height: min(grid.height(), side) }
  cells = grid.cells(window)
  for i, cell in cells { expect grid.get(i % window.width, i / window.width) == cell }
  values = cells.filter_map(cell => cell)
  expect grid.extremes(window)?.low == values.min() and grid.extremes(window)?.high == values.max()
  expect grid.count(Range.at_least(i32.min_value()), window) == values.size
  if window.width == grid.width() and window.height == grid.height() {
    // Comparisons, and the areas that are listed, depend on the bounds of every square.
    honest = Grid.new(window.width, window.height, cells)
    shifted = Grid.new(window.width, window.height, cells.reversed())
    expect forged[5..22] == honest.to_bytes()[5..22]  // The header has its true size and bounds.
    expect grid.compare(honest, 0).is_empty()
    expect grid.compare(shifted, 1).differing.areas == honest.compare(shifted, 1).differing.areas
  }

  if values.get(values.size / 2) is some(middle) {
    expect grid.count(Range.above(middle), window) == values.count(value => value > middle)
  }
}

fn expect_no_forged_bit_lies(bytes: List<u8>) {
  for bit in 0..8 * contents_of(bytes).size {
    expect_refused_or_truthful(with_forged_bit(bytes, bit))
  }
}

// This is for a file that has too many bits to try them all.
fn expect_no_random_forged_bit_lies(bytes: List<u8>, seed: u16) {
  var rng = random.new(seed)
  for _ in 0..5 {
    expect_refused_or_truthful(with_forged_bit(bytes, rng.below(8 * contents_of(bytes).size)))
  }
}

test "a flipped bit under a mended checksum can't make a grid that lies" {
  expect_no_forged_bit_lies(sample_file())
}

test "random bytes under a mended checksum can't make a grid that lies" (
  recipe: Recipe,
  version: Version,
  seed: u16,
) {
  bytes = saved_as(version, recipe.plain())
  var rng = random.new(seed)
  for _ in 0..10 {
    var contents = contents_of(bytes)
    for _ in 0..=rng.below(3) { contents[rng.below(contents.size)] = u8(rng.below(256)) }
    expect_refused_or_truthful(with_checksum(contents))
  }
}

// Plain tiles are checked by a quicker copy of the code, and a whole patch has the most of them.
test "a forged bit can't make a grid with a whole patch lie" (texture: Texture, seed: u16) {
  bytes = samples.textured(40, 33, texture, seed).packed().to_bytes()
  expect_no_random_forged_bit_lies(bytes, seed)
}

test "a forged bit can't make a grid of several blocks lie" (
  sample: Patchwork,
  version: Version,
  seed: u16,
) {
  bytes = saved_as(version, sample.plain())
  expect_no_random_forged_bit_lies(bytes, seed)
}

// The first block is flat, the second is missing, and the last has two values in its last tile.
test "a forged bit in the records above the blocks can't make a grid that lies" {
  cells = List.filled_by(260, x => if x / 128 == 1 { none } else { some(i32(5 * Int(x == 259))) })
  bytes = saved_as(each(u8(1), 2), Plain { width: 260, height: 1, cells })
  expect_no_forged_bit_lies(bytes)
}

// Two of its tiles are missing, and the rest are flat. The flat ones are plain tiles too.
test "a forged bit in a record whose tiles are all uniform can't make a grid that lies" {
  bytes = Grid.build(32, 32, (x, y) => if x < 16 and y < 8 { none } else { i32(y / 8) }).to_bytes()
  expect_no_forged_bit_lies(bytes)
}

// A row of two flat halves, of 0 and 5. These are the root's quarters, of which two are fillers,
// and their offsets. The quarters are the same whatever the root's high is said to be.
fn two_halves(width: u32, high: i32) -> List<u8> {
  squares = packed_fields([(3, [0, high, 5, high - 5, 0, high, 0, high]), (6, [0, 0, 0])])
  file(1, width, 1, 0, high, 0, 42, squares)
}

test "a version 1 file whose bounds are too wide is refused at any level, even if it's trusted" {
  width = each(u32(8), 128, 256, 512, 1 << 31)
  grid = Grid.from_bytes(two_halves(width, 5))
  expect grid.cells(Area { x: width / 2 - 1, y: 0, width: 2, height: 1 }) == [0, 5]
  expect Grid.from_bytes(two_halves(width, 6)) fails :inconsistent
  expect Grid.from_trusted_bytes(two_halves(width, 6)) fails :inconsistent
}

test "a forged tile is refused, whichever block it's in" {
  (width, height) = each((200, 8), (8, 600))
  var rng = random.new(1)
  plain = Plain { width, height, cells: List.filled_by(width * height, _ => i32(rng.below(100))) }
  bytes = plain.packed().to_bytes()
  expect Grid.from_bytes(bytes) succeeds
  for corner in points_where(plain.area(), (x, y) => x % 8 == 0 and y % 8 == 0) {
    tile = plain.cells_in(Area { x: corner.x, y: corner.y, width: 8, height: 8 })
    expect Grid.from_bytes(with_forged_tile(bytes, tile)) fails :inconsistent
  }
}

test "the largest grid is queried without being expanded" {
  side = gridtree.max_side
  version = each(u8(1), 2)
  grid = Grid.from_bytes(file(version, u32(side), u32(side), 5, 5, 0, 0, []))
  other = Grid.from_bytes(file(version, u32(side), u32(side), 9, 9, 0, 0, []))
  expect grid.get(side - 1, side - 1) == 5
  expect grid.count(Range.above(4)) == 1 << 62
  expect grid.cells(Area { x: side - 2, y: side - 1, width: 2, height: 1 }) == [5, 5]
  expect grid.compare(other, 3).differing.areas == [Area { x: 0, y: 0, width: side, height: side }]
}
