import gridtree { Area, BadSize, Extremes, Grid, Outside, WrongCellCount }
import random
import ./helpers/samples { Patchwork, Plain, Recipe }

fn expect_reads_back(plain: Plain) {
  grid = plain.packed()
  expect grid.width() == plain.width and grid.height() == plain.height
  expect grid.cells() == plain.cells
  for y in 0..plain.height {
    for x in 0..plain.width { expect grid.get(x, y) == plain.at(x, y) }
  }
}

test "every cell reads back exactly" (recipe: Recipe) { expect_reads_back(recipe.plain()) }

test "every 3 by 2 grid of zeros, extremes and missing cells reads back" {
  choices: [i32?; 4] = [none, 0, i32.min_value(), i32.max_value()]
  for code in 0..4096 {
    cells = List.filled_by(6, i => choices[(code >> (2 * i)) & 3])
    expect_reads_back(Plain { width: 3, height: 2, cells })
  }
}

test "differences of every width read back" {
  for width in 1..=32 {
    var rng = random.new(width)
    cells = List.filled_by(17 * 9, _ => some(i32(i32.min_value() + rng.below(1 << width))))
    expect_reads_back(Plain { width: 17, height: 9, cells })
  }
}

test "a single long row or column reads back" {
  cells = List.filled_by(1025, i => if i % 7 == 0 { none } else { some(i32(i * i)) })
  expect_reads_back(Plain { width: 1025, height: 1, cells })
  expect_reads_back(Plain { width: 1, height: 1025, cells })
}

test "building asks for each cell once" (recipe: Recipe) {
  var asked = List<Int>()
  _ = Grid.build(recipe.width, recipe.height, (x, y) => {
    asked.push(y * recipe.width + x)
    none
  })

  expect asked.sorted() == List.filled_by(recipe.width * recipe.height, i => i)
}

data TooLarge { x: Int }

test "building passes on the caller's own failure" {
  numbers = [1, 2, 3, 4, 1 << 40, 6]
  expect Grid.build(6, 1, (x, _) => some(i32.of(numbers[x])
    else fail TooLarge { x })) fails TooLarge { x: 4 }
}

test "a cell outside the grid is refused, and isn't called missing" {
  (x, y) = each((-1, 0), (0, -1), (3, 0), (0, 1), (Int.max_value(), Int.min_value()))
  expect Grid.new(3, 1, [1, 2, 3]).get(x, y) fails Outside { .. }
}

test "impossible sizes are refused" {
  expect Grid.new(2, 2, [1, 2, 3]) fails WrongCellCount { expected: 4, given: 3 }
  expect Grid.new(-1, -1, [1]) fails BadSize { width: -1, height: -1 }
  expect Grid.new(0, gridtree.max_side + 1, []) fails BadSize { .. }
  expect Grid.new(0, gridtree.max_side, []) succeeds
}

test "building refuses an impossible size without asking for a cell" {
  var asked = 0
  expect Grid.build(2, -1, (_, _) => {
    asked += 1
    none
  }) fails BadSize { width: 2, height: -1 }

  expect asked == 0
}

test "a window reads back exactly" (recipe: Recipe, sample: Patchwork, seed: u16) {
  for plain in [recipe.plain(), sample.plain()] {
    window = plain.window(seed)
    expect plain.packed().cells(window) == plain.cells_in(window)
  }
}

test "a window's extremes are those of its values" (recipe: Recipe, sample: Patchwork, seed: u16) {
  for plain in [recipe.plain(), sample.plain()] {
    window = plain.window(seed)
    values = plain.values_in(window)
    extremes = plain.packed().extremes(window)
    expect extremes?.low == values.min() and extremes?.high == values.max()
  }
}

test "missing cells aren't among the extremes" {
  grid = Grid.new(3, 1, [5, none, 9])
  expect grid.extremes() == Extremes { low: 5, high: 9 }
  expect grid.extremes(Area { x: 1, y: 0, width: 1, height: 1 }) is none
}

test "a uniform grid takes no room, and a gentle slope takes little, however high it lies" {
  cell: i32? = each(some(i32(7)), none)
  expect Grid.build(50, 30, (_, _) => cell).packed_size() == 0

  slope = Grid.build(64, 64, (x, y) => i32(x + y))
  expect slope.packed_size() < 64 * 64 * 5 / 8
  expect Grid.build(64, 64, (x, y) => i32(2_000_000_000 + x + y)).packed_size()
    == slope.packed_size()
}

test "a grid with more levels reads back, however it was built" (sample: samples.Large) {
  plain = sample.plain()
  expect_reads_back(plain)
  built = Grid.build(plain.width, plain.height, (x, y) => plain.at(x, y))
  expect built.to_bytes() == plain.packed().to_bytes()
}

test "a grid with uniform squares of a block or more reads back" (sample: Patchwork) {
  expect_reads_back(sample.plain())
}
