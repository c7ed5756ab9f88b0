// Tries the largest inputs, which takes half a minute on four cores and about 2 GB of memory.
import gridtree { Area, Grid, Point, Range, Stack, max_side }
import /bench/weather { height, width }
import /tests/helpers/confirming { confirm }
import /tests/helpers/files { largest_flat }

fn timed<E>(what: Str, work: fn() fails E) fails E {
  start = Clock.monotonic()
  work()
  Console.print("{what}: {Clock.monotonic() - start}")
}

fn thousands_of_grids() {
  base = weather.temperature(1, 10.0)
  var grids = List<Grid>()
  timed("building 2,000 global grids", () => {
    for day in 0..2000 {
      grids.push(Grid.build(width, height, (x, y) => base[y * width + (x + day) % width]))
    }
  })

  Console.print("they take {grids.sum(grid => grid.packed_size()).with_commas()} bytes")
  expected = base.count(cell => cell is some(value) and value > 350)
  timed("finding {expected} hot cells in each", () => {
    confirm(grids.all(grid => grid.find(Range.above(350)).size == expected), "the hot cells")
  })

  timed("asking them all four questions as a stack", () => ask_stack(grids, base))
  timed("a tally of one of them 70,000 times", () => {
    tally = Stack.new(List.filled(70_000, grids[0])).tally(Range.above(350))
    confirm(tally.count(Range.between(70_000, 70_000)) == expected, "the repeated hot cells")
  })
}

// Each day's grid is the base, shifted west by a column. Half the cells match, to open the most.
fn ask_stack(grids: [Grid], base: [i32?]) {
  (stack, mild) = (Stack.new(grids), Range.above(100))
  (tally, onset, spell) = (stack.tally(mild), stack.onset(mild), stack.longest_spell(mild))
  confirm(stack.agreement(mild, 1000).met.size == tally.count(Range.at_least(1000)), "an agreement")

  for i in 0..base.size by 1009 {
    (x, y) = (i % width, i / width)
    days = List.filled_by(grids.size, day => {
      base[y * width + (x + day) % width] is some(value) and value > 100
    })

    longest = days.split_where(is_mild => not is_mild).map(run => run.size).max() else 0
    confirm(tally.get(x, y) == i32(days.count(is_mild => is_mild)), "a tally")
    confirm(onset.get(x, y) == days.find(true).map(day => i32(day)), "an onset")
    confirm(spell.get(x, y) == i32(longest), "a longest spell")
  }
}

// The answer has a tile for each eight cells along the window's edge.
fn large_window() {
  window = Area { x: 1, y: 1, width: 10_000_000, height: 10_000_000 }
  tally = Stack.new([largest_flat(5)]).tally(Range.above(0), window)
  confirm(tally.count(Range.at_least(0)) == window.size(), "the window's cells")
  Console.print("it takes {tally.packed_size().with_commas()} bytes")
}

fn noise(x: Int, y: Int) -> i32 {
  mixed = u64(y * 100_003 + x) *% 0x9e37_79b9_7f4a_7c15
  i32.wrap(((mixed ^ (mixed >> 29)) *% 0xbf58_476d_1ce4_e5b9) >> 32)
}

// The squares take over 2^32 bits, so the offsets are wide, and so is the size in the header.
fn wide_offsets() {
  grid = Grid.from_bytes(Grid.build(16_400, 8_000, (x, y) => noise(x, y)).to_bytes())
  confirm(grid.packed_size() > 1 << 29, "the size that this test needs")
  for y in 0..grid.height() by 97 {
    for x in 0..grid.width() { confirm(grid.get(x, y) == noise(x, y), "a noisy cell") }
  }

  // This reaches every column but the middle one.
  (high, middle) = (Range.above(1_900_000_000), Area { x: 8_200, y: 0, width: 1, height: 8_000 })
  expected = grid.count(high) - grid.count(high, middle)
  timed("finding {expected.with_commas()} cells around a corner", () => {
    confirm(grid.find_around(high, 0, 0, 8_199, 8_000).size == expected, "the cells around it")
  })

  confirm(grid.count_around(high, 0, 0, 8_199, 8_000) == expected, "their count")
}

fn widest_grid() {
  last = max_side - 1
  grid = Grid.from_bytes(Grid.build(max_side, 1, (x, _) => i32(x == last)).to_bytes())
  confirm(grid.find(Range.above(0)).points() == [Point { x: last, y: 0 }], "the last cell")
  confirm(grid.cells(Area { x: last - 1, y: 0, width: 2, height: 1 }) == [0, 1], "the last window")
  confirm(grid.count(Range.at_most(0)) == last and grid.compare(grid, 0).is_empty(), "the rest")
  beside_first = grid.find_around(Range.above(0), 0, 0, 1, 1)
  confirm(beside_first.points() == [Point { x: last, y: 0 }], "the first cell's neighbor")
  onset = Stack.new([grid, grid]).onset(Range.above(0))
  confirm(onset.find(Range.at_least(0)).points() == [Point { x: last, y: 0 }], "the only onset")
}

fn main() {
  thousands_of_grids()
  timed("131 million cells of noise", wide_offsets)
  timed("a grid of the greatest width", widest_grid)
  timed("a tally in a window ten million cells across", large_window)
}
