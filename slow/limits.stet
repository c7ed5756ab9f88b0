// Tries the largest inputs, which takes half a minute on four cores and about 1.5 GB of memory.
import gridtree { Area, Grid, Point, Range, max_side }
import /bench/weather { height, width }

fn confirm(holds: Bool, what: Str) {
  if not holds { panic("wrong: {what}") }
}

fn timed<E>(what: Str, work: fn() fails E) fails E {
  start = Clock.monotonic()
  work()
  Console.print("{what}: {Clock.monotonic() - start}")
}

fn thousands_of_grids() {
  base = weather.temperature(1, 10.0)
  var grids = List<Grid>()
  timed("building 2,000 global grids", () => {
    for day in 0..2000 {
      grids.push(Grid.build(width, height, (x, y) => base[y * width + (x + day) % width]))
    }
  })

  Console.print("they take {grids.sum(grid => grid.packed_size()).with_commas()} bytes")
  expected = base.count(cell => cell is some(value) and value > 350)
  timed("finding {expected} hot cells in each", () => {
    confirm(grids.all(grid => grid.find(Range.above(350)).size == expected), "the hot cells")
  })
}

fn noise(x: Int, y: Int) -> i32 {
  mixed = u64(y * 100_003 + x) *% 0x9e37_79b9_7f4a_7c15
  i32.wrap(((mixed ^ (mixed >> 29)) *% 0xbf58_476d_1ce4_e5b9) >> 32)
}

// The squares take over 2^32 bits, so the offsets are wide, and so is the size in the header.
fn wide_offsets() {
  grid = Grid.from_bytes(Grid.build(16_400, 8_000, (x, y) => noise(x, y)).to_bytes())
  confirm(grid.packed_size() > 1 << 29, "the size that this test needs")
  for y in 0..grid.height() by 97 {
    for x in 0..grid.width() { confirm(grid.get(x, y) == noise(x, y), "a noisy cell") }
  }
}

fn widest_grid() {
  last = max_side - 1
  grid = Grid.from_bytes(Grid.build(max_side, 1, (x, _) => i32(x == last)).to_bytes())
  confirm(grid.find(Range.above(0)).points() == [Point { x: last, y: 0 }], "the last cell")
  confirm(grid.cells(Area { x: last - 1, y: 0, width: 2, height: 1 }) == [0, 1], "the last window")
  confirm(grid.count(Range.at_most(0)) == last and grid.compare(grid, 0).is_empty(), "the rest")
}

fn main() {
  thousands_of_grids()
  timed("131 million cells of noise", wide_offsets)
  timed("a grid of the greatest width", widest_grid)
}
