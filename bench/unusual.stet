// Times grids that are nothing like the archive's: tiny, thin, flat, or pure noise.
import gridtree { Grid, Range }
import random
import extra/timing

fn measure(name: Str, width: Int, height: Int, cell_at: fn(Int) -> i32?) {
  cells = List.filled_by(width * height, cell_at)
  grid = Grid.new(width, height, cells)
  other = Grid.new(width, height, cells.reversed())
  Console.print("\n{name}, {width} by {height}: {grid.packed_size().with_commas()} bytes")

  once = timing.inputs([width])
  saved = timing.inputs([grid.to_bytes()])
  report = timing.run(timing.Options { time_per_case: 100ms, rounds: 5 }, (edit bench) => {
    bench.time("build", once, columns => Grid.new(columns, height, cells).packed_size())
    bench.time("load", saved, bytes => Grid.from_bytes(bytes).packed_size())
    bench.time("get", once, columns => grid.get(columns / 2, height / 2))
    bench.time("cells", once, _ => grid.cells().size)
    bench.time("find", once, _ => grid.find(Range.above(3)).size)
    bench.time("compare", once, _ => grid.compare(other, 1).differing.size)
  })

  Console.print(report.text())
}

fn main() {
  var rng = random.new(1)
  measure("tiny", 3, 2, i => if i == 2 { none } else { i32(i) })
  measure("small", 48, 16, _ => i32(rng.below(9)))
  measure("one row", 100_000, 1, i => i32(i % 100 + rng.below(4)))
  measure("one column", 1, 100_000, i => i32(i % 100 + rng.below(4)))
  measure("flat", 1000, 1000, _ => 5)
  measure("a few spikes", 1000, 1000, _ => 9 * i32(rng.below(1000) == 0))
  measure("speckled with gaps", 1000, 1000, _ => if rng.chance(0.5) {
    none
  } else {
    i32(rng.below(9))
  })

  measure("32-bit noise", 1000, 1000, _ => i32(rng.between(i32.min_value(), i32.max_value())))
}
