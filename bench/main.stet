// Times the package on global grids, beside scans of a plain list that must give the same answers.
import gridtree { Grid, Range }
import random
import extra/timing
import ./weather { height, width }

fn scan_count(cells: [i32?], threshold: i32) -> Int {
  cells.count(cell => cell is some(value) and value > threshold)
}

fn scan_differing(before: [i32?], after: [i32?], tolerance: u32) -> Int {
  var count = 0
  for i, cell in before {
    if cell is some(a) and after[i] is some(b) and (Int(a) - b).abs() > tolerance { count += 1 }
  }

  count
}

fn measure(name: Str, cells: [i32?]) {
  grid = Grid.new(width, height, cells)
  stormy_cells = weather.with_storm(cells)
  stormy = Grid.new(width, height, stormy_cells)
  warmer = Grid.new(width, height, cells.map(cell => cell.map(value => value + 1)))
  bits = F64(8 * grid.packed_size()) / F64(cells.size)
  Console.print(
    "\n{name}: {grid.packed_size().with_commas()} bytes, {bits.to_fixed(2)} bits a cell"
  )

  // One cell in a hundred is above the first threshold, and half are above the second.
  values = cells.filter_map(cell => cell).sorted()
  thresholds = [("top 1%", values[values.size * 99 / 100]), ("median", values[values.size / 2])]
  tolerances = [u32(0), u32(40)]
  for (_, threshold) in thresholds {
    if grid.count(Range.above(threshold)) != scan_count(cells, threshold) { panic("wrong count") }
  }

  for tolerance in tolerances {
    expected = scan_differing(cells, stormy_cells, tolerance)
    if grid.compare(stormy, tolerance).differing.size != expected { panic("wrong comparison") }
  }

  var rng = random.new(1)
  points = timing.inputs(List.filled_by(50_000, _ => (rng.below(width), rng.below(height))))
  saved = timing.inputs([grid.to_bytes()])
  once = timing.inputs([width])
  report = timing.run(timing.Options { time_per_case: 300ms, rounds: 10 }, (edit bench) => {
    bench.time("build", once, columns => Grid.new(columns, height, cells).packed_size())
    bench.time("load", saved, bytes => Grid.from_bytes(bytes).packed_size())
    bench.time("load, trusted", saved, bytes => Grid.from_trusted_bytes(bytes).packed_size())
    bench.time("get", points, ((x, y)) => grid.get(x, y))
    bench.time("cells", once, _ => grid.cells().size)
    for (label, threshold) in thresholds {
      limit = timing.inputs([threshold])
      bench.time("count {label}", limit, n => grid.count(Range.above(n)))
      bench.time("find {label}", limit, n => grid.find(Range.above(n)).size)
      bench.time("  by a scan, {label}", limit, n => scan_count(cells, n))
      for reach in [8, 719] {
        bench.time("find {label} within {reach} of the edge", limit, n => {
          grid.find_around(Range.above(n), 0, 240, reach, reach).size
        })
      }
    }

    for tolerance in tolerances {
      limit = timing.inputs([tolerance])
      bench.time("compare to {tolerance}", limit, n => grid.compare(stormy, n).differing.size)
      bench.time("  by a scan, to {tolerance}", limit, n => scan_differing(cells, stormy_cells, n))
    }

    // This is the worst case: no square is the same in both, and no bounds settle anything.
    bench.time(
      "compare, all 1 apart",
      timing.inputs([u32(1)]),
      n => grid.compare(warmer, n).is_empty(),
    )
  })

  Console.print(report.text())
}

fn main() {
  measure("temperature in tenths", weather.temperature(1, 10.0))
  measure("temperature in hundredths", weather.temperature(1, 100.0))
  measure("sea temperature", weather.sea_temperature(1))
  measure("rain", weather.rain(1))
}
