// Times a stack's four questions on 50 global grids, beside doing the same by hand.
import gridtree { Grid, Range, Stack }
import extra/timing
import ./by_hand
import ./weather { height, width }

const size = 50

fn measure(name: Str, grids: [Grid], range: Range) {
  Console.print("\n{name}")
  stack = Stack.new(grids)
  ranges = timing.inputs([range])
  report = timing.run(timing.Options { time_per_case: 500ms, rounds: 5 }, (edit bench) => {
    bench.time("agreement", ranges, asked => stack.agreement(asked, size / 2).met.size)
    bench.time("agreement by hand", ranges, asked => by_hand.agreement(grids, asked, size / 2))
    bench.time("tally", ranges, asked => stack.tally(asked).packed_size())
    bench.time("tally by hand", ranges, asked => by_hand.tally(grids, asked))
    bench.time("onset", ranges, asked => stack.onset(asked).packed_size())
    bench.time("onset by hand", ranges, asked => by_hand.onset(grids, asked))
    bench.time("longest spell", ranges, asked => stack.longest_spell(asked).packed_size())
    bench.time("spell by hand", ranges, asked => by_hand.longest_spell(grids, asked))
    bench.time("count in each", ranges, asked => grids.sum(grid => grid.count(asked)))
  })

  Console.print(report.text())
}

fn members(cells: [i32?]) -> List<Grid> {
  List.filled_by(size, seed => Grid.new(width, height, weather.other_member(cells, seed)))
}

fn main() {
  measure("frost in an ensemble", members(weather.temperature(1, 10.0)), Range.below(0))
  measure("frost at sea", members(weather.sea_temperature(1)), Range.below(0))
  days = List.filled_by(size, day => Grid.new(width, height, weather.rain(day)))
  measure("rain on unrelated days", days, Range.above(0))
}
