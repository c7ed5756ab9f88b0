// Times an archive of 150 global grids, as a model's developer would use it. Making up the weather
// isn't timed. Each phase prints a digest of its answers, so that two builds can be compared.
//
//   archive [RUNS]   RUNS is how many there are of each of the three fields, and is 50 by default.
import gridtree { Area, Grid, Range, Region }
import random
import ./weather { height, width }

type Field = temperature | sea_temperature | rain

type Phase =
  | build
  | save
  | load
  | has_match
  | count
  | find
  | points
  | stations
  | cells
  | extremes
  | build_others
  | compare_rerun
  | compare_member

data Total { time: Duration = 0s, digest: u64 = 0 }

type Totals { phases: List<Total> }

// Runs some work, which returns a number that depends on its answer.
fn Totals.time<E>(edit self, phase: Phase, work: fn() -> Int fails E) fails E {
  start = Clock.monotonic()
  answer = work()
  edit total = @phases[Int(phase)]
  total.time += Clock.monotonic() - start
  total.digest = total.digest *% 31 +% u64.wrap(answer)
}

const regions = [
  Area { x: 650, y: 130, width: 200, height: 150 },
  Area { x: 211, y: 187, width: 203, height: 149 },
  Area { x: 1005, y: 301, width: 197, height: 153 },
  Area { x: 403, y: 455, width: 201, height: 151 },
  Area { x: 1190, y: 77, width: 199, height: 148 },
]

// How many cells in a thousand pass each search. Those up to `rare` are listed point by point.
const shares = [1, 2, 5, 10, 20, 50, 100, 200, 350, 500]
const rare = 10

data Search { range: Range, is_rare: Bool }
type Run { field: Field, seed: Int, grid: Grid, searches: List<Search> }

fn forecast(field: Field, seed: Int) -> List<i32?> {
  match field {
    :temperature => weather.temperature(seed, 10.0)
    :sea_temperature => weather.sea_temperature(seed)
    :rain => weather.rain(seed)
  }
}

// Returns a threshold and a range for each share.
fn searches_for(cells: [i32?]) -> List<Search> {
  sample = List.filled_by(cells.size / 37, i => cells[37 * i]).filter_map(cell => cell).sorted()
  shares.flat_map(share => {
    passing = sample.size * share / 1000
    top = sample.size - 1
    band_top = top - min(2 * passing, sample.size / 10)
    [
      Range.above(sample[top - passing]),
      Range.between(sample[band_top - passing], sample[band_top]),
    ].map(range => Search { range, is_rare: share <= rare })
  })
}

fn digest_of(region: Region) -> Int {
  middle = region.areas.get(region.areas.size / 2) else return 0
  region.size + region.areas.size + middle.x + middle.y
}

fn store(edit totals: Totals, field: Field, seed: Int) -> Run {
  cells = forecast(field, seed)
  var grid = Grid.new(0, 0, []), bytes = List<u8>()
  totals.time(:build, () => {
    grid = Grid.new(width, height, cells)
    grid.width()
  })

  totals.time(:save, () => {
    bytes = grid.to_bytes()
    0
  })

  totals.time(:load, () => {
    grid = Grid.from_bytes(bytes)
    grid.height()
  })

  Run { field, seed, grid, searches: searches_for(cells) }
}

fn search(edit totals: Totals, run: Run) {
  for i, Search { range, is_rare } in run.searches {
    windows: [Area?; 2] = [none, regions[i % regions.size]]
    for window in windows {
      totals.time(:has_match, () => Int(run.grid.has_match(range, window)))
      totals.time(:count, () => run.grid.count(range, window))
      var found: Region? = none
      totals.time(:find, () => {
        region = run.grid.find(range, window)
        digest = digest_of(region)
        if is_rare { found = region }
        digest
      })

      if found is some(region) {
        totals.time(:points, () => region.points().sum(point => point.x + point.y))
      }
    }
  }
}

fn read(edit totals: Totals, run: Run, stations: [(Int, Int)]) {
  totals.time(:stations, () => stations.sum(((x, y)) => Int(run.grid.get(x, y) else -1)))
  for region in regions {
    totals.time(:cells, () => Int(run.grid.cells(region)[12_345] else -1))
    totals.time(:extremes, () => {
      extremes = run.grid.extremes(region) else return 0
      1000 * Int(extremes.high) + extremes.low
    })
  }
}

fn compare(edit totals: Totals, run: Run) {
  cells = forecast(run.field, run.seed)
  others = [
    (Phase.compare_rerun, weather.rerun(cells, run.seed)),
    (Phase.compare_member, weather.other_member(cells, run.seed)),
  ]

  for (phase, other_cells) in others {
    var other = Grid.new(0, 0, [])
    totals.time(:build_others, () => {
      other = Grid.new(width, height, other_cells)
      other.width()
    })

    for tolerance in [u32(0), 10] {
      totals.time(phase, () => digest_of(run.grid.compare(other, tolerance).differing))
    }
  }
}

fn main() {
  run_count = Env.args().first()?.to_int() else 50
  var totals = Totals { phases: Phase.all.map(_ => Total {}) }, archive = List<Run>()
  for seed in 0..run_count {
    for field in Field.all { archive.push(store(edit totals, field, seed)) }
  }

  var rng = random.new(1)
  stations = List.filled_by(2000, _ => (rng.below(width), rng.below(height)))
  for run in archive { search(edit totals, run) }
  for run in archive { read(edit totals, run, stations) }
  for run in archive { compare(edit totals, run) }

  for phase in Phase.all {
    total = totals.phases[Int(phase)]
    Console.print("{phase.name.pad_end(15)}{milliseconds(total.time)}  {total.digest.hex(16)}")
  }

  Console.print("{"in all".pad_end(15)}{milliseconds(totals.phases.sum(total => total.time))}")
  for field in Field.all {
    size = archive.filter(run => run.field == field).sum(run => run.grid.packed_size())
    Console.print("{field.name}: {size.with_commas()} bytes")
  }
}

fn milliseconds(time: Duration) -> Text {
  "{(1000.0 * time.float_seconds()).to_fixed(1).pad_start(9)} ms"
}
