# gridtree
gridtree is a Stet package for people who keep many weather forecast grids, and want to know where a value passed some threshold. It stores each grid compactly, and searches or compares grids without expanding them.

It divides a grid into quarters again and again, and stops at squares whose cells are all the same. Each square keeps its *bounds*, which are its lowest value, its highest, and whether any cell is missing. A question looks inside a square only if those don't settle its answer. This structure is known as a k²-raster.

## Getting started
Run these commands in a new folder, with the path of this package.

```sh
stet new . tool empty
stet add PATH/TO/THIS/FOLDER weather/gridtree
```

Put this program in src/main.stet, and run it with `stet run`.

```stet
import weather/gridtree { Grid, Range }

fn main() {
  // These are temperatures in tenths of a degree, a row at a time. `none` is a missing cell.
  monday = Grid.new(3, 2, [281, 305, none, 290, 312, 299])
  tuesday = Grid.new(3, 2, [283, 290, 301, 290, 313, 299])

  for point in monday.find(Range.above(300)).points() {
    Console.print("It's hot at {point.x}, {point.y}.")
  }

  changes = monday.compare(tuesday, 5)
  Console.print("{changes.differing.size} cell changed by more than half a degree.")
}
```

It prints this:

```text
It's hot at 1, 0.
It's hot at 1, 1.
1 cell changed by more than half a degree.
```

demo/main.stet is a longer example, which scales floats, saves a grid and draws maps. Run it from this package's folder with `stet run demo/main.stet`.

## Grids
A cell is an `i32`, or `none` if it's missing. `x` is its column and `y` its row, both from 0. A grid can have any shape, with sides of up to 2^31, and never changes once it's built. A cell or a window outside the grid fails with `Outside`.

| Call | What it does |
|-|-|
| `Grid.new(width, height, cells)` | It builds a grid from a list. This is the faster way, as it can use several threads. |
| `Grid.build(width, height, (x, y) => …)` | It builds a grid from a function, such as one that scales floats. |
| `get(x, y)`, `cells(window)` | They read one cell, or a window's cells a row at a time. |
| `extremes(window)` | It returns the `low` and `high`, or `none` if there are no values. |
| `find(range, window)` | It returns the cells in a range, as a `Region`. |
| `count(range, window)`, `has_match(range, window)` | They say how many there are, or whether there's any. |
| `compare(other, tolerance, window)` | It returns three Regions. `differing` has the cells that are more than the tolerance apart. `lost` has those that are missing only in `other`, and `gained` those that are missing only in this grid. |
| `to_bytes()`, `Grid.from_bytes(bytes)` | They save and load a grid. Loading checks a checksum and every square. |
| `Grid.from_trusted_bytes(bytes)` | It loads faster, by checking only the header and the checksum. |
| `width()`, `height()`, `packed_size()` | They return the grid's shape, and the bytes that its squares take. |

A range is `Range.above(n)`, `at_least(n)`, `below(n)`, `at_most(n)` or `between(low, high)`, which includes both ends. A `Region` has its number of cells as `size`, and the cells as rectangles that don't overlap in `areas`. Its `points()` lists them one by one, a row at a time.

Watch out for these things:
- **Neither a grid nor its file records a scale.** Grids that are compared or stacked, and their ranges and tolerances, must all use the same one. Nothing checks that, so 30.5 in tenths, `305`, differs from 30.5 in hundredths, `3050`.
- **A cell that went missing isn't in `differing`.** A comparison's `is_empty()` says that all three of its Regions are empty.
- **`cells` and `points()` need memory for every cell,** and may stop the program if there isn't enough. A file of 34 bytes can hold a flat grid of any size, so check the size of a stranger's grid first.
- **Use `from_trusted_bytes` only for your own files.** A forged one could give wrong answers or a panic.
- **Pure noise takes more room** than its plain values would.

Calls on a large grid use several threads. `STET_CORES` limits how many, and the answers don't depend on it.

## Windows
A window is an `Area { x, y, width, height }`. Leave it out to cover the whole grid. A window of `none` does that too, so unwrap an optional such as `region.areas.first()` before you pass it.

A window that sticks out of the grid is refused, and never wraps around it. Trim it first, as in `window.trimmed_to(whole)`, where `whole` is the area at (0, 0) that has the grid's width and height. Any window at all can be trimmed and then used, and the result has exactly the cells that are in both. If they share none, it's the empty window of 0 by 0 at (0, 0), in which every call finds nothing.

An empty window that you make yourself is refused if it has a negative side, which is a sign of swapped corners, or if it goes past the grid's edges. So a grid of 3 by 2 allows 0 by 0 at (3, 2), but not 0 by 0 at (4, 0), 0 by 3 at (0, 0) or -1 by 1 at (2, 1).

An `Area` also has `has(x, y)`, `is_empty()` and `size()`. It's empty if a side is 0 or less, and `size()` panics if the number of cells doesn't fit in an Int.

## Around a place
A global grid's first and last columns are neighbors. `find_around(range, x, y, column_reach, row_reach)` finds the matches that are at most that many columns and rows from a cell, and carries on from the other edge. It finds each cell once, even if the reach goes all the way around, and returns an ordinary `Region`. Rows don't wrap, and those past the top or bottom are left out. `count_around` takes the same arguments, and returns the Region's size.

The center may be a missing cell. A center outside the grid fails with `Outside`, and a negative reach with `BadReach`.

- **The columns wrap on any grid,** so on a regional one use `find` with a trimmed window.
- **If your global grid repeats its first column as its last,** as one from 0° to 360° does, leave that column out when you build it. Otherwise a search across the edge finds that place twice, and reaches one column too few.

## Stacks
A `Stack` is a list of grids of one size, such as an ensemble's members or a forecast's steps. It answers for all of them at once.

| Call | What it does |
|-|-|
| `Stack.new(grids)` | It stacks the grids without copying them. Positions count from 0, and a grid that's given twice counts twice. It fails with `EmptyStack`, or with `MismatchedGrid`, whose `position` is the first with another width or height. |
| `agreement(range, k, window)` | It returns two Regions. `met` has the cells that match in at least k grids. `undecided` has those that match in fewer, but would reach k if all their missing values matched. Both are empty if k is above the number of grids, or no value could be in the range. A k below 1 fails with `BadQuorum`. |
| `tally(range, window)` | It gives each cell the number of grids in which it matches. |
| `onset(range, window)` | It gives each cell the position of the first grid in which it matches. |
| `longest_spell(range, window)` | It gives each cell the most grids in a row in which it matches. A missing value ends a spell. |

The last three return an ordinary grid of the stack's size, in which every cell outside the window is missing. So `stack.tally(Range.below(0)).count(Range.at_least(2))` counts the cells that had frost at least twice.

- **A cell that's missing in every grid gets no answer,** so it's neither met nor undecided, and is missing in the other three. Any other cell that never matches has a tally and a longest spell of 0. Its onset is missing, so an onset alone can't tell "never" from "no data".
- **A tally, an onset or a longest spell has to store the window's edge,** even if the stack is flat. A window that's ten million cells across takes 100 MB, and a far larger one can stop the program.

## What's proved
The proofs are about single steps of the code that runs. **No call on a `Grid` or a `Stack` is proved from start to finish,** or proved never to panic. These steps are proved for all values:
- Cells are stored in tiles of 8 by 8. Each cell of a tile reads back exactly, and a missing one as missing.
- Each `Range` call means what its name says.
- When bounds settle a square in `find`, `count`, `compare` or a stack's question, it's judged correctly for every cell that they allow. A missing cell there never counts as a match or as a value. This isn't proved for an agreement on a range that has no values.
- Those calls treat a square as unsettled only if its bounds allow two different answers. This isn't proved for an agreement.
- When a comparison looks inside two tiles, it judges each pair of cells correctly.
- A center and its reaches are turned into windows that have each cell within reach once and no other, whatever column the grid begins at.
- A window that's trimmed to a grid passes the check on a call's window, and has exactly the cells that are in both.

## What's only tested
The rest is only tested, including that each step is given the right values and that its result gets into your answer. Indexes and arithmetic that aren't proved safe are checked at run time.
- Whole calls give the same answers as scans of plain lists do, on generated grids and windows, and on grids of millions of cells. This covers building a grid, finding the matches inside a tile, listing and counting an answer's cells, `extremes`, `has_match`, and skipping the squares that are the same in two runs.
- Settled squares aren't looked inside. The tests count the squares that a call opens.
- A saved grid loads as it was, and a damaged one is refused. A forged one is either refused by `from_bytes`, or answers truthfully about its cells.

`stet prove --thorough` checks the proofs, and `stet test --thorough --scripts` runs the tests. slow/limits.stet tries the largest inputs.

## Where to read more
- [bench/README.md](bench/README.md) has sizes and timings.
- [UPGRADING.md](UPGRADING.md) is for those who have programs or files from an earlier copy of the package.
- [NOTES.md](NOTES.md) has the rules that must always hold, and the finer points of the others.
- tree/saved.stet and tree/records.stet describe the layout of a file.
