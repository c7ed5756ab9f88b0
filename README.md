# gridtree
A Stet package that keeps forecast grids compact, and searches them without expanding them. It divides a grid into quarters again and again, stops at uniform squares, and stores each square's low and high as differences from its parent's (a k²-raster). A question opens only the squares whose bounds leave its answer open.

Add it to a program with `stet add PATH/TO/THIS/FOLDER weather/gridtree`.

```stet
import weather/gridtree { Area, Grid, Range }

fn main() {
  // Temperatures in tenths of a degree, a row at a time. `none` is a missing cell.
  monday = Grid.new(3, 2, [281, 305, none, 290, 312, 299])
  tuesday = Grid.new(3, 2, [283, 290, 301, 290, 313, 299])

  for point in monday.find(Range.above(300)).points() {
    Console.print("hot at {point.x}, {point.y}")  // 1, 0 and then 1, 1
  }

  bottom_row = Area { x: 0, y: 1, width: 3, height: 1 }
  Console.print("{monday.count(Range.between(290, 300), bottom_row)} mild")  // 2 mild

  changes = monday.compare(tuesday, 5)
  Console.print("{changes.differing.size} differing, {changes.gained.size} gained")  // 1 and 1

  loaded = Grid.from_bytes(monday.to_bytes())
  if loaded.get(2, 0) is none { Console.print("2, 0 is still missing") }
}
```

demo/main.stet is a longer example, which scales floats and draws maps. Build it with `stet build demo/main.stet -o tmp/demo`.

## Calls
A cell is an `i32`, or `none` if it's missing. `x` is its column and `y` its row, both from 0. A grid can have any shape, with sides of up to 2^31, and never changes once it's built. A `window` is an `Area`, and can be left out to cover the whole grid. A cell or window outside the grid fails with `Outside`.

| Call | What it does |
|-|-|
| `Grid.new(width, height, cells)` | Builds a grid from a list. It's the faster way, as it can use several threads. |
| `Grid.build(width, height, (x, y) => …)` | Builds one from a function, such as one that scales floats or turns a fill value into `none`. |
| `get(x, y)`, `cells(window)` | Read one cell, or a window's cells a row at a time. |
| `extremes(window)` | Returns the `low` and `high`, or `none` if there are no values. |
| `find(range, window)` | Returns the cells in a range, as a `Region`. |
| `count(range, window)`, `has_match(range, window)` | Say how many there are, or whether there's any. |
| `find_around(range, x, y, column_reach, row_reach)`, `count_around(…)` | Find or count the cells in a range near a cell, across the grid's edge. See below. |
| `compare(other, tolerance, window)` | Returns three Regions. `differing` has the cells that are more than the tolerance apart. `lost` and `gained` have those that are missing only in `other`, and only in this grid. `is_empty()` says that all three are empty. |
| `to_bytes()`, `Grid.from_bytes(bytes)` | Save and load a grid. Loading checks a checksum and every square. |
| `Grid.from_trusted_bytes(bytes)` | Checks only the header and the checksum. Use it for your own files, since a forged one could give wrong answers or a panic. |
| `width()`, `height()`, `packed_size()` | Return its shape, and the bytes that its squares take. |

A range is `Range.above(n)`, `at_least(n)`, `below(n)`, `at_most(n)` or `between(low, high)`, which includes both ends. A `Region` has its number of cells as `size`, and the cells as rectangles that don't overlap in `areas`. `points()` lists them one by one, a row at a time. That and `cells` need memory for every cell, and a file of 34 bytes can hold a flat grid of any size, so check the size of a stranger's grid first.

**Neither a grid nor its file records a scale,** so keep track of it yourself. Grids that are compared or stacked, and their ranges and tolerances, must all use the same one. Nothing checks that, so 30.5 in tenths, `305`, is listed as differing from 30.5 in hundredths, `3050`.

An `Area` has `has(x, y)`, `trimmed_to(other)`, `is_empty()` and `size()`. An area with a side of 0 or less is empty.

tree/records.stet describes the layout of the bytes, and tree/saved.stet that of a file. Files are written as version 2, which earlier copies of this package can't read. A version 1 file still loads, but it's checked and converted each time, even by `from_trusted_bytes`. That takes about 11 ms for a global grid, so save it again.

## Windows
A window that sticks out of the grid is refused, so trim it first with `trimmed_to`. Any window at all can be trimmed and then used, with no check in between.

```stet
import weather/gridtree { Area, Grid, Range }

fn main() {
  regional = Grid.new(3, 2, [281, 305, none, 290, 312, 299])
  whole = Area { x: 0, y: 0, width: regional.width(), height: regional.height() }

  // Three stations' windows. One is inside the grid, one sticks out, and one misses it.
  for (x, y) in [(0, 0), (1, 1), (3, 0)] {
    window = Area { x, y, width: 2, height: 2 }.trimmed_to(whole)
    Console.print("{regional.count(Range.above(300), window)} hot")  // 2, 1 and then 0
    if window.is_empty() { Console.print("{x}, {y} is outside the region") }  // 3, 0
  }
}
```

`a.trimmed_to(b)` has exactly the cells that are in both areas. If they share none, it's the empty window of 0 by 0 at (0, 0), which every grid allows. An empty window has no cells, extremes, matches or changes, an agreement finds nothing in it, and its tally, onset and longest spell are missing all over.

An empty window that you make yourself is allowed only if neither side is negative and it lies within the grid's edges. As for any window, `x`, `y`, `width` and `height` must be at least 0, `x + width` at most the grid's width, and `y + height` at most its height. So a grid of 3 by 2 allows 0 by 0 at (3, 2), but 0 by 0 at (4, 0) and 0 by 3 at (0, 0) fail with `Outside`. So does -1 by 1 at (2, 1), though `is_empty()` is true of it, since a negative side is a sign of swapped corners.

A window of `none` is the same as no window, and covers the whole grid. So unwrap an optional whose `none` means something else, such as `region.areas.first()`, before you pass it.

**If your program calls `overlap`,** it no longer compiles. Change it like this:

| In place of | Write |
|-|-|
| `grid.count(range, window.overlap(whole))` | `grid.count(range, window.trimmed_to(whole))` |
| `a.overlap(b) is none` | `a.trimmed_to(b).is_empty()` |
| `both = a.overlap(b) else …` | `both = a.trimmed_to(b)`, and then `if both.is_empty() { … }` |

## Around a place
A global grid's first and last columns are neighbors, so a window around London or Fiji can stick out, and be refused. `find_around` carries on from the other edge instead.

```stet
import weather/gridtree { Grid, Range }

fn main() {
  globe = Grid.new(6, 2, [
    310, 280, 290, 305, 270, 320,
    none, 311, 315, 280, 330, 290,
  ])

  // A station at 0, 1, with one column and one row on each side. That's columns 5, 0 and 1.
  hot = Range.above(300)
  for point in globe.find_around(hot, 0, 1, column_reach: 1, row_reach: 1).points() {
    Console.print("hot at {point.x}, {point.y}")  // 0, 0 and 5, 0 and then 1, 1
  }

  Console.print("{globe.count_around(hot, 0, 1, column_reach: 2, row_reach: 0)} in its row")  // 3
}
```

It looks at the columns from `x - column_reach` to `x + column_reach`, and the rows from `y - row_reach` to `y + row_reach`, including both ends. Column -1 is the last. Rows don't wrap, and those past the top or bottom are left out. The answer is an ordinary `Region`, in the grid's own columns and rows, and `count_around` gives its size without listing it. A reach that goes all the way around still finds each cell once.

A center that isn't a cell of the grid fails with `Outside`, and a negative reach with `BadReach`. The center may be a missing cell. The columns wrap on any grid, so on a regional one use `find` with a trimmed window.

Every column is a place of its own. **If your global grid repeats its first column as its last,** as one from 0° to 360° does, leave the repeated column out when you build it. Otherwise a search across the edge finds that place twice, and reaches one column too few. So build the row `310 280 290 305 310` as `310 280 290 305`.

## Stacks
A `Stack` is any number of grids of one size, in order, such as an ensemble's members or a forecast's steps. It answers for all of them at once, and tells a missing cell from one that doesn't match.

```stet
import weather/gridtree { Grid, Range, Stack }

fn main() {
  nights = Stack.new([
    Grid.new(4, 1, [-12, 15, none, none]),
    Grid.new(4, 1, [-30, -4, none, none]),
    Grid.new(4, 1, [8, -9, -20, none]),
  ])

  frost = Range.below(0)
  twice = nights.agreement(frost, 2)
  Console.print("{twice.met.size} met, {twice.undecided.size} undecided")  // 2 and 1

  tally = nights.tally(frost)  // Its cells are 2, 2, 1 and missing.
  onset = nights.onset(frost)  // 0, 1, 2 and missing
  spell = nights.longest_spell(frost)  // 2, 2, 1 and missing

  Console.print("{tally.count(Range.at_least(1))} had frost")  // 3
  Console.print("{spell.count(Range.at_least(2))} had it two nights running")  // 2
  if onset.get(1, 0) is some(night) { Console.print("it reached 1, 0 on night {night}") }  // 1
}
```

| Call | What it does |
|-|-|
| `Stack.new(grids)` | Stacks a list of grids, whose squares are shared and not copied. Positions count from 0, and a grid that's given twice counts twice. It fails with `EmptyStack`, or with `MismatchedGrid`, whose `position` is the first with another width or height. |
| `agreement(range, k, window)` | Returns two Regions. `met` has the cells that match in at least k grids. `undecided` has those that match in fewer, but would reach k if all their missing values matched. A cell that's missing in every grid is in neither. Both are empty if k is above the number of grids, or no value could be in the range. A k below 1 fails with `BadQuorum`. |
| `tally(range, window)` | Gives each cell the number of grids in which it matches. |
| `onset(range, window)` | Gives each cell the position of the first grid in which it matches. A cell that never does is missing. |
| `longest_spell(range, window)` | Gives each cell the most grids in a row in which it matches. A missing value ends a spell. |

The last three return an ordinary grid of the stack's size, in which every cell outside the window is missing. In a tally or a longest spell, a cell that's missing in every grid is missing, and any other that never matches is 0. Such a grid has to store the window's edge, at a few bytes for each cell along it, even if the stack is flat. So a window that's ten million cells across takes 100 MB, and a far larger one can stop the program.

A square is opened in no grid if all their bounds together settle its answer. Otherwise it's opened only in the grids whose own bounds allow more than one of a match, another value and a missing cell. An onset also leaves it closed where it can't match, and after a grid in which it all matches.

bench/stack.stet times 50 made-up grids of 1440 by 721 cells, with a k of 25. By hand, each grid is expanded with `cells()` and its cells are gone through in turn. These times are from an AMD EPYC with AVX-512, on four cores and, in brackets, on one.

| | Frost in an ensemble | By hand | Frost at sea, with land missing | By hand | Rain on unrelated days | By hand |
|-|-:|-:|-:|-:|-:|-:|
| Agreement | 0.9 (3.0) ms | 140 ms | 5.0 (24) ms | 150 ms | 0.2 (0.5) ms | 130 ms |
| Tally | 1.1 (3.7) ms | 140 ms | 5.0 (22) ms | 150 ms | 7.1 (24) ms | 130 ms |
| Onset | 0.6 (2.0) ms | 94 ms | 2.1 (9.0) ms | 120 ms | 2.6 (8.9) ms | 80 ms |
| Longest spell | 1.0 (3.9) ms | 130 ms | 5.9 (23) ms | 140 ms | 5.6 (19) ms | 110 ms |

Just counting each member's frost takes 0.4 (0.9) ms in all on that machine.

## Size and speed
Two levels of the tree are stored together, so that sixteen squares are unpacked and judged side by side in vector lanes. On a large grid, `Grid.new`, `from_bytes`, `find`, `count`, `compare` and a stack's questions share their work among threads. `STET_CORES` limits how many, and the answers don't depend on it.

bench/main.stet measures made-up fields of 1440 by 721 cells. These times are from a 2.1 GHz Xeon with AVX-512, on four cores and, in brackets, on one. With only AVX2, expect about 30% more.

| | Temperature in tenths | Sea temperature, with land missing | Rain |
|-|-:|-:|-:|
| Bits a cell | 5.7 | 4.5 | 1.7 |
| Build | 0.5 (1.4) ms | 0.5 (1.6) ms | 0.3 (0.9) ms |
| Load | 170 (410) µs | 170 (420) µs | 70 (130) µs |
| Load trusted | 30 µs | 20 µs | 8 µs |
| Read one cell | 77 ns | 77 ns | 63 ns |
| Read all cells | 3.5 (1.8) ms | 2.9 (1.6) ms | 2.1 (1.1) ms |
| Find the top 1% | 11 (15) µs | 10 (12) µs | 19 (32) µs |
| Find all above the median | 27 (43) µs | 68 (140) µs | 68 (135) µs |
| Compare runs that differ in one storm | 31 µs | 31 µs | 13 µs |
| Compare runs where no bounds help | 170 (620) µs | 180 (660) µs | 57 (170) µs |

Scanning a list that's already expanded takes one core about 700 µs to search and 1,100 µs to compare. Pure noise takes more room than its plain values would. 2,000 of the temperature grids take 1.5 GB, and finding the 430 hottest cells in every one takes 13 ms in all.

bench/archive.stet builds, saves, loads, searches, reads and compares an archive of 150 rougher grids. The package's calls take 1.0 s of that on four cores and 2.3 s on one, and the grids take 78 MB. bench/unusual.stet times tiny, thin, flat and noisy grids.

## What's proved
The proofs are about the steps that a call is made of, in the code that runs, and for all values. **No call on a `Grid` or a `Stack` is proved from start to finish.** That each step is given the right range, tolerance, reaches, bounds and cells, and that its result gets into your answer, is only tested. A step isn't proved free of panics unless that's said below.

A square's *bounds* are its low, its high and whether any of its cells is missing. They *settle* a question if the square needn't be opened to answer it. Its sixteen *parts* are the quarters of its quarters, and a *tile* is a square of 8 by 8 cells.

**Reading back.** The first two are in proved.stet.
- Each cell of a tile reads back exactly, and a missing one as missing, whether it's read alone or with the rest. That holds wherever the tile's bytes are stored.
- A larger square gives back the bounds and the positions that were stored for its parts, provided that each part has a value or a missing cell. That the parts really are at those positions is only tested.
- Every number that building packs fits in the bits that it's given, and reads back.
- The bounds that are worked out for a tile, its quarters and its parts are exactly those of their cells. A larger square's are exactly those of its parts together.

**Searching.**
- Each `Range` call means what its name says.
- When a square's bounds settle a search, the answer is right for every cell that those bounds allow. That holds for the whole grid's bounds, and for each part's as they're unpacked.
- A missing cell never matches when bounds settle its square. In a tile that has to be opened, picking out the matches and leaving out the missing cells is only tested.

**Around a place.**
- Any center in the grid and any reaches from 0 up are turned into one or two windows that have each cell within reach once, and no other. They're inside the grid, and working them out can't panic.
- Those windows have the same cells whatever column the grid begins at. Searching them, and joining or adding up their answers, is only tested.
- The check on the arguments refuses a center outside the grid or a negative reach, and nothing else.

**Comparing.**
- When two squares' bounds settle a comparison, they're judged differing, lost, gained or unchanged just as every pair of cells that they allow would be.
- Each pair of cells in two opened tiles is judged correctly as one of those four.
- A square is skipped if it has the same bounds and bytes in both runs. It's proved that a part's bounds have to agree, and that no difference is missed among the bytes that are compared. That those are all of the square's bytes, and that a whole grid's bounds have to agree too, is only tested.

**Stacks.** These hold for any number of grids. tree/stack/meaning.stet says what each answer means.
- A stack tells exactly, from a grid's bounds, whether a square could hold a match, another value or a missing cell.
- When all the grids' bounds settle a square, each question's answer is the one that you'd get by reading any of its cells from every grid in turn. That an agreement finds nothing for an empty range is only tested.
- In such a square, a missing value never counts as a match or as a value, and a cell with no data gets no answer, not even 0. For the cells of a tile that has to be opened, that's only tested.
- A tally, an onset or a longest spell calls a square unsettled only if the bounds allow two different answers. For an agreement that's only tested, on every mix of bounds in up to four grids.
- A settled square is chosen for opening in no grid, and an unsettled one in just the grids that the Stacks section names.

**Leaving squares closed.**
- A search or a comparison calls a square unsettled only if its bounds allow two different answers.
- `extremes` and `has_match` don't choose a square for opening if it can't add to what they've found. Their answers are only tested.
- What's stored inside a closed quarter or part has no effect on the values that come out. Only its bounds do.

**Places.**
- An `Area`'s `has`, `trimmed_to` and `is_empty` are exact for any numbers, and the first two can't panic. `size` is its number of cells, and panics if that doesn't fit in an Int.
- The check on a call's window gives the whole grid if there's none. Otherwise it gives just that window, and refuses it only if it doesn't fit in the grid.
- Any window that's trimmed to a grid passes that check, with exactly the cells that are in both, even if there are none. That each call then answers for just those cells is only tested.
- A square's quarters cover each of its cells once, and so do its parts. Which parts and cells are in a window is worked out exactly.
- A square that sticks out of the grid is filled out with copies of what's inside, which is left as it was.

## What's only tested
Gathering a caller's cells into tiles, storing the squares in order, going from one square to the next, listing an answer's areas, saving and loading aren't proved. So these promises as a whole rest on tests:
- Every cell of a grid reads back exactly, and searches and comparisons list exactly the right cells. They're checked against scans of plain lists, on generated grids with flat and missing squares of every size, on all tiny grids of a few values, and on grids of one million and nine million cells (test/). A change of 1 to each cell of some noisy grids has to be noticed. The areas and their order are checked against a plain model. slow/limits.stet tries the widest grid, one of over 512 MB, and 2,000 at once.
- Each of the ten calls that take a window answers for just the cells that a trimmed window shares with the grid. That's checked on generated grids, with windows that are inside, stick out, miss, have a negative side or have numbers at the ends of an Int. A script checks that a program that trims with `overlap` doesn't compile (test/).
- A search around a cell lists just what a scan does, its count is its size, and its areas are those of `find`, cut to its reach and in the same order. That's checked on generated grids, and from every column of grids up to ten across, at each reach up to twice their width. The cells and counts are also checked on global grids (test/). Generated grids have to give the same matches when they're begun at each of their other columns.
- Settled squares aren't opened. For `find`, `count`, `cells`, `extremes`, `has_match` and `compare`, the number of squares that the walk reports opening has to equal a count made from the plain cells, on grids of up to 1,100 cells across.
- A stack's answers are those of reading each cell from every grid in turn, and a tally, an onset or a longest spell saves to the same bytes as a grid built from its cells. They're checked on generated stacks of up to five grids, on stacks of global grids (test/), and on flat grids of 2^62 cells. The number of squares that each question opens has to equal a count made by trying every mix of cells that the plain grids' bounds allow. slow/limits.stet tries stacks of 2,000 and 70,000 global grids.
- A saved grid of either version loads as it was. One that's cut short or has a flipped bit is refused, and one that's forged is either refused by `from_bytes` or answers truthfully about its cells. A forged tile is refused in every block of a grid, on one thread or several. A version 1 file whose bounds are too wide is refused even if it's trusted.

Indexes and arithmetic that aren't proved safe are checked at run time.
