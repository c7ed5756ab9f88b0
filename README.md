# gridtree
A Stet package that keeps forecast grids compact, and searches them without expanding them. It divides a grid into quarters again and again, stops at uniform squares, and stores each square's low and high as differences from its parent's (a k²-raster). A question opens only the squares whose bounds leave its answer open.

Add it to a program with `stet add PATH/TO/THIS/FOLDER weather/gridtree`.

```stet
import weather/gridtree { Area, Grid, Range }

fn main() {
  // Temperatures in tenths of a degree, a row at a time. `none` is a missing cell.
  monday = Grid.new(3, 2, [281, 305, none, 290, 312, 299])
  tuesday = Grid.new(3, 2, [283, 290, 301, 290, 313, 299])

  for point in monday.find(Range.above(300)).points() {
    Console.print("hot at {point.x}, {point.y}")  // 1, 0 and then 1, 1
  }

  bottom_row = Area { x: 0, y: 1, width: 3, height: 1 }
  Console.print("{monday.count(Range.between(290, 300), bottom_row)} mild")  // 2 mild

  changes = monday.compare(tuesday, 5)
  Console.print("{changes.differing.size} differing, {changes.gained.size} gained")  // 1 and 1

  loaded = Grid.from_bytes(monday.to_bytes())
  if loaded.get(2, 0) is none { Console.print("2, 0 is still missing") }
}
```

demo/main.stet is a longer example, which scales floats and draws maps. Build it with `stet build demo/main.stet -o tmp/demo`.

## Calls
A cell is an `i32`, or `none` if it's missing. `x` is its column and `y` its row, both from 0. A grid can have any shape, with sides of up to 2^31, and never changes once it's built. A `window` is an `Area`, and can be left out to cover the whole grid. A cell or window outside the grid fails with `Outside`.

| Call | What it does |
|-|-|
| `Grid.new(width, height, cells)` | Builds a grid from a list. |
| `Grid.build(width, height, (x, y) => …)` | Builds one from a function, such as one that scales floats or turns a fill value into `none`. |
| `get(x, y)`, `cells(window)` | Read one cell, or a window's cells a row at a time. |
| `extremes(window)` | Returns the `low` and `high`, or `none` if there are no values. |
| `find(range, window)` | Returns the cells in a range, as a `Region`. |
| `count(range, window)`, `has_match(range, window)` | Say how many there are, or whether there's any. |
| `compare(other, tolerance, window)` | Returns three Regions. `differing` has the cells that are more than the tolerance apart. `lost` and `gained` have those that are missing only in `other`, and only in this grid. `is_empty()` says that all three are empty. |
| `to_bytes()`, `Grid.from_bytes(bytes)` | Save and load a grid. Loading checks a checksum and every square. |
| `Grid.from_trusted_bytes(bytes)` | Checks only the header and the checksum. Use it for your own files, since a forged one could give wrong answers or a panic. |
| `width()`, `height()`, `packed_size()` | Return its shape, and the bytes that its squares take. |

A range is `Range.above(n)`, `at_least(n)`, `below(n)`, `at_most(n)` or `between(low, high)`, which includes both ends. A `Region` has its number of cells as `size`, and the cells as rectangles that don't overlap in `areas`. `points()` lists them one by one, a row at a time.

tree/packing.stet describes the layout of the bits, and tree/saved.stet that of a file.

## Size and speed
bench/main.stet measures made-up fields of 1440 by 721 cells. These times are from one core of a 2.1 GHz Xeon.

| | Temperature in tenths | Sea temperature, with land missing | Rain |
|-|-:|-:|-:|
| Bits a cell | 5.9 | 4.5 | 1.6 |
| Build | 9 ms | 8 ms | 5 ms |
| Load, and load trusted | 8 ms, 0.04 ms | 7 ms, 0.03 ms | 2 ms, 0.01 ms |
| Read one cell | 150 ns | 150 ns | 100 ns |
| Read all cells | 12 ms | 9 ms | 3 ms |
| Find the top 1% | 0.05 ms | 0.04 ms | 0.1 ms |
| Find all above the median | 0.2 ms | 0.7 ms | 0.9 ms |
| Compare runs that differ in one storm | 0.3 ms | 0.2 ms | 0.1 ms |
| Compare runs where no bounds help | 15 ms | 12 ms | 3 ms |

Scanning a list that's already expanded takes about 0.8 ms to search and 1.3 ms to compare, so the tree is slower when it has to open everything. Pure noise also takes more room than its plain values would. 2,000 of the temperature grids take 1.5 GB, and finding the 430 hottest cells in every one takes 26 ms in all.

## What's proved
The decisions that are made about each square are proved, for all values:
- When a square's bounds settle a search, the answer is right for every cell that those bounds allow. A missing cell never matches, and each `Range` call means what its name says.
- When two squares' bounds settle a comparison, the answer is right for every pair of cells that they allow, and so is the comparison of two single cells. A missing cell is never judged to differ.
- The rules for searching and comparing call a square unsettled only if its bounds allow two different answers.
- Joining two squares' bounds covers the cells of both, and is no wider than it has to be.
- A difference from a parent's low or high fits the width that it's given, and gives back the exact value.
- A square's four quarters cover each of its cells once.

## What's only tested
Building the tree, packing and unpacking its bits, the walks that apply those decisions, and saving and loading aren't proved. So these promises as a whole rest on tests:
- Every cell reads back exactly, and searches and comparisons list exactly the right cells. They're checked against scans of plain lists, on generated grids, on all tiny grids of a few values, and on grids of a million cells (test/). slow/limits.stet tries the widest grid, one of over 512 MB, and 2,000 at once.
- Settled squares aren't opened. For `find`, `count`, `cells` and `compare`, the number of squares opened has to equal a count made from the plain cells. `has_match` may open no more than `find`, and `extremes` is checked on examples.
- A saved grid loads as it was. One that's cut short or has a flipped bit is refused, and one that's forged is either refused by `from_bytes` or answers truthfully about its cells.

Indexes and arithmetic that aren't proved safe are checked at run time.
