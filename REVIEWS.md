# Reviews

## 2027-01-07, at 942565e
**No bug found.**

### What I tried
- The README's three examples, from a separate program that adds the package with `stet add`, and the demo.
- Reading, searching, searching around a cell, comparing, the four stack questions and both file versions, against plain scans of my own. That was about 450,000 sets of four related grids, most of them small, and 326 with a limit of six million cells. They had flat, missing, speckled and noisy patches, many ties, and values at both ends of 32 bits. Some ran on one core, and some without AVX-512.
- 21 million altered files with a correct checksum, in both versions. None made `from_bytes` panic. The 2.5 million that it accepted, and that were small enough to expand, answered truthfully about their cells. One saved file was also refused when cut at each byte, with each bit flipped, and when doubled.
- 20,000 pairs of grids made from known rectangles, with sides of up to 2^31.
- Windows, centers, reaches and k at the ends of an Int, grids with no cells, and 48 callers sharing a grid and a stack across threads.
- Changing one argument, and timing it. Each call on 20 million cells took about half a second at most, whether they were a row, a column or a square. A stack's time grew in step with its grids, to 0.8 s for 10,000 global ones.

### For the owner to decide
The README warns of each of these, so they aren't bugs. I tried them, and each could hurt a user.
1. **A regional grid wraps too, with no sign of it.** In the row `0, 0, 0, 0, 310`, a search above 300 around (0, 0) with a column reach of 1 finds (4, 0). On a regional grid, a station at the west edge is credited with weather from the east edge.
2. **An onset doesn't tell "never" from "no data".** For a stack of the one row `0, missing`, the onset above 300 is missing in both cells. Someone who reads that as "no frost came" needs a tally as well.
3. **`differing` leaves out cells that went missing.** Comparing `310` with `missing` gives no differing cell, and one lost. A check of `differing` alone passes a run that lost all its data, though `is_empty()` doesn't.
4. **A file of 34 bytes can stop its caller.** `from_bytes` accepts a flat grid of 2^31 by 2^31. Then `cells()` runs out of memory, and `points()` on its matches panics with an overflow. Neither is a failure that `catch` handles. A stack's large window has the same risk, which the owner has already accepted.
5. **`from_trusted_bytes` believes a forged file.** Save the row `10, 13`, change its width to 1 and mend the checksum. Its only cell is 10, but `extremes` gives a high of 13, and `has_match` above 10 is true while the count is 0. `from_bytes` refuses it.

### What's called proved
I planted these slips in a scratch copy. All 228 claims still held with the seven together, and the tests caught each one alone. So README.md should call these jobs only tested.
- A search around a cell swaps its two reaches before it works out the windows.
- A search lets the missing cells of an opened tile match.
- `count` gives the width of a square that all matches, in place of its size, even at the root.
- A comparison lists a settled square that was lost as gained, even at the root.
- A stack takes a missing cell of an opened tile to have a value that doesn't match.
- An agreement lists its undecided cells as met.
- `has_match` overlooks a match in an opened tile.

## 2027-01-07, at 318b406
**One bug found.** This review looked where the one above didn't, and didn't check again what's called proved.

### Bug: a trimmed window that misses the grid gets the whole grid's answer
README.md says "Use `overlap` to trim a window to a grid", and on a regional grid to "use `find` with a trimmed window". This program does so, in the way that tests/windows.tests does.

```stet
import weather/gridtree { Area, Grid, Range }

fn main() {
  grid = Grid.new(3, 2, [281, 305, none, 290, 312, 299])
  whole = Area { x: 0, y: 0, width: 3, height: 2 }
  for x in [2, 3] {
    window = Area { x, y: 0, width: 2, height: 2 }
    Console.print("{grid.count(Range.above(300), window.overlap(whole))}")
  }
}
```

- **The right answer** is 0 and 0, or else a refusal of the second window or of the program. That window has none of the grid's cells, and rule 3 in NOTES.md has a search find the cells in the window "and no other cell".
- **It printed** 0 and **2**, which is the count for the whole grid. It compiles with no warning.
- The other calls that take a window do the same with the second one. `find` lists (1, 0) and (1, 1), `has_match` is true, `cells` returns all six, and `extremes` has a high of 312. `compare`, `agreement`, `tally`, `onset` and `longest_spell` answer for the whole grid too. A window at (100, 100) does the same. So does one of 0 by 0 at (0, 0), whose count is 0 before it's trimmed and 2 after.
- **The harm:** someone who checks a list of stations against a regional grid gets right answers for those that are in it or by its edge. Each station further out is credited with every match in the region, with no sign of it.

### For the owner to decide
1. **A window with a negative side is called empty, but is refused.** README.md says that such an area is empty, and NOTES.md that an empty window is allowed. On a grid of 3 by 2, the window of -1 by 1 at (2, 1) fails with `Outside`. Refusing swapped corners is fair, but neither file says that it does.
2. **A global grid that repeats its first column as its last is searched one column short across the edge.** Take the row `310, 280, 290, 305, 310`, for 0° to 360°. A search above 300 around (0, 0) with a column reach of 1 finds the 310 twice, and misses the 305 next to it. Begun at 180°, the same field gives the 305 and the 310 once each. That follows the ticket's rule, but README.md doesn't say to leave the repeated column out.
3. **Grids of different scales are compared with no warning.** 30.5 in tenths and in hundredths, `305` and `3050`, are listed as differing. NOTES.md leaves the scale to the caller. README.md doesn't say so, and a saved file has no place for it.

### What else I tried
All of this gave right answers.
- `stet release` of the package, and of a program that adds it, and the package's tests as JavaScript and as Wasm. I couldn't try ARM, a Mac or Windows, whose runtimes aren't installed here.
- 1,452 version 1 files written by the package itself as it was at 76f8b50, and not by the tests' copy of its writer. Their sides were from 0 to 2,049. Each loaded with the right cells, and saved as a newly built grid does.
- 30,000 stacks of up to about 100 grids, against a plain scan. They held 18,000 forged grids that `from_bytes` accepts. Their tallies, onsets and spells were then stacked and compared in turn.
- 300 runs under `tasks.isolated` with rising limits on memory and time. Each was stopped or was right, and the grids were unharmed. Calls from inside a caller's own parallel loop were right too.
- That `Grid.build` asks for each cell once across several sheets, and stops at the first failure.

I also ran slow/limits.stet, and timed these.
- The tallest grid, of 1 by 2^31, builds in 24 s and under 2 MB, and its first and last cells are found.
- Finding the 32 million matches of a checkerboard takes 0.3 s. Around a corner it takes 0.9 s, and 2 GB.
- On 20,000 rough global grids, a stack answers for one cell in 10 ms, and for all of them in 6 s.
