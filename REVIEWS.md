# Reviews

## 2027-01-07, at 942565e
**No bug found.**

### What I tried
- The README's three examples, from a separate program that adds the package with `stet add`, and the demo.
- Reading, searching, searching around a cell, comparing, the four stack questions and both file versions, against plain scans of my own. That was about 450,000 sets of four related grids, most of them small, and 326 with a limit of six million cells. They had flat, missing, speckled and noisy patches, many ties, and values at both ends of 32 bits. Some ran on one core, and some without AVX-512.
- 21 million altered files with a correct checksum, in both versions. None made `from_bytes` panic. The 2.5 million that it accepted, and that were small enough to expand, answered truthfully about their cells. One saved file was also refused when cut at each byte, with each bit flipped, and when doubled.
- 20,000 pairs of grids made from known rectangles, with sides of up to 2^31.
- Windows, centers, reaches and k at the ends of an Int, grids with no cells, and 48 callers sharing a grid and a stack across threads.
- Changing one argument, and timing it. Each call on 20 million cells took about half a second at most, whether they were a row, a column or a square. A stack's time grew in step with its grids, to 0.8 s for 10,000 global ones.

### For the owner to decide
The README warns of each of these, so they aren't bugs. I tried them, and each could hurt a user.
1. **A regional grid wraps too, with no sign of it.** In the row `0, 0, 0, 0, 310`, a search above 300 around (0, 0) with a column reach of 1 finds (4, 0). On a regional grid, a station at the west edge is credited with weather from the east edge.
2. **An onset doesn't tell "never" from "no data".** For a stack of the one row `0, missing`, the onset above 300 is missing in both cells. Someone who reads that as "no frost came" needs a tally as well.
3. **`differing` leaves out cells that went missing.** Comparing `310` with `missing` gives no differing cell, and one lost. A check of `differing` alone passes a run that lost all its data, though `is_empty()` doesn't.
4. **A file of 34 bytes can stop its caller.** `from_bytes` accepts a flat grid of 2^31 by 2^31. Then `cells()` runs out of memory, and `points()` on its matches panics with an overflow. Neither is a failure that `catch` handles. A stack's large window has the same risk, which the owner has already accepted.
5. **`from_trusted_bytes` believes a forged file.** Save the row `10, 13`, change its width to 1 and mend the checksum. Its only cell is 10, but `extremes` gives a high of 13, and `has_match` above 10 is true while the count is 0. `from_bytes` refuses it.

### What's called proved
I planted these slips in a scratch copy. All 228 claims still held with the seven together, and the tests caught each one alone. So README.md should call these jobs only tested.
- A search around a cell swaps its two reaches before it works out the windows.
- A search lets the missing cells of an opened tile match.
- `count` gives the width of a square that all matches, in place of its size, even at the root.
- A comparison lists a settled square that was lost as gained, even at the root.
- A stack takes a missing cell of an opened tile to have a value that doesn't match.
- An agreement lists its undecided cells as met.
- `has_match` overlooks a match in an opened tile.
