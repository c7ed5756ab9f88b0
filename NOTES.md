# Notes

## Open questions
- **Does a cell that's missing in just one run "differ by more than the tolerance"?** It has no value to subtract, so it isn't listed as differing. But a run that lost its data shouldn't look unchanged, so a comparison lists such cells separately, as lost or gained.
- **May a comparison open a square just to find its lost and gained cells?** It does. A square with both values and missing cells is opened even if its bounds show that no cell differs, unless it's the same in both runs. So two runs of sea temperature have their whole coast opened at any tolerance. If only the differing cells are wanted, a second call could leave those squares closed.
- **Should `cells` and `points()` refuse an answer that's too large for memory?** They stop the program, as making any such list would. A 34-byte file can hold a flat grid of 2^62 cells, so a caller that takes strangers' files has to check the size. The alternative is a limit that the caller can change, and a failure past it.
- **Do a square's bounds settle a search if it has missing cells too?** They can rule it out. They can't rule it in, since they don't say which cells are missing, so it's opened as far as it takes to find those.
- **How large is a "scaled whole number"?** A cell is any signed 32-bit number. The scale is the caller's to keep, and two runs are taken to have the same one.
- **Is a square "opened" if its bits are fetched along with its neighbor's?** Not as I read it. A square's four quarters are stored and unpacked together, so when one of them has to be opened, the others' lanes are filled too. Those lanes are switched off, and nothing below them is visited. For the same reason a uniform 2 by 2 square keeps its place among its neighbors, as zeros. Larger uniform squares store nothing but their bounds.
- **What settles a square for `extremes` and `has_match`?** Its bounds, along with what the call has found so far. They go in the tree's order, and judge a record's squares side by side, so they may open a square that a neighbor's values would later have settled. Once a square's bounds show `has_match` a match, only squares of the same record are still opened. The alternative is to judge squares one at a time, which gives up the speed of the lanes.

## Rules that must always hold
1. Every cell reads back exactly as I stored it, and a missing cell reads back as missing.
2. A missing cell never counts as zero, and never matches a threshold.
3. A search finds every cell in my window whose value is in my range, once, and no other cell.
4. Comparing two runs lists exactly the cells that differ by more than my tolerance.
5. A square whose bounds settle my question is never opened.
6. A grid that I saved loads as it was, and a damaged one is refused, not misread.

## Other rules
- A window that sticks out of the grid is refused, not trimmed, and never wraps around the globe.
- An empty window is allowed, and so is a grid with no rows or no columns. They have no cells to find.
- A range whose low is above its high matches nothing.
- A cell that's missing in both runs is unchanged.
- Grids of different widths or heights can't be compared, even within a window that both have.
- A comparison skips a square whose bytes are the same in both runs, without opening it, if the window has all of that square. Only squares that are 8, 32, 128 and so on cells across have bytes of their own.
- A Region's areas come in the tree's order, and neighboring ones aren't merged.
