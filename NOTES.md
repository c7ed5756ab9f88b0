# Notes

## Open questions
None.

## Rules that must always hold
1. Every cell reads back exactly as I stored it, and a missing cell reads back as missing.
2. A missing cell never counts as zero, and never matches a threshold.
3. A search finds every cell in my window whose value is in my range, once, and no other cell.
4. Comparing two runs lists exactly the cells that differ by more than my tolerance.
5. A square whose bounds settle my question is never opened.
6. A grid that I saved loads as it was, and a damaged one is refused, not misread.
7. Each of a stack's answers in my window is exactly what I'd get by reading its cell from every grid in turn.
8. In a stack, a missing value never counts as a match or as a value of zero, and a cell with no data at all never gets an answer of 0.
9. A square whose answer the stack's bounds settle is never opened.
10. A place by the grid's edge gets the same matches around it as it would if the grid began at any other longitude.
11. The count around a cell is always the size of the region that the search around it returns.
12. A window that I trim to a grid gets answers for exactly the cells that are in both, even if there are none.
13. A call answers for the whole grid only if I gave it no window, or one that has all of the grid's cells.

## Other rules
- A cell is any signed 32-bit number. The scale is the caller's to keep, and grids that are compared or stacked are taken to have the same one.
- A window that sticks out of the grid is refused, not trimmed, and never wraps around the globe. Only a search around a cell wraps.
- An empty window is allowed only if neither side is negative and it lies within the grid's edges: x and y are at least 0, x + width is at most the grid's width, and y + height at most its height. Any other is refused, which catches swapped corners. A window that's trimmed to the grid is always allowed.
- A grid with no rows or no columns is allowed. Like an empty window, it has no cells to find.
- A range whose low is above its high matches nothing.
- A cell that's missing in both runs is unchanged.
- Grids of different widths or heights can't be compared, even within a window that both have.
- A comparison skips a square whose bytes are the same in both runs, without opening it, if the window has all of that square. Only squares that are 8, 32, 128 and so on cells across have bytes of their own.
- A Region's areas come in the tree's order, and neighboring ones aren't merged.
- A cell that's missing in just one run has no value to subtract, so it isn't listed as differing. A comparison lists it separately, as lost or gained.
- Lost and gained cells are part of what a comparison asks, so it may open a square just to find them, at any tolerance.
- Listing more cells than memory holds, by `cells` or `points()`, may stop the program.
- The bounds of a square that has missing cells can rule it out of a search, but not in. It's opened as far as it takes to find those cells.
- A square isn't opened just because its bits are fetched along with its neighbor's. Four quarters are unpacked together, but a closed one's lanes are switched off, and nothing below them is visited. For the same reason a uniform 2 by 2 square keeps its place among its neighbors, as zeros. Larger uniform squares store nothing but their bounds.
- For `extremes` and `has_match`, a square is settled by its bounds along with what the call has found so far. They go in the tree's order, and judge a record's squares side by side, so they may open a square that a neighbor's values would later have settled. Once a square's bounds show `has_match` a match, only squares of the same record are still opened.

## Other rules for a search around a cell
- It looks at the columns from x minus the column reach to x plus it, and the rows from y minus the row reach to y plus it, including both ends. A column past either edge carries on from the other, on any grid. Rows past the top or bottom are left out.
- A reach that goes all the way around finds and counts each cell once.
- A reach is any Int from 0 up. A negative one is refused, and so is a center that isn't a cell of the grid. If both are wrong, the refusal names the center. The center may be a missing cell.
- Its answer is an ordinary Region, in the grid's own columns and rows, and in the tree's order. A matching square whose middle columns are out of reach gives two areas, the left one first.

## Other rules for stacks
- A stack has at least one grid, and all its grids have the same width and height. A refusal names the first position, counted from 0, whose grid differs from the first. A grid that's given twice counts twice.
- In an agreement, a cell is *met* if it matches in at least k grids. It's *undecided* if it matches in fewer, but would reach k if all its missing values matched. A cell that's missing in every grid is neither.
- A k below 1 is refused. A k above the number of grids finds nothing, and so does a range that has no 32-bit number, such as the one above the highest. A window that sticks out is still refused then.
- A tally is the number of grids in which a cell matches, and a longest spell is the most in a row. A missing value ends a spell. Both are missing for a cell that's missing in every grid, and 0 for any other that never matches.
- An onset is the position of the first grid in which a cell matches, and is missing if there's none.
- Those three are ordinary grids of the stack's size, which are missing outside the window. Each saves to the same bytes as a grid that's built from its cells.
- A stack has no limit on its window. A tally, an onset or a longest spell stores each tile that the window's edge cuts, and an answer that's too large for memory may stop the program.
- Neither making a stack nor asking it expands a grid, or needs memory for every cell.
- The stack's bounds settle a square if every choice of cells that they allow gives the same answer. It's then opened in no grid.
- Elsewhere, a grid's square stays closed if it's all missing, or has no missing cells and its bounds are wholly in or wholly out of the range. For an onset, it also stays closed if its bounds allow no match, and in every grid after one whose bounds show that all its cells match.
