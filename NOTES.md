# Notes

## Open questions
None.

## Rules that must always hold
1. Every cell reads back exactly as I stored it, and a missing cell reads back as missing.
2. A missing value never counts as zero or as a match, in a grid or in a stack. A cell with no data in any of a stack's grids never gets an answer of 0.
3. A search finds every cell in my window whose value is in my range, once, and no other cell.
4. Comparing two runs lists exactly the cells that differ by more than my tolerance.
5. A square is never opened if its bounds settle my question, or if those of a stack's grids do together.
6. A grid that I saved loads as it was, and a damaged one is refused, not misread.
7. Each of a stack's answers in my window is exactly what I'd get by reading its cell from every grid in turn.
8. A place by the grid's edge gets the same matches around it as it would if the grid began at any other longitude.
9. The count around a cell is always the size of the region that the search around it returns.
10. A window that I trim to a grid gets answers for exactly the cells that are in both, even if there are none. A call answers for the whole grid only if I gave it no window, or one that has all of the grid's cells.

## Other rules
These are the ones that neither SPEC.md nor README.md gives.

### Answers and refusals
- A grid with no rows or no columns is allowed, and has no cells to find.
- A range whose low is above its high matches nothing.
- Grids of different widths or heights can't be compared, even within a window that both have.
- If two arguments are wrong, the refusal names the grids' sizes or an agreement's k before the window, and a center before a reach. A window that sticks out is refused even if the range or k could find nothing.
- A Region's areas come in the tree's order, and neighboring ones aren't merged. Around a cell, a matching square whose middle columns are out of reach gives two areas, the left one first.
- A tally, an onset or a longest spell saves to the same bytes as a grid that's built from its cells.
- Neither making a stack nor asking it expands a grid, or needs memory for every cell.

### Which squares are opened (rule 5)
- The bounds of a square that has missing cells can rule it out of a search, but not in. It's opened as far as it takes to find those cells. A comparison likewise opens a square just to find lost and gained cells, at any tolerance.
- A comparison skips a square whose bytes are the same in both runs, without opening it, if the window has all of that square. Only squares that are 8, 32, 128 and so on cells across have bytes of their own.
- For `extremes` and `has_match`, a square is settled by its bounds along with what the call has found so far. They go in the tree's order, and judge a record's squares side by side, so they may open a square that a neighbor's values would later have settled. Once a square's bounds show `has_match` a match, only squares of the same record are still opened.
- A stack's bounds settle a square if every choice of cells that they allow gives the same answer. Even in a square that they don't settle, a grid stays closed if it's all missing there, or has no missing cells and its bounds are wholly in or wholly out of the range. For an onset, it also stays closed if its bounds allow no match, and so does every grid after one whose bounds show that all its cells match.
- A square doesn't count as opened just because its bits are fetched along with its neighbor's. Four quarters are unpacked together, but a closed one's lanes are switched off, and nothing below them is visited. For the same reason a uniform 2 by 2 square keeps its place among its neighbors, as zeros. Larger uniform squares store nothing but their bounds.
