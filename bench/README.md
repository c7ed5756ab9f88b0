# Size and speed
These timings are of made-up fields of 1440 by 721 cells. To repeat one, build its program from the project's top, as in `stet build bench/main.stet -o tmp/bench`, and run that.

Two levels of the tree are stored together, so that sixteen squares are unpacked and judged side by side with vector instructions. On a large grid, `Grid.new`, `from_bytes`, `find`, `count`, `compare` and a stack's questions share their work among threads.

## One grid
bench/main.stet gave these times on a 2.1 GHz Xeon with AVX-512, on four cores and, in brackets, on one. With only AVX2, expect about 30% more.

| | Temperature in tenths | Sea temperature, with land missing | Rain |
|-|-:|-:|-:|
| Bits a cell | 5.7 | 4.5 | 1.7 |
| Build | 0.5 (1.4) ms | 0.5 (1.6) ms | 0.3 (0.9) ms |
| Load | 170 (410) µs | 170 (420) µs | 70 (130) µs |
| Load trusted | 30 µs | 20 µs | 8 µs |
| Read one cell | 77 ns | 77 ns | 63 ns |
| Read all cells | 3.5 (1.8) ms | 2.9 (1.6) ms | 2.1 (1.1) ms |
| Find the top 1% | 11 (15) µs | 10 (12) µs | 19 (32) µs |
| Find all above the median | 27 (43) µs | 68 (140) µs | 68 (135) µs |
| Compare runs that differ in one storm | 31 µs | 31 µs | 13 µs |
| Compare runs where no bounds help | 170 (620) µs | 180 (660) µs | 57 (170) µs |

Scanning a list that's already expanded takes one core about 700 µs to search and 1,100 µs to compare. Pure noise takes more room than its plain values would. 2,000 of the temperature grids take 1.5 GB, and finding the 430 hottest cells in every one takes 13 ms in all.

bench/archive.stet builds, saves, loads, searches, reads and compares an archive of 150 rougher grids. The package's calls take 1.0 s of that on four cores and 2.3 s on one, and the grids take 78 MB. bench/unusual.stet times tiny, thin, flat and noisy grids.

## Stacks
bench/stack.stet times a stack of 50 grids, with a k of 25. By hand, each grid is expanded with `cells()` and its cells are gone through in turn. These times are from an AMD EPYC with AVX-512, on four cores and, in brackets, on one.

| | Frost in an ensemble | By hand | Frost at sea, with land missing | By hand | Rain on unrelated days | By hand |
|-|-:|-:|-:|-:|-:|-:|
| Agreement | 0.9 (3.0) ms | 140 ms | 5.0 (24) ms | 150 ms | 0.2 (0.5) ms | 130 ms |
| Tally | 1.1 (3.7) ms | 140 ms | 5.0 (22) ms | 150 ms | 7.1 (24) ms | 130 ms |
| Onset | 0.6 (2.0) ms | 94 ms | 2.1 (9.0) ms | 120 ms | 2.6 (8.9) ms | 80 ms |
| Longest spell | 1.0 (3.9) ms | 130 ms | 5.9 (23) ms | 140 ms | 5.6 (19) ms | 110 ms |

Just counting each member's frost takes 0.4 (0.9) ms in all on that machine.
