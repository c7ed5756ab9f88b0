# Upgrading from an earlier copy of the package

## Files in version 1
Files are written as version 2, which earlier copies of this package can't read. A version 1 file still loads, but it's checked and converted each time, even by `from_trusted_bytes`. That takes about 11 ms for a global grid, so save it again.

## Programs that call `overlap`
A program that calls `overlap` no longer compiles. That call gave `none` for areas that share no cell, and a window of `none` covers the whole grid. Change your program like this:

| In place of | Write |
|-|-|
| `grid.count(range, window.overlap(whole))` | `grid.count(range, window.trimmed_to(whole))` |
| `a.overlap(b) is none` | `a.trimmed_to(b).is_empty()` |
| `both = a.overlap(b) else …` | `both = a.trimmed_to(b)`, and then `if both.is_empty() { … }` |
