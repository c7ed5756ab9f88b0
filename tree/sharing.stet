// Decides when work is worth sharing with other threads.
import parallel

// With fewer of a tree's bytes than this to go through, other threads gained nothing when timed.
const min_shared_work = 100_000

// Returns `f(x)` for each item, in order. `work` is about how many bytes they'll go through.
pub inline fn map<T, U>(items: [T], work: Int, f: pure fn(T) -> U) -> List<U> {
  if work >= min_shared_work { parallel.map(items, f) } else { items.map(f) }
}

// A sheet with fewer cells is packed in about the time that it takes to wake the other threads.
const min_shared_cells = 1 << 16

pub inline fn helps_to_pack(cell_count: Int) -> Bool { cell_count >= min_shared_cells }

// Threads can only fill a list that has been cleared first, which undoes the gain on one that fits
// in a single core's cache.
const min_shared_areas = 100_000

pub inline fn helps_to_list(area_count: Int) -> Bool { area_count >= min_shared_areas }
