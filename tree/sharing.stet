// Decides when work is worth sharing with other threads.
import parallel

// With fewer of a tree's bytes than this to go through, other threads gained nothing when timed.
const min_shared_work = 100_000

// Returns `f(x)` for each item, in order. `work` is about how many bytes they'll go through.
pub inline fn map<T, U>(items: [T], work: Int, f: pure fn(T) -> U) -> List<U> {
  if work >= min_shared_work { parallel.map(items, f) } else { items.map(f) }
}
