// An answer, and the work that it took. The package's calls return just the answer. The count is
// for gridtree.tests, which has no other way to see that a settled square stayed closed.
pub data Measured<T> { answer: T, squares_opened: Int = 0 }
