import /tests/helpers/samples { Plain }
import ../tree

type LongSide = Int where 0 <= it <= 150

test "a flat answer in a window has the bytes of a grid that's built from its cells" (
  long: LongSide,
  short: samples.Side,
  is_tall: Bool,
  answer: i32?,
  seed: u16,
) {
  (width, height) = if is_tall { (short, long) } else { (long, short) }
  grid = Area { x: 0, y: 0, width, height }
  window = Plain { width, height, cells: [] }.window(seed)
  packed = Canvas { grid, window, edge: :exact }.flat(tree.root_place(grid), answer)
  expect building.finish(grid, packed)
    == building.from_function(grid, (x, y) => if window.has(x, y) { answer } else { none })
}
