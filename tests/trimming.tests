// Any window can be trimmed to a grid and then used, with no check in between.
import gridtree { Area, BadQuorum, Grid, Range, Stack }
import random { Rng }
import ./columns
import ./samples { Plain, Recipe, points_where }

const hot = Range.above(300)
const most = Int.max_value()

// All the cells of Monday's grid, and of Tuesday's.
const whole = Area { x: 0, y: 0, width: 3, height: 2 }

fn monday() -> Grid { Grid.new(3, 2, [281, 305, none, 290, 312, 299]) }

fn tuesday() -> Grid { Grid.new(3, 2, [283, 290, 301, none, 313, 299]) }

test "a trimmed window that misses the grid gets an empty answer from every call" {
  missing_the_grid = each(
    Area { x: 3, y: 0, width: 2, height: 2 },
    Area { x: -2, y: 0, width: 2, height: 2 },
    Area { x: 0, y: 2, width: 2, height: 2 },
    Area { x: 0, y: -2, width: 2, height: 2 },
    Area { x: 100, y: 100, width: 2, height: 2 },
    Area { x: 0, y: 0, width: 0, height: 0 },
    Area { x: 2, y: 1, width: -1, height: 1 },
    Area { x: most, y: most, width: most, height: most },
  )

  window = missing_the_grid.trimmed_to(whole)
  grid = monday()
  expect grid.count(hot, window) == 0
  expect grid.find(hot, window).is_empty() and not grid.has_match(hot, window)
  expect grid.cells(window).is_empty() and grid.extremes(window) is none
  expect grid.compare(tuesday(), 5, window).is_empty()

  stack = Stack.new([grid, tuesday()])
  agreement = stack.agreement(hot, 2, window)
  expect agreement.met.is_empty() and agreement.undecided.is_empty()
  expect stack.agreement(hot, 0, window) fails BadQuorum { k: 0 }

  all_missing = Grid.new(3, 2, [none; 6]).to_bytes()
  expect stack.tally(hot, window).to_bytes() == all_missing
  expect stack.onset(hot, window).to_bytes() == all_missing
  expect stack.longest_spell(hot, window).to_bytes() == all_missing
}

// Returns a position or a side for a window. It's near a grid's own, or at an end of the Ints.
fn some_number(edit rng: Rng, grid_side: Int) -> Int {
  match rng.below(10) {
    0 => [Int.min_value(), -most, most - 1, most][rng.below(4)]
    1..=3 => rng.between(-grid_side - 2, 2 * grid_side + 2)
    else => rng.between(0, grid_side)
  }
}

fn expect_answers_for_cells_in_both(plain: Plain, untrimmed: Area, seed: u16) {
  window = untrimmed.trimmed_to(plain.area())
  in_both = points_where(plain.area(), (x, y) => untrimmed.has(x, y))

  (grid, range) = (plain.packed(), plain.range(seed))
  cells = in_both.map(point => plain.at(point.x, point.y))
  values = cells.filter_map(cell => cell)
  matches = in_both.filter(point => columns.is_match(plain.at(point.x, point.y), range))
  expect grid.cells(window) == cells
  expect grid.extremes(window)?.low == values.min() and grid.extremes(window)?.high == values.max()
  expect grid.find(range, window).points() == matches
  expect grid.count(range, window) == matches.size
  expect grid.has_match(range, window) == (matches.size > 0)

  // Every cell of these two grids has an answer, so the answers show which cells were looked at.
  cold = Grid.build(plain.width, plain.height, (x, y) => i32(x + y))
  warm = Grid.build(plain.width, plain.height, (x, y) => i32(400 + x + y))
  stack = Stack.new([cold, warm])
  expect cold.compare(warm, 5, window).differing.points() == in_both
  expect stack.agreement(hot, 1, window).met.points() == in_both
  expect stack.tally(hot, window).find(Range.at_least(0)).points() == in_both
  expect stack.onset(hot, window).find(Range.at_least(0)).points() == in_both
  expect stack.longest_spell(hot, window).find(Range.at_least(0)).points() == in_both
}

test "every call answers for just the cells that a trimmed window shares with the grid" (
  recipe: Recipe,
  seed: u16,
) {
  plain = recipe.plain()
  var rng = random.stream(seed, 8)
  for _ in 0..8 {
    window = Area {
      x: some_number(edit rng, plain.width),
      y: some_number(edit rng, plain.height),
      width: some_number(edit rng, plain.width),
      height: some_number(edit rng, plain.height),
    }

    expect_answers_for_cells_in_both(plain, window, seed)
  }
}
