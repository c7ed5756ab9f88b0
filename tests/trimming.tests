// Any window can be trimmed to a grid and then used, with no check in between.
import gridtree { Area, BadQuorum, Grid, Range, Stack }

const hot = Range.above(300)
const most = Int.max_value()

// All the cells of Monday's grid, and of Tuesday's.
const whole = Area { x: 0, y: 0, width: 3, height: 2 }

fn monday() -> Grid { Grid.new(3, 2, [281, 305, none, 290, 312, 299]) }

fn tuesday() -> Grid { Grid.new(3, 2, [283, 290, 301, none, 313, 299]) }

test "a trimmed window that misses the grid gets an empty answer from every call" {
  missing_the_grid = each(
    Area { x: 3, y: 0, width: 2, height: 2 },
    Area { x: -2, y: 0, width: 2, height: 2 },
    Area { x: 0, y: 2, width: 2, height: 2 },
    Area { x: 0, y: -2, width: 2, height: 2 },
    Area { x: 100, y: 100, width: 2, height: 2 },
    Area { x: 0, y: 0, width: 0, height: 0 },
    Area { x: 2, y: 1, width: -1, height: 1 },
    Area { x: most, y: most, width: most, height: most },
  )

  window = missing_the_grid.overlap(whole)
  grid = monday()
  expect grid.count(hot, window) == 0
  expect grid.find(hot, window).is_empty() and not grid.has_match(hot, window)
  expect grid.cells(window).is_empty() and grid.extremes(window) is none
  expect grid.compare(tuesday(), 5, window).is_empty()

  stack = Stack.new([grid, tuesday()])
  agreement = stack.agreement(hot, 2, window)
  expect agreement.met.is_empty() and agreement.undecided.is_empty()
  expect stack.agreement(hot, 0, window) fails BadQuorum { k: 0 }

  all_missing = Grid.new(3, 2, [none; 6]).to_bytes()
  expect stack.tally(hot, window).to_bytes() == all_missing
  expect stack.onset(hot, window).to_bytes() == all_missing
  expect stack.longest_spell(hot, window).to_bytes() == all_missing
}
