// The rules for windows, in every call that takes one.
import gridtree { Area, BadQuorum, DifferentSizes, Grid, Outside, Range, Stack }
import random { Rng }
import ./helpers/examples {
  expect_agreement, expect_grid, four_steps, hot, monday, places, small_globe, tuesday, two_members,
}
import ./helpers/samples { Plain, Recipe }
import ./helpers/scanning { is_match, points_where }

const most = Int.max_value()

// All the cells of Monday's grid, and of Tuesday's.
const whole = Area { x: 0, y: 0, width: 3, height: 2 }

// A caller makes its own Areas, with any numbers, and may ask about one before a grid checks it.

test "a window with no far edge has the cells from its corner on" {
  start = each(1, 2)
  onward = Area { x: start, y: 1, width: Int.max_value(), height: Int.max_value() }
  expect onward.has(start, 1) and onward.has(Int.max_value(), Int.max_value())
  expect not onward.has(start - 1, 1) and not onward.has(Int.min_value(), 1)
}

test "a window whose corners were swapped has no cells, and a size of 0" {
  (width, height) = each((-2, -3), (-2, 3), (2, -3), (0, 3), (Int.min_value(), 2))
  backward = Area { x: 5, y: 5, width, height }
  expect backward.is_empty() and not backward.has(4, 4)
  expect backward.size() == 0
}

// A call answers for its window, or for the whole grid if it has none.

test "a call with no window covers the whole grid" {
  expect monday().count(hot) == 2
  expect Stack.new([monday(), tuesday()]).tally(hot).cells() == [0, 1, 1, 0, 2, 0]

  changes = monday().compare(tuesday(), 5)
  expect places(changes.differing) == [(1, 0)]
  expect places(changes.lost) == [(0, 1)] and places(changes.gained) == [(2, 0)]
}

test "a stack answers only for the window's cells" {
  stack = four_steps()
  window = Area { x: 1, y: 0, width: 2, height: 2 }
  expect_grid(stack.tally(hot, window), [none, 2, none, none, 0, 1])
  expect_grid(stack.onset(hot, window), [none, 2, none, none, none, 3])
  expect_grid(stack.longest_spell(hot, window), [none, 2, none, none, 0, 1])
  expect_agreement(stack.agreement(hot, 2, window), [(1, 0)], [(2, 1)])
  expect_grid(stack.tally(hot, Area { ..window, width: 0 }), [none; 6])
}

// A window has to lie within the grid's edges, and is checked after a call's other arguments.

test "reading refuses a window that sticks out" {
  window = each(
    Area { x: -1, y: 0, width: 2, height: 1 },
    Area { x: 2, y: 0, width: 2, height: 1 },
    Area { x: 0, y: 0, width: 1, height: 2 },
    Area { x: 2, y: 0, width: -1, height: 1 },
    Area { x: 1, y: 0, width: Int.max_value(), height: 1 },
  )

  expect Grid.new(3, 1, [1, 2, 3]).cells(window) fails Outside { .. }
}

test "a search refuses a window that sticks out" {
  grid = Grid.new(2, 1, [1, 2])
  window = Area { x: 1, y: 0, width: 2, height: 1 }
  expect grid.find(Range.above(0), window) fails Outside { .. }
  expect grid.count(Range.above(0), window) fails Outside { .. }
  expect grid.has_match(Range.above(0), window) fails Outside { .. }
}

test "a comparison refuses a window that sticks out" {
  row = Grid.new(2, 1, [1, 2])
  expect row.compare(row, 0, Area { x: 0, y: 1, width: 1, height: 1 }) fails Outside { .. }
}

test "a stack refuses a window that sticks out" {
  stack = four_steps()
  window = Area { x: 0, y: 1, width: 3, height: 2 }
  expect stack.tally(hot, window) fails Outside { .. }
  expect stack.onset(hot, window) fails Outside { .. }
  expect stack.longest_spell(hot, window) fails Outside { .. }
  expect stack.agreement(each(hot, Range.between(5, 4)), each(1, 5), window) fails Outside { .. }
}

test "a window doesn't wrap around the grid's edge" {
  window = Area { x: -1, y: 0, width: 3, height: 3 }
  expect small_globe().find(hot, window) fails Outside { .. }
  expect small_globe().count(hot, window) fails Outside { .. }
}

test "an untrimmed window is refused if it sticks out or has a negative side, even an empty one" {
  window = each(
    Area { x: 3, y: 0, width: 2, height: 2 },
    Area { x: 2, y: 1, width: -1, height: 1 },
    Area { x: 4, y: 0, width: 0, height: 0 },
    Area { x: 0, y: 0, width: 0, height: 3 },
  )

  expect monday().count(hot, window) fails Outside { .. }
}

test "an empty window may be at the grid's far corner" {
  expect monday().count(hot, Area { x: 3, y: 2, width: 0, height: 0 }) == 0
}

test "a comparison checks the grids' sizes before its window" {
  (flat, outside) = (Grid.build(8, 4, (_, _) => 310), Area { x: 9, y: 9, width: 1, height: 1 })
  expect monday().compare(flat, 0, outside) fails DifferentSizes { .. }
}

test "an agreement's k is checked before its window" {
  outside = Area { x: 9, y: 9, width: 1, height: 1 }
  expect two_members().agreement(hot, 0, outside) fails BadQuorum { k: 0 }
}

// Any window can be trimmed to a grid and then used, with no check in between.

test "trimming gives the same area either way around, wherever the two are" {
  first = Area { x: -3, y: -2, width: 5, height: 4 }
  second = Area { x: -1, y: -1, width: 4, height: 4 }
  both = Area { x: -1, y: -1, width: 3, height: 3 }
  expect first.trimmed_to(second) == both and second.trimmed_to(first) == both
}

test "trimming areas that only touch gives 0 by 0 at (0, 0)" {
  area = Area { x: 5, y: 5, width: 2, height: 2 }
  expect area.trimmed_to(Area { ..area, x: 7 }) == Area { x: 0, y: 0, width: 0, height: 0 }
}

test "a window with no far edge can be trimmed to a grid" {
  grid = Grid.new(3, 2, [1, 2, 3, 4, 5, 6])
  start = each(1, 2)
  onward = Area { x: start, y: 1, width: Int.max_value(), height: Int.max_value() }
  trimmed = onward.trimmed_to(Area { x: 0, y: 0, width: grid.width(), height: grid.height() })
  expect trimmed == Area { x: start, y: 1, width: 3 - start, height: 1 }
  expect grid.extremes(trimmed)?.low == i32(4 + start)
}

test "a trimmed window that misses the grid gets an empty answer from every call" {
  missing_the_grid = each(
    Area { x: 3, y: 0, width: 2, height: 2 },
    Area { x: -2, y: 0, width: 2, height: 2 },
    Area { x: 0, y: 2, width: 2, height: 2 },
    Area { x: 0, y: -2, width: 2, height: 2 },
    Area { x: 100, y: 100, width: 2, height: 2 },
    Area { x: 0, y: 0, width: 0, height: 0 },
    Area { x: 2, y: 1, width: -1, height: 1 },
    Area { x: most, y: most, width: most, height: most },
  )

  window = missing_the_grid.trimmed_to(whole)
  grid = monday()
  expect grid.count(hot, window) == 0
  expect grid.find(hot, window).is_empty() and not grid.has_match(hot, window)
  expect grid.cells(window).is_empty() and grid.extremes(window) is none
  expect grid.compare(tuesday(), 5, window).is_empty()

  stack = Stack.new([grid, tuesday()])
  agreement = stack.agreement(hot, 2, window)
  expect agreement.met.is_empty() and agreement.undecided.is_empty()
  expect stack.agreement(hot, 0, window) fails BadQuorum { k: 0 }

  all_missing = Grid.new(3, 2, [none; 6]).to_bytes()
  expect stack.tally(hot, window).to_bytes() == all_missing
  expect stack.onset(hot, window).to_bytes() == all_missing
  expect stack.longest_spell(hot, window).to_bytes() == all_missing
}

test "a window can be trimmed to a grid that has no cells" {
  window = Area { x: 0, y: 0, width: 2, height: 2 }
  no_cells = Area { x: 0, y: 0, width: 0, height: 5 }
  expect Grid.new(0, 5, []).count(hot, window.trimmed_to(no_cells)) == 0
}

fn hot_once_trimmed(window: Area) -> List<(Int, Int)> {
  places(monday().find(hot, window.trimmed_to(whole)))
}

test "a trimmed window that stuck out keeps its cells that are in the grid" {
  last_column = Area { x: 2, y: 0, width: 2, height: 2 }.trimmed_to(whole)
  expect monday().cells(last_column) == [none, 299] and monday().count(hot, last_column) == 0
  expect hot_once_trimmed(Area { x: 1, y: -5, width: 9, height: 6 }) == [(1, 0)]
  expect hot_once_trimmed(Area { x: 1, y: 1, width: most, height: most }) == [(1, 1)]
  expect hot_once_trimmed(Area { x: -3, y: -3, width: 10, height: 10 }) == [(1, 0), (1, 1)]
}

test "a station's count falls to 0 as it leaves a regional grid" {
  grid = Grid.build(200, 160, (x, y) => i32(x + y))
  region = Area { x: 0, y: 0, width: 200, height: 160 }
  corners = [(190, 100), (192, 152), (199, 159), (200, 152), (192, 160), (-17, 152)]
  windows = corners.map(((x, y)) => Area { x, y, width: 17, height: 17 }.trimmed_to(region))
  expect windows.map(window => grid.count(hot, window)) == [105, 64, 1, 0, 0, 0]
  expect grid.count(hot) == 1711
}

// Returns a position or a side for a window. It's near a grid's own, or at an end of the Ints.
fn some_number(edit rng: Rng, grid_side: Int) -> Int {
  match rng.below(10) {
    0 => [Int.min_value(), -most, most - 1, most][rng.below(4)]
    1..=3 => rng.between(-grid_side - 2, 2 * grid_side + 2)
    else => rng.between(0, grid_side)
  }
}

fn expect_answers_for_cells_in_both(plain: Plain, untrimmed: Area, seed: u16) {
  window = untrimmed.trimmed_to(plain.area())
  in_both = points_where(plain.area(), (x, y) => untrimmed.has(x, y))
  expect window.is_empty() == in_both.is_empty()

  (grid, range) = (plain.packed(), plain.range(seed))
  cells = in_both.map(point => plain.at(point.x, point.y))
  values = cells.filter_map(cell => cell)
  matches = in_both.filter(point => is_match(plain.at(point.x, point.y), range))
  expect grid.cells(window) == cells
  expect grid.extremes(window)?.low == values.min() and grid.extremes(window)?.high == values.max()
  expect grid.find(range, window).points() == matches
  expect grid.count(range, window) == matches.size
  expect grid.has_match(range, window) == (matches.size > 0)

  // Every cell of these two grids has an answer, so the answers show which cells were looked at.
  cold = Grid.build(plain.width, plain.height, (x, y) => i32(x + y))
  warm = Grid.build(plain.width, plain.height, (x, y) => i32(400 + x + y))
  stack = Stack.new([cold, warm])
  expect cold.compare(warm, 5, window).differing.points() == in_both
  expect stack.agreement(hot, 1, window).met.points() == in_both
  expect stack.tally(hot, window).find(Range.at_least(0)).points() == in_both
  expect stack.onset(hot, window).find(Range.at_least(0)).points() == in_both
  expect stack.longest_spell(hot, window).find(Range.at_least(0)).points() == in_both
}

test "every call answers for just the cells that a trimmed window shares with the grid" (
  recipe: Recipe,
  seed: u16,
) {
  plain = recipe.plain()
  var rng = random.stream(seed, 8)
  for _ in 0..8 {
    window = Area {
      x: some_number(edit rng, plain.width),
      y: some_number(edit rng, plain.height),
      width: some_number(edit rng, plain.width),
      height: some_number(edit rng, plain.height),
    }

    expect_answers_for_cells_in_both(plain, window, seed)
  }
}
