// A caller makes its own Areas, with any numbers, and may ask about one before a grid checks it.
import gridtree { Area, Grid }

test "a window with no far edge can be trimmed to a grid" {
  grid = Grid.new(3, 2, [1, 2, 3, 4, 5, 6])
  start = each(1, 2)
  onward = Area { x: start, y: 1, width: Int.max_value(), height: Int.max_value() }
  trimmed = onward.trimmed_to(Area { x: 0, y: 0, width: grid.width(), height: grid.height() })
  expect trimmed == Area { x: start, y: 1, width: 3 - start, height: 1 }
  expect grid.extremes(trimmed)?.low == i32(4 + start)
}

test "a window with no far edge has the cells from its corner on" {
  start = each(1, 2)
  onward = Area { x: start, y: 1, width: Int.max_value(), height: Int.max_value() }
  expect onward.has(start, 1) and onward.has(Int.max_value(), Int.max_value())
  expect not onward.has(start - 1, 1) and not onward.has(Int.min_value(), 1)
}

test "a window whose corners were swapped has no cells, and a size of 0" {
  (width, height) = each((-2, -3), (-2, 3), (2, -3), (0, 3), (Int.min_value(), 2))
  backward = Area { x: 5, y: 5, width, height }
  expect backward.is_empty() and not backward.has(4, 4)
  expect backward.size() == 0
}

test "trimming gives the same area either way around, wherever the two are" {
  first = Area { x: -3, y: -2, width: 5, height: 4 }
  second = Area { x: -1, y: -1, width: 4, height: 4 }
  both = Area { x: -1, y: -1, width: 3, height: 3 }
  expect first.trimmed_to(second) == both and second.trimmed_to(first) == both
}

test "trimming areas that only touch gives 0 by 0 at (0, 0)" {
  area = Area { x: 5, y: 5, width: 2, height: 2 }
  expect area.trimmed_to(Area { ..area, x: 7 }) == Area { x: 0, y: 0, width: 0, height: 0 }
}
