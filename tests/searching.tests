import gridtree { Area, Grid, Point, Range }
import ./helpers/samples { Plain, Recipe }
import ./helpers/scanning { is_match, points_where }

fn expect_search_matches_scan(plain: Plain, range: Range, window: Area) {
  expected = points_where(window, (x, y) => is_match(plain.at(x, y), range))

  grid = plain.packed()
  found = grid.find(range, window)
  expect found.points() == expected
  expect found.size == expected.size and found.is_empty() == expected.is_empty()
  expect found.areas.all(area => area.width > 0 and area.height > 0)
  expect grid.count(range, window) == expected.size
  expect grid.has_match(range, window) == (expected.size > 0)
}

test "a search finds just what a scan of the window does" (recipe: Recipe, seed: u16) {
  plain = recipe.plain()
  expect_search_matches_scan(plain, plain.range(seed), plain.window(seed))
}

test "every 3 by 2 grid of four kinds of cell is searched correctly" {
  choices: [i32?; 4] = [none, -1, 0, 1]
  range = each(Range.between(0, 0), Range.at_most(0), Range.above(0))
  for code in 0..4096 {
    plain = Plain {
      width: 3,
      height: 2,
      cells: List.filled_by(6, i => choices[(code >> (2 * i)) & 3]),
    }

    expect_search_matches_scan(plain, range, Area { x: code % 2, y: 0, width: 2, height: 2 })
  }
}

test "a missing cell is neither zero nor past any threshold" {
  grid = Grid.new(4, 1, [0, none, i32.min_value(), i32.max_value()])
  expect grid.find(Range.between(0, 0)).points() == [Point { x: 0, y: 0 }]
  expect grid.count(Range.at_least(i32.min_value())) == 3
  expect grid.count(Range.at_most(i32.max_value())) == 3
  expect not Grid.new(2, 1, [none, none]).has_match(Range.at_least(i32.min_value()))
}

test "nothing is beyond the extreme values, or in a backward range" {
  grid = Grid.new(3, 1, [i32.min_value(), 0, i32.max_value()])
  range = each(Range.above(i32.max_value()), Range.below(i32.min_value()), Range.between(1, -1))
  expect not grid.has_match(range) and grid.find(range).is_empty()
}

test "a square that matches all over is returned as one area, cut to the grid" {
  grid = Grid.build(13, 6, (x, y) => i32(if x < 8 { y } else { 100 + y }))
  expect grid.find(Range.at_least(100)).areas == [Area { x: 8, y: 0, width: 5, height: 6 }]
}

test "cells that are many rows apart are listed a row at a time" {
  spikes = [Point { x: 5, y: 1 }, Point { x: 0, y: 2 }, Point { x: 6, y: 2 }, Point { x: 3, y: 90 }]
  grid = Grid.build(8, 100, (x, y) => i32(spikes.has(Point { x, y })))
  expect grid.find(Range.above(0)).points() == spikes
}
