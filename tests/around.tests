import gridtree { Area, BadReach, Grid, Outside, Point, Range, max_side }
import random
import ./helpers/examples { hot, places, small_globe }
import ./helpers/files { largest_flat }
import ./helpers/samples { Patchwork, Plain, Recipe }
import ./helpers/scanning { is_match, points_where }

data Around { x: Int, y: Int, column_reach: Int, row_reach: Int }

// Returns a center and reaches, which may go around more than once, or none if there's no cell.
fn some_place(plain: Plain, seed: u16) -> Around? {
  if plain.cells.is_empty() { return none }

  var rng = random.stream(seed, 7)
  farthest = if rng.chance(0.8) { plain.width / 2 } else { 2 * plain.width }
  Around {
    x: rng.below(plain.width),
    y: rng.below(plain.height),
    column_reach: rng.below(farthest + 1),
    row_reach: rng.below(plain.height + 2),
  }
}

// Steps through the columns one by one, and carries on from the other edge.
fn scan(plain: Plain, range: Range, place: Around) -> List<Point> {
  var is_reached = List.filled(plain.width, false)
  for x in place.x - place.column_reach..=place.x + place.column_reach {
    is_reached[x.floor_mod(plain.width)] = true
  }

  points_where(plain.area(), (x, y) => {
    is_reached[x]
      and place.y - place.row_reach <= y <= place.y + place.row_reach
      and is_match(plain.at(x, y), range)
  })
}

// Returns the cells of an area that are among some points, as one rectangle for each run of
// columns.
fn cut_to(area: Area, points: [Point]) -> List<Area> {
  inside = points.filter(point => area.has(point.x, point.y))
  (top, bottom) = (inside.first()?.y else return [], inside[inside.size - 1].y)

  var cuts = List<Area>()
  for point in inside.filter(point => point.y == top) {
    if cuts.last() is some(last) and last.x + last.width == point.x {
      cuts[cuts.size - 1].width += 1
    } else {
      cuts.push(Area { x: point.x, y: top, width: 1, height: bottom - top + 1 })
    }
  }

  cuts
}

fn expect_same_as_scan(plain: Plain, range: Range, place: Around) {
  Around { x, y, column_reach, row_reach } = place
  (grid, expected) = (plain.packed(), scan(plain, range, place))
  found = grid.find_around(range, x, y, column_reach, row_reach)
  expect found.points() == expected and found.size == expected.size
  expect grid.count_around(range, x, y, column_reach, row_reach) == expected.size
  expect found.areas == grid.find(range).areas.flat_map(area => cut_to(area, expected))
}

test "the matches around a cell are those of a scan" (
  recipe: Recipe,
  sample: Patchwork,
  seed: u16,
) {
  for plain in [recipe.plain(), sample.plain()] {
    place = some_place(plain, seed) else continue
    expect_same_as_scan(plain, plain.range(seed), place)
  }
}

test "no column is left out or seen twice, whatever the center and the reach" {
  width = each(1..=10)
  plain = Plain { width, height: 3, cells: List.filled_by(3 * width, i => some(i32(i))) }
  for x in 0..width {
    for column_reach in 0..=2 * width {
      expect_same_as_scan(plain, Range.above(0), Around { x, y: 1, column_reach, row_reach: 1 })
    }
  }
}

test "a place has the same matches wherever the grid begins" (recipe: Recipe, seed: u16) {
  plain = recipe.plain()
  Around { x, y, column_reach, row_reach } = some_place(plain, seed) else return
  (range, width) = (plain.range(seed), plain.width)
  expected = plain.packed().find_around(range, x, y, column_reach, row_reach).points()
  for start in 1..width {
    turned =
      Grid.build(width, plain.height, (column, row) => plain.at((start + column) % width, row))
    found = turned.find_around(range, (x - start).floor_mod(width), y, column_reach, row_reach)
    turned_back = found.points().map(point => Point { ..point, x: (start + point.x) % width })
    expect turned_back.sorted_by(point => (point.y, point.x)) == expected
  }
}

fn expect_size(grid: Grid, range: Range, center: (Int, Int), reaches: (Int, Int), size: Int) {
  expect grid.count_around(range, center.0, center.1, reaches.0, reaches.1) == size
  expect grid.find_around(range, center.0, center.1, reaches.0, reaches.1).size == size
}

fn expect_cells(range: Range, center: (Int, Int), reaches: (Int, Int), cells: [(Int, Int)]) {
  found = small_globe().find_around(range, center.0, center.1, reaches.0, reaches.1)
  expect places(found) == cells
  expect_size(small_globe(), range, center, reaches, cells.size)
}

test "away from the edge, a search around a cell is a search in a window" {
  expect_cells(hot, (3, 1), (1, 1), [(3, 0), (2, 1), (4, 1)])
  expect small_globe().find_around(hot, 3, 1, 1, 1).areas
    == small_globe().find(hot, Area { x: 2, y: 0, width: 3, height: 3 }).areas
}

test "columns carry on from the other edge" {
  expect_cells(hot, (0, 1), (1, 1), [(0, 0), (7, 0), (0, 1), (1, 2), (7, 2)])
  expect_cells(hot, (7, 2), (2, 0), [(1, 2), (5, 2), (7, 2)])
}

test "rows past the top or the bottom are left out" {
  expect_cells(hot, (7, 0), (1, 1), [(0, 0), (6, 0), (7, 0), (0, 1)])
  expect_cells(hot, (7, 3), (0, each(100, Int.max_value())), [(7, 0), (7, 2), (7, 3)])
}

test "reaches of 0 look at just the center, which may be missing" {
  expect_cells(hot, (0, 1), (0, 0), [(0, 1)])
  expect_cells(hot, (7, 1), (0, 0), [])
}

test "a missing neighbor isn't zero, and a backward range finds nothing" {
  expect_cells(Range.between(0, 0), (0, 1), (2, 1), [(2, 2)])
  expect_cells(Range.between(5, 4), (0, 1), (2, 1), [])
}

test "a reach that goes all the way around finds each cell once" {
  expect_cells(hot, (1, 2), (each(4, 8, 100, Int.max_value()), 0), [(1, 2), (5, 2), (7, 2)])
}

test "every column is a place of its own, even a last one that repeats the first" {
  repeating = Grid.new(5, 1, [310, 280, 290, 305, 310])
  expect repeating.find_around(hot, 0, 0, 1, 0).points().map(point => point.x) == [0, 4]

  without_repeat = Grid.new(4, 1, [310, 280, 290, 305])
  reach = each(1, 9)
  expect without_repeat.find_around(hot, 0, 0, reach, 0).points().map(point => point.x) == [0, 3]
  expect without_repeat.count_around(hot, 0, 0, reach, 0) == 2
}

test "areas from the two edges take turns, in the tree's order" {
  grid = Grid.build(4, 8, (x, y) => i32((x == 0 or x == 3) and y % 3 == 0))
  expect grid.find_around(Range.above(0), 0, 3, 1, 3).areas.map(area => (area.x, area.y))
    == [(0, 0), (3, 0), (0, 3), (3, 3), (0, 6), (3, 6)]
}

test "a matching square whose middle columns are out of reach gives two areas, the left one first" {
  flat = Grid.build(8, 4, (_, _) => 310)
  expect flat.find_around(hot, 0, 1, 1, 1).areas
    == [Area { x: 0, y: 0, width: 2, height: 3 }, Area { x: 7, y: 0, width: 1, height: 3 }]
  expect flat.count_around(hot, 0, 1, 1, 1) == 9
}

test "a center that isn't a cell of the grid is refused" {
  (x, y) = each((8, 0), (-1, 0), (0, 4), (0, -1), (Int.max_value(), Int.min_value()))
  expect small_globe().find_around(hot, x, y, 1, 1) fails Outside { .. }
  expect small_globe().count_around(hot, x, y, 1, 1) fails Outside { .. }
}

test "a grid with no cells has no center" {
  grid = each(Grid.new(0, 5, []), Grid.new(5, 0, []))
  expect grid.find_around(hot, 0, 0, 0, 0) fails Outside { .. }
  expect grid.count_around(hot, 0, 0, 0, 0) fails Outside { .. }
}

test "a negative reach is refused, once the center has been checked" {
  (columns, rows) = each((-1, 1), (1, -1), (Int.min_value(), Int.min_value()))
  expect small_globe().find_around(hot, 3, 1, columns, rows) fails BadReach { .. }
  expect small_globe().count_around(hot, 3, 1, columns, rows) fails BadReach { .. }
  expect small_globe().find_around(hot, 8, 1, columns, rows) fails Outside { .. }
  expect small_globe().count_around(hot, 8, 1, columns, rows) fails Outside { .. }
}

test "the last column of a global grid has neighbors on both sides" {
  grid = Grid.build(1440, 721, (x, _) => i32(x))
  expect_size(grid, Range.at_least(1435), (1439, 154), (8, 8), 85)
  expect_size(grid, Range.at_most(3), (1439, 154), (8, 8), 68)
  expect_size(grid, Range.at_least(0), (1439, 154), (8, 8), 289)
}

test "the largest flat grid is answered from its bounds, at any reach" {
  (grid, last, most) = (largest_flat(310), max_side - 1, Int.max_value())
  expect_size(grid, hot, (0, 0), (1_000_000_000, 1_000_000_000), 2_000_000_003_000_000_001)
  expect_size(grid, hot, (last, last), (max_side / 2 - 1, most), last * max_side)
  expect_size(grid, hot, (last, last), (most, most), 1 << 62)
}
