// A Region's areas are part of its answer. These tests work them out from the plain cells, by
// dividing the grid into quarters until each square's bounds settle the question.
import gridtree { Area, Grid, Range }
import ./helpers/samples { Patchwork, Plain, Recipe, Texture, some_tolerance }
import ./helpers/scanning { is_match, points_where }

type Outcome = listed | left_out | divided

// Returns the listed squares in the tree's order, each cut to the window. `outcome_of` is given a
// square that's cut to the grid.
fn plain_areas(plain: Plain, window: Area, outcome_of: fn(Area) -> Outcome) -> List<Area> {
  var areas = List<Area>(), waiting: List<Area> = [Area { x: 0, y: 0, width: 4096, height: 4096 }]
  while waiting.pop() is some(square) {
    part = square.trimmed_to(window)
    if part.is_empty() { continue }
    match outcome_of(square.trimmed_to(plain.area())) {
      :listed => areas.push(part)
      :left_out => {}
      :divided => {
        half = square.width / 2
        for i in reverse 0..4 {
          (x, y) = (square.x + half * (i % 2), square.y + half * (i / 2))
          waiting.push(Area { x, y, width: half, height: half })
        }
      }
    }
  }

  areas
}

fn areas_where(plain: Plain, window: Area, passes: fn(Int, Int) -> Bool) -> List<Area> {
  plain_areas(plain, window, square => {
    count = points_where(square, passes).size
    if count == square.size() { :listed } else if count == 0 { :left_out } else { :divided }
  })
}

fn expect_plain_search_areas(plain: Plain, range: Range, window: Area) {
  expected = areas_where(plain, window, (x, y) => is_match(plain.at(x, y), range))

  grid = plain.packed()
  found = grid.find(range, window)
  size = expected.sum(area => area.size())
  expect found.areas == expected and found.size == size
  expect grid.count(range, window) == size and grid.has_match(range, window) == (size > 0)
}

// Whether every value of the first list is more than the tolerance above every one of the second.
fn are_above(values: [i32], others: [i32], tolerance: u32) -> Bool {
  values.min() is some(low) and others.max() is some(high) and Int(low) - high > tolerance
}

fn expect_plain_comparison_areas(before: Plain, after: Plain, tolerance: u32, window: Area) {
  differing = plain_areas(before, window, square => {
    (a, b) = (before.values_in(square), after.values_in(square))
    is_complete = a.size == square.size() and b.size == square.size()
    if is_complete and (are_above(a, b, tolerance) or are_above(b, a, tolerance)) { return :listed }
    if square.size() == 1 { :left_out } else { :divided }
  })

  found = before.packed().compare(after.packed(), tolerance, window)
  expect found.differing.areas == differing
  expect found.differing.size == differing.sum(area => area.size())
  expect found.lost.areas
    == areas_where(before, window, (x, y) => before.at(x, y) is not none and after.at(x, y) is none)
  expect found.gained.areas
    == areas_where(before, window, (x, y) => before.at(x, y) is none and after.at(x, y) is not none)
}

test "a search lists the largest squares that match all over" (recipe: Recipe, seed: u16) {
  plain = recipe.plain()
  expect_plain_search_areas(plain, plain.range(seed), plain.window(seed))
}

test "a comparison lists the largest squares that bounds settle" (recipe: Recipe, seed: u16) {
  before = recipe.plain()
  after = before.rerun(seed)
  expect_plain_comparison_areas(before, after, some_tolerance(seed), before.window(seed))
}

test "searches and comparisons list the largest settled squares on a grid with more levels" (
  sample: samples.Large,
  seed: u16,
) {
  before = sample.plain()
  window = before.window(seed)
  expect_plain_search_areas(before, before.range(seed), window)
  expect_plain_comparison_areas(before, before.rerun(seed), some_tolerance(seed), window)
}

test "searches and comparisons list settled squares of a block or more whole" (
  sample: Patchwork,
  seed: u16,
) {
  before = sample.plain()
  window = before.window(seed)
  expect_plain_search_areas(before, before.range(seed), window)
  expect_plain_comparison_areas(before, before.patched(seed), some_tolerance(seed), window)
}

// Past 2,048 cells, a grid is built in several sheets.
test "searches and comparisons list the largest settled squares on a grid of several sheets" {
  (width, height) = each((2100, 2), (2, 2100))
  before = samples.textured(width, height, each(Texture.slope, :few_values), 7)
  expect before.packed().cells() == before.cells
  expect Grid.build(width, height, (x, y) => before.at(x, y)).to_bytes()
    == before.packed().to_bytes()
  expect_plain_search_areas(before, Range.at_least(0), before.area())
  expect_plain_comparison_areas(before, before.rerun(1), 1, before.area())
}
