import gridtree {
  Agreement, Area, BadQuorum, EmptyStack, Grid, MismatchedGrid, Range, Stack, max_side,
}
import ./helpers/columns
import ./helpers/examples { expect_agreement, expect_grid, four_steps, hot, steps, two_members }
import ./helpers/files { largest_flat }
import ./helpers/samples { Large, Patchwork, Plain, PlainStack, Recipe }
import ./helpers/scanning { points_where }

fn zeros(width: Int, height: Int) -> Grid { Grid.build(width, height, (_, _) => 0) }

test "a stack of no grids is refused" { expect Stack.new([]) fails EmptyStack {} }

test "the first grid of another width or height is named" {
  expect Stack.new([zeros(3, 2), zeros(3, 2), zeros(2, 3), zeros(1, 1)]) fails MismatchedGrid {
    position: 2,
    ..,
  }

  expect Stack.new([zeros(3, 2), zeros(3, 1)]) fails MismatchedGrid { position: 1, .. }
  expect Stack.new([zeros(0, 5), zeros(0, 5), zeros(0, 4)]) fails MismatchedGrid { position: 2, .. }
  expect Stack.new([zeros(0, 5), zeros(1, 5)]) fails MismatchedGrid { position: 1, .. }
}

test "the tally, onset and longest spell of four steps are as worked by hand" {
  stack = four_steps()
  expect_grid(stack.tally(hot), [3, 2, none, 2, 0, 1])
  expect_grid(stack.onset(hot), [0, 2, none, 0, none, 3])
  expect_grid(stack.longest_spell(hot), [2, 2, none, 1, 0, 1])
}

test "a cell is undecided if its missing values could bring it to k" {
  stack = four_steps()
  expect_agreement(stack.agreement(hot, 2), [(0, 0), (1, 0), (0, 1)], [(2, 1)])
  expect_agreement(stack.agreement(hot, 3), [(0, 0)], [(0, 1), (2, 1)])
  expect_agreement(stack.agreement(hot, each(4, 5, (1 << 32) + 1, Int.max_value())), [], [])
}

test "a k below 1 is refused" {
  k = each(0, -1, Int.min_value())
  expect four_steps().agreement(hot, k) fails BadQuorum { .. }
}

test "a missing value isn't a zero" {
  stack = four_steps()
  expect_grid(stack.tally(Range.between(0, 0)), [0, 0, none, 0, 1, 0])
  expect_grid(stack.onset(Range.between(0, 0)), [none, none, none, none, 0, none])
  expect_grid(stack.longest_spell(Range.between(0, 0)), [0, 0, none, 0, 1, 0])
  expect_agreement(stack.agreement(Range.between(0, 0), 1), [(1, 1)], [(0, 1), (2, 1)])
}

test "nothing matches a range that has no values" {
  stack = four_steps()
  range = each(Range.between(5, 4), Range.above(i32.max_value()), Range.below(i32.min_value()))
  expect_grid(stack.tally(range), [0, 0, none, 0, 0, 0])
  expect_grid(stack.onset(range), [none; 6])
  expect_grid(stack.longest_spell(range), [0, 0, none, 0, 0, 0])
  expect_agreement(stack.agreement(range, 1), [], [])
}

test "grids with no cells have answers with none" {
  stack = Stack.new([zeros(0, 5), zeros(0, 5)])
  expect stack.tally(hot).to_bytes() == zeros(0, 5).to_bytes()
  expect stack.onset(hot).to_bytes() == zeros(0, 5).to_bytes()
  expect stack.longest_spell(hot).to_bytes() == zeros(0, 5).to_bytes()
  expect_agreement(stack.agreement(hot, 1), [], [])
}

test "a grid counts as often as it's given" {
  var grids = List.filled(70_000, Grid.new(3, 2, steps[1]))
  grids.push(Grid.new(3, 2, steps[3]))
  stack = Stack.new(grids)
  expect_grid(stack.tally(hot), [70_001, 1, none, 0, 0, 1])
  expect_grid(stack.onset(hot), [0, 70_000, none, none, none, 70_000])
  expect_grid(stack.longest_spell(hot), [70_001, 1, none, 0, 0, 1])
  expect_agreement(stack.agreement(hot, 70_001), [(0, 0)], [])
}

// Returns the file of a grid that's built from each column's answer.
fn saved_answers(plain: PlainStack, window: Area, answer_of: fn([i32?]) -> i32?) -> List<u8> {
  Plain { width, height, .. } = plain.grids[0]
  built = Grid.build(width, height, (x, y) => {
    if window.has(x, y) { answer_of(plain.column(x, y)) } else { none }
  })

  built.to_bytes()
}

fn expect_answers_match_columns(first: Plain, seed: u16) {
  (plain, range, window) = (first.stacked(seed), first.range(seed), first.window(seed))
  stack = plain.packed()
  expect stack.tally(range, window).to_bytes()
    == saved_answers(plain, window, column => columns.tally(column, range))
  expect stack.onset(range, window).to_bytes()
    == saved_answers(plain, window, column => columns.onset(column, range))
  expect stack.longest_spell(range, window).to_bytes()
    == saved_answers(plain, window, column => columns.longest_spell(column, range))

  for k in 1..=plain.grids.size + 1 {
    Agreement { met, undecided } = stack.agreement(range, k, window)
    expect met.points()
      == points_where(window, (x, y) => columns.agreement(plain.column(x, y), range, k) == :met)
    expect undecided.points() == points_where(
      window,
      (x, y) => columns.agreement(plain.column(x, y), range, k) == :undecided,
    )
  }
}

test "a stack answers as reading each cell from every grid does" (recipe: Recipe, seed: u16) {
  expect_answers_match_columns(recipe.plain(), seed)
}

test "a stack of grids with more levels answers as reading each cell from every grid does" (
  sample: Large,
  seed: u16,
) {
  expect_answers_match_columns(sample.plain(), seed)
}

test "a stack with settled blocks answers as reading each cell from every grid does" (
  sample: Patchwork,
  seed: u16,
) {
  expect_answers_match_columns(sample.plain(), seed)
}

test "the largest flat grids are answered from their bounds" {
  stack = Stack.new([largest_flat(290), largest_flat(310), largest_flat(310)])
  expect stack.tally(hot).to_bytes() == largest_flat(2).to_bytes()
  expect stack.longest_spell(hot).to_bytes() == largest_flat(2).to_bytes()
  expect stack.onset(hot).to_bytes() == largest_flat(1).to_bytes()
  expect stack.agreement(hot, 2).met.size == 1 << 62

  window = Area { x: 1_000_000_000, y: 7, width: 3, height: 2 }
  tally = Grid.from_bytes(stack.tally(hot, window).to_bytes())
  expect tally.cells(window) == List.filled(6, some(i32(2)))
  expect tally.count(Range.at_least(i32.min_value())) == 6
}

test "a window's edge costs nothing where it needn't be stored" {
  stack = Stack.new([largest_flat(290), largest_flat(310)])
  window = Area { x: 1, y: 1, width: max_side - 2, height: max_side - 2 }
  expect stack.agreement(hot, 1, window).met.areas == [window]
  expect stack.onset(Range.above(400), window).packed_size() == 0
}

test "an answer can be searched, compared and stacked" {
  stack = four_steps()
  (tally, spell) = (stack.tally(hot), stack.longest_spell(hot))
  expect tally.count(Range.at_least(2)) == 3 and tally.compare(spell, 0).differing.size == 2
  expect_grid(Stack.new([tally, spell]).tally(Range.at_least(2)), [2, 2, none, 1, 0, 0])
}

fn cell_at(x: Int, y: Int) -> Area { Area { x, y, width: 1, height: 1 } }

test "an agreement lists the largest squares that are met all over, cut to the window" {
  stack = two_members()
  all_over = stack.agreement(hot, 1)
  expect all_over.met.areas
    == [Area { x: 0, y: 0, width: 2, height: 2 }, cell_at(2, 0), cell_at(3, 0), cell_at(2, 1)]
  expect all_over.undecided.is_empty()

  in_window = stack.agreement(hot, 1, Area { x: 1, y: 0, width: 2, height: 2 })
  expect in_window.met.areas
    == [Area { x: 1, y: 0, width: 1, height: 2 }, cell_at(2, 0), cell_at(2, 1)]
  expect_agreement(stack.agreement(hot, 2), [], [(2, 1)])
}

test "a tally can be searched around a cell" {
  tally = two_members().tally(hot)
  expect tally.cells() == [1, 1, 1, 1, 1, 1, 1, 0]
  expect tally.find_around(Range.at_most(0), 0, 1, 1, 0).areas == [cell_at(3, 1)]
  expect tally.count_around(Range.at_least(1), 0, 1, 1, 1) == 5
}
