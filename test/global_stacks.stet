// Asks stacks of global grids every question, which takes several threads, and checks each answer
// against the expanded grids.
import gridtree { Area, Grid, Range, Stack }
import /bench/by_hand
import /bench/weather { height, width }
import /tests/helpers/confirming { confirm }
import /tests/helpers/scanning { points_where }

const globe = Area { x: 0, y: 0, width, height }
const north = Area { x: 3, y: 401, width: width - 3, height: 277 }

fn confirm_grid(found: Grid, cells: [i32?], window: Area, what: Str) {
  built =
    Grid.build(width, height, (x, y) => if window.has(x, y) { cells[y * width + x] } else { none })
  confirm(found.to_bytes() == built.to_bytes(), what)
}

fn check_stack(grids: [Grid], range: Range) {
  stack = Stack.new(grids)
  (tally, onset) = (by_hand.tally(grids, range), by_hand.onset(grids, range))
  spell = by_hand.longest_spell(grids, range)
  for window in [globe, north] {
    confirm_grid(stack.tally(range, window), tally, window, "a tally")
    confirm_grid(stack.onset(range, window), onset, window, "an onset")
    confirm_grid(stack.longest_spell(range, window), spell, window, "a longest spell")
  }

  for k in [1, grids.size / 2, grids.size] {
    verdicts = by_hand.agreement(grids, range, k)
    for window in [globe, north] {
      found = stack.agreement(range, k, window)
      met = points_where(window, (x, y) => verdicts[y * width + x] is :met)
      undecided = points_where(window, (x, y) => verdicts[y * width + x] is :undecided)
      confirm(found.met.points() == met, "the met cells")
      confirm(found.undecided.points() == undecided, "the undecided")
    }
  }
}

fn members(cells: [i32?], count: Int) -> List<Grid> {
  List.filled_by(count, seed => Grid.new(width, height, weather.other_member(cells, seed)))
}

fn main() {
  air = members(weather.temperature(1, 10.0), 12)
  sea = members(weather.sea_temperature(1), 6)
  rain = List.filled_by(12, day => Grid.new(width, height, weather.rain(day)))
  check_stack(air, Range.below(0))
  check_stack(sea, Range.between(100, 130))
  check_stack(rain, Range.above(100))

  // The land is missing in only some of these.
  check_stack(sea[..3] + air[..2] + sea[3..], Range.below(0))
}
