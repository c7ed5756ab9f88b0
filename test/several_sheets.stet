// A grid is built in sheets that are 2,048 cells across. This checks a tall grid and a wide one,
// which have sheets both across and down, against the functions that gave their cells.
import gridtree { Area, Grid, Range }
import /tests/helpers/confirming { confirm }
import /tests/helpers/scanning { points_where }

// No two sheets are alike.
fn first_run(x: Int, y: Int) -> i32? {
  if (x / 300 + y / 200) % 7 == 0 { none } else { i32((3 * x + 5 * y) % 1009) }
}

fn second_run(x: Int, y: Int) -> i32? {
  match (x + 31 * y) % 5003 {
    0 => none
    1 => 2000
    else => first_run(x, y)
  }
}

fn check_shape(width: Int, height: Int) {
  cells = List.filled_by(width * height, i => first_run(i % width, i / width))
  grid = Grid.from_bytes(Grid.new(width, height, cells).to_bytes())
  confirm(grid.cells() == cells, "all the cells")
  confirm(Grid.build(width, height, first_run).to_bytes() == grid.to_bytes(), "the other builder")
  for i in 0..cells.size by 101 {
    confirm(grid.get(i % width, i / width) == cells[i], "one cell")
  }

  window = Area { x: 1001, y: 999, width: width - 1002, height: height - 1000 }
  found = grid.find(Range.above(1000), window)
  above = points_where(window, (x, y) => first_run(x, y) is some(a) and a > 1000)
  confirm(found.points() == above, "a search")
  confirm(grid.count(Range.above(1000), window) == found.size, "a count")

  lost = points_where(window, (x, y) => first_run(x, y) is not none and second_run(x, y) is none)
  gained = points_where(window, (x, y) => first_run(x, y) is none and second_run(x, y) is not none)
  differing = points_where(window, (x, y) => {
    first_run(x, y) is some(a) and second_run(x, y) is some(b) and (a - b).abs() > 10
  })

  changes = grid.compare(Grid.build(width, height, second_run), 10, window)
  confirm(changes.differing.points() == differing, "the differing cells")
  confirm(changes.lost.points() == lost, "the lost cells")
  confirm(changes.gained.points() == gained, "the gained cells")
}

fn main() {
  check_shape(2100, 4200)
  check_shape(4200, 2100)
}
