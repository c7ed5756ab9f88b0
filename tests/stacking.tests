import gridtree { EmptyStack, Grid, MismatchedGrid, Stack }

fn zeros(width: Int, height: Int) -> Grid { Grid.build(width, height, (_, _) => 0) }

test "a stack of no grids is refused" { expect Stack.new([]) fails EmptyStack {} }

test "the first grid of another width or height is named" {
  expect Stack.new([zeros(3, 2), zeros(3, 2), zeros(2, 3), zeros(1, 1)]) fails MismatchedGrid {
    position: 2,
    ..,
  }

  expect Stack.new([zeros(3, 2), zeros(3, 1)]) fails MismatchedGrid { position: 1, .. }
  expect Stack.new([zeros(0, 5), zeros(0, 5), zeros(0, 4)]) fails MismatchedGrid { position: 2, .. }
  expect Stack.new([zeros(0, 5), zeros(1, 5)]) fails MismatchedGrid { position: 1, .. }
}
