// Small grids whose answers are worked out by hand, in more than one file of tests.
import gridtree { Agreement, Grid, Range, Region, Stack }

pub const hot = Range.above(300)

pub fn monday() -> Grid { Grid.new(3, 2, [281, 305, none, 290, 312, 299]) }

pub fn tuesday() -> Grid { Grid.new(3, 2, [283, 290, 301, none, 313, 299]) }

pub fn small_globe() -> Grid {
  rows: List<List<i32?>> = [
    [310, 280, 290, 305, 270, 260, 301, 320],
    [302, none, 315, 280, 330, 290, 300, none],
    [290, 311, 0, none, 280, 340, 250, 308],
    [400, 270, 260, 303, none, 290, 312, 301],
  ]

  Grid.build(8, 4, (x, y) => rows[y][x])
}

pub const steps: [[i32?; 6]; 4] = [
  [310, 280, none, 301, 0, none],
  [320, 300, none, none, 250, 290],
  [290, 301, none, 301, 300, none],
  [305, 302, none, 290, 100, 400],
]

pub fn four_steps() -> Stack { Stack.new(steps.map(cells => Grid.new(3, 2, cells))) }

pub fn places(region: Region) -> List<(Int, Int)> {
  region.points().map(point => (point.x, point.y))
}

// The grid has to be of the size of the four steps.
pub fn expect_grid(found: Grid, cells: [i32?]) {
  expect found.cells() == cells and found.to_bytes() == Grid.new(3, 2, cells).to_bytes()
}

pub fn expect_agreement(found: Agreement, met: [(Int, Int)], undecided: [(Int, Int)]) {
  expect places(found.met) == met
  expect places(found.undecided) == undecided
}

pub fn two_members() -> Stack {
  Stack.new([
    Grid.new(4, 2, [310, 280, 310, 310, 280, 310, 310, 280]),
    Grid.new(4, 2, [280, 310, 280, 280, 310, 280, none, 280]),
  ])
}
