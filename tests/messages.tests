import gridtree { Area, Grid, Range, Stack }
import ./helpers/examples { monday }
import ./helpers/files { contents_of, with_checksum }

fn message_of<T, E: Shown>(call: fn() -> T fails E) -> Text {
  _ = call() catch problem { return "{problem}" }
  "it succeeded"
}

test "each refusal says what was wrong" {
  grid = Grid.new(2, 1, [1, 2])
  expect message_of(() => Grid.new(2, 2, [1])) == "the grid has 4 cells, but 1 were given"
  expect message_of(() => Grid.new(-1, 2, []))
    == "a grid can't be -1 by 2, since each side has to be from 0 to 2147483648"
  expect message_of(() => grid.cells(Area { x: 1, y: 0, width: 3, height: 1 }))
    == "the 3 by 1 window at (1, 0) isn't inside the 2 by 1 grid"
  expect message_of(() => grid.count_around(Range.above(0), 0, 0, 3, -1))
    == "the reaches can't be 3 and -1, since each has to be at least 0"
  expect message_of(() => grid.compare(Grid.new(1, 2, [1, 2]), 0))
    == "a 2 by 1 grid can't be compared with one that's 1 by 2"
  expect message_of(() => Grid.from_bytes("K2RG\u{3}"))
    == "the grid is in version 3 of the format, and not 1 or 2"
  expect message_of(() => Stack.new([])) == "a stack needs at least one grid"
  expect message_of(() => Stack.new([grid, Grid.new(1, 2, [1, 2])]))
    == "the grid at position 1 is 1 by 2, but the stack's first is 2 by 1"
  expect message_of(() => Stack.new([grid]).agreement(Range.above(0), 0))
    == "an agreement needs a k of at least 1, and not 0"
}

test "grids that have no cells still have to be of one size to be compared" {
  expect message_of(() => Grid.new(0, 5, []).compare(Grid.new(5, 0, []), 0))
    == "a 0 by 5 grid can't be compared with one that's 5 by 0"
}

fn expect_loads_say(bytes: [u8], message: Str) {
  expect message_of(() => Grid.from_bytes(bytes)) == message
  expect message_of(() => Grid.from_trusted_bytes(bytes)) == message
}

test "a damaged file gets the same message whether or not it's trusted" {
  bytes = monday().to_bytes()
  expect_loads_say("GRIB", "this isn't a saved grid")
  expect_loads_say(bytes[..20], "the saved grid is cut short")

  var flipped = copy bytes
  flipped[bytes.size - 1] ^= 1
  expect_loads_say(flipped, "the saved grid doesn't match its checksum")

  var forged = contents_of(bytes)
  forged[21] = 2
  expect_loads_say(with_checksum(forged), "the saved grid's contents contradict each other")
}
