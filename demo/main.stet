// A program that uses the package. Two runs of a model forecast wind gusts over the sea, and
// disagree about where a storm will be.
import gridtree { Area, Grid, Range, Region }

const width = 48
const height = 16

// Returns gusts in meters a second. The model has no value for the island.
fn gust(x: Int, y: Int, storm_x: Int) -> F64? {
  if (x - 30) * (x - 30) + 4 * (y - 10) * (y - 10) < 20 { return none }
  distance = F64((x - storm_x) * (x - storm_x) + 4 * (y - 7) * (y - 7)).sqrt()
  max(32.0 - 1.1 * distance, 6.0)
}

data BadGust { x: Int, y: Int }

// A grid holds whole numbers, so the gusts are stored in tenths.
fn forecast(storm_x: Int) -> Grid {
  Grid.build(width, height, (x, y) => {
    tenths = (10.0 * (try gust(x, y, storm_x))).round()
    some(i32(tenths.to_int(i32.min_value(), i32.max_value()) else fail BadGust { x, y }))
  })
}

// Draws the region's cells as #, and missing cells as blanks.
fn draw(grid: Grid, region: Region) {
  var map = grid.cells().map(cell => if cell is none { u8(' ') } else { u8('.') })
  for point in region.points() { map[point.y * width + point.x] = '#' }
  for row in map.chunks(width) { Console.print(row.utf8_lossy()) }
}

fn main() {
  saved = forecast(20).to_bytes()
  morning = Grid.from_bytes(saved)
  Console.print("The morning run has {width * height} cells, and is saved in {saved.size} bytes.")
  if morning.get(20, 7) is some(peak) { Console.print("The gust at (20, 7) is {peak} tenths.") }

  gale = Range.at_least(172)
  found = morning.find(gale)
  Console.print("\n{found.size} cells have a gale:")
  draw(morning, found)

  harbor = Area { x: 34, y: 8, width: 4, height: 4 }
  evening = forecast(26)
  Console.print(
    "\nCells with a gale in the harbor: {morning.count(gale, harbor)} in the morning run,"
  )
  Console.print("and {evening.count(gale, harbor)} in the evening run.")

  changes = morning.compare(evening, 50)
  Console.print("\nThe runs differ by more than 5 m/s in {changes.differing.size} cells:")
  draw(evening, changes.differing)
}
