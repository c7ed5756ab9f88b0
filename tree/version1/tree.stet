// A grid's tree of squares: building it, and reading a cell from it.
import ../bounds { Bounds, nothing }
import ../geometry { Area, Place }
import ./packing { Reader, Square, Writer }

// Squares at the right and bottom may reach past the grid's area. What's out there isn't missing
// and has no effect on any bounds. A quarter that's all outside is stored as a filler.
pub data Tree { area: Area, root: Square, bytes: List<u8> }

pub inline fn Tree.root_place(self) -> Place { Place.covering(@area.width, @area.height) }

// Asks for each cell once, and holds nothing but the result.
pub fn Tree.build<E>(width: Int, height: Int, cell_at: fn(Int, Int) -> i32? fails E) -> Tree
    fails E {
  area = Area { x: 0, y: 0, width, height }
  place = Place.covering(width, height)
  var writer = Writer.new()
  root = if area.is_empty() {
    Square { bounds: nothing }
  } else if place.level == 0 {
    Square { bounds: Bounds.of_cell(cell_at(0, 0)) }
  } else if place.level == 1 {
    write_cells(edit writer, area, place, cell_at)
  } else {
    write_square(edit writer, area, place, cell_at)
  }

  Tree { area, root, bytes: writer.finish() }
}

// Stands for a quarter that's outside the grid. It's uniform, so it takes no bits of its own.
inline fn filler(parent: Bounds) -> Bounds { Bounds.of_cell(parent.low) }

fn write_square<E>(
  edit writer: Writer,
  grid: Area,
  place: Place,
  cell_at: fn(Int, Int) -> i32? fails E,
) -> Square fails E {
  require place.level >= 2
  decreases place.level

  start = writer.position()
  var quarters = [Square { bounds: nothing }; 4], bounds = nothing
  for i in 0..4 {
    inner = place.quarter(i)
    quarters[i] = if not grid.has(inner.x, inner.y) {
      Square { bounds: nothing, start: writer.position(), end: writer.position() }
    } else if inner.level == 1 {
      write_cells(edit writer, grid, inner, cell_at)
    } else {
      write_square(edit writer, grid, inner, cell_at)
    }

    bounds = bounds.join(quarters[i].bounds)
  }

  if not bounds.is_uniform() {
    for edit quarter in quarters {
      if quarter.bounds == nothing { quarter.bounds = filler(bounds) }
    }

    writer.put_record(bounds, place.level, quarters)
  }

  Square { bounds, start, end: writer.position() }
}

inline fn write_cells<E>(
  edit writer: Writer,
  grid: Area,
  place: Place,
  cell_at: fn(Int, Int) -> i32? fails E,
) -> Square fails E {
  start = writer.position()
  (x, y) = (place.x, place.y)
  (has_right, has_below) = (x + 1 < grid.width, y + 1 < grid.height)
  cells = [
    Bounds.of_cell(cell_at(x, y)),
    if has_right { Bounds.of_cell(cell_at(x + 1, y)) } else { nothing },
    if has_below { Bounds.of_cell(cell_at(x, y + 1)) } else { nothing },
    if has_right and has_below { Bounds.of_cell(cell_at(x + 1, y + 1)) } else { nothing },
  ]

  bounds = cells[0].join(cells[1]).join(cells[2]).join(cells[3])
  if not bounds.is_uniform() { writer.put_cells(bounds, cells) }
  Square { bounds, start, end: writer.position() }
}

pub fn Tree.cell(self, x: Int, y: Int) -> i32? {
  require @area.has(x, y)

  reader = Reader.new(@bytes)
  var square = @root
  for level in reverse 1..=@root_place().level {
    if square.bounds.is_uniform() { break }
    quarter = ((x >> (level - 1)) & 1) + 2 * ((y >> (level - 1)) & 1)
    if level == 1 { return reader.open_cells(square).get(quarter) }
    square = reader.open_one(square, level, quarter)
  }

  square.bounds.cell()
}
