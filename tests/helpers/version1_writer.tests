// The package's first builder, which is kept to make files as it wrote them.
import cursor/low_bits
import /tree/bounds { Bounds, nothing }
import /tree/fields { difference, difference_width }
import /tree/geometry { Area, Level, Place, Quarter }
import /tree/version1/packing { Square, other_cells }

type Writer { bits: low_bits.Writer }

fn Writer.new() -> Writer { Writer { bits: low_bits.Writer.new() } }

fn Writer.position(self) -> Int { 8 * @bits.out.size + @bits.pending }

fn Writer.finish(take self) -> List<u8> {
  var bytes = @bits.finish()
  bytes.shrink_to_fit()
  bytes
}

// Writes a square of level 1 that isn't uniform. A cell outside the grid is written as the low.
fn Writer.put_cells(edit self, bounds: Bounds, cells: [Bounds; 4]) {
  if bounds.has_gaps {
    for cell in cells { @bits.put(Int(cell.has_gaps), 1) }
  }

  if bounds.low == bounds.high { return }

  var lowest: Quarter = 0, highest: Quarter = 0
  for i in 1..4 {
    lowest = if cells[i].low == bounds.low { i } else { lowest }
    highest = if cells[i].high == bounds.high { i } else { highest }
  }

  @bits.put(lowest + 4 * highest, 4)
  (third, fourth) = other_cells(lowest, highest)
  @put_rise(bounds, cells[third])
  @put_rise(bounds, cells[fourth])
}

fn Writer.put_rise(edit self, bounds: Bounds, cell: Bounds) {
  rise = if cell.has_values() { difference(bounds.low, cell.low) } else { 0 }
  @bits.put(rise, difference_width(bounds))
}

// Writes the record of a higher square that isn't uniform, just after its quarters.
fn Writer.put_record(edit self, bounds: Bounds, level: Level, quarters: [Square; 4]) {
  if bounds.has_gaps {
    for quarter in quarters { @bits.put(Int(quarter.bounds.has_gaps), 1) }
    for quarter in quarters { @bits.put(Int(not quarter.bounds.has_values()), 1) }
  }

  width = difference_width(bounds)
  for quarter in quarters {
    inner = if quarter.bounds.has_values() { quarter.bounds } else { bounds }
    @bits.put(difference(bounds.low, inner.low), width)
    @bits.put(difference(inner.high, bounds.high), width)
  }

  if level > 2 {
    start = quarters[0].start
    offset_bits = width_of_offsets_after(@position() - start)
    for quarter in quarters[..3] { @put_offset(quarter.end - start, offset_bits) }
  }
}

// The offsets count toward the size that sets their width, so this looks for a width that agrees
// with the size that it leads to.
fn width_of_offsets_after(size: Size) -> Int {
  var width = size.bit_width()
  while (size + 3 * width).bit_width() > width { width += 1 }

  width
}

// The library writes at most 32 bits at a time, and a square of over 512 MB has wider offsets.
fn Writer.put_offset(edit self, offset: Int, width: Int) {
  @bits.put(offset, min(width, 32))
  if width > 32 { @bits.put(offset >> 32, width - 32) }
}

// Returns the root and the bytes.
pub fn build(width: Int, height: Int, cell_at: fn(Int, Int) -> i32?) -> (Square, List<u8>) {
  area = Area { x: 0, y: 0, width, height }
  place = Place.covering(width, height)
  var writer = Writer.new()
  root = if area.is_empty() {
    Square { bounds: nothing }
  } else if place.level == 0 {
    Square { bounds: Bounds.of_cell(cell_at(0, 0)) }
  } else if place.level == 1 {
    write_cells(edit writer, area, place, cell_at)
  } else {
    write_square(edit writer, area, place, cell_at)
  }

  (root, writer.finish())
}

// Stands for a quarter that's outside the grid. It's uniform, so it takes no bits of its own.
fn filler(parent: Bounds) -> Bounds { Bounds.of_cell(parent.low) }

fn write_square(
  edit writer: Writer,
  grid: Area,
  place: Place,
  cell_at: fn(Int, Int) -> i32?,
) -> Square {
  require place.level >= 2

  start = writer.position()
  var quarters = [Square { bounds: nothing }; 4], bounds = nothing
  for i in 0..4 {
    inner = place.quarter(i)
    quarters[i] = if not grid.has(inner.x, inner.y) {
      Square { bounds: nothing, start: writer.position(), end: writer.position() }
    } else if inner.level == 1 {
      write_cells(edit writer, grid, inner, cell_at)
    } else {
      write_square(edit writer, grid, inner, cell_at)
    }

    bounds = bounds.join(quarters[i].bounds)
  }

  if not bounds.is_uniform() {
    for edit quarter in quarters {
      if quarter.bounds == nothing { quarter.bounds = filler(bounds) }
    }

    writer.put_record(bounds, place.level, quarters)
  }

  Square { bounds, start, end: writer.position() }
}

fn write_cells(
  edit writer: Writer,
  grid: Area,
  place: Place,
  cell_at: fn(Int, Int) -> i32?,
) -> Square {
  start = writer.position()
  (x, y) = (place.x, place.y)
  (has_right, has_below) = (x + 1 < grid.width, y + 1 < grid.height)
  cells = [
    Bounds.of_cell(cell_at(x, y)),
    if has_right { Bounds.of_cell(cell_at(x + 1, y)) } else { nothing },
    if has_below { Bounds.of_cell(cell_at(x, y + 1)) } else { nothing },
    if has_right and has_below { Bounds.of_cell(cell_at(x + 1, y + 1)) } else { nothing },
  ]

  bounds = cells[0].join(cells[1]).join(cells[2]).join(cells[3])
  if not bounds.is_uniform() { writer.put_cells(bounds, cells) }
  Square { bounds, start, end: writer.position() }
}
