// A tree in the first layout, as it's found in a file, and checking it.
import ../bounds { Bounds, nothing }
import ../geometry { Area, Place, Quarter }
import ./packing { Reader, Square }

// Squares at the right and bottom may reach past the grid's area. What's out there isn't missing
// and has no effect on any bounds. A quarter that's all outside is stored as a filler.
pub data Tree { area: Area, root: Square, bytes: [u8] }

pub inline fn Tree.root_place(self) -> Place { Place.covering(@area.width, @area.height) }

// Does what `Place.quarter` does, for a square that's known to be of level 1.
pub inline fn cell_place(place: Place, quarter: Quarter) -> Place {
  claim if place.level == 1 { result == place.quarter(quarter) }

  Place { x: place.x + quarter % 2, y: place.y + quarter / 2, level: 0 }
}

pub fn is_sound(source: Tree) -> Bool {
  if source.area.is_empty() { return source.root == Square { bounds: nothing } }
  is_sound_square(Reader.new(source.bytes), source.area, source.root, source.root_place())
}

// Whether a square can be opened all the way down, and has exactly the bounds of its cells.
// Converting trusts both, and a checksum only shows that the bytes are what someone wrote. Each
// square that this opens has bits of its own, so the time depends on the input's size and not on
// the grid's.
fn is_sound_square(reader: Reader, grid: Area, square: Square, place: Place) -> Bool {
  decreases place.level

  if square.bounds.is_uniform() {
    return square.start == square.end and square.bounds == Bounds.of_cell(square.bounds.cell())
  }

  if place.level == 0 or not square.can_open(place.level) { return false }

  var joined = nothing
  if place.level == 1 {
    cells = reader.open_cells(square)
    for i in 0..4 {
      inner = cell_place(place, i)
      if grid.has(inner.x, inner.y) { joined = joined.join(Bounds.of_cell(cells.get(i))) }
    }
  } else {
    quarters = reader.open(square, place.level)
    if quarters.any(quarter => quarter.end < quarter.start) { return false }
    for i in 0..4 {
      inner = place.quarter(i)
      if not grid.has(inner.x, inner.y) { continue }
      if not is_sound_square(reader, grid, quarters[i], inner) { return false }
      joined = joined.join(quarters[i].bounds)
    }
  }

  joined == square.bounds
}
