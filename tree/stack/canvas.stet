// Packs a stack's answers in a window as the squares of a grid. They get the bytes that building
// would give them.
import cpu/simd512
import ../bounds { Bounds, all_missing }
import ../building { Packed }
import ../geometry { Area, Place }
import ../lanes { Cells, part_of, tile_level }
import ../records { max_record_size }

// Outside an exact edge, every cell is missing. That takes a tile for each eight cells along it. A
// rough edge takes none, but the cells outside it mean nothing.
pub type Edge = exact | rough

pub data Canvas { grid: Area, window: Area, edge: Edge }

// Returns the area outside which every cell is made missing.
inline fn Canvas.kept(self) -> Area {
  if @edge is :exact { @window } else { @grid }
}

// Packs a square that has the same answer all over. Only an exact edge can divide it.
pub fn Canvas.flat(self, place: Place, answer: i32?) -> Packed {
  decreases place.level

  in_grid = place.area().overlap(@grid) else return Packed {}
  kept = in_grid.overlap(@kept()) else return Packed { bounds: all_missing }
  value = answer else return Packed { bounds: all_missing }
  if kept == in_grid { return Packed { bounds: Bounds.of_cell(value) } }
  if place.level == tile_level {
    return @tile(place, Cells { values: [[value; 16]; 4], missing: 0 })
  }

  building.join(@grid, place, List.filled_by(16, lane => @flat(part_of(place, lane), answer)))
}

pub simd fn Canvas.tile(self, place: Place, answers: Cells) -> Packed {
  simd512.enable()
  cells = Cells { ..answers, missing: answers.missing | ~lanes.cells_inside(place, @kept()) }
  in_grid = lanes.cells_inside(place, @grid)
  padded = if in_grid == lanes.every_cell { cells } else { cells.padded(in_grid) }
  var bytes = [u8(0); max_record_size]
  (bounds, end) = records.put_tile(edit bytes, 0, padded)
  Packed { bounds, bytes: copy bytes[..end] }
}
