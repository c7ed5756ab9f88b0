// Packs a stack's answers as the squares of a grid, which is missing outside a window. They get the
// bytes that building would give them.
import cpu/simd512
import ../bounds { Bounds, all_missing }
import ../building { Packed }
import ../geometry { Area, Place }
import ../lanes { Cells, part_of, tile_level }
import ../records { max_record_size }
import ../window { Window }

pub data Canvas { grid: Area, window: Window }

// Packs a square that has the same answer all over. Only the window's edge can divide it.
pub fn Canvas.flat(self, place: Place, answer: i32?) -> Packed {
  decreases place.level

  in_grid = place.area().overlap(@grid) else return Packed {}
  in_window = in_grid.overlap(@window.area) else return Packed { bounds: all_missing }
  value = answer else return Packed { bounds: all_missing }
  if in_window == in_grid { return Packed { bounds: Bounds.of_cell(value) } }
  if place.level == tile_level {
    return @tile(place, Cells { values: [[value; 16]; 4], missing: 0 })
  }

  building.join(@grid, place, List.filled_by(16, lane => @flat(part_of(place, lane), answer)))
}

pub simd fn Canvas.tile(self, place: Place, answers: Cells) -> Packed {
  simd512.enable()
  cells = Cells { ..answers, missing: answers.missing | ~@window.cells_of(place) }
  in_grid = lanes.cells_inside(place, @grid)
  padded = if in_grid == lanes.every_cell { cells } else { cells.padded(in_grid) }
  var bytes = [u8(0); max_record_size]
  (bounds, end) = records.put_tile(edit bytes, 0, padded)
  Packed { bounds, bytes: copy bytes[..end] }
}
