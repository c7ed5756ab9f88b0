// Turns a tree in the first layout into one in today's. It passes over uniform squares that are
// larger than a block, so the time depends on the tree's size and not on the grid's.
import ../building { Packed }
import ../geometry { Area, Place, block_level }
import ../lanes { part_of, patch_side }
import ../sharing
import ../strip { Strip, Tiles }
import ../tree as current
import ./packing { Reader, Square }
import ./tree { Tree, cell_place }

pub fn convert(source: Tree) -> current.Tree {
  place = current.root_place(source.area)
  building.finish(source.area, pack(source, source.root, source.root_place().level, place))
}

// `level` is the square's own, which is below the place's only at the root.
fn pack(source: Tree, square: Square, level: Int, place: Place) -> Packed {
  decreases place.level

  area = place.area().overlap(source.area) else return Packed {}
  if square.bounds.is_uniform() { return Packed { bounds: square.bounds } }

  reader = Reader.new(source.bytes)
  if place.level <= block_level {
    block = Place { ..place, level }
    strips = List.filled_by(area.height.ceil_div(patch_side), i => {
      rows = building.strip_area(area, i)
      var tiles = Tiles.new(rows.width, rows.height), packed = Strip {}
      expand(reader, square, block, rows, edit tiles)
      tiles.pack(place.level, edit packed)
      packed
    })

    return building.join_strips(area, place, strips)
  }

  quarters = if level < place.level { [square; 4] } else { reader.open(square, level) }
  parts = sharing.map(List.filled_by(16, lane => lane), (square.end - square.start) / 8, lane => {
    inner = part_of(place, lane)
    if not source.area.has(inner.x, inner.y) { return Packed {} }

    quarter = quarters[lane / 4]
    if quarter.bounds.is_uniform() { return Packed { bounds: quarter.bounds } }
    pack(source, reader.open(quarter, place.level - 1)[lane % 4], inner.level, inner)
  })

  building.join(source.area, place, parts)
}

// Puts a square's cells that are in an area in the tiles, which begin where the area does.
fn expand(reader: Reader, square: Square, place: Place, area: Area, edit tiles: Tiles) {
  decreases place.level

  part = place.area().overlap(area) else return
  if square.bounds.is_uniform() {
    for y in part.y..part.y + part.height {
      for x in part.x..part.x + part.width {
        tiles.put(x - area.x, y - area.y, square.bounds.cell())
      }
    }
  } else if place.level == 1 {
    cells = reader.open_cells(square)
    for i in 0..4 {
      inner = cell_place(place, i)
      if area.has(inner.x, inner.y) { tiles.put(inner.x - area.x, inner.y - area.y, cells.get(i)) }
    }
  } else {
    quarters = reader.open(square, place.level)
    for i in 0..4 {
      expand(reader, quarters[i], place.quarter(i), area, edit tiles)
    }
  }
}
