// Builds a tree from the bottom up.
//
// A *sheet* is a square of up to 2,048 cells across. Its cells are read a strip at a time, since
// that's their order in a caller's memory, and its patches are then put in the tree's order.
import parallel
import ./bounds { Bounds, nothing }
import ./fields { padding }
import ./geometry { Area, Place }
import ./lanes { part_of, patch_level, patch_side }
import ./records { Square }
import ./sharing
import ./strip { Parts, Strip, Tiles }
import ./tree { Tree, root_place }

const sheet_level = 11

// A strip of a list is read this many columns at a time, which fit in the nearest cache.
const list_columns = 128

// A square and its bytes. The default is for one that's outside the grid.
pub data Packed { bounds: Bounds = nothing, bytes: List<u8> = [] }

// Builds a tree from a list of cells, on several threads.
pub fn from_list(grid: Area, cells: [i32?]) -> Tree {
  require cells.size == grid.size()

  from_sheets(grid, (area, place) => {
    count = area.height.ceil_div(patch_side)
    strips = if sharing.helps_to_pack(area.size()) {
      parallel.filled_by(
        count,
        i => strip_of_list(cells, grid.width, strip_area(area, i), place.level),
      )
    } else {
      List.filled_by(count, i => strip_of_list(cells, grid.width, strip_area(area, i), place.level))
    }

    join_strips(area, place, strips)
  })
}

pub fn strip_area(sheet: Area, number: Int) -> Area {
  top = number * patch_side
  Area { ..sheet, y: sheet.y + top, height: min(sheet.height - top, patch_side) }
}

fn strip_of_list(cells: [i32?], stride: Int, area: Area, level: Int) -> Strip {
  var tiles = Tiles.new(min(area.width, list_columns), area.height), packed = Strip {}
  packed.bytes.reserve(area.size())
  for left in 0..area.width by list_columns {
    width = min(area.width - left, list_columns)
    tiles.restart(width, area.height)
    for y in 0..area.height {
      first = (area.y + y) * stride + area.x + left
      put_listed_row(edit tiles, y, cells[first..], width)
    }

    tiles.pack(level, edit packed)
  }

  packed
}

simd fn put_listed_row(edit tiles: Tiles, y: Size, cells: [i32?], width: Size) {
  row = cells[..width]
  tiles.put_row(y, row.size, x => {
    if x % 8 == 0 { cells.prefetch(x + list_columns) }
    row[x]
  })
}

// Builds a tree by asking for each cell once, which only the calling thread can do.
pub fn from_function<E>(grid: Area, cell_at: fn(Int, Int) -> i32? fails E) -> Tree fails E {
  from_sheets(grid, (area, place) => {
    var tiles = Tiles.new(area.width, min(area.height, patch_side))
    strips = List.filled_by(area.height.ceil_div(patch_side), i => {
      rows = strip_area(area, i)
      tiles.restart(rows.width, rows.height)
      for y in 0..rows.height { put_asked_row(edit tiles, rows, y, cell_at) }

      var packed = Strip {}
      packed.bytes.reserve(rows.size())
      tiles.pack(place.level, edit packed)
      packed
    })

    join_strips(area, place, strips)
  })
}

simd fn put_asked_row<E>(
  edit tiles: Tiles,
  area: Area,
  y: Size,
  cell_at: fn(Int, Int) -> i32? fails E,
) fails E {
  (left, row) = (area.x, area.y + y)
  tiles.put_row(y, area.width, x => cell_at(left + x, row))
}

// `pack_sheet` is given a sheet's cells that are in the grid, and its place.
fn from_sheets<E>(grid: Area, pack_sheet: fn(Area, Place) -> Packed fails E) -> Tree fails E {
  finish(grid, pack_sheets(grid, root_place(grid), pack_sheet))
}

fn pack_sheets<E>(grid: Area, place: Place, pack_sheet: fn(Area, Place) -> Packed fails E) -> Packed
    fails E {
  decreases place.level

  area = place.area().overlap(grid) else return Packed {}
  if place.level <= sheet_level { return pack_sheet(area, place) }
  join(grid, place, List.filled_by(16, lane => pack_sheets(grid, part_of(place, lane), pack_sheet)))
}

pub fn finish(grid: Area, take root: Packed) -> Tree {
  var bytes = take root.bytes
  end = bytes.size
  bytes.grow_by(padding, 0)
  bytes.shrink_to_fit()
  Tree { area: grid, root: Square { bounds: root.bounds, end }, bytes }
}

// Packs a square whose sixteen parts are packed.
pub fn join(grid: Area, place: Place, packed: [Packed]) -> Packed {
  require packed.size == 16

  var parts = Parts.new(), size = 0, bytes = List<u8>()
  for lane, part in packed {
    size += part.bytes.size
    parts.put(lane, part.bounds, size)
  }

  bounds = parts.put_record(lanes.parts_meeting(place, grid), edit bytes)
  bytes.reserve_exact(size + padding)
  for part in packed { bytes.extend(part.bytes) }
  Packed { bounds, bytes }
}

// The spans of a sheet's bytes, in order. A record comes before its parts but depends on them, so
// this lets them be copied once, when all the records are known.
type Outline { strips: [Strip], area: Area, records: List<u8> = [], spans: List<Span> = [] }

// Some bytes of one of the strips, or else of the records.
data Span { strip: Int?, start: Size, end: Size }

// Packs a square whose cells in the grid are `area`, from its strips.
pub fn join_strips(area: Area, place: Place, strips: [Strip]) -> Packed {
  var outline = Outline { strips, area: Area { ..area, x: 0, y: 0 } }, bytes = List<u8>()
  (bounds, size) = outline.add(Place { ..place, x: 0, y: 0 })
  bytes.reserve_exact(size + padding)
  for Span { strip, start, end } in outline.spans {
    bytes.extend(
      if strip is some(i) { strips[i].bytes[start..end] } else { outline.records[start..end] }
    )
  }

  Packed { bounds, bytes }
}

// Adds a square that meets the grid, and returns its bounds and its size.
fn Outline.add(edit self, place: Place) -> (Bounds, Size) {
  decreases place.level

  if place.level <= patch_level {
    strip = place.y / patch_side
    Square { bounds, start, end } = @strips[strip].patches[place.x / patch_side]
    if start < end { @spans.push(Span { strip, start, end }) }
    return (bounds, end - start)
  }

  own = @spans.size
  @spans.push(Span { strip: none, start: 0, end: 0 })
  in_grid = lanes.parts_meeting(place, @area)
  var parts = Parts.new(), size = 0
  for lane in 0..16 {
    (bounds, part_size) = if lanes.has(in_grid, lane) {
      @add(part_of(place, lane))
    } else {
      (nothing, 0)
    }

    size += part_size
    parts.put(lane, bounds, size)
  }

  start = @records.size
  bounds = parts.put_record(in_grid, edit @records)
  @spans[own] = Span { strip: none, start, end: @records.size }
  (bounds, @records.size - start + size)
}
