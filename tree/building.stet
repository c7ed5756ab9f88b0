// Builds a tree from the bottom up. Cells are gathered a block at a time, and then packed.
import parallel
import cpu/simd512
import ./bounds { Bounds, nothing }
import ./fields { padding }
import ./geometry { Area, Place, block_level }
import ./lanes { CellMask, Cells, Lane, Squares, part_of, tile_level, tile_side }
import ./records { Square, max_record_size }
import ./tree { Tree, root_place }

// Waking other threads takes about as long as packing this many cells.
const min_parallel_cells = 1 << 16

const tile_cells = tile_side * tile_side

// A square and its bytes. The default is for one that's outside the grid.
pub data Packed { bounds: Bounds = nothing, bytes: List<u8> = [] }

// Builds a tree from a list of cells, on several threads.
pub fn from_list(grid: Area, cells: [i32?]) -> Tree {
  require cells.size == grid.size()

  finish(grid, pack_list(grid, root_place(grid), cells))
}

fn pack_list(grid: Area, place: Place, cells: [i32?]) -> Packed {
  decreases place.level

  area = place.area().overlap(grid) else return Packed {}
  if place.level <= block_level {
    return gather_list(area, grid.width, cells).pack(place.level)
  }

  pack_parts(grid, place, lane => pack_list(grid, part_of(place, lane), cells))
}

simd fn gather_list(area: Area, width: Int, cells: [i32?]) -> Block {
  var block = Block.new(area)
  for y in 0..area.height {
    first = (area.y + y) * width + area.x
    row = cells[first..first + area.width]
    block.put_row(y, row.size, x => {
      if x % tile_side == 0 { cells.prefetch(first + x + 4 * width) }
      row[x]
    })
  }

  block
}

// Builds a tree by asking for each cell once. Only the calling thread can ask, so it holds up to
// sixteen blocks at a time for the others to pack.
pub fn from_function<E>(grid: Area, cell_at: fn(Int, Int) -> i32? fails E) -> Tree fails E {
  finish(grid, pack_function(grid, root_place(grid), cell_at))
}

fn pack_function<E>(grid: Area, place: Place, cell_at: fn(Int, Int) -> i32? fails E) -> Packed
    fails E {
  decreases place.level

  if place.area().overlap(grid) is none { return Packed {} }
  if place.level <= block_level { return gather(grid, place, cell_at).pack(place.level) }
  if place.level == block_level + 2 {
    blocks = List.filled_by(16, lane => gather(grid, part_of(place, lane), cell_at))
    return pack_parts(grid, place, lane => blocks[lane].pack(block_level))
  }

  join(grid, place, List.filled_by(16, lane => pack_function(grid, part_of(place, lane), cell_at)))
}

simd fn gather<E>(grid: Area, place: Place, cell_at: fn(Int, Int) -> i32? fails E) -> Block
    fails E {
  area = place.area().overlap(grid) else Area { x: 0, y: 0, width: 0, height: 0 }
  var block = Block.new(area)
  for y in 0..area.height {
    block.put_row(y, area.width, x => cell_at(area.x + x, area.y + y))
  }

  block
}

pub fn finish(grid: Area, take root: Packed) -> Tree {
  var bytes = take root.bytes
  end = bytes.size
  bytes.grow_by(padding, 0)
  bytes.shrink_to_fit()
  Tree { area: grid, root: Square { bounds: root.bounds, end }, bytes }
}

// Packs a square above the blocks' level.
pub inline fn pack_parts(grid: Area, place: Place, pack_part: pure fn(Lane) -> Packed) -> Packed {
  is_large = place.area().overlap(grid) is some(area) and area.size() >= min_parallel_cells
  parts = if is_large {
    parallel.filled_by(16, lane => pack_part(lane))
  } else {
    List.filled_by(16, lane => pack_part(lane))
  }

  join(grid, place, parts)
}

fn join(grid: Area, place: Place, parts: [Packed]) -> Packed {
  var row = Row {}, record = [u8(0); max_record_size]
  for lane, part in parts { row.put(lane, part.bounds, part.bytes.size) }
  (bounds, size) = row.put_record(edit record, lanes.parts_meeting(place, grid))
  if bounds.is_uniform() { return Packed { bounds } }

  var bytes = List<u8>()
  bytes.reserve_exact(size + row.offsets[16] + padding)
  bytes.extend(record[..size])
  for part in parts { bytes.extend(part.bytes) }
  Packed { bounds, bytes }
}

// The parts of a square, as they're packed one after another.
type Row {
  parts: Squares = Squares { low: [0; 16], high: [0; 16], gaps: 0 },
  offsets: [Size; 17] = [0; 17],
}

inline fn Row.put(edit self, lane: Lane, bounds: Bounds, size: Size) {
  @parts.low[lane] = bounds.low
  @parts.high[lane] = bounds.high
  @parts.gaps |= u16(bounds.has_gaps) << lane
  @offsets[lane + 1] = @offsets[lane] + size
}

simd fn Row.put_record(self, edit out: [u8], in_grid: lanes.Mask) -> (Bounds, Size) {
  simd512.enable()
  records.put_record(edit out, @parts.padded(in_grid), @offsets)
}

// The cells of a square of up to `block_level`, a row of tiles at a time. Positions in it are
// counted from its own first cell. A tile's values are in the order of a CellMask's bits.
pub type Block { area: Area, columns: Size, values: List<i32>, missing: List<CellMask> }

pub fn Block.new(area: Area) -> Block {
  columns = area.width.ceil_div(tile_side)
  count = columns * area.height.ceil_div(tile_side)
  Block {
    area: Area { ..area, x: 0, y: 0 },
    columns,
    values: List.filled(count * tile_cells, i32(0)),
    missing: List.filled(count, u64(0)),
  }
}

// Returns where a cell goes in its tile. What x and y each add is independent of the other.
inline fn slot(x: Int, y: Int) -> Int {
  16 * (x & 1) + 32 * (y & 1) + lanes.lane_at(x >> 1, y >> 1)
}

pub inline fn Block.put(edit self, x: Int, y: Int, cell: i32?) {
  tile = y / tile_side * @columns + x / tile_side
  if cell is some(value) {
    @values[tile * tile_cells + slot(x, y)] = value
  } else {
    @missing[tile] |= u64(1) << slot(x, y)
  }
}

inline fn Block.put_row<E>(edit self, y: Size, width: Size, cell_at: fn(Int) -> i32? fails E)
    fails E {
  first = y / tile_side * @columns
  whole = width / tile_side
  start = slot(0, y)
  edit values = @values[first * tile_cells + start..]
  edit missing = @missing[first..first + whole]
  for column in 0..whole {
    edit tile = values[column * tile_cells..column * tile_cells + 22]
    var gaps: CellMask = 0
    for x in 0..tile_side {
      if cell_at(tile_side * column + x) is some(value) {
        tile[slot(x, 0)] = value
      } else {
        gaps |= u64(1) << slot(x, 0)
      }
    }

    if gaps != 0 { missing[column] |= gaps <<% start }
  }

  for x in tile_side * whole..width { @put(x, y, cell_at(x)) }
}

pub fn Block.pack(self, level: Int) -> Packed {
  if @area.is_empty() { return Packed {} }

  place = Place { x: 0, y: 0, level }
  var scratch = List.filled(min(@missing.size, 16) * max_record_size, u8(0))
  if level == block_level {
    parts = List.filled_by(16, lane => @pack_tiles(part_of(place, lane), edit scratch))
    return join(@area, place, parts)
  }

  @pack_tiles(place, edit scratch)
}

// Packs a square of sixteen tiles, or a grid that's only one.
simd fn Block.pack_tiles(self, place: Place, edit scratch: [u8]) -> Packed {
  simd512.enable()
  if not @area.has(place.x, place.y) { return Packed {} }

  parent = Place { ..place, level: tile_level + 2 }
  in_grid = lanes.parts_meeting(parent, @area)
  inside = lanes.parts_inside(parent, @area)
  first = place.y / tile_side * @columns + place.x / tile_side
  var row = Row {}
  for lane in 0..16 {
    start = row.offsets[lane]
    if not lanes.has(in_grid, lane) {
      row.put(lane, nothing, 0)
      continue
    }

    index = first + lanes.row_of(lane) * @columns + lanes.column_of(lane)
    tile = @values.chunk(index, tile_cells)
    var values = [[i32(0); 16]; 4]
    for cell in 0..4 { values[cell] = lanes.values(part => tile[16 * cell + part]) }

    cells = Cells { values, missing: @missing[index] }
    (bounds, end) = if lanes.has(inside, lane) and cells.missing == 0 {
      // This copy of the code has nothing in it for gaps or edges.
      records.put_tile(edit scratch, start, Cells { values, missing: 0 })
    } else if lanes.has(inside, lane) {
      records.put_tile(edit scratch, start, cells)
    } else {
      padded = cells.padded(lanes.cells_inside(part_of(parent, lane), @area))
      records.put_tile(edit scratch, start, padded)
    }

    row.put(lane, bounds, end - start)
  }

  tiles = scratch[..row.offsets[16]]
  if place.level == tile_level { return Packed { bounds: row.parts.at(0), bytes: copy tiles } }

  var record = [u8(0); max_record_size]
  (bounds, size) = row.put_record(edit record, in_grid)
  Packed { bounds, bytes: concat([record[..size], tiles]) }
}
