// Gathers cells into tiles, and packs them as a row of patches.
import cpu/simd512
import ./bounds { Bounds, nothing }
import ./geometry { Area, Place }
import ./lanes {
  CellMask, Cells, Lane, Mask, Squares, has, part_of, patch_level, patch_side, tile_level,
  tile_side,
}
import ./records { Square, max_record_size }

const tile_cells = tile_side * tile_side

// Patches from left to right, and the bytes that they're in.
pub data Strip { patches: List<Square> = [], bytes: List<u8> = [] }

// Room for the cells of one or more patches in a row. Positions are counted from its first cell. It
// holds a row of tiles at a time, and a tile's values are in the order of a CellMask's bits.
pub type Tiles {
  area: Area,
  columns: Size,
  values: List<i32>,
  missing: List<CellMask>,
  scratch: List<u8>,
}

pub fn Tiles.new(width: Size, height: Size) -> Tiles {
  require height <= patch_side

  columns = width.ceil_div(tile_side)
  count = columns * height.ceil_div(tile_side)
  Tiles {
    area: Area { x: 0, y: 0, width, height },
    columns,
    values: List.filled(count * tile_cells, i32(0)),
    missing: List.filled(count, u64(0)),
    scratch: List.filled(min(count, 16) * max_record_size, u8(0)),
  }
}

// Makes ready for other cells, of which there are no more columns or rows than at first.
pub fn Tiles.restart(edit self, width: Size, height: Size) {
  @area = Area { x: 0, y: 0, width, height }
  @missing.fill(0)
}

// Returns where a cell goes in its tile. What x and y each add is independent of the other.
inline fn slot(x: Int, y: Int) -> Int {
  claim {
    tile = Place { x: 0, y: 0, level: tile_level }
    0 <= result < tile_cells
      and part_of(tile, result % 16).quarter(result / 16)
        == Place { x: x.floor_mod(tile_side), y: y.floor_mod(tile_side), level: 0 }
  }

  16 * (x & 1) + 32 * (y & 1) + lanes.lane_at(x >> 1, y >> 1)
}

pub inline fn Tiles.put(edit self, x: Size, y: Size, cell: i32?) {
  tile = y / tile_side * @columns + x / tile_side
  if cell is some(value) {
    @values[tile * tile_cells + slot(x, y)] = value
  } else {
    @missing[tile] |= u64(1) << slot(x, y)
  }
}

pub inline fn Tiles.put_row<E>(edit self, y: Size, width: Size, cell_at: fn(Int) -> i32? fails E)
    fails E {
  first = y / tile_side * @columns
  whole = width / tile_side
  start = slot(0, y)
  edit values = @values[..]
  edit missing = @missing[first..first + whole]
  var at = first * tile_cells + start
  for column in 0..whole {
    edit tile = values[at..=at + slot(tile_side - 1, 0)]
    var gaps: CellMask = 0
    for x in 0..tile_side {
      if cell_at(tile_side * column + x) is some(value) {
        tile[slot(x, 0)] = value
      } else {
        gaps |= u64(1) << slot(x, 0)
      }
    }

    if gaps != 0 { missing[column] |= gaps << start }
    at += tile_cells
  }

  for x in tile_side * whole..width { @put(x, y, cell_at(x)) }
}

// Adds the patches to a strip. At `tile_level`, the grid is only one tile, and that's added
// instead.
pub fn Tiles.pack(edit self, level: Int, edit strip: Strip) {
  for x in 0..@area.width by patch_side {
    start = strip.bytes.size
    bounds =
      @pack_patch(Place { x, y: 0, level: patch_level }, level == tile_level, edit strip.bytes)
    strip.patches.push(Square { bounds, start, end: strip.bytes.size })
  }
}

simd fn Tiles.pack_patch(edit self, place: Place, is_one_tile: Bool, edit out: List<u8>) -> Bounds {
  simd512.enable()
  is_whole = place.x + patch_side <= @area.width and @area.height == patch_side
  in_grid = if is_whole { lanes.every_lane } else { lanes.parts_meeting(place, @area) }
  inside = if is_whole { lanes.every_lane } else { lanes.parts_inside(place, @area) }
  edit scratch = @scratch[..]
  var parts = Parts {}, end: Size = 0
  for lane in 0..16 {
    var bounds = nothing
    if has(in_grid, lane) {
      index = lanes.row_of(lane) * @columns + place.x / tile_side + lanes.column_of(lane)
      tile = @values.chunk(index, tile_cells)
      var values = [[i32(0); 16]; 4]
      for cell in 0..4 { values[cell] = lanes.values(part => tile[16 * cell + part]) }
      cells = Cells { values, missing: @missing[index] }
      (bounds, end) = if has(inside, lane) & (cells.missing == 0) {
        // Most tiles come here, where the code has nothing in it for gaps or edges.
        records.put_tile(edit scratch, end, Cells { values, missing: 0 })
      } else if has(inside, lane) {
        records.put_tile(edit scratch, end, cells)
      } else {
        padded = cells.padded(lanes.cells_inside(part_of(place, lane), @area))
        records.put_tile(edit scratch, end, padded)
      }
    }

    parts.put(lane, bounds, end)
  }

  bounds = if is_one_tile { parts.squares.at(0) } else { parts.put_record(in_grid, edit out) }
  out.extend(scratch[..end])
  bounds
}

// The parts of a square, as they're packed one after another.
pub type Parts {
  squares: Squares = Squares { low: [0; 16], high: [0; 16], gaps: 0 },
  offsets: [Size; 17] = [0; 17],
}

pub fn Parts.new() -> Parts {
  claim result.are_put_before(0, 0)

  Parts {}
}

// Whether the first few parts all end by this offset.
pub spec fn Parts.are_put_before(self, count: Int, end: Int) -> Bool {
  every i in 0..17 {
    if i <= count { @offsets[i] <= end }
  }
}

pub spec fn Parts.are_all_put(self) -> Bool { @are_put_before(16, @offsets[16]) }

// `end` is the size of this part and those before it.
pub inline fn Parts.put(edit self, lane: Lane, bounds: Bounds, end: Size) {
  proved require @are_put_before(lane, end)

  claim @are_put_before(lane + 1, end) and @offsets[lane + 1] == end

  @squares.low[lane] = bounds.low
  @squares.high[lane] = bounds.high
  @squares.gaps |= u16(bounds.has_gaps) << lane
  @offsets[lane + 1] = end
}

// Adds the square's record, which its parts have to follow, and returns its bounds.
pub simd fn Parts.put_record(self, in_grid: Mask, edit out: List<u8>) -> Bounds {
  proved require @are_all_put()

  simd512.enable()
  start = out.size
  out.grow_by(max_record_size, 0)
  (bounds, size) = records.put_record(edit out[start..], @squares.padded(in_grid), @offsets)
  out.truncate(start + size)
  bounds
}
