// Sixteen squares side by side, so that one vector instruction works on them all.
//
// A square's *parts* are the quarters of its quarters, in the tree's order. Each has a *lane*,
// which is an index into an array or a bit of a mask. A quarter is repeated in its parts' lanes.
//
//    0  1  4  5
//    2  3  6  7
//    8  9 12 13
//   10 11 14 15
//
// A *tile* is a square of 8 by 8 cells, so each of its parts has four cells. A *patch* is a square
// whose parts are tiles.
import masks
import ./bounds { Bounds, all_missing, nothing }
import ./geometry { Area, Place, Quarter, covers }

pub const tile_level = 3
pub const tile_side = 8
pub const patch_level = tile_level + 2
pub const patch_side = 1 << patch_level

pub type Lane = Int where 0 <= it < 16
pub type Mask = u16
pub type Values = [i32; 16]
pub type Words = [u32; 16]

// A bit for each of a tile's cells: a Mask of its parts' first cells, then their second, and so on.
pub type CellMask = u64

pub const every_lane: Mask = 0xffff
pub const every_cell: CellMask = u64.max_value()

// The first lane of each quarter.
pub const first_lanes: Mask = 0x1111

pub inline fn values(value_of: fn(Lane) -> i32) -> Values {
  claim every lane in 0..16 { result[lane] == value_of(lane) }

  var row = [i32(0); 16]
  for lane in 0..16 { row[lane] = value_of(lane) }
  row
}

pub inline fn words(word_of: fn(Lane) -> u32) -> Words {
  claim every lane in 0..16 { result[lane] == word_of(lane) }

  var row = [u32(0); 16]
  for lane in 0..16 { row[lane] = word_of(lane) }
  row
}

pub inline fn mask_of(is_set: fn(Lane) -> Bool) -> Mask {
  claim every lane in 0..16 { has(result, lane) == is_set(lane) }

  masks.bitmask_x16(is_set)
}

pub inline fn has(mask: Mask, lane: Lane) -> Bool { (mask >> lane) & 1 != 0 }

pub inline fn all_if(is_set: Bool) -> Mask { every_lane * u16(is_set) }

pub inline fn choose(mask: Mask, if_set: Values, if_clear: Values) -> Values {
  claim every lane in 0..16 {
    result[lane] == if has(mask, lane) { if_set[lane] } else { if_clear[lane] }
  }

  values(lane => if has(mask, lane) { if_set[lane] } else { if_clear[lane] })
}

pub inline fn each_lane(mask: Mask, visit: fn(Lane)) {
  var rest = mask
  while rest != 0 {
    visit(rest.trailing_zeros())
    rest &= rest - 1
  }
}

// Returns all the lanes of each quarter that has any in the mask.
pub inline fn any_of_quarter(mask: Mask) -> Mask {
  claim every lane in 0..16 {
    first = lane - lane % 4
    has(result, lane)
      == (has(mask, first) or has(mask, first + 1) or has(mask, first + 2) or has(mask, first + 3))
  }

  pairs = mask | (mask >> 1)
  ((pairs | (pairs >> 2)) & first_lanes) * 15
}

// Returns the lanes of each quarter that has all four in the mask.
pub inline fn all_of_quarter(mask: Mask) -> Mask {
  claim every lane in 0..16 {
    first = lane - lane % 4
    has(result, lane)
      == (has(mask, first)
        and has(mask, first + 1)
        and has(mask, first + 2)
        and has(mask, first + 3))
  }

  ~any_of_quarter(~mask)
}

pub inline fn cell_mask(mask_for: fn(Quarter) -> Mask) -> CellMask {
  claim every cell in 0..4 { lanes_of(result, cell) == mask_for(cell) }

  u64(mask_for(0)) | (u64(mask_for(1)) << 16) | (u64(mask_for(2)) << 32) | (u64(mask_for(3)) << 48)
}

// Returns the lanes in which this one of the four cells is in the mask.
pub inline fn lanes_of(cells: CellMask, cell: Quarter) -> Mask { u16.wrap(cells >> (16 * cell)) }

pub spec fn has_cell(cells: CellMask, lane: Lane, cell: Quarter) -> Bool {
  has(lanes_of(cells, cell), lane)
}

pub inline fn any_of_part(cells: CellMask) -> Mask {
  claim result == lanes_of(cells, 0) | lanes_of(cells, 1) | lanes_of(cells, 2) | lanes_of(cells, 3)

  halves = cells | (cells >> 32)
  u16.wrap(halves | (halves >> 16))
}

pub inline fn all_of_part(cells: CellMask) -> Mask {
  claim result == lanes_of(cells, 0) & lanes_of(cells, 1) & lanes_of(cells, 2) & lanes_of(cells, 3)

  ~any_of_part(~cells)
}

// Returns the lane of the part in this column and row, of which only the lowest two bits count.
pub inline fn lane_at(column: Int, row: Int) -> Lane {
  claim column_of(result) == column.floor_mod(4) and row_of(result) == row.floor_mod(4)

  (column & 1) + 2 * (row & 1) + 2 * (column & 2) + 4 * (row & 2)
}

pub inline fn column_of(lane: Lane) -> Int { (lane & 1) + ((lane >> 1) & 2) }

pub inline fn row_of(lane: Lane) -> Int { ((lane >> 1) & 1) + ((lane >> 2) & 2) }

pub inline fn part_of(place: Place, lane: Lane) -> Place {
  require place.level >= 2

  claim result == place.quarter(lane / 4).quarter(lane % 4)

  level = place.level - 2
  Place { x: place.x + (column_of(lane) << level), y: place.y + (row_of(lane) << level), level }
}

// The lane that's worked out from a cell's position is that of the only part that has the cell.
pub proof fn cell_is_in_its_lane(place: Place, x: Size, y: Size, lane: Lane) {
  require place.level >= 2, place.is_aligned(), covers(place.area(), x, y)

  claim covers(part_of(place, lane).area(), x, y)
    == (lane == lane_at(x >> (place.level - 2), y >> (place.level - 2)))
}

// Returns a lane for each of these quarters, and for each of these parts that isn't in one of them.
pub inline fn first_lanes_of(quarters: Mask, parts: Mask) -> Mask {
  (quarters & first_lanes) | (parts & ~quarters)
}

// Returns the square that one of those lanes stands for.
pub inline fn largest_at(place: Place, quarters: Mask, lane: Lane) -> Place {
  claim if not has(quarters, lane) { result == part_of(place, lane) }
  claim if has(quarters, lane) and lane % 4 == 0 { result == place.quarter(lane / 4) }

  part = part_of(place, lane)
  Place { ..part, level: part.level + Int(has(quarters, lane)) }
}

// The lanes in the first few columns, and in the first few rows.
const columns_before: [Mask; 5] = [0, 0x0505, 0x0f0f, 0x5f5f, 0xffff]
const rows_before: [Mask; 5] = [0, 0x0033, 0x00ff, 0x33ff, 0xffff]

// Returns the parts whose cell at (x, y), counted from their own first, is in the area.
inline fn parts_with_cell_in(place: Place, area: Area, x: Int, y: Int) -> Mask {
  require place.level >= 2

  claim every lane in 0..16 {
    side = 1 << (place.level - 2)
    has(result, lane)
      == covers(area, place.x + column_of(lane) * side + x, place.y + row_of(lane) * side + y)
  }

  level = place.level - 2
  (left, top) = (area.x - place.x - x, area.y - place.y - y)
  lanes_between(
    parts_before(left, level),
    parts_before(left + area.width, level),
    parts_before(top, level),
    parts_before(top + area.height, level),
  )
}

// A number of parts in a line.
type Count = Int where 0 <= it <= 4

inline fn lanes_between(left: Count, right: Count, top: Count, bottom: Count) -> Mask {
  claim every lane in 0..16 {
    has(result, lane) == (left <= column_of(lane) < right and top <= row_of(lane) < bottom)
  }

  columns_before[right] & ~columns_before[left] & rows_before[bottom] & ~rows_before[top]
}

// Returns how many of four parts in a line begin less than this far from the first.
inline fn parts_before(distance: Int, level: Int) -> Count {
  claim every i in 0..4 { (i < result) == (i << level < distance) }

  (((distance - 1) >> level) + 1).clamp(0, 4)
}

// Returns the parts that share a cell with an area, which isn't empty.
pub inline fn parts_meeting(place: Place, area: Area) -> Mask {
  claim if not area.is_empty() {
    every lane in 0..16 {
      has(result, lane) == (part_of(place, lane).area().overlap(area) is not none)
    }
  }

  claim if covers(area, place.x, place.y) { is_top_left(result) }

  last = (1 << (place.level - 2)) - 1
  wider = Area { ..area, width: area.width + last, height: area.height + last }
  parts_with_cell_in(place, wider, last, last)
}

pub inline fn parts_inside(place: Place, area: Area) -> Mask {
  claim every lane in 0..16 {
    part = part_of(place, lane).area()
    has(result, lane) == (part.overlap(area) == part)
  }

  last = (1 << (place.level - 2)) - 1
  narrower = Area { ..area, width: area.width - last, height: area.height - last }
  parts_with_cell_in(place, narrower, 0, 0)
}

pub inline fn cells_inside(tile: Place, area: Area) -> CellMask {
  claim every lane in 0..16, cell in 0..4 {
    inner = part_of(Place { ..tile, level: tile_level }, lane).quarter(cell)
    has_cell(result, lane, cell) == covers(area, inner.x, inner.y)
  }

  // This is what `Cells.padded` relies on.
  claim if covers(area, tile.x, tile.y) {
    is_top_left(lanes_of(result, 0)) and every lane in 0..16, cell in 0..4 {
      if has_cell(result, lane, cell) { has_cell(result, lane, 0) }
    }
  }

  place = Place { ..tile, level: tile_level }
  cell_mask(cell => parts_with_cell_in(place, area, cell % 2, cell / 2))
}

// The bounds of a square's quarters, or of its parts.
pub data Squares { low: Values, high: Values, gaps: Mask }

pub inline fn Squares.repeating(bounds: Bounds) -> Squares {
  Squares { low: [bounds.low; 16], high: [bounds.high; 16], gaps: all_if(bounds.has_gaps) }
}

pub inline fn Squares.at(self, lane: Lane) -> Bounds {
  Bounds { low: @low[lane], high: @high[lane], has_gaps: has(@gaps, lane) }
}

pub inline fn Squares.passing(self, test: fn(Bounds) -> Bool) -> Mask {
  claim every lane in 0..16 { has(result, lane) == test(@at(lane)) }

  mask_of(lane => test(@at(lane)))
}

// Returns the parts of a square that are *plain tiles*, as most tiles are. Those have no gaps, and
// are `inside` the area that's asked about. A walk inlines its code for a tile a second time for
// them, with `Square.plain_tile` and `every_cell`, so that copy has nothing for gaps or edges.
pub inline fn Squares.plain_tiles(self, place: Place, inside: Mask) -> Mask {
  if place.level == patch_level { inside & ~@gaps } else { 0 }
}

// Returns the squares that have no values.
pub inline fn Squares.empty(self) -> Mask {
  claim every lane in 0..16 { has(result, lane) == not @at(lane).has_values() }

  @passing(square => not square.has_values())
}

// Returns the lanes in which the bounds aren't the same.
pub inline fn Squares.differences(self, other: Squares) -> Mask {
  claim every lane in 0..16 { has(result, lane) == (@at(lane) != other.at(lane)) }

  moved = mask_of(lane => (@low[lane] != other.low[lane]) | (@high[lane] != other.high[lane]))
  moved | (@gaps ^ other.gaps)
}

// Takes the values away from these squares.
pub inline fn Squares.emptied(self, empty: Mask) -> Squares {
  claim result.gaps == @gaps
  claim every lane in 0..16 {
    result.at(lane)
      == if has(empty, lane) { Bounds { ..nothing, has_gaps: has(@gaps, lane) } } else { @at(lane) }
  }

  Squares {
    low: choose(empty, [nothing.low; 16], @low),
    high: choose(empty, [nothing.high; 16], @high),
    gaps: @gaps,
  }
}

pub spec fn join_four(a: Bounds, b: Bounds, c: Bounds, d: Bounds) -> Bounds {
  a.join(b).join(c.join(d))
}

// Returns the quarter that a part is in.
pub spec fn Squares.quarter_at(self, lane: Lane) -> Bounds {
  first = lane - lane % 4
  join_four(@at(first), @at(first + 1), @at(first + 2), @at(first + 3))
}

// Returns the square that these parts make.
pub spec fn Squares.joined(self) -> Bounds {
  claim every lane in 0..16 {
    if @quarter_at(lane).has_values() { @quarter_at(lane).is_within(result) }
  }

  join_four(@quarter_at(0), @quarter_at(4), @quarter_at(8), @quarter_at(12))
}

// Whether each square has values, or else just missing cells.
pub spec fn Squares.have_cells(self) -> Bool {
  every lane in 0..16 { @at(lane).has_values() or @at(lane) == all_missing }
}

// Whether each quarter is repeated in its parts' lanes.
pub spec fn Squares.are_quarters(self) -> Bool {
  every lane in 0..16 { @at(lane) == @at(lane - lane % 4) }
}

// Joins each square to the one whose lane differs from its own in this bit.
inline fn Squares.joined_across(self, bit: Lane) -> Squares {
  Squares {
    low: values(lane => min(@low[lane], @low[lane ^ bit])),
    high: values(lane => max(@high[lane], @high[lane ^ bit])),
    gaps: @gaps,
  }
}

// Returns the quarters that these parts make.
pub inline fn Squares.quarters(self) -> Squares {
  claim every lane in 0..16 { result.at(lane) == @quarter_at(lane) }

  joined = @joined_across(1).joined_across(2)
  Squares { low: joined.low, high: joined.high, gaps: any_of_quarter(@gaps) }
}

// Returns the square that these quarters make.
pub inline fn Squares.whole(self) -> Bounds {
  proved require @are_quarters()
  claim result == join_four(@at(0), @at(4), @at(8), @at(12))

  joined = @joined_across(4).joined_across(8)
  Bounds { low: joined.low[0], high: joined.high[0], has_gaps: @gaps != 0 }
}

// A square that's outside the grid is stored as a copy of the first quarter of its parent. That one
// is never further outside, so the copy has no effect on the bounds of any square in the grid.
pub inline fn Squares.padded(self, in_grid: Mask) -> Squares {
  claim every lane in 0..16 { result.at(lane) == @at(stand_in(in_grid, lane)) }

  Squares {
    low: padded_values(@low, in_grid),
    high: padded_values(@high, in_grid),
    gaps: padded_mask(@gaps, in_grid),
  }
}

// Whether these parts could be all that a square has in a grid, which begins at (0, 0).
spec fn is_top_left(parts: Mask) -> Bool {
  has(parts, 0) and every lane in 0..16 {
    if has(parts, lane) { has(parts, lane - lane % 4) and has(parts, lane % 4) }
  }
}

// Returns the part that's stored in a lane, which is its own if that's in the grid.
spec fn stand_in(in_grid: Mask, lane: Lane) -> Lane {
  claim if has(in_grid, lane) { result == lane }

  // A copy is of a part that's in the grid, and in the same quarter if any of that one is.
  claim if is_top_left(in_grid) { has(in_grid, result) }
  claim if has(any_of_quarter(in_grid), lane) { result / 4 == lane / 4 }

  inner = if has(any_of_quarter(in_grid), lane) { lane } else { lane % 4 }
  if has(in_grid, inner) { inner } else { inner - inner % 4 }
}

inline fn padded_values(row: Values, in_grid: Mask) -> Values {
  claim every lane in 0..16 { result[lane] == row[stand_in(in_grid, lane)] }

  parts = choose(in_grid, row, values(lane => row[lane & 12]))
  choose(any_of_quarter(in_grid), parts, values(lane => parts[lane & 3]))
}

inline fn padded_mask(mask: Mask, in_grid: Mask) -> Mask {
  claim every lane in 0..16 { has(result, lane) == has(mask, stand_in(in_grid, lane)) }

  parts = (mask & in_grid) | (((mask & first_lanes) * 15) & ~in_grid)
  quarters = any_of_quarter(in_grid)
  (parts & quarters) | (((parts & 15) * first_lanes) & ~quarters)
}

// A tile's cells. `values` has each part's first cell, then each one's second, and so on. The value
// of a cell that's in `missing` means nothing.
pub data Cells { values: [Values; 4], missing: CellMask }

pub spec fn Cells.at(self, lane: Lane, cell: Quarter) -> i32? {
  if has_cell(@missing, lane, cell) { none } else { @values[cell][lane] }
}

// Returns the cells that have a value, and whose value passes a test.
pub inline fn Cells.passing(self, test: fn(i32) -> Bool) -> CellMask {
  claim every lane in 0..16, cell in 0..4 {
    has_cell(result, lane, cell) == (@at(lane, cell) is some(value) and test(value))
  }

  cell_mask(cell => mask_of(lane => test(@values[cell][lane]))) & ~@missing
}

// Pads as `Squares.padded` does, except that a quarter that's all outside is filled with the tile's
// first cell. It's then uniform, and takes no room.
pub inline fn Cells.padded(self, in_grid: CellMask) -> Cells {
  claim every lane in 0..16, cell in 0..4 {
    (from_lane, from_cell) = cell_stand_in(in_grid, lane, cell)
    result.values[cell][lane] == @values[from_cell][from_lane]
      and has_cell(result.missing, lane, cell) == has_cell(@missing, from_lane, from_cell)
  }

  parts = lanes_of(in_grid, 0)
  quarters = any_of_quarter(parts)
  var padded = [[i32(0); 16]; 4]
  for cell in 0..4 {
    invariant every lane in 0..16, done in 0..cell {
      (from_lane, from_cell) = cell_stand_in(in_grid, lane, done)
      padded[done][lane] == @values[from_cell][from_lane]
    }

    row = padded_values(choose(lanes_of(in_grid, cell), @values[cell], @values[0]), parts)
    padded[cell] = choose(quarters, row, [@values[0][0]; 16])
  }

  Cells { values: padded, missing: padded_cell_mask(@missing, in_grid) }
}

inline fn padded_cell_mask(mask: CellMask, in_grid: CellMask) -> CellMask {
  claim every lane in 0..16, cell in 0..4 {
    (from_lane, from_cell) = cell_stand_in(in_grid, lane, cell)
    has_cell(result, lane, cell) == has_cell(mask, from_lane, from_cell)
  }

  parts = lanes_of(in_grid, 0)
  quarters = any_of_quarter(parts)
  in_parts = (mask & in_grid) | (cell_mask(_ => lanes_of(mask, 0)) & ~in_grid)
  outside = if mask & 1 != 0 { ~quarters } else { 0 }
  cell_mask(cell => (padded_mask(lanes_of(in_parts, cell), parts) & quarters) | outside)
}

// Returns the cell that's stored in a cell's place.
spec fn cell_stand_in(in_grid: CellMask, lane: Lane, cell: Quarter) -> (Lane, Quarter) {
  claim if has_cell(in_grid, lane, 0) and has_cell(in_grid, lane, cell) { result == (lane, cell) }
  claim if is_top_left(lanes_of(in_grid, 0)) { has_cell(in_grid, result.0, result.1) }

  parts = lanes_of(in_grid, 0)
  if not has(any_of_quarter(parts), lane) { return (0, 0) }
  part = stand_in(parts, lane)
  (part, if has_cell(in_grid, part, cell) { cell } else { 0 })
}

// Gives each missing cell its lane's value from the row.
pub inline fn Cells.filled_with(self, row: Values) -> [Values; 4] {
  claim every lane in 0..16, cell in 0..4 { result[cell][lane] == (@at(lane, cell) else row[lane]) }

  var filled = [[i32(0); 16]; 4]
  for cell in 0..4 {
    filled[cell] = choose(lanes_of(@missing, cell), row, @values[cell])
  }

  filled
}

// Whether each part has exactly the bounds of its four cells.
pub spec fn Cells.make(self, parts: Squares) -> Bool {
  every lane in 0..16 {
    parts.at(lane) == join_four(
      Bounds.of_cell(@at(lane, 0)),
      Bounds.of_cell(@at(lane, 1)),
      Bounds.of_cell(@at(lane, 2)),
      Bounds.of_cell(@at(lane, 3)),
    )
  }
}

pub inline fn Cells.parts(self) -> Squares {
  claim @make(result)

  lows = @filled_with([nothing.low; 16])
  highs = @filled_with([nothing.high; 16])
  Squares {
    low: values(lane => min(min(lows[0][lane], lows[3][lane]), min(lows[1][lane], lows[2][lane]))),
    high: values(lane => {
      max(max(highs[0][lane], highs[3][lane]), max(highs[1][lane], highs[2][lane]))
    }),
    gaps: any_of_part(@missing),
  }
}
