// The squares of one block that belong in an answer. Each takes two bytes here and 32 as an Area,
// so threads collect these, and the areas are written once, when their number is known.
import ./geometry { Area, Place, block_level }
import ./lanes { CellMask, Mask, has }

const block_side = 1 << block_level

// A square's place in its block. The high byte is y, and the low one is twice x plus the side.
// Since x is a multiple of the side, the lowest bit that's set is the side.
type Code = u16

inline fn code_of(x: Int, y: Int, side: Int) -> Code {
  u16.wrap(256 * (y & (block_side - 1)) + 2 * (x & (block_side - 1)) + side)
}

// `part` is the block's cells that are in the window, and `size` is how many of them are marked.
pub type Marks { part: Area, codes: List<Code> = [], pub readonly size: Int = 0 }

pub fn Marks.new(part: Area) -> Marks { Marks { part } }

pub fn Marks.area_count(self) -> Size { @codes.size }

// Marks a square that meets the window. Squares have to be marked in the tree's order.
pub inline fn Marks.add(edit self, place: Place) {
  @codes.push(code_of(place.x, place.y, 1 << place.level))
  if place.area().overlap(@part) is some(area) { @size += area.size() }
}

// What to mark in a tile: some whole quarters, some whole parts, and single cells. A mask also has
// all that's in the window and inside the larger squares.
pub data TileMarks { quarters: Mask, parts: Mask, cells: CellMask }

// A part's *state* is a bit for each of its single cells, or else one of these.
const whole_part = 16
const whole_quarter = 17
const state_count = 18

// Returns the codes for a part whose first cell is at (x, 0).
fn codes_for(state: Int, x: Int) -> List<Code> {
  if state == whole_quarter { return [code_of(x, 0, 4)] }
  if state == whole_part { return [code_of(x, 0, 2)] }
  [0, 1, 2, 3]
    .filter(cell => (state >> cell) & 1 != 0)
    .map(cell => code_of(x + cell % 2, cell / 2, 1))
}

fn codes_for_pair(pair: Int) -> List<Code> {
  codes_for(pair % state_count, 0) + codes_for(pair / state_count, 2)
}

// For the states of two parts that are side by side, their codes, padded to eight, and how many
// there are. The tables go on to a power of two, so that any nine bits can index them.
const pair_codes = List.filled_by(512 * 8, i => codes_for_pair(i / 8).get(i % 8) else 0)
const pair_counts = List.filled_by(512, pair => u8(codes_for_pair(pair).size))

// It takes no branch that depends on the marks, since those are as rough as the weather.
pub inline fn Marks.add_tile(edit self, x: Int, y: Int, marks: TileMarks) {
  states = lanes.words(lane => {
    var state: u32 = 0
    for cell in 0..4 {
      state = if has(lanes.lanes_of(marks.cells, cell), lane) { state | (1 << cell) } else { state }
    }

    state = if has(marks.parts, lane) { whole_part } else { state }
    in_quarter: u32 = if lane % 4 == 0 { whole_quarter } else { 0 }
    if has(marks.quarters, lane) { in_quarter } else { state }
  })

  pairs = lanes.words(lane => states[lane] +% states[lane ^ 1] *% state_count)
  corner = code_of(x, y, 0)
  start = @codes.size
  @codes.grow_by(64, 0)
  edit room = @codes[start..start + 64]
  var count = 0
  for lane in 0..16 by 2 {
    pair = Int(pairs[lane] & 511)
    offset = corner +% code_of(2 * lanes.column_of(lane), 2 * lanes.row_of(lane), 0)
    var row = [u16(0); 8]
    for i in 0..8 { row[i] = pair_codes[8 * pair + i] +% offset }
    room[count..count + 8].copy_from(row)
    count += pair_counts[pair]
  }

  @codes.truncate(start + count)
  @size += marks.cells.count_ones()
}

// Calls `put` with each marked square's number and its cells that are in the window.
pub inline fn Marks.each_area(self, put: fn(Size, Area)) {
  part = @part
  (block_x, block_y) = (part.x & -block_side, part.y & -block_side)
  (left, top) = (u32(part.x - block_x), u32(part.y - block_y))
  (right, bottom) = (left + u32(part.width), top + u32(part.height))
  for i, code in @codes {
    across = u32(code & 0xff)
    side = across & (0 -% across)
    (x, y) = ((across -% side) >> 1, u32(code >> 8))
    (cut_x, cut_y) = (max(x, left), max(y, top))
    put(i, Area {
      x: block_x +% Int(cut_x),
      y: block_y +% Int(cut_y),
      width: Int(min(x +% side, right) -% cut_x),
      height: Int(min(y +% side, bottom) -% cut_y),
    })
  }
}
