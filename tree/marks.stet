// The squares of one block that belong in an answer. Each takes two bytes here and 32 as an Area,
// so threads collect these, and the areas are written once, when their number is known.
import arrays
import hint
import ./geometry { Area, Place, block_level }
import ./lanes { CellMask, Lane, Mask, has, tile_side }

const block_side = 1 << block_level

// A square's place in its block. The high byte is y, and the low one is twice x plus the side.
// Since x is a multiple of the side, the lowest bit that's set is the side.
type Code = u16

// A code is the sum of its tile's, its pair of parts' within the tile, and its own within the pair.
type TileCode = Code where it <= 0x7fff
type InnerCode = Code where it <= 0x7ff

inline fn code_of(x: Int, y: Int, side: Int) -> Code {
  u16(256 * (y & (block_side - 1)) + 2 * (x & (block_side - 1)) + side)
}

// `part` is the block's cells that are in the window, and `size` is how many of them are marked.
// Only the first `area_count` codes are in use.
pub type Marks {
  part: Area,
  codes: List<Code> = [],
  pub readonly area_count: Size = 0,
  pub readonly size: Int = 0,
}

pub fn Marks.new(part: Area) -> Marks { Marks { part } }

// The most codes that a tile can write.
const tile_room = 64

inline fn Marks.make_room(edit self) {
  if @codes.size - @area_count < tile_room { @grow() }
}

fn Marks.grow(edit self) {
  hint.no_inline()
  size = min(max(4 * @codes.size, 512), @part.size() + tile_room)
  @codes.reserve_exact(size - @codes.size)
  @codes.grow_to(size, 0)
}

// Marks a square that meets the window. Squares have to be marked in the tree's order.
pub inline fn Marks.add(edit self, place: Place) {
  @make_room()
  @codes[@area_count] = code_of(place.x, place.y, 1 << place.level)
  @area_count += 1
  if place.area().overlap(@part) is some(area) { @size += area.size() }
}

// Where a tile is in its block.
pub type Corner { code: TileCode }

pub inline fn Corner.of(tile: Place) -> Corner { Corner { code: code_of(tile.x, tile.y, 0) } }

const tile_corners: [Code; 16] = arrays.filled_by(
  lane => code_of(tile_side * lanes.column_of(lane), tile_side * lanes.row_of(lane), 0)
)

// Returns the corner of a tile that's a part of this square.
pub inline fn Corner.of_part(place: Place, lane: Lane) -> Corner {
  Corner { code: code_of(place.x, place.y, 0) + tile_corners[lane] }
}

// What to mark in a tile: some whole quarters, some whole parts, and single cells. A mask also has
// all that's in the window and inside the larger squares.
pub data TileMarks { quarters: Mask, parts: Mask, cells: CellMask }

// A part's *state* is a bit for each of its single cells, or else one of these.
type State = u16 where it <= whole_quarter

const whole_part = 16
const whole_quarter = 17

// A whole quarter is listed by its first part.
const quarter_states: [State; 16] =
  arrays.filled_by(lane => if lane % 4 == 0 { whole_quarter } else { 0 })

// Returns the codes for a part whose first cell is at (x, 0).
fn codes_for(state: Int, x: Int) -> List<Code> {
  if state == whole_quarter { return [code_of(x, 0, 4)] }
  if state == whole_part { return [code_of(x, 0, 2)] }
  [0, 1, 2, 3]
    .filter(cell => (state >> cell) & 1 != 0)
    .map(cell => code_of(x + cell % 2, cell / 2, 1))
}

type PairState = u16 where it < 1024
type PairCount = u8 where it <= 8

fn codes_for_pair(pair: Int) -> List<Code> { codes_for(pair % 32, 0) + codes_for(pair / 32, 2) }

// For the states of two parts that are side by side, five bits each, their codes, padded to eight,
// and how many there are.
const pair_codes: [[InnerCode; 8]; 1024] =
  arrays.filled_by(pair => arrays.filled_by(i => codes_for_pair(pair).get(i) else 0))

const pair_counts: [PairCount; 1024] = arrays.filled_by(pair => u8(codes_for_pair(pair).size))

const pair_corners: [[InnerCode; 8]; 8] = arrays.filled_by(pair => {
  [code_of(2 * lanes.column_of(2 * pair), 2 * lanes.row_of(2 * pair), 0); 8]
})

inline fn bit_if(is_set: Bool, bit: u16) -> u16 {
  if is_set { bit } else { 0 }
}

// It takes no branch that depends on the marks, since those are as rough as the weather.
pub inline fn Marks.add_tile(edit self, tile: Corner, marks: TileMarks) {
  first = lanes.lanes_of(marks.cells, 0)
  second = lanes.lanes_of(marks.cells, 1)
  third = lanes.lanes_of(marks.cells, 2)
  fourth = lanes.lanes_of(marks.cells, 3)
  var states: [State; 16] = [0; 16], pairs: [PairState; 16] = [0; 16]
  for lane in 0..16 {
    cells = bit_if(has(first, lane), 1)
      | bit_if(has(second, lane), 2)
      | bit_if(has(third, lane), 4)
      | bit_if(has(fourth, lane), 8)
    in_part = if has(marks.parts, lane) { whole_part } else { cells }
    states[lane] = if has(marks.quarters, lane) { quarter_states[lane] } else { in_part }
  }

  for lane in 0..16 { pairs[lane] = states[lane] + (states[lane ^ 1] << 5) }

  @make_room()
  corner: [TileCode; 8] = [tile.code; 8]
  edit room = @codes[@area_count..@area_count + tile_room]
  var count = 0
  for pair in 0..8 {
    state = Int(pairs[2 * pair])
    var row = [u16(0); 8]
    for i in 0..8 {
      row[i] = corner[i] + pair_corners[pair][i] + pair_codes[state][i]
    }

    room[count..count + 8].copy_from(row)
    count += pair_counts[state]
  }

  @area_count += count
  @size += marks.cells.count_ones()
}

// Calls `put` with each marked square's number and its cells that are in the window.
pub inline fn Marks.each_area(self, put: fn(Size, Area)) {
  part = @part
  (block_x, block_y) =
    (Int(u32(part.x)).round_down(block_side), Int(u32(part.y)).round_down(block_side))
  (left, top) = (i32(part.x - block_x), i32(part.y - block_y))
  (right, bottom) = (left + i32(u8(part.width)), top + i32(u8(part.height)))
  for i, code in @codes[..@area_count] {
    across = i32(code & 0xff)
    side = across & -across
    (x, y) = ((across - side) >> 1, i32(code >> 8))
    (cut_x, cut_y) = (max(x, left), max(y, top))
    put(i, Area {
      x: block_x + Int(cut_x),
      y: block_y + Int(cut_y),
      width: Int(min(x + side, right) - cut_x),
      height: Int(min(y + side, bottom) - cut_y),
    })
  }
}
