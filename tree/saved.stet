// A tree as bytes for a file. Numbers are little-endian.
//
//   4 bytes   "K2RG"
//   1 byte    the format's version, which is 1
//   4 and 4   the grid's width and height
//   4 and 4   the root's low and high, signed. With no values, they're the highest and lowest i32
//   1 byte    1 if any cell is missing, or else 0
//   8 bytes   how many bits the squares take
//   the rest  the squares, as packing.stet lays them out, lowest bit first and padded to a byte
//   4 bytes   the CRC-32 of all that came before
import crc
import ./bounds { Bounds, nothing }
import ./geometry { Area, Place, max_level }
import ./version1/packing { Reader, Square }
import ./version1/tree { Tree }

const magic = "K2RG"
const version = 1
const header_size = 30
const checksum_size = 4

// `inconsistent` means that the checksum is right, but the contents don't make a grid.
pub type Damaged = not_a_grid | unknown_version(u8) | truncated | bad_checksum | inconsistent

Damaged is Shown {
  fn text(self) -> Text {
    match self {
      :not_a_grid => "this isn't a saved grid"
      :unknown_version(found) => "the grid is in version {found} of the format, and not {version}"
      :truncated => "the saved grid is cut short"
      :bad_checksum => "the saved grid doesn't match its checksum"
      :inconsistent => "the saved grid's contents contradict each other"
    }
  }
}

pub fn encode(tree: Tree) -> List<u8> {
  var out = copy magic.bytes
  out.reserve(header_size + tree.bytes.size + checksum_size)
  out.push(version)
  out.put_le32(u32(tree.area.width))
  out.put_le32(u32(tree.area.height))
  out.put_le32(u32.wrap(tree.root.bounds.low))
  out.put_le32(u32.wrap(tree.root.bounds.high))
  out.push(u8(tree.root.bounds.has_gaps))
  out.put_le64(u64(tree.root.end))
  out.extend(tree.bytes)
  out.put_le32(crc.crc32(0, out))
  out
}

pub fn decode(input: [u8]) -> Tree fails Damaged {
  tree = decode_trusted(input)
  is_consistent = if tree.area.is_empty() {
    tree.root == Square { bounds: nothing }
  } else {
    is_sound(Reader.new(tree.bytes), tree.area, tree.root, tree.root_place())
  }

  if not is_consistent { fail :inconsistent }
  tree
}

// Checks the header and the checksum, but not the squares.
pub fn decode_trusted(input: [u8]) -> Tree fails Damaged {
  if not input.starts_with(magic) { fail :not_a_grid }
  found_version = input.get(4) else fail :truncated
  if found_version != version { fail :unknown_version(found_version) }
  if input.size < header_size + checksum_size { fail :truncated }

  checked = input[..input.size - checksum_size]
  bytes = checked[header_size..]
  bit_count = input.load_le64(22)
  if bit_count > u64(8 * bytes.size) { fail :truncated }
  if input.load_le32(checked.size) != crc.crc32(0, checked) { fail :bad_checksum }

  area = Area { x: 0, y: 0, width: input.load_le32(5), height: input.load_le32(9) }
  if max(area.width, area.height) > 1 << max_level { fail :inconsistent }
  if input[21] > 1 or Int(bit_count).ceil_div(8) != bytes.size { fail :inconsistent }

  bounds = Bounds {
    low: i32.wrap(input.load_le32(13)),
    high: i32.wrap(input.load_le32(17)),
    has_gaps: input[21] == 1,
  }

  Tree { area, root: Square { bounds, start: 0, end: Int(bit_count) }, bytes: copy bytes }
}

// Whether a square can be opened all the way down, and has exactly the bounds of its cells. Queries
// trust both, and a checksum only shows that the bytes are what someone wrote. Each square that
// this opens has bits of its own, so the time depends on the input's size and not on the grid's.
fn is_sound(reader: Reader, grid: Area, square: Square, place: Place) -> Bool {
  decreases place.level

  if square.bounds.is_uniform() {
    return square.start == square.end and square.bounds == Bounds.of_cell(square.bounds.cell())
  }

  if place.level == 0 or not square.can_open(place.level) { return false }

  var joined = nothing
  if place.level == 1 {
    cells = reader.open_cells(square)
    for i in 0..4 {
      inner = place.cell(i)
      if grid.has(inner.x, inner.y) { joined = joined.join(Bounds.of_cell(cells.get(i))) }
    }
  } else {
    quarters = reader.open(square, place.level)
    if quarters.any(quarter => quarter.end < quarter.start) { return false }
    for i in 0..4 {
      inner = place.quarter(i)
      if not grid.has(inner.x, inner.y) { continue }
      if not is_sound(reader, grid, quarters[i], inner) { return false }
      joined = joined.join(quarters[i].bounds)
    }
  }

  joined == square.bounds
}
