// A tree as bytes for a file. Numbers are little-endian.
//
//   4 bytes   "K2RG"
//   1 byte    the format's version, which is 2
//   4 and 4   the grid's width and height
//   4 and 4   the root's low and high, signed. With no values, they're the highest and lowest i32
//   1 byte    1 if any cell is missing, or else 0
//   8 bytes   how many bits the squares take
//   the rest  the squares, as records.stet lays them out
//   4 bytes   the CRC-32 of all that came before
//
// Version 1 had its squares as version1/packing.stet lays them out, padded to a byte. Such a file
// is converted as it's loaded.
import crc
import ./bounds { Bounds }
import ./checking
import ./fields { padding }
import ./geometry { Area, max_level }
import ./records { Square }
import ./tree { Tree }
import ./version1/converting
import ./version1/packing
import ./version1/tree as version1

const magic = "K2RG"
const version = 2
const header_size = 30
const checksum_size = 4

// `inconsistent` means that the checksum is right, but the contents don't make a grid.
pub type Damaged = not_a_grid | unknown_version(u8) | truncated | bad_checksum | inconsistent

Damaged is Shown {
  fn text(self) -> Text {
    match self {
      :not_a_grid => "this isn't a saved grid"
      :unknown_version(found) => "the grid is in version {found} of the format, and not 1 or 2"
      :truncated => "the saved grid is cut short"
      :bad_checksum => "the saved grid doesn't match its checksum"
      :inconsistent => "the saved grid's contents contradict each other"
    }
  }
}

pub fn encode(source: Tree) -> List<u8> {
  var out = copy magic.bytes
  out.reserve_exact(header_size + source.root.end + checksum_size)
  out.push(version)
  out.put_le32(u32(source.area.width))
  out.put_le32(u32(source.area.height))
  out.put_le32(u32.wrap(source.root.bounds.low))
  out.put_le32(u32.wrap(source.root.bounds.high))
  out.push(u8(source.root.bounds.has_gaps))
  out.put_le64(u64(8 * source.root.end))
  out.extend(source.bytes[..source.root.end])
  out.put_le32(crc.crc32(0, out))
  out
}

pub fn decode(input: [u8]) -> Tree fails Damaged {
  file = File.read(input)
  if file.version == 1 { return file.converted() }

  loaded = file.tree()
  if not checking.is_sound(loaded) { fail :inconsistent }
  loaded
}

// Checks the header and the checksum, but not the squares of a file in today's version.
pub fn decode_trusted(input: [u8]) -> Tree fails Damaged {
  file = File.read(input)
  if file.version == 1 { file.converted() } else { file.tree() }
}

// A file whose header and checksum are right.
type File { version: u8, area: Area, bounds: Bounds, bit_count: Size, bytes: [u8] }

fn File.read(input: [u8]) -> File fails Damaged {
  if not input.starts_with(magic) { fail :not_a_grid }
  found_version = input.get(4) else fail :truncated
  if not (1 <= found_version <= version) { fail :unknown_version(found_version) }
  if input.size < header_size + checksum_size { fail :truncated }

  checked = input[..input.size - checksum_size]
  bytes = checked[header_size..]
  bit_count = input.load_le64(22)
  if bit_count > u64(8 * bytes.size) { fail :truncated }
  if input.load_le32(checked.size) != crc.crc32(0, checked) { fail :bad_checksum }

  area = Area { x: 0, y: 0, width: input.load_le32(5), height: input.load_le32(9) }
  if max(area.width, area.height) > 1 << max_level { fail :inconsistent }
  if input[21] > 1 or Int(bit_count).ceil_div(8) != bytes.size { fail :inconsistent }

  bounds = Bounds {
    low: i32.wrap(input.load_le32(13)),
    high: i32.wrap(input.load_le32(17)),
    has_gaps: input[21] == 1,
  }

  File { version: found_version, area, bounds, bit_count: Int(bit_count), bytes }
}

fn File.tree(self) -> Tree fails Damaged {
  if @bit_count % 8 != 0 { fail :inconsistent }

  var bytes = List<u8>()
  bytes.reserve_exact(@bytes.size + padding)
  bytes.extend(@bytes)
  bytes.grow_by(padding, 0)
  Tree { area: @area, root: Square { bounds: @bounds, end: @bytes.size }, bytes }
}

// Converting opens every square, so it checks them even if the file is trusted.
fn File.converted(self) -> Tree fails Damaged {
  root = packing.Square { bounds: @bounds, end: @bit_count }
  source = version1.Tree { area: @area, root, bytes: @bytes }
  if not version1.is_sound(source) { fail :inconsistent }
  converting.convert(source)
}
