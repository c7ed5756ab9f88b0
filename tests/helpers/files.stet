// Alters saved files. This is the tests' own account of the layout, and takes nothing from
// tree/saved.stet, so that a slip there is noticed.
//
// These take Lists, since `stet test --thorough` damages any `[u8]` that a test passes to a .stet
// file. Its tries are meant for the package's loaders.
import crc
import gridtree { Grid, max_side }

pub const header_size = 30
pub const checksum_size = 4

const width_at = 5
const height_at = 9

// Returns all that a file's checksum covers.
pub fn contents_of(file: List<u8>) -> List<u8> { copy file[..file.size - checksum_size] }

pub fn with_checksum(contents: List<u8>) -> List<u8> {
  concat([contents, crc.crc32(0, contents).le_bytes()])
}

// Flips one bit of a file's contents, and mends the checksum.
pub fn with_forged_bit(file: List<u8>, bit: Size) -> List<u8> {
  var contents = contents_of(file)
  contents[bit / 8] ^= u8(1) << (bit % 8)
  with_checksum(contents)
}

// Forges the file's tile that has these 8 by 8 cells. A tile has the same bytes in any grid, and
// its first bit says whether its first quarter is mixed.
pub fn with_forged_tile(file: List<u8>, cells: [i32?]) -> List<u8> {
  tile = contents_of(Grid.new(8, 8, cells).to_bytes())
  start = file.find_bytes(tile[header_size..]) else panic("the tile is in the file")
  with_forged_bit(file, 8 * start)
}

// Loads a grid of the greatest size, whose file is a small flat grid's with other sides.
pub fn largest_flat(value: i32) -> Grid {
  var header = copy Grid.new(1, 1, [value]).to_bytes()[..header_size]
  header.store_le32(width_at, max_side)
  header.store_le32(height_at, max_side)
  Grid.from_bytes(with_checksum(header))
}
