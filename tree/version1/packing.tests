test "an offset of any width reads back" {
  for width in 1..=57 {
    offset = (u64(1) << (width - 1)) | 1
    expect Reader.new((offset << 7).le_bytes()).field(7, width) == offset
  }
}
