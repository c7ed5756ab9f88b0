test "an offset of any width reads back" {
  for width in 1..=57 {
    offset = (1 << (width - 1)) | 1
    var writer = Writer.new()
    writer.put_offset(0, 7)
    writer.put_offset(offset, width)
    bytes = writer.finish()
    expect Int(Reader.new(bytes).field(7, width)) == offset
  }
}
