test "codes are packed from the lowest bit, and padded with zeros" {
  var writer = Writer.new()
  writer.put(0b101, 3)
  writer.put(0, 0)
  writer.put(0b11_0000, 6)
  expect writer.finish() == [0b1000_0101, 0b1]
}

test "a code of any width reads back, at any offset in a byte" {
  for width in 1..=64 {
    for offset in 0..8 {
      code = u64(0xf123_4567_89ab_cdef) >> (64 - width)
      var writer = Writer.new()
      writer.put(0, offset)
      writer.put(code, width)
      bytes = writer.finish()
      expect bytes.size == (offset + width + 7) / 8

      var reader = Reader.new(bytes)
      expect reader.next(offset) == 0
      expect reader.next(width) == code
      expect reader.next(8) is none
    }
  }
}
