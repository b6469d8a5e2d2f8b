// Lemmas that connect lists of bits with the numbers that low_bits reads and writes.

part of stream

spec fn written_bits(writer: low_bits.Writer) -> List<Int> {
  opaque

  claim result.size == writer.position()
  claim every i in 0..result.size {
    result[i] == low_bits.written_bit(writer.out, writer.out.size, writer.buffer, i)
  }

  range_list(0, writer.position())
    .map(i => low_bits.written_bit(writer.out, writer.out.size, writer.buffer, i))
}

// Two codes that fit in a width have different bits.
pub proof fn bits_determine_code(a: Int, b: Int, width: Int) {
  require 0 <= width, 0 <= a < pow2(width), 0 <= b < pow2(width)
  require code_bits(a, width) == code_bits(b, width)
  decreases width
  claim a == b

  if width > 0 { bits_determine_code(a / 2, b / 2, width - 1) }
}

pub proof fn only_zero_has_zero_bits(code: Int, width: Int) {
  require 0 <= width, 0 <= code < pow2(width)
  decreases width
  claim (code == 0) == every bit in code_bits(code, width) { bit == 0 }

  if width > 0 { only_zero_has_zero_bits(code / 2, width - 1) }
}

pub proof fn bytes_join(first: [u8], second: [u8]) {
  claim byte_bits(first + second) == byte_bits(first) + byte_bits(second)
}

proof fn code_splits(code: Int, low_width: Int, high_width: Int) {
  require 0 <= code, 0 <= low_width, 0 <= high_width
  claim code_bits(code, low_width + high_width)
    == code_bits(code % pow2(low_width), low_width) + code_bits(code / pow2(low_width), high_width)
}

proof fn number_has_bits(bytes: [u8], position: Int, width: Int) {
  require low_bits.has_bits_at(bytes, position, width)
  decreases width
  claim code_bits(low_bits.number_at(bytes, position, width), width)
    == byte_bits(bytes)[position..position + width]

  if width > 0 { number_has_bits(bytes, position + 1, width - 1) }
}

proof fn written_number_has_bits(writer: low_bits.Writer, position: Int, width: Int) {
  require 0 <= position, 0 <= width, position + width <= writer.position()
  decreases width
  claim writer.number_at(position, width) >= 0
  claim code_bits(writer.number_at(position, width), width)
    == written_bits(writer)[position..position + width]

  if width > 0 { written_number_has_bits(writer, position + 1, width - 1) }
}

proof fn put_appends(before: low_bits.Writer, after: low_bits.Writer, width: Int) {
  require 0 <= width, after.extends(before), after.position() == before.position() + width
  claim written_bits(after)
    == written_bits(before) + code_bits(after.number_at(before.position(), width), width)

  written_number_has_bits(after, before.position(), width)
}
