// Writes and reads codes of up to 64 bits, lowest bit first.
//
// The claims treat a stream as a list of 0s and 1s, so that the format can be stated by joining
// lists, with no positions or shifts.

part proofs/stream

import cursor/low_bits
import ./bounds { Width }

// The most bits that low_bits writes at once. A wider code goes in two pieces.
const piece_width = 32

// The lowest `width` bits of a number, lowest first.
pub spec fn code_bits(code: Int, width: Int) -> List<Int> {
  decreases width
  claim result.size == max(width, 0)

  if width <= 0 { [] } else { [code % 2] + code_bits(code / 2, width - 1) }
}

// Every bit of some bytes, starting from the lowest of the first byte.
pub spec fn byte_bits(bytes: [u8]) -> List<Int> {
  opaque

  claim result.size == 8 * bytes.size
  claim every i in 0..result.size { result[i] == low_bits.bit_at(bytes, i) }

  range_list(0, 8 * bytes.size).map(i => low_bits.bit_at(bytes, i))
}

// Whether these bits can fill out a last byte.
pub spec fn is_padding(bits: [Int]) -> Bool {
  bits.size < 8 and every bit in bits { bit == 0 }
}

// The bits, and then zeros to the end of the byte.
pub spec fn padded(bits: [Int]) -> List<Int> {
  opaque

  claim result.size % 8 == 0 and bits.is_prefix_of(result) and is_padding(result[bits.size..])

  bits + range_list(0, (8 - bits.size % 8) % 8).map(_ => 0)
}

pub type Writer { output: low_bits.Writer }

// The bits that have been written.
pub spec fn Writer.bits(self) -> List<Int> { written_bits(@output) }

// Whether this many more bits would leave the output far short of the most that a List can hold.
// Without such a limit, a proof has to assume that writing returns.
pub spec fn Writer.has_room(self, count: Int) -> Bool { @bits().size + count <= 1 << 40 }

pub fn Writer.new() -> Writer {
  claim result.bits() == []

  Writer { output: low_bits.Writer.new() }
}

pub fn Writer.put(edit self, code: u64, width: Width) {
  proved require code < 1 << width, @has_room(width)
  claim @bits() == (old self).bits() + code_bits(code, width)

  if width <= piece_width {
    @put_piece(Int(code), width)
  } else {
    @put_piece(Int(code % (1 << piece_width)), piece_width)
    @put_piece(Int(code / (1 << piece_width)), width - piece_width)
    proof code_splits(code, piece_width, width - piece_width)
  }
}

fn Writer.put_piece(edit self, code: Int, width: Int) {
  require 0 <= width <= piece_width
  proved require 0 <= code < 1 << width, @has_room(width)
  claim @bits() == (old self).bits() + code_bits(code, width)

  spec before = @output
  @output.put(code, width)
  proof pow2_is_shift(width)
  proof put_appends(before, @output, width)
}

pub fn Writer.finish(take self) -> List<u8> {
  proved require @has_room(0)
  claim byte_bits(result) == padded(@bits())

  var output = take @output
  output.align()
  output.finish()
}

pub type Reader { bytes: [u8], position: Int } where 0 <= position <= 8 * bytes.size

// The bits that haven't been read.
pub spec fn Reader.rest(self) -> List<Int> { byte_bits(@bytes)[@position..] }

pub fn Reader.new(bytes: [u8]) -> Reader {
  claim result.rest() == byte_bits(bytes)

  Reader { bytes, position: 0 }
}

pub fn Reader.remaining(self) -> Int {
  claim result == @rest().size

  8 * @bytes.size - @position
}

// Returns the next code, or none if too few bits are left.
pub fn Reader.next(edit self, width: Width) -> u64? {
  claim (result is none) == ((old self).rest().size < width)
  claim if result is some(code) {
    code < 1 << width and (old self).rest() == code_bits(code, width) + @rest()
  }

  if @remaining() < width { return none }
  code = code_at(@bytes, @position, width)
  proof number_has_bits(@bytes, @position, width)
  proof pow2_is_shift(width)
  @position += width
  code
}

fn code_at(bytes: [u8], position: Int, width: Width) -> u64 {
  require 0 <= position <= 8 * bytes.size
  claim result == low_bits.number_at(bytes, position, width)

  if width <= piece_width { return piece_at(bytes, position, width) }
  high = piece_at(bytes, position + piece_width, width - piece_width)
  proof low_bits.number_splits(bytes, position, piece_width, width - piece_width)
  piece_at(bytes, position, piece_width) + u64(high) * (1 << piece_width)
}

fn piece_at(bytes: [u8], position: Int, width: Int) -> u32 {
  require 0 <= position, 0 <= width <= piece_width
  claim result == low_bits.number_at(bytes, position, width)

  word = low_bits.peek_at(bytes, position)
  proof low_bits.field_is_number(word, bytes, position, 0, width)
  u32(word & ((u64(1) << width) - 1))
}
