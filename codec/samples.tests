// A layout and a report that several modules' tests share.

import ./bounds { Bounds }
import ./draft { Draft, Layout, Run }

// The widths are 8, 4, 5, 3 and 4 bits. Only the first two ranges use all of their codes.
pub const small_layout = Layout {
  first_sequence: Bounds { low: 0, high: 255 },
  start_tick: Bounds { low: 100, high: 115 },
  span: Bounds { low: 0, high: 20 },
  run_length: Bounds { low: 1, high: 6 },
  delta: Bounds { low: -2, high: 10 },
}

pub fn received(length: Int) -> Run<Int> { Run { is_received: true, length } }

pub fn lost(length: Int) -> Run<Int> { Run { is_received: false, length } }

// Two packets arrive, three are lost, and the last overtakes the second.
pub fn sample() -> Draft {
  Draft {
    first_sequence: 0xa5,
    start_tick: 103,
    span: 6,
    runs: [received(2), lost(3), received(1)],
    deltas: [0, 10, -2],
  }
}

// Packs 0s and 1s that are written in the order that they're sent. Spaces are ignored.
pub fn packed(picture: Str) -> List<u8> {
  bits = picture.bytes.filter(digit => digit != ' ')
  var bytes = List.filled((bits.size + 7) / 8, u8(0))
  for i, digit in bits {
    if digit == '1' { bytes[i / 8] |= u8(1) << (i % 8) }
  }

  bytes
}

// The sample's fields, worked by hand. Each number has its lowest bit on the left.
pub const sample_header = "10100101 1100 01100"
pub const sample_runs = "1 100  0 010  1 000"
pub const sample_deltas = "0100 0011 0000"
