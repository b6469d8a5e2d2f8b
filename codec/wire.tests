import ./samples { lost, received, sample, small_layout }

// Packs 0s and 1s that are written in the order that they're sent. Spaces are ignored.
fn packed(picture: Str) -> List<u8> {
  bits = picture.bytes.filter(digit => digit != ' ')
  var bytes = List.filled((bits.size + 7) / 8, u8(0))
  for i, digit in bits {
    if digit == '1' { bytes[i / 8] |= u8(1) << (i % 8) }
  }

  bytes
}

// The sample's fields, worked by hand. Each number has its lowest bit on the left.
const sample_header = "10100101 1100 01100"
const sample_runs = "1 100  0 010  1 000"
const sample_deltas = "0100 0011 0000"

test "the format, worked by hand" {
  expect encode(sample(), small_layout) == packed("{sample_header} {sample_runs} {sample_deltas}")
}

test "a field with one possible value takes no bits" {
  layout = Layout {
    first_sequence: Bounds { low: 7, high: 7 },
    start_tick: Bounds { low: -1, high: -1 },
    span: Bounds { low: 2, high: 2 },
    run_length: Bounds { low: 1, high: 1 },
    delta: Bounds { low: 9, high: 9 },
  }

  runs = [lost(1), received(1)].list()
  draft = Draft { first_sequence: 7, start_tick: -1, span: 2, runs, deltas: [9] }
  expect encode(draft, layout) == packed("0 1")
}

test "a value that fits its field's bits but not its range isn't encoded" {
  expect encode(Draft { ..sample(), deltas: [0, 11, 0] }, small_layout) fails Refusal {
    field: :delta(1),
    ..,
  }
}
