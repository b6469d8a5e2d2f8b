import ./encoder { encode }
import ./samples { lost, received, sample, small_layout }

// Packs 0s and 1s that are written in the order that they're sent. Spaces are ignored.
fn packed(picture: Str) -> List<u8> {
  bits = picture.bytes.filter(digit => digit != ' ')
  var bytes = List.filled((bits.size + 7) / 8, u8(0))
  for i, digit in bits {
    if digit == '1' { bytes[i / 8] |= u8(1) << (i % 8) }
  }

  bytes
}

// The sample's fields, worked by hand. Each number has its lowest bit on the left.
const sample_header = "10100101 1100 01100"
const sample_runs = "1 100  0 010  1 000"
const sample_deltas = "0100 0011 0000"

test "the format, worked by hand" {
  bytes = packed("{sample_header} {sample_runs} {sample_deltas}")
  expect encode(sample(), small_layout) == bytes
  expect decode(bytes, small_layout) == sample()
}

test "a field with one possible value takes no bits" {
  layout = Layout {
    first_sequence: Bounds { low: 7, high: 7 },
    start_tick: Bounds { low: -1, high: -1 },
    span: Bounds { low: 2, high: 2 },
    run_length: Bounds { low: 1, high: 1 },
    delta: Bounds { low: 9, high: 9 },
  }

  runs = [lost(1), received(1)].list()
  draft = Draft { first_sequence: 7, start_tick: -1, span: 2, runs, deltas: [9] }
  expect encode(draft, layout) == packed("0 1")
  expect decode(packed("0 1"), layout) == draft
}

test "a value that fits its field's bits but not its range isn't encoded" {
  expect encode(Draft { ..sample(), deltas: [0, 11, 0] }, small_layout) fails Refusal {
    field: :delta(1),
    ..,
  }
}

test "bytes that are cut short anywhere are refused" {
  bytes = encode(sample(), small_layout)
  for size in 0..bytes.size { expect decode(bytes[..size], small_layout) fails :truncated }
}

test "anything but padding after a report is refused" {
  report = "{sample_header} {sample_runs} {sample_deltas}"
  expect decode(packed("{report} 0000001"), small_layout) fails :nonzero_padding
  expect decode(packed("{report} 0000000 00000000"), small_layout) fails :trailing_bytes
}

fn refusal_of(picture: Str) -> Text {
  _ = decode(packed(picture), small_layout) catch Refusal(refusal) { return "{refusal}" }
  "accepted"
}

test "bytes that break a rule are refused, with the field and the rule" {
  expect refusal_of("10100101 1100 10101") == "span must be from 0 to 20, but is 21"
  expect refusal_of("{sample_header} 1 100  0 011")
    == "runs[1].length must be from 1 to 6, but is 7"
  expect refusal_of("{sample_header} 1 100  0 001") == "runs must add up to the span, which is 6"
  expect refusal_of("{sample_header} {sample_runs} 0100 1011 0000")
    == "deltas[1] must be from -2 to 10, but is 11"
}

test "a bad number in the header is refused in its own field's name" {
  bounds = Bounds { low: 1, high: 3 }
  layout = Layout { ..small_layout, first_sequence: bounds, start_tick: bounds, span: bounds }
  (picture, field) = each(
    ("11 11 11", Field.first_sequence),
    ("00 11 11", Field.start_tick),
    ("00 00 11", Field.span),
  )
  expect decode(packed(picture), layout) fails Refusal(refusal)
    and refusal == Refusal { field, rule: :in_range(bounds, 4) }
}

test "a code that stands for more than any Int is refused" {
  layout = Layout { ..small_layout, first_sequence: Bounds { low: 5, high: Int.max_value() } }
  expect decode(List.filled(16, u8(0xff)), layout) fails Refusal {
    field: :first_sequence,
    rule: :in_range(_, 9_223_372_036_854_775_812),
  }
}

test "each kind of malformed input has its own message" {
  expect Malformed.all.map(problem => "{problem}") == [
    "the bytes end before the report does",
    "there are more bytes after the report",
    "the bits after the report aren't zeros",
  ]
}
