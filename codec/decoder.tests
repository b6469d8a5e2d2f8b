import ./encoder { encode }
import ./samples { packed, sample, sample_deltas, sample_header, sample_runs, small_layout }

test "bytes that are cut short anywhere are refused" {
  bytes = encode(sample(), small_layout)
  for size in 0..bytes.size { expect decode(bytes[..size], small_layout) fails :truncated }
}

test "anything but padding after a report is refused" {
  report = "{sample_header} {sample_runs} {sample_deltas}"
  expect decode(packed("{report} 0000001"), small_layout) fails :nonzero_padding
  expect decode(packed("{report} 0000000 00000000"), small_layout) fails :trailing_bytes
}

fn refusal_of(picture: Str) -> Text {
  _ = decode(packed(picture), small_layout) catch Refusal(refusal) { return "{refusal}" }
  "accepted"
}

test "bytes that break a rule are refused, with the field and the rule" {
  expect refusal_of("10100101 1100 10101") == "span must be from 0 to 20, but is 21"
  expect refusal_of("{sample_header} 1 100  0 011")
    == "runs[1].length must be from 1 to 6, but is 7"
  expect refusal_of("{sample_header} 1 100  0 001") == "runs must add up to the span, which is 6"
  expect refusal_of("{sample_header} {sample_runs} 0100 1011 0000")
    == "deltas[1] must be from -2 to 10, but is 11"
}

test "a bad number in the header is refused in its own field's name" {
  bounds = Bounds { low: 1, high: 3 }
  layout = Layout { ..small_layout, first_sequence: bounds, start_tick: bounds, span: bounds }
  (picture, field) = each(
    ("11 11 11", Field.first_sequence),
    ("00 11 11", Field.start_tick),
    ("00 00 11", Field.span),
  )
  expect decode(packed(picture), layout) fails Refusal(refusal)
    and refusal == Refusal { field, rule: :in_range(bounds, 4) }
}

test "a code that stands for more than any Int is refused" {
  layout = Layout { ..small_layout, first_sequence: Bounds { low: 5, high: Int.max_value() } }
  expect decode(List.filled(16, u8(0xff)), layout) fails Refusal {
    field: :first_sequence,
    rule: :in_range(_, 9_223_372_036_854_775_812),
  }
}

test "each kind of malformed input has its own message" {
  expect Malformed.all.map(problem => "{problem}") == [
    "the bytes end before the report does",
    "there are more bytes after the report",
    "the bits after the report aren't zeros",
  ]
}
