import ./decoder { decode }
import ./encoder { encode }
import ./refusal { Refusal }
import ./samples {
  lost, packed, received, sample, sample_deltas, sample_header, sample_runs, small_layout,
}

test "the format, worked by hand" {
  bytes = packed("{sample_header} {sample_runs} {sample_deltas}")
  expect encode(sample(), small_layout) == bytes
  expect decode(bytes, small_layout) == sample()
}

test "a field with one possible value takes no bits" {
  layout = Layout {
    first_sequence: Bounds { low: 7, high: 7 },
    start_tick: Bounds { low: -1, high: -1 },
    span: Bounds { low: 2, high: 2 },
    run_length: Bounds { low: 1, high: 1 },
    delta: Bounds { low: 9, high: 9 },
  }

  runs = [lost(1), received(1)].list()
  draft = Draft { first_sequence: 7, start_tick: -1, span: 2, runs, deltas: [9] }
  expect encode(draft, layout) == packed("0 1")
  expect decode(packed("0 1"), layout) == draft
}

test "a value that fits its field's bits but not its range isn't encoded" {
  expect encode(Draft { ..sample(), deltas: [0, 11, 0] }, small_layout) fails Refusal {
    field: :delta(1),
    ..,
  }
}
