// Uses the calls for one report as another program would. Most of these tests narrow README.md's
// deltas to six bits, so that fields begin at many places in a byte.

import arrivals { Arrivals, Draft, Refusal, Run }
import codec
import ../test/feedback { Feedback, SixBitFeedback }

fn seen(take ticks: List<Int?>) -> Arrivals {
  Arrivals { first_sequence: 700, start_tick: 5_000, ticks }
}

fn sample_bytes() -> List<u8> {
  arrivals.encode(arrivals.summarize<SixBitFeedback>(seen([5_000, 5_004, none, none, 5_003])))
}

test "the widths follow from the declaration" {
  layout = arrivals.layout_of<SixBitFeedback>()
  fields = [layout.first_sequence, layout.start_tick, layout.span, layout.run_length, layout.delta]
  expect fields.map(bounds => bounds.width()) == [16, 24, 10, 7, 6]
}

test "the sender learns what the receiver saw" {
  bytes = sample_bytes()
  expect bytes.size == 12  // 50 bits of header, three runs of 8, and three deltas of 6.

  report = arrivals.decode<SixBitFeedback>(bytes)
  expect report.span == 5 and report.deltas == [0, 4, -1]
  expect arrivals.expand(report) == seen([5_000, 5_004, none, none, 5_003])
}

test "a thousand lost packets take eight runs" {
  report = arrivals.summarize<SixBitFeedback>(seen(List.filled(1_000, none)))
  expect report.runs.size == 8 and arrivals.encode(report).size == 15
}

test "arrivals that don't fit the declaration are refused" {
  expect arrivals.summarize<SixBitFeedback>(seen([])) fails Refusal {
    field: :span,
    rule: :in_range(_, 0),
  }

  expect arrivals.summarize<SixBitFeedback>(seen([5_047, none, 5_095])) fails Refusal {
    field: :delta(1),
    rule: :in_range(_, 48),
  }

  expect arrivals.summarize<SixBitFeedback>(Arrivals {
    ..seen([none]),
    first_sequence: 65_536,
  }) fails Refusal { field: :first_sequence, .. }
}

test "plain numbers become a report only if they're in range" {
  runs = [Run { is_received: false, length: 128 }].list()
  draft = Draft { first_sequence: 0, start_tick: 0, span: 128, runs, deltas: [] }
  expect arrivals.from_draft<SixBitFeedback>(draft).runs[0].length == 128

  too_long = Draft { ..draft, span: 129, runs: [Run { is_received: false, length: 129 }] }
  expect arrivals.from_draft<SixBitFeedback>(too_long) fails Refusal {
    field: :run_length(0),
    rule: :in_range(_, 129),
  }
}

test "runs that could be one are decoded as they were sent, though summarize joins them" {
  runs = [Run { is_received: true, length: 2 }, Run { is_received: true, length: 1 }].list()
  draft = Draft { first_sequence: 700, start_tick: 5_000, span: 3, runs, deltas: [0, 20, 20] }
  bytes = arrivals.encode(arrivals.from_draft<Feedback>(draft))
  expect codec.hex(bytes) == "bc02881300020c0440909000"

  report = arrivals.decode<Feedback>(bytes)
  expect report.runs.map(run => (run.is_received, run.length)) == [(true, 2), (true, 1)]
  expect arrivals.expand(report) == seen([5_000, 5_020, 5_040])

  joined = arrivals.summarize<Feedback>(seen([5_000, 5_020, 5_040]))
  expect joined.runs.size == 1 and codec.hex(arrivals.encode(joined)) == "bc02881300021440909000"
}

test "a record whose fields disagree isn't encoded" {
  report = arrivals.decode<SixBitFeedback>(sample_bytes())
  expect arrivals.encode(SixBitFeedback { ..report, span: 6 }) fails Refusal {
    field: :runs,
    rule: :add_up_to_span(6),
  }

  expect arrivals.encode(SixBitFeedback { ..report, deltas: [] }) fails Refusal {
    field: :deltas,
    rule: :one_per_arrival(3),
  }
}

test "a flipped bit is refused, or gives the report that those bytes stand for" {
  var bytes = sample_bytes()
  bit = each(0..96)
  bytes[bit / 8] ^= u8(1) << (bit % 8)
  report = arrivals.decode<SixBitFeedback>(bytes) catch _ { return }
  expect arrivals.encode(report) == bytes
}
