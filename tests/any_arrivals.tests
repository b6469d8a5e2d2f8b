// Uses `summarize_all` and `expand_near` as another program would, with README.md's bounds.

import arrivals { Arrivals, LimitTooSmall, Refusal, Run }
import codec
import ../test/feedback {
  Feedback, RunLength, Span, Tick, reports_of, six_bit_reports, spaced, two_reports,
}

// Returns each report's first sequence number, start tick, span and size in bytes.
fn report_outlines(reports: [Feedback]) -> List<(Int, Int, Int, Int)> {
  reports.map(
    report => (
      Int(report.first_sequence),
      Int(report.start_tick),
      Int(report.span),
      Int(arrivals.encode(report).size),
    )
  )
}

test "a long gap starts a new report, and a loss before it stays in the old one" {
  reports = two_reports()
  expect report_outlines(reports) == [(900, 9_000, 2, 10), (902, 9_800, 2, 10)]
  expect reports[0].deltas == [0] and reports[1].deltas == [0, 20]
}

test "a delta may be at either of its bounds, but not one past" {
  reports = reports_of(0, [1_000, 1_239, 1_223, 1_206, 1_446])
  expect report_outlines(reports) == [(0, 1_000, 3, 11), (3, 1_206, 1, 9), (4, 1_446, 1, 9)]
  expect reports[0].deltas == [0, 239, -16]
}

fn thirty_packets() -> List<Int?> { spaced(30, 20) }

test "each report is filled up to the limit" {
  expect report_outlines(reports_of(0, thirty_packets(), 20))
    == [(0, 0, 12, 20), (12, 240, 12, 20), (24, 480, 6, 14)]
  expect report_outlines(reports_of(0, thirty_packets(), 9))
    == List.filled_by(30, i => (i, 20 * i, 1, 9))
  expect report_outlines(reports_of(0, thirty_packets(), Int.max_value())) == [(0, 0, 30, 38)]
}

fn six_bit_spans_and_sizes(max_bytes: Int) -> List<(Int, Int)> {
  six_bit_reports(max_bytes).map(report => (Int(report.span), Int(arrivals.encode(report).size)))
}

test "a report is filled to its last bit, where a delta is less than a byte" {
  expect six_bit_spans_and_sizes(13) == [(7, 13), (7, 13), (7, 13), (7, 13), (2, 9)]
  expect six_bit_spans_and_sizes(12) == List.filled(5, (6, 12))
  expect six_bit_spans_and_sizes(8) == List.filled(30, (1, 8))
  expect six_bit_reports(7) fails LimitTooSmall(refusal)
    and "{refusal}" == "the limit must be at least 8 bytes, but is 7"
}

test "a limit that's too small for one arrival is refused, even with no packets" {
  limit = each(8, 0, Int.min_value())
  expect reports_of(0, each(thirty_packets(), [none], []), limit) fails LimitTooSmall(refusal)
    and refusal == LimitTooSmall { limit, least: 9 }
  expect "{LimitTooSmall { limit: 8, least: 9 }}" == "the limit must be at least 9 bytes, but is 8"
}

test "no packets give no reports" { expect reports_of(0, [], 9).is_empty() }

test "a long outage fills whole spans, which start at the last arrival's tick" {
  var ticks: List<Int?> = List.filled(2_500, none)
  ticks[0] = 77
  expect report_outlines(reports_of(65_000, ticks))
    == [(65_000, 77, 1_000, 17), (464, 77, 1_000, 15), (1_464, 77, 500, 11)]
}

test "full numbers are wrapped into their fields" {
  expect reports_of(131_071, [50_331_640, 50_332_000])
    == [one_arrival(65_535, 16_777_208), one_arrival(0, 352)]
}

test "negative full numbers are wrapped too, and come back" {
  seen = Arrivals { first_sequence: -1, start_tick: -1, ticks: [none, none, none] }
  [report] = arrivals.summarize_all<Feedback>(seen, 1_200) else panic("expected one report")
  expect codec.hex(arrivals.encode(report)) == "ffffffffff021000"
  expect arrivals.expand_near(report, sequence_hint: 1, tick_hint: 0) == seen
}

data Narrow {
  first_sequence: Int,
  start_tick: Tick,
  span: Span,
  runs: List<Run<RunLength>>,
  deltas: List<NarrowDelta>,
} where 1 <= first_sequence <= 100, 2 <= span

type NarrowDelta = Int where 5 <= it <= 20

test "bounds that leave out zero move the start tick, and a report may be too short for them" {
  var seen = Arrivals { first_sequence: 200, start_tick: 0, ticks: [1_000, 1_010] }
  [report] = arrivals.summarize_all<Narrow>(seen, 1_200) else panic("expected one report")
  expect report.first_sequence == 100 and report.start_tick == 995 and report.deltas == [5, 10]

  seen.ticks.push(2_000)
  expect arrivals.summarize_all<Narrow>(seen, 1_200) fails Refusal(refusal)
    and "{refusal}" == "span must be from 2 to 1000, but is 1"
}

fn one_arrival(first_sequence: u16, start_tick: Tick) -> Feedback {
  runs: List<Run<RunLength>> = [Run { is_received: true, length: 1 }]
  Feedback { first_sequence, start_tick, span: 1, runs, deltas: [0] }
}

test "one report and two hints give the sender full numbers" {
  expect arrivals.expand_near(one_arrival(0, 352), 131_000, 50_000_000)
    == Arrivals { first_sequence: 131_072, start_tick: 50_332_000, ticks: [50_332_000] }
}

test "a hint that's exactly half a cycle from two numbers gives the larger" {
  expect arrivals.expand_near(one_arrival(0, 352), 32_768, 0)
    == Arrivals { first_sequence: 65_536, start_tick: 352, ticks: [352] }
  expect arrivals.expand_near(one_arrival(0, 352), 32_767, 0)
    == Arrivals { first_sequence: 0, start_tick: 352, ticks: [352] }

  expect arrivals.expand_near(one_arrival(0, 0), 0, 1 << 23).ticks == [1 << 24]
  expect arrivals.expand_near(one_arrival(0, 0), 0, (1 << 23) - 1).ticks == [0]
}

test "a nearest sequence number that's past an Int is refused" {
  expect arrivals.expand_near(one_arrival(0, 352), Int.max_value(), 0) fails Refusal {
    field: :first_sequence,
    rule: :in_range(_, 9_223_372_036_854_775_808),
  }
}
