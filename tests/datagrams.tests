// Sends reports in datagrams as another program would, with README.md's bounds.

import arrivals { Arrivals, LimitTooSmall, Refusal, Run }
import codec

type Tick = Int where 0 <= it < 1 << 24
type Span = Int where 1 <= it <= 1_000
type RunLength = Int where 1 <= it <= 128
type DeltaTicks = Int where -16 <= it <= 239

data Feedback {
  first_sequence: u16,
  start_tick: Tick,
  span: Span,
  runs: List<Run<RunLength>>,
  deltas: List<DeltaTicks>,
}

fn reports_of(first_sequence: Int, take ticks: List<Int?>, max_bytes: Int) -> List<Feedback> {
  arrivals.summarize_all<Feedback>(Arrivals { first_sequence, start_tick: 0, ticks }, max_bytes)
}

fn two_reports() -> List<Feedback> { reports_of(900, [9_000, none, 9_800, 9_820], 1_200) }

fn their_datagram() -> List<u8> {
  codec.from_hex("84032823000104004000" + "8603482600010c409000") else panic("it's hex")
}

test "a datagram gives its reports in order" {
  expect arrivals.decode_all<Feedback>(their_datagram()) == two_reports()
  expect arrivals.decode_all<Feedback>(their_datagram()[..10]) == two_reports()[..1]
  expect arrivals.decode_all<Feedback>(their_datagram()[10..]) == two_reports()[1..]
}

fn refusal_of(datagram: [u8]) -> Text {
  _ = arrivals.decode_all<Feedback>(datagram) catch failure { return "{failure}" }
  "accepted"
}

test "a datagram that's empty, or ends within a report, is refused" {
  for size in 0..20 {
    if size == 10 { continue }
    expect refusal_of(their_datagram()[..size]) == "the bytes end before the report does"
  }

  expect refusal_of(their_datagram() + [0]) == "the bytes end before the report does"
}

test "each report's padding has to be zeros" {
  var datagram = their_datagram()
  datagram[each(9, 19)] |= 0x80
  expect refusal_of(datagram) == "the bits after the report aren't zeros"
}

fn padded(zeros: Size) -> List<u8> { their_datagram() + List.filled(zeros, u8(0)) }

test "zeros after a datagram are read as reports too" {
  expect refusal_of(padded(7)) == "the bytes end before the report does"
  expect arrivals.decode_all<Feedback>(padded(8)) == two_reports() + reports_of(0, [none], 1_200)
  expect arrivals.decode_all<Feedback>(padded(1_176)).size == 149
}

test "decode still takes just one report" {
  expect arrivals.decode<Feedback>(their_datagram()) fails arrivals.Malformed(problem)
    and "{problem}" == "there are more bytes after the report"
}

// Returns each datagram's size and number of reports, and expects the reports to read back.
fn outlines(reports: [Feedback], max_bytes: Int) -> List<(Int, Int)> {
  var found = List<(Int, Int)>(), received = List<Feedback>()
  for datagram in arrivals.encode_all(reports, max_bytes) {
    carried = arrivals.decode_all<Feedback>(datagram)
    found.push((datagram.size, carried.size))
    received.extend(carried)
  }

  expect received == reports
  found
}

test "reports share a datagram if they fit it, with nothing added" {
  expect arrivals.encode_all(two_reports(), each(20, 1_200, Int.max_value())) == [their_datagram()]
  expect outlines(two_reports(), 19) == [(10, 1), (10, 1)]
}

// These take 20, 20 and 14 bytes.
fn three_reports() -> List<Feedback> { reports_of(0, List.filled_by(30, i => some(20 * i)), 20) }

test "a datagram takes reports until the next would pass the limit" {
  expect outlines(three_reports(), 40) == [(40, 2), (14, 1)]
  expect outlines(three_reports(), 39) == [(20, 1), (34, 2)]
  expect outlines(three_reports(), 20) == [(20, 1), (20, 1), (14, 1)]
  expect outlines(three_reports(), 19) fails LimitTooSmall { limit: 19, least: 20 }
}

fn mixed_reports() -> List<Feedback> { [three_reports()[2], three_reports()[0], two_reports()[0]] }

test "the reports keep their order, even where another would save a datagram" {
  expect outlines(mixed_reports(), 25) == [(14, 1), (20, 1), (10, 1)]
}

test "the least limit is the longest report's size, wherever that comes" {
  limit = each(13, 0, Int.min_value())
  expect outlines(mixed_reports(), limit) fails LimitTooSmall(refusal)
    and refusal == LimitTooSmall { limit, least: 20 }
}

test "three hundred reports of one packet take three datagrams" {
  reports = reports_of(0, List.filled_by(300, i => some(300 * i)), 1_200)
  expect outlines(reports, 1_200) == [(1_197, 133), (1_197, 133), (306, 34)]
}

test "the first report that breaks a rule is refused, ahead of the limit" {
  var reports = two_reports()
  limit = each(1_200, 5)
  reports[1].span = 3
  expect arrivals.encode_all(reports, limit) fails Refusal(second)
    and "{second}" == "runs must add up to the span, which is 3"

  reports[0].deltas.clear()
  expect arrivals.encode_all(reports, limit) fails Refusal(first)
    and "{first}" == "deltas must number 1, one for each packet that arrived"
}

test "no reports give no datagrams, whatever the limit" {
  expect outlines([], each(1_200, 0, Int.min_value())).is_empty()
}
