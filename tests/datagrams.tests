// Sends reports in datagrams as another program would, with README.md's bounds.

import arrivals { LimitTooSmall, Refusal }
import codec
import ../test/feedback {
  Feedback, datagram_of_two, reports_of, six_bit_reports, spaced, two_reports,
}

test "a datagram gives its reports in order" {
  expect arrivals.decode_all<Feedback>(datagram_of_two()) == two_reports()
  expect arrivals.decode_all<Feedback>(datagram_of_two()[..10]) == two_reports()[..1]
  expect arrivals.decode_all<Feedback>(datagram_of_two()[10..]) == two_reports()[1..]
}

fn refusal_of(datagram: [u8]) -> Text {
  _ = arrivals.decode_all<Feedback>(datagram) catch failure { return "{failure}" }
  "accepted"
}

test "a datagram that's empty, or ends within a report, is refused" {
  for size in 0..20 {
    if size == 10 { continue }
    expect refusal_of(datagram_of_two()[..size]) == "the bytes end before the report does"
  }

  expect refusal_of(datagram_of_two() + [0]) == "the bytes end before the report does"
}

test "each report's padding has to be zeros" {
  var datagram = datagram_of_two()
  datagram[each(9, 19)] |= 0x80
  expect refusal_of(datagram) == "the bits after the report aren't zeros"
}

test "decode takes just one report" {
  expect arrivals.decode<Feedback>(datagram_of_two()) fails arrivals.Malformed(problem)
    and "{problem}" == "there are more bytes after the report"
}

test "of spare bytes and bad padding, decode names the bytes, and decode_all the padding" {
  bytes = codec.from_hex("bc02881300040c080440903081") else panic("it's hex")
  expect arrivals.decode<Feedback>(bytes) fails :nonzero_padding
  expect arrivals.decode_all<Feedback>(bytes) fails :nonzero_padding

  expect arrivals.decode<Feedback>(bytes + [0]) fails :trailing_bytes
  expect arrivals.decode_all<Feedback>(bytes + [0]) fails :nonzero_padding
}

// Returns each datagram's size and number of reports, and expects the reports to read back.
fn datagram_outlines(reports: [Feedback], max_bytes: Int) -> List<(Int, Int)> {
  var found = List<(Int, Int)>(), received = List<Feedback>()
  for datagram in arrivals.encode_all(reports, max_bytes) {
    carried = arrivals.decode_all<Feedback>(datagram)
    found.push((datagram.size, carried.size))
    received.extend(carried)
  }

  expect received == reports
  found
}

test "reports share a datagram if they fit it, with nothing added" {
  expect arrivals.encode_all(two_reports(), each(20, 1_200, Int.max_value())) == [datagram_of_two()]
  expect datagram_outlines(two_reports(), 19) == [(10, 1), (10, 1)]
}

// These take 20, 20 and 14 bytes.
fn three_reports() -> List<Feedback> { reports_of(0, spaced(30, 20), 20) }

test "a datagram takes reports until the next would pass the limit" {
  expect datagram_outlines(three_reports(), 40) == [(40, 2), (14, 1)]
  expect datagram_outlines(three_reports(), 39) == [(20, 1), (34, 2)]
  expect datagram_outlines(three_reports(), 20) == [(20, 1), (20, 1), (14, 1)]
  expect datagram_outlines(three_reports(), 19) fails LimitTooSmall { limit: 19, least: 20 }
}

test "a report's padding counts toward its datagram's size" {
  reports = six_bit_reports(13)
  expect arrivals.encode_all(reports, 35).map(datagram => datagram.size) == [26, 35]
  expect arrivals.encode_all(reports, 34).map(datagram => datagram.size) == [26, 26, 9]
  expect arrivals.encode_all(reports, 12) fails LimitTooSmall(refusal)
    and "{refusal}" == "the limit must be at least 13 bytes, but is 12"
}

fn mixed_reports() -> List<Feedback> { [three_reports()[2], three_reports()[0], two_reports()[0]] }

test "the reports keep their order, even where another would save a datagram" {
  expect datagram_outlines(mixed_reports(), 25) == [(14, 1), (20, 1), (10, 1)]
}

test "the least limit is the longest report's size, wherever that comes" {
  limit = each(13, 0, Int.min_value())
  expect datagram_outlines(mixed_reports(), limit) fails LimitTooSmall(refusal)
    and refusal == LimitTooSmall { limit, least: 20 }
}

test "three hundred reports of one packet take three datagrams" {
  reports = reports_of(0, spaced(300, 300))
  expect datagram_outlines(reports, 1_200) == [(1_197, 133), (1_197, 133), (306, 34)]
}

test "the first report that breaks a rule is refused, ahead of the limit" {
  var reports = two_reports()
  limit = each(1_200, 5)
  reports[1].span = 3
  expect arrivals.encode_all(reports, limit) fails Refusal(second)
    and "{second}" == "runs must add up to the span, which is 3"

  reports[0].deltas.clear()
  expect arrivals.encode_all(reports, limit) fails Refusal(first)
    and "{first}" == "deltas must number 1, one for each packet that arrived"
}

test "no reports give no datagrams, whatever the limit" {
  expect datagram_outlines([], each(1_200, 0, Int.min_value())).is_empty()
}
