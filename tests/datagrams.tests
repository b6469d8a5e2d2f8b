// Sends reports in datagrams as another program would, with README.md's bounds.

import arrivals { Arrivals, Run }
import codec

type Tick = Int where 0 <= it < 1 << 24
type Span = Int where 1 <= it <= 1_000
type RunLength = Int where 1 <= it <= 128
type DeltaTicks = Int where -16 <= it <= 239

data Feedback {
  first_sequence: u16,
  start_tick: Tick,
  span: Span,
  runs: List<Run<RunLength>>,
  deltas: List<DeltaTicks>,
}

fn reports_of(first_sequence: Int, take ticks: List<Int?>, max_bytes: Int) -> List<Feedback> {
  arrivals.summarize_all<Feedback>(Arrivals { first_sequence, start_tick: 0, ticks }, max_bytes)
}

fn two_reports() -> List<Feedback> { reports_of(900, [9_000, none, 9_800, 9_820], 1_200) }

fn their_datagram() -> List<u8> {
  codec.from_hex("84032823000104004000" + "8603482600010c409000") else panic("it's hex")
}

test "a datagram gives its reports in order" {
  expect arrivals.decode_all<Feedback>(their_datagram()) == two_reports()
  expect arrivals.decode_all<Feedback>(their_datagram()[..10]) == two_reports()[..1]
  expect arrivals.decode_all<Feedback>(their_datagram()[10..]) == two_reports()[1..]
}

fn refusal_of(datagram: [u8]) -> Text {
  _ = arrivals.decode_all<Feedback>(datagram) catch failure { return "{failure}" }
  "accepted"
}

test "a datagram that's empty, or ends within a report, is refused" {
  for size in 0..20 {
    if size == 10 { continue }
    expect refusal_of(their_datagram()[..size]) == "the bytes end before the report does"
  }

  expect refusal_of(their_datagram() + [0]) == "the bytes end before the report does"
}

test "each report's padding has to be zeros" {
  var datagram = their_datagram()
  datagram[each(9, 19)] |= 0x80
  expect refusal_of(datagram) == "the bits after the report aren't zeros"
}

test "decode still takes just one report" {
  expect arrivals.decode<Feedback>(their_datagram()) fails arrivals.Malformed(problem)
    and "{problem}" == "there are more bytes after the report"
}
