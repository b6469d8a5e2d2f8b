// Reports on two million packets in each of the ways that could be slow, with README.md's bounds.
// If the time grew with the square of their number, this would take hours, and not seconds.

import arrivals
import ./feedback { Feedback, reports_of, spaced }

const packet_count = 2_000_000

// Whether there are this many reports, all within the limit, and the sender learns every tick.
fn reads_back(ticks: [Int?], max_bytes: Int, report_count: Int) -> Bool {
  reports = reports_of(0, ticks, max_bytes)
  var learned = List<Int?>(), tick_hint = 0
  for report in reports {
    bytes = arrivals.encode(report)
    told = arrivals.expand_near(arrivals.decode<Feedback>(bytes), learned.size, tick_hint)
    if bytes.size > max_bytes or told.first_sequence != learned.size { return false }
    learned.extend(told.ticks)
    tick_hint = told.start_tick
  }

  reports.size == report_count and learned == ticks
}

fn wraps_the_last_report() -> Bool {
  reports = reports_of(0, spaced(packet_count, 300))
  last = reports.last() else return false
  last.first_sequence == 33_919 and last.start_tick == 12_797_140
}

// No report of the outage has an arrival, and the nearest ones are as far away as they can be.
fn one_long_outage() -> List<Int?> {
  var ticks: List<Int?> = List.filled(packet_count, none)
  ticks[0] = 77
  ticks[packet_count - 1] = 99
  ticks
}

// Whether a report for each packet takes this many datagrams within the limit, which read back.
fn shares_datagrams(max_bytes: Int, datagram_count: Int) -> Bool {
  reports = reports_of(0, spaced(packet_count, 300))
  datagrams = arrivals.encode_all(reports, max_bytes)
  var at = 0
  for datagram in datagrams {
    received = arrivals.decode_all<Feedback>(datagram)
    if datagram.size > max_bytes or received != reports[at..at + received.size] { return false }
    at += received.size
  }

  datagrams.size == datagram_count and at == packet_count
}

fn main() -> u8 {
  checks = [
    ("a long gap before each packet", reads_back(spaced(packet_count, 300), 1_200, packet_count)),
    ("the last report's numbers", wraps_the_last_report()),
    ("the least limit", reads_back(spaced(packet_count, 20), 9, packet_count)),
    ("full spans", reads_back(spaced(packet_count, 20), 1_200, 2_000)),
    // Nine bytes hold one arrival, or two full runs of losses.
    ("one long outage", reads_back(one_long_outage(), 9, 7_815)),
    ("a datagram for each report", shares_datagrams(9, packet_count)),
    ("133 reports in each datagram", shares_datagrams(1_200, 15_038)),
    ("every report in one datagram", shares_datagrams(Int.max_value(), 1)),
  ]

  for (name, passed) in checks {
    if not passed { Log.line("failed: {name}") }
  }

  if checks.all(check => check.1) { 0 } else { 1 }
}
