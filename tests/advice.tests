// Follows README.md's advice as a user would, within just the limits that it gives.

import arrivals { Arrivals, ReportField, Run }

const readme: Str = embed "../README.md"

type Tick = Int where 0 <= it < 1 << 24
type Span = Int where 1 <= it <= 1_000
type RunLength = Int where 1 <= it <= 128
type DeltaTicks = Int where -16 <= it <= 239

data Feedback<Start> {
  first_sequence: u16,
  start_tick: Start,
  span: Span,
  runs: List<Run<RunLength>>,
  deltas: List<DeltaTicks>,
}

// A user can't be held to a limit that README.md doesn't give.
fn is_allowed(limit: Str, is_kept: Bool) -> Bool { is_kept or not readme.contains(limit) }

fn allows_packets(cycle: Int, packets: Int, packets_since: Int) -> Bool {
  is_allowed(
    "first_sequence's cycle >= 2 * (packets + packets_since)",
    cycle >= 2 * (packets + packets_since),
  )
}

fn allows_ticks(cycle: Int, ticks: Int, ticks_since: Int, error: Int, first_delta: Int) -> Bool {
  is_allowed(
    "start_tick's cycle > 2 * (ticks + ticks_since + error + first_delta)",
    cycle > 2 * (ticks + ticks_since + error.abs() + first_delta.abs()),
  )
}

fn steady(packets: Int, gap: Int) -> Arrivals {
  Arrivals { first_sequence: 0, start_tick: 0, ticks: List.filled_by(packets, i => some(gap * i)) }
}

// Returns what each report tells a sender that gives these hints.
fn told_of<Report: Owned + record of ReportField>(
  seen: Arrivals,
  sequence_hint: Int,
  tick_hint: Int,
) -> List<Arrivals> {
  datagrams = arrivals.encode_all(arrivals.summarize_all<Report>(seen, 1_200), 1_200)
  reports = datagrams.flat_map(datagram => arrivals.decode_all<Report>(datagram))
  reports.map(report => arrivals.expand_near(report, sequence_hint, tick_hint))
}

test "the longest call that's allowed comes back exactly" {
  seen = steady(32_768, 20)
  told = told_of<Feedback<Tick>>(seen, 32_767, 655_340)
  expect told.map(part => part.first_sequence) == List.filled_by(33, i => 1_000 * i)
  expect told.flat_map(part => copy part.ticks) == seen.ticks
  expect allows_packets(1 << 16, 32_768, 0) and allows_ticks(1 << 24, 655_340, 0, 0, 0)
}

test "a longer call is misread, even at once, so it isn't allowed" {
  (packets, reports, misread) = each((32_769, 33, 1), (40_000, 40, 8))
  seen = steady(packets, 20)
  told = told_of<Feedback<Tick>>(seen, packets - 1, 20 * (packets - 1))
  expect told.map(part => part.first_sequence)
    == List.filled_by(reports, i => 1_000 * i + if i < misread { 65_536 } else { 0 })
  expect told.flat_map(part => copy part.ticks) == seen.ticks
  expect not allows_packets(1 << 16, packets, 0)
}

test "one report that covers half a cycle of ticks is misread, so it isn't allowed" {
  seen = steady(200, 200)
  expect told_of<Feedback<u16>>(seen, 199, 32_767) == [seen]

  tick_hint = each(32_768, 39_800)
  expect told_of<Feedback<u16>>(seen, 199, tick_hint).map(part => part.start_tick) == [65_536]
  expect not allows_ticks(1 << 16, 39_800, 0, tick_hint - 39_800, 0)
}
