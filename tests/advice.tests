// Checks that README.md gives its advice on hints and padding, that following it works, and what
// goes wrong without it.

import arrivals { Arrivals, ReportField, Run }
import ../test/feedback {
  DeltaTicks, Feedback, FeedbackWith, RunLength, datagram_of_two, reports_of, spaced, two_reports,
}

const readme: Str = embed "../README.md"

// With this, a test that fails doesn't print the whole page.
fn readme_says(phrase: Str) -> Bool { readme.contains(phrase) }

// ## Hints

test "README.md gives the limit on packets that these tests keep to" {
  expect readme_says("first_sequence's cycle >= 2 * (packets + packets_since)")
}

fn allows_packets(cycle: Int, packets: Int, packets_since: Int) -> Bool {
  cycle >= 2 * (packets + packets_since)
}

test "README.md gives the limit on ticks that these tests keep to" {
  expect readme_says("start_tick's cycle > 2 * (ticks + ticks_since + error + first_delta)")
}

fn allows_ticks(cycle: Int, ticks: Int, ticks_since: Int, error: Int, first_delta: Int) -> Bool {
  cycle > 2 * (ticks + ticks_since + error.abs() + first_delta.abs())
}

fn steady(packets: Int, gap: Int) -> Arrivals {
  Arrivals { first_sequence: 0, start_tick: 0, ticks: spaced(packets, gap) }
}

// Returns what each report tells a sender that gives these hints.
fn told_of<Report: Owned + record of ReportField>(
  seen: Arrivals,
  sequence_hint: Int,
  tick_hint: Int,
) -> List<Arrivals> {
  datagrams = arrivals.encode_all(arrivals.summarize_all<Report>(seen, 1_200), 1_200)
  reports = datagrams.flat_map(datagram => arrivals.decode_all<Report>(datagram))
  reports.map(report => arrivals.expand_near(report, sequence_hint, tick_hint))
}

test "the longest call that's allowed comes back exactly" {
  seen = steady(32_768, 20)
  told = told_of<Feedback>(seen, 32_767, 655_340)
  expect told.map(part => part.first_sequence) == List.filled_by(33, i => 1_000 * i)
  expect told.flat_map(part => copy part.ticks) == seen.ticks
  expect allows_packets(1 << 16, 32_768, 0) and allows_ticks(1 << 24, 655_340, 0, 0, 0)
}

test "a longer call is misread, even at once, so it isn't allowed" {
  (packets, reports, misread) = each((32_769, 33, 1), (40_000, 40, 8))
  seen = steady(packets, 20)
  told = told_of<Feedback>(seen, packets - 1, 20 * (packets - 1))
  expect told.map(part => part.first_sequence)
    == List.filled_by(reports, i => 1_000 * i + if i < misread { 65_536 } else { 0 })
  expect told.flat_map(part => copy part.ticks) == seen.ticks
  expect not allows_packets(1 << 16, packets, 0)
}

test "one report that covers half a cycle of ticks is misread, so it isn't allowed" {
  seen = steady(200, 200)
  expect told_of<FeedbackWith<u16, DeltaTicks>>(seen, 199, 32_767) == [seen]

  tick_hint = each(32_768, 39_800)
  expect told_of<FeedbackWith<u16, DeltaTicks>>(seen, 199, tick_hint).map(part => part.start_tick)
    == [65_536]
  expect not allows_ticks(1 << 16, 39_800, 0, tick_hint - 39_800, 0)
}

type FifteenBitTick = Int where 0 <= it <= 32_767
type Chosen = FeedbackWith<FifteenBitTick, DeltaTicks>

test "README.md's example of choosing widths comes back exactly, until half a cycle has passed" {
  ticks = List.filled_by(10_000, i => some(1_000_000 + 2 * i / 5))
  seen = Arrivals { first_sequence: 100_000, start_tick: 1_000_000, ticks }
  expect arrivals.summarize_all<Chosen>(seen, 1_200).map(report => arrivals.encode(report).size)
    == List.filled(10, 1_014)

  (tick_hint, first_start) =
    each((1_016_000, 1_000_000), (1_016_383, 1_000_000), (1_016_384, 1_032_768))
  told = told_of<Chosen>(seen, 129_999, tick_hint)
  expect told.map(part => part.first_sequence) == List.filled_by(10, i => 100_000 + 1_000 * i)
  expect told.map(part => part.start_tick)
    == List.filled_by(10, i => if i == 0 { first_start } else { 1_000_000 + 400 * i })
}

// ## Hints for any call, read at any time

// Its cycles are 24 packets and 101 ticks, so that short calls reach the limits.
data Small<Delta> {
  first_sequence: Int,
  start_tick: Int,
  span: Int,
  runs: List<Run<RunLength>>,
  deltas: List<Delta>,
} where 1 <= first_sequence <= 24, -50 <= start_tick <= 50, 1 <= span <= 3

type AroundZero = Int where -4 <= it <= 9
type AboveZero = Int where 5 <= it <= 20
type BelowZero = Int where -20 <= it <= -5

type Age = Int where 0 <= it <= 60
type ClockError = Int where -20 <= it <= 20

// One call to `summarize_all`. Each of its ticks is given as how long ago it was.
data Call { first_sequence: i32, start: Age, ages: List<Age?> }

fn Call.arrivals(self, now: Int) -> Arrivals {
  ticks = @ages.map(arrival => arrival.map(age => now - age))
  Arrivals { first_sequence: @first_sequence, start_tick: now - @start, ticks }
}

// Returns the ticks from its earliest to its latest, and how long ago the latest was.
fn Call.extent(self) -> (Int, Int) {
  var oldest = @start, newest = @start
  for age in @ages.filter_map(age => age) {
    oldest = max(oldest, age)
    newest = min(newest, age)
  }

  (oldest - newest, newest)
}

fn read_ever_later<Report: Owned + record of ReportField>(
  call: Call,
  now: Int,
  error: Int,
  first_delta: Int,
) {
  seen = call.arrivals(now)
  (ticks, ticks_since) = call.extent()
  last_packet = seen.first_sequence + seen.ticks.size - 1

  var at = 0, latest = seen.start_tick
  for report in arrivals.summarize_all<Report>(seen, 1_200) {
    covered = seen.ticks[at..at + arrivals.expand(report).ticks.size]
    arrived = covered.filter_map(tick => tick)
    start_tick = arrived.first().map(first => first - first_delta) else latest
    for wait in 0..=60 {
      told = arrivals.expand_near(report, last_packet + wait, now + wait + error)
      if allows_packets(24, seen.ticks.size, wait) {
        expect told.first_sequence == seen.first_sequence + at
      }

      if allows_ticks(101, ticks, ticks_since + wait, error, first_delta) {
        expect told.start_tick == start_tick and told.ticks == covered
      }
    }

    at += covered.size
    latest = arrived.last() else latest
  }
}

test "the suggested hints give the true numbers" (call: Call, now: i32, error: ClockError) {
  read_ever_later<Small<AroundZero>>(call, now, error, 0)
  read_ever_later<Small<AboveZero>>(call, now, error, 5)
  read_ever_later<Small<BelowZero>>(call, now, error, -5)
}

// ## An unknown clock

// The sender reads a call's reports after a silence, in which its clock has gained or lost.
data Reading { silence: u8, has_gained: Bool, call: Call }

test "with an unknown clock, all arrivals are off by one amount" (
  readings: List<Reading>,
  origin: i32,
  drift: ClockError,
) {
  var now = Int(origin), offsets = Set<Int>(), latest: (Int, Int)? = none
  for Reading { silence, has_gained, call } in readings {
    now += silence
    (ticks, ticks_since) = call.extent()
    if not allows_ticks(101, ticks, ticks_since, drift, 5) { continue }

    seen = call.arrivals(now)
    error = if has_gained { drift } else { -drift }
    var at = 0
    for report in arrivals.summarize_all<Small<AboveZero>>(seen, 1_200) {
      tick_hint = if latest is some((known, heard_at)) { known + now - heard_at + error } else { 0 }
      for i, arrival in arrivals.expand_near(report, 0, tick_hint).ticks {
        tick = arrival else continue
        offsets.add(tick - (seen.ticks[at + i] else panic("it arrived")))
        if latest is not some((known, _)) or tick > known { latest = (tick, now) }
      }

      at += report.span
    }
  }

  expect offsets.size <= 1 and offsets.all(offset => offset % 101 == 0)
}

test "with an unknown clock, a silence of over a cycle doesn't change that amount" {
  // The packets are a third of a cycle apart, and so a few lost reports make a long silence.
  gap = (1 << 24) / 3
  origin = each(-(1 << 40), 1 << 23, 987_654_321_000)
  reports = reports_of(0, List.filled_by(12, i => some(origin + gap * i)))

  var offsets = Set<Int>(), latest: (Int, Int)? = none
  for i in [0, 1, 5, 6, 10, 11] {
    now = gap * i + 500 * (i % 3)  // The sender's own clock, after a delay that varies.
    tick_hint = if latest is some((known, heard_at)) { known + (now - heard_at) } else { 0 }
    [some(tick)] = arrivals.expand_near(reports[i], 11, tick_hint).ticks else panic("one arrival")
    offsets.add(tick - (origin + gap * i))
    latest = (tick, now)
  }

  expect offsets.size == 1 and offsets.all(offset => offset % (1 << 24) == 0)
}

// ## Padding

test "README.md warns that padding has to be removed" {
  expect readme_says("**Remove any padding first.**")
}

fn padded(zeros: Size) -> List<u8> { datagram_of_two() + List.filled(zeros, u8(0)) }

test "zeros that are left after a datagram read as false losses" {
  expect arrivals.decode_all<Feedback>(padded(0)) == two_reports()
  expect arrivals.decode_all<Feedback>(padded(7)) fails :truncated
  expect arrivals.decode_all<Feedback>(padded(8)) == two_reports() + reports_of(0, [none])
  expect arrivals.decode_all<Feedback>(padded(1_176)).size == 149
}

fn Call.reports(self) -> List<Feedback> { arrivals.summarize_all<Feedback>(@arrivals(0), 40) }

test "a sender that hands over just each datagram's bytes reads just what was sent" (call: Call) {
  datagrams = arrivals.encode_all(call.reports(), 40)
  expect datagrams.flat_map(datagram => arrivals.decode_all<Feedback>(datagram)) == call.reports()
}

// A buffer that's used again may still hold older reports.
test "any bytes that are left after a datagram read as more reports, or have it refused" (
  call: Call,
  earlier: Call,
  other_bytes: List<u8>,
) {
  stale = arrivals.encode_all(earlier.reports(), 40).join([])
  rest = each(stale, List.filled(other_bytes.size, u8(0)), other_bytes)
  if rest.is_empty() { return }

  for datagram in arrivals.encode_all(call.reports(), 40) {
    false_reports = arrivals.decode_all<Feedback>(rest) catch reason {
      expect arrivals.decode_all<Feedback>(datagram + rest) fails given and "{given}" == "{reason}"
      continue
    }

    expect arrivals.decode_all<Feedback>(datagram + rest)
      == arrivals.decode_all<Feedback>(datagram) + false_reports
  }
}
