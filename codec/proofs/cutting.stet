// Lemmas about a report's first and last arrivals, and those that the laws in proved.stet need.

part of cutting

// The start tick decides the first gap, and no other.
proof fn only_first_gap_moves(start: Int, ticks: [Int?]) {
  claim gaps(start, ticks).size == gaps(0, ticks).size
  claim every i in 1..gaps(0, ticks).size { gaps(start, ticks)[i] == gaps(0, ticks)[i] }
  claim if first_tick(ticks) is some(first) {
    gaps(start, ticks).first() == first - start and last_tick(start, ticks) == last_tick(0, ticks)
  } else {
    gaps(start, ticks).is_empty() and last_tick(start, ticks) == start
  }

  if ticks.size > 0 { only_first_gap_moves(start, ticks[..ticks.size - 1]) }
}

proof fn last_tick_carries_over(start: Int, ticks: [Int?], from: Int, to: Int) {
  require 0 <= from <= to <= ticks.size
  decreases to
  claim last_tick(start, ticks[..to]) == last_tick(last_tick(start, ticks[..from]), ticks[from..to])

  if from < to { last_tick_carries_over(start, ticks, from, to - 1) }
}

// Names the arrivals that a report stands for, so that `expand_near`'s claim can be used on them.
pub proof fn report_is_nearest(
  draft: Draft,
  at: Int,
  seen: Arrivals,
  max_bytes: Int,
  sequence_hint: Int,
  tick_hint: Int,
  layout: Layout,
) {
  require is_report_at(draft, at, seen, max_bytes, layout)

  spec first_sequence = seen.first_sequence + at
  spec start_tick = full_start(seen, at, draft.span, layout)

  claim if layout.first_sequence.is_near(first_sequence, sequence_hint)
      and layout.start_tick.is_near(start_tick, tick_hint) {
    full = Arrivals { first_sequence, start_tick, ticks: seen.ticks[at..at + draft.span] }
    wrapping.expand_near(draft, sequence_hint, tick_hint, layout) == full
  }
}

// If a delta may be 0, a full start tick is one of the ticks that were given. If a span may be 1,
// no report is too short.
pub proof fn no_report_is_stopped(seen: Arrivals, max_bytes: Int, layout: Layout) {
  require layout.span.has(1), layout.delta.has(0)
  claim every refusal: Refusal, at: Int, span: Int {
    if stops_report(refusal, at, span, seen, max_bytes, layout) { false }
  } by {
    ticks_were_given(seen.start_tick, seen.ticks[at..at + span])
  }
}

// Whether the start tick and every arrival are from `earliest` to `latest`.
pub spec fn are_between(seen: Arrivals, earliest: Int, latest: Int) -> Bool {
  earliest <= seen.start_tick <= latest and every arrival in seen.ticks {
    if arrival is some(tick) { earliest <= tick <= latest }
  }
}

// A report starts among the packets and the ticks that were given, but for its first delta.
pub proof fn start_is_between(
  draft: Draft,
  at: Int,
  seen: Arrivals,
  max_bytes: Int,
  earliest: Int,
  latest: Int,
  delta: Int,
  layout: Layout,
) {
  require is_report_at(draft, at, seen, max_bytes, layout)
  require are_between(seen, earliest, latest), layout.delta.has(delta)
  claim 0 <= at < seen.ticks.size
  claim earliest - delta.abs() <= full_start(seen, at, draft.span, layout) <= latest + delta.abs()

  // A report of only losses starts at an earlier tick, and any other by its own first arrival.
  ticks_were_given(seen.start_tick, seen.ticks[..at])
  ticks_were_given(seen.start_tick, seen.ticks[at..at + draft.span])
}

proof fn ticks_were_given(start: Int, ticks: [Int?]) {
  claim last_tick(start, ticks) == start or ticks.has(last_tick(start, ticks))
  claim first_tick(ticks) is none or ticks.has(first_tick(ticks))

  if ticks.size > 0 { ticks_were_given(start, ticks[..ticks.size - 1]) }
}
