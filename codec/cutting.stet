// Cuts any number of packets into reports, each of which takes as many as it can.

part proofs/cutting

import ./bounds { Bounds }
import ./draft { Draft, Layout }
import ./refusal { Refusal, in_range }
import ./runs { are_longest, last_run_length, runs_are_counted, runs_needed, statuses_add_up }
import ./sizes { LimitTooSmall, bytes_needed, encoded_size, size_of }
import ./timeline { Arrivals, gaps, last_tick, one_gap_per_arrival, statuses_of }
import ./wrapping { any_int, names_range, room_for, sequences_fit, summarize_wrapped, tells }

// ## Where the cuts go

// Whether each arrival after the first is an allowed delta from the one before it.
spec fn later_gaps_fit(ticks: [Int?], deltas: Bounds) -> Bool {
  all = gaps(0, ticks)
  every i in 1..all.size { deltas.has(all[i]) }
}

// Whether these packets give no reason to end a report.
spec fn fit_one_report(ticks: [Int?], max_bytes: Int, layout: Layout) -> Bool {
  statuses = statuses_of(ticks)
  run_count = runs_needed(statuses, layout.run_length.high)
  later_gaps_fit(ticks, layout.delta)
    and ticks.size <= layout.span.high
    and bytes_needed(run_count, statuses.count_of(true), layout) <= max_bytes
}

// Whether a report that starts with these packets takes `span` of them. It always takes one.
spec fn is_longest_span(span: Int, ticks: [Int?], max_bytes: Int, layout: Layout) -> Bool {
  1 <= span <= ticks.size
    and (span == 1 or fit_one_report(ticks[..span], max_bytes, layout))
    and (span == ticks.size or not fit_one_report(ticks[..=span], max_bytes, layout))
}

spec fn first_tick(ticks: [Int?]) -> Int? {
  if ticks.is_empty() { return none }
  first_tick(ticks[..ticks.size - 1]) else ticks[ticks.size - 1]
}

// The full start tick of a report of `span` packets, which begins `at` packets in.
pub spec fn full_start(seen: Arrivals, at: Int, span: Int, layout: Layout) -> Int {
  if not (0 <= at <= at + span <= seen.ticks.size) { return seen.start_tick }
  first =
    first_tick(seen.ticks[at..at + span]) else return last_tick(seen.start_tick, seen.ticks[..at])
  first - first_delta(layout.delta)
}

// Whether this is the report that begins `at` packets in.
pub spec fn is_report_at(
  draft: Draft,
  at: Int,
  seen: Arrivals,
  max_bytes: Int,
  layout: Layout,
) -> Bool {
  opaque

  start_tick = full_start(seen, at, draft.span, layout)
  0 <= at < seen.ticks.size
    and is_longest_span(draft.span, seen.ticks[at..], max_bytes, layout)
    and draft.is_valid(layout)
    and are_longest(draft.runs, layout.run_length.high)
    and size_of(draft, layout) <= max_bytes
    and sequences_fit(seen.first_sequence + at, draft.span)
    and any_int.has(start_tick)
    and tells(draft, seen.first_sequence + at, start_tick, seen.ticks[at..at + draft.span], layout)
}

pub spec fn packets_covered(drafts: [Draft]) -> Int { drafts.sum(draft => draft.span) }

// Whether each report begins just where the one before it ends, from the first packet on.
spec fn are_first_reports(drafts: [Draft], seen: Arrivals, max_bytes: Int, layout: Layout) -> Bool {
  every i, draft in drafts {
    is_report_at(draft, packets_covered(drafts[..i]), seen, max_bytes, layout)
  }
}

// Whether these reports cover every packet, in order.
pub spec fn are_all_reports(
  drafts: [Draft],
  seen: Arrivals,
  max_bytes: Int,
  layout: Layout,
) -> Bool {
  are_first_reports(drafts, seen, max_bytes, layout) and packets_covered(drafts) == seen.ticks.size
}

// Whether this is the reason that the arrivals can't be reported.
pub spec fn stops_cutting(
  refusal: Refusal,
  seen: Arrivals,
  max_bytes: Int,
  layout: Layout,
) -> Bool {
  if not sequences_fit(seen.first_sequence, seen.ticks.size) {
    return names_range(refusal, :first_sequence, seen.first_sequence, room_for(seen.ticks.size))
  }

  any earlier: List<Draft>, span: Int {
    are_first_reports(earlier, seen, max_bytes, layout)
      and stops_report(refusal, packets_covered(earlier), span, seen, max_bytes, layout)
  }
}

// Whether the report that begins `at` packets in takes `span` of them, and deserves the refusal.
spec fn stops_report(
  refusal: Refusal,
  at: Int,
  span: Int,
  seen: Arrivals,
  max_bytes: Int,
  layout: Layout,
) -> Bool {
  start_tick = full_start(seen, at, span, layout)
  0 <= at < seen.ticks.size
    and is_longest_span(span, seen.ticks[at..], max_bytes, layout)
    and if any_int.has(start_tick) {
      names_range(refusal, :span, span, layout.span)
    } else {
      names_range(refusal, :start_tick, start_tick, any_int)
    }
}

// ## Cutting

pub fn summarize_all(seen: Arrivals, max_bytes: Int, layout: Layout) -> List<Draft>
    fails Refusal | LimitTooSmall {
  claim never panics
  claim terminates
  claim (fails LimitTooSmall) == (max_bytes < bytes_needed(1, 1, layout))
  claim if fails LimitTooSmall(refusal) {
    refusal.limit == max_bytes and refusal.least == bytes_needed(1, 1, layout)
  }

  claim if fails Refusal(refusal) { stops_cutting(refusal, seen, max_bytes, layout) }
  claim if succeeds {
    every draft in result { draft.is_valid(layout) }
  }

  claim if succeeds { are_all_reports(result, seen, max_bytes, layout) }

  least = encoded_size(1, 1, layout)
  if max_bytes < least { fail LimitTooSmall { limit: max_bytes, least } }
  _ = in_range(seen.first_sequence, room_for(seen.ticks.size), :first_sequence)

  var drafts = List<Draft>(), at = 0, latest = seen.start_tick
  while at < seen.ticks.size {
    decreases seen.ticks.size - at

    invariant 0 <= at <= seen.ticks.size and at == packets_covered(drafts) and drafts.size <= at
    invariant latest == last_tick(seen.start_tick, seen.ticks[..at])
    invariant are_first_reports(drafts, seen, max_bytes, layout)

    span = longest_span(seen.ticks[at..], max_bytes, layout)
    draft = report_at(seen, at, span, latest, max_bytes, layout)
    drafts.push(draft)
    proof last_tick_carries_over(seen.start_tick, seen.ticks, at, at + span)
    latest = latest_of(seen.ticks[at..at + span], latest)
    at += span
  }

  drafts
}

// Returns the report of `span` packets that begins `at` packets in, given the latest tick before
// it.
fn report_at(
  seen: Arrivals,
  at: Int,
  span: Int,
  latest: Int,
  max_bytes: Int,
  layout: Layout,
) -> Draft fails Refusal {
  require 0 <= at, 1 <= span <= seen.ticks.size - at, seen.first_sequence <= Int.max_value() - at

  // As a `proved require`, this would be proved again in each user's project, with an assumption.
  spec is_next = is_longest_span(span, seen.ticks[at..], max_bytes, layout)
    and latest == last_tick(seen.start_tick, seen.ticks[..at])
    and sequences_fit(seen.first_sequence, seen.ticks.size)
    and bytes_needed(1, 1, layout) <= max_bytes

  claim if succeeds { result.span == span and result.is_valid(layout) }
  claim if is_next and succeeds { is_report_at(result, at, seen, max_bytes, layout) }
  claim if is_next and fails refusal { stops_report(refusal, at, span, seen, max_bytes, layout) }

  ticks = seen.ticks[at..at + span]
  start_tick = in_range(start_of(ticks, latest, layout.delta), any_int, :start_tick)
  proof only_first_gap_moves(start_tick, ticks)
  proof one_gap_per_arrival(start_tick, ticks)
  full = Arrivals { first_sequence: seen.first_sequence + at, start_tick, ticks: copy ticks }
  draft = summarize_wrapped(full, layout)
  proof runs_are_counted(draft.runs, layout.run_length.high)
  draft
}

// Returns how many of these packets the next report takes. It looks at most one packet further,
// which keeps the time for all of the reports in step with the number of packets.
fn longest_span(ticks: [Int?], max_bytes: Int, layout: Layout) -> Int {
  require ticks.size >= 1

  // This is short, so that `stet add` can see that the cutting ends.
  claim 1 <= result <= ticks.size
  claim is_longest_span(result, ticks, max_bytes, layout)

  var run_count = 0, run_length = 0, delta_count = 0, previous: Int? = none
  for i, arrival in ticks {
    invariant run_count == runs_needed(statuses_of(ticks[..i]), layout.run_length.high)
    invariant run_length == last_run_length(statuses_of(ticks[..i]), layout.run_length.high)
    invariant delta_count == statuses_of(ticks[..i]).count_of(true)
    invariant previous
      == if gaps(0, ticks[..i]).is_empty() { none } else { some(last_tick(0, ticks[..i])) }
    invariant later_gaps_fit(ticks[..i], layout.delta)
    invariant i <= 1 or fit_one_report(ticks[..i], max_bytes, layout)

    prove statuses_of(ticks[..=i])[..i] == statuses_of(ticks[..i])
    same_status = i > 0 and (arrival is none) == (ticks[i - 1] is none)
    if same_status and run_length < layout.run_length.high {
      run_length += 1
    } else {
      run_count += 1
      run_length = 1
    }

    if arrival is some(tick) {
      if previous is some(before) and not is_in_reach(before, tick, layout.delta) { return i }
      delta_count += 1
      previous = tick
    }

    // The first packet is always taken. If the span allows none, that report is then refused.
    if i == 0 { continue }
    if i >= layout.span.high or encoded_size(run_count, delta_count, layout) > max_bytes {
      return i
    }
  }

  ticks.size
}

fn is_in_reach(from: Int, to: Int, deltas: Bounds) -> Bool {
  deltas.low <= i128(to) - from <= deltas.high
}

// Returns a report's full start tick, given the latest tick before its packets.
fn start_of(ticks: [Int?], latest: Int, deltas: Bounds) -> i128 {
  claim result
    == if first_tick(ticks) is some(first) { first - first_delta(deltas) } else { latest }

  for i, arrival in ticks {
    invariant first_tick(ticks[..i]) is none

    if arrival is some(tick) { return i128(tick) - first_delta(deltas) }
  }

  latest
}

// Returns the allowed delta that's nearest to zero.
fn first_delta(deltas: Bounds) -> Int {
  claim deltas.has(result)
  claim every other: Int {
    if deltas.has(other) { i128(result).abs() <= i128(other).abs() }
  }

  max(deltas.low, min(0, deltas.high))
}

// Returns the tick of the last of these packets that arrived, or else `earlier`.
fn latest_of(ticks: [Int?], earlier: Int) -> Int {
  claim result == last_tick(earlier, ticks)

  var latest = earlier
  for arrival in ticks { latest = arrival else latest }
  latest
}
