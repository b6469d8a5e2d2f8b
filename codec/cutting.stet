// Cuts any number of packets into reports, each of which takes as many as it can.

import ./bounds { Bounds }
import ./draft { Draft, Layout }
import ./refusal { Refusal, in_range }
import ./timeline { Arrivals }
import ./wire { encoded_size }
import ./wrapping { any_int, room_for, summarize_wrapped }

// A report of one packet that arrived takes `least` bytes, which is more than the limit.
pub data LimitTooSmall { limit: Int, least: Int }

LimitTooSmall is Shown {
  fn text(self) -> Text { "the limit must be at least {@least} bytes, but is {@limit}" }
}

pub fn summarize_all(seen: Arrivals, max_bytes: Int, layout: Layout) -> List<Draft>
    fails Refusal | LimitTooSmall {
  least = encoded_size(1, 1, layout)
  if max_bytes < least { fail LimitTooSmall { limit: max_bytes, least } }
  _ = in_range(seen.first_sequence, room_for(seen.ticks.size), :first_sequence)

  var drafts = List<Draft>(), at = 0, latest = seen.start_tick
  while at < seen.ticks.size {
    decreases seen.ticks.size - at

    span = longest_span(seen.ticks[at..], max_bytes, layout)
    ticks = seen.ticks[at..at + span]
    start_tick = in_range(start_of(ticks, latest, layout.delta), any_int, :start_tick)
    full = Arrivals { first_sequence: seen.first_sequence + at, start_tick, ticks: copy ticks }
    drafts.push(summarize_wrapped(full, layout))
    latest = latest_of(ticks, latest)
    at += span
  }

  drafts
}

// Returns how many of these packets the next report takes. It looks at most one packet further,
// which keeps the time for all of the reports in step with the number of packets.
fn longest_span(ticks: [Int?], max_bytes: Int, layout: Layout) -> Int {
  require ticks.size >= 1

  // This is short, so that `stet add` can see that the cutting ends.
  claim 1 <= result <= ticks.size

  var run_count = 0, run_length = 0, delta_count = 0, previous: Int? = none
  for i, arrival in ticks {
    same_status = i > 0 and (arrival is none) == (ticks[i - 1] is none)
    if same_status and run_length < layout.run_length.high {
      run_length += 1
    } else {
      run_count += 1
      run_length = 1
    }

    if arrival is some(tick) {
      if previous is some(before) and not is_in_reach(before, tick, layout.delta) { return i }
      delta_count += 1
      previous = tick
    }

    // The first packet is always taken. If the span allows none, that report is then refused.
    if i == 0 { continue }
    if i >= layout.span.high or encoded_size(run_count, delta_count, layout) > max_bytes {
      return i
    }
  }

  ticks.size
}

fn is_in_reach(from: Int, to: Int, deltas: Bounds) -> Bool {
  deltas.low <= i128(to) - from <= deltas.high
}

// Returns a report's full start tick, given the latest tick before its packets. Its first delta is
// then the allowed one that's nearest to zero.
fn start_of(ticks: [Int?], latest: Int, deltas: Bounds) -> i128 {
  for arrival in ticks {
    if arrival is some(tick) { return i128(tick) - max(deltas.low, min(0, deltas.high)) }
  }

  latest
}

// Returns the tick of the last of these packets that arrived, or else `earlier`.
fn latest_of(ticks: [Int?], earlier: Int) -> Int {
  var latest = earlier
  for arrival in ticks { latest = arrival else latest }
  latest
}
