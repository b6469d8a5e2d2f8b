// Lemmas about a report's first and last arrivals, and why a refusal is true.

part of cutting

// Later packets don't change which arrived first.
proof fn first_tick_stays(ticks: [Int?], count: Int) {
  require 0 <= count <= ticks.size
  claim if first_tick(ticks[..count]) is some(first) { first_tick(ticks) == first }

  if count < ticks.size { first_tick_stays(ticks[..ticks.size - 1], count) }
}

// The start tick decides the first gap, and no other.
proof fn only_first_gap_moves(start: Int, ticks: [Int?]) {
  claim gaps(start, ticks).size == gaps(0, ticks).size
  claim every i in 1..gaps(0, ticks).size { gaps(start, ticks)[i] == gaps(0, ticks)[i] }
  claim if first_tick(ticks) is some(first) {
    gaps(start, ticks).first() == first - start and last_tick(start, ticks) == last_tick(0, ticks)
  } else {
    gaps(start, ticks).is_empty() and last_tick(start, ticks) == start
  }

  if ticks.size > 0 { only_first_gap_moves(start, ticks[..ticks.size - 1]) }
}

proof fn last_tick_carries_over(start: Int, ticks: [Int?], from: Int, to: Int) {
  require 0 <= from <= to <= ticks.size
  decreases to
  claim last_tick(start, ticks[..to]) == last_tick(last_tick(start, ticks[..from]), ticks[from..to])

  if from < to { last_tick_carries_over(start, ticks, from, to - 1) }
}

// What stops the next report stops the whole call.
proof fn blame_next(
  earlier: List<Draft>,
  span: Int,
  seen: Arrivals,
  max_bytes: Int,
  layout: Layout,
) {
  require sequences_fit(seen.first_sequence, seen.ticks.size),
    are_first_reports(earlier, seen, max_bytes, layout)
  claim every refusal: Refusal {
    if stops_report(refusal, packets_covered(earlier), span, seen, max_bytes, layout) {
      stops_cutting(refusal, seen, max_bytes, layout)
    }
  }
}
