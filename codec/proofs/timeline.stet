// Lemmas about the gaps between arrivals.

part of timeline

proof fn one_gap_per_arrival(start: Int, ticks: [Int?]) {
  claim gaps(start, ticks).size == statuses_of(ticks).count_of(true)

  if ticks.size > 0 {
    earlier = ticks[..ticks.size - 1]
    one_gap_per_arrival(start, earlier)
    prove statuses_of(ticks) == statuses_of(earlier) + [ticks[ticks.size - 1] is not none]
  }
}

proof fn later_packets_keep_gaps(start: Int, ticks: [Int?], count: Int) {
  require 0 <= count <= ticks.size
  claim gaps(start, ticks[..count]).is_prefix_of(gaps(start, ticks))

  if count < ticks.size {
    later_packets_keep_gaps(start, ticks[..ticks.size - 1], count)
  }
}

// A packet that arrived has the first gap after those of the packets before it.
proof fn next_gap(start: Int, ticks: [Int?], at: Int) {
  require 0 <= at < ticks.size
  claim if ticks[at] is some(tick) {
    index = gaps(start, ticks[..at]).size
    index < gaps(start, ticks).size
      and gaps(start, ticks)[index] == tick - last_tick(start, ticks[..at])
  }

  later_packets_keep_gaps(start, ticks, at + 1)
  prove ticks[..at + 1][..at] == ticks[..at]
}

proof fn next_gap_of_any(start: Int, at: Int) {
  claim every ticks: List<Int?> {
    if 0 <= at < ticks.size and ticks[at] is some(tick) {
      index = gaps(start, ticks[..at]).size
      index < gaps(start, ticks).size
        and gaps(start, ticks)[index] == tick - last_tick(start, ticks[..at])
    }
  } by {
    next_gap(start, ticks, at)
  }
}
