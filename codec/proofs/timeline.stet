// Lemmas about the gaps between arrivals.

part of timeline

pub proof fn one_gap_per_arrival(start: Int, ticks: [Int?]) {
  claim gaps(start, ticks).size == statuses_of(ticks).count_of(true)

  if ticks.size > 0 {
    earlier = ticks[..ticks.size - 1]
    one_gap_per_arrival(start, earlier)
  }
}

// A packet that arrived has the first gap after those of the packets before it.
proof fn next_gap_of_any(start: Int, at: Int) {
  claim every ticks: List<Int?> {
    if 0 <= at < ticks.size and ticks[at] is some(tick) {
      index = gaps(start, ticks[..at]).size
      index < gaps(start, ticks).size
        and gaps(start, ticks)[index] == tick - last_tick(start, ticks[..at])
    }
  }
}
