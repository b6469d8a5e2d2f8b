// Turns what a receiver saw into a report, and a report back into that.

part proofs/timeline

import ./bounds { Bounds }
import ./draft { Draft, Layout }
import ./refusal { Refusal, in_range }
import ./runs { are_longest, from_runs, statuses_add_up, statuses_in, to_runs }

// What a receiver saw of some consecutive packets.
pub data Arrivals {
  first_sequence: Int,
  // The tick that the first arrival is measured from.
  start_tick: Int,
  // When each packet arrived, in order of sequence, or none if it didn't.
  ticks: List<Int?>,
}

// The tick of the last packet that arrived, or else the start.
pub spec fn last_tick(start: Int, ticks: [Int?]) -> Int {
  if ticks.is_empty() { return start }
  ticks[ticks.size - 1] else last_tick(start, ticks[..ticks.size - 1])
}

// How long after the one before it each packet arrived, leaving out those that didn't.
pub spec fn gaps(start: Int, ticks: [Int?]) -> List<Int> {
  if ticks.is_empty() { return [] }
  earlier = ticks[..ticks.size - 1]
  tick = ticks[ticks.size - 1] else return gaps(start, earlier)
  gaps(start, earlier) + [tick - last_tick(start, earlier)]
}

pub spec fn statuses_of(ticks: [Int?]) -> List<Bool> { ticks.map(tick => tick is not none) }

// Whether the report says just what the receiver saw.
pub spec fn Arrivals.are_told_by(self, draft: Draft) -> Bool {
  draft.first_sequence == @first_sequence
    and draft.start_tick == @start_tick
    and statuses_in(draft.runs) == statuses_of(@ticks)
    and draft.deltas == gaps(@start_tick, @ticks)
}

// Whether every number that a report of these arrivals needs is within its bounds.
pub spec fn Arrivals.fit(self, layout: Layout) -> Bool {
  layout.first_sequence.has(@first_sequence)
    and layout.start_tick.has(@start_tick)
    and layout.span.has(@ticks.size)
    and every gap in gaps(@start_tick, @ticks) { layout.delta.has(gap) }
}

// Whether all that a refusal says of these arrivals is true.
pub spec fn Arrivals.deserve(self, refusal: Refusal, layout: Layout) -> Bool {
  deltas = gaps(@start_tick, @ticks)
  refusal.rule is :in_range(bounds, found) and not bounds.has(found) and match refusal.field {
    :first_sequence => bounds == layout.first_sequence and found == @first_sequence
    :start_tick => bounds == layout.start_tick and found == @start_tick
    :span => bounds == layout.span and found == @ticks.size
    :delta(i) => bounds == layout.delta and i < deltas.size and found == deltas[i]
    :runs | :run_length(_) | :deltas => false
  }
}

// Whether the refusal is true, and no earlier field broke a rule.
pub spec fn Arrivals.deserve_first(self, refusal: Refusal, layout: Layout) -> Bool {
  @deserve(refusal, layout) and every other: Refusal {
    if other.field.precedes(refusal.field) { not @deserve(other, layout) }
  }
}

pub fn summarize(arrivals: Arrivals, layout: Layout) -> Draft fails Refusal {
  claim never panics
  claim terminates
  claim succeeds == arrivals.fit(layout)
  claim if fails refusal { arrivals.deserve_first(refusal, layout) }
  claim if succeeds { result.is_valid(layout) and arrivals.are_told_by(result) }
  claim if succeeds { are_longest(result.runs, layout.run_length.high) }

  first_sequence = in_range(arrivals.first_sequence, layout.first_sequence, :first_sequence)
  start_tick = in_range(arrivals.start_tick, layout.start_tick, :start_tick)
  span = in_range(arrivals.ticks.size, layout.span, :span)
  deltas = to_deltas(start_tick, arrivals.ticks, layout.delta)
  runs = to_runs(arrivals.ticks.map(tick => tick is not none), layout.run_length.high)
  proof statuses_add_up(runs)
  proof one_gap_per_arrival(start_tick, arrivals.ticks)
  Draft { first_sequence, start_tick, span, runs, deltas }
}

fn to_deltas(start: Int, ticks: [Int?], bounds: Bounds) -> List<Int> {
  spec all = gaps(start, ticks)

  claim succeeds == every gap in all { bounds.has(gap) }
  claim if succeeds { result == all }
  claim if fails refusal {
    refusal.field is :delta(i)
      and refusal.rule is :in_range(broken, found)
      and i < all.size
      and broken == bounds
      and found == all[i]
      and not bounds.has(found)
      and every gap in all[..i] { bounds.has(gap) }
  }

  var deltas = List<Int>(), previous = start
  for i, arrival in ticks {
    invariant deltas == gaps(start, ticks[..i]) and previous == last_tick(start, ticks[..i])

    tick = arrival else continue
    deltas.push(in_range(i128(tick) - previous, bounds, :delta(deltas.size)))
    previous = tick
  }

  deltas
}

// Whether an Int can hold the tick that each of the deltas leads to.
pub spec fn ticks_fit(start: Int, deltas: [Int]) -> Bool {
  every count in 1..=deltas.size {
    Int.min_value() <= start + deltas[..count].sum() <= Int.max_value()
  }
}

// Whether the refusal names the first delta that leads to a tick that an Int can't hold.
pub spec fn names_overflow(refusal: Refusal, start: Int, deltas: [Int]) -> Bool {
  refusal.rule is :tick_fits
    and refusal.field is :delta(i)
    and i < deltas.size
    and ticks_fit(start, deltas[..i])
    and not ticks_fit(start, deltas[..=i])
}

// Whether this is the reason that a report can't be expanded.
pub spec fn stops_expanding(refusal: Refusal, draft: Draft, layout: Layout) -> Bool {
  if draft.is_valid(layout) {
    names_overflow(refusal, draft.start_tick, draft.deltas)
  } else {
    draft.deserves_first(refusal, layout)
  }
}

pub fn expand(draft: Draft, layout: Layout) -> Arrivals fails Refusal {
  claim never panics
  claim terminates
  claim succeeds == (draft.is_valid(layout) and ticks_fit(draft.start_tick, draft.deltas))
  claim if fails refusal { stops_expanding(refusal, draft, layout) }
  claim if succeeds { result.ticks.size == draft.span }
  claim if succeeds { draft.is_valid(layout) and result.are_told_by(draft) }
  claim every seen: Arrivals {
    if draft.is_valid(layout) and seen.are_told_by(draft) { succeeds and result == seen }
  }

  draft.check(layout)
  proof statuses_add_up(draft.runs)
  ticks = to_ticks(draft.start_tick, from_runs(draft.runs), draft.deltas)
  Arrivals { first_sequence: draft.first_sequence, start_tick: draft.start_tick, ticks }
}

fn to_ticks(start: Int, statuses: [Bool], deltas: [Int]) -> List<Int?> {
  proved require deltas.size == statuses.count_of(true)
  claim succeeds == ticks_fit(start, deltas)
  claim if fails refusal { names_overflow(refusal, start, deltas) }
  claim if succeeds {
    statuses_of(result) == statuses and gaps(start, result) == deltas
  }

  claim every seen: List<Int?> {
    if statuses_of(seen) == statuses and gaps(start, seen) == deltas { succeeds and result == seen }
  }

  var ticks = List<Int?>(), tick = start, used: Size = 0
  for i, is_received in statuses {
    invariant statuses_of(ticks) == statuses[..i] and used == statuses[..i].count_of(true)
    invariant used <= deltas.size and gaps(start, ticks) == deltas[..used]
    invariant tick == last_tick(start, ticks)
    invariant tick == start + deltas[..used].sum() and ticks_fit(start, deltas[..used])
    invariant every seen: List<Int?> {
      if statuses_of(seen) == statuses and gaps(start, seen) == deltas { ticks == seen[..i] }
    }

    proof next_gap_of_any(start, i)
    if is_received {
      tick = tick.checked_add(deltas[used])
        else fail Refusal { field: :delta(used), rule: :tick_fits }
      used += 1
      ticks.push(tick)
    } else {
      ticks.push(none)
    }
  }

  ticks
}
