// Reports on arrivals whose sequence numbers and ticks are full ones, and needn't fit their fields.

import ./bounds { Bounds }
import ./draft { Draft, Layout }
import ./refusal { Field, Refusal, in_range }
import ./runs { are_longest, statuses_in }
import ./timeline { Arrivals, gaps, names_overflow, statuses_of }

pub const any_int = Bounds { low: Int.min_value(), high: Int.max_value() }

// Whether an Int can hold the first sequence number, and every packet's.
pub spec fn sequences_fit(first: Int, packet_count: Int) -> Bool {
  any_int.has(first) and first + packet_count - 1 <= Int.max_value()
}

// Whether the report says just what the receiver saw, but for whole cycles of its first two fields.
pub spec fn tells(
  draft: Draft,
  first_sequence: Int,
  start_tick: Int,
  ticks: [Int?],
  layout: Layout,
) -> Bool {
  layout.first_sequence.wraps_to(first_sequence, draft.first_sequence)
    and layout.start_tick.wraps_to(start_tick, draft.start_tick)
    and statuses_in(draft.runs) == statuses_of(ticks)
    and draft.deltas == gaps(start_tick, ticks)
}

// Whether these are the report's arrivals, in the full numbers that are nearest the hints.
pub spec fn are_nearest(
  full: Arrivals,
  draft: Draft,
  sequence_hint: Int,
  tick_hint: Int,
  layout: Layout,
) -> Bool {
  draft.is_valid(layout)
    and tells(draft, full.first_sequence, full.start_tick, full.ticks, layout)
    and layout.first_sequence.is_near(full.first_sequence, sequence_hint)
    and layout.start_tick.is_near(full.start_tick, tick_hint)
    and sequences_fit(full.first_sequence, draft.span)
}

// Whether the refusal says that this field's value isn't within these bounds, and it isn't.
pub spec fn names_range(refusal: Refusal, field: Field, value: Int, bounds: Bounds) -> Bool {
  refusal.field == field
    and refusal.rule is :in_range(broken, found)
    and broken == bounds
    and found == value
    and not bounds.has(value)
}

// Whether this is the reason that a report can't be expanded near these hints.
pub spec fn stops_expanding_near(
  refusal: Refusal,
  draft: Draft,
  sequence_hint: Int,
  tick_hint: Int,
  layout: Layout,
) -> Bool {
  if not draft.is_valid(layout) { return draft.deserves_first(refusal, layout) }

  sequence = layout.first_sequence.unwrap(draft.first_sequence, sequence_hint)
  tick = layout.start_tick.unwrap(draft.start_tick, tick_hint)
  if not sequences_fit(sequence, draft.span) {
    names_range(refusal, :first_sequence, sequence, room_for(draft.span))
  } else if not any_int.has(tick) {
    names_range(refusal, :start_tick, tick, any_int)
  } else {
    names_overflow(refusal, tick, draft.deltas)
  }
}

// Returns the first sequence numbers that leave room in an Int for this many packets.
pub fn room_for(packet_count: Size) -> Bounds {
  claim every first: i128 { result.has(first) == sequences_fit(first, packet_count) }

  Bounds { ..any_int, high: any_int.high - max(packet_count - 1, 0) }
}

// The bounds of a report that's still in full numbers.
fn unwrapped(layout: Layout) -> Layout {
  Layout { ..layout, first_sequence: any_int, start_tick: any_int }
}

// Returns one report of these arrivals, with its first sequence number and its start tick wrapped.
pub fn summarize_wrapped(full: Arrivals, layout: Layout) -> Draft fails Refusal {
  spec gaps_fit = every gap in gaps(full.start_tick, full.ticks) { layout.delta.has(gap) }

  claim succeeds == (gaps_fit and layout.span.has(full.ticks.size))
  claim if gaps_fit and fails refusal { names_range(refusal, :span, full.ticks.size, layout.span) }
  claim if succeeds { result.is_valid(layout) and result.span == full.ticks.size }
  claim if succeeds {
    tells(result, full.first_sequence, full.start_tick, full.ticks, layout)
  }

  claim if succeeds { are_longest(result.runs, layout.run_length.high) }

  var draft = timeline.summarize(full, unwrapped(layout))
  draft.first_sequence = layout.first_sequence.wrap(full.first_sequence)
  draft.start_tick = layout.start_tick.wrap(full.start_tick)
  draft
}

pub fn expand_near(
  take draft: Draft,
  sequence_hint: Int,
  tick_hint: Int,
  layout: Layout,
) -> Arrivals fails Refusal {
  claim never panics
  claim terminates
  claim if fails refusal {
    stops_expanding_near(refusal, draft, sequence_hint, tick_hint, layout)
  }

  claim if succeeds { result.ticks.size == draft.span }
  claim if succeeds { are_nearest(result, draft, sequence_hint, tick_hint, layout) }
  claim every seen: Arrivals {
    if are_nearest(seen, draft, sequence_hint, tick_hint, layout) { succeeds and result == seen }
  }

  draft.check(layout)

  sequence = layout.first_sequence.unwrap(draft.first_sequence, sequence_hint)
  tick = layout.start_tick.unwrap(draft.start_tick, tick_hint)
  first_sequence = in_range(sequence, room_for(draft.span), :first_sequence)
  start_tick = in_range(tick, any_int, :start_tick)

  // The deltas count from the full start tick, since from the wrapped one they could pass an Int.
  timeline.expand(Draft { ..draft, first_sequence, start_tick }, unwrapped(layout))
}
