// Reports on arrivals whose sequence numbers and ticks are full ones, and needn't fit their fields.

import ./bounds { Bounds }
import ./draft { Draft, Layout }
import ./refusal { Refusal, in_range }
import ./timeline { Arrivals }

pub const any_int = Bounds { low: Int.min_value(), high: Int.max_value() }

// Returns the first sequence numbers that leave room in an Int for this many packets.
pub fn room_for(packet_count: Size) -> Bounds {
  Bounds { ..any_int, high: any_int.high - max(packet_count - 1, 0) }
}

// The bounds of a report that's still in full numbers.
fn unwrapped(layout: Layout) -> Layout {
  Layout { ..layout, first_sequence: any_int, start_tick: any_int }
}

// Returns one report of these arrivals, with its first sequence number and its start tick wrapped.
pub fn summarize_wrapped(full: Arrivals, layout: Layout) -> Draft fails Refusal {
  var draft = timeline.summarize(full, unwrapped(layout))
  draft.first_sequence = layout.first_sequence.wrap(full.first_sequence)
  draft.start_tick = layout.start_tick.wrap(full.start_tick)
  draft
}

pub fn expand_near(
  take draft: Draft,
  sequence_hint: Int,
  tick_hint: Int,
  layout: Layout,
) -> Arrivals fails Refusal {
  draft.check(layout)

  sequence = layout.first_sequence.unwrap(draft.first_sequence, sequence_hint)
  tick = layout.start_tick.unwrap(draft.start_tick, tick_hint)
  first_sequence = in_range(sequence, room_for(draft.span), :first_sequence)
  start_tick = in_range(tick, any_int, :start_tick)

  // The deltas count from the full start tick, since from the wrapped one they could pass an Int.
  timeline.expand(Draft { ..draft, first_sequence, start_tick }, unwrapped(layout))
}
