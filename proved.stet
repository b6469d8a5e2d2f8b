// Laws about several calls. This file is only here for its proofs, and users can't import it.

// The same line in arrivals.stet only covers what that file imports.
must be proved

import ./arrivals { Arrivals, Bounds, Draft, Layout, Run }
import ./codec/record
import ./codec/timeline
import ./codec/wire

// ## For any bounds

// Decoding undoes encoding.
pub proof fn report_reads_back(draft: Draft, layout: Layout) {
  require draft.is_valid(layout)
  claim wire.decode(wire.encode(draft, layout), layout) == draft
}

// A law says nothing about a call that doesn't return, such as one that outgrows a List. These do.
pub proof fn the_codec_returns(draft: Draft, bytes: [u8], layout: Layout) {
  claim wire.encode(draft, layout) returns _ or wire.encode(draft, layout) fails _
  claim wire.decode(bytes, layout) returns _ or wire.decode(bytes, layout) fails _
}

pub proof fn the_timeline_returns(seen: Arrivals, draft: Draft, layout: Layout) {
  claim timeline.summarize(seen, layout) returns _ or timeline.summarize(seen, layout) fails _
  claim timeline.expand(draft, layout) returns _ or timeline.expand(draft, layout) fails _
}

// The sender learns just what the receiver saw.
pub proof fn arrivals_read_back(seen: Arrivals, layout: Layout) {
  require seen.fit(layout)

  spec bytes = wire.encode(timeline.summarize(seen, layout), layout)

  claim timeline.expand(wire.decode(bytes, layout), layout) == seen
}

// ## For a declared record
// The code that reads a record's bounds and copies its fields can only be proved for a given
// record. This one has a small integer type, a refined one, a distinct one and a record's `where`.

pub type Tick = Int where -(1 << 62) <= it <= 1 << 62
pub type RunLength = u8 where 1 <= it <= 200
pub type DeltaTicks = distinct Int where -64 <= it < 192

pub data Feedback {
  first_sequence: u16,
  start_tick: Tick,
  span: Int,
  runs: List<Run<RunLength>>,
  deltas: List<DeltaTicks>,
} where 0 <= span <= 4_000

// The layout has just the bounds that were declared, so no value of the record is outside them.
pub proof fn bounds_are_as_declared(report: Feedback) {
  spec layout = arrivals.layout_of<Feedback>()

  claim layout.first_sequence == Bounds { low: 0, high: 65_535 }
  claim layout.start_tick == Bounds { low: -(1 << 62), high: 1 << 62 }
  claim layout.span == Bounds { low: 0, high: 4_000 }
  claim layout.run_length == Bounds { low: 1, high: 200 }
  claim layout.delta == Bounds { low: -64, high: 191 }
  claim record.to_draft(report).is_within(layout)
}

// The other claims speak of a record through `to_draft`, which the code calls too. This says that
// it takes each number from the right field.
pub proof fn fields_are_copied(report: Feedback) {
  spec draft = record.to_draft(report)

  claim draft.first_sequence == report.first_sequence
  claim draft.start_tick == report.start_tick
  claim draft.span == report.span
  claim draft.runs.size == report.runs.size and every i, run in report.runs {
    draft.runs[i].is_received == run.is_received and draft.runs[i].length == run.length
  }

  claim draft.deltas.size == report.deltas.size
    and every i, delta in report.deltas { draft.deltas[i] == Int(delta) }
}

pub proof fn record_reads_back(report: Feedback) {
  require arrivals.is_valid(report)
  claim arrivals.decode<Feedback>(arrivals.encode(report)) == report
}

pub proof fn record_keeps_arrivals(seen: Arrivals) {
  require seen.fit(arrivals.layout_of<Feedback>())

  spec bytes = arrivals.encode(arrivals.summarize<Feedback>(seen))

  claim arrivals.expand(arrivals.decode<Feedback>(bytes)) == seen
}

// A generic function's claims are only proved for the types that code calls it with.

pub fn send(seen: Arrivals) -> List<u8> { arrivals.encode(arrivals.summarize<Feedback>(seen)) }

pub fn send_draft(draft: Draft) -> List<u8> {
  arrivals.encode(arrivals.from_draft<Feedback>(draft))
}

pub fn receive(bytes: [u8]) -> Arrivals { arrivals.expand(arrivals.decode<Feedback>(bytes)) }

pub fn receive_near(bytes: [u8], sequence_hint: Int, tick_hint: Int) -> Arrivals {
  arrivals.expand_near(arrivals.decode<Feedback>(bytes), sequence_hint, tick_hint)
}

pub fn report_on_all(seen: Arrivals, max_bytes: Int) -> List<Feedback> {
  arrivals.summarize_all<Feedback>(seen, max_bytes)
}
