// Laws about several calls. This file is only here for its proofs, and users can't import it.
//
// The laws are in the order of README.md's "What's proved", which names each beside its rule. A
// rule about just one call is a claim on that function. All but the last section hold for any
// bounds.

// The same line in arrivals.stet only covers what that file imports.
must be proved

import ./arrivals { Arrivals, Bounds, Draft, Layout, Run }
import ./codec/cutting { full_start, packets_covered }
import ./codec/datagrams { are_first_datagrams, are_valid, each_fits }
import ./codec/decoder
import ./codec/encoder
import ./codec/record
import ./codec/sizes { bytes_needed }
import ./codec/timeline
import ./codec/wrapping

// ## One report

// Decoding undoes encoding.
pub proof fn report_reads_back(draft: Draft, layout: Layout) {
  require draft.is_valid(layout)
  claim decoder.decode(encoder.encode(draft, layout), layout) == draft
}

// The sender learns just what the receiver saw.
pub proof fn arrivals_read_back(seen: Arrivals, layout: Layout) {
  require seen.fit(layout)

  spec bytes = encoder.encode(timeline.summarize(seen, layout), layout)

  claim timeline.expand(decoder.decode(bytes, layout), layout) == seen
}

// An encoding is just its fields' widths, rounded up to a byte. The claims about where reports and
// datagrams end measure by this, so none ends early.
pub proof fn counts_give_the_size(draft: Draft, layout: Layout) {
  require draft.is_valid(layout)
  claim encoder.encode(draft, layout).size
    == bytes_needed(draft.runs.size, draft.deltas.size, layout)
}

// ## Any arrivals

// Every report has a packet, their spans add up to all of them, and none is longer than the limit.
pub proof fn reports_keep_to_the_limit(seen: Arrivals, max_bytes: Int, layout: Layout) {
  claim if cutting.summarize_all(seen, max_bytes, layout) returns drafts {
    drafts.sum(draft => draft.span) == seen.ticks.size and every draft in drafts {
      draft.span >= 1 and encoder.encode(draft, layout).size <= max_bytes
    }
  }
}

spec fn is_under_half_a_cycle(distance: Int, bounds: Bounds) -> Bool {
  2 * distance.abs() < bounds.high - bounds.low + 1
}

// Any one report tells the sender the truth about the packets that follow those of the reports
// before it.
pub proof fn any_report_reads_back(
  seen: Arrivals,
  max_bytes: Int,
  index: Size,
  sequence_hint: Int,
  tick_hint: Int,
  layout: Layout,
) {
  claim if cutting.summarize_all(seen, max_bytes, layout) returns drafts and index < drafts.size {
    at = packets_covered(drafts[..index])
    span = drafts[index].span
    if is_under_half_a_cycle(seen.first_sequence + at - sequence_hint, layout.first_sequence)
        and is_under_half_a_cycle(
          full_start(seen, at, span, layout) - tick_hint,
          layout.start_tick,
        ) {
      received = decoder.decode(encoder.encode(drafts[index], layout), layout)
      told = wrapping.expand_near(received, sequence_hint, tick_hint, layout)
      told.first_sequence == seen.first_sequence + at and told.ticks == seen.ticks[at..at + span]
    }
  } by {
    if cutting.summarize_all(seen, max_bytes, layout) returns drafts and index < drafts.size {
      cutting.report_is_nearest(
        drafts[index],
        packets_covered(drafts[..index]),
        seen,
        max_bytes,
        sequence_hint,
        tick_hint,
        layout,
      )
    }
  }
}

// The hints that README.md suggests give the truth, within the limits that it sets on a call. The
// sender's estimate of the receiver's clock is off by `error`. The limit may count any allowed
// delta, so it may count the one nearest to zero.
pub proof fn suggested_hints_read_back(
  seen: Arrivals,
  max_bytes: Int,
  index: Size,
  last_sent: Int,
  earliest: Int,
  now: Int,
  tick_hint: Int,
  delta: Int,
  layout: Layout,
) {
  spec packets_since = last_sent - (seen.first_sequence + seen.ticks.size - 1)
  spec error = (tick_hint - now).abs()

  require packets_since >= 0, cutting.are_between(seen, earliest, now), layout.delta.has(delta)
  require layout.first_sequence.cycle() >= 2 * (seen.ticks.size + packets_since)
  require layout.start_tick.cycle() > 2 * (now - earliest + error + delta.abs())

  claim if cutting.summarize_all(seen, max_bytes, layout) returns drafts and index < drafts.size {
    at = packets_covered(drafts[..index])
    span = drafts[index].span
    received = decoder.decode(encoder.encode(drafts[index], layout), layout)
    told = wrapping.expand_near(received, last_sent, tick_hint, layout)
    told.first_sequence == seen.first_sequence + at and told.ticks == seen.ticks[at..at + span]
  } by {
    if cutting.summarize_all(seen, max_bytes, layout) returns drafts and index < drafts.size {
      at = packets_covered(drafts[..index])
      cutting.start_is_between(drafts[index], at, seen, max_bytes, earliest, now, delta, layout)
      any_report_reads_back(seen, max_bytes, index, last_sent, tick_hint, layout)
    }
  }
}

// With bounds like README.md's, no arrivals are refused.
pub proof fn any_arrivals_are_reported(seen: Arrivals, max_bytes: Int, layout: Layout) {
  require layout.span.has(1), layout.delta.has(0), max_bytes >= bytes_needed(1, 1, layout)
  require seen.first_sequence + seen.ticks.size - 1 <= Int.max_value()
  claim cutting.summarize_all(seen, max_bytes, layout) returns _

  cutting.no_report_is_stopped(seen, max_bytes, layout)
}

// ## Datagrams

// Reading the datagrams in order gives back just the reports that were handed over. That takes a
// loop, so this law is a function that's proved to return true.
pub fn datagrams_read_back(drafts: [Draft], max_bytes: Int, layout: Layout) -> Bool {
  claim if are_valid(drafts, layout) and each_fits(drafts, max_bytes, layout) {
    succeeds and result
  }

  sent = datagrams.encode_all(drafts, max_bytes, layout)
  var received = List<Draft>()
  for i, datagram in sent {
    invariant every counts: List<Int> {
      if are_first_datagrams(sent, counts, drafts, max_bytes, layout) {
        received.size == counts[..i].sum() and received.is_prefix_of(drafts)
      }
    }

    received.append(datagrams.decode_all(datagram, layout))
  }

  received == drafts
}

// No datagram is longer than the limit.
pub proof fn datagrams_keep_to_the_limit(drafts: [Draft], max_bytes: Int, layout: Layout) {
  claim if datagrams.encode_all(drafts, max_bytes, layout) returns sent {
    every datagram in sent { datagram.size <= max_bytes }
  }
}

// ## Crashes and sizes
// A law says nothing about a call that doesn't return, such as one that outgrows a List. These
// three rule that out for the calls that they name, which always return or fail.

pub proof fn the_codec_returns(draft: Draft, bytes: [u8], layout: Layout) {
  claim encoder.encode(draft, layout) returns _ or encoder.encode(draft, layout) fails _
  claim decoder.decode(bytes, layout) returns _ or decoder.decode(bytes, layout) fails _
}

pub proof fn the_timeline_returns(seen: Arrivals, draft: Draft, layout: Layout) {
  claim timeline.summarize(seen, layout) returns _ or timeline.summarize(seen, layout) fails _
  claim timeline.expand(draft, layout) returns _ or timeline.expand(draft, layout) fails _
}

pub proof fn the_datagram_calls_return(
  drafts: [Draft],
  max_bytes: Int,
  bytes: [u8],
  layout: Layout,
) {
  claim datagrams.encode_all(drafts, max_bytes, layout) returns _
    or datagrams.encode_all(drafts, max_bytes, layout) fails _
  claim datagrams.decode_all(bytes, layout) returns _ or datagrams.decode_all(bytes, layout) fails _
}

// ## Your own record
// The code that reads a record's bounds and copies its fields can only be proved for a given
// record. This one has a small integer type, a refined one, a distinct one and a record's `where`.

pub type Tick = Int where -(1 << 62) <= it <= 1 << 62
pub type RunLength = u8 where 1 <= it <= 200
pub type DeltaTicks = distinct Int where -64 <= it < 192

pub data Feedback {
  first_sequence: u16,
  start_tick: Tick,
  span: Int,
  runs: List<Run<RunLength>>,
  deltas: List<DeltaTicks>,
} where 0 <= span <= 4_000

// The layout has just the bounds that were declared, so no value of the record is outside them.
pub proof fn bounds_are_as_declared(report: Feedback) {
  spec layout = arrivals.layout_of<Feedback>()

  claim layout.first_sequence == Bounds { low: 0, high: 65_535 }
  claim layout.start_tick == Bounds { low: -(1 << 62), high: 1 << 62 }
  claim layout.span == Bounds { low: 0, high: 4_000 }
  claim layout.run_length == Bounds { low: 1, high: 200 }
  claim layout.delta == Bounds { low: -64, high: 191 }
  claim record.to_draft(report).is_within(layout)
}

// The other claims speak of a record through `to_draft`, which the code calls too. This says that
// it takes each number from the right field.
pub proof fn fields_are_copied(report: Feedback) {
  spec draft = record.to_draft(report)

  claim draft.first_sequence == report.first_sequence
  claim draft.start_tick == report.start_tick
  claim draft.span == report.span
  claim draft.runs.size == report.runs.size and every i, run in report.runs {
    draft.runs[i].is_received == run.is_received and draft.runs[i].length == run.length
  }

  claim draft.deltas.size == report.deltas.size
    and every i, delta in report.deltas { draft.deltas[i] == Int(delta) }
}

// The next three repeat `report_reads_back`, `arrivals_read_back` and `datagrams_read_back`, which
// are about the codec's drafts. These make the calls that a user does, so they add that nothing is
// lost or changed as a record is copied to a draft and back.

pub proof fn record_reads_back(report: Feedback) {
  require arrivals.is_valid(report)
  claim arrivals.decode<Feedback>(arrivals.encode(report)) == report
}

pub proof fn record_keeps_arrivals(seen: Arrivals) {
  require seen.fit(arrivals.layout_of<Feedback>())

  spec bytes = arrivals.encode(arrivals.summarize<Feedback>(seen))

  claim arrivals.expand(arrivals.decode<Feedback>(bytes)) == seen
}

// This is also the code that has `encode_all`'s and `decode_all`'s claims proved for the record.
pub fn records_read_back(reports: [Feedback], max_bytes: Int) -> Bool {
  spec drafts = reports.map(report => record.to_draft(report))
  spec layout = arrivals.layout_of<Feedback>()

  claim if are_valid(drafts, layout) and each_fits(drafts, max_bytes, layout) {
    succeeds and result
  }

  sent = arrivals.encode_all(reports, max_bytes)
  var received = List<Feedback>()
  for i, datagram in sent {
    invariant every counts: List<Int> {
      if are_first_datagrams(sent, counts, drafts, max_bytes, layout) {
        received.size == counts[..i].sum() and received.is_prefix_of(reports)
      }
    }

    prove every counts: List<Int> {
      if are_first_datagrams(sent, counts, drafts, max_bytes, layout) {
        arrivals.is_datagram(datagram, reports[received.size..received.size + counts[i]])
      }
    }

    received.append(arrivals.decode_all<Feedback>(datagram))
  }

  received == reports
}

// A generic function's claims are only proved for the types that code calls it with. So these make
// the other calls, to have their claims in arrivals.stet proved for the record.

pub fn send(seen: Arrivals) -> List<u8> { arrivals.encode(arrivals.summarize<Feedback>(seen)) }

pub fn send_draft(draft: Draft) -> List<u8> {
  arrivals.encode(arrivals.from_draft<Feedback>(draft))
}

pub fn receive(bytes: [u8]) -> Arrivals { arrivals.expand(arrivals.decode<Feedback>(bytes)) }

pub fn receive_near(bytes: [u8], sequence_hint: Int, tick_hint: Int) -> Arrivals {
  arrivals.expand_near(arrivals.decode<Feedback>(bytes), sequence_hint, tick_hint)
}

pub fn report_on_all(seen: Arrivals, max_bytes: Int) -> List<Feedback> {
  arrivals.summarize_all<Feedback>(seen, max_bytes)
}
