// Packs per-packet arrival feedback into runs and deltas.
//
// Declare a `data` record with these five fields, and give each number its bounds:
//
//     data Feedback {
//       first_sequence: u16,
//       start_tick: Tick,
//       span: Span,
//       runs: List<Run<RunLength>>,
//       deltas: List<DeltaTicks>,
//     }
//
// A receiver calls `summarize_all` and `encode_all`, and the sender calls `decode_all` and
// `expand_near`. For one report whose numbers already fit their fields, there are `summarize`,
// `encode`, `decode` and `expand`.

pub module

must be proved
must only panic explicitly

import ./codec/blame
import ./codec/bounds
import ./codec/cutting
import ./codec/datagrams
import ./codec/decoder
import ./codec/draft
import ./codec/encoder
import ./codec/record { layout, to_draft, to_report, to_reports }
import ./codec/refusal
import ./codec/sizes
import ./codec/stream
import ./codec/timeline
import ./codec/wire
import ./codec/wrapping

pub type Arrivals = timeline.Arrivals
pub type Bounds = bounds.Bounds
pub type Draft = draft.Draft
pub type Field = refusal.Field
pub type Layout = draft.Layout
pub type LimitTooSmall = sizes.LimitTooSmall
pub type Malformed = decoder.Malformed
pub type Refusal = refusal.Refusal
pub type Rule = refusal.Rule
pub type Run<Length> = draft.Run<Length>
pub type TooManyArrivals = datagrams.TooManyArrivals
pub type Width = bounds.Width

// The types that a report record's fields may have.
pub trait ReportField = record.ReportField

// Returns the report of what a receiver saw. It's refused if a number won't fit its field. A
// stretch of packets that's too long for one run becomes several.
pub fn summarize<Report: Owned + record of ReportField>(seen: Arrivals) -> Report fails Refusal {
  claim never panics
  claim terminates
  claim succeeds == seen.fit(layout<Report>)
  claim if fails refused { seen.deserve_first(refused, layout<Report>) }
  claim if succeeds { is_valid(result) and seen.are_told_by(to_draft(result)) }

  to_report<Report>(timeline.summarize(seen, layout<Report>))
}

// Returns reports of any number of packets, in order of sequence. Each takes as many as it can, and
// encodes to at most `max_bytes`. The sequence numbers and ticks are full ones, and are wrapped
// into their fields. It refuses a limit that's too small for one arrival, a report that would break
// the span's bounds, and a full sequence number or start tick that an Int can't hold.
pub fn summarize_all<Report: Owned + record of ReportField>(
  seen: Arrivals,
  max_bytes: Int,
) -> List<Report> fails Refusal | LimitTooSmall {
  spec least = sizes.bytes_needed(1, 1, layout<Report>)

  claim never panics
  claim terminates
  claim (fails LimitTooSmall) == (max_bytes < least)
  claim if fails LimitTooSmall(refused) { refused.limit == max_bytes and refused.least == least }
  claim if fails Refusal(refused) {
    cutting.stops_cutting(refused, seen, max_bytes, layout<Report>)
  }

  claim if succeeds {
    cutting.are_all_reports(result.map(report => to_draft(report)), seen, max_bytes, layout<Report>)
  }

  to_reports<Report>(cutting.summarize_all(seen, max_bytes, layout<Report>))
}

// Returns the report that has these numbers, unless they break a rule. Use it if you work out the
// runs and deltas yourself, since putting a bad number straight into your record would panic.
pub fn from_draft<Report: Owned + record of ReportField>(numbers: Draft) -> Report fails Refusal {
  claim never panics
  claim terminates
  claim succeeds == numbers.is_valid(layout<Report>)
  claim if fails refused { numbers.deserves_first(refused, layout<Report>) }
  claim if succeeds { to_draft(result) == numbers }

  numbers.check(layout<Report>)
  to_report<Report>(numbers)
}

// Returns the bytes to send. It refuses a report whose runs don't add up to its span, or that
// doesn't have one delta for each packet that arrived.
pub fn encode<Report: Owned + record of ReportField>(report: Report) -> List<u8> fails Refusal {
  claim never panics
  claim terminates
  claim succeeds == is_valid(report)
  claim if fails refused { to_draft(report).deserves_first(refused, layout<Report>) }
  claim if succeeds { is_encoding(result, report) }
  claim if succeeds {
    result.size == sizes.size_of(to_draft(report), layout<Report>)
  }

  encoder.encode(to_draft(report), layout<Report>)
}

// Returns datagrams of at most `max_bytes`, each of which takes as many of the reports as it can,
// in order. It refuses the first report that `encode` would, or else a limit that's too small for
// the longest.
pub fn encode_all<Report: Owned + record of ReportField>(
  reports: [Report],
  max_bytes: Int,
) -> List<List<u8>> fails Refusal | LimitTooSmall {
  spec drafts = reports.map(report => to_draft(report))
  spec are_valid = datagrams.are_valid(drafts, layout<Report>)

  claim never panics
  claim terminates
  claim succeeds == (are_valid and datagrams.each_fits(drafts, max_bytes, layout<Report>))
  claim (fails Refusal) == not are_valid
  claim if fails Refusal(refused) { datagrams.reports_deserve(drafts, refused, layout<Report>) }
  claim if fails LimitTooSmall(refused) {
    refused.limit == max_bytes and datagrams.is_least_limit(refused.least, drafts, layout<Report>)
  }

  claim if succeeds {
    datagrams.are_all_datagrams(result, drafts, max_bytes, layout<Report>)
  }

  datagrams.encode_all(reports.map(report => to_draft(report)), max_bytes, layout<Report>)
}

// Returns the report that was sent. The bytes have to be one whole report, and nothing more.
pub fn decode<Report: Owned + record of ReportField>(bytes: [u8]) -> Report
    fails Refusal | Malformed {
  claim never panics
  claim terminates
  claim if succeeds { is_valid(result) and is_encoding(bytes, result) }
  claim every sent: Report {
    if is_valid(sent) and is_encoding(bytes, sent) { succeeds and identical(result, sent) }
  }

  claim if fails Refusal(refused) {
    blame.bits_deserve(stream.byte_bits(bytes), refused, layout<Report>)
  }

  to_report<Report>(decoder.decode(bytes, layout<Report>))
}

// Returns a datagram's reports, in order. If one is damaged or cut short, they're all refused. So
// are more than 1,048,576 arrivals whose deltas take no bits, which `encode_all` never sends at
// once. Every byte is read as reports, so remove any padding or a buffer's unused end first, or it
// may read as false ones.
pub fn decode_all<Report: Owned + record of ReportField>(datagram: [u8]) -> List<Report>
    fails Refusal | Malformed | TooManyArrivals {
  claim never panics
  claim terminates
  claim if succeeds { is_datagram(datagram, result) }
  claim every sent: List<Report> {
    if is_datagram(datagram, sent) { succeeds and identical(result, sent) }
  }

  claim if fails Refusal(refused) {
    datagrams.datagram_deserves(datagram, refused, layout<Report>)
  }

  claim if fails TooManyArrivals(_) { datagrams.has_too_many(datagram, layout<Report>) }

  to_reports<Report>(datagrams.decode_all(datagram, layout<Report>))
}

// Returns what the receiver saw. It refuses what `encode` does, and deltas that add up to a tick
// that an Int can't hold.
pub fn expand<Report: Owned + record of ReportField>(report: Report) -> Arrivals fails Refusal {
  claim never panics
  claim terminates
  claim if fails refused {
    timeline.stops_expanding(refused, to_draft(report), layout<Report>)
  }

  claim if succeeds { is_valid(report) and result.are_told_by(to_draft(report)) }
  claim every seen: Arrivals {
    if is_valid(report) and seen.are_told_by(to_draft(report)) { succeeds and result == seen }
  }

  timeline.expand(to_draft(report), layout<Report>)
}

// Returns a report's arrivals in full numbers. Its first sequence number and its start tick are the
// ones nearest the hints that wrap to the report's, or the larger of two. So they're the true ones
// if each hint is less than half a cycle from the report's start, and README.md says how wide the
// fields have to be for that. It refuses what `encode` does, and a full sequence number or tick
// that an Int can't hold.
pub fn expand_near<Report: Owned + record of ReportField>(
  report: Report,
  sequence_hint: Int,
  tick_hint: Int,
) -> Arrivals fails Refusal {
  claim never panics
  claim terminates
  claim if fails refused {
    wrapping.stops_expanding_near(
      refused,
      to_draft(report),
      sequence_hint,
      tick_hint,
      layout<Report>,
    )
  }

  claim if succeeds { are_nearest(result, report, sequence_hint, tick_hint) }
  claim every seen: Arrivals {
    if are_nearest(seen, report, sequence_hint, tick_hint) { succeeds and result == seen }
  }

  wrapping.expand_near(to_draft(report), sequence_hint, tick_hint, layout<Report>)
}

// Returns the bounds that were read from the record. Each has a `width()` in bits.
pub fn layout_of<Report: Owned + record of ReportField>() -> Layout { layout<Report> }

// Whether a report keeps every rule.
pub spec fn is_valid<Report: Owned + record of ReportField>(report: Report) -> Bool {
  to_draft(report).is_valid(layout<Report>)
}

// Whether the bytes are this report's, in the wire format.
pub spec fn is_encoding<Report: Owned + record of ReportField>(
  bytes: [u8],
  report: Report,
) -> Bool {
  wire.is_encoding(bytes, to_draft(report), layout<Report>)
}

// Whether the bytes are a datagram of just these reports.
pub spec fn is_datagram<Report: Owned + record of ReportField>(
  bytes: [u8],
  reports: [Report],
) -> Bool {
  datagrams.is_datagram(bytes, reports.map(report => to_draft(report)), layout<Report>)
}

// Whether these are the report's arrivals, in the full numbers that are nearest the hints.
pub spec fn are_nearest<Report: Owned + record of ReportField>(
  full: Arrivals,
  report: Report,
  sequence_hint: Int,
  tick_hint: Int,
) -> Bool {
  wrapping.are_nearest(full, to_draft(report), sequence_hint, tick_hint, layout<Report>)
}
