// Packs per-packet arrival feedback into runs and deltas.
//
// Declare a `data` record with these five fields, and give each number its bounds:
//
//     data Feedback {
//       first_sequence: u16,
//       start_tick: Tick,
//       span: Span,
//       runs: List<Run<RunLength>>,
//       deltas: List<DeltaTicks>,
//     }
//
// A receiver calls `summarize` and `encode`, and the sender calls `decode` and `expand`.

pub module

must be proved

import ./codec/bounds
import ./codec/draft
import ./codec/record { layout, to_draft, to_report }
import ./codec/refusal
import ./codec/timeline
import ./codec/wire

pub type Arrivals = timeline.Arrivals
pub type Bounds = bounds.Bounds
pub type Draft = draft.Draft
pub type Field = refusal.Field
pub type Layout = draft.Layout
pub type Malformed = wire.Malformed
pub type Refusal = refusal.Refusal
pub type Rule = refusal.Rule
pub type Run<Length> = draft.Run<Length>
pub type Width = bounds.Width

// The types that a report record's fields may have.
pub trait ReportField = record.ReportField

// Returns the report of what a receiver saw. It's refused if a number won't fit its field. A
// stretch of packets that's too long for one run becomes several.
pub fn summarize<Report: Owned + record of ReportField>(seen: Arrivals) -> Report fails Refusal {
  to_report<Report>(timeline.summarize(seen, layout<Report>))
}

// Returns the report that has these numbers, unless they break a rule. Use it if you work out the
// runs and deltas yourself, since putting a bad number straight into your record would panic.
pub fn from_draft<Report: Owned + record of ReportField>(numbers: Draft) -> Report fails Refusal {
  numbers.check(layout<Report>)
  to_report<Report>(numbers)
}

// Returns the bytes to send. It refuses a report whose runs don't add up to its span, or that
// doesn't have one delta for each packet that arrived.
pub fn encode<Report: Owned + record of ReportField>(report: Report) -> List<u8> fails Refusal {
  wire.encode(to_draft(report), layout<Report>)
}

// Returns the report that was sent. The bytes have to be one whole report, and nothing more.
pub fn decode<Report: Owned + record of ReportField>(bytes: [u8]) -> Report
    fails Refusal | Malformed {
  to_report<Report>(wire.decode(bytes, layout<Report>))
}

// Returns what the receiver saw. It refuses what `encode` does, and deltas that add up to a tick
// that an Int can't hold.
pub fn expand<Report: Owned + record of ReportField>(report: Report) -> Arrivals fails Refusal {
  timeline.expand(to_draft(report), layout<Report>)
}

// Returns the bounds that were read from the record. Each has a `width()` in bits.
pub fn layout_of<Report: Owned + record of ReportField>() -> Layout { layout<Report> }
