// How many bytes a report takes, and the failure for a limit that's less than that.

part proofs/sizes

import ./bounds { Bounds }
import ./draft { Draft, Layout, Run, max_span }
import ./wire { deltas_bits, encoding_bits, runs_bits }

// The limit would have to be `least` bytes. For `summarize_all`, that's a report of one packet that
// arrived, and for `encode_all`, the longest of the reports that were handed over.
pub data LimitTooSmall { limit: Int, least: Int }

LimitTooSmall is Shown {
  fn text(self) -> Text { "the limit must be at least {@least} bytes, but is {@limit}" }
}

// The size of any report that has this many runs and deltas, which is its fields' widths and a bit
// for each run, rounded up to a byte. Every claim about a size is in terms of this.
pub spec fn bytes_needed(run_count: Int, delta_count: Int, layout: Layout) -> Int {
  bits = layout.first_sequence.width()
    + layout.start_tick.width()
    + layout.span.width()
    + run_count * (1 + layout.run_length.width())
    + delta_count * layout.delta.width()
  (bits + 7) / 8
}

pub spec fn size_of(draft: Draft, layout: Layout) -> Int {
  bytes_needed(draft.runs.size, draft.deltas.size, layout)
}

// Whether the bounds allow just one report, which has no packets and so takes no bytes.
pub spec fn takes_no_bytes(layout: Layout) -> Bool {
  layout.first_sequence.width() == 0 and layout.start_tick.width() == 0 and layout.span.high == 0
}

// Returns how many bytes a report takes, if it has this many runs and deltas.
pub fn encoded_size(run_count: Size, delta_count: Size, layout: Layout) -> Int {
  proved require run_count <= max_span, delta_count <= max_span
  claim result == bytes_needed(run_count, delta_count, layout)

  header = layout.first_sequence.width() + layout.start_tick.width() + layout.span.width()
  runs = run_count * (1 + layout.run_length.width())
  (header + runs + delta_count * layout.delta.width() + 7) / 8
}
