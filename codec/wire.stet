// The wire format, for any layout, as the claims of encoder.stet and decoder.stet state it.
//
//   first_sequence, start_tick, span
//   each run     one bit that's 1 if its packets arrived, and then its length
//   each delta
//   zeros, to the end of the byte
//
// A number is sent as its distance above its lower bound, in as many bits as its bounds need,
// lowest bit first. No counts are sent. The runs end when they add up to the span, and they say how
// many deltas follow.

import ./bounds { Bounds }
import ./draft { Draft, Layout, Run }
import ./stream { byte_bits, code_bits, padded }

pub spec fn number_bits(value: Int, bounds: Bounds) -> List<Int> {
  code_bits(value - bounds.low, bounds.width())
}

pub spec fn run_bits(run: Run<Int>, bounds: Bounds) -> List<Int> {
  code_bits(if run.is_received { 1 } else { 0 }, 1) + number_bits(run.length, bounds)
}

pub spec fn runs_bits(runs: [Run<Int>], bounds: Bounds) -> List<Int> {
  runs.flat_map(run => run_bits(run, bounds))
}

pub spec fn deltas_bits(deltas: [Int], bounds: Bounds) -> List<Int> {
  deltas.flat_map(delta => number_bits(delta, bounds))
}

pub spec fn report_bits(draft: Draft, layout: Layout) -> List<Int> {
  number_bits(draft.first_sequence, layout.first_sequence)
    + number_bits(draft.start_tick, layout.start_tick)
    + number_bits(draft.span, layout.span)
    + runs_bits(draft.runs, layout.run_length)
    + deltas_bits(draft.deltas, layout.delta)
}

// All the bits of a report's bytes.
pub spec fn encoding_bits(draft: Draft, layout: Layout) -> List<Int> {
  padded(report_bits(draft, layout))
}

pub spec fn is_encoding(bytes: [u8], draft: Draft, layout: Layout) -> Bool {
  byte_bits(bytes) == encoding_bits(draft, layout)
}
