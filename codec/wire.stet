// The wire format, for any layout.
//
//   first_sequence, start_tick, span
//   each run     one bit that's 1 if its packets arrived, and then its length
//   each delta
//   zeros, to the end of the byte
//
// A number is sent as its distance above its lower bound, in as many bits as its bounds need,
// lowest bit first. No counts are sent. The runs end when they add up to the span, and they say how
// many deltas follow.

import ./bounds { Bounds }
import ./draft { Draft, Layout, Run }
import ./refusal { Refusal }
import ./stream { Writer, code_bits, holds }

// ## The format

spec fn number_bits(value: Int, bounds: Bounds) -> List<Int> {
  code_bits(value - bounds.low, bounds.width())
}

spec fn run_bits(run: Run<Int>, bounds: Bounds) -> List<Int> {
  code_bits(if run.is_received { 1 } else { 0 }, 1) + number_bits(run.length, bounds)
}

spec fn runs_bits(runs: [Run<Int>], bounds: Bounds) -> List<Int> {
  runs.flat_map(run => run_bits(run, bounds))
}

spec fn deltas_bits(deltas: [Int], bounds: Bounds) -> List<Int> {
  deltas.flat_map(delta => number_bits(delta, bounds))
}

pub spec fn report_bits(draft: Draft, layout: Layout) -> List<Int> {
  number_bits(draft.first_sequence, layout.first_sequence)
    + number_bits(draft.start_tick, layout.start_tick)
    + number_bits(draft.span, layout.span)
    + runs_bits(draft.runs, layout.run_length)
    + deltas_bits(draft.deltas, layout.delta)
}

// The sum of the widths of a report's fields.
pub spec fn bits_needed(draft: Draft, layout: Layout) -> Int {
  layout.first_sequence.width()
    + layout.start_tick.width()
    + layout.span.width()
    + draft.runs.size * (1 + layout.run_length.width())
    + draft.deltas.size * layout.delta.width()
}

// ## Encoding

pub fn encode(draft: Draft, layout: Layout) -> List<u8> fails Refusal {
  // Only a report that keeps the rules becomes bytes, and every such report does.
  claim succeeds == draft.is_valid(layout)
  claim if fails refusal { draft.deserves(refusal, layout) }
  claim if succeeds { holds(result, report_bits(draft, layout)) }

  // Nothing is sent but the fields, and the rest of the last byte.
  claim if succeeds { result.size == (bits_needed(draft, layout) + 7) / 8 }

  draft.check(layout)

  var writer = Writer.new()
  put_number(edit writer, draft.first_sequence, layout.first_sequence)
  put_number(edit writer, draft.start_tick, layout.start_tick)
  put_number(edit writer, draft.span, layout.span)
  put_runs(edit writer, draft.runs, layout.run_length)
  put_deltas(edit writer, draft.deltas, layout.delta)
  writer.finish()
}

fn put_number(edit writer: Writer, value: Int, bounds: Bounds) {
  proved require bounds.has(value)
  claim writer.bits() == (old writer).bits() + number_bits(value, bounds)

  writer.put(bounds.to_code(value), bounds.width())
}

fn put_runs(edit writer: Writer, runs: [Run<Int>], bounds: Bounds) {
  proved require every run in runs { bounds.has(run.length) }
  claim writer.bits() == (old writer).bits() + runs_bits(runs, bounds)
  claim runs_bits(runs, bounds).size == runs.size * (1 + bounds.width())

  for i, run in runs {
    invariant writer.bits() == (old writer).bits() + runs_bits(runs[..i], bounds)
    invariant runs_bits(runs[..i], bounds).size == i * (1 + bounds.width())

    writer.put(u64(run.is_received), 1)
    put_number(edit writer, run.length, bounds)
  }
}

fn put_deltas(edit writer: Writer, deltas: [Int], bounds: Bounds) {
  proved require every delta in deltas { bounds.has(delta) }
  claim writer.bits() == (old writer).bits() + deltas_bits(deltas, bounds)
  claim deltas_bits(deltas, bounds).size == deltas.size * bounds.width()

  for i, delta in deltas {
    invariant writer.bits() == (old writer).bits() + deltas_bits(deltas[..i], bounds)
    invariant deltas_bits(deltas[..i], bounds).size == i * bounds.width()

    put_number(edit writer, delta, bounds)
  }
}
