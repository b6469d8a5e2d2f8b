// Writes one report, in the format that wire.stet describes.

import ./bounds { Bounds }
import ./draft { Draft, Layout, Run, runs_are_within }
import ./refusal { Refusal }
import ./sizes { deltas_have_widths, runs_have_widths, size_of }
import ./stream { Writer }
import ./wire { deltas_bits, is_encoding, number_bits, runs_bits }

pub fn encode(draft: Draft, layout: Layout) -> List<u8> fails Refusal {
  claim never panics
  claim terminates

  // Only a report that keeps the rules becomes bytes, and every such report does.
  claim succeeds == draft.is_valid(layout)
  claim if fails refusal { draft.deserves_first(refusal, layout) }
  claim if succeeds { is_encoding(result, draft, layout) }

  // Nothing is sent but the fields, and the rest of the last byte.
  claim if succeeds { result.size == size_of(draft, layout) }

  draft.check(layout)
  proof runs_have_widths(draft.runs, layout.run_length)
  proof deltas_have_widths(draft.deltas, layout.delta)

  var writer = Writer.new()
  put_number(edit writer, draft.first_sequence, layout.first_sequence)
  put_number(edit writer, draft.start_tick, layout.start_tick)
  put_number(edit writer, draft.span, layout.span)
  put_runs(edit writer, draft.runs, layout.run_length)
  put_deltas(edit writer, draft.deltas, layout.delta)
  writer.finish()
}

fn put_number(edit writer: Writer, value: Int, bounds: Bounds) {
  proved require bounds.has(value), writer.has_room(64)
  claim writer.bits() == (old writer).bits() + number_bits(value, bounds)

  writer.put(bounds.to_code(value), bounds.width())
}

fn put_runs(edit writer: Writer, runs: [Run<Int>], bounds: Bounds) {
  proved require runs_are_within(runs, bounds)
  proved require writer.has_room(65 * runs.size)
  claim writer.bits() == (old writer).bits() + runs_bits(runs, bounds)

  for i, run in runs {
    invariant writer.has_room(65 * (runs.size - i))  // This shows that `encode` returns.

    writer.put(u64(run.is_received), 1)
    put_number(edit writer, run.length, bounds)
  }
}

fn put_deltas(edit writer: Writer, deltas: [Int], bounds: Bounds) {
  proved require every delta in deltas { bounds.has(delta) }
  proved require writer.has_room(64 * deltas.size)
  claim writer.bits() == (old writer).bits() + deltas_bits(deltas, bounds)

  for i, delta in deltas {
    invariant writer.has_room(64 * (deltas.size - i))  // This shows that `encode` returns.

    put_number(edit writer, delta, bounds)
  }
}
