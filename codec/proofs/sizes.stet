// Lemmas that count the bits that the format gives a report.

part of sizes

pub proof fn sizes_of_a_report(draft: Draft, layout: Layout) {
  require draft.is_valid(layout)
  claim draft.deltas.size <= max_span
  claim (encoding_bits(draft, layout).size == 0) == takes_no_bytes(layout)
  claim draft.runs.size + (if layout.delta.width() == 0 { 0 } else { draft.deltas.size })
    <= encoding_bits(draft, layout).size

  runs_have_widths(draft.runs, layout.run_length)
  deltas_have_widths(draft.deltas, layout.delta)
}

pub proof fn runs_have_widths(runs: [Run<Int>], bounds: Bounds) {
  claim runs_bits(runs, bounds).size == runs.size * (1 + bounds.width())
}

pub proof fn deltas_have_widths(deltas: [Int], bounds: Bounds) {
  claim deltas_bits(deltas, bounds).size == deltas.size * bounds.width()
}
