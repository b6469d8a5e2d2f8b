// Why the decoder's refusals are true.
//
// A field's reader only knows `rest`, the bits from that field on. Each lemma turns what's wrong
// with those into what's wrong with all of the `bits`, by naming the fields that came before.

part of blame

pub proof fn blame_first_sequence(bits: [Int], layout: Layout) {
  claim every refusal: Refusal {
    if refusal.field is :first_sequence
        and breaks_range(bits, [], refusal.rule, layout.first_sequence) {
      bits_deserve(bits, refusal, layout)
    }
  } by {
    blame_from(lowest(layout), refusal, bits, layout)
  }
}

pub proof fn blame_start_tick(bits: [Int], rest: [Int], layout: Layout, first_sequence: Int) {
  require layout.first_sequence.has(first_sequence)
  require bits == number_bits(first_sequence, layout.first_sequence) + rest
  claim every refusal: Refusal {
    if refusal.field is :start_tick and breaks_range(rest, [], refusal.rule, layout.start_tick) {
      bits_deserve(bits, refusal, layout)
    }
  } by {
    blame_from(Draft { ..lowest(layout), first_sequence }, refusal, bits, layout)
  }
}

pub proof fn blame_span(
  bits: [Int],
  rest: [Int],
  layout: Layout,
  first_sequence: Int,
  start_tick: Int,
) {
  require layout.first_sequence.has(first_sequence), layout.start_tick.has(start_tick)
  require bits
    == number_bits(first_sequence, layout.first_sequence)
      + number_bits(start_tick, layout.start_tick)
      + rest
  claim every refusal: Refusal {
    if refusal.field is :span and breaks_range(rest, [], refusal.rule, layout.span) {
      bits_deserve(bits, refusal, layout)
    }
  } by {
    blame_from(Draft { ..lowest(layout), first_sequence, start_tick }, refusal, bits, layout)
  }
}

pub proof fn blame_runs(bits: [Int], rest: [Int], layout: Layout, header: Draft) {
  require header.is_within(layout), header.runs == [], header.deltas == []
  require bits == report_bits(header, layout) + rest
  claim every refusal: Refusal, runs: List<Run<Int>> {
    if runs_are_within(runs, layout.run_length)
        and breaks_runs(rest, runs, refusal, header.span, layout.run_length) {
      bits_deserve(bits, refusal, layout)
    }
  } by {
    blame_from(Draft { ..header, runs }, refusal, bits, layout)
  }
}

pub proof fn blame_delta(bits: [Int], rest: [Int], layout: Layout, so_far: Draft) {
  require so_far.is_within(layout), packets_in(so_far.runs) == so_far.span, so_far.deltas == []
  require bits == report_bits(so_far, layout) + rest
  claim every refusal: Refusal, deltas: List<Int> {
    if refusal.field is :delta(i)
        and i == deltas.size
        and i < arrivals_in(so_far.runs)
        and deltas.all(delta => layout.delta.has(delta))
        and breaks_range(rest, deltas_bits(deltas, layout.delta), refusal.rule, layout.delta) {
      bits_deserve(bits, refusal, layout)
    }
  } by {
    blame_from(Draft { ..so_far, deltas }, refusal, bits, layout)
  }
}

proof fn blame_from(so_far: Draft, refusal: Refusal, bits: [Int], layout: Layout) {
  require leads_to(so_far, refusal, bits, layout)
  claim bits_deserve(bits, refusal, layout)
}

// Stands in for the fields that haven't been read.
spec fn lowest(layout: Layout) -> Draft {
  Draft {
    first_sequence: layout.first_sequence.low,
    start_tick: layout.start_tick.low,
    span: layout.span.low,
    runs: [],
    deltas: [],
  }
}
