// Why a decoder can tell where the runs end, with no count, and why its refusals are true.

part of wire

// Every run has a packet. So if the runs that have been read start those that were sent, either
// they're all of them, or they cover fewer packets and the next one's bits come next.
proof fn next_run_comes_next(done: [Run<Int>], rest: [Int], bounds: Bounds) {
  require bounds.low == 1
  claim every sent: List<Run<Int>> {
    if are_within(sent, bounds)
        and done.is_prefix_of(sent)
        and runs_bits(sent, bounds).is_prefix_of(runs_bits(done, bounds) + rest) {
      if done.size < sent.size {
        packets_in(done) < packets_in(sent) and run_bits(sent[done.size], bounds).is_prefix_of(rest)
      } else {
        done == sent
      }
    }
  }
}

// ## Refusals
// A field's reader only knows `rest`, the bits from that field on. Each lemma turns what's wrong
// with those into what's wrong with all of the `bits`, by naming the fields that came before.

proof fn blame_first_sequence(bits: [Int], layout: Layout) {
  claim every refusal: Refusal {
    if refusal.field is :first_sequence
        and breaks_range(bits, [], refusal.rule, layout.first_sequence) {
      bits_deserve(bits, refusal, layout)
    }
  } by {
    blame(lowest(layout), refusal, bits, layout)
  }
}

proof fn blame_start_tick(bits: [Int], rest: [Int], layout: Layout, first_sequence: Int) {
  require layout.first_sequence.has(first_sequence)
  require bits == number_bits(first_sequence, layout.first_sequence) + rest
  claim every refusal: Refusal {
    if refusal.field is :start_tick and breaks_range(rest, [], refusal.rule, layout.start_tick) {
      bits_deserve(bits, refusal, layout)
    }
  } by {
    blame(Draft { ..lowest(layout), first_sequence }, refusal, bits, layout)
  }
}

proof fn blame_span(
  bits: [Int],
  rest: [Int],
  layout: Layout,
  first_sequence: Int,
  start_tick: Int,
) {
  require layout.first_sequence.has(first_sequence), layout.start_tick.has(start_tick)
  require bits
    == number_bits(first_sequence, layout.first_sequence)
      + number_bits(start_tick, layout.start_tick)
      + rest
  claim every refusal: Refusal {
    if refusal.field is :span and breaks_range(rest, [], refusal.rule, layout.span) {
      bits_deserve(bits, refusal, layout)
    }
  } by {
    blame(Draft { ..lowest(layout), first_sequence, start_tick }, refusal, bits, layout)
  }
}

proof fn blame_runs(bits: [Int], rest: [Int], layout: Layout, header: Draft) {
  require header.is_within(layout), header.runs == [], header.deltas == []
  require bits == report_bits(header, layout) + rest
  claim every refusal: Refusal, runs: List<Run<Int>> {
    if are_within(runs, layout.run_length)
        and breaks_runs(rest, runs, refusal, header.span, layout.run_length) {
      bits_deserve(bits, refusal, layout)
    }
  } by {
    blame(Draft { ..header, runs }, refusal, bits, layout)
  }
}

proof fn blame_delta(bits: [Int], rest: [Int], layout: Layout, so_far: Draft) {
  require so_far.is_within(layout), packets_in(so_far.runs) == so_far.span, so_far.deltas == []
  require bits == report_bits(so_far, layout) + rest
  claim every refusal: Refusal, deltas: List<Int> {
    if refusal.field is :delta(i)
        and i == deltas.size
        and i < arrivals_in(so_far.runs)
        and deltas.all(delta => layout.delta.has(delta))
        and breaks_range(rest, deltas_bits(deltas, layout.delta), refusal.rule, layout.delta) {
      bits_deserve(bits, refusal, layout)
    }
  } by {
    blame(Draft { ..so_far, deltas }, refusal, bits, layout)
  }
}

proof fn blame(so_far: Draft, refusal: Refusal, bits: [Int], layout: Layout) {
  require leads_to(so_far, refusal, bits, layout)
  claim bits_deserve(bits, refusal, layout)
}

// Stands in for the fields that haven't been read.
spec fn lowest(layout: Layout) -> Draft {
  Draft {
    first_sequence: layout.first_sequence.low,
    start_tick: layout.start_tick.low,
    span: layout.span.low,
    runs: [],
    deltas: [],
  }
}
