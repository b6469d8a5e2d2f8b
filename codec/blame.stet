// Says when bytes deserve a refusal, for the decoder's claims. None of this is built.

part proofs/blame

import ./bounds { Bounds }
import ./draft { Draft, Layout, Run, arrivals_in, packets_in, runs_are_within }
import ./refusal { Refusal, Rule }
import ./wire { deltas_bits, number_bits, report_bits, runs_bits }

// Whether the refusal is true of these bits, and they break no rule before the one that it names.
pub spec fn bits_deserve(bits: [Int], refusal: Refusal, layout: Layout) -> Bool {
  any so_far: Draft { leads_to(so_far, refusal, bits, layout) }
}

// Whether the bits start with the fields of `so_far` that come before the refused one, and what's
// next breaks the rule. Its lists have just the items that come before.
spec fn leads_to(so_far: Draft, refusal: Refusal, bits: [Int], layout: Layout) -> Bool {
  first_sequence = number_bits(so_far.first_sequence, layout.first_sequence)
  start_tick = number_bits(so_far.start_tick, layout.start_tick)
  header = first_sequence + start_tick + number_bits(so_far.span, layout.span)

  so_far.is_within(layout) and match refusal.field {
    :first_sequence => breaks_range(bits, [], refusal.rule, layout.first_sequence)
    :start_tick => breaks_range(bits, first_sequence, refusal.rule, layout.start_tick)
    :span => breaks_range(bits, first_sequence + start_tick, refusal.rule, layout.span)
    :run_length(_) | :runs => header.is_prefix_of(bits)
      and breaks_runs(bits[header.size..], so_far.runs, refusal, so_far.span, layout.run_length)
    :deltas => false  // The runs say how many to read.
    :delta(i) => packets_in(so_far.runs) == so_far.span
      and i == so_far.deltas.size
      and i < arrivals_in(so_far.runs)
      and breaks_range(bits, report_bits(so_far, layout), refusal.rule, layout.delta)
  }
}

// Whether the bits start with `before`, and then have the number that the rule quotes, which is out
// of range.
pub spec fn breaks_range(bits: [Int], before: [Int], rule: Rule, bounds: Bounds) -> Bool {
  rule is :in_range(broken, found)
    and broken == bounds
    and bounds.high < found < bounds.low + (1 << bounds.width())
    and (before + number_bits(found, bounds)).is_prefix_of(bits)
}

// Whether the bits start with these runs, and either the next one's length is out of range, or the
// last one overshoots the span.
pub spec fn breaks_runs(
  bits: [Int],
  runs: [Run<Int>],
  refusal: Refusal,
  span: Int,
  bounds: Bounds,
) -> Bool {
  before = runs_bits(runs, bounds)

  before.is_prefix_of(bits)
    and if refusal.field is :run_length(i) {
      i == runs.size
        and packets_in(runs) < span
        and before.size < bits.size
        and breaks_range(bits[before.size + 1..], [], refusal.rule, bounds)
    } else {
      refusal.field is :runs
        and refusal.rule is :add_up_to_span(quoted)
        and quoted == span
        and runs.last() is some(last)
        and packets_in(runs) - last.length < span < packets_in(runs)
    }
}
