// A report in plain numbers, and the rules that it has to keep.
//
// The codec works on a Draft and a Layout, and not on the developer's own record. That's how its
// proofs cover every set of bounds that could be declared.

import ./bounds { Bounds }
import ./refusal { Field, Refusal, in_range }

// Consecutive packets that all arrived, or were all lost.
pub data Run<Length> { is_received: Bool, length: Length }

// A report whose numbers haven't been checked.
pub data Draft {
  // The sequence number of the first packet that's covered.
  first_sequence: Int,
  // The tick that the first delta is measured from.
  start_tick: Int,
  // How many packets are covered, including lost ones.
  span: Int,
  runs: List<Run<Int>>,
  // For each packet that arrived, the ticks since the last one before it in sequence that did.
  deltas: List<Int>,
}

// The highest upper bound that `span` may have. A few bytes can stand for a whole span, so this is
// what limits the memory that a peer can make one report use. It's more than a tenth of a second of
// full-size packets at 100 Gbit/s. A declaration that passes it stops the build, so that any one
// report within the declared bounds can be decoded.
//
// It also sets a limit that is checked on each call, `max_zero_width_deltas` in datagrams.stet.
pub const max_span = 1 << 20

// The declared bounds of each field.
pub data Layout {
  first_sequence: Bounds,
  start_tick: Bounds,
  span: Bounds,
  run_length: Bounds,
  delta: Bounds,
} where span.low >= 0, span.high <= max_span, run_length.low == 1

pub spec fn packets_in(runs: [Run<Int>]) -> Int { runs.sum(run => run.length) }

pub spec fn arrivals_in(runs: [Run<Int>]) -> Int {
  runs.sum(run => if run.is_received { run.length } else { 0 })
}

pub spec fn runs_are_within(runs: [Run<Int>], bounds: Bounds) -> Bool {
  every run in runs { bounds.has(run.length) }
}

// Whether every number is within its bounds.
pub spec fn Draft.is_within(self, layout: Layout) -> Bool {
  layout.first_sequence.has(@first_sequence)
    and layout.start_tick.has(@start_tick)
    and layout.span.has(@span)
    and runs_are_within(@runs, layout.run_length)
    and every delta in @deltas { layout.delta.has(delta) }
}

// Whether the report keeps every rule.
pub spec fn Draft.is_valid(self, layout: Layout) -> Bool {
  @is_within(layout) and packets_in(@runs) == @span and @deltas.size == arrivals_in(@runs)
}

// Whether all that a refusal says of this report is true.
pub spec fn Draft.deserves(self, refusal: Refusal, layout: Layout) -> Bool {
  match refusal.rule {
    :in_range(bounds, found) => not bounds.has(found) and match refusal.field {
      :first_sequence => bounds == layout.first_sequence and found == @first_sequence
      :start_tick => bounds == layout.start_tick and found == @start_tick
      :span => bounds == layout.span and found == @span
      :run_length(i) => bounds == layout.run_length and i < @runs.size and found == @runs[i].length
      :delta(i) => bounds == layout.delta and i < @deltas.size and found == @deltas[i]
      :runs | :deltas => false
    }
    :add_up_to_span(span) => refusal.field is :runs and span == @span and packets_in(@runs) != span
    :one_per_arrival(count) =>
      refusal.field is :deltas and count == arrivals_in(@runs) and @deltas.size != count
    :tick_fits => false  // The codec has no such rule, since it never adds deltas up.
  }
}

// Whether the refusal is true, and no earlier field broke a rule.
pub spec fn Draft.deserves_first(self, refusal: Refusal, layout: Layout) -> Bool {
  @deserves(refusal, layout) and every other: Refusal {
    if other.field.precedes(refusal.field) { not @deserves(other, layout) }
  }
}

// Refuses the report if it breaks a rule. Of several, it names the first in the order of the
// fields.
pub fn Draft.check(self, layout: Layout) fails Refusal {
  claim succeeds == @is_valid(layout)
  claim if succeeds { max(@runs.size, @deltas.size) <= @span }
  claim if fails refusal { @deserves_first(refusal, layout) }

  _ = in_range(@first_sequence, layout.first_sequence, :first_sequence)
  _ = in_range(@start_tick, layout.start_tick, :start_tick)
  _ = in_range(@span, layout.span, :span)
  for i, run in @runs { _ = in_range(run.length, layout.run_length, :run_length(i)) }

  arrival_count = count_arrivals(@runs, @span)
  if @deltas.size != arrival_count {
    fail Refusal { field: :deltas, rule: :one_per_arrival(arrival_count) }
  }

  for i, delta in @deltas { _ = in_range(delta, layout.delta, :delta(i)) }
}

// Returns how many packets arrived, and refuses runs that don't add up to the span.
pub fn count_arrivals(runs: [Run<Int>], span: Int) -> Int fails Refusal {
  proved require span >= 0, every run in runs { run.length >= 1 }
  claim if packets_in(runs) == span {
    succeeds and result == arrivals_in(runs) and 0 <= result <= span
  } else {
    fails refusal and refusal == Refusal { field: :runs, rule: :add_up_to_span(span) }
  }

  mismatch = Refusal { field: :runs, rule: :add_up_to_span(span) }

  // Counting down from the span can't overflow, as adding up the lengths could.
  var uncovered = span, count = 0
  for run in runs {
    // Both stay between 0 and the span.
    invariant 0 <= uncovered and 0 <= count <= span - uncovered

    if run.length > uncovered { fail mismatch }
    uncovered -= run.length
    if run.is_received { count += run.length }
  }

  if uncovered > 0 { fail mismatch }
  count
}
