// A receiver reports on a second of video to its sender, and then on a stall that won't fit.

import arrivals { Arrivals, Run }

// A tick is 250 microseconds here. The package only counts them.
type Tick = Int where 0 <= it < 1 << 24
type Span = Int where 1 <= it <= 1_000
type RunLength = Int where 1 <= it <= 128
type DeltaTicks = Int where -16 <= it <= 239

data Feedback {
  first_sequence: u16,
  start_tick: Tick,
  span: Span,
  runs: List<Run<RunLength>>,
  deltas: List<DeltaTicks>,
}

// Packets come 20 ticks apart. Eight in a row are lost, and one is overtaken by the next.
fn one_second() -> Arrivals {
  var ticks = List<Int?>()
  for i in 0..200 {
    ticks.push(if 150 <= i < 158 { none } else { 5_000 + 20 * i })
  }

  ticks[40] = 5_825
  Arrivals { first_sequence: 700, start_tick: 5_000, ticks }
}

fn report_on(seen: Arrivals) {
  // The receiver's side.
  bytes = arrivals.encode(arrivals.summarize<Feedback>(seen))
  Console.print("{seen.ticks.size} packets took {bytes.size} bytes")

  // The sender's side.
  report = arrivals.decode<Feedback>(bytes)
  for run in report.runs {
    Console.print("  {run.length} {if run.is_received { "arrived" } else { "lost" }}")
  }

  Console.print("every arrival came back exactly: {arrivals.expand(report) == seen}")
}

fn main() {
  layout = arrivals.layout_of<Feedback>()
  Console.print(
    "a run's length takes {layout.run_length.width()} bits, and a delta {layout.delta.width()}"
  )
  report_on(one_second())

  stall = Arrivals { first_sequence: 900, start_tick: 9_000, ticks: [9_000, none, 9_800] }
  report_on(stall) catch arrivals.Refusal(refusal) { Console.print("refused: {refusal}") }
}
