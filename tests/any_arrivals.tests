// Uses `summarize_all` and `expand_near` as another program would, with README.md's bounds.

import arrivals { Arrivals, Refusal, Run }

type Tick = Int where 0 <= it < 1 << 24
type Span = Int where 1 <= it <= 1_000
type RunLength = Int where 1 <= it <= 128
type DeltaTicks = Int where -16 <= it <= 239

data Feedback {
  first_sequence: u16,
  start_tick: Tick,
  span: Span,
  runs: List<Run<RunLength>>,
  deltas: List<DeltaTicks>,
}

fn one_arrival(first_sequence: u16, start_tick: Tick) -> Feedback {
  runs: List<Run<RunLength>> = [Run { is_received: true, length: 1 }]
  Feedback { first_sequence, start_tick, span: 1, runs, deltas: [0] }
}

test "one report and two hints give the sender full numbers" {
  expect arrivals.expand_near(one_arrival(0, 352), 131_000, 50_000_000)
    == Arrivals { first_sequence: 131_072, start_tick: 50_332_000, ticks: [50_332_000] }
}

test "a hint that's exactly half a cycle from two numbers gives the larger" {
  expect arrivals.expand_near(one_arrival(0, 352), 32_768, 0)
    == Arrivals { first_sequence: 65_536, start_tick: 352, ticks: [352] }
  expect arrivals.expand_near(one_arrival(0, 352), 32_767, 0)
    == Arrivals { first_sequence: 0, start_tick: 352, ticks: [352] }

  expect arrivals.expand_near(one_arrival(0, 0), 0, 1 << 23).ticks == [1 << 24]
  expect arrivals.expand_near(one_arrival(0, 0), 0, (1 << 23) - 1).ticks == [0]
}

test "a nearest sequence number that's past an Int is refused" {
  expect arrivals.expand_near(one_arrival(0, 352), Int.max_value(), 0) fails Refusal {
    field: :first_sequence,
    rule: :in_range(_, 9_223_372_036_854_775_808),
  }
}
