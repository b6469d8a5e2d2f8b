import ./samples { lost, received, sample, small_layout }

fn seen(take ticks: List<Int?>) -> Arrivals {
  Arrivals { first_sequence: 0xa5, start_tick: 103, ticks }
}

test "a delta skips lost packets, and is negative for one that overtook" {
  arrivals = seen([103, 113, none, none, none, 111])
  expect summarize(arrivals, small_layout) == sample()
  expect expand(sample(), small_layout) == arrivals
}

test "no packets, all lost, and all on one tick read back" {
  arrivals = seen(List.filled(each(0, 1, 20), each(none, some(103))))
  expect expand(summarize(arrivals, small_layout), small_layout) == arrivals
}

test "too many packets, or too long a gap, is refused" {
  expect summarize(seen(List.filled(21, none)), small_layout) fails Refusal {
    field: :span,
    rule: :in_range(_, 21),
  }

  expect summarize(seen([104, none, 115]), small_layout) fails Refusal {
    field: :delta(1),
    rule: :in_range(_, 11),
  }
}

test "of several numbers that don't fit, the first in the order of the fields is named" {
  var arrivals = Arrivals { first_sequence: 256, start_tick: 99, ticks: List.filled(21, none) }
  arrivals.ticks[1] = 200
  arrivals.ticks[2] = 300

  expect summarize(arrivals, small_layout) fails Refusal { field: :first_sequence, .. }
  arrivals.first_sequence = 0
  expect summarize(arrivals, small_layout) fails Refusal { field: :start_tick, .. }
  arrivals.start_tick = 100
  expect summarize(arrivals, small_layout) fails Refusal { field: :span, .. }
  arrivals.ticks.truncate(20)
  expect summarize(arrivals, small_layout) fails Refusal { field: :delta(0), .. }
}

const any_int = Bounds { low: Int.min_value(), high: Int.max_value() }

test "a gap that overflows an Int is refused, and doesn't wrap into range" {
  expect summarize(seen([-1, Int.max_value()]), Layout {
    ..small_layout,
    delta: any_int,
  }) fails Refusal { field: :delta(1), rule: :in_range(_, 9_223_372_036_854_775_808) }
}

test "deltas that lead past the last Int are refused" {
  draft = Draft { ..sample(), span: 2, runs: [received(2)], deltas: [0, Int.max_value()] }
  refusal = Refusal { field: :delta(1), rule: :tick_fits }
  expect expand(draft, Layout { ..small_layout, delta: any_int }) fails given and given == refusal
  expect "{refusal}" == "deltas[1] must lead to a tick that fits in 64 bits"
}

test "a tick that won't fit is blamed on its delta, however many packets were lost before it" {
  far = each(Int.min_value(), Int.max_value())
  runs = [lost(2), received(1), lost(1), received(3)].list()
  draft = Draft { ..sample(), span: 7, runs, deltas: [-103, far, far, 0] }
  expect expand(draft, Layout { ..small_layout, delta: any_int }) fails Refusal {
    field: :delta(2),
    rule: :tick_fits,
  }
}

test "a report whose runs don't add up isn't expanded" {
  expect expand(Draft { ..sample(), span: 7 }, small_layout) fails Refusal { field: :runs, .. }
}
