import ./samples { received, sample, small_layout }

const most = Int.max_value()
const least = Int.min_value()

test "the deltas count from the start tick that's nearest its hint" {
  expect expand_near(sample(), 1_000, -1_000, small_layout) == Arrivals {
    first_sequence: 0x3a5,
    start_tick: -1_001,
    ticks: [-1_001, -991, none, none, none, -993],
  }
}

test "a report that breaks a rule is refused for that, whatever the hints" {
  hint = each(0, least, most)
  expect expand_near(Draft { ..sample(), span: 7 }, hint, hint, small_layout) fails Refusal {
    field: :runs,
    rule: :add_up_to_span(7),
  }

  expect expand_near(Draft { ..sample(), start_tick: 99 }, hint, hint, small_layout) fails Refusal {
    field: :start_tick,
    rule: :in_range(_, 99),
  }
}

test "every packet's sequence number has to fit an Int, even a lost one's" {
  last_six = Draft { ..sample(), first_sequence: 250 }
  expect expand_near(last_six, most, 0, small_layout).first_sequence == most - 5

  one_past = Draft { ..sample(), first_sequence: 251 }
  expect expand_near(one_past, most, 0, small_layout) fails refusal
    and refusal == Refusal {
      field: :first_sequence,
      rule: :in_range(Bounds { low: least, high: most - 5 }, most - 4),
    }

  expect expand_near(one_past, least, 0, small_layout) fails Refusal { field: :first_sequence, .. }
}

test "a report of no packets may start at the last Int" {
  empty = Draft { first_sequence: 255, start_tick: 111, span: 0, runs: [], deltas: [] }
  expect expand_near(empty, most, most, small_layout)
    == Arrivals { first_sequence: most, start_tick: most, ticks: [] }
}

test "a full tick that an Int can't hold is refused, by the field that leads to it" {
  // An Int's ends wrap to 112 and 111.
  expect expand_near(Draft { ..sample(), start_tick: 112 }, 0, most, small_layout) fails Refusal {
    field: :start_tick,
    rule: :in_range(_, 9_223_372_036_854_775_808),
  }

  expect expand_near(Draft { ..sample(), start_tick: 111 }, 0, least, small_layout) fails Refusal {
    field: :start_tick,
    rule: :in_range(_, -9_223_372_036_854_775_809),
  }

  expect expand_near(Draft { ..sample(), start_tick: 111 }, 0, most, small_layout) fails Refusal {
    field: :delta(1),
    rule: :tick_fits,
  }
}

test "ticks that would only pass an Int while they're wrapped are accepted" {
  layout = Layout { ..small_layout, start_tick: Bounds { low: 0, high: most } }
  draft = Draft { ..sample(), start_tick: most, span: 2, runs: [received(2)], deltas: [0, 10] }
  expect timeline.expand(draft, layout) fails Refusal { rule: :tick_fits, .. }
  expect expand_near(draft, 0, 0, layout).ticks == [-1, 9]
}
