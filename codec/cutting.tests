import ./samples { lost, received, small_layout }

const most = Int.max_value()
const least = Int.min_value()

fn seen(take ticks: List<Int?>, first_sequence: Int = 0) -> Arrivals {
  Arrivals { first_sequence, start_tick: 103, ticks }
}

fn with_deltas(low: Int, high: Int) -> Layout {
  Layout { ..small_layout, delta: Bounds { low, high } }
}

test "a report that begins with losses takes its first arrival, however late" {
  [draft] =
    summarize_all(seen([none, none, 1_704, 1_705]), 99, small_layout) else panic("one report")
  expect draft.start_tick == 104 and draft.runs == [lost(2), received(2)] and draft.deltas == [0, 1]
}

test "losses start at the tick that was given, until a packet has arrived" {
  var ticks: List<Int?> = List.filled(61, none)
  ticks[20] = 110
  ticks[21] = 115
  drafts = summarize_all(seen(ticks), 99, with_deltas(2, 9))
  expect drafts.map(draft => draft.start_tick) == [103, 108, 115, 115]
}

test "a run that's full counts toward the limit, as a change of status does" {
  // Four bytes hold the first 17 bits, and three runs of 4.
  drafts = summarize_all(seen(List.filled(19, none)), 4, small_layout)
  expect drafts.map(draft => draft.runs) == [[lost(6), lost(6), lost(6)], [lost(1)]]
}

test "if every delta is negative, the start tick is after the first arrival" {
  [draft] = summarize_all(seen([105, 100]), 99, with_deltas(-9, -3)) else panic("one report")
  expect draft.start_tick == 108 and draft.deltas == [-3, -5]
}

test "a gap that overflows an Int starts a new report, and doesn't wrap into range" {
  drafts = summarize_all(seen([least, most, least]), 99, with_deltas(least, most))
  expect drafts.map(draft => draft.deltas) == [[0], [0], [0]]
}

test "a span that allows no packets refuses the first" {
  layout = Layout { ..small_layout, span: Bounds { low: 0, high: 0 } }
  expect summarize_all(seen([]), 99, layout) == []
  expect summarize_all(seen([none, 5]), 99, layout) fails Refusal {
    field: :span,
    rule: :in_range(_, 1),
  }
}

test "a short report is refused, even where another cut would do" {
  layout = Layout { ..small_layout, span: Bounds { low: 2, high: 3 } }
  expect summarize_all(seen([1, 2, 3, 4]), 99, layout) fails Refusal {
    field: :span,
    rule: :in_range(_, 1),
  }
}

test "every packet's sequence number has to fit an Int, even a lost one's" {
  expect summarize_all(seen([], most), 99, small_layout) == []
  expect summarize_all(seen([5, 500], most - 1), 99, small_layout)
      .map(draft => draft.first_sequence)
    == [254, 255]
  expect summarize_all(seen([5, 500, none], most - 1), 99, small_layout) fails Refusal(refusal)
    and refusal == Refusal {
      field: :first_sequence,
      rule: :in_range(Bounds { low: least, high: most - 2 }, most - 1),
    }

  expect summarize_all(seen([5, 500, none], most), 3, small_layout) fails LimitTooSmall {
    limit: 3,
    least: 4,
  }
}

test "a full start tick that an Int can't hold is refused" {
  expect summarize_all(seen([0, least + 5]), 99, with_deltas(5, 9)).size == 2
  expect summarize_all(seen([0, least + 4]), 99, with_deltas(5, 9)) fails Refusal {
    field: :start_tick,
    rule: :in_range(_, -9_223_372_036_854_775_809),
  }

  expect summarize_all(seen([0]), 99, with_deltas(least, least)) fails Refusal {
    field: :start_tick,
    rule: :in_range(_, 9_223_372_036_854_775_808),
  }
}
