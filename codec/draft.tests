import ./samples { lost, received, sample, small_layout }

fn verdict(draft: Draft) -> Text {
  draft.check(small_layout) catch refusal { return "{refusal}" }
  "accepted"
}

test "a report that keeps the rules is accepted, even an empty one" {
  expect verdict(sample()) == "accepted"
  expect verdict(Draft { ..sample(), span: 0, runs: [], deltas: [] }) == "accepted"
}

test "a number that's out of range is refused, with its field and its bounds" {
  expect verdict(Draft { ..sample(), first_sequence: 256 })
    == "first_sequence must be from 0 to 255, but is 256"
  expect verdict(Draft { ..sample(), start_tick: 99 })
    == "start_tick must be from 100 to 115, but is 99"
  expect verdict(Draft { ..sample(), span: 21 }) == "span must be from 0 to 20, but is 21"
  expect verdict(Draft { ..sample(), runs: [received(3), lost(0), lost(3)] })
    == "runs[1].length must be from 1 to 6, but is 0"
  expect verdict(Draft { ..sample(), deltas: [0, 10, -3] })
    == "deltas[2] must be from -2 to 10, but is -3"
}

test "runs that cover too few packets, or too many, are refused" {
  span = each(5, 7)
  expect verdict(Draft { ..sample(), span }) == "runs must add up to the span, which is {span}"
}

test "a missing delta or a spare one is refused" {
  expect verdict(Draft { ..sample(), deltas: List.filled(each(2, 4), 0) })
    == "deltas must number 3, one for each packet that arrived"
}

test "lengths whose sum would wrap around to the span are refused" {
  most = Int.max_value()
  layout = Layout { ..small_layout, run_length: Bounds { low: 1, high: most } }
  draft = Draft { ..sample(), runs: [lost(most), lost(most), lost(5), received(3)] }
  expect draft.check(layout) fails Refusal { field: :runs, rule: :add_up_to_span(6) }
}

test "of several broken rules, the first in the order of the fields is named" {
  var draft = Draft {
    first_sequence: 256,
    start_tick: 99,
    span: 21,
    runs: [received(7), lost(0)],
    deltas: [11, -3],
  }

  expect draft.check(small_layout) fails Refusal { field: :first_sequence, .. }
  draft.first_sequence = 0
  expect draft.check(small_layout) fails Refusal { field: :start_tick, .. }
  draft.start_tick = 100
  expect draft.check(small_layout) fails Refusal { field: :span, .. }
  draft.span = 5
  expect draft.check(small_layout) fails Refusal { field: :run_length(0), .. }
  draft.runs[0].length = 3
  expect draft.check(small_layout) fails Refusal { field: :run_length(1), .. }
  draft.runs[1].length = 1
  expect draft.check(small_layout) fails Refusal { field: :runs, .. }
  draft.span = 4
  expect draft.check(small_layout) fails Refusal { field: :deltas, .. }
  draft.deltas.push(0)
  expect draft.check(small_layout) fails Refusal { field: :delta(0), .. }
  draft.deltas[0] = 10
  expect draft.check(small_layout) fails Refusal { field: :delta(1), .. }
}
