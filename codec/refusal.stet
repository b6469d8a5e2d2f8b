// Why a report is refused: a field, and the rule that it broke.

import ./bounds { Bounds }

pub data Refusal { field: Field, rule: Rule }

// `run_length` and `delta` are one item of a list, and have its index.
pub type Field = first_sequence | start_tick | span | runs | run_length(Size) | deltas | delta(Size)

pub type Rule =
  // The value that was found may not fit an Int, if it was worked out from two that do.
  | in_range(bounds: Bounds, found: i128)
  | add_up_to_span(span: Int)
  | one_per_arrival(arrival_count: Int)
  // Adding this delta to the tick before it would overflow an Int.
  | tick_fits

// Whether a broken rule of this field is named ahead of one of the other's.
pub spec fn Field.precedes(self, other: Field) -> Bool { @place() < other.place() }

// The order is the wire's. The runs' sum is only known after their lengths, and the number of
// deltas before any of them.
spec fn Field.place(self) -> (Int, Int) {
  match self {
    :first_sequence => (0, 0)
    :start_tick => (1, 0)
    :span => (2, 0)
    :run_length(index) => (3, index)
    :runs => (4, 0)
    :deltas => (5, 0)
    :delta(index) => (6, index)
  }
}

Field is Shown {
  fn text(self) -> Text {
    match self {
      :first_sequence => "first_sequence"
      :start_tick => "start_tick"
      :span => "span"
      :runs => "runs"
      :run_length(index) => "runs[{index}].length"
      :deltas => "deltas"
      :delta(index) => "deltas[{index}]"
    }
  }
}

Refusal is Shown {
  fn text(self) -> Text {
    match @rule {
      :in_range(bounds, found) =>
        "{@field} must be from {bounds.low} to {bounds.high}, but is {found}"
      :add_up_to_span(span) => "{@field} must add up to the span, which is {span}"
      :one_per_arrival(count) => "{@field} must number {count}, one for each packet that arrived"
      :tick_fits => "{@field} must lead to a tick that fits in 64 bits"
    }
  }
}

// Returns the value, or refuses it in the field's name.
pub fn in_range(value: i128, bounds: Bounds, field: Field) -> Int fails Refusal {
  claim if bounds.has(value) {
    succeeds and result == value
  } else {
    fails refusal and refusal == Refusal { field, rule: :in_range(bounds, value) }
  }

  if not (bounds.low <= value <= bounds.high) {
    fail Refusal { field, rule: :in_range(bounds, value) }
  }

  Int(value)
}
