fn width_of(low: Int, high: Int) -> Int { Bounds { low, high }.width() }

test width_of {
  7, 7                             => 0
  0, 1                             => 1
  0, 255                           => 8
  0, 256                           => 9
  1, 256                           => 8
  -128, 127                        => 8
  1_000_000, 1_000_002             => 2
  0, Int.max_value()               => 63
  Int.min_value(), Int.max_value() => 64
}

test "the widest range's codes don't overflow" {
  bounds = Bounds { low: Int.min_value(), high: Int.max_value() }
  expect bounds.to_code(bounds.low) == 0
  value = each(bounds.low, -1, 0, bounds.high)
  expect bounds.from_code(bounds.to_code(value)) == value
}
