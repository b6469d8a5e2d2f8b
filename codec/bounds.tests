fn width_of(low: Int, high: Int) -> Int { Bounds { low, high }.width() }

test width_of {
  7, 7                             => 0
  0, 1                             => 1
  0, 255                           => 8
  0, 256                           => 9
  1, 256                           => 8
  -128, 127                        => 8
  1_000_000, 1_000_002             => 2
  0, Int.max_value()               => 63
  Int.min_value(), Int.max_value() => 64
}

test "the widest range's codes don't overflow" {
  bounds = Bounds { low: Int.min_value(), high: Int.max_value() }
  expect bounds.to_code(bounds.low) == 0
  value = each(bounds.low, -1, 0, bounds.high)
  expect bounds.from_code(bounds.to_code(value)) == value
}

fn wrapped(low: Int, high: Int, full: Int) -> Int { Bounds { low, high }.wrap(full) }

test wrapped {
  0, 65_535, 65_535                    => 65_535
  0, 65_535, 131_072                   => 0
  0, 65_535, -1                        => 65_535
  1, 100, 200                          => 100
  1, 100, 0                            => 100
  -5, -3, 10                           => -5
  7, 7, Int.min_value()                => 7
  0, Int.max_value(), Int.min_value()  => 0
  Int.min_value(), -1, Int.max_value() => -1
  Int.min_value(), Int.max_value(), -9 => -9
}

test "a value unwraps to the nearest number that a search finds, or the larger of two" {
  low = each(-7, 0, 3)
  cycle = each(1..=6)
  value = low + each(0..cycle)
  candidates = List.filled_by(61, i => value + (30 - i) * cycle)
  for hint in -15..=15 {
    nearest = candidates.min_by(full => ((full - hint).abs(), -full)) else panic("61 candidates")
    expect Bounds { low, high: low + cycle - 1 }.unwrap(value, hint) == nearest
  }
}

test "the nearest number may be past an Int" {
  bytes = Bounds { low: 0, high: 255 }
  expect bytes.unwrap(0, Int.max_value()) == i128(Int.max_value()) + 1
  expect bytes.unwrap(255, Int.min_value()) == i128(Int.min_value()) - 1

  widest = Bounds { low: Int.min_value(), high: Int.max_value() }
  expect widest.unwrap(Int.min_value(), -1) == Int.min_value()
  expect widest.unwrap(Int.min_value(), 0) == i128(Int.max_value()) + 1
}
