// Compares the codec with a plain version of README.md's format, which goes one packet and one bit
// at a time. The proofs show that the code follows its spec functions, and this that those say the
// right thing.

import ../codec/bounds { Bounds }
import ../codec/draft { Layout, max_span }
import ../codec/timeline { Arrivals }
import ../codec/wire

// Adds a number's bits, doubling until there are enough codes for its range.
fn add_number(edit bits: List<Bool>, value: Int, bounds: Bounds) {
  var code = i128(value) - bounds.low, code_count = i128(1)
  while code_count <= i128(bounds.high) - bounds.low {
    bits.push(code % 2 == 1)
    code /= 2
    code_count *= 2
  }
}

fn plain_encode(seen: Arrivals, layout: Layout) -> List<u8> {
  var bits = List<Bool>()
  add_number(edit bits, seen.first_sequence, layout.first_sequence)
  add_number(edit bits, seen.start_tick, layout.start_tick)
  add_number(edit bits, seen.ticks.size, layout.span)

  var length = 0
  for i, tick in seen.ticks {
    length += 1
    is_last = i == seen.ticks.size - 1 or (seen.ticks[i + 1] is none) != (tick is none)
    if is_last or length == layout.run_length.high {
      bits.push(tick is not none)
      add_number(edit bits, length, layout.run_length)
      length = 0
    }
  }

  var previous = seen.start_tick
  for arrival in seen.ticks {
    tick = arrival else continue
    add_number(edit bits, tick - previous, layout.delta)
    previous = tick
  }

  var bytes = List.filled((bits.size + 7) / 8, u8(0))
  for i, bit in bits { bytes[i / 8] += u8(bit) << (i % 8) }
  bytes
}

// Returns bounds that reach some way past `low` and `high`.
fn around(low: Int, high: Int, slack: (u8, u32)) -> Bounds {
  Bounds { low: low - slack.0, high: high + slack.1 }
}

// Some packets in a row, each of which is lost or comes this long after the one before.
data Stretch { count: u8, gap: i32? }

test "any arrivals have the plain version's bytes, and read back" (
  sequence: (Int, Int, Int),
  start_tick: i32,
  stretches: List<Stretch>,
  longest_run: u8,
  slack: [(u8, u32); 3],
) {
  var ticks = List<Int?>(), now = Int(start_tick)
  for stretch in stretches {
    for _ in 0..Int(stretch.count) {
      now += stretch.gap else 0
      ticks.push(stretch.gap.map(_ => now))
    }
  }

  [low, first_sequence, high] =
    [sequence.0, sequence.1, sequence.2].sorted() else panic("three items")
  gaps = stretches.filter_map(stretch => stretch.gap)
  seen = Arrivals { first_sequence, start_tick, ticks }
  layout = Layout {
    first_sequence: Bounds { low, high },
    start_tick: around(start_tick, start_tick, slack[0]),
    span: Bounds {
      low: max(ticks.size - slack[1].0, 0),
      high: min(ticks.size + slack[1].1, max_span),
    },
    run_length: Bounds { low: 1, high: 1 + Int(longest_run) },
    delta: around(gaps.min() else 0, gaps.max() else 0, slack[2]),
  }

  bytes = wire.encode(timeline.summarize(seen, layout), layout)
  expect bytes == plain_encode(seen, layout)
  expect timeline.expand(wire.decode(bytes, layout), layout) == seen
}

test "every two bytes are refused, or are what their report encodes to" {
  layout = Layout {
    first_sequence: Bounds { low: 0, high: 0 },
    start_tick: Bounds { low: 0, high: 0 },
    span: Bounds { low: 2, high: 4 },
    run_length: Bounds { low: 1, high: 3 },
    delta: Bounds { low: -1, high: 1 },
  }

  var accepted = 0
  for number in 0..1 << 16 {
    bytes = u16(number).le_bytes()
    draft = wire.decode(bytes, layout) catch _ { continue }
    expect draft.runs.sum(run => run.length) == draft.span
    expect wire.encode(draft, layout) == bytes[..]
    accepted += 1
  }

  expect accepted > 0
}
