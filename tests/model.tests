// Compares the codec with a plain version of README.md's format, which goes one packet and one bit
// at a time. The proofs show that the code follows its spec functions, and this that those say the
// right thing.

import ../codec/bounds { Bounds }
import ../codec/cutting
import ../codec/datagrams
import ../codec/decoder
import ../codec/draft { Layout, max_span }
import ../codec/encoder
import ../codec/refusal { Refusal }
import ../codec/sizes { LimitTooSmall }
import ../codec/timeline { Arrivals }
import ../codec/wrapping

// Adds a number's bits, doubling until there are enough codes for its range.
fn add_number(edit bits: List<Bool>, value: Int, bounds: Bounds) {
  var code = i128(value) - bounds.low, code_count = i128(1)
  while code_count <= i128(bounds.high) - bounds.low {
    bits.push(code % 2 == 1)
    code /= 2
    code_count *= 2
  }
}

fn plain_encode(seen: Arrivals, layout: Layout) -> List<u8> {
  var bits = List<Bool>()
  add_number(edit bits, seen.first_sequence, layout.first_sequence)
  add_number(edit bits, seen.start_tick, layout.start_tick)
  add_number(edit bits, seen.ticks.size, layout.span)

  var length = 0
  for i, tick in seen.ticks {
    length += 1
    is_last = i == seen.ticks.size - 1 or (seen.ticks[i + 1] is none) != (tick is none)
    if is_last or length == layout.run_length.high {
      bits.push(tick is not none)
      add_number(edit bits, length, layout.run_length)
      length = 0
    }
  }

  var previous = seen.start_tick
  for arrival in seen.ticks {
    tick = arrival else continue
    add_number(edit bits, tick - previous, layout.delta)
    previous = tick
  }

  var bytes = List.filled((bits.size + 7) / 8, u8(0))
  for i, bit in bits { bytes[i / 8] += u8(bit) << (i % 8) }
  bytes
}

// Returns bounds that reach some way past `low` and `high`.
fn around(low: Int, high: Int, slack: (u8, u32)) -> Bounds {
  Bounds { low: low - slack.0, high: high + slack.1 }
}

// Some packets in a row, each of which is lost or comes this long after the one before.
data Stretch { count: u8, gap: i32? }

fn ticks_after(start: Int, stretches: [Stretch]) -> List<Int?> {
  var ticks = List<Int?>(), now = start
  for stretch in stretches {
    for _ in 0..Int(stretch.count) {
      now += stretch.gap else 0
      ticks.push(stretch.gap.map(_ => now))
    }
  }

  ticks
}

test "any arrivals have the plain version's bytes, and read back" (
  sequence: (Int, Int, Int),
  start_tick: i32,
  stretches: List<Stretch>,
  longest_run: u8,
  slack: [(u8, u32); 3],
) {
  ticks = ticks_after(start_tick, stretches)
  [low, first_sequence, high] =
    [sequence.0, sequence.1, sequence.2].sorted() else panic("three items")
  gaps = stretches.filter_map(stretch => stretch.gap)
  seen = Arrivals { first_sequence, start_tick, ticks }
  layout = Layout {
    first_sequence: Bounds { low, high },
    start_tick: around(start_tick, start_tick, slack[0]),
    span: Bounds {
      low: max(ticks.size - slack[1].0, 0),
      high: min(ticks.size + slack[1].1, max_span),
    },
    run_length: Bounds { low: 1, high: 1 + Int(longest_run) },
    delta: around(gaps.min() else 0, gaps.max() else 0, slack[2]),
  }

  bytes = encoder.encode(timeline.summarize(seen, layout), layout)
  expect bytes == plain_encode(seen, layout)
  expect timeline.expand(decoder.decode(bytes, layout), layout) == seen
}

test "every two bytes are refused, or are what their report encodes to" {
  layout = Layout {
    first_sequence: Bounds { low: 0, high: 0 },
    start_tick: Bounds { low: 0, high: 0 },
    span: Bounds { low: 2, high: 4 },
    run_length: Bounds { low: 1, high: 3 },
    delta: Bounds { low: -1, high: 1 },
  }

  var accepted = 0
  for number in 0..1 << 16 {
    bytes = u16(number).le_bytes()
    draft = decoder.decode(bytes, layout) catch _ { continue }
    expect draft.runs.sum(run => run.length) == draft.span
    expect encoder.encode(draft, layout) == bytes[..]
    accepted += 1
  }

  expect accepted > 0
}

// ## Any arrivals, in as many reports as it takes

// Whether the packets could be one report, if the span had no lower bound.
fn could_be_one_report(ticks: [Int?], max_bytes: Int, layout: Layout) -> Bool {
  arrived = ticks.filter_map(tick => tick)
  for i in 1..arrived.size {
    if not (layout.delta.low <= arrived[i] - arrived[i - 1] <= layout.delta.high) { return false }
  }

  bytes = plain_encode(Arrivals { first_sequence: 0, start_tick: 0, ticks }, layout)
  ticks.size <= layout.span.high and bytes.size <= max_bytes
}

// Returns each report's arrivals in full numbers. It encodes a report again for every packet.
fn plain_cut(seen: Arrivals, max_bytes: Int, layout: Layout) -> List<Arrivals> {
  var first_delta = layout.delta.low
  for delta in layout.delta.low..=layout.delta.high {
    if delta.abs() < first_delta.abs() { first_delta = delta }
  }

  var pieces = List<Arrivals>(), from = 0
  for end in 1..=seen.ticks.size {
    if end < seen.ticks.size and could_be_one_report(seen.ticks[from..=end], max_bytes, layout) {
      continue
    }

    ticks = seen.ticks[from..end]
    start_tick = if ticks.filter_map(tick => tick).first() is some(first) {
      first - first_delta
    } else {
      seen.ticks[..from].filter_map(tick => tick).last() else seen.start_tick
    }

    pieces.push(Arrivals { first_sequence: seen.first_sequence + from, start_tick, ticks })
    from = end
  }

  pieces
}

fn cycle_of(bounds: Bounds) -> Int { bounds.high - bounds.low + 1 }

// Returns how far whole cycles have to move a number to bring it into range.
fn plain_shift(full: Int, bounds: Bounds) -> Int {
  var shift = 0
  while full + shift < bounds.low { shift += cycle_of(bounds) }
  while full + shift > bounds.high { shift -= cycle_of(bounds) }
  shift
}

fn plain_wrap(full: Arrivals, layout: Layout) -> Arrivals {
  shift = plain_shift(full.start_tick, layout.start_tick)
  Arrivals {
    first_sequence: full.first_sequence + plain_shift(full.first_sequence, layout.first_sequence),
    start_tick: full.start_tick + shift,
    ticks: full.ticks.map(arrival => arrival.map(tick => tick + shift)),
  }
}

fn expect_plain_reports(seen: Arrivals, max_bytes: Int, layout: Layout) {
  least = plain_encode(Arrivals { first_sequence: 0, start_tick: 0, ticks: [0] }, layout).size
  if max_bytes < least {
    expect cutting.summarize_all(seen, max_bytes, layout) fails LimitTooSmall(refusal)
      and refusal == LimitTooSmall { limit: max_bytes, least }
    return
  }

  pieces = plain_cut(seen, max_bytes, layout)
  if pieces.first_where(piece => not (layout.span.low <= piece.ticks.size <= layout.span.high))
      is some(piece) {
    expect cutting.summarize_all(seen, max_bytes, layout) fails Refusal(refusal)
      and refusal == Refusal { field: :span, rule: :in_range(layout.span, piece.ticks.size) }
    return
  }

  sent = cutting.summarize_all(seen, max_bytes, layout).map(draft => encoder.encode(draft, layout))
  expect sent == pieces.map(piece => plain_encode(plain_wrap(piece, layout), layout))

  // Each report is read alone, with the furthest hints that are under half a cycle away.
  for i, piece in pieces {
    expect sent[i].size <= max_bytes
    for side in [-1, 1] {
      sequence_hint = piece.first_sequence + side * ((cycle_of(layout.first_sequence) - 1) / 2)
      tick_hint = piece.start_tick - side * ((cycle_of(layout.start_tick) - 1) / 2)
      expect wrapping.expand_near(decoder.decode(sent[i], layout), sequence_hint, tick_hint, layout)
        == piece
    }
  }
}

// The numbers are small, so that every reason to end a report comes up often.
type Few = Int where 0 <= it <= 12
type Small = Int where -12 <= it <= 12

data SmallStretch { count: Few, gap: Small? }

fn SmallStretch.widened(self) -> Stretch {
  Stretch { count: u8(@count), gap: @gap.map(gap => i32(gap)) }
}

fn reaching(range: (Small, Few)) -> Bounds { Bounds { low: range.0, high: range.0 + range.1 } }

test "any arrivals are cut as the plain version cuts them, and each report reads back alone" (
  origin: (i8, i8, i8),
  stretches: List<SmallStretch>,
  ranges: [(Small, Few); 3],
  spans: (Few, Few),
  longest_run: Few,
  max_bytes: Few,
) {
  ticks = ticks_after(origin.2, stretches.map(stretch => stretch.widened()))
  seen = Arrivals { first_sequence: origin.0, start_tick: origin.1, ticks }
  for shortest in [0, 1, Int(spans.0)] {
    expect_plain_reports(seen, max_bytes, Layout {
      first_sequence: reaching(ranges[0]),
      start_tick: reaching(ranges[1]),
      span: Bounds { low: shortest, high: shortest + 3 * spans.1 },
      run_length: Bounds { low: 1, high: 1 + longest_run },
      delta: reaching(ranges[2]),
    })
  }
}

test "every six packets that are lost, on time or late are cut as the plain version cuts them" {
  layout = Layout {
    first_sequence: Bounds { low: 1, high: 3 },
    start_tick: Bounds { low: -2, high: 1 },
    span: Bounds { low: 1, high: 5 },
    run_length: Bounds { low: 1, high: 2 },
    delta: Bounds { low: 1, high: 3 },
  }

  max_bytes = each(2, 3, 4)
  for number in 0..729 {
    var ticks = List<Int?>(), digits = number, now = 0
    for _ in 0..6 {
      now += [0, 3, 4][digits % 3]
      ticks.push(if digits % 3 == 0 { none } else { now })
      digits /= 3
    }

    expect_plain_reports(Arrivals { first_sequence: -1, start_tick: 7, ticks }, max_bytes, layout)
  }
}

// ## Several reports in one datagram

fn plain_pack(encodings: [List<u8>], max_bytes: Int) -> List<List<u8>> {
  var packed = List<List<u8>>()
  for bytes in encodings {
    if packed.last() is some(last) and bytes.size > 0 and last.size + bytes.size <= max_bytes {
      packed[packed.size - 1].extend(bytes)
    } else {
      packed.push(bytes)
    }
  }

  packed
}

test "any reports are packed as the plain version packs them, and read back" (
  reports: List<List<Bool>>,
  ranges: [(Small, Few); 3],
  longest_span: Few,
  longest_run: Few,
) {
  layout = Layout {
    first_sequence: reaching(ranges[0]),
    start_tick: reaching(ranges[1]),
    span: Bounds { low: 0, high: longest_span },
    run_length: Bounds { low: 1, high: 1 + longest_run },
    delta: reaching(ranges[2]),
  }

  var pieces = List<Arrivals>()
  for i, statuses in reports {
    var ticks = List<Int?>(), now = layout.start_tick.low
    for is_received in statuses.first_items(longest_span) {
      if is_received { now += layout.delta.high }
      ticks.push(if is_received { now } else { none })
    }

    first_sequence = i + plain_shift(i, layout.first_sequence)
    pieces.push(Arrivals { first_sequence, start_tick: layout.start_tick.low, ticks })
  }

  drafts = pieces.map(piece => timeline.summarize(piece, layout))
  encodings = pieces.map(piece => plain_encode(piece, layout))
  for limit in -1..=30 {
    if encodings.map(bytes => bytes.size).max() is some(least) and least > limit {
      expect datagrams.encode_all(drafts, limit, layout) fails LimitTooSmall(refusal)
        and refusal == LimitTooSmall { limit, least }
      continue
    }

    sent = datagrams.encode_all(drafts, limit, layout)
    expect sent == plain_pack(encodings, limit)
    expect sent.all(datagram => datagram.size <= limit)
    expect sent.flat_map(datagram => datagrams.decode_all(datagram, layout)) == drafts
  }
}
