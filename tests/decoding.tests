// Compares `decode` and `decode_all` with a plain reader of README.md's format, on good bytes and
// bad. Each has to give the same reports, or fail in just the same way.

import ../codec/bounds { Bounds }
import ../codec/datagrams { TooManyArrivals }
import ../codec/decoder { Malformed }
import ../codec/draft { Draft, Layout, Run }
import ../codec/refusal { Field, Refusal }
import ../codec/samples { sample, small_layout }

type Outcome = accepted(List<Draft>) | refused(Refusal) | malformed(Malformed)

fn take_bit(edit bits: Deque<Bool>) -> Bool { bits.pop_front() else fail Malformed.truncated }

// Takes a number's bits, doubling until there are enough codes for its range.
fn take_number(edit bits: Deque<Bool>, bounds: Bounds, field: Field) -> Int {
  var value = i128(bounds.low), weight = i128(1)
  while weight <= i128(bounds.high) - bounds.low {
    if take_bit(edit bits) { value += weight }
    weight *= 2
  }

  if value > bounds.high { fail Refusal { field, rule: :in_range(bounds, value) } }
  Int(value)
}

fn bits_of(bytes: [u8]) -> Deque<Bool> {
  var bits = Deque<Bool>()
  for byte in bytes {
    for i in 0..8 { bits.push_back((byte >> i) % 2 == 1) }
  }

  bits
}

fn take_report(edit bits: Deque<Bool>, layout: Layout) -> Draft {
  first_sequence = take_number(edit bits, layout.first_sequence, :first_sequence)
  start_tick = take_number(edit bits, layout.start_tick, :start_tick)
  span = take_number(edit bits, layout.span, :span)

  var runs = List<Run<Int>>()
  while runs.sum(run => run.length) < span {
    is_received = take_bit(edit bits)
    length = take_number(edit bits, layout.run_length, :run_length(runs.size))
    runs.push(Run { is_received, length })
  }

  if runs.sum(run => run.length) > span {
    fail Refusal { field: :runs, rule: :add_up_to_span(span) }
  }

  var deltas = List<Int>()
  for run in runs.filter(run => run.is_received) {
    for _ in 0..run.length {
      deltas.push(take_number(edit bits, layout.delta, :delta(deltas.size)))
    }
  }

  Draft { first_sequence, start_tick, span, runs, deltas }
}

fn plain_decode(bytes: [u8], layout: Layout) -> Draft {
  var bits = bits_of(bytes)
  draft = take_report(edit bits, layout)
  if bits.size >= 8 { fail Malformed.trailing_bytes }
  if bits.any(bit => bit) { fail Malformed.nonzero_padding }
  draft
}

fn plain_decode_all(datagram: [u8], layout: Layout) -> List<Draft> {
  var bits = bits_of(datagram), drafts = List<Draft>()
  while drafts.is_empty() or bits.size > 0 {
    // Only reports of no bytes can outnumber the bytes.
    if drafts.size > datagram.size { fail Malformed.trailing_bytes }
    drafts.push(take_report(edit bits, layout))
    while bits.size % 8 != 0 {
      if take_bit(edit bits) { fail Malformed.nonzero_padding }
    }
  }

  drafts
}

fn outcome_of(decode: fn() -> List<Draft> fails Refusal | Malformed | TooManyArrivals) -> Outcome {
  drafts = decode() catch failure {
    return match failure {
      Refusal(refusal) => :refused(refusal)
      Malformed(problem) => :malformed(problem)
      TooManyArrivals(_) => panic("these tests' spans are too short for that")
    }
  }

  :accepted(drafts)
}

fn expect_plain_datagram(bytes: [u8], layout: Layout) {
  expect outcome_of(() => datagrams.decode_all(bytes, layout))
    == outcome_of(() => plain_decode_all(bytes, layout))
}

// Returns what both readers made of the bytes.
fn agreed_outcome(bytes: [u8], layout: Layout) -> Outcome {
  outcome = outcome_of(() => [decoder.decode(bytes, layout)])
  expect outcome == outcome_of(() => [plain_decode(bytes, layout)])
  outcome
}

test "all bytes up to two long end as they do for the plain reader" {
  // Each field has a code to spare, so each can be out of range.
  three = Bounds { low: 1, high: 3 }
  layout = Layout {
    first_sequence: three,
    start_tick: Bounds { low: -1, high: 1 },
    span: Bounds { low: 0, high: 4 },
    run_length: three,
    delta: Bounds { low: -3, high: -1 },
  }

  var kinds = Set<Text>()
  for size in 0..=2 {
    for number in 0..1 << (8 * size) {
      kinds.add(match agreed_outcome(u16(number).le_bytes()[..size], layout) {
        :accepted(_) => "accepted"
        :refused(refusal) => "{refusal.field}"
        :malformed(problem) => problem.name
      })
    }
  }

  // The inputs reach every way that reading can end.
  expect kinds == Set.of<Text>([
    "accepted", "truncated", "trailing_bytes", "nonzero_padding", "first_sequence", "start_tick",
    "span", "runs", "runs[0].length", "runs[1].length", "runs[2].length", "deltas[0]", "deltas[1]",
    "deltas[2]",
  ])
}

fn between(ends: (Int, Int)) -> Bounds {
  Bounds { low: min(ends.0, ends.1), high: max(ends.0, ends.1) }
}

test "any bytes, cut anywhere, end as they do for the plain reader, whatever the bounds" (
  ends: [(Int, Int); 3],
  longest_span: u8,
  longest_run: u8,
  bytes: List<u8>,
) {
  layout = Layout {
    first_sequence: between(ends[0]),
    start_tick: between(ends[1]),
    span: Bounds { low: 0, high: longest_span },
    run_length: Bounds { low: 1, high: 1 + Int(longest_run) },
    delta: between(ends[2]),
  }

  // A code of zeros is never out of range, so these let a reader get further.
  longer = bytes + List.filled(24, u8(0))
  for size in 0..=longer.size { _ = agreed_outcome(longer[..size], layout) }
}

test "a datagram with any one bit flipped ends as it does for the plain reader" {
  drafts = [sample(), Draft { ..sample(), span: 0, runs: [], deltas: [] }, sample()]
  [datagram] = datagrams.encode_all(drafts, 1_200, small_layout) else panic("they fit one")
  for bit in 0..8 * datagram.size {
    var flipped = copy datagram
    flipped[bit / 8] ^= u8(1) << (bit % 8)
    expect_plain_datagram(flipped, small_layout)
  }
}

// The bounds are narrow, so that a few bytes are often several reports.
type Few = Int where 0 <= it <= 4
type ShortBytes = List<u8> where it.size <= 40

test "any datagram, cut anywhere, ends as it does for the plain reader" (
  highs: [Few; 5],
  bytes: ShortBytes,
) {
  layout = Layout {
    first_sequence: Bounds { low: 0, high: highs[0] },
    start_tick: Bounds { low: 0, high: highs[1] },
    span: Bounds { low: 0, high: highs[2] },
    run_length: Bounds { low: 1, high: 1 + highs[3] },
    delta: Bounds { low: 0, high: highs[4] },
  }

  // Clearing the high bits makes good padding likelier.
  for mask in [u8(0xff), 0x1f, 0x05] {
    masked = bytes.map(byte => byte & mask)
    for size in 0..=masked.size { expect_plain_datagram(masked[..size], layout) }
  }
}
