// Decodes and expands the reports that take the most memory, under the widest span that may be
// declared. A peer can send either of the first two in a few bytes.

import arrivals { Arrivals, Draft, Run }

const longest = 1_048_576

type Zero = Int where it == 0
type Span = Int where 0 <= it <= longest
type RunLength = Int where 1 <= it <= 9_223_372_036_854_775_807

// A delta takes no bits, so the bytes don't limit how many there are.
data Feedback {
  first_sequence: Zero,
  start_tick: Zero,
  span: Span,
  runs: List<Run<RunLength>>,
  deltas: List<Zero>,
}

fn reads_back(take ticks: List<Int?>, size: Int) -> Bool {
  seen = Arrivals { first_sequence: 0, start_tick: 0, ticks }
  bytes = arrivals.encode(arrivals.summarize<Feedback>(seen))
  bytes.size == size and arrivals.expand(arrivals.decode<Feedback>(bytes)) == seen
}

// The limit is just enough for every packet to have its own run.
fn reads_back_in_full_numbers() -> Bool {
  ticks = List.filled_by(longest, i => if i % 2 == 0 { some(-7) } else { none })
  seen = Arrivals { first_sequence: 1 << 40, start_tick: -7, ticks }
  [report] = arrivals.summarize_all<Feedback>(seen, 3 + 8 * longest) else return false
  arrivals.expand_near(report, 1 << 40, -7) == seen
}

// `summarize` would join these runs, but a peer needn't. It's the most runs and deltas at once.
fn expands_a_run_for_each_packet() -> Bool {
  runs = List.filled(longest, Run { is_received: true, length: 1 })
  deltas = List.filled(longest, 0)
  draft = Draft { first_sequence: 0, start_tick: 0, span: longest, runs, deltas }
  bytes = arrivals.encode(arrivals.from_draft<Feedback>(draft))
  told = arrivals.expand(arrivals.decode<Feedback>(bytes))
  bytes.size == 3 + 8 * longest and told.ticks == List.filled(longest, some(0))
}

// A span of 1, and then a received run of the greatest length, which mustn't be made room for.
fn refuses_an_endless_run() -> Bool {
  bytes: List<u8> = [0x01, 0x00, 0xa0, 0xff, 0xff, 0xff, 0xff, 0xff, 0xff, 0xff, 0x1f]
  _ = arrivals.decode<Feedback>(bytes) catch arrivals.Refusal(refusal) {
    return refusal.field is :runs
  }

  false
}

// Each of these reports is 11 bytes, and 8 MB once it's read. They'd all fit one UDP datagram.
fn refuses_a_flood() -> Bool {
  seen = Arrivals { first_sequence: 0, start_tick: 0, ticks: List.filled(longest, some(0)) }
  bytes = arrivals.encode(arrivals.summarize<Feedback>(seen))
  datagram = List.filled_by(5_955 * bytes.size, i => bytes[i % bytes.size])
  _ = arrivals.decode_all<Feedback>(datagram) catch arrivals.TooManyArrivals(_) { return true }
  false
}

fn main() -> u8 {
  // The span takes 21 bits, and each run 64.
  checks = [
    ("all lost", reads_back(List.filled(longest, none), 11)),
    ("all received", reads_back(List.filled(longest, some(0)), 11)),
    (
      "every other one lost",
      reads_back(
        List.filled_by(longest, i => if i % 2 == 0 { some(0) } else { none }),
        3 + 8 * longest,
      ),
    ),
    ("a run for each packet", expands_a_run_for_each_packet()),
    ("full numbers", reads_back_in_full_numbers()),
    ("an endless run", refuses_an_endless_run()),
    ("a flood of full spans", refuses_a_flood()),
  ]

  for (name, passed) in checks {
    if not passed { Log.line("failed: {name}") }
  }

  if checks.all(check => check.1) { 0 } else { 1 }
}
