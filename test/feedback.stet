// README.md's record, and samples of it, for the tests in tests/ and the scripts here. It isn't a
// .tests file, since a script couldn't import one.

import arrivals { Arrivals, Run }
import codec

pub type Tick = Int where 0 <= it < 1 << 24
pub type Span = Int where 1 <= it <= 1_000
pub type RunLength = Int where 1 <= it <= 128
pub type DeltaTicks = Int where -16 <= it <= 239

// Some tests change the bounds of the start tick or the deltas, and keep the rest.
pub data FeedbackWith<Start, Delta> {
  first_sequence: u16,
  start_tick: Start,
  span: Span,
  runs: List<Run<RunLength>>,
  deltas: List<Delta>,
}

pub type Feedback = FeedbackWith<Tick, DeltaTicks>

// README.md's runs and deltas take just a byte each, which could hide a slip in counting bits.
pub type SixBitDelta = Int where -16 <= it <= 47
pub type SixBitFeedback = FeedbackWith<Tick, SixBitDelta>

pub fn reports_of(
  first_sequence: Int,
  take ticks: List<Int?>,
  max_bytes: Int = 1_200,
) -> List<Feedback> {
  arrivals.summarize_all<Feedback>(Arrivals { first_sequence, start_tick: 0, ticks }, max_bytes)
}

// Returns the ticks of packets that all arrive, the first at tick 0.
pub fn spaced(packet_count: Size, gap: Int) -> List<Int?> {
  List.filled_by(packet_count, i => some(gap * i))
}

// Returns the reports of thirty packets that arrive 20 ticks apart.
pub fn six_bit_reports(max_bytes: Int) -> List<SixBitFeedback> {
  seen = Arrivals { first_sequence: 0, start_tick: 0, ticks: spaced(30, 20) }
  arrivals.summarize_all<SixBitFeedback>(seen, max_bytes)
}

// A long gap splits four packets into two reports, of ten bytes each.
pub fn two_reports() -> List<Feedback> { reports_of(900, [9_000, none, 9_800, 9_820]) }

pub fn datagram_of_two() -> List<u8> {
  codec.from_hex("84032823000104004000" + "8603482600010c409000") else panic("it's hex")
}
