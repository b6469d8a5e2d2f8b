// Why a decoder can tell where the runs end, with no count.

part of decoder

// Every run has a packet. So if the runs that have been read start those that were sent, either
// they're all of them, or they cover fewer packets and the next one's bits come next.
proof fn next_run_comes_next(done: [Run<Int>], rest: [Int], bounds: Bounds) {
  require bounds.low == 1
  claim every sent: List<Run<Int>> {
    if runs_are_within(sent, bounds)
        and done.is_prefix_of(sent)
        and runs_bits(sent, bounds).is_prefix_of(runs_bits(done, bounds) + rest) {
      if done.size < sent.size {
        packets_in(done) < packets_in(sent) and run_bits(sent[done.size], bounds).is_prefix_of(rest)
      } else {
        done == sent
      }
    }
  }
}
