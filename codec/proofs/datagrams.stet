// Why a reader can tell where a datagram's reports end, with no count.

part of datagrams

// If the reports that have been read start those that were sent, either they're all of them, or
// there are bits left, and the next one's come next.
proof fn next_report_comes_next(bytes: [u8], done: [Draft], rest: [Int], layout: Layout) {
  require byte_bits(bytes) == joined_bits(done, layout) + rest
  claim every sent: List<Draft> {
    if is_datagram(bytes, sent, layout) and done.is_prefix_of(sent) {
      zero_width_deltas_in(done, layout) <= max_zero_width_deltas
        and if done.size < sent.size {
          encoding_bits(sent[done.size], layout).is_prefix_of(rest)
            and (done.size == 0 or rest.size > 0)
        } else {
          done == sent and rest.size == 0
        }
    }
  } by {
    if done.size < sent.size { sizes_of_a_report(sent[done.size], layout) }
  }
}
