import ./bounds { Bounds }
import ./samples { lost, received, sample, small_layout }

test "the first report that's damaged gives the refusal" {
  good = encoder.encode(sample(), small_layout)
  bad_span: List<u8> = [0x00, 0xf0, 0x01]
  bad_padding: List<u8> = [0x00, 0x00, 0x80]
  expect decode_all(concat([good, bad_span, bad_padding]), small_layout) fails Refusal(refusal)
    and "{refusal}" == "span must be from 0 to 20, but is 31"
  expect decode_all(concat([good, bad_padding, bad_span]), small_layout) fails :nonzero_padding
}

test "a report that ends with its byte has no padding before the next" {
  draft = Draft { ..sample(), span: 0, runs: [], deltas: [] }
  layout = Layout { ..small_layout, span: Bounds { low: 0, high: 15 } }
  expect decode_all([0xa5, 0x03, 0xa5, 0x03], layout) == [draft, draft]
}

// These bounds allow just one report, which takes no bytes.
const zero = Bounds { low: 0, high: 0 }
const empty_layout = Layout { ..small_layout, first_sequence: zero, start_tick: zero, span: zero }

fn empty_report() -> Draft {
  Draft { first_sequence: 0, start_tick: 0, span: 0, runs: [], deltas: [] }
}

test "a report of no bytes is read once, and nothing may follow it" {
  expect decode_all([], empty_layout) == [empty_report()]
  expect decode_all([0], empty_layout) fails :trailing_bytes
}

test "reports of no bytes each have a datagram, so that they can be counted" {
  drafts = List.filled(3, empty_report())
  expect encode_all(drafts, each(0, 1_200), empty_layout) == List.filled(3, List<u8>())
  expect encode_all(drafts, -1, empty_layout) fails LimitTooSmall { limit: -1, least: 0 }
}

const widest_layout = Layout {
  ..empty_layout,
  span: Bounds { low: 0, high: max_span },
  run_length: Bounds { low: 1, high: max_span },
  delta: zero,
}

fn all_received(span: Int) -> Draft {
  Draft { ..empty_report(), span, runs: [received(span)], deltas: List.filled(span, 0) }
}

fn counts_read(datagrams: [List<u8>], layout: Layout) -> List<Int> {
  datagrams.map(datagram => Int(decode_all(datagram, layout).size))
}

test "a datagram has at most a widest span of deltas that take no bits" {
  outage = Draft { ..empty_report(), span: max_span, runs: [lost(max_span)] }
  drafts = [all_received(max_span - 1), outage, all_received(1), all_received(1), all_received(1)]
  datagrams = encode_all(drafts, 1_200, widest_layout)
  expect counts_read(datagrams, widest_layout) == [3, 2]

  one_more = datagrams[0] + encoder.encode(all_received(1), widest_layout)
  expect decode_all(one_more, widest_layout) fails TooManyArrivals(refusal)
    and "{refusal}" == "the datagram has more than 1048576 arrivals"
}

test "deltas that take a bit are only limited by the bytes" {
  layout = Layout { ..widest_layout, delta: Bounds { low: 0, high: 1 } }
  datagrams = encode_all([all_received(max_span), all_received(1)], Int.max_value(), layout)
  expect counts_read(datagrams, layout) == [2]
}
