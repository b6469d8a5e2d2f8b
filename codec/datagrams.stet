// Lets reports share a datagram, which is their encodings back to back, with nothing added.

part proofs/datagrams

import ./blame { bits_deserve }
import ./decoder { Malformed, read_encoding }
import ./draft { Draft, Layout, max_span }
import ./encoder
import ./refusal { Refusal }
import ./sizes { LimitTooSmall, size_of, sizes_of_a_report, takes_no_bytes }
import ./stream { Reader, byte_bits, bytes_join }
import ./wire { encoding_bits, is_encoding }

// The most deltas that take no bits that a datagram may have. Each uses memory, and the bytes don't
// limit their number, so a peer could otherwise use up all that there is. It can't be less than
// `max_span`, or some valid report would fit in no datagram.
const max_zero_width_deltas = max_span

// A datagram has more than `max_zero_width_deltas`.
pub data TooManyArrivals {}

TooManyArrivals is Shown {
  fn text(self) -> Text {
    "the datagram has more than {max_zero_width_deltas} arrivals"
  }
}

// Returns how many of a report's deltas take no bits.
fn zero_width_deltas(draft: Draft, layout: Layout) -> Int {
  if layout.delta.width() == 0 { draft.deltas.size } else { 0 }
}

// ## The format

spec fn joined_bits(drafts: [Draft], layout: Layout) -> List<Int> {
  drafts.flat_map(draft => encoding_bits(draft, layout))
}

pub spec fn are_valid(drafts: [Draft], layout: Layout) -> Bool {
  every draft in drafts { draft.is_valid(layout) }
}

spec fn zero_width_deltas_in(drafts: [Draft], layout: Layout) -> Int {
  if layout.delta.width() == 0 { drafts.sum(draft => draft.deltas.size) } else { 0 }
}

// Whether a reader can count these reports, and hold them. Under most bounds, it always can.
spec fn may_share(drafts: [Draft], layout: Layout) -> Bool {
  (drafts.size <= 1 or not takes_no_bytes(layout))
    and zero_width_deltas_in(drafts, layout) <= max_zero_width_deltas
}

// Whether the bytes are a datagram of just these reports.
pub spec fn is_datagram(bytes: [u8], drafts: [Draft], layout: Layout) -> Bool {
  drafts.size >= 1
    and are_valid(drafts, layout)
    and may_share(drafts, layout)
    and byte_bits(bytes) == joined_bits(drafts, layout)
}

// ## Where a datagram ends

// Whether the datagram has the first `count` of these reports, and couldn't take the next.
spec fn is_filled(
  bytes: [u8],
  count: Int,
  drafts: [Draft],
  max_bytes: Int,
  layout: Layout,
) -> Bool {
  opaque

  1 <= count <= drafts.size
    and is_datagram(bytes, drafts[..count], layout)
    and bytes.size <= max_bytes
    and (count == drafts.size
      or bytes.size + size_of(drafts[count], layout) > max_bytes
      or not may_share(drafts[..=count], layout))
}

// Whether each datagram has its count of reports, from just where the one before it ends.
pub spec fn are_first_datagrams(
  datagrams: [List<u8>],
  counts: [Int],
  drafts: [Draft],
  max_bytes: Int,
  layout: Layout,
) -> Bool {
  counts.size == datagrams.size and every i, bytes in datagrams {
    at = counts[..i].sum()
    0 <= at <= drafts.size and is_filled(bytes, counts[i], drafts[at..], max_bytes, layout)
  }
}

// Whether these datagrams have every report, in order.
pub spec fn are_all_datagrams(
  datagrams: [List<u8>],
  drafts: [Draft],
  max_bytes: Int,
  layout: Layout,
) -> Bool {
  any counts: List<Int> {
    are_first_datagrams(datagrams, counts, drafts, max_bytes, layout)
      and counts.sum() == drafts.size
  }
}

// ## When a call deserves a refusal

// Whether the refusal is the one for the first report that breaks a rule.
pub spec fn reports_deserve(drafts: [Draft], refusal: Refusal, layout: Layout) -> Bool {
  any i in 0..drafts.size {
    are_valid(drafts[..i], layout)
      and not drafts[i].is_valid(layout)
      and drafts[i].deserves_first(refusal, layout)
  }
}

pub spec fn each_fits(drafts: [Draft], max_bytes: Int, layout: Layout) -> Bool {
  every draft in drafts { size_of(draft, layout) <= max_bytes }
}

pub spec fn is_least_limit(least: Int, drafts: [Draft], layout: Layout) -> Bool {
  each_fits(drafts, least, layout) and not each_fits(drafts, least - 1, layout)
}

// Whether the bytes start with these whole reports.
spec fn starts_with_reports(bytes: [u8], drafts: [Draft], layout: Layout) -> Bool {
  are_valid(drafts, layout) and joined_bits(drafts, layout).is_prefix_of(byte_bits(bytes))
}

// Whether the refusal is true of what follows some whole reports.
pub spec fn datagram_deserves(bytes: [u8], refusal: Refusal, layout: Layout) -> Bool {
  any earlier: List<Draft> {
    starts_with_reports(bytes, earlier, layout)
      and bits_deserve(byte_bits(bytes)[joined_bits(earlier, layout).size..], refusal, layout)
  }
}

// Whether the bytes start with whole reports that have too many deltas of no bits.
pub spec fn has_too_many(bytes: [u8], layout: Layout) -> Bool {
  any drafts: List<Draft> {
    starts_with_reports(bytes, drafts, layout)
      and zero_width_deltas_in(drafts, layout) > max_zero_width_deltas
  }
}

// ## Encoding

pub fn encode_all(drafts: [Draft], max_bytes: Int, layout: Layout) -> List<List<u8>>
    fails Refusal | LimitTooSmall {
  claim never panics
  claim terminates
  claim succeeds == (are_valid(drafts, layout) and each_fits(drafts, max_bytes, layout))
  claim (fails Refusal) == not are_valid(drafts, layout)
  claim if fails Refusal(refusal) { reports_deserve(drafts, refusal, layout) }
  claim if fails LimitTooSmall(refusal) {
    refusal.limit == max_bytes and is_least_limit(refusal.least, drafts, layout)
  }

  claim if succeeds { are_all_datagrams(result, drafts, max_bytes, layout) }

  encodings = encode_each(drafts, layout)
  if encodings.map(bytes => bytes.size).max() is some(least) and max_bytes < least {
    fail LimitTooSmall { limit: max_bytes, least }
  }

  var datagrams = List<List<u8>>(), at = 0
  spec var counts = List<Int>()
  while at < drafts.size {
    decreases drafts.size - at

    invariant 0 <= at <= drafts.size and at == counts.sum() and datagrams.size <= at
    invariant are_first_datagrams(datagrams, counts, drafts, max_bytes, layout)

    (datagram, count) = fill(drafts[at..], encodings[at..], max_bytes, layout)
    datagrams.push(datagram)
    spec counts = counts + [count]
    at += count
  }

  datagrams
}

spec fn are_encodings(encodings: [List<u8>], drafts: [Draft], layout: Layout) -> Bool {
  encodings.size == drafts.size and every i, draft in drafts {
    draft.is_valid(layout)
      and is_encoding(encodings[i], draft, layout)
      and encodings[i].size == size_of(draft, layout)
  }
}

fn encode_each(drafts: [Draft], layout: Layout) -> List<List<u8>> fails Refusal {
  claim if succeeds { result.size == drafts.size }
  claim if succeeds { are_encodings(result, drafts, layout) }
  claim if fails refusal { reports_deserve(drafts, refusal, layout) }

  var encodings = List<List<u8>>()
  for i, draft in drafts {
    invariant are_encodings(encodings, drafts[..i], layout)

    encodings.push(encoder.encode(draft, layout))
  }

  encodings
}

// Returns the next datagram, and how many of these reports it takes. It always takes one.
fn fill(drafts: [Draft], encodings: [List<u8>], max_bytes: Int, layout: Layout) -> (List<u8>, Int) {
  require drafts.size == encodings.size, drafts.size >= 1

  spec is_ready = are_encodings(encodings, drafts, layout) and each_fits(drafts, max_bytes, layout)

  // This is short, so that `stet add` can see that the packing ends.
  claim 1 <= result.1 <= drafts.size
  claim if is_ready { is_filled(result.0, result.1, drafts, max_bytes, layout) }

  var datagram = List<u8>(), zero_width_count = 0
  for i, bytes in encodings {
    invariant zero_width_count == zero_width_deltas_in(drafts[..i], layout)
    invariant if is_ready { byte_bits(datagram) == joined_bits(drafts[..i], layout) }
    invariant if is_ready and i > 0 {
      may_share(drafts[..i], layout) and datagram.size <= max_bytes
    }

    proof if is_ready { sizes_of_a_report(drafts[i], layout) }
    zero_width_count += zero_width_deltas(drafts[i], layout)

    // A reader couldn't count reports of no bytes, so they don't share.
    may_join = not bytes.is_empty() and zero_width_count <= max_zero_width_deltas
    if i > 0 and (not may_join or datagram.size + bytes.size > max_bytes) { return (datagram, i) }
    proof bytes_join(datagram, bytes)
    datagram.extend(bytes)
  }

  (datagram, drafts.size)
}

// ## Decoding

pub fn decode_all(datagram: [u8], layout: Layout) -> List<Draft>
    fails Refusal | Malformed | TooManyArrivals {
  claim never panics
  claim terminates

  // It accepts a datagram of valid reports, and nothing else.
  claim if succeeds { is_datagram(datagram, result, layout) }
  claim every sent: List<Draft> {
    if is_datagram(datagram, sent, layout) { succeeds and result == sent }
  }

  // A peer can't make it hold much more than it sent.
  claim if succeeds {
    result.sum(draft => draft.runs.size + draft.deltas.size)
      <= 8 * datagram.size + max_zero_width_deltas
  }

  claim if fails Refusal(refusal) { datagram_deserves(datagram, refusal, layout) }
  claim if fails TooManyArrivals(_) { has_too_many(datagram, layout) }

  var reader = Reader.new(datagram), drafts = List<Draft>(), zero_width_count = 0
  loop {
    decreases reader.remaining()

    invariant are_valid(drafts, layout) and reader.rest().size % 8 == 0
    invariant byte_bits(datagram) == joined_bits(drafts, layout) + reader.rest()
    invariant zero_width_count == zero_width_deltas_in(drafts, layout)
      and 0 <= zero_width_count <= max_zero_width_deltas
    invariant drafts.is_empty() or not takes_no_bytes(layout)
    invariant drafts.sum(draft => draft.runs.size + draft.deltas.size)
      <= joined_bits(drafts, layout).size + zero_width_count
    invariant every sent: List<Draft> {
      if is_datagram(datagram, sent, layout) {
        drafts.is_prefix_of(sent) and drafts.size < sent.size
      }
    }

    before = reader.remaining()
    proof next_report_comes_next(datagram, drafts, reader.rest(), layout)
    draft = read_encoding(edit reader, layout)
    proof sizes_of_a_report(draft, layout)
    zero_width_count += zero_width_deltas(draft, layout)
    drafts.push(draft)
    proof next_report_comes_next(datagram, drafts, reader.rest(), layout)
    if zero_width_count > max_zero_width_deltas { fail TooManyArrivals {} }
    if reader.remaining() == 0 { return drafts }

    // If the bounds give a report no bytes, no number of them would reach the end.
    if reader.remaining() >= before { fail Malformed.trailing_bytes }
  }
}
