// Lets reports share a datagram, which is their encodings back to back, with nothing added.

part proofs/datagrams

import ./cutting { LimitTooSmall }
import ./draft { Draft, Layout, max_span }
import ./refusal { Refusal }
import ./stream { Reader, byte_bits }
import ./wire { Malformed, bits_deserve, encoding_bits, takes_no_bytes }

// A datagram has more than `max_span` deltas that take no bits. Each uses memory, and the bytes
// don't limit their number, so a peer could otherwise use up all that there is.
pub data TooManyArrivals {}

TooManyArrivals is Shown {
  fn text(self) -> Text { "the datagram has more than {max_span} arrivals" }
}

// Returns how many of a report's deltas take no bits.
fn free_deltas(draft: Draft, layout: Layout) -> Int {
  if layout.delta.width() == 0 { draft.deltas.size } else { 0 }
}

// ## The format

spec fn joined_bits(drafts: [Draft], layout: Layout) -> List<Int> {
  drafts.flat_map(draft => encoding_bits(draft, layout))
}

pub spec fn are_valid(drafts: [Draft], layout: Layout) -> Bool {
  every draft in drafts { draft.is_valid(layout) }
}

spec fn free_deltas_in(drafts: [Draft], layout: Layout) -> Int {
  if layout.delta.width() == 0 { drafts.sum(draft => draft.deltas.size) } else { 0 }
}

// Whether a reader can count these reports, and hold them. Under most bounds, it always can.
spec fn may_share(drafts: [Draft], layout: Layout) -> Bool {
  (drafts.size <= 1 or not takes_no_bytes(layout)) and free_deltas_in(drafts, layout) <= max_span
}

// Whether the bytes are a datagram of just these reports.
pub spec fn is_datagram(bytes: [u8], drafts: [Draft], layout: Layout) -> Bool {
  drafts.size >= 1
    and are_valid(drafts, layout)
    and may_share(drafts, layout)
    and byte_bits(bytes) == joined_bits(drafts, layout)
}

// Whether the bytes start with these whole reports.
spec fn starts_with_reports(bytes: [u8], drafts: [Draft], layout: Layout) -> Bool {
  are_valid(drafts, layout) and joined_bits(drafts, layout).is_prefix_of(byte_bits(bytes))
}

// Whether the refusal is true of what follows some whole reports.
pub spec fn datagram_deserves(bytes: [u8], refusal: Refusal, layout: Layout) -> Bool {
  any earlier: List<Draft> {
    starts_with_reports(bytes, earlier, layout)
      and bits_deserve(byte_bits(bytes)[joined_bits(earlier, layout).size..], refusal, layout)
  }
}

// Whether the bytes start with whole reports that have too many deltas of no bits.
pub spec fn has_too_many(bytes: [u8], layout: Layout) -> Bool {
  any drafts: List<Draft> {
    starts_with_reports(bytes, drafts, layout) and free_deltas_in(drafts, layout) > max_span
  }
}

// ## Encoding

pub fn encode_all(drafts: [Draft], max_bytes: Int, layout: Layout) -> List<List<u8>>
    fails Refusal | LimitTooSmall {
  encodings = encode_each(drafts, layout)
  if encodings.map(bytes => bytes.size).max() is some(least) and max_bytes < least {
    fail LimitTooSmall { limit: max_bytes, least }
  }

  var datagrams = List<List<u8>>(), at = 0
  while at < drafts.size {
    decreases drafts.size - at

    (datagram, count) = fill(drafts[at..], encodings[at..], max_bytes, layout)
    datagrams.push(datagram)
    at += count
  }

  datagrams
}

fn encode_each(drafts: [Draft], layout: Layout) -> List<List<u8>> fails Refusal {
  var encodings = List<List<u8>>()
  for draft in drafts { encodings.push(wire.encode(draft, layout)) }
  encodings
}

// Returns the next datagram, and how many of these reports it takes. It always takes one.
fn fill(drafts: [Draft], encodings: [List<u8>], max_bytes: Int, layout: Layout) -> (List<u8>, Int) {
  require drafts.size == encodings.size, drafts.size >= 1

  var datagram = List<u8>(), free_count = 0
  for i, bytes in encodings {
    free_count += free_deltas(drafts[i], layout)

    // A reader couldn't count reports of no bytes, so they don't share.
    may_share = not bytes.is_empty() and free_count <= max_span
    if i > 0 and (not may_share or datagram.size + bytes.size > max_bytes) { return (datagram, i) }
    datagram.extend(bytes)
  }

  (datagram, drafts.size)
}

// ## Decoding

pub fn decode_all(datagram: [u8], layout: Layout) -> List<Draft>
    fails Refusal | Malformed | TooManyArrivals {
  claim never panics
  claim terminates

  // It accepts a datagram of valid reports, and nothing else.
  claim if succeeds { is_datagram(datagram, result, layout) }
  claim every sent: List<Draft> {
    if is_datagram(datagram, sent, layout) { succeeds and result == sent }
  }

  // A peer can't make it hold much more than it sent.
  claim if succeeds {
    result.sum(draft => draft.runs.size + draft.deltas.size) <= 8 * datagram.size + max_span
  }

  claim if fails Refusal(refusal) { datagram_deserves(datagram, refusal, layout) }
  claim if fails TooManyArrivals(_) { has_too_many(datagram, layout) }

  var reader = Reader.new(datagram), drafts = List<Draft>(), free_count = 0
  loop {
    decreases reader.remaining()

    invariant are_valid(drafts, layout) and reader.rest().size % 8 == 0
    invariant byte_bits(datagram) == joined_bits(drafts, layout) + reader.rest()
    invariant free_count == free_deltas_in(drafts, layout) and 0 <= free_count <= max_span
    invariant drafts.is_empty() or not takes_no_bytes(layout)
    invariant drafts.sum(draft => draft.runs.size + draft.deltas.size)
      <= joined_bits(drafts, layout).size + free_count
    invariant every sent: List<Draft> {
      if is_datagram(datagram, sent, layout) {
        drafts.is_prefix_of(sent) and drafts.size < sent.size
      }
    }

    before = reader.remaining()
    proof next_report_comes_next(datagram, drafts, reader.rest(), layout)
    draft = wire.read_encoding(edit reader, layout)
    proof wire.sizes_of_a_report(draft, layout)
    free_count += free_deltas(draft, layout)
    drafts.push(draft)
    proof next_report_comes_next(datagram, drafts, reader.rest(), layout)
    if free_count > max_span { fail TooManyArrivals {} }
    if reader.remaining() == 0 { return drafts }

    // If the bounds give a report no bytes, no number of them would reach the end.
    if reader.remaining() >= before { fail Malformed.trailing_bytes }
  }
}
