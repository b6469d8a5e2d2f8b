// Lets reports share a datagram, which is their encodings back to back, with nothing added.

import ./cutting { LimitTooSmall }
import ./draft { Draft, Layout, max_span }
import ./refusal { Refusal }
import ./stream { Reader }
import ./wire { Malformed }

// A datagram has more than `max_span` deltas that take no bits. Each uses memory, and the bytes
// don't limit their number, so a peer could otherwise use up all that there is.
pub data TooManyArrivals {}

TooManyArrivals is Shown {
  fn text(self) -> Text { "the datagram has more than {max_span} arrivals" }
}

// Returns how many of a report's deltas take no bits.
fn free_deltas(draft: Draft, layout: Layout) -> Int {
  if layout.delta.width() == 0 { draft.deltas.size } else { 0 }
}

// ## Encoding

pub fn encode_all(drafts: [Draft], max_bytes: Int, layout: Layout) -> List<List<u8>>
    fails Refusal | LimitTooSmall {
  encodings = encode_each(drafts, layout)
  if encodings.map(bytes => bytes.size).max() is some(least) and max_bytes < least {
    fail LimitTooSmall { limit: max_bytes, least }
  }

  var datagrams = List<List<u8>>(), at = 0
  while at < drafts.size {
    decreases drafts.size - at

    (datagram, count) = fill(drafts[at..], encodings[at..], max_bytes, layout)
    datagrams.push(datagram)
    at += count
  }

  datagrams
}

fn encode_each(drafts: [Draft], layout: Layout) -> List<List<u8>> fails Refusal {
  var encodings = List<List<u8>>()
  for draft in drafts { encodings.push(wire.encode(draft, layout)) }
  encodings
}

// Returns the next datagram, and how many of these reports it takes. It always takes one.
fn fill(drafts: [Draft], encodings: [List<u8>], max_bytes: Int, layout: Layout) -> (List<u8>, Int) {
  require drafts.size == encodings.size, drafts.size >= 1

  var datagram = List<u8>(), free_count = 0
  for i, bytes in encodings {
    free_count += free_deltas(drafts[i], layout)

    // A reader couldn't count reports of no bytes, so they don't share.
    may_share = not bytes.is_empty() and free_count <= max_span
    if i > 0 and (not may_share or datagram.size + bytes.size > max_bytes) { return (datagram, i) }
    datagram.extend(bytes)
  }

  (datagram, drafts.size)
}

// ## Decoding

pub fn decode_all(datagram: [u8], layout: Layout) -> List<Draft>
    fails Refusal | Malformed | TooManyArrivals {
  var reader = Reader.new(datagram), drafts = List<Draft>(), free_count = 0
  loop {
    decreases reader.remaining()

    before = reader.remaining()
    draft = wire.read_encoding(edit reader, layout)
    free_count += free_deltas(draft, layout)
    if free_count > max_span { fail TooManyArrivals {} }
    drafts.push(draft)
    if reader.remaining() == 0 { return drafts }

    // If the bounds give a report no bytes, no number of them would reach the end.
    if reader.remaining() >= before { fail Malformed.trailing_bytes }
  }
}
