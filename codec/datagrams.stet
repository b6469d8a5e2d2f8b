// Lets reports share a datagram, which is their encodings back to back, with nothing added.

import ./cutting { LimitTooSmall }
import ./draft { Draft, Layout }
import ./refusal { Refusal }
import ./stream { Reader }
import ./wire { Malformed }

// ## Encoding

pub fn encode_all(drafts: [Draft], max_bytes: Int, layout: Layout) -> List<List<u8>>
    fails Refusal | LimitTooSmall {
  encodings = encode_each(drafts, layout)
  if encodings.map(bytes => bytes.size).max() is some(least) and max_bytes < least {
    fail LimitTooSmall { limit: max_bytes, least }
  }

  var datagrams = List<List<u8>>(), at = 0
  while at < drafts.size {
    decreases drafts.size - at

    (datagram, count) = fill(encodings[at..], max_bytes)
    datagrams.push(datagram)
    at += count
  }

  datagrams
}

fn encode_each(drafts: [Draft], layout: Layout) -> List<List<u8>> fails Refusal {
  var encodings = List<List<u8>>()
  for draft in drafts { encodings.push(wire.encode(draft, layout)) }
  encodings
}

// Returns the next datagram, and how many of these reports it takes. It always takes one.
fn fill(encodings: [List<u8>], max_bytes: Int) -> (List<u8>, Int) {
  require encodings.size >= 1

  var datagram = List<u8>()
  for i, bytes in encodings {
    // A reader couldn't count reports of no bytes, so they don't share.
    has_room = datagram.size + bytes.size <= max_bytes and not bytes.is_empty()
    if i > 0 and not has_room { return (datagram, i) }
    datagram.extend(bytes)
  }

  (datagram, encodings.size)
}

// ## Decoding

pub fn decode_all(datagram: [u8], layout: Layout) -> List<Draft> fails Refusal | Malformed {
  var reader = Reader.new(datagram), drafts = List<Draft>()
  loop {
    decreases reader.remaining()

    before = reader.remaining()
    drafts.push(wire.read_encoding(edit reader, layout))
    if reader.remaining() == 0 { return drafts }

    // If the bounds give a report no bytes, no number of them would reach the end.
    if reader.remaining() >= before { fail Malformed.trailing_bytes }
  }
}
