// Lets reports share a datagram, which is their encodings back to back, with nothing added.

import ./draft { Draft, Layout }
import ./refusal { Refusal }
import ./stream { Reader }
import ./wire { Malformed }

// ## Decoding

pub fn decode_all(datagram: [u8], layout: Layout) -> List<Draft> fails Refusal | Malformed {
  var reader = Reader.new(datagram), drafts = List<Draft>()
  loop {
    decreases reader.remaining()

    before = reader.remaining()
    drafts.push(wire.read_encoding(edit reader, layout))
    if reader.remaining() == 0 { return drafts }

    // If the bounds give a report no bytes, no number of them would reach the end.
    if reader.remaining() >= before { fail Malformed.trailing_bytes }
  }
}
