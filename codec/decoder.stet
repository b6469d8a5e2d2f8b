// Reads one report, in the format that wire.stet describes.

part proofs/decoder

import ./blame {
  bits_deserve, blame_delta, blame_first_sequence, blame_runs, blame_span, blame_start_tick,
  breaks_range, breaks_runs,
}
import ./bounds { Bounds, Width }
import ./draft { Draft, Layout, Run, count_arrivals, max_span, packets_in, runs_are_within }
import ./refusal { Field, Refusal, in_range }
import ./stream {
  Reader, bits_determine_code, byte_bits, code_bits, is_padding, only_zero_has_zero_bits,
}
import ./wire {
  deltas_bits, encoding_bits, is_encoding, number_bits, report_bits, run_bits, runs_bits,
}

// The bytes aren't one whole report. Spare bytes and padding that isn't zero are refused, since
// they suggest a peer with other bounds, whose numbers would be misread.
pub type Malformed = truncated | trailing_bytes | nonzero_padding

Malformed is Shown {
  fn text(self) -> Text {
    match self {
      :truncated => "the bytes end before the report does"
      :trailing_bytes => "there are more bytes after the report"
      :nonzero_padding => "the bits after the report aren't zeros"
    }
  }
}

// Reads bytes that have to be one report, and nothing more.
pub fn decode(bytes: [u8], layout: Layout) -> Draft fails Refusal | Malformed {
  claim never panics
  claim terminates

  // It accepts the encoding of a valid report, and nothing else.
  claim if succeeds {
    result.is_valid(layout) and is_encoding(bytes, result, layout)
  }

  claim every sent: Draft {
    if sent.is_valid(layout) and is_encoding(bytes, sent, layout) { succeeds and result == sent }
  }

  // A delta may take no bits, so it's the span that limits the lists, and not the bytes.
  claim if succeeds { max(result.runs.size, result.deltas.size) <= result.span }

  claim if fails Refusal(refusal) { bits_deserve(byte_bits(bytes), refusal, layout) }

  var reader = Reader.new(bytes)
  draft = read_report(edit reader, layout)

  // Spare bytes are named ahead of bad padding, so this can't call `read_encoding` and check after.
  // If whole bytes are left, the bits after the report may not be padding at all.
  if reader.remaining() >= 8 { fail Malformed.trailing_bytes }
  read_padding(edit reader)
  draft
}

// Reads one of a datagram's reports, and the zeros after it. Any bytes that follow are the next
// report's, so unlike `decode`, it leaves them and goes straight on to the padding.
pub fn read_encoding(edit reader: Reader, layout: Layout) -> Draft fails Refusal | Malformed {
  spec bits = (old reader).rest()

  claim if succeeds { result.is_valid(layout) and result.deltas.size <= max_span }
  claim if succeeds and bits.size % 8 == 0 { bits == encoding_bits(result, layout) + reader.rest() }
  claim every sent: Draft {
    if bits.size % 8 == 0
        and sent.is_valid(layout)
        and encoding_bits(sent, layout).is_prefix_of(bits) {
      succeeds and result == sent
    }
  }

  claim if fails Refusal(refusal) { bits_deserve(bits, refusal, layout) }

  draft = read_report(edit reader, layout)
  read_padding(edit reader)
  draft
}

// ## Readers
// Each reader makes two claims. What it returns is what the bits that it passed stand for, and if
// the bits of a valid value come next, it returns that value.

fn read_report(edit reader: Reader, layout: Layout) -> Draft {
  claim if succeeds {
    result.is_valid(layout) and (old reader).rest() == report_bits(result, layout) + reader.rest()
  }

  claim every sent: Draft {
    if sent.is_valid(layout) and report_bits(sent, layout).is_prefix_of((old reader).rest()) {
      succeeds and result == sent
    }
  }

  claim if succeeds { max(result.runs.size, result.deltas.size) <= result.span }
  claim if fails Refusal(refusal) { bits_deserve((old reader).rest(), refusal, layout) }

  spec bits = reader.rest()

  proof blame_first_sequence(bits, layout)
  first_sequence = read_number(edit reader, layout.first_sequence, :first_sequence)
  proof blame_start_tick(bits, reader.rest(), layout, first_sequence)
  start_tick = read_number(edit reader, layout.start_tick, :start_tick)
  proof blame_span(bits, reader.rest(), layout, first_sequence, start_tick)
  span = read_number(edit reader, layout.span, :span)
  spec header = Draft { first_sequence, start_tick, span, runs: [], deltas: [] }
  proof blame_runs(bits, reader.rest(), layout, header)
  runs = read_runs(edit reader, span, layout.run_length)
  arrival_count = count_arrivals(runs, span)
  proof blame_delta(bits, reader.rest(), layout, Draft { ..header, runs })
  deltas = read_deltas(edit reader, arrival_count, layout.delta)
  Draft { first_sequence, start_tick, span, runs, deltas }
}

fn read_code(edit reader: Reader, width: Width) -> u64 {
  claim if succeeds {
    result < 1 << width and (old reader).rest() == code_bits(result, width) + reader.rest()
  }

  claim every sent: u64 {
    if sent < 1 << width and code_bits(sent, width).is_prefix_of((old reader).rest()) {
      succeeds and result == sent
    }
  }

  code = reader.next(width) else fail Malformed.truncated
  proof pow2_is_shift(width)
  prove every sent: u64 {
    if sent < 1 << width and code_bits(sent, width) == code_bits(code, width) { sent == code }
  } by {
    bits_determine_code(sent, code, width)
  }

  code
}

fn read_number(edit reader: Reader, bounds: Bounds, field: Field) -> Int {
  claim if succeeds { result >= bounds.low }  // See read_run.
  claim if succeeds {
    bounds.has(result) and (old reader).rest() == number_bits(result, bounds) + reader.rest()
  }

  claim every sent: Int {
    if bounds.has(sent) and number_bits(sent, bounds).is_prefix_of((old reader).rest()) {
      succeeds and result == sent
    }
  }

  claim if fails Refusal(refusal) {
    refusal.field == field and breaks_range((old reader).rest(), [], refusal.rule, bounds)
  }

  in_range(bounds.from_code(read_code(edit reader, bounds.width())), bounds, field)
}

fn read_run(edit reader: Reader, bounds: Bounds, index: Size) -> Run<Int> {
  // This follows from the next claim. But `stet add` only uses short claims, and needs this one and
  // read_number's to see that the loop in read_runs ends.
  claim if succeeds { result.length >= bounds.low }
  claim if succeeds {
    bounds.has(result.length) and (old reader).rest() == run_bits(result, bounds) + reader.rest()
  }

  claim every sent: Run<Int> {
    if bounds.has(sent.length) and run_bits(sent, bounds).is_prefix_of((old reader).rest()) {
      succeeds and result == sent
    }
  }

  claim if fails Refusal(refusal) {
    refusal.field == :run_length(index)
      and (old reader).rest().size >= 1
      and breaks_range((old reader).rest()[1..], [], refusal.rule, bounds)
  }

  is_received = read_code(edit reader, 1) == 1
  Run { is_received, length: read_number(edit reader, bounds, :run_length(index)) }
}

// Reads runs until they cover the span. The last one may overshoot it.
fn read_runs(edit reader: Reader, span: Int, bounds: Bounds) -> List<Run<Int>> {
  require span >= 0, bounds.low == 1
  claim if succeeds {
    runs_are_within(result, bounds)
      and (old reader).rest() == runs_bits(result, bounds) + reader.rest()
  }

  claim every sent: List<Run<Int>> {
    if runs_are_within(sent, bounds)
        and packets_in(sent) == span
        and runs_bits(sent, bounds).is_prefix_of((old reader).rest()) {
      succeeds and result == sent
    }
  }

  claim if succeeds { result.size <= span <= packets_in(result) }
  claim if succeeds and result.last() is some(last) { packets_in(result) - last.length < span }
  claim if fails Refusal(refusal) {
    refusal.field is :run_length(_) and any before: List<Run<Int>> {
      runs_are_within(before, bounds)
        and breaks_runs((old reader).rest(), before, refusal, span, bounds)
    }
  }

  var runs = List<Run<Int>>(), uncovered = span
  while uncovered > 0 {
    decreases uncovered

    invariant runs_are_within(runs, bounds) and uncovered == span - packets_in(runs)
    invariant (old reader).rest() == runs_bits(runs, bounds) + reader.rest()
    invariant every sent: List<Run<Int>> {
      if runs_are_within(sent, bounds)
          and packets_in(sent) == span
          and runs_bits(sent, bounds).is_prefix_of((old reader).rest()) {
        runs.is_prefix_of(sent)
      }
    }

    proof next_run_comes_next(runs, reader.rest(), bounds)
    run = read_run(edit reader, bounds, runs.size)
    uncovered -= run.length
    runs.push(run)
  }

  proof next_run_comes_next(runs, reader.rest(), bounds)
  runs
}

fn read_deltas(edit reader: Reader, count: Int, bounds: Bounds) -> List<Int> {
  require count >= 0
  claim if succeeds {
    result.size == count
      and result.all(delta => bounds.has(delta))
      and (old reader).rest() == deltas_bits(result, bounds) + reader.rest()
  }

  claim every sent: List<Int> {
    if sent.size == count
        and sent.all(delta => bounds.has(delta))
        and deltas_bits(sent, bounds).is_prefix_of((old reader).rest()) {
      succeeds and result == sent
    }
  }

  claim if fails Refusal(refusal) {
    refusal.field is :delta(i) and i < count and any before: List<Int> {
      before.size == i
        and before.all(delta => bounds.has(delta))
        and breaks_range((old reader).rest(), deltas_bits(before, bounds), refusal.rule, bounds)
    }
  }

  // The count comes from the network, so no room is reserved for deltas that may not be there.
  var deltas = List<Int>()
  for i in 0..count {
    invariant (old reader).rest() == deltas_bits(deltas, bounds) + reader.rest()
    invariant every sent: List<Int> {
      if sent.size == count
          and sent.all(delta => bounds.has(delta))
          and deltas_bits(sent, bounds).is_prefix_of((old reader).rest()) {
        deltas == sent[..i]
      }
    }

    deltas.push(read_number(edit reader, bounds, :delta(deltas.size)))
  }

  deltas
}

// Reads to the end of the byte.
fn read_padding(edit reader: Reader) {
  spec rest = (old reader).rest()

  claim succeeds == is_padding(rest[..rest.size % 8])
  claim if succeeds { reader.rest() == rest[rest.size % 8..] }

  width = reader.remaining() % 8
  code = read_code(edit reader, width)
  proof only_zero_has_zero_bits(code, width)
  if code != 0 { fail Malformed.nonzero_padding }
}
