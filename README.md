# arrivals
A Stet package for the feedback that congestion control needs: which packets arrived, and how far apart. Stretches of received or lost packets travel as runs, and arrival times as short deltas. You declare the report's bounds, and each field takes just the bits that its range needs.

Add it to your project with `stet add PATH media/arrivals`, where PATH is this folder.

```stet
import media/arrivals { Arrivals, Run }

type Tick = Int where 0 <= it < 1 << 24       // 24 bits
type Span = Int where 1 <= it <= 1_000        // 10 bits
type RunLength = Int where 1 <= it <= 128     // 7 bits
type DeltaTicks = Int where -16 <= it <= 239  // 8 bits

data Feedback {
  first_sequence: u16,
  start_tick: Tick,
  span: Span,
  runs: List<Run<RunLength>>,
  deltas: List<DeltaTicks>,
}

fn main() {
  report_on_any_arrivals()
  report_within_bounds()
}

fn report_on_any_arrivals() {
  // These numbers are too big for their fields, and the gap is too long for a delta.
  ticks: List<Int?> = [50_331_640, none, 50_332_000]
  seen = Arrivals { first_sequence: 131_070, start_tick: 50_331_000, ticks }

  // The receiver makes two reports, which share one datagram of at most 1,200 bytes.
  reports = arrivals.summarize_all<Feedback>(seen, max_bytes: 1_200)
  for datagram in arrivals.encode_all(reports, max_bytes: 1_200) {
    Console.print("a datagram of {datagram.size} bytes")

    // The sender reads it. The second report prints "packet 131072 arrived at 50332000".
    for report in arrivals.decode_all<Feedback>(datagram) {
      told = arrivals.expand_near(report, sequence_hint: 131_100, tick_hint: 50_000_000)
      for i, arrival in told.ticks {
        outcome = if arrival is some(tick) { "arrived at {tick}" } else { "was lost" }
        Console.print("packet {told.first_sequence + i} {outcome}")
      }
    }
  }
}

fn report_within_bounds() {
  // Packets 700 to 704, of which two were lost. The receiver sends 13 bytes.
  ticks: List<Int?> = [5_000, 5_020, none, none, 5_080]
  seen = Arrivals { first_sequence: 700, start_tick: 5_000, ticks }
  bytes = arrivals.encode(arrivals.summarize<Feedback>(seen))

  // The sender gets the same arrivals back.
  told = arrivals.expand(arrivals.decode<Feedback>(bytes))
  Console.print("{bytes.size} bytes, exact: {told == seen}")

  // This prints "deltas[0] must be from -16 to 239, but is 800".
  late = Arrivals { ..seen, ticks: [5_800] }
  _ = arrivals.summarize<Feedback>(late) catch refusal { Console.print("{refusal}") }
}
```

demo/main.stet is a longer program.

| Call | What it does |
|-|-|
| `summarize_all<Feedback>(seen, max_bytes)` | Turns any arrivals, in full numbers, into as many of your records as it takes. |
| `encode_all(reports, max_bytes)` | Returns datagrams, each with as many of the reports as fit. |
| `decode_all<Feedback>(datagram)` | Returns one datagram's reports. It fails with `Malformed` unless the bytes are whole reports. |
| `expand_near(report, sequence_hint, tick_hint)` | Turns one of those reports back into arrival times, in full numbers. |
| `summarize<Feedback>(seen)` | Turns arrival times that fit your bounds into one record. A stretch that's too long for one run becomes several. |
| `from_draft<Feedback>(draft)` | Turns plain numbers into your record, if you work out the runs and deltas yourself. |
| `encode(report)` | Returns one report's bytes. |
| `decode<Feedback>(bytes)` | Returns the record. It fails with `Malformed` unless the bytes are one whole report. |
| `expand(report)` | Turns your record back into arrival times. |
| `layout_of<Feedback>()` | Returns each field's bounds, which have a `width()` in bits. |

All but the last fail with a `Refusal { field, rule }` if the report breaks a rule. Use `summarize_all`, `summarize` or `from_draft` for numbers that may be out of range, since Stet panics if you put one straight into a bounded field.

## Reporting on any arrivals
`summarize_all` takes any number of packets, whose sequence numbers and ticks needn't be within your bounds. It returns reports in order of sequence, and none if there are no packets. Its time grows in step with the number of packets.
- A report ends only where the next packet would need a delta out of range, pass `span`'s upper bound, or make the encoding longer than `max_bytes`.
- A report's first delta is the allowed one nearest to zero, and its full start tick is its first arrival's tick minus that delta. If none of its packets arrived, it's the tick of the nearest earlier one that did, or else the `start_tick` that you gave.
- The first sequence number and the start tick are wrapped. A field's *cycle* is how many values it has, and a number is moved by whole cycles until it's in range.

It fails with `LimitTooSmall { limit, least }` if a report of one packet that arrived wouldn't fit, whatever the arrivals. If a report would break `span`'s bounds, the whole call is refused, and no other cut is tried. So let `span` start at 0 or 1. Both calls also refuse a full sequence number or tick that an Int can't hold.

### The sender's hints
`expand_near` needs no other report, so feedback may be lost or reordered. It takes the first sequence number and the start tick that are nearest the hints and wrap to the report's, or the larger of two.

**Each hint has to be less than half a cycle from the report's full number.** With the bounds above, that's at most 32,767 packets from its first sequence number, and 8,388,607 ticks from its start tick. A hint that's further off gives numbers that are wrong by whole cycles, with no error.
- For `sequence_hint`, give the sequence number of the last packet that you sent.
- For `tick_hint`, give your estimate of the receiver's clock. **If you don't know that clock,** give any number, such as 0, until a report tells you of an arrival. From then on, give the latest arrival tick that you've been told, plus the ticks that have passed since on your own clock. Every tick is then off by the same whole number of cycles, so the time between any two arrivals is exact. Don't keep giving 0, or the ticks will jump by a cycle each time that the field wraps around.

## Sending reports in datagrams
`encode_all` keeps the reports in the order given, and they needn't be neighbors in sequence. A datagram takes reports until the next one would make it longer than `max_bytes`. No reports give no datagrams.

It refuses the first report that breaks a rule, as `encode` does. Otherwise, if a report is too long by itself, it fails with `LimitTooSmall { limit, least }`, where `least` is the longest report's size. That can't happen if you gave `summarize_all` the same limit.

`decode_all` reads reports until the bytes end, and expects at least one. If any is damaged or cut short, it refuses the whole datagram, in `decode`'s words for the first such report. A datagram that's cut just between two reports reads as the ones before the cut.

Two kinds of bounds end a datagram early:
- **If a delta has just one possible value,** it takes no bits, and a few bytes could use up the sender's memory. So a datagram then has at most 1,048,576 arrivals. `encode_all` begins another before it would pass that, and `decode_all` refuses more with `TooManyArrivals`.
- **If a report takes no bytes,** since the first three fields have one value each and the span's is 0, each report has an empty datagram of its own.

## Declaring a report
The record has these five fields, in any order. Each number is an integer type with both bounds, from its `where`, the record's `where` or a small type such as `u16`. A missing bound, a condition that isn't a range, or a range with values that an Int can't hold stops the build.

Write each range with `<` or `<=`, and put commas between ranges. A bound can use numbers, constants and arithmetic, but can't call a function. So write `it < 1 << 63`, and not `it <= Int.max_value()`.

| Field | What it holds |
|-|-|
| `first_sequence` | The sequence number of the first packet. The rest follow in order. `summarize_all` wraps it, and `summarize` leaves that to you. |
| `start_tick` | The tick that the first delta is measured from, such as the first arrival's. `summarize_all` wraps it too. With `summarize`, if your clock outgrows the field, subtract the same amount from it and from each arrival. |
| `span` | How many packets are covered. It can't be negative, and its upper bound is at most 1,048,576. |
| `runs` | Each has `is_received` and a `length`, whose lower bound has to be 1. The lengths add up to `span`. |
| `deltas` | One for each packet that arrived: the ticks since the previous one in sequence that did. Allow negative ones if packets can be reordered. |

If a gap is too long for a delta, `summarize` refuses it, and `summarize_all` begins another report.

A few bytes from a peer can make `decode`, `expand` and `expand_near` use memory for as many packets as `span` allows, so keep its upper bound near what you need. One above 1,048,576 stops the build, and so a `u32` needs a bound of its own. At that limit, the largest reports were measured to take about 75 MB. `decode_all` holds all of a datagram's reports, so its memory also grows with the datagram's size. Each report may cover a whole span, so expand them one at a time.

## The format
    first_sequence, start_tick, span
    each run     one bit that's 1 if its packets arrived, and then its length
    each delta
    zeros, to the end of the byte

A datagram is one or more of those, back to back, with nothing added.

A number is sent as its distance above its lower bound, lowest bit first, starting from the lowest bit of each byte. A field with one possible value takes no bits. There are no counts, no version and no checksum. So both ends need the same bounds. If they differ, or a bit is flipped, `decode` and `decode_all` may return wrong reports with no error.

## What's proved
The package reads your record's bounds, copies its numbers out, and gives them to a codec. The codec is proved to do the following, for any bounds that you may declare:
- Decoding an encoded report gives back exactly that report. Every report that's within the bounds, whose runs add up to its span and that has one delta for each arrival, is encoded. Any other is refused, and so gives no bytes.
- Arrivals that fit the bounds come back exactly after `summarize`, `encode`, `decode` and `expand`. A stretch is only split where a run is full.
- A field's width is enough for its range, and one bit fewer wouldn't be. An encoding is those widths and a bit for each run, rounded up to a byte.
- `decode` accepts only the encodings of valid reports, so their runs add up too.
- What `decode` returns has no more runs or deltas than its span, and what `expand` or `expand_near` returns has just that many packets.
- `summarize`, `summarize_all`, `encode`, `encode_all`, `decode`, `decode_all`, `expand` and `expand_near` always end, and no input makes one panic, short of running out of memory.
- A refusal from `summarize`, `from_draft`, `encode`, `decode` or `expand` names a field and a rule that it really broke, and no earlier field broke one. `expand` looks last for a tick that an Int can't hold, and names the first delta that leads to one.
- `summarize_all` puts every packet in exactly one report, in order, and no report is empty or encodes to more than the limit. The cuts, start ticks and wrapping are as described above.
- Any one of those reports, after `encode`, `decode` and `expand_near`, gives its packets' true sequence numbers, losses and ticks, if each hint is less than half a cycle away. With any hints, `expand_near` gives the nearest numbers, or the larger of two, if it gives any.
- Those two calls refuse only for the reasons above, and what a refusal says is true. If your bounds allow a span of 1 and a delta of 0, `summarize_all` refuses nothing but too small a limit, or a sequence number past an Int.
- Reading `encode_all`'s datagrams in order gives back exactly the reports that it was given. No datagram is longer than the limit, and each ends only as described above.
- `encode_all` refuses only the first report that breaks a rule, or else a limit that a report passes by itself. What a refusal says is true, and no smaller limit than `least` would do.
- `decode_all` accepts only valid reports' encodings, back to back. It returns no more runs and deltas than the datagram has bits, plus 1,048,576. Its `Refusal` is true of what follows some whole reports, and it only fails with `TooManyArrivals` if there are that many.

Reading the bounds and copying the numbers are proved for just one record, which is in proved.stet. Its bounds are read as declared, each field is copied to the right place, its reports and arrivals come back exactly, and each of the nine calls ends without a panic.

To prove that your own record's reports come back exactly, make it `pub data` and add the lemma below. It covers the reports that are within the bounds that were read, and doesn't prove that those are the ones you declared. You can check them with `layout_of`.

```stet
pub proof fn reads_back(report: Feedback) {
  require arrivals.is_valid(report)
  claim arrivals.decode<Feedback>(arrivals.encode(report)) == report
}
```

## What's only tested
- Reading the bounds of other records, and copying their numbers. Combining a field's conditions is proved to lose none of them, but finding them all is only tested.
- Which declarations stop the build.
- That the largest reports fit in memory. test/largest.stet runs them, and the 75 MB was measured by hand.
- That `summarize_all`'s time grows in step with the number of packets. test/many_packets.stet runs two million, but doesn't time them. Measured by hand, two million reports of one packet took about 0.4 s and 520 MB, and twice as many took twice that.
- That `encode_all`'s and `decode_all`'s time and memory grow in step with their input. test/many_packets.stet runs two million reports. Measured by hand, `encode_all` took about 0.3 s for them and `decode_all` 0.2 to 0.4 s, in a program that used under 600 MB, and twice as many took about twice that.
- The advice for a sender that doesn't know the receiver's clock.
- When `decode` or `decode_all` fails with `Malformed`, and with which, and that `decode_all`'s failure is for the first damaged report. They're compared with a plain reader, on good bytes and bad.
- The wording of each message.
- That the cuts in the proofs are the ones above. They're compared with a plain version that encodes a report again for every packet.
- That the datagrams in the proofs are the ones above. They're compared with bytes from the requirements, and with a plain version on generated bounds and reports.
- That the format in the proofs is the one above. It's compared with bits worked by hand, and with a plain encoder on generated bounds and arrivals.
