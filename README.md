# arrivals
A Stet package for the feedback that congestion control needs: which packets arrived, and how far apart. Stretches of received or lost packets travel as runs, and arrival times as short deltas. You declare the report's bounds, and each field takes just the bits that its range needs.

Add it to your project with `stet add PATH media/arrivals`, where PATH is this folder.

```stet
import media/arrivals { Arrivals, Run }

type Tick = Int where 0 <= it < 1 << 24       // 24 bits
type Span = Int where 1 <= it <= 1_000        // 10 bits
type RunLength = Int where 1 <= it <= 128     // 7 bits
type DeltaTicks = Int where -16 <= it <= 239  // 8 bits

data Feedback {
  first_sequence: u16,
  start_tick: Tick,
  span: Span,
  runs: List<Run<RunLength>>,
  deltas: List<DeltaTicks>,
}

fn main() {
  // Packets 700 to 704, of which two were lost. The receiver sends 13 bytes.
  ticks: List<Int?> = [5_000, 5_020, none, none, 5_080]
  seen = Arrivals { first_sequence: 700, start_tick: 5_000, ticks }
  bytes = arrivals.encode(arrivals.summarize<Feedback>(seen))

  // The sender gets the same arrivals back.
  told = arrivals.expand(arrivals.decode<Feedback>(bytes))
  Console.print("{bytes.size} bytes, exact: {told == seen}")

  // This prints "deltas[0] must be from -16 to 239, but is 800".
  late = Arrivals { ..seen, ticks: [5_800] }
  _ = arrivals.summarize<Feedback>(late) catch refusal { Console.print("{refusal}") }
}
```

demo/main.stet is a longer program.

| Call | What it does |
|-|-|
| `summarize<Feedback>(seen)` | Turns arrival times into your record. A stretch that's too long for one run becomes several. |
| `from_draft<Feedback>(draft)` | Turns plain numbers into your record, if you work out the runs and deltas yourself. |
| `encode(report)` | Returns the bytes. |
| `decode<Feedback>(bytes)` | Returns the record. It fails with `Malformed` unless the bytes are one whole report. |
| `expand(report)` | Turns your record back into arrival times. |
| `layout_of<Feedback>()` | Returns each field's bounds, which have a `width()` in bits. |

The first five fail with a `Refusal { field, rule }` if the report breaks a rule. Use `summarize` or `from_draft` for numbers that may be out of range, since Stet panics if you put one straight into a bounded field.

## Declaring a report
The record has these five fields, in any order. Each number is an integer type with both bounds, from its `where`, the record's `where` or a small type such as `u16`. A missing bound, a condition that isn't a range, or a range with values that an Int can't hold stops the build.

Write each range with `<` or `<=`, and put commas between ranges. A bound can use numbers, constants and arithmetic, but can't call a function. So write `it < 1 << 63`, and not `it <= Int.max_value()`.

| Field | What it holds |
|-|-|
| `first_sequence` | The sequence number of the first packet. The rest follow in order, and wrapping them is up to you. |
| `start_tick` | The tick that the first delta is measured from, such as the first arrival's. If your clock outgrows the field, subtract the same amount from it and from each arrival. |
| `span` | How many packets are covered. It can't be negative, and its upper bound is at most 1,048,576. |
| `runs` | Each has `is_received` and a `length`, whose lower bound has to be 1. The lengths add up to `span`. |
| `deltas` | One for each packet that arrived: the ticks since the previous one in sequence that did. Allow negative ones if packets can be reordered. |

If a gap is too long for a delta, end the report before that packet, and begin another with a new `start_tick`.

A few bytes from a peer can make `decode` and `expand` use memory for as many packets as `span` allows, so keep its upper bound near what you need. One above 1,048,576 stops the build, and so a `u32` needs a bound of its own. At that limit, the largest reports were measured to take about 75 MB.

## The format
    first_sequence, start_tick, span
    each run     one bit that's 1 if its packets arrived, and then its length
    each delta
    zeros, to the end of the byte

A number is sent as its distance above its lower bound, lowest bit first, starting from the lowest bit of each byte. A field with one possible value takes no bits. There are no counts, no version and no checksum. So both ends need the same bounds. If they differ, or a bit is flipped, `decode` may return a wrong report with no error.

## What's proved
The package reads your record's bounds, copies its numbers out, and gives them to a codec. The codec is proved to do the following, for any bounds that you may declare:
- Decoding an encoded report gives back exactly that report. Every report that's within the bounds, whose runs add up to its span and that has one delta for each arrival, is encoded. Any other is refused, and so gives no bytes.
- Arrivals that fit the bounds come back exactly after `summarize`, `encode`, `decode` and `expand`. A stretch is only split where a run is full.
- A field's width is enough for its range, and one bit fewer wouldn't be. An encoding is those widths and a bit for each run, rounded up to a byte.
- `decode` accepts only the encodings of valid reports, so their runs add up too.
- What `decode` returns has no more runs or deltas than its span, and what `expand` returns has just that many packets.
- `summarize`, `encode`, `decode` and `expand` always end, and no input makes one panic, short of running out of memory.
- A refusal from `summarize`, `from_draft`, `encode`, `decode` or `expand` names a field and a rule that it really broke, and no earlier field broke one. `expand` looks last for a tick that an Int can't hold, and names the first delta that leads to one.

Reading the bounds and copying the numbers are proved for just one record, which is in proved.stet. Its bounds are read as declared, each field is copied to the right place, its reports and arrivals come back exactly, and each of the five calls ends without a panic.

To prove that your own record's reports come back exactly, make it `pub data` and add the lemma below. It covers the reports that are within the bounds that were read, and doesn't prove that those are the ones you declared. You can check them with `layout_of`.

```stet
pub proof fn reads_back(report: Feedback) {
  require arrivals.is_valid(report)
  claim arrivals.decode<Feedback>(arrivals.encode(report)) == report
}
```

## What's only tested
- Reading the bounds of other records, and copying their numbers. Combining a field's conditions is proved to lose none of them, but finding them all is only tested.
- Which declarations stop the build.
- That the largest reports fit in memory. test/largest.stet runs them, and the 75 MB was measured by hand.
- When `decode` fails with `Malformed`, and with which. It's compared with a plain reader, on good bytes and bad.
- The wording of each message.
- That the format in the proofs is the one above. It's compared with bits worked by hand, and with a plain encoder on generated bounds and arrivals.
