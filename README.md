# arrivals
A Stet package for the feedback that congestion control needs: which packets arrived, and how far apart. Stretches of received or lost packets travel as runs, and arrival times as short deltas. You declare the report's bounds, and each field takes just the bits that its range needs.

Add it to your project with `stet add PATH media/arrivals`, where PATH is this folder.

```stet
import media/arrivals { Arrivals, Run }

type Tick = Int where 0 <= it < 1 << 24       // 24 bits
type Span = Int where 1 <= it <= 1_000        // 10 bits
type RunLength = Int where 1 <= it <= 128     // 7 bits
type DeltaTicks = Int where -16 <= it <= 239  // 8 bits

data Feedback {
  first_sequence: u16,
  start_tick: Tick,
  span: Span,
  runs: List<Run<RunLength>>,
  deltas: List<DeltaTicks>,
}

fn main() {
  report_on_any_arrivals()
  report_within_bounds()
}

fn report_on_any_arrivals() {
  // These numbers are too big for their fields, and the gap is too long for a delta.
  ticks: List<Int?> = [50_331_640, none, 50_332_000]
  seen = Arrivals { first_sequence: 131_070, start_tick: 50_331_000, ticks }

  // The receiver makes two reports, which share one datagram of at most 1,200 bytes.
  reports = arrivals.summarize_all<Feedback>(seen, max_bytes: 1_200)
  for datagram in arrivals.encode_all(reports, max_bytes: 1_200) {
    Console.print("a datagram of {datagram.size} bytes")

    // The sender reads just those bytes, since any padding could read as false reports.
    // The second report prints "packet 131072 arrived at 50332000".
    for report in arrivals.decode_all<Feedback>(datagram) {
      // The hints have a limit, which "Choosing wide enough fields" gives.
      told = arrivals.expand_near(report, sequence_hint: 131_100, tick_hint: 50_000_000)
      for i, arrival in told.ticks {
        outcome = if arrival is some(tick) { "arrived at {tick}" } else { "was lost" }
        Console.print("packet {told.first_sequence + i} {outcome}")
      }
    }
  }
}

fn report_within_bounds() {
  // Packets 700 to 704, of which two were lost. The receiver sends 13 bytes.
  ticks: List<Int?> = [5_000, 5_020, none, none, 5_080]
  seen = Arrivals { first_sequence: 700, start_tick: 5_000, ticks }
  bytes = arrivals.encode(arrivals.summarize<Feedback>(seen))

  // The sender gets the same arrivals back.
  told = arrivals.expand(arrivals.decode<Feedback>(bytes))
  Console.print("{bytes.size} bytes, exact: {told == seen}")

  // This prints "deltas[0] must be from -16 to 239, but is 800".
  late = Arrivals { ..seen, ticks: [5_800] }
  _ = arrivals.summarize<Feedback>(late) catch refusal { Console.print("{refusal}") }
}
```

demo/main.stet is a longer program.

| Call | What it does |
|-|-|
| `summarize_all<Feedback>(seen, max_bytes)` | Turns any arrivals, in full numbers, into as many of your records as it takes. |
| `encode_all(reports, max_bytes)` | Returns datagrams, each with as many of the reports as fit. |
| `decode_all<Feedback>(datagram)` | Returns one datagram's reports, once you've removed any padding. It fails with `Malformed` unless the bytes are whole reports. |
| `expand_near(report, sequence_hint, tick_hint)` | Turns one of those reports back into arrival times, in full numbers. |
| `summarize<Feedback>(seen)` | Turns arrival times that fit your bounds into one record. A stretch that's too long for one run becomes several. |
| `from_draft<Feedback>(draft)` | Turns plain numbers into your record, if you work out the runs and deltas yourself. |
| `encode(report)` | Returns one report's bytes. |
| `decode<Feedback>(bytes)` | Returns the record. It fails with `Malformed` unless the bytes are one whole report. |
| `expand(report)` | Turns your record back into arrival times. |
| `layout_of<Feedback>()` | Returns each field's bounds, which have a `width()` in bits. |

All but the last fail with a `Refusal { field, rule }` if the report breaks a rule. Use `summarize_all`, `summarize` or `from_draft` for numbers that may be out of range, since Stet panics if you put one straight into a bounded field.

## Reporting on any arrivals
`summarize_all` takes any number of packets, whose sequence numbers and ticks needn't be within your bounds. It returns reports in order of sequence, and none if there are no packets. Its time grows in step with the number of packets.
- A report ends only where the next packet would need a delta out of range, pass `span`'s upper bound, or make the encoding longer than `max_bytes`.
- A report's first delta is the allowed one nearest to zero, and its full start tick is its first arrival's tick minus that delta. If none of its packets arrived, it's the tick of the nearest earlier one that did, or else the `start_tick` that you gave.
- The first sequence number and the start tick are wrapped. A field's *cycle* is how many values it has, and a number is moved by whole cycles until it's in range.

It fails with `LimitTooSmall { limit, least }` if a report of one packet that arrived wouldn't fit, whatever the arrivals. If a report would break `span`'s bounds, the whole call is refused, and no other cut is tried. So let `span` start at 0 or 1. Both calls also refuse a full sequence number or tick that an Int can't hold.

### The sender's hints
`expand_near` needs no other report, so feedback may be lost or reordered. It takes the first sequence number and the start tick that are nearest the hints and wrap to the report's, or the larger of two.

**Each hint has to be less than half a cycle from the report's full number.** With the bounds above, that's at most 32,767 packets from its first sequence number, and 8,388,607 ticks from its start tick. A hint that's further off gives numbers that are wrong by whole cycles, with no error.
- For `sequence_hint`, give the sequence number of the last packet that you sent.
- For `tick_hint`, give your estimate of the receiver's clock. **If you don't know that clock,** give any number, such as 0, until a report tells you of an arrival. From the very next report on, give the latest arrival tick that you've been told, plus the ticks that have passed on your own clock since you were told it. Every arrival's tick is then off by the same whole number of cycles, so the time between any two arrivals is exact. Don't keep giving 0, or the ticks will jump by a cycle each time that the field wraps around.

**Those hints only work until half a cycle has passed since the report's start.** All of it counts: what that report covers, what later reports cover, and the wait until it's read. So one long call to `summarize_all` can pass the limit even if its reports are read at once, and nothing checks that for you.

### Choosing wide enough fields
Take the most that you report in one call, and the latest that one of its reports may be read. Then choose bounds that keep to both limits:

    first_sequence's cycle >= 2 * (packets + packets_since)
    start_tick's cycle > 2 * (ticks + ticks_since + error + first_delta)

| Term | The most that this may be |
|-|-|
| `packets` | The packets in the call, whether they arrived or not. |
| `packets_since` | The packets that are sent after the call's last one, until the report is read. |
| `ticks` | The ticks from the call's earliest to its latest. The `start_tick` that you give counts as one, since a report of only losses may start there. So give a recent one. |
| `ticks_since` | The ticks from that latest one until the report is read, including any outage. |
| `error` | How far `tick_hint` is from the receiver's clock, either way. If you don't know that clock, it's how far the two clocks have drifted apart since you were told the arrival that your hint counts from. |
| `first_delta` | How far a report's first delta is from zero, which is 0 if your deltas can be 0. |

Say that you send 10,000 packets a second, a tick is 250 microseconds, and your estimate of the clock is within a second. To report a second's packets at once, and read them up to two seconds after the last was sent, you need cycles of at least 60,000 packets and over 32,000 ticks. That's 16 bits and 15.

A `u16` allows at most 32,768 packets in a call, and only if no more are sent before its reports are read. Splitting a backlog into several calls doesn't help, since the later calls' packets count in `packets_since`. A report doesn't show how late it is, so your transport has to drop any that may be later than you allowed for.

## Sending reports in datagrams
`encode_all` keeps the reports in the order given, and they needn't be neighbors in sequence. A datagram takes reports until the next one would make it longer than `max_bytes`. No reports give no datagrams.

It refuses the first report that breaks a rule, as `encode` does. Otherwise, if a report is too long by itself, it fails with `LimitTooSmall { limit, least }`, where `least` is the longest report's size. That can't happen if you gave `summarize_all` the same limit.

`decode_all` reads reports until the bytes end, and expects at least one. If any is damaged or cut short, it refuses the whole datagram, in `decode`'s words for the first such report. A datagram that's cut just between two reports reads as the ones before the cut.

**Remove any padding first.** Every byte that you hand to `decode_all` is read as reports. So padding, or a buffer's unused end, can read as false reports, with no error. With the bounds above, every eight zero bytes say that packet 0 was lost. Hand over just as many bytes as `encode_all` gave. If your transport pads, it has to carry that length too. Don't find it by stripping zeros, since a real report can end in them.

Two kinds of bounds end a datagram early:
- **If a delta has just one possible value,** it takes no bits, and a few bytes could use up the sender's memory. So a datagram then has at most 1,048,576 arrivals. `encode_all` begins another before it would pass that, and `decode_all` refuses more with `TooManyArrivals`.
- **If a report takes no bytes,** since the first three fields have one value each and the span's is 0, each report has an empty datagram of its own.

## Declaring a report
The record is declared with `data`, and has these five fields, in any order. Only its numbers can be distinct or refined types, so a list or a `Run` can't have a `where`. Each number is an integer type with both bounds, from its `where`, the record's `where` or a small type such as `u16`. Any of Stet's integer types will do, including `WideInt` and `i128`, and the bytes depend only on the range. A missing bound, a condition that isn't a range, or a range with values that an Int can't hold stops the build.

Write each range with `<` or `<=`, and put commas between ranges. A bound can use integers, the operators `+ - * / % << >>`, and constants that are made of only those. The forms below stop the build, whether they're in the bound or in a constant that it names. For those, and anything else that can't be read, write the bound's value as an integer.

| A bound can't use | So in place of | Write |
|-|-|-|
| a call to a function | `it <= Int.max_value()` | `it < 1 << 63` |
| a duration | `const max_delta = 60ms / 250us` | `const max_delta = 240`, or `60_000 / 250` |
| a constant's field or item | `it <= video.max_span`, or `const most = video.max_span` | `it <= 1_000`, or `const most = 1_000`, which `video` can use too |
| a type parameter | `type Tick = Bits<24>`, with `type Bits<n> = Int where 0 <= it < 1 << n` | `type Tick = Int where 0 <= it < 1 << 24` |

| Field | What it holds |
|-|-|
| `first_sequence` | The sequence number of the first packet. The rest follow in order. `summarize_all` wraps it, and `summarize` leaves that to you. |
| `start_tick` | The tick that the first delta is measured from, such as the first arrival's. `summarize_all` wraps it too. With `summarize`, if your clock outgrows the field, subtract the same amount from it and from each arrival. |
| `span` | How many packets are covered. It can't be negative, and its upper bound is at most 1,048,576. |
| `runs` | Each has `is_received` and a `length`, whose lower bound has to be 1. The lengths add up to `span`. |
| `deltas` | One for each packet that arrived: the ticks since the previous one in sequence that did. Allow negative ones if packets can be reordered. |

If a gap is too long for a delta, `summarize` refuses it, and `summarize_all` begins another report.

A few bytes from a peer can make `decode`, `expand` and `expand_near` use memory for as many packets as `span` allows, so keep its upper bound near what you need. One above 1,048,576 stops the build, and so a `u32` needs a bound of its own. At that limit, the largest reports were measured to take about 75 MB. `decode_all` holds all of a datagram's reports, so its memory also grows with the datagram's size. Each report may cover a whole span, so expand them one at a time.

## The format
    first_sequence, start_tick, span
    each run     one bit that's 1 if its packets arrived, and then its length
    each delta
    zeros, to the end of the byte

A datagram is one or more of those, back to back, with nothing added.

A number is sent as its distance above its lower bound, lowest bit first, starting from the lowest bit of each byte. A field with one possible value takes no bits. There are no counts, no version and no checksum. So both ends need the same bounds. If they differ, or a bit is flipped, `decode` and `decode_all` may return wrong reports with no error.

## What's proved
The package reads your record's bounds, copies its numbers out, and gives them to a codec. The rules below are proved of the codec, for any bounds that you may declare. Reading the bounds and copying the numbers are proved for just one record, as "Your own record" explains.

### One report
- Decoding an encoded report gives back exactly that report.
- `encode` accepts every valid report, and refuses any other, which then gives no bytes. A report is *valid* if it's within the bounds, its runs add up to its span, and it has one delta for each arrival.
- `decode` accepts only the encodings of valid reports.
- Arrivals that fit the bounds come back exactly after `summarize`, `encode`, `decode` and `expand`. A stretch is only split where a run is full.
- A field's width is enough for its range, and one bit fewer wouldn't be. An encoding is those widths and a bit for each run, rounded up to a byte.
- A `Refusal` from `summarize`, `from_draft`, `encode`, `decode` or `expand` names the first field that broke a rule, and a rule that it really broke. If a valid report leads to a tick that an Int can't hold, `expand` names the first delta that does.

### Any arrivals
- `summarize_all` puts every packet in exactly one report, in order, and no report is empty or encodes to more than the limit. Each report takes as many packets as it can, and has the start tick and wrapping that "Reporting on any arrivals" describes.
- Any one of those reports, after `encode`, `decode` and `expand_near`, gives its packets' true sequence numbers, losses and ticks, if each hint is less than half a cycle from the report's full number.
- It also gives them if the hints are the last packet sent and an estimate of the receiver's clock, within the limits in "Choosing wide enough fields". Keeping to those is up to you.
- `expand_near` gives the numbers nearest its hints, or the larger of two. It refuses only a report that isn't valid, or a full number that an Int can't hold.
- `summarize_all` refuses only too small a limit, a report that would break `span`'s bounds, or a full number that an Int can't hold. If your bounds allow a span of 1 and a delta of 0, it never refuses a span or a tick.
- What a refusal from either call says is true.

### Datagrams
- Reading `encode_all`'s datagrams in order gives back exactly the reports that it was given.
- No datagram is longer than the limit. Each takes reports until the next won't fit, except under the two kinds of bounds that end one early.
- `encode_all` refuses only the first report that breaks a rule, or else a limit that's too small for some report. What it says is true, and `least` is the smallest limit that would do.
- `decode_all` accepts only the encodings of valid reports, back to back. A `Refusal` from it names a rule that a report in the datagram really broke. It fails with `TooManyArrivals` only if the datagram is over the limit on deltas that take no bits.

### Crashes and sizes
- `summarize`, `summarize_all`, `encode`, `encode_all`, `decode`, `decode_all`, `expand` and `expand_near` always end, and no input makes one panic, short of running out of memory.
- A decoded report has no more runs or deltas than its span, and `expand` and `expand_near` return just that many packets.
- `decode_all` returns no more runs and deltas than the datagram has bits, plus a fixed allowance for deltas that take none.

Those sizes are of what a call returns. Nothing is proved about the memory that it uses on the way, or before it refuses a datagram.

### Your own record
The one record that's proved is in proved.stet. Its bounds are read as declared, each field is copied to the right place, its reports and arrivals come back exactly, and every call on it ends without a panic.

To prove that your own record's valid reports come back exactly from `encode` and `decode`, make it `pub data` and add the lemma below. It doesn't cover the other calls, such as `encode_all` and `decode_all`. Nor does it prove that the bounds that were read are the ones you declared, which you can check with `layout_of`.

```stet
pub proof fn reads_back(report: Feedback) {
  require arrivals.is_valid(report)
  claim arrivals.decode<Feedback>(arrivals.encode(report)) == report
}
```

## What's only tested
- Reading the bounds of other records, and copying their numbers. Combining a field's conditions is proved to lose none of them, but finding them all is only tested.
- Which declarations stop the build, that the reason is true, and that following its advice mends them.
- That the largest reports fit in memory, and that `decode_all` refuses too many arrivals before they use it up. test/largest.stet runs both, and the 75 MB was measured by hand.
- That the limit on a span, and on a datagram's deltas that take no bits, is 1,048,576. The proofs take that number from the code.
- That `summarize_all`'s time grows in step with the number of packets. test/many_packets.stet runs two million, but doesn't time them. Measured by hand, two million reports of one packet took about 0.4 s and 520 MB, and twice as many took twice that.
- That `encode_all`'s and `decode_all`'s time and memory grow in step with their input. test/many_packets.stet runs two million reports. Measured by hand, `encode_all` took about 0.3 s for them and `decode_all` 0.2 to 0.4 s, in a program that used under 600 MB, and twice as many took about twice that.
- The advice for a sender that doesn't know the receiver's clock, and its limit.
- When `decode` or `decode_all` fails with `Malformed`, and with which, and that `decode_all`'s failure is for the first damaged report. They're compared with a plain reader, on good bytes and bad.
- The wording of each message.
- That the proofs' own descriptions of the format, the cuts and the datagrams agree with this page. Each is compared with a separate, plain version, and the format and the datagrams also with bytes that were worked out by hand or given in the requirements.
