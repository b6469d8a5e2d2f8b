# arrivals
This is a Stet package for the feedback that congestion control needs. A receiver uses it to tell a sender which packets arrived, and when. The reports are small, because stretches of received or lost packets travel as *runs*, and arrival times as short *deltas*. You declare a report's bounds, and each field takes just the bits that its range needs. Time is counted in *ticks*, whose length is up to you.

## From arrivals to datagrams and back
Make a project with `stet new . tool empty`, and add the package with `stet add PATH media/arrivals`, where PATH is this folder. Then put this in src/main.stet.

```stet
import media/arrivals { Arrivals, Run }

type Tick = Int where 0 <= it < 1 << 24       // 24 bits
type Span = Int where 1 <= it <= 1_000        // 10 bits
type RunLength = Int where 1 <= it <= 128     // 7 bits
type DeltaTicks = Int where -16 <= it <= 239  // 8 bits

// Both ends declare the same record.
data Feedback {
  first_sequence: u16,
  start_tick: Tick,
  span: Span,
  runs: List<Run<RunLength>>,
  deltas: List<DeltaTicks>,
}

fn main() {
  // The receiver saw two of three packets. Its numbers needn't fit the fields.
  ticks: List<Int?> = [50_331_640, none, 50_332_000]
  seen = Arrivals { first_sequence: 131_070, start_tick: 50_331_000, ticks }

  // The gap is too long for a delta, so this makes two reports. They share a datagram.
  reports = arrivals.summarize_all<Feedback>(seen, max_bytes: 1_200)
  for datagram in arrivals.encode_all(reports, max_bytes: 1_200) {
    Console.print("a datagram of {datagram.size} bytes")

    // The sender reads just those bytes, with no padding.
    for report in arrivals.decode_all<Feedback>(datagram) {
      // Its hints are the last packet that it sent, and its estimate of the receiver's clock.
      told = arrivals.expand_near(report, sequence_hint: 131_100, tick_hint: 50_340_000)
      for i, arrival in told.ticks {
        outcome = if arrival is some(tick) { "arrived at {tick}" } else { "was lost" }
        Console.print("packet {told.first_sequence + i} {outcome}")
      }
    }
  }
}
```

`stet run` prints this.

```text
a datagram of 19 bytes
packet 131070 arrived at 50331640
packet 131071 was lost
packet 131072 arrived at 50332000
```

Each report can be read by itself, so feedback may be lost or reordered. But there are three ways to get a wrong answer, with no error.

**Keep each hint less than half a cycle from the report's start.** A report's first sequence number and start tick are wrapped into their fields, and the hints unwrap them. A field's *cycle* is how many values it has, so here the hints may be off by at most 32,767 packets and 8,388,607 ticks. One that's further off gives numbers that are wrong by whole cycles. One long call to `summarize_all` can pass that limit even if its reports are read at once, so see [Choosing wide enough fields](#choosing-wide-enough-fields).

**Remove any padding first.** `decode_all` reads every byte as reports, so padding or a buffer's unused end can read as false ones. Here, every eight zero bytes say that packet 0 was lost. Hand over just as many bytes as `encode_all` gave, and have your transport carry that length if it pads. Don't strip zeros, since a real report can end in them.

**Catch damage in your transport.** The format has no version and no checksum. A flipped bit, or a peer with other bounds, may give wrong reports. A datagram that's cut just between two reports reads as the ones before the cut.

## What's proved
The package reads your record's bounds, copies its numbers out, and gives them to a codec. These rules are proved of the codec, for any bounds. The names after each say where: a plain name is a law in proved.stet, and one such as `encoder.encode` means the claims on that function in codec/encoder.stet.

### One report
A report is *valid* if it's within its bounds, its runs add up to its span, and it has one delta for each arrival.
- Decoding an encoded report gives back exactly that report (`report_reads_back`).
- Arrivals that fit the bounds come back exactly from one report (`arrivals_read_back`). A stretch is only split where a run is full (`timeline.summarize`).
- A field's width is enough for its range, and one bit fewer wouldn't be (`bounds.Bounds.width`). An encoding is those widths and a bit for each run, rounded up to a byte (`counts_give_the_size`).
- Every valid report is encoded, and any other is refused and gives no bytes (`encoder.encode`). Only the encodings of valid reports are decoded (`decoder.decode`).
- A refusal from a call for one report names the first field that broke a rule, in the order that they're sent, and a rule that it really broke (`encoder.encode`, `decoder.decode`, `draft.Draft.check`, `timeline.summarize` and `timeline.expand`).

### Any arrivals
- Every packet is in exactly one report, in order, and no report is empty or longer than the limit (`reports_keep_to_the_limit`). The reports and the refusals are those that [Cutting arrivals into reports](#cutting-arrivals-into-reports) describes (`cutting.summarize_all`).
- Any one of those reports gives its packets' true sequence numbers, losses and ticks, if each hint is less than half a cycle from its start (`any_report_reads_back`). The example's kind of hints will do, within the limits below (`suggested_hints_read_back`).
- If your bounds allow a span of 1 and a delta of 0, no span or tick is refused (`any_arrivals_are_reported`).
- `expand_near` gives the numbers nearest its hints, or the larger of two. It refuses only a report that isn't valid, or a full number that an Int can't hold, and says truly why (`wrapping.expand_near`).

### Datagrams
- Reading the datagrams in order gives back exactly the reports that were handed over (`datagrams_read_back`).
- No datagram is longer than the limit (`datagrams_keep_to_the_limit`). They're filled or refused as [Packing reports into datagrams](#packing-reports-into-datagrams) describes (`datagrams.encode_all`).
- `decode_all` accepts only the encodings of valid reports, back to back. If it fails with `Refusal` or `TooManyArrivals`, that's true of the datagram (`datagrams.decode_all`).

### Crashes and sizes
- The calls that summarize, encode, decode and expand always end, and no input makes one panic, short of running out of memory (the claims on each, `the_codec_returns`, `the_timeline_returns` and `the_datagram_calls_return`).
- A decoded report has no more runs or deltas than its span, and expands to just that many packets (`decoder.decode`, `timeline.expand` and `wrapping.expand_near`).
- `decode_all` returns no more runs and deltas than the datagram has bits, plus a fixed allowance for deltas that take none (`datagrams.decode_all`).

### Your own record
Reading the bounds and copying the numbers are proved for just the record in proved.stet (`bounds_are_as_declared` and `fields_are_copied`). So is that its reports and arrivals come back exactly (`record_reads_back`, `record_keeps_arrivals` and `records_read_back`), and that every call on it ends without a panic (the claims in arrivals.stet). You can [prove a part of that](#proving-your-own-record) for yours.

## What's only tested
- Reading other records' bounds and copying their numbers are only tested. Combining a field's conditions is proved to lose none (`ranged.Limits.narrow`), but finding them all isn't.
- Tests check which declarations stop the build, that the reason is true, and that its advice mends them.
- Tests check the advice for an unknown clock, and the wording of each message. They also check the number 1,048,576 in the limits below, which the proofs take from the code.
- A plain reader checks when bytes are `Malformed`, and that `decode_all` fails for the first damaged report. Plain versions and worked examples check that the claims describe the format, the cuts and the datagrams as this page does.
- Time and memory grow in step with the packets or the bytes, but nothing is proved about time, or about the memory that a call uses on the way. Scripts run the largest reports, a flood of arrivals and two million packets. Measured by hand, the largest reports took about 75 MB. Two million reports took at most 0.4 s in each of `summarize_all`, `encode_all` and `decode_all`, and about 600 MB in all, and twice as many took about twice that.

## The calls
| Call | What it returns |
|-|-|
| `summarize_all<Feedback>(seen, max_bytes)` | As many of your records as any arrivals take. |
| `encode_all(reports, max_bytes)` | Datagrams of those reports. |
| `decode_all<Feedback>(datagram)` | One datagram's reports. |
| `expand_near(report, sequence_hint, tick_hint)` | A report's arrivals, in full numbers. |
| `summarize<Feedback>(seen)` | One record. It wraps nothing, and refuses any number or gap that won't fit its field. |
| `from_draft<Feedback>(draft)` | One record, from runs and deltas that you've worked out yourself. |
| `encode(report)` | One report's bytes. |
| `decode<Feedback>(bytes)` | The record. It fails with `Malformed` unless the bytes are just one whole report. |
| `expand(report)` | A report's arrivals, with nothing unwrapped. It refuses the first delta that leads past an Int. |
| `layout_of<Feedback>()` | Each field's bounds, which have a `width()` in bits. |

All but the last fail with a `Refusal { field, rule }` if a report breaks a rule. It prints as, say, "deltas[0] must be from -16 to 239, but is 800". If a number may be out of range, let one of these calls make your record, since Stet panics if you put it straight into a bounded field. demo/main.stet uses the calls for one report.

## Choosing wide enough fields
The example's hints only work until half a cycle has passed since a report's start. So take the most that you report in one call, and the latest that one of its reports may be read, and keep to both of these limits.

    first_sequence's cycle >= 2 * (packets + packets_since)
    start_tick's cycle > 2 * (ticks + ticks_since + error + first_delta)

| Term | The most that this may be |
|-|-|
| `packets` | The packets in the call, whether they arrived or not. |
| `packets_since` | The packets that are sent after the call's last one, until the report is read. |
| `ticks` | The ticks from the call's earliest to its latest. The `start_tick` that you give counts, so give a recent one. |
| `ticks_since` | The ticks from that latest one until the report is read, including any outage. |
| `error` | How far `tick_hint` is from the receiver's clock, either way. |
| `first_delta` | How far a report's first delta is from zero, which is 0 if your deltas can be 0. |

Say that you send 10,000 packets a second, a tick is 250 microseconds, and your estimate of the clock is within a second. To report a second's packets at once, and read them up to two seconds after the last was sent, you need cycles of at least 60,000 packets and over 32,000 ticks. That's 16 bits and 15.

Splitting a backlog into several calls doesn't help, since the later calls' packets count in `packets_since`. A report doesn't show how late it is, so your transport has to drop any that may be later than you allowed for.

**If you don't know the receiver's clock,** give any `tick_hint`, such as 0, until a report tells you of an arrival. From the very next report on, give the latest arrival tick that you've been told, plus the ticks that have passed on your own clock since. `error` is then how far the two clocks have drifted apart in that time. Every arrival is off by the same whole number of cycles, so the time between any two is exact. Don't keep giving 0, or the ticks will jump by a cycle each time that the field wraps.

## Declaring a report
The record is declared with `data`, and has these five fields, in any order.

| Field | What it holds |
|-|-|
| `first_sequence` | The first packet's sequence number. The rest follow in order. |
| `start_tick` | The tick that the first delta is measured from. |
| `span` | How many packets are covered. It can't be negative, and its upper bound is at most 1,048,576. |
| `runs` | The stretches of packets. Each has `is_received` and a `length`, whose lower bound has to be 1. |
| `deltas` | The ticks to each arrival from the one before it in sequence. Allow negative ones if packets can be reordered. |

A few bytes from a peer can stand for a whole span, so keep its upper bound near what you need. Each of a datagram's reports may be that long, so expand them one at a time.

Each number has any of Stet's integer types, including `WideInt` and `i128`, and the bytes depend only on its range. It needs both bounds, from its `where`, the record's `where` or a small type such as `u16`, and they have to fit an Int. Only the numbers can be distinct or refined types, so a list or a `Run` can't have a `where`. Any other declaration stops the build, as does a condition that isn't a range.

Write each range with `<` or `<=`, and put commas between ranges. A bound can use integers, the operators `+ - * / % << >>`, and constants that are made of only those. In place of anything else, write the bound's value as an integer.

| A bound can't use | So in place of | Write |
|-|-|-|
| a call to a function | `it <= Int.max_value()` | `it < 1 << 63` |
| a duration | `const max_delta = 60ms / 250us` | `const max_delta = 240` |
| a constant's field or item | `it <= video.max_span` | `it <= 1_000` |
| a type parameter | `it < 1 << n` | `it < 1 << 24` |

## Cutting arrivals into reports
`summarize_all` ends a report only where the next packet would need a delta out of range, pass `span`'s upper bound, or make the encoding longer than `max_bytes`. No packets give no reports.

A report's first delta is the allowed one nearest to zero, and its full start tick is its first arrival's tick minus that delta. If none of its packets arrived, it starts at the nearest earlier arrival, or else at the `start_tick` that you gave. That tick and the first sequence number are then moved by whole cycles until they're in range.

The call fails in just three ways.
- It fails with `LimitTooSmall { limit, least }` if a report of one packet that arrived wouldn't fit, whatever the arrivals.
- It's refused if a report would break `span`'s bounds. No other cut is tried, so let `span` start at 0 or 1.
- It's refused if an Int can't hold a full sequence number or start tick.

## Packing reports into datagrams
`encode_all` keeps the reports in the order given, and they needn't be neighbors in sequence. No reports give no datagrams. A datagram takes reports until the next would make it longer than `max_bytes`, except under two kinds of bounds.
- If a delta has just one possible value, it takes no bits, and a few bytes could use up the sender's memory. So a datagram then has at most 1,048,576 arrivals, and `decode_all` refuses more with `TooManyArrivals`.
- If a report takes no bytes, since the first three fields have one value each and the span's is 0, each has an empty datagram of its own.

`encode_all` refuses the first report that breaks a rule. Otherwise, if a report is too long by itself, it fails with `LimitTooSmall`, whose `least` is the longest report's size. That can't happen if you gave `summarize_all` the same limit.

## The format
    first_sequence, start_tick, span
    each run     one bit that's 1 if its packets arrived, and then its length
    each delta
    zeros, to the end of the byte

A number is sent as its distance above its lower bound, lowest bit first, starting from the lowest bit of each byte. A field with one possible value takes no bits, and no counts are sent.

A datagram is one or more reports, back to back, with nothing added. If any is damaged or cut short, `decode_all` refuses them all, with a `Refusal` or `Malformed` for the first such report.

## Proving your own record
To prove that your record's valid reports come back exactly from `encode` and `decode`, make it and its types `pub`, and add this lemma. It doesn't cover the other calls. Nor does it prove that the bounds were read as you declared them, which you can check with `layout_of`.

```stet
pub proof fn reads_back(report: Feedback) {
  require arrivals.is_valid(report)
  claim arrivals.decode<Feedback>(arrivals.encode(report)) == report
}
```
